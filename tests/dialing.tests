// Generated calls whose right answer is known from how they're made: which digits, when they're
// given, and where the beeps fall.

import /src/rate { Rate }
import /src/signals {
  Detuning, KeyNumber, Mix, Percent, Span, Twist, amplitude, key_tones, symbol_of, tick,
}
import ./calls { PacketSize, expect_beeps, run }

type Length = Int where 40ms / tick <= it <= 150ms / tick
type Brief = Int where 2ms / tick <= it <= 20ms / tick
type Lull = Int where 0 <= it <= 120ms / tick

// With any twist, both tones are within their limits.
type Level = Int where -34 <= it <= -9

data Dropout { length: Brief, place: Percent }

type Stroke = press(Length, Dropout?) | too_short(Brief) | out_of_tune(Length)

// Tones, and the pause that comes before them.
data Touch { pause: Length, key: KeyNumber, detuning: Detuning, twist: Twist, stroke: Stroke }

type Touches = List<Touch> where it.size <= 8

// The line's constant offset, in percent of the low tone's amplitude.
type Offset = Int where -100 <= it <= 100

data Call { rate: Rate, level: Level, offset: Offset, has_hiss: Bool, touches: Touches, tail: Lull }

// A call's audio, and the symbol and the span of each real press. The spans to be hidden
// are those of brief tones too.
data Script {
  line: Mix,
  offset: F64,
  dialed: List<Char> = [],
  spans: List<Span> = [],
  hidden: List<Span> = [],
}

// Lengthens the line by some silence, and returns the time of its new end.
fn Script.wait(edit self, time: Duration) -> Duration {
  @line.values.grow_by(@line.at(time), @offset)
  @line.length()
}

fn Script.play(edit self, touch: Touch, call: Call) {
  tones = key_tones(touch.key, call.level, touch.twist, touch.detuning)
  from = @wait(touch.pause * tick)
  match touch.stroke {
    :too_short(length) => {
      to = @wait(length * tick)
      @line.add_tones(from, to, tones)
      @hidden.push((from, to))
    }
    :out_of_tune(length) => {
      // Any sooner after a press of the same key, it could be beeped as an echo.
      start = @wait(40ms)
      in_tune = key_tones(touch.key, call.level, touch.twist)
      @line.add_tones(start, @wait(length * tick), in_tune.detuned(3.5, -3.5))
    }
    :press(length, dropout) => {
      to = @wait(length * tick)
      @line.add_tones(from, to, tones)
      @dialed.push(symbol_of(touch.key))
      @spans.push((from, to))
      @hidden.push((from, to))
      if dropout is some(lost) {
        // NOTES.md says how short a scrap may be missed.
        scrap = if call.has_hiss { 4ms } else { 2ms }
        gap = lost.length * tick
        start = from + scrap + ((to - from - gap - 2 * scrap) * lost.place / 100).round_down(tick)

        // A dropout has both the line's hiss and its offset, or is a lost packet and has neither.
        @line.between(start, start + gap).fill(if call.has_hiss { @offset } else { 0.0 })
      }
    }
  }
}

fn script_of(call: Call) -> Script {
  offset = amplitude(F64(call.level)) * F64(call.offset) / 100.0
  var script = Script { line: Mix.new(0ms, call.rate.hz), offset }
  for touch in call.touches { script.play(touch, call) }
  _ = script.wait(call.tail * tick)

  // An offset stops abruptly when the call ends. Just after a press, that's beeped as a scrap.
  if call.offset != 0 { _ = script.wait(40ms) }

  if call.has_hiss { script.line.add_noise(F64(call.level - 25), call.tail) }
  script
}

test "each press gives its digit, and only presses and brief tones are beeped" (
  call: Call,
  size: PacketSize,
) {
  script = script_of(call)
  (line, input) = (script.line, script.line.samples())
  outcome = run(input, call.rate, size)

  expect outcome.digits.map(digit => digit.symbol) == script.dialed

  // The filter of a wide rate delays a sound's end by up to half a millisecond.
  lateness = if call.rate is :khz8 { 10ms } else { 10.5ms }
  for i, (from, to) in script.spans {
    expect line.at(from) < outcome.digits[i].position <= min(line.at(to + lateness), input.size)
  }

  // Tones of under 10 ms may be too short to judge, and then they're left as they were.
  hidden = script.hidden.filter(((from, to)) => {
    (first, last) = (line.at(from), line.at(to))
    to - from >= 10ms or outcome.audio[first..last] != input[first..last]
  })

  expect_beeps(hidden, call.rate.hz, input, outcome.audio)
}
