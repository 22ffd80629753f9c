// Generated calls whose right answer is known from how they're made: which digits, when they're
// given, and where the beeps fall.

import /src/rate { Rate }
import /src/signals { Detuning, KeyNumber, Mix, Percent, Twist, amplitude, key_tones, symbol_of }
import ./calls { PacketSize, expect_beeps, run }

// Times are in ticks, which are samples at 8 kHz.
const ms = 8

type Length = Int where 40 * ms <= it <= 150 * ms
type Brief = Int where 2 * ms <= it <= 20 * ms
type Lull = Int where 0 <= it <= 120 * ms

// With any twist, both tones are within their limits.
type Level = Int where -34 <= it <= -9

data Dropout { length: Brief, place: Percent }

type Stroke = press(Length, Dropout?) | too_short(Brief) | out_of_tune(Length)

// Tones, and the pause that comes before them.
data Touch { pause: Length, key: KeyNumber, detuning: Detuning, twist: Twist, stroke: Stroke }

type Touches = List<Touch> where it.size <= 8

// The line's constant offset, in percent of the low tone's amplitude.
type Offset = Int where -100 <= it <= 100

data Call { rate: Rate, level: Level, offset: Offset, has_hiss: Bool, touches: Touches, tail: Lull }

// A call's audio, and the symbol and the span of samples of each real press. The spans to be hidden
// are those of brief tones too.
data Script {
  line: Mix,
  offset: F64,
  dialed: List<Char> = [],
  spans: List<(Int, Int)> = [],
  hidden: List<(Int, Int)> = [],
}

// Lengthens the line by some silence, and returns its new size.
fn Script.wait(edit self, ticks: Int) -> Int {
  @line.values.grow_by(ticks * @line.hz / 8000, @offset)
  @line.values.size
}

fn Script.play(edit self, touch: Touch, call: Call) {
  tones = key_tones(touch.key, call.level, touch.twist, touch.detuning)
  from = @wait(touch.pause)
  match touch.stroke {
    :too_short(length) => {
      to = @wait(length)
      @line.add_tones(from, to, tones)
      @hidden.push((from, to))
    }
    :out_of_tune(length) => {
      // Any sooner after a press of the same key, it could be beeped as an echo.
      start = @wait(40 * ms)
      in_tune = key_tones(touch.key, call.level, touch.twist)
      @line.add_tones(start, @wait(length), in_tune.detuned(3.5, -3.5))
    }
    :press(length, dropout) => {
      to = @wait(length)
      @line.add_tones(from, to, tones)
      @dialed.push(symbol_of(touch.key))
      @spans.push((from, to))
      @hidden.push((from, to))
      if dropout is some(lost) {
        // NOTES.md says how short a scrap may be missed.
        scrap = if call.has_hiss { 4 * ms } else { 2 * ms }
        start = scrap + (length - lost.length - 2 * scrap) * lost.place / 100
        tick = @line.hz / 8000

        // A dropout has both the line's hiss and its offset, or is a lost packet and has neither.
        edit dropped = @line.values[from + start * tick..from + (start + lost.length) * tick]
        dropped.fill(if call.has_hiss { @offset } else { 0.0 })
      }
    }
  }
}

fn script_of(call: Call) -> Script {
  offset = amplitude(F64(call.level)) * F64(call.offset) / 100.0
  var script = Script { line: Mix.new(0, call.rate.hz), offset }
  for touch in call.touches { script.play(touch, call) }
  _ = script.wait(call.tail)

  // An offset stops abruptly when the call ends. Just after a press, that's beeped as a scrap.
  if call.offset != 0 { _ = script.wait(40 * ms) }

  if call.has_hiss { script.line.add_noise(F64(call.level - 25), call.tail) }
  script
}

test "each press gives its digit, and only presses and brief tones are beeped" (
  call: Call,
  size: PacketSize,
) {
  script = script_of(call)
  input = script.line.samples()
  outcome = run(input, call.rate, size)

  expect outcome.digits.map(digit => digit.symbol) == script.dialed

  // The filter of a wide rate delays a sound's end by up to half a millisecond.
  lateness = call.rate.hz / 100 + if call.rate is :khz8 { 0 } else { call.rate.hz / 2000 }
  for i, (from, to) in script.spans {
    expect from < outcome.digits[i].position <= min(to + lateness, input.size)
  }

  // Tones of under 10 ms may be too short to judge, and then they're left as they were.
  hidden = script.hidden.filter(((from, to)) => {
    to - from >= call.rate.hz / 100 or outcome.audio[from..to] != input[from..to]
  })

  expect_beeps(hidden, call.rate.hz, input, outcome.audio)
}
