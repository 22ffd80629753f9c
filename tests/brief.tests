// Tones that are too brief for a press.

import /src/rate { Rate }
import /src/signals {
  Detuning, KeyNumber, Mix, Percent, Span, Tones, Twist, amplitude, key_tones, samples_in,
  symbol_of, symbols, tick, tones_of,
}
import ./calls { expect_beeps, expect_removed, run_mix }

test "a press of 40 ms that loses its first packet is beeped, and gives no digit" {
  var line = Mix.new(300ms)
  line.add_tones(100ms, 140ms, tones_of('5'))
  line.silence(100ms, 120ms)
  expect_removed(line, "", [(120ms, 140ms)])
}

fn ten_milliseconds(symbol: Char, hz: Int) -> Mix {
  var line = Mix.new(200ms, hz)
  line.add_tones(100ms, 110ms, tones_of(symbol))
  line
}

test "10 ms of any key leaves the same beep, at each rate" {
  hz = each(Rate.all).hz
  line = ten_milliseconds(each(symbols.char_list()), hz)
  expect_removed(line, "", [(100ms, 110ms)])
  is_same = run_mix(line) == run_mix(ten_milliseconds('1', hz))
  expect is_same
}

test "a press's first 20 ms are beeped, though it loses the next two packets" {
  var line = Mix.new(400ms)
  line.add_tones(100ms, 300ms, tones_of('5'))
  line.silence(120ms, 160ms)
  expect_removed(line, "5", [(100ms, 120ms), (160ms, 300ms)])
}

test "brief tones at the very start of a call are beeped, apart from the press that follows" {
  var line = Mix.new(300ms)
  line.add_tones(0ms, 15ms, tones_of('7'))
  line.add_tones(100ms, 200ms, tones_of('7'))
  expect_removed(line, "7", [(0ms, 15ms), (100ms, 200ms)])
}

test "a single tone, a click and a key that's out of tune are left alone" {
  var line = Mix.new(700ms)
  line.add_sine(100ms, 115ms, 770.0, -10.0)
  line.values[samples_in(300ms)] = 16_000.0
  line.add_tones(500ms, 600ms, tones_of('5').detuned(3.5, 3.5))
  expect_removed(line, "", [])
}

test "brief tones are beeped though a contact bounces for 1 ms" {
  (symbol, end) = (each(symbols.char_list()), each(120ms, 122ms, 126ms, 130ms))
  var line = Mix.new(400ms)
  line.add_tones(100ms, end, tones_of(symbol))
  line.silence(110ms, 111ms)
  outcome = run_mix(line)
  expect outcome.typed() == "" or (end > 120ms and outcome.typed() == "{symbol}")
  expect_beeps([(100ms, end)], line.hz, line.samples(), outcome.audio)
}

type Length = Int where 10ms / tick <= it <= 20ms / tick
type Lull = Int where 0 <= it <= 40ms / tick
type Level = Int where -42 <= it <= 3

// Any tones that would be a press but for their length.
data Blip { key: KeyNumber, level: Level, twist: Twist, detuning: Detuning }

// Neither tone goes beyond the limits of level.
fn Blip.tones(self) -> Tones {
  key_tones(@key, @level, @twist.clamp(-42 - @level, 3 - @level), @detuning)
}

// The tones, and the silence before and after them, which is all that the call has.
data Timing { rate: Rate, before: Lull, length: Length, after: Lull }

fn Timing.span(self) -> Span { (@before * tick, (@before + @length) * tick) }

fn Timing.line(self, tones: Tones) -> Mix {
  (from, to) = @span()
  var line = Mix.new(to + @after * tick, @rate.hz)
  line.add_tones(from, to, tones)
  line.mark_end(to)
  line
}

test "brief tones are beeped anywhere in a call, on a line with hiss" (
  blip: Blip,
  timing: Timing,
  seed: u16,
) {
  tones = blip.tones()
  var line = timing.line(tones)
  line.add_noise(min(tones.low_db, tones.high_db) - 25.0, seed)
  expect_removed(line, "", [timing.span()])
}

type Gap = Int where 1 <= it <= 3ms / tick

// The tones may start afresh after it, or go on in phase.
data Bounce { length: Gap, place: Percent, restarts: Bool }

test "brief tones are beeped however short a gap they have" (
  blip: Blip,
  timing: Timing,
  bounce: Bounce,
) {
  // README.md says that tones under 14 ms may leave too little on each side, and that clipping can
  // hide a gap of under 1 ms.
  longer = Timing { ..timing, length: max(timing.length, 16ms / tick) }
  clips = amplitude(blip.tones().low_db) + amplitude(blip.tones().high_db) > 32_767.0
  gap = if clips { max(bounce.length * tick, 1ms) } else { bounce.length * tick }

  (from, to) = longer.span()
  start = from + 2ms + ((to - from - gap - 4ms) * bounce.place / 100).round_down(tick)
  end = start + gap
  var line = longer.line(blip.tones())
  line.silence(start, if bounce.restarts { to } else { end })
  if bounce.restarts { line.add_tones(end, to, blip.tones()) }
  expect_removed(line, "", [(from, to)])
}

test "clipping doesn't put brief tones out of tune" {
  var line = Mix.new(10.25ms)
  line.add_tones(0.25ms, 10.25ms, Tones { ..tones_of('1', 1.0), high_db: 3.0 }.detuned(1.5, 0.4))
  line.add_noise(-24.0, 30)
  expect_removed(line, "", [(0.25ms, 10.25ms)])
}

test "on a silent line, a recording shows only when brief tones sounded" (
  blip: Blip,
  timing: Timing,
) {
  line = timing.line(blip.tones())
  expect_removed(line, "", [timing.span()])
  is_same = run_mix(line) == run_mix(timing.line(tones_of('1')))
  expect is_same
}

test "a beep that ends just before the call does is the same for every key" {
  timing = Timing { rate: :khz8, before: 125, length: 147, after: 82 }
  line = timing.line(tones_of(each(symbols.char_list())))
  is_same = run_mix(line) == run_mix(timing.line(tones_of('1')))
  expect is_same
}

test "fainter noise that starts 20 ms after brief tones doesn't make them a press" {
  seed = each(0..32)
  var line = Mix.new(200ms)
  line.add_tones(51.25ms, 66.25ms, tones_of(symbol_of(seed % 16)))
  line.add_noise_between(86.25ms, 200ms, -18.0, seed)
  expect_removed(line, "", [(51.25ms, 66.25ms)])
}

test "20 ms of quiet is enough, whatever the level of the sounds beyond it" (
  blip: Blip,
  timing: Timing,
  seed: u16,
) {
  from = 80ms + timing.before * tick
  to = from + timing.length * tick
  tones = blip.tones()
  for db in [-15, -12, -9, -6, -3, 0, 15, 45] {
    var line = Mix.new(to + 80ms, timing.rate.hz)
    level = min(tones.low_db + F64(db), 3.0)
    line.add_sine(0ms, from - 20ms, 400.0, level)
    line.add_tones(from, to, tones)
    line.add_noise_between(to + 20ms, line.length(), level, seed)
    expect_removed(line, "", [(from, to)])
  }
}

test "a faint tone that has stopped isn't taken out of the brief tones that follow" {
  var line = Mix.new(175ms, 32_000)
  line.add_sine(0ms, 60ms, 400.0, each(-17.0, -14.0, -11.0))
  tones = Tones { ..tones_of(each(symbols.char_list()), -2.0), high_db: -5.0 }
  line.add_tones(80ms, 90.75ms, tones)
  expect_removed(line, "", [(80ms, 90.75ms)])
}

test "a loud tone that stops 25 ms before a press isn't beeped as a scrap of it" {
  var line = Mix.new(300ms)
  line.add_noise(-45.0)
  stop = 100ms + each(0..40) * tick
  line.add_sine(0ms, stop, 400.0, -12.0)
  line.add_tones(stop + 25ms, stop + 100ms, tones_of('5', -15.0))
  expect_removed(line, "5", [(stop + 25ms, stop + 100ms)])
}

test "the end of a line's offset doesn't stretch the beep of brief tones across the hiss" {
  var line = Mix.new(93.25ms)
  line.add_tones(45ms, 55ms, Tones { ..tones_of('1', -9.0), high_db: -11.0 })
  line.add_offset(-0.4 * amplitude(-9.0))
  line.add_noise(-34.0, each(0..8))
  expect_removed(line, "", [(45ms, 55ms)])
}

test "a click 20 ms from brief tones doesn't make them a press, and is left alone" {
  (hz, symbol) = (each(Rate.all).hz, each('1', '5', 'D'))
  from = 100ms + each(0..5) * 1ms
  to = from + each(10ms, 20ms)
  var line = Mix.new(250ms, hz)
  line.add_tones(from, to, tones_of(symbol, each(-10.0, -20.0)))
  click = each(line.at(from - 20ms) - 1, line.at(to + 20ms))
  line.values[click] = 16_000.0
  expect_removed(line, "", [(from, to)])
}

test "brief tones are beeped between lost packets, on a line with a constant offset" {
  var line = Mix.new(200ms)
  from = 100ms + each(0, 13, 39) * tick
  line.add_tones(from, from + 10ms, tones_of(each(symbols.char_list()), -40.0))
  line.add_offset(each(-1.0, 0.3) * amplitude(-40.0))
  line.silence(from - 20ms, from)
  line.silence(from + 10ms, from + 30ms)
  expect_removed(line, "", [(from, from + 10ms)])
}

test "brief tones of two keys are both beeped, with only 20 ms between them" {
  (symbol, db) = (each(symbols.char_list()), each(-40.0, -22.0, -15.0, -10.0, 0.0))
  var line = Mix.new(150ms)
  line.add_tones(51.25ms, 61.5ms, tones_of('1'))
  line.add_tones(81.5ms, 91.5ms, tones_of(symbol, db))
  expect_beeps([(51.25ms, 91.5ms)], line.hz, line.samples(), run_mix(line).audio)
}

test "tones of 20 to 40 ms are beeped, whether or not they give a digit" {
  (symbol, length) = (each('A', '6', '8', '*'), each(21..40) * 1ms)
  var line = Mix.new(150ms)
  line.add_tones(51.25ms, 51.25ms + length, tones_of(symbol))
  outcome = run_mix(line)
  expect outcome.typed() == "" or outcome.typed() == "{symbol}"
  expect_beeps([(51.25ms, 51.25ms + length)], line.hz, line.samples(), outcome.audio)
}

test "brief tones of another key on each side don't move a press's digit" {
  (symbol, pause) = (each('1', '2', '4', '6', '8', 'D'), each(20ms, 25ms, 29ms, 40ms))
  var press = Mix.new(250ms)
  press.add_tones(101.25ms, 151.25ms, tones_of('5'))
  var line = copy press
  spans = [
    (86.25ms - pause, 101.25ms - pause),
    (101.25ms, 151.25ms),
    (151.25ms + pause, 166.25ms + pause),
  ]
  for (from, to) in [spans[0], spans[2]] { line.add_tones(from, to, tones_of(symbol)) }
  outcome = run_mix(line)
  expect outcome.digits == run_mix(press).digits
  expect_beeps(spans, line.hz, line.samples(), outcome.audio)
}
