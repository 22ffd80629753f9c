// Tones that are too brief for a press. At 8 kHz, a millisecond is 8 samples.

import /src/rate { Rate }
import /src/signals {
  Detuning, KeyNumber, Mix, Percent, Tones, Twist, amplitude, key_tones, symbol_of, symbols,
  tones_of,
}
import ./calls { expect_beeps, expect_removed, run_mix }

test "a press of 40 ms that loses its first packet is beeped, and gives no digit" {
  var line = Mix.new(2400)
  line.add_tones(800, 1120, tones_of('5'))
  line.silence(800, 960)
  expect_removed(line, "", [(960, 1120)])
}

fn ten_milliseconds(symbol: Char, hz: Int) -> Mix {
  var line = Mix.new(hz / 5, hz)
  line.add_tones(hz / 10, hz / 10 + hz / 100, tones_of(symbol))
  line
}

test "10 ms of any key leaves the same beep, at each rate" {
  hz = each(Rate.all).hz
  line = ten_milliseconds(each(symbols.char_list()), hz)
  expect_removed(line, "", [(hz / 10, hz / 10 + hz / 100)])
  is_same = run_mix(line) == run_mix(ten_milliseconds('1', hz))
  expect is_same
}

test "a press's first 20 ms are beeped, though it loses the next two packets" {
  var line = Mix.new(3200)
  line.add_tones(800, 2400, tones_of('5'))
  line.silence(960, 1280)
  expect_removed(line, "5", [(800, 960), (1280, 2400)])
}

test "brief tones at the very start of a call are beeped, apart from the press that follows" {
  var line = Mix.new(2400)
  line.add_tones(0, 120, tones_of('7'))
  line.add_tones(800, 1600, tones_of('7'))
  expect_removed(line, "7", [(0, 120), (800, 1600)])
}

test "a single tone, a click and a key that's out of tune are left alone" {
  var line = Mix.new(5600)
  line.add_sine(800, 920, 770.0, -10.0)
  line.values[2400] = 16_000.0
  line.add_tones(4000, 4800, tones_of('5').detuned(3.5, 3.5))
  expect_removed(line, "", [])
}

test "brief tones are beeped though a contact bounces for 1 ms" {
  (symbol, end) = (each(symbols.char_list()), 8 * each(120, 122, 126, 130))
  var line = Mix.new(3200)
  line.add_tones(800, end, tones_of(symbol))
  line.silence(880, 888)
  outcome = run_mix(line)
  expect outcome.typed() == "" or (end > 960 and outcome.typed() == "{symbol}")
  expect_beeps([(800, end)], line.hz, line.samples(), outcome.audio)
}

// Times are in ticks, which are samples at 8 kHz.
const ms = 8

type Length = Int where 10 * ms <= it <= 20 * ms
type Lull = Int where 0 <= it <= 40 * ms
type Level = Int where -42 <= it <= 3

// Any tones that would be a press but for their length.
data Blip { key: KeyNumber, level: Level, twist: Twist, detuning: Detuning }

// Neither tone goes beyond the limits of level.
fn Blip.tones(self) -> Tones {
  key_tones(@key, @level, @twist.clamp(-42 - @level, 3 - @level), @detuning)
}

// The tones, and the silence before and after them, which is all that the call has.
data Timing { rate: Rate, before: Lull, length: Length, after: Lull }

fn Timing.span(self) -> (Int, Int) {
  tick = @rate.hz / 8000
  (@before * tick, (@before + @length) * tick)
}

fn Timing.line(self, tones: Tones) -> Mix {
  (from, to) = @span()
  var line = Mix.new(to + @after * @rate.hz / 8000, @rate.hz)
  line.add_tones(from, to, tones)
  line.mark_end(to)
  line
}

test "brief tones are beeped anywhere in a call, on a line with hiss" (
  blip: Blip,
  timing: Timing,
  seed: u16,
) {
  tones = blip.tones()
  var line = timing.line(tones)
  line.add_noise(min(tones.low_db, tones.high_db) - 25.0, seed)
  expect_removed(line, "", [timing.span()])
}

type Gap = Int where 1 <= it <= 3 * ms

// The tones may start afresh after it, or go on in phase.
data Bounce { length: Gap, place: Percent, restarts: Bool }

test "brief tones are beeped however short a gap they have" (
  blip: Blip,
  timing: Timing,
  bounce: Bounce,
) {
  // README.md says that tones under 14 ms may leave too little on each side, and that clipping can
  // hide a gap of under 1 ms.
  longer = Timing { ..timing, length: max(timing.length, 16 * ms) }
  clips = amplitude(blip.tones().low_db) + amplitude(blip.tones().high_db) > 32_767.0
  gap = if clips { max(bounce.length, ms) } else { bounce.length }

  (from, to) = longer.span()
  tick = timing.rate.hz / 8000
  start = from + (2 * ms + (longer.length - gap - 4 * ms) * bounce.place / 100) * tick
  end = start + gap * tick
  var line = longer.line(blip.tones())
  line.silence(start, if bounce.restarts { to } else { end })
  if bounce.restarts { line.add_tones(end, to, blip.tones()) }
  expect_removed(line, "", [(from, to)])
}

test "clipping doesn't put brief tones out of tune" {
  var line = Mix.new(82)
  line.add_tones(2, 82, Tones { ..tones_of('1', 1.0), high_db: 3.0 }.detuned(1.5, 0.4))
  line.add_noise(-24.0, 30)
  expect_removed(line, "", [(2, 82)])
}

test "on a silent line, a recording shows only when brief tones sounded" (
  blip: Blip,
  timing: Timing,
) {
  line = timing.line(blip.tones())
  expect_removed(line, "", [timing.span()])
  is_same = run_mix(line) == run_mix(timing.line(tones_of('1')))
  expect is_same
}

test "a beep that ends just before the call does is the same for every key" {
  timing = Timing { rate: :khz8, before: 125, length: 147, after: 82 }
  line = timing.line(tones_of(each(symbols.char_list())))
  is_same = run_mix(line) == run_mix(timing.line(tones_of('1')))
  expect is_same
}

test "fainter noise that starts 20 ms after brief tones doesn't make them a press" {
  seed = each(0..32)
  var line = Mix.new(1600)
  line.add_tones(410, 530, tones_of(symbol_of(seed % 16)))
  line.add_noise_between(690, 1600, -18.0, seed)
  expect_removed(line, "", [(410, 530)])
}

test "20 ms of quiet is enough, whatever the level of the sounds beyond it" (
  blip: Blip,
  timing: Timing,
  seed: u16,
) {
  (rate, tick) = (timing.rate, timing.rate.hz / 8000)
  from = (80 * ms + timing.before) * tick
  to = from + timing.length * tick
  tones = blip.tones()
  for db in [-15, -12, -9, -6, -3, 0, 15, 45] {
    var line = Mix.new(to + 80 * ms * tick, rate.hz)
    level = min(tones.low_db + F64(db), 3.0)
    line.add_sine(0, from - 20 * ms * tick, 400.0, level)
    line.add_tones(from, to, tones)
    line.add_noise_between(to + 20 * ms * tick, line.values.size, level, seed)
    expect_removed(line, "", [(from, to)])
  }
}

test "a faint tone that has stopped isn't taken out of the brief tones that follow" {
  var line = Mix.new(5600, 32_000)
  line.add_sine(0, 1920, 400.0, each(-17.0, -14.0, -11.0))
  line.add_tones(2560, 2904, Tones { ..tones_of(each(symbols.char_list()), -2.0), high_db: -5.0 })
  expect_removed(line, "", [(2560, 2904)])
}

test "a loud tone that stops 25 ms before a press isn't beeped as a scrap of it" {
  var line = Mix.new(2400)
  line.add_noise(-45.0)
  stop = 800 + each(0..40)
  line.add_sine(0, stop, 400.0, -12.0)
  line.add_tones(stop + 200, stop + 800, tones_of('5', -15.0))
  expect_removed(line, "5", [(stop + 200, stop + 800)])
}

test "the end of a line's offset doesn't stretch the beep of brief tones across the hiss" {
  var line = Mix.new(746)
  line.add_tones(360, 440, Tones { ..tones_of('1', -9.0), high_db: -11.0 })
  line.add_offset(-0.4 * amplitude(-9.0))
  line.add_noise(-34.0, each(0..8))
  expect_removed(line, "", [(360, 440)])
}

test "a click 20 ms from brief tones doesn't make them a press, and is left alone" {
  (hz, symbol) = (each(Rate.all).hz, each('1', '5', 'D'))
  from = hz / 10 + each(0..5) * hz / 1000
  to = from + each(10, 20) * hz / 1000
  var line = Mix.new(hz / 4, hz)
  line.add_tones(from, to, tones_of(symbol, each(-10.0, -20.0)))
  line.values[each(from - hz / 50 - 1, to + hz / 50)] = 16_000.0
  expect_removed(line, "", [(from, to)])
}

test "brief tones are beeped between lost packets, on a line with a constant offset" {
  var line = Mix.new(1600)
  from = 800 + each(0, 13, 39)
  line.add_tones(from, from + 80, tones_of(each(symbols.char_list()), -40.0))
  line.add_offset(each(-1.0, 0.3) * amplitude(-40.0))
  line.silence(from - 160, from)
  line.silence(from + 80, from + 240)
  expect_removed(line, "", [(from, from + 80)])
}

test "brief tones of two keys are both beeped, with only 20 ms between them" {
  (symbol, db) = (each(symbols.char_list()), each(-40.0, -22.0, -15.0, -10.0, 0.0))
  var line = Mix.new(1200)
  line.add_tones(410, 492, tones_of('1'))
  line.add_tones(652, 732, tones_of(symbol, db))
  expect_beeps([(410, 732)], line.hz, line.samples(), run_mix(line).audio)
}

test "tones of 20 to 40 ms are beeped, whether or not they give a digit" {
  (symbol, length) = (each('A', '6', '8', '*'), each(21..40) * ms)
  var line = Mix.new(1200)
  line.add_tones(410, 410 + length, tones_of(symbol))
  outcome = run_mix(line)
  expect outcome.typed() == "" or outcome.typed() == "{symbol}"
  expect_beeps([(410, 410 + length)], line.hz, line.samples(), outcome.audio)
}

test "brief tones of another key on each side don't move a press's digit" {
  (symbol, pause) = (each('1', '2', '4', '6', '8', 'D'), each(20, 25, 29, 40) * ms)
  var press = Mix.new(2000)
  press.add_tones(810, 1210, tones_of('5'))
  var line = copy press
  spans = [(690 - pause, 810 - pause), (810, 1210), (1210 + pause, 1330 + pause)]
  for (from, to) in [spans[0], spans[2]] { line.add_tones(from, to, tones_of(symbol)) }
  outcome = run_mix(line)
  expect outcome.digits == run_mix(press).digits
  expect_beeps(spans, line.hz, line.samples(), outcome.audio)
}
