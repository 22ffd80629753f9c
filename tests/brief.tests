// Tones that are too brief for a press. At 8 kHz, a millisecond is 8 samples.

import /src/rate { Rate }
import /src/signals { Mix, symbols, tones_of }
import ./calls { expect_beeps, run_mix }

fn expect_hidden(line: Mix, spans: [(Int, Int)], typed: Str = "") {
  outcome = run_mix(line)
  expect outcome.typed() == typed
  expect_beeps(spans, line.hz, line.samples(), outcome.audio)
}

test "a press of 40 ms that loses its first packet is beeped, and gives no digit" {
  var line = Mix.new(2400)
  line.add_tones(800, 1120, tones_of('5'))
  line.lose(800, 960)
  expect_hidden(line, [(960, 1120)])
}

fn ten_milliseconds(symbol: Char, hz: Int) -> Mix {
  var line = Mix.new(hz / 5, hz)
  line.add_tones(hz / 10, hz / 10 + hz / 100, tones_of(symbol))
  line
}

test "10 ms of any key leaves the same beep, at each rate" {
  hz = each(Rate.all).hz
  line = ten_milliseconds(each(symbols.char_list()), hz)
  expect_hidden(line, [(hz / 10, hz / 10 + hz / 100)])
  is_same = run_mix(line) == run_mix(ten_milliseconds('1', hz))
  expect is_same
}

test "a press's first 20 ms are beeped, though it loses the next two packets" {
  var line = Mix.new(3200)
  line.add_tones(800, 2400, tones_of('5'))
  line.lose(960, 1280)
  expect_hidden(line, [(800, 960), (1280, 2400)], "5")
}

test "brief tones at the very start of a call are beeped, apart from the press that follows" {
  var line = Mix.new(2400)
  line.add_tones(0, 120, tones_of('7'))
  line.add_tones(800, 1600, tones_of('7'))
  expect_hidden(line, [(0, 120), (800, 1600)], "7")
}

test "a single tone, a click and a key that's out of tune are left alone" {
  var line = Mix.new(5600)
  line.add_sine(800, 920, 770.0, -10.0)
  line.values[2400] = 16_000.0
  line.add_tones(4000, 4800, tones_of('5').detuned(3.5, 3.5))
  expect_hidden(line, [])
}
