// Presses on a line that has mains hum or a steady tone. Times are in milliseconds.

import /src/rate { Rate }
import /src/signals { Mix, symbols, tones_of }
import ./calls { expect_beeps, run_mix }

// Expects these digits, a beep over each span, and the rest of the line unchanged.
fn expect_removed(line: Mix, spans: [(Int, Int)], typed: Str) {
  (ms, outcome) = (line.hz / 1000, run_mix(line))
  expect outcome.typed() == typed
  samples = spans.map(((from, to)) => (from * ms, to * ms))
  expect_beeps(samples, line.hz, line.samples(), outcome.audio)
}

test "a held key is removed under a dial tone, at each rate" {
  (hz, symbol) = (each(Rate.all).hz, each(symbols.char_list()))
  (drone_hz, percent) = each((425.0, 0.0), (400.0, 0.0), (440.0, 0.0), (425.0, 1.2))
  var line = Mix.new(1400 * hz / 1000, hz)
  line.add_sine(0, line.values.size, drone_hz, -16.0)
  line.add_tones(200 * hz / 1000, 1200 * hz / 1000, tones_of(symbol).detuned(percent, percent))
  expect_removed(line, [(200, 1200)], "{symbol}")
}

test "a number is removed under hum that's 10 dB louder, and the hum alone is left" {
  var line = Mix.new(16_000)
  line.add_sine(0, 16_000, each(50.0, 60.0), -20.0)
  expect_removed(line, [], "")

  (spans, percent) = ([(200, 300), (400, 500), (600, 700), (800, 900)], each(0.0, 1.2))
  for i, symbol in "5599".char_list() {
    tones = tones_of(symbol, -30.0).detuned(percent, percent)
    line.add_tones(8 * spans[i].0, 8 * spans[i].1, tones)
  }

  expect_removed(line, spans, "5599")
}
