// What a recording has in place of a press.

import /src/rate { Rate }
import /src/signals { Mix, Tones, symbols, tones_of }
import ./calls { beep_sample, bursts, expect_beeps, expect_removed, run, run_mix }

// Tries a press on a silent line, and on a noisy one.
fn on_each_line(press: Mix) -> Mix {
  var line = copy press
  line.add_noise(each(-200.0, -30.0))
  line
}

test "a press is beeped from edge to edge at each rate, and the rest is unchanged" {
  rate = each(Rate.all)
  symbol = each('1', '0', 'D')
  var press = Mix.new(rate.hz / 2, rate.hz)
  press.add_tones(rate.hz / 7, rate.hz / 3, tones_of(symbol))
  expect_removed(on_each_line(press), "{symbol}", [press.span()])
}

test "a short press that's uneven and out of tune is beeped" {
  symbol = each(symbols.char_list())
  tones = Tones { ..tones_of(symbol).detuned(1.5, -1.5), high_db: each(-18.0, -6.0) }
  press = bursts(tones, [(0ms, 40ms)])
  expect_removed(on_each_line(press), "{symbol}", [press.span()])
}

test "a press is beeped across its dropouts, with the scraps beyond them" {
  symbol = each(symbols.char_list())
  press = bursts(tones_of(symbol), [(0ms, 10ms), (30ms, 80ms), (100ms, 150ms), (170ms, 180ms)])
  expect_removed(on_each_line(press), "{symbol}", [press.span()])
}

test "a scrap of a millisecond or two beyond a dropout is beeped" {
  symbol = each(symbols.char_list())
  scrap = each(1ms, 2ms, 4ms)
  spans = [(5ms - scrap, 5ms), (25ms, 80ms), (100ms, 100ms + scrap)]
  press = bursts(tones_of(symbol, -4.0), spans)
  expect_removed(on_each_line(press), "{symbol}", [press.span()])
}

test "a press's echo is beeped, and isn't a second digit" {
  symbol = each(symbols.char_list())
  var press = Mix.new(2800)
  press.add_tones(410, 1210, tones_of(symbol))
  press.add_tones(1205, 2005, tones_of(symbol, each(-22.0, -35.0, -55.0)))
  expect_removed(press, "{symbol}", [press.span()])
}

test "the pause before a fainter press of the same key isn't beeped" {
  (symbol, second) = (each(symbols.char_list()), 1040 + 8 * each(0..10))
  var line = Mix.new(1800)
  line.add_tones(400, 720, tones_of(symbol))
  line.add_tones(second, second + 320, tones_of(symbol, -25.0))
  expect_removed(line, "{symbol}{symbol}", [(400, 720), (second, second + 320)])
}

test "a pause of 40 ms isn't beeped, at any rate, though the line isn't quite silent" {
  hz = each(Rate.all).hz
  (first, length) = (hz / 20 + each(0..40) * hz / 8000, hz / 25)
  spans = [(first, first + length), (first + 2 * length, first + 3 * length)]
  var line = Mix.new(hz / 4, hz)
  for (from, to) in spans { line.add_tones(from, to, tones_of('1')) }
  line.add_noise(-75.0)
  expect_beeps(spans, hz, line.samples(), run_mix(line).audio)
}

test "a press that fades in and out is beeped" {
  symbol = each(symbols.char_list())
  (from, to) = each((400, 1200), (415, 1230))
  var press = Mix.new(1600)
  press.add_tones(from, to, tones_of(symbol))
  for i in from..to {
    press.values[i] *= min(1.0, F64(min(i - from, to - i)) / 80.0)
  }

  expect_removed(on_each_line(press), "{symbol}", [press.span()])
}

test "a press at the very start of a call is beeped" {
  var press = Mix.new(1200)
  press.add_tones(0, 400, tones_of('9'))
  expect_removed(on_each_line(press), "9", [press.span()])
}

test "under a louder sound, a beep goes on for 500 ms after its tones and no longer" {
  (rate, symbol) = (each(Rate.all), each('1', 'D'))
  (ms, tones) = (rate.hz / 1000, tones_of(symbol, -35.0))
  var line = Mix.new(1000 * ms, rate.hz)
  line.add_tones(50 * ms, 150 * ms, tones)

  // The loud sound has parts that are near enough to the key's tones to hide them.
  line.add_sine(150 * ms, 1000 * ms, 2600.0, -5.0)
  for hz in [tones.low_hz + 60.0, tones.high_hz + 60.0] {
    line.add_sine(150 * ms, 1000 * ms, hz, -20.0)
  }

  // A lost packet doesn't add to the time.
  line.silence(300 * ms, each(300, 320) * ms)
  (input, outcome) = (line.samples(), run_mix(line))
  expect outcome.typed() == "{symbol}"
  for i in 50 * ms..650 * ms { expect (i, outcome.audio[i]) == (i, beep_sample(i, rate.hz)) }
  for i in 665 * ms..input.size { expect (i, outcome.audio[i]) == (i, input[i]) }
}

// Ends a call this many milliseconds into a press.
fn expect_cut_off(symbol: Char, tones: Tones, from: Int, ms: Int, rate: Rate) {
  var press = Mix.new(from + ms * rate.hz / 1000, rate.hz)
  press.add_tones(from, press.values.size, tones)
  expect_removed(press, if ms < 40 { "" } else { "{symbol}" }, [press.span()])
}

test "a press that's cut off by the end of the call is beeped, even if it gives no digit" {
  symbol = each(symbols.char_list())
  expect_cut_off(symbol, tones_of(symbol), each(1000, 1013, 1039), each(15, 20, 40, 333), :khz8)
}

test "a press that's cut off is beeped at each rate" {
  (rate, symbol) = (each(Rate.all), each('1', 'D'))
  from = rate.hz / 8 + each(0, 13, rate.block_size() - 1)
  expect_cut_off(symbol, tones_of(symbol), from, each(15, 20, 40, 120), rate)
}

test "a press that's cut off is beeped though it's uneven and out of tune" {
  symbol = each('A', 'B', 'C', 'D')
  tones = Tones { ..tones_of(symbol).detuned(1.5, each(-1.5, 1.5)), high_db: each(-18.0, -4.0) }
  expect_cut_off(symbol, tones, 200 + each(0..40), 15, :khz8)
}

fn recording(tones: Tones, from: Int) -> List<i16> {
  var mix = Mix.new(800)
  mix.add_tones(from, from + 400, tones)
  run(mix.samples()).audio
}

test "on a silent line every key leaves the same recording, at any level" {
  from = each(160..200)
  expected = recording(tones_of('1'), from)
  for symbol in symbols.chars {
    for db in [-4.0, -30.0] {
      is_same = recording(tones_of(symbol, db), from) == expected
      expect (symbol, db, is_same) == (symbol, db, true)
    }
  }
}

fn recording_of_pair(first: Char, second: Char, from: Int, pause: Int, noise_db: F64) -> List<i16> {
  var mix = Mix.new(1600)
  mix.add_noise(noise_db)
  mix.add_tones(from, from + 400, tones_of(first))
  mix.add_tones(from + 400 + pause, from + 800 + pause, tones_of(second))
  run(mix.samples()).audio
}

test "a recording doesn't show whether a key was repeated, or was next to the last" {
  (from, noise_db) = each((80, -25.0), (80, -200.0), (97, -200.0), (113, -200.0))
  pause = each(320, 400, 480)
  expected = recording_of_pair('1', '1', from, pause, noise_db)
  expect recording_of_pair('5', each(symbols.char_list()), from, pause, noise_db) == expected
}

test "a short pause doesn't show whether two keys share a row or a column" {
  expected = recording_of_pair('1', '5', 80, 160, -200.0)
  is_same = recording_of_pair('1', each('2', '4'), 80, 160, -200.0) == expected
  expect is_same
}

test "a recording has no digits left to find" {
  recorded = recording(tones_of(each(symbols.char_list())), 170)
  again = run(recorded)
  expect again.typed() == "" and again.audio == recorded
}
