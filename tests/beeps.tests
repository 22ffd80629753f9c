// What a recording has in place of a press.

import /keytone { Digit }
import /src/rate { Rate }
import /src/signals { Mix, Tones, samples_in, symbols, tick, time_of, tones_of }
import ./calls { beep_sample, bursts, expect_beeps, expect_removed, run, run_mix }
import ./daemon { Daemon }

// Tries a press on a silent line, and on a noisy one.
fn on_each_line(press: Mix) -> Mix {
  var line = copy press
  line.add_noise(each(-200.0, -30.0))
  line
}

test "a press is beeped from edge to edge at each rate, and the rest is unchanged" {
  rate = each(Rate.all)
  symbol = each('1', '0', 'D')
  var press = Mix.new(500ms, rate.hz)
  press.add_tones(time_of(rate.hz / 7, rate.hz), time_of(rate.hz / 3, rate.hz), tones_of(symbol))
  expect_removed(on_each_line(press), "{symbol}", [press.span()])
}

test "a short press that's uneven and out of tune is beeped" {
  symbol = each(symbols.char_list())
  tones = Tones { ..tones_of(symbol).detuned(1.5, -1.5), high_db: each(-18.0, -6.0) }
  press = bursts(tones, [(0ms, 40ms)])
  expect_removed(on_each_line(press), "{symbol}", [press.span()])
}

test "a press is beeped across its dropouts, with the scraps beyond them" {
  symbol = each(symbols.char_list())
  press = bursts(tones_of(symbol), [(0ms, 10ms), (30ms, 80ms), (100ms, 150ms), (170ms, 180ms)])
  expect_removed(on_each_line(press), "{symbol}", [press.span()])
}

test "a scrap of a millisecond or two beyond a dropout is beeped" {
  symbol = each(symbols.char_list())
  scrap = each(1ms, 2ms, 4ms)
  spans = [(5ms - scrap, 5ms), (25ms, 80ms), (100ms, 100ms + scrap)]
  press = bursts(tones_of(symbol, -4.0), spans)
  expect_removed(on_each_line(press), "{symbol}", [press.span()])
}

test "a press's echo is beeped, and isn't a second digit" {
  symbol = each(symbols.char_list())
  var press = Mix.new(350ms)
  press.add_tones(51.25ms, 151.25ms, tones_of(symbol))
  press.add_tones(150.625ms, 250.625ms, tones_of(symbol, each(-22.0, -35.0, -55.0)))
  expect_removed(press, "{symbol}", [press.span()])
}

test "an echo that starts 100 ms after its press is a second digit, and both are beeped" {
  symbol = each(symbols.char_list())
  (echo, count) = each((220ms, 1), (300ms, 2))
  var line = Mix.new(700ms)
  line.add_tones(100ms, 200ms, tones_of(symbol))
  line.add_tones(echo, echo + 100ms, tones_of(symbol, -40.0))
  expect_removed(line, "{symbol}".repeat(count), [(100ms, 200ms), (echo, echo + 100ms)])
}

test "a tone that starts 150 ms before its partner leaves 80 ms of itself" {
  var line = Mix.new(700ms)
  line.add_sine(100ms, 500ms, 770.0, -10.0)
  line.add_sine(250ms, 500ms, 1336.0, -10.0)
  var daemon = Daemon.new(line)
  daemon.finish()
  expect daemon.got.digits == [Digit { symbol: '5', position: daemon.at(280ms) }]
  daemon.expect_unchanged(0ms, 180ms)
  daemon.expect_beep(180ms, 505ms)
  daemon.expect_unchanged(505ms, 700ms)
}

test "the pause before a fainter press of the same key isn't beeped" {
  (symbol, second) = (each(symbols.char_list()), 130ms + each(0..10) * 1ms)
  var line = Mix.new(225ms)
  line.add_tones(50ms, 90ms, tones_of(symbol))
  line.add_tones(second, second + 40ms, tones_of(symbol, -25.0))
  expect_removed(line, "{symbol}{symbol}", [(50ms, 90ms), (second, second + 40ms)])
}

test "a pause of 40 ms isn't beeped, at any rate, though the line isn't quite silent" {
  hz = each(Rate.all).hz
  (first, length) = (50ms + each(0..40) * tick, 40ms)
  spans = [(first, first + length), (first + 2 * length, first + 3 * length)]
  var line = Mix.new(250ms, hz)
  for (from, to) in spans { line.add_tones(from, to, tones_of('1')) }
  line.add_noise(-75.0)
  expect_beeps(spans, hz, line.samples(), run_mix(line).audio)
}

test "a press that fades in and out is beeped" {
  symbol = each(symbols.char_list())
  (from, to) = each((50ms, 150ms), (51.875ms, 153.75ms))
  var press = Mix.new(200ms)
  press.add_tones(from, to, tones_of(symbol))
  (size, fade) = (samples_in(to - from), samples_in(10ms))
  for i, edit value in press.between(from, to) {
    value *= min(1.0, F64(min(i, size - i)) / F64(fade))
  }

  expect_removed(on_each_line(press), "{symbol}", [press.span()])
}

test "a press at the very start of a call is beeped" {
  var press = Mix.new(150ms)
  press.add_tones(0ms, 50ms, tones_of('9'))
  expect_removed(on_each_line(press), "9", [press.span()])
}

test "under a louder sound, a beep goes on for 500 ms after its tones and no longer" {
  (rate, symbol) = (each(Rate.all), each('1', 'D'))
  tones = tones_of(symbol, -35.0)
  var line = Mix.new(1000ms, rate.hz)
  line.add_tones(50ms, 150ms, tones)

  // The loud sound has parts that are near enough to the key's tones to hide them.
  line.add_sine(150ms, 1000ms, 2600.0, -5.0)
  for hz in [tones.low_hz + 60.0, tones.high_hz + 60.0] { line.add_sine(150ms, 1000ms, hz, -20.0) }

  // A lost packet doesn't add to the time.
  line.silence(300ms, each(300ms, 320ms))
  (input, outcome) = (line.samples(), run_mix(line))
  expect outcome.typed() == "{symbol}"
  for i in line.at(50ms)..line.at(650ms) {
    expect (i, outcome.audio[i]) == (i, beep_sample(i, rate.hz))
  }

  for i in line.at(665ms)..input.size { expect (i, outcome.audio[i]) == (i, input[i]) }
}

// Ends a call this far into a press.
fn expect_cut_off(symbol: Char, tones: Tones, from: Duration, length: Duration, rate: Rate) {
  var press = Mix.new(from + length, rate.hz)
  press.add_tones(from, from + length, tones)
  expect_removed(press, if length < 40ms { "" } else { "{symbol}" }, [press.span()])
}

test "a press that's cut off by the end of the call is beeped, even if it gives no digit" {
  symbol = each(symbols.char_list())
  from = 125ms + each(0, 13, 39) * tick
  expect_cut_off(symbol, tones_of(symbol), from, each(15ms, 20ms, 40ms, 333ms), :khz8)
}

test "a press that's cut off is beeped at each rate" {
  (rate, symbol) = (each(Rate.all), each('1', 'D'))
  from = 125ms + time_of(each(0, 13, rate.block_size() - 1), rate.hz)
  expect_cut_off(symbol, tones_of(symbol), from, each(15ms, 20ms, 40ms, 120ms), rate)
}

test "a press that's cut off is beeped though it's uneven and out of tune" {
  symbol = each('A', 'B', 'C', 'D')
  tones = Tones { ..tones_of(symbol).detuned(1.5, each(-1.5, 1.5)), high_db: each(-18.0, -4.0) }
  expect_cut_off(symbol, tones, 25ms + each(0..40) * tick, 15ms, :khz8)
}

fn recording(tones: Tones, from: Duration) -> List<i16> {
  var mix = Mix.new(100ms)
  mix.add_tones(from, from + 50ms, tones)
  run(mix.samples()).audio
}

test "on a silent line every key leaves the same recording, at any level" {
  from = 20ms + each(0..40) * tick
  expected = recording(tones_of('1'), from)
  for symbol in symbols.chars {
    for db in [-4.0, -30.0] {
      is_same = recording(tones_of(symbol, db), from) == expected
      expect (symbol, db, is_same) == (symbol, db, true)
    }
  }
}

fn recording_of_pair(
  first: Char,
  second: Char,
  from: Duration,
  pause: Duration,
  noise_db: F64,
) -> List<i16> {
  var mix = Mix.new(200ms)
  mix.add_noise(noise_db)
  mix.add_tones(from, from + 50ms, tones_of(first))
  mix.add_tones(from + 50ms + pause, from + 100ms + pause, tones_of(second))
  run(mix.samples()).audio
}

test "a recording doesn't show whether a key was repeated, or was next to the last" {
  (from, noise_db) = each((10ms, -25.0), (10ms, -200.0), (12.125ms, -200.0), (14.125ms, -200.0))
  pause = each(40ms, 50ms, 60ms)
  expected = recording_of_pair('1', '1', from, pause, noise_db)
  expect recording_of_pair('5', each(symbols.char_list()), from, pause, noise_db) == expected
}

test "a short pause doesn't show whether two keys share a row or a column" {
  expected = recording_of_pair('1', '5', 10ms, 20ms, -200.0)
  is_same = recording_of_pair('1', each('2', '4'), 10ms, 20ms, -200.0) == expected
  expect is_same
}

test "a recording has no digits left to find" {
  recorded = recording(tones_of(each(symbols.char_list())), 21.25ms)
  again = run(recorded)
  expect again.typed() == "" and again.audio == recorded
}
