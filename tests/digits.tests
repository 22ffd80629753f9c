// Which digits a call gives.

import /src/rate { Rate }
import /src/signals { Mix, Tones, symbol_of, symbols, tick, tones_of }
import ./calls { bursts, expect_removed, run }

fn typed(mix: Mix) -> Text { run(mix.samples()).typed() }

test "fast dialing gives every digit in order, with or without pauses" {
  rate = each(Rate.all)
  (length, period) = (40ms, each(40ms, 80ms))
  var mix = Mix.new(16 * period, rate.hz)
  for i, symbol in symbols.char_list() {
    mix.add_tones(i * period, i * period + length, tones_of(symbol))
  }

  outcome = run(mix.samples(), rate)
  expect outcome.typed() == symbols
  for i, digit in outcome.digits {
    expect 0 < digit.position - mix.at(i * period) <= mix.at(length)
  }
}

test "40 ms is a press even when it's uneven, out of tune and noisy" {
  symbol = each(symbols.char_list())
  percent = each(-1.5, 1.5)
  tones = Tones { ..tones_of(symbol).detuned(percent, -percent), high_db: each(-18.0, -6.0) }
  var mix = bursts(tones, [(0ms, 40ms)])
  mix.add_noise(-25.0)
  expect typed(mix) == "{symbol}"
}

test "20 ms is no press, however often it comes" {
  tones = tones_of(each(symbols.char_list()))
  period = each(60ms, 65ms, 80ms)
  var mix = bursts(tones, List.filled_by(3, i => (period * i, period * i + 20ms)))
  mix.add_noise(each(-200.0, -25.0))
  expect typed(mix) == ""
}

test "tones that are 3.5% out of tune are no press, even at their edges" {
  (low, high) = each((-3.5, 0.0), (3.5, 0.0), (0.0, -3.5), (0.0, 3.5))
  tones = tones_of(each(symbols.char_list())).detuned(low, high)
  expect typed(bursts(tones, [(0ms, 50ms), (70ms, 120ms)])) == ""
}

test "two keys at once give no digit, and come out unchanged" {
  var mix = Mix.new(400ms)
  for symbol in each("15", "19", "3*").chars { mix.add_tones(100ms, 200ms, tones_of(symbol)) }
  expect_removed(mix, "", [])
}

test "a key that's held for 10 s gives one digit" {
  var mix = Mix.new(10s)
  mix.add_tones(0ms, 10s, tones_of('7'))
  expect typed(mix) == "7"
}

test "dropouts of up to 20 ms are bridged" {
  symbol = each(symbols.char_list())
  gap = each(3ms, 10ms, 20ms)
  spans = [(0ms, 50ms), (50ms + gap, 120ms), (120ms + gap, 190ms)]
  expect typed(bursts(tones_of(symbol), spans)) == "{symbol}"
}

test "two halves that are each too short make one press" {
  symbol = each(symbols.char_list())
  expect typed(bursts(tones_of(symbol), [(0ms, 22ms), (42ms, 64ms)])) == "{symbol}"
}

test "a pause of 40 ms separates two presses of one key" {
  symbol = each(symbols.char_list())
  var mix = bursts(tones_of(symbol), [(0ms, 40ms), (80ms, 120ms)])
  mix.add_noise(each(-200.0, -22.0))
  expect typed(mix) == "{symbol}{symbol}"
}

test "a held key gives one digit though its level dips" {
  var mix = Mix.new(300ms)
  for i, db in [-10.0, -25.0, -10.0] {
    mix.add_tones(100ms * i, 100ms * (i + 1), tones_of('4', db))
  }

  expect typed(mix) == "4"
}

test "a held key gives one digit though a loud sound drowns it for a while" {
  var mix = bursts(tones_of('4', -25.0), [(0ms, 600ms)])
  mix.add_sine(100ms, 500ms, 500.0, -5.0)
  expect typed(mix) == "4"
}

test "noise that's too faint to hide a key doesn't join two presses of it" {
  seed = each(0..32)
  symbol = symbol_of(seed % 16)
  var mix = Mix.new(400ms)
  for from in [50ms, 250ms] { mix.add_tones(from, from + 100ms, tones_of(symbol, -20.0)) }
  mix.add_noise_between(150ms, 250ms, -12.0, seed)
  expect typed(mix) == "{symbol}{symbol}"
}

test "an echo in the pause doesn't join two presses of one key" {
  var mix = Mix.new(300ms)
  for i, db in [-10.0, -35.0, -10.0] {
    mix.add_tones(100ms * i, 100ms * (i + 1), tones_of('4', db))
  }

  expect typed(mix) == "44"
}

test "a louder press is a new one after 40 ms, and the pause isn't beeped, wherever it falls" {
  (first, second) = (each('1', '5', '9', 'D'), each('1', '5', '6', '8', 'D'))
  (from, db) = (25ms + each(0..40) * tick, each(-28.0, -20.0, -4.0))
  var mix = Mix.new(175ms)
  mix.add_tones(from, from + 40ms, tones_of(first, -40.0))
  mix.add_tones(from + 80ms, from + 120ms, tones_of(second, db))
  expect_removed(mix, "{first}{second}", [(from, from + 40ms), (from + 80ms, from + 120ms)])
}
