// Each of README.md's limits, at every rate, alone and together.

import /src/rate { Rate }
import /src/signals { Mix, Span, Tones, steady, symbols, time_of, tones_of }
import ./calls { bursts, expect_removed, run_mix }

// Between them, these keys have all eight tones, and the closest and farthest pairs.
fn each_symbol() -> Char { each('A', '6', '8', '*') }

// Takes a key to each corner of the accepted levels, with its tones at the limits of their tuning.
fn each_accepted(symbol: Char) -> Tones {
  (low_db, high_db, low_percent, high_percent) = each(
    (3.0, 3.0, -1.5, 1.5),
    (3.0, -5.0, -1.5, -1.5),
    (-3.0, 3.0, 1.5, 1.5),
    (-3.0, -3.0, 1.5, -1.5),
    (-3.0, -11.0, 1.5, 1.5),
    (-9.0, -3.0, -1.5, -1.5),
    (-42.0, -42.0, -1.5, 1.5),
    (-34.0, -42.0, 1.5, -1.5),
    (-42.0, -36.0, -1.5, 1.5),
  )

  Tones { ..tones_of(symbol).detuned(low_percent, high_percent), low_db, high_db }
}

test "40 ms is a press at the limits of level and tuning, even if half of it drops out" {
  symbol = each_symbol()
  spans: List<Span> = match each(0..4) {
    0 => [(0ms, 40ms)]
    n => [(0ms, 8ms * n - 6ms), (8ms * n + 14ms, 40ms)]
  }

  press = bursts(each_accepted(symbol), spans, each(Rate.all))
  expect_removed(press, "{symbol}", [press.span()])
}

test "a press that clips is no voice, though it's out of tune" {
  (symbol, low_percent, high_percent) = each(('5', -1.5, 0.0), ('*', 1.0, -1.0))
  var press = Mix.new(300ms)
  press.add_tones(100ms, 200ms, tones_of(symbol, 3.0).detuned(low_percent, high_percent))
  expect_removed(press, "{symbol}", [press.span()])
}

test "every key is a press at any tuning, however hard it clips" {
  symbol = each(symbols.char_list())
  (low_db, high_db) = each((3.0, 3.0), (3.0, -1.0), (0.0, 3.0), (0.0, 0.0))
  tones = Tones { ..tones_of(symbol), low_db, high_db }
  var press = Mix.new(125ms)
  press.add_tones(26.25ms, 96.25ms, tones.detuned(F64(each(-3..=3)) / 2.0, F64(each(-3..=3)) / 2.0))
  expect_removed(press, "{symbol}", [press.span()])
}

test "20 ms is beeped but is no press, even twice with the shortest pause" {
  mix = bursts(each_accepted(each_symbol()), [(0ms, 20ms), (60ms, 80ms)], each(Rate.all))

  // Tones start at phase zero, so their first sound is their second sample.
  from = mix.span().0
  start = time_of(mix.at(from) - 1, mix.hz)
  spans = [(from, start + 20ms), (from + 60ms, start + 80ms)]
  expect_removed(mix, "", spans)
}

test "a dropout of 20 ms is bridged, and a pause of 40 ms isn't" {
  symbol = each_symbol()
  (gap, count) = each((20ms, 1), (40ms, 2))
  mix = bursts(each_accepted(symbol), [(0ms, 40ms), (40ms + gap, 80ms + gap)], each(Rate.all))
  expect run_mix(mix).typed() == "{symbol}".repeat(count)
}

test "tones beyond any limit give no digit, and come out unchanged" {
  key = tones_of(each_symbol())
  tones = each(
    key.detuned(-3.5, 0.0),
    key.detuned(3.5, 0.0),
    key.detuned(0.0, -3.5),
    key.detuned(0.0, 3.5),
    Tones { ..key.detuned(3.5, -3.5), low_db: 3.0, high_db: 3.0 },
    Tones { ..key, low_db: -50.0, high_db: -44.0 },
    Tones { ..key, low_db: -42.0, high_db: -50.0 },
    Tones { ..key, high_db: -22.0 },
    Tones { ..key, low_db: -20.0 },
  )

  expect_removed(bursts(tones, [(0ms, each(10ms, 20ms, 40ms, 80ms))], each(Rate.all)), "", [])
}

test "two whistles near 7 kHz are no key" {
  expect_removed(bursts(Tones { low_hz: 7230.0, high_hz: 6664.0 }, [(0ms, 80ms)], :khz16), "", [])
}

// Returns each frequency above narrowband that a rate of some whole kHz would fold onto a tone.
fn each_image(hz: F64, rate: Rate) -> F64 {
  images = List.filled_by(25, khz => 1000.0 * F64(khz)).flat_map(fold => [fold - hz, fold + hz])
  each(images.filter(image => 4000.0 < image < F64(rate.hz / 2)))
}

test "no tone above 4 kHz stands in for one of a key's, however loud it is" {
  (key, rate) = (tones_of(each_symbol(), each(-20.0, -40.0)), each(Rate.all[1..]))
  tones = if each(true, false) {
    Tones { ..key, low_hz: each_image(key.low_hz, rate), low_db: -3.0 }
  } else {
    Tones { ..key, high_hz: each_image(key.high_hz, rate), high_db: -3.0 }
  }

  expect_removed(steady(tones, rate.hz), "", [])
}

test "on a silent line, presses at the limits all leave the same recording" {
  hz = each(Rate.all).hz
  from = 20ms + each(1ms, 2ms, 4ms)
  var plain = Mix.new(100ms, hz), other = Mix.new(100ms, hz)
  plain.add_tones(from, from + 40ms, tones_of('1'))
  other.add_tones(from, from + 40ms, each_accepted(each_symbol()))
  expect run_mix(other).audio == run_mix(plain).audio
}
