import ./signals { Mix, Tones, amplitude, symbols, tick, tones_of }

fn fitted(mix: Mix) -> Fit { best_fit(mix.values.map(value => F32(value))) }

fn is_tone(peak: Peak, hz: F64, db: F64) -> Bool {
  power = amplitude(db).powi(2) / 2.0
  F64(peak.hz).is_near(hz, 1.0) and F64(peak.power).is_near(power, 0.02 * power)
}

test "8 ms is enough to measure tones that are uneven and out of tune" {
  percent = each(-3.5, 0.0, 3.5)
  nominal = Tones { ..tones_of(each(symbols.char_list())), high_db: each(-22.0, -10.0, 0.0) }
  tones = nominal.detuned(percent, -percent)
  length = each(8ms, 10ms + tick, 40ms)
  var mix = Mix.new(length)
  mix.add_tones(0ms, length, tones)

  fit = fitted(mix)
  expect is_tone(fit.low, tones.low_hz, tones.low_db)
  expect is_tone(fit.high, tones.high_hz, tones.high_db)
  expect fit.share.is_near(1.0, 0.001)
}

test "a third tone takes its share of the power" {
  var mix = Mix.new(20ms)
  mix.add_tones(0ms, 20ms, tones_of('5'))
  mix.add_sine(0ms, 20ms, 2500.0, -10.0)
  expect fitted(mix).share.is_near(2.0 / 3.0, 0.02)
}
