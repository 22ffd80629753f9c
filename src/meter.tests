import ./signals { Mix, amplitude, steady, symbols, tones_of }

fn metered(mix: Mix, rate: Rate = :khz8) -> Meter {
  var meter = Meter.new()
  for block in mix.samples().chunks(rate.block_size()) { meter.measure(block, rate) }
  meter
}

fn is_power_of(power: F32, db: F64) -> Bool {
  (F64(power) / (amplitude(db).powi(2) / 2.0)).is_near(1.0, 0.15)
}

test "each key's frequencies and powers are measured, at each rate" {
  rate = each(Rate.all)
  symbol = each(symbols.char_list())
  percent = each(-2.0, 0.0, 2.0)
  tones = tones_of(symbol).detuned(percent, -percent)
  meter = metered(steady(tones, rate.hz), rate)

  pair = meter.spectrum.pair else panic("the tones are no key's")
  expect pair.key.symbol() == symbol

  (low, high) = (pair.low, pair.high)
  expect F64(low.hz).is_near(tones.low_hz, 1.0) and F64(high.hz).is_near(tones.high_hz, 1.0)
  expect is_power_of(low.power, -10.0) and is_power_of(high.power, -10.0)
}

test "the total power leaves out a constant offset" {
  var mix = steady(tones_of('5', -30.0))
  mix.add_offset(3000.0)
  expect is_power_of(metered(mix).reading.total, -27.0)
}

test "a sound shows in the power of its own block alone" {
  var mix = Mix.new(20ms)
  mix.add_sine(5ms, 10ms, 1000.0, -10.0)
  [first, second, third, fourth] = metered(mix).reading.blocks
  expect is_power_of(second, -10.0) and first + third + fourth == 0.0
}
