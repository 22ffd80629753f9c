import ./signals { Mix, Tones, steady, symbols, tones_of }

fn sighted(mix: Mix) -> (Char, Grade)? {
  var meter = Meter.new()
  for block in mix.samples().chunks(40) { meter.measure(block, :khz8) }
  sight(meter).map(found => (found.sound.key.symbol(), found.grade))
}

test "tones that are 1.5% out of tune are a key" {
  symbol = each(symbols.char_list())
  tones = tones_of(symbol).detuned(each(-1.5, 1.5), each(-1.5, 1.5))
  expect sighted(steady(tones)) == (symbol, :clear)
}

test "a tone that's 3.5% out of tune is no key" {
  tones = tones_of(each(symbols.char_list()))
  percent = each(-3.5, 3.5)
  expect sighted(steady(tones.detuned(percent, 0.0))) is none
  expect sighted(steady(tones.detuned(0.0, percent))) is none
}

test "tones may be loud, faint or uneven" {
  symbol = each(symbols.char_list())
  (low_db, high_db) = each((-3.0, -3.0), (-42.0, -42.0), (-10.0, -18.0), (-16.0, -10.0))
  expect sighted(steady(Tones { ..tones_of(symbol), low_db, high_db })) == (symbol, :clear)
}

test "tones that are too faint or too uneven are no key" {
  tones = tones_of(each(symbols.char_list()))
  (low_db, high_db) = each((-50.0, -50.0), (-10.0, -22.0), (-20.0, -10.0), (-10.0, -200.0))
  expect sighted(steady(Tones { ..tones, low_db, high_db })) is none
}

test "two keys at once are no key" {
  var mix = steady(tones_of('1'))
  mix.add_sine(0ms, 50ms, 1336.0, -10.0)
  expect sighted(mix) is none
}

test "tones with another loud sound are doubtful" {
  var mix = steady(tones_of('1'))
  mix.add_noise(-9.0)
  expect sighted(mix) == ('1', :doubtful)
}

test "silence and noise are no key" {
  var mix = Mix.new(50ms)
  mix.add_noise(each(-200.0, -10.0))
  expect sighted(mix) is none
}
