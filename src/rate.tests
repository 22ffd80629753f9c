test "a rate is found by its number, and only a supported one" {
  expect Rate.from_hz(8000) == :khz8 and Rate.from_hz(48_000) == :khz48
  expect Rate.from_hz(each(-8000, 0, 44_100)) is none
}

test "the delay is a tenth of a second" {
  rate = each(Rate.all)
  expect rate.delay() * 10 == rate.hz
}
