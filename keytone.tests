import ./tests/calls { run }

fn ramp(size: Size) -> List<i16> { List.filled_by(size, i => i16(i + 1)) }

test "audio without tones comes out as it went in" {
  input = ramp(each(0, 1, 799, 800, 801, 12_345))
  expect run(input, each(Rate.khz8, :khz48), each(1, 160, 333, 6000)).audio == input
}

test "the output starts after 100 ms, and until then the buffer is zeroed" {
  var remover = Remover.new(:khz8), audio = ramp(803), nothing = ramp(0)
  expect remover.push(edit nothing, _ => {}) == 0
  expect remover.push(edit audio, _ => {}) == 3
  expect audio[..3] == [1, 2, 3] and audio[3..].all(sample => sample == 0)
}

test "a flush that doesn't fit can be tried again, and a second one has nothing" {
  var remover = Remover.new(:khz8), audio = ramp(10)
  _ = remover.push(edit audio, _ => {})
  expect remover.flush(edit audio[..9]) fails BufferTooSmall { needed: 10 }
  expect remover.flush(edit audio) == 10 and audio == ramp(10)
  expect remover.flush(edit audio) == 0
}
