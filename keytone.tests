import ./src/rate { max_delay }

type PacketSize = Int where 1 <= it <= 6000

// Passes a whole call through a remover, a packet at a time.
fn Remover.run(edit self, input: [i16], packet_size: PacketSize = 160) -> List<i16> {
  var output = List<i16>()
  for chunk in input.chunks(packet_size) {
    var packet = copy chunk
    count = @push(edit packet)
    output.extend(packet[..count])
  }

  var rest = [i16(0); max_delay]
  count = @flush(edit rest)
  output.extend(rest[..count])
  output
}

fn ramp(size: Size) -> List<i16> { List.filled_by(size, i => i16(i + 1)) }

test "audio without tones comes out as it went in" {
  input = ramp(each(0, 1, 799, 800, 801, 12_345))
  var remover = Remover.new(each(Rate.khz8, :khz48))
  expect remover.run(input, each(1, 160, 333, 6000)) == input
}

test "the output starts after 100 ms, and until then the buffer is zeroed" {
  var remover = Remover.new(:khz8), audio = ramp(803), nothing = ramp(0)
  expect remover.push(edit nothing) == 0
  expect remover.push(edit audio) == 3
  expect audio[..3] == [1, 2, 3] and audio[3..].all(sample => sample == 0)
}

test "a flush that doesn't fit can be tried again, and a second one has nothing" {
  var remover = Remover.new(:khz8), audio = ramp(10)
  _ = remover.push(edit audio)
  expect remover.flush(edit audio[..9]) fails BufferTooSmall { needed: 10 }
  expect remover.flush(edit audio) == 10 and audio == ramp(10)
  expect remover.flush(edit audio) == 0
}
