import ./src/signals { KeyNumber, Mix, key_tones, time_of }
import ./tests/calls { PacketSize, beep_sample, run, run_on }

fn ramp(size: Size) -> List<i16> { List.filled_by(size, i => i16(i + 1)) }

test "audio without tones comes out as it went in" {
  input = ramp(each(0, 1, 799, 800, 801, 12_345))
  expect run(input, each(Rate.khz8, :khz48), each(1, 160, 333, 6000)).audio == input
}

test "the output starts after 100 ms, and until then the buffer is zeroed" {
  var remover = Remover.new(:khz8), audio = ramp(803), nothing = ramp(0)
  expect remover.push(edit nothing, _ => {}, _ => {}) == 0
  expect remover.push(edit audio, _ => {}, _ => {}) == 3
  expect audio[..3] == [1, 2, 3] and audio[3..].all(sample => sample == 0)
}

test "a flush that doesn't fit can be tried again, and a second one has nothing" {
  var remover = Remover.new(:khz8), audio = ramp(10)
  _ = remover.push(edit audio, _ => {}, _ => {})
  expect remover.flush(edit audio[..9], _ => {}, _ => {}) fails BufferTooSmall { needed: 10 }
  expect remover.flush(edit audio, _ => {}, _ => {}) == 10 and audio == ramp(10)
  expect remover.flush(edit audio, _ => {}, _ => {}) == 0
}

type Samples = Int where 0 <= it <= 2000
type Level = Int where -60 <= it <= 10

type Part =
  | tones(KeyNumber, Level, Samples)
  | noise(Level, Samples)
  | flat(i16, Samples)
  | raw(List<i16>)

type Parts = List<Part> where it.size <= 12

fn audio_of(parts: [Part], rate: Rate) -> List<i16> {
  parts.flat_map(part => match part {
    :tones(number, db, size) => {
      var mix = Mix.new(time_of(size, rate.hz), rate.hz)
      mix.add_tones(0ms, mix.length(), key_tones(number, db))
      mix.samples()
    }
    :noise(db, size) => {
      var mix = Mix.new(time_of(size, rate.hz), rate.hz)
      mix.add_noise(F64(db))
      mix.samples()
    }
    :flat(sample, size) => List.filled(size, sample)
    :raw(samples) => samples
  })
}

test "each sample of any call comes out as itself or as the beep" (parts: Parts, rate: Rate) {
  input = audio_of(parts, rate)
  output = run(input, rate).audio
  expect output.size == input.size
  for i, sample in output {
    expect sample == input[i] or sample == beep_sample(i, rate.hz)
  }
}

test "the size of the packets changes nothing" (parts: Parts, rate: Rate, size: PacketSize) {
  input = audio_of(parts, rate)
  expect run(input, rate, size) == run(input, rate, 160)
}

test "nothing of a flushed call reaches the next" (first: Parts, second: Parts, rate: Rate) {
  var remover = Remover.new(rate)
  _ = run_on(edit remover, audio_of(first, rate))
  input = audio_of(second, rate)
  expect run_on(edit remover, input) == run(input, rate)
}
