// How a stream's analysis changes as audio is added.

part of stream

// Later audio only adds to a stream's keystrokes.
pub proof fn keystrokes_are_kept(start: Stream, whole: Stream) {
  require start.rate == whole.rate and start.samples.size <= whole.samples.size
  require start.samples == whole.samples[..start.samples.size]

  claim start.keystrokes().size <= whole.keystrokes().size
  claim start.keystrokes() == whole.keystrokes()[..start.keystrokes().size]
  decreases whole.samples.size

  if start.samples.size < whole.samples.size {
    keystrokes_are_kept(start, whole.without_last(1))
    last_sample_keeps_keystrokes(whole)
  }
}

proof fn last_sample_keeps_keystrokes(stream: Stream) {
  require stream.samples.size > 0

  spec earlier = stream.without_last(1).keystrokes()
  claim earlier.size <= stream.keystrokes().size and earlier == stream.keystrokes()[..earlier.size]
}

// A sample adds one keystroke at most, which has its position.
pub proof fn last_sample_adds_a_keystroke(stream: Stream) {
  require stream.samples.size > 0

  spec earlier = stream.without_last(1).keystrokes()
  claim stream.keystrokes()
    == if stream.keystrokes().get(earlier.size) is some(last) {
      earlier + [Keystroke { key: last.key, position: stream.samples.size }]
    } else {
      earlier
    }

  spec before = stream.without_last(1)
  spec (size, block_size) = (stream.samples.size, stream.rate.block_size())
  if before.samples.size % block_size + 1 < block_size {
    part_of_a_block(before, stream.samples[size - 1..])
  } else {
    rest_of_a_block(before, stream.samples[size - 1..], stream.samples[size - block_size..])
  }
}

pub proof fn part_of_a_block(before: Stream, audio: [i16]) {
  require before.samples.size % before.rate.block_size() + audio.size < before.rate.block_size()

  claim identical(before.plus(audio).analysis(), before.analysis())

  spec part = before.samples.size % before.rate.block_size()
  prove before.plus(audio).without_last(part + audio.size) == before.without_last(part)
}

pub proof fn rest_of_a_block(before: Stream, audio: [i16], block: [i16]) {
  spec part = before.samples.size % before.rate.block_size()

  require block == before.samples[before.samples.size - part..] + audio
  require block.size == before.rate.block_size()

  spec after = before.plus(audio)
  claim identical(after.analysis(), before.analysis().then(block, before.rate, after.samples.size))

  prove after.without_last(block.size) == before.without_last(part)
  prove after.samples[after.samples.size - block.size..] == block
}
