// Gathers audio into blocks for the analyzer.

import ./analyzer { Analyzer, Verdict }
import ./rate { Rate, max_block_size }
import ./stream { Stream, beeps_of, keystrokes_of, part_of_a_block, rest_of_a_block }

pub type Detector {
  rate: Rate,
  block: [i16; max_block_size],
  filled: Size,
  analyzer: Analyzer,
  pub readonly stream: ProofOnly<Stream>,
} where filled < rate.block_size()
  claim @stream.rate == @rate and @filled == @stream.samples.size % @rate.block_size()
  claim @block[..@filled] == @stream.samples[@stream.samples.size - @filled..]
  claim identical(@analyzer, @stream.analysis().analyzer)

pub fn Detector.new(rate: Rate) -> Detector {
  Detector {
    rate,
    block: [0; max_block_size],
    filled: 0,
    analyzer: Analyzer.new(),
    stream: proof_only(Stream { rate, samples: [] }),
  }
}

// Returns how many samples would complete the block.
pub fn Detector.room(self) -> Size { @rate.block_size() - @filled }

// The verdict is empty unless the audio completes a block.
pub fn Detector.listen(edit self, audio: [i16]) -> Verdict {
  require audio.size <= @room()

  claim @stream == (old @stream).plus(audio)
  claim @stream.analysis().keystrokes
    == (old @stream).analysis().keystrokes + keystrokes_of(result, @stream.samples.size)
  claim @stream.analysis().beeps
    == (old @stream).analysis().beeps + beeps_of(result, @stream.samples.size)
  claim result.reach <= @stream.rate.delay()
  claim never allocates

  spec before = @stream
  @stream = proof_only(@stream.plus(audio))
  end = @filled + audio.size
  @block[@filled..end].copy_from(audio)
  if end < @rate.block_size() {
    proof part_of_a_block(before, audio)
    @filled = end
    return Verdict {}
  }

  proof rest_of_a_block(before, audio, @block[..end])
  @filled = 0
  @analyzer.step(@block[..end], @rate)
}

pub fn Detector.cut_off_reach(self) -> Size {
  claim result == @stream.analysis().analyzer.cut_off_reach(@stream.rate)

  @analyzer.cut_off_reach(@rate)
}
