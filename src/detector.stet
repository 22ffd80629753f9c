// Gathers audio into blocks for the analyzer.

import ./analyzer { Analyzer, Verdict }
import ./rate { Rate, max_block_size }

pub type Detector { rate: Rate, block: [i16; max_block_size], filled: Size, analyzer: Analyzer }
  where filled < rate.block_size()

pub fn Detector.new(rate: Rate) -> Detector {
  Detector { rate, block: [0; max_block_size], filled: 0, analyzer: Analyzer.new() }
}

pub spec fn Detector.is_idle(self) -> Bool { @analyzer.is_idle() }

// Returns how many samples would complete the block.
pub fn Detector.room(self) -> Size { @rate.block_size() - @filled }

// The verdict is empty unless the audio completes a block.
pub fn Detector.listen(edit self, audio: [i16]) -> Verdict {
  require audio.size <= @room()

  claim if result.pressed is not none { result.reach > 0 }
  claim if old @is_idle() and result.pressed is none { @is_idle() and result.reach == 0 }
  claim never allocates

  end = @filled + audio.size
  @block[@filled..end].copy_from(audio)
  if end < @rate.block_size() {
    @filled = end
    return Verdict {}
  }

  @filled = 0
  @analyzer.step(@block[..end], @rate)
}

pub fn Detector.cut_off_reach(self) -> Size { @analyzer.cut_off_reach(@rate) }
