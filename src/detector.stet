// Gathers audio into blocks, and passes each through the meter to the tracker.

import ./keypad { Key }
import ./meter { Meter }
import ./presses { Tracker }
import ./rate { Rate, max_block_size }
import ./sighting { sight }

pub type Detector {
  rate: Rate,
  block: [i16; max_block_size],
  filled: Size,
  meter: Meter,
  tracker: Tracker,
} where filled < rate.block_size()

pub fn Detector.new(rate: Rate) -> Detector {
  Detector {
    rate,
    block: [0; max_block_size],
    filled: 0,
    meter: Meter.new(),
    tracker: Tracker.new(),
  }
}

// Returns how many samples would complete the block.
pub fn Detector.room(self) -> Size { @rate.block_size() - @filled }

// Returns the key, if the audio completes a block that confirms a new press.
pub fn Detector.listen(edit self, audio: [i16]) -> Key? {
  require audio.size <= @room()

  end = @filled + audio.size
  @block[@filled..end].copy_from(audio)
  if end < @rate.block_size() {
    @filled = end
    return none
  }

  @filled = 0
  @meter.measure(@block[..end], @rate)
  @tracker.step(@meter.reading, sight(@meter))
}
