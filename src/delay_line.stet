// Holds the samples that have come in and haven't yet gone out. A sample's position is its number
// in the whole stream, counted from 0.

import ./beep { Beep }
import ./rate { max_block_size, max_delay }

// A block comes in before the one that it displaces goes out.
pub const capacity = max_delay + max_block_size

pub type DelayLine {
  ring: [i16; capacity],
  pub readonly received: Size,
  pub readonly released: Size,
} where released <= received <= released + capacity

pub fn DelayLine.new() -> DelayLine { DelayLine { ring: [0; capacity], received: 0, released: 0 } }

pub fn DelayLine.held(self) -> Size { @received - @released }

pub fn DelayLine.receive(edit self, audio: [i16]) {
  require @held() + audio.size <= capacity

  start = @received % capacity
  before_wrap = min(audio.size, capacity - start)
  @ring[start..start + before_wrap].copy_from(audio[..before_wrap])
  @ring[..audio.size - before_wrap].copy_from(audio[before_wrap..])
  @received = Size.of(@received + audio.size) else stream_is_too_long()
}

// Replaces every held sample whose position is `from` or later.
pub fn DelayLine.beep_from(edit self, from: Int, beep: Beep) {
  for position in max(from, @released)..@received { @ring[position % capacity] = beep.at(position) }
}

// Fills `output` with the oldest samples.
pub fn DelayLine.release(edit self, edit output: [i16]) {
  require output.size <= @held()

  count = output.size
  start = @released % capacity
  before_wrap = min(count, capacity - start)
  output[..before_wrap].copy_from(@ring[start..start + before_wrap])
  output[before_wrap..].copy_from(@ring[..count - before_wrap])
  @released += count
}

pub fn stream_is_too_long() -> never { panic("a stream has lasted over 47,000 years") }
