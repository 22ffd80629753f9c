// Holds the samples that have come in and haven't yet gone out. A sample's position is its number
// in the whole stream, counted from 0.

import ./beep
import ./filling { may_hold_key }
import ./rate { Rate, max_block_size, max_delay }

// A block comes in before the one that it displaces goes out.
pub const capacity = max_delay + max_block_size

// A lost sample repeats the one of 20 ms before, but only for 60 ms, since a longer repeat buzzes.
const repeated_blocks = 4
const filled_blocks = 12

pub type DelayLine {
  ring: [i16; capacity],
  pub readonly rate: Rate,
  pub readonly received: Size = 0,
  pub readonly released: Size = 0,
  pub readonly lost_from: Size = 0,  // Every sample from here on was lost.
} where released <= received <= released + capacity

pub fn DelayLine.new(rate: Rate) -> DelayLine { DelayLine { ring: [0; capacity], rate } }

// The sample that's held for a position.
pub spec fn DelayLine.at(self, position: Size) -> i16 { @ring[position % capacity] }

pub fn DelayLine.held(self) -> Size { @received - @released }

pub fn DelayLine.receive(edit self, audio: [i16]) {
  require not audio.is_empty() and @held() + audio.size <= capacity

  claim @received == old @received + audio.size
  claim every position in @released..old @received { @at(position) == (old self).at(position) }
  claim every position in old @received..@received {
    @at(position) == audio[position - old @received]
  }

  claim @released == old @released and @rate == old @rate and @lost_from == @received

  start = @received % capacity
  before_wrap = min(audio.size, capacity - start)
  @ring[start..start + before_wrap].copy_from(audio[..before_wrap])
  @ring[..audio.size - before_wrap].copy_from(audio[before_wrap..])
  @received = Size.of(@received + audio.size) else stream_is_too_long()
  @lost_from = @received
}

// The 20 ms that are held from before the latest loss.
pub spec fn DelayLine.before_loss(self) -> [i16] {
  lag = 20 * @rate.hz / 1000
  range_list(0, lag)
    .map(i => if @lost_from - lag + i < 0 { i16(0) } else { @at(@lost_from - lag + i) })
}

// This is asked again for each part of a loss, since a beep may have covered the key by then.
fn DelayLine.may_repeat_key(self) -> Bool {
  claim result == may_hold_key(@before_loss(), @rate)

  lag = repeated_blocks * @rate.block_size()
  var before = [i16(0); repeated_blocks * max_block_size]
  for i in max(0, lag - @lost_from)..lag { before[i] = @ring[(@lost_from - lag + i) % capacity] }
  may_hold_key(before[..lag], @rate)
}

// Takes in samples that were lost. It repeats what's held, and not what came in, so that a press's
// tones can't outlast their beep. If that may hold a key even so, it repeats nothing.
pub fn DelayLine.fill_in(edit self, count: Size) {
  require count <= @rate.block_size() and @held() + count <= capacity

  spec start = old @received
  spec ms = old @rate.hz / 1000
  spec may_be_key = may_hold_key((old self).before_loss(), old @rate)
  claim every position in @released..start { @at(position) == (old self).at(position) }
  claim every position in start..@received {
    @at(position)
      == if 20 * ms <= position < @lost_from + 60 * ms and not may_be_key {
        (old self).at(position - 20 * ms)
      } else {
        0
      }
  }

  claim @received == start + count and @lost_from == old @lost_from
  claim @released == old @released and @rate == old @rate

  lag = repeated_blocks * @rate.block_size()
  limit = @lost_from + filled_blocks * @rate.block_size()
  is_safe = @received < limit and not @may_repeat_key()
  end = Size.of(@received + count) else stream_is_too_long()
  for position in @received..end {
    // What's still to be repeated isn't overwritten.
    invariant every kept in start + count - capacity..start {
      if kept >= 0 { @at(kept) == (old self).at(kept) }
    }

    is_filled = is_safe and lag <= position < limit
    @ring[position % capacity] = if is_filled { @ring[(position - lag) % capacity] } else { 0 }
  }

  @received = end
}

// Replaces every held sample whose position is `from` or later.
pub fn DelayLine.beep_from(edit self, from: Int) {
  claim every position in @released..@received {
    @at(position)
      == if position >= from { beep.sample(@rate, position) } else { (old self).at(position) }
  }

  claim @received == old @received and @released == old @released and @rate == old @rate
  claim @lost_from == old @lost_from

  for position in max(from, @released)..@received {
    @ring[position % capacity] = beep.sample(@rate, position)
  }
}

// Fills `output` with the oldest samples.
pub fn DelayLine.release(edit self, edit output: [i16]) {
  require output.size <= @held()

  claim every i, sample in output { sample == @at(old @released + i) }
  claim identical(self, DelayLine { ..old self, released: old @released + output.size })

  count = output.size
  start = @released % capacity
  before_wrap = min(count, capacity - start)
  output[..before_wrap].copy_from(@ring[start..start + before_wrap])
  output[before_wrap..].copy_from(@ring[..count - before_wrap])
  @released += count
}

pub fn stream_is_too_long() -> never { panic("a stream has lasted over 47,000 years") }
