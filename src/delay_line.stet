// Holds the samples that have come in and haven't yet gone out. A sample's position is its number
// in the whole stream, counted from 0.

import ./beep
import ./rate { Rate, max_block_size, max_delay }

// A block comes in before the one that it displaces goes out.
pub const capacity = max_delay + max_block_size

pub type DelayLine {
  ring: [i16; capacity],
  pub readonly rate: Rate,
  pub readonly received: Size = 0,
  pub readonly released: Size = 0,

  // Every sample that has come in, and whether any has been replaced.
  pub readonly input: ProofOnly<List<i16>> = proof_only([]),
  pub readonly has_beeped: ProofOnly<Bool> = proof_only(false),
} where released <= received <= released + capacity
  claim @input.size == @received
  claim every position in @released..@received {
    @ring[position % capacity] == @input[position]
      or (@has_beeped and @ring[position % capacity] == beep.sample(@rate, position))
  }

pub fn DelayLine.new(rate: Rate) -> DelayLine { DelayLine { ring: [0; capacity], rate } }

// Says that a sample is the one that came in at this position, or else the beep's.
pub spec fn DelayLine.may_give(self, position: Int, sample: i16) -> Bool {
  0 <= position < @received
    and (sample == @input[position] or (@has_beeped and sample == beep.sample(@rate, position)))
}

pub fn DelayLine.held(self) -> Size { @received - @released }

pub fn DelayLine.receive(edit self, audio: [i16]) {
  require @held() + audio.size <= capacity

  claim @input == old @input + audio
  claim @released == old @released and @rate == old @rate and @has_beeped == old @has_beeped

  start = @received % capacity
  before_wrap = min(audio.size, capacity - start)
  @ring[start..start + before_wrap].copy_from(audio[..before_wrap])
  @ring[..audio.size - before_wrap].copy_from(audio[before_wrap..])
  @received = Size.of(@received + audio.size) else stream_is_too_long()
  @input = proof_only(@input + audio)
}

// Replaces every held sample whose position is `from` or later.
pub fn DelayLine.beep_from(edit self, from: Int) {
  claim every position in @released..@received {
    @ring[position % capacity]
      == if position >= from {
        beep.sample(@rate, position)
      } else {
        old @ring[position % capacity]
      }
  }

  claim @has_beeped == (old @has_beeped or from < @received)
  claim @input == old @input and @released == old @released and @rate == old @rate

  @has_beeped = proof_only(@has_beeped or from < @received)
  for position in max(from, @released)..@received {
    @ring[position % capacity] = beep.sample(@rate, position)
  }
}

// Fills `output` with the oldest samples.
pub fn DelayLine.release(edit self, edit output: [i16]) {
  require output.size <= @held()

  claim every i, sample in output { @may_give(old @released + i, sample) }
  claim identical(self, DelayLine { ..old self, released: old @released + output.size })

  count = output.size
  start = @released % capacity
  before_wrap = min(count, capacity - start)
  output[..before_wrap].copy_from(@ring[start..start + before_wrap])
  output[before_wrap..].copy_from(@ring[..count - before_wrap])
  @released += count
}

pub fn stream_is_too_long() -> never { panic("a stream has lasted over 47,000 years") }
