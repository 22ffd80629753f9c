// Finds a key's tones that are too brief for a press, by the quiet around them. It only reads the
// history, so it can't change which presses are recognized, or when.

import ./brief_tones { has_brief_key }
import ./edges { Reach }
import ./pieces { History }

// Tones of 40 ms touch up to nine blocks, and a faint end may take another.
const max_blocks = 10

// 20 ms of quiet has at least this many whole blocks.
const lull_blocks = 3

// What's 15 dB below a burst's loudest block is no part of it.
const quiet_ratio: F32 = 1.0 / 32.0

const kept_blocks = 1 + max_blocks + lull_blocks

// The powers of the latest blocks, by their age.
pub type Bursts { powers: [F32; kept_blocks] }

pub fn Bursts.new() -> Bursts { Bursts { powers: [0.0; kept_blocks] } }

pub fn Bursts.add(edit self, power: F32) {
  @powers.copy_items(0, 1, kept_blocks - 1)
  @powers[0] = power
}

// A short sound: the age of its first loud block, and the power that counts as quiet beside it.
data Burst { age: Size, floor: F32 } where 1 <= age <= max_blocks

// Returns how many blocks to beep out for brief tones that have just ended, or 0 if there are none.
// They get a press's margin of one block. The newest block is that margin at their end.
pub fn Bursts.brief_reach(self, history: History) -> Reach {
  // They're a burst that's made of a key's tones. Its beep starts a block early, or two if the
  // first of those has a trace of it.
  claim if @ended() is some(burst) and has_brief_key(history, burst.age + 2, burst.floor) {
    result == burst.age + if @has_trace(burst.age + 1, burst.age + 2) { 3 } else { 2 }
  } else {
    result == 0
  }

  burst = @ended() else return 0
  margin = burst.age + 1
  if not has_brief_key(history, margin + 1, burst.floor) { return 0 }

  if @has_trace(margin, margin + 1) { margin + 2 } else { margin + 1 }
}

// Returns the burst that the newest block is the first quiet one after. If its last samples were
// too few to make their block loud, it's found in that block and again in the next.
fn Bursts.ended(self) -> Burst? {
  // It has 15 ms of quiet before it.
  claim if result is some(burst) {
    every age in burst.age + 1..=burst.age + 3 { not (@powers[age] > burst.floor) }
  }

  tail = max(@powers[1], @powers[2])
  if @powers[0] >= quiet_ratio * tail or not @has_trace(1, 0) { return none }

  // The end may be only a scrap, so the floor is set by the loudest block that it leads back to.
  var floor = quiet_ratio * tail
  for age in 3..=@first_above(floor) { floor = max(floor, quiet_ratio * @powers[age]) }

  age = @first_above(floor)
  if age <= max_blocks and tail > floor { Burst { age, floor } } else { none }
}

// Follows the blocks that are louder than a floor back to a lull, and returns the last one's age.
fn Bursts.first_above(self, floor: F32) -> Size {
  claim 1 <= result < kept_blocks

  var first: Size = 1
  for age in 2..kept_blocks {
    if age > first + lull_blocks { break }
    if @powers[age] > floor { first = age }
  }

  first
}

// Returns whether a block has more than the hiss of its quiet neighbor. On a silent line one small
// sample is enough, so the margins don't depend on the key's waveform.
fn Bursts.has_trace(self, age: Size, neighbor: Size) -> Bool {
  require age < kept_blocks and neighbor < kept_blocks

  @powers[age] > 4.0 * @powers[neighbor]
}
