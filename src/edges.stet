// Decides which blocks belong to a press: all from its first trace to its last, and a margin.
//
// How soon tones show in a window varies a little with the key, so a beep's length could hint at
// it. Where there's silence next to a press, its edge is found from that silence instead, and the
// margin is exactly one block.

import ./meter { Reading }
import ./presses { Finding }
import ./rate { delay_blocks }
import ./sound { Sound, max_gap }
import ./window { window_blocks }

// A number of blocks, counted back from the newest. Any that are older have already gone out.
pub type Reach = Int where 0 <= it <= delay_blocks

// A pause of 40 ms has at least this many whole blocks.
const pause_blocks = 7

// The most that the beeps on either side leave of a shorter pause, as each has a block of margin.
const max_hole = pause_blocks - 3

pub type Edges {
  readings: [Reading; delay_blocks],  // A ring.
  newest: Size = 0,
  pub readonly unbeeped: Reach = delay_blocks,     // The blocks since the last beep.
  pub readonly since_press: Reach = delay_blocks,  // Those since the last beep for a press.
} where newest < delay_blocks and unbeeped <= since_press

pub fn Edges.new() -> Edges { Edges { readings: [Reading {}; delay_blocks] } }

// Takes the next block's reading and what was found in it, and returns how many blocks to beep out.
// `brief` is the reach of any brief tones that have just ended.
pub fn Edges.step(edit self, reading: Reading, finding: Finding, brief: Reach) -> Reach {
  claim identical(@reading_aged(0), reading)
  claim every age in 1..delay_blocks {
    identical(@reading_aged(age), (old self).reading_aged(age - 1))
  }

  // A new press is beeped from its start, and more of one from its last beep, leaving no hole.
  // Brief tones are beeped whatever else is.
  spec goes_on = finding is :continued and not (reading.is_quiet(2) and reading.is_quiet(3))
  spec waiting = min(old @since_press + 1, delay_blocks)
  claim match finding {
    :pressed(sound) => may_begin(max(@start_of(sound), brief), old @unbeeped + 1, result)
    _ if goes_on => result == max(waiting, brief)
    _ if brief > 0 => may_begin(brief, old @unbeeped + 1, result)
    else => result == 0
  }

  claim @since_press == if finding is :pressed(_) or goes_on { 0 } else { waiting }
  claim @unbeeped == if result > 0 { 0 } else { min(old @unbeeped + 1, delay_blocks) }

  @newest = (@newest + 1) % delay_blocks
  @readings[@newest] = reading
  @since_press = min(@since_press + 1, delay_blocks)
  @unbeeped = min(@unbeeped + 1, delay_blocks)

  press = match finding {
    :pressed(sound) => @since_start(sound)
    :continued if not is_past_margin(reading) => @since_press
    :continued | :nothing => 0
  }

  if press == 0 and brief == 0 { return 0 }

  reach = @joined(max(press, brief))
  @unbeeped = 0
  if press > 0 { @since_press = 0 }
  reach
}

fn is_past_margin(reading: Reading) -> Bool {
  reading.is_quiet(window_blocks - 2) and reading.is_quiet(window_blocks - 1)
}

pub spec fn Edges.start_of(self, sound: Sound) -> Int { @since_start(sound) }

// Says that a beep begins at its tones' start, or where the last beep ended if that was at most
// 20 ms earlier.
pub spec fn may_begin(start: Int, unbeeped: Int, reach: Int) -> Bool {
  reach == start or (reach == unbeeped < delay_blocks and start < reach <= start + 4)
}

// Returns how many blocks to beep out for a new sound.
pub fn Edges.reach_of(self, sound: Sound) -> Reach {
  claim may_begin(@start_of(sound), @unbeeped, result)

  @joined(@since_start(sound))
}

// Across a brief pause, one key can pass for a trace of another that shares a tone with it. So such
// a pause is beeped whatever the keys are.
fn Edges.joined(self, start: Reach) -> Reach {
  claim may_begin(start, @unbeeped, result)

  is_close = start < @unbeeped <= start + max_hole and @unbeeped < delay_blocks
  if is_close and @lull_around(start, @unbeeped) < pause_blocks { @unbeeped } else { start }
}

// Counts the blocks of the lull that these ages are in. On a noisy line the margins are wider, so
// a full pause can leave just as small a hole between two beeps.
fn Edges.lull_around(self, from: Reach, to: Reach) -> Int {
  var hiss = F32(0)
  for age in from..to { hiss = max(hiss, @power_aged(age)) }
  limit = 8.0 * hiss

  var newer = from, older = to
  while newer > 0 and @power_aged(newer - 1) <= limit { newer -= 1 }
  while older < delay_blocks and @power_aged(older) <= limit { older += 1 }
  older - newer
}

// Says that a sound shows in the window of this age. The newest always counts.
spec fn Edges.shows(self, sound: Sound, age: Reach) -> Bool {
  reading = @reading_aged(age)
  age == 0 or sound.presence(reading) is not :absent or sound.may_start_in(reading)
}

// Says that a sound shows in a window, and in none of the five before it that are still held.
spec fn Edges.starts_at(self, sound: Sound, age: Reach) -> Bool {
  @shows(sound, age)
    and every older in age + 1..min(age + 6, delay_blocks) { not @shows(sound, older) }
}

// Follows a sound back, across any dropouts, to the first window that it shows in.
fn Edges.since_start(self, sound: Sound) -> Reach {
  // The beep begins with the window of the latest start, less any quiet blocks that open it.
  claim any age in 0..delay_blocks {
    @starts_at(sound, age)
      and every newer in 0..age { not @starts_at(sound, newer) }
      and age + 1 <= result <= age + window_blocks
      and (result == delay_blocks
        or every block in 0..age + window_blocks - result { @reading_aged(age).is_quiet(block) })
  }

  var first_age = 0
  for age in 1..delay_blocks {
    invariant 0 <= first_age < age and @shows(sound, first_age)
    invariant every newer in 0..first_age { not @starts_at(sound, newer) }
    invariant every older in first_age + 1..age { not @shows(sound, older) }

    if age - first_age > max_gap { break }
    reading = @reading_aged(age)
    if sound.presence(reading) is not :absent or sound.may_start_in(reading) { first_age = age }
  }

  first = @reading_aged(first_age)
  var reach = first_age + window_blocks
  for block in 0..window_blocks - 1 {
    if not first.is_quiet(block) or not first.is_quiet(block + 1) { break }
    reach -= 1
  }

  min(reach, delay_blocks)
}

fn Edges.reading_aged(self, age: Reach) -> read Reading {
  @readings[(@newest + delay_blocks - age) % delay_blocks]
}

fn Edges.power_aged(self, age: Reach) -> F32 { @reading_aged(age).blocks[window_blocks - 1] }
