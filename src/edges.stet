// Decides which blocks belong to a press: all from its first trace to its last, and a margin.
//
// How soon tones show in a window varies a little with the key, so a beep's length could hint at
// it. Where there's silence next to a press, its edge is found from that silence instead, and the
// margin is exactly one block.

import ./meter { Reading }
import ./presses { Finding }
import ./rate { delay_blocks }
import ./sound { Sound, max_gap }
import ./window { window_blocks }

// A number of blocks, counted back from the newest. Any that are older have already gone out.
pub type Reach = Int where 0 <= it <= delay_blocks

pub type Edges {
  readings: [Reading; delay_blocks],  // A ring.
  newest: Size = 0,
  unbeeped: Reach = 0,
} where newest < delay_blocks

pub fn Edges.new() -> Edges { Edges { readings: [Reading {}; delay_blocks] } }

// Takes the next block's reading and what was found in it, and returns how many blocks to beep out.
pub fn Edges.step(edit self, reading: Reading, finding: Finding) -> Reach {
  @newest = (@newest + 1) % delay_blocks
  @readings[@newest] = reading
  @unbeeped = min(@unbeeped + 1, delay_blocks)

  reach = match finding {
    :pressed(sound) => @since_start(sound)
    :continued if not is_past_margin(reading) => @unbeeped
    :continued | :nothing => return 0
  }

  @unbeeped = 0
  reach
}

fn is_past_margin(reading: Reading) -> Bool {
  reading.is_quiet(window_blocks - 2) and reading.is_quiet(window_blocks - 1)
}

// Follows a sound back, across any dropouts, to the first window that it shows in.
pub fn Edges.since_start(self, sound: Sound) -> Reach {
  var first_age = 0
  for age in 1..delay_blocks {
    if age - first_age > max_gap { break }
    reading = @reading_aged(age)
    if sound.presence(reading) is not :absent or sound.may_start_in(reading) { first_age = age }
  }

  first = @reading_aged(first_age)
  var reach = first_age + window_blocks
  for block in 0..window_blocks - 1 {
    if not first.is_quiet(block) or not first.is_quiet(block + 1) { break }
    reach -= 1
  }

  min(reach, delay_blocks)
}

fn Edges.reading_aged(self, age: Reach) -> read Reading {
  @readings[(@newest + delay_blocks - age) % delay_blocks]
}
