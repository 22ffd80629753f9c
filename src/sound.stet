// Looks for the tones of a key that's already known, before and after it was recognized.

import ./keypad { Key }
import ./meter { Reading }
import ./window { window_blocks }

// The most readings that a sound may be missing from in one press. A dropout of 20 ms silences up
// to four, and a pause of 40 ms at least six.
pub const max_gap = 5

// The least strength that a scrap of about 1 ms has.
const min_scrap: F32 = 1.0 / 4000.0

// A key, and the power of each of its tones.
pub data Sound { key: Key, low: F32, high: F32 }

pub fn Sound.of(key: Key, reading: Reading) -> Sound {
  Sound { key, low: reading.tones[key.low], high: reading.tones[key.high] }
}

// How a sound shows in a reading.
pub type Presence =
  | sounding
  | possible  // It can't be made out, but it can't be ruled out either.
  | echo      // It's there, but over 18 dB weaker.
  | absent

// This asks much less than a sighting does, since the key is already known.
pub fn Sound.presence(self, reading: Reading) -> Presence {
  now = Sound.of(@key, reading)
  strength = @strength(reading)
  share = (now.low + now.high) / reading.total
  is_pair =
    reading.strongest_key() == @key and 32.0 * min(now.low, now.high) > max(now.low, now.high)

  if is_pair and share >= 0.25 and strength >= 1.0 / 64.0 { return :sounding }
  if is_pair and share >= 0.5 { return :echo }

  is_drowned = strength >= 1.0 / 8.0

  // A voice can cancel one tone for a while, and a keypad may start or stop its two apart.
  is_one_steady = is_steady(now.low, @low) or is_steady(now.high, @high)

  // A dropout can cut off a scrap that's too short to measure, but not too short to give a key
  // away.
  is_scrap = reading.is_blip() and strength >= min_scrap
  if is_drowned or is_one_steady or is_scrap { :possible } else { :absent }
}

// A scrap that's close to the rest of its press is no blip, but it shows by the silence beyond it.
pub fn Sound.may_start_in(self, reading: Reading) -> Bool {
  reading.is_quiet(0) and not reading.is_quiet(1) and @may_have_scrap_in(reading)
}

pub fn Sound.may_end_in(self, reading: Reading) -> Bool {
  newest = window_blocks - 1
  reading.is_quiet(newest) and not reading.is_quiet(newest - 1) and @may_have_scrap_in(reading)
}

// A scrap's block is within 13 dB of its press, which the hiss beside a lost packet isn't.
fn Sound.may_have_scrap_in(self, reading: Reading) -> Bool {
  is_loud = 20.0 * max(reading.blocks[1], reading.blocks[2]) > @low + @high
  is_loud and @strength(reading) >= min_scrap
}

// Returns what part of its power the weaker tone has in a reading.
fn Sound.strength(self, reading: Reading) -> F32 {
  min(reading.tones[@key.low] / @low, reading.tones[@key.high] / @high)
}

fn is_steady(power: F32, expected: F32) -> Bool { power.is_near(expected, 0.4 * expected) }
