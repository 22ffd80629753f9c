// Looks for the tones of a key that's already known, before and after it was recognized.

import ./keypad { Key }
import ./meter { Reading }
import ./phasor { Peak }

// The most readings that a sound may be missing from in one press. A dropout of 20 ms silences up
// to four, and a pause of 40 ms at least six.
pub const max_gap = 5

pub const max_echo: F32 = 1.0 / 64.0  // -18 dB

// The least strength that a scrap of about 1 ms has.
const min_scrap: F32 = 1.0 / 4000.0

// Less power than this is just the rounding of the samples.
const min_audible: F32 = 1.0

// A key, and the power of each of its tones.
pub data Sound { key: Key, low: F32, high: F32 }

pub fn Sound.of(key: Key, reading: Reading) -> Sound {
  Sound { key, low: reading.tones[key.low], high: reading.tones[key.high] }
}

// The frequencies that a press's tones really have. A keypad may be out of tune, but it's steady.
pub data Pitch { low_hz: F32, high_hz: F32 }

pub fn Pitch.of(low: Peak, high: Peak) -> Pitch { Pitch { low_hz: low.hz, high_hz: high.hz } }

// Averages in a later measurement.
pub fn Pitch.refined(self, later: Pitch) -> Pitch {
  Pitch {
    low_hz: 0.75 * @low_hz + 0.25 * later.low_hz,
    high_hz: 0.75 * @high_hz + 0.25 * later.high_hz,
  }
}

// How a sound shows in a reading.
pub type Presence =
  | sounding
  | likely    // It seems to be there under another sound, but noise alone can seem so too.
  | possible  // It can't be made out, but it can't be ruled out either.
  | echo      // It's there, but over 18 dB weaker.
  | absent

// This asks much less than a sighting does, since the key is already known.
pub fn Sound.presence(self, reading: Reading) -> Presence {
  if @is_followed_by_louder(reading) { return :absent }

  now = Sound.of(@key, reading)
  strength = @strength(reading)
  share = (now.low + now.high) / reading.total
  (weaker, stronger) = (min(now.low, now.high), max(now.low, now.high))
  is_pair =
    Key.strongest(reading.tones) == @key and 32.0 * weaker > stronger and stronger > min_audible

  if is_pair and share >= 0.25 and strength >= max_echo {
    // Noise that's loud enough to hide a key can now and then put a quarter of its power there.
    may_be_noise = share < 0.5 and reading.total > 4.0 * (@low + @high)
    return if may_be_noise { :likely } else { :sounding }
  }

  // However loud another sound is, it doesn't hide tones that still have their own levels.
  (is_low_steady, is_high_steady) = (is_steady(now.low, @low), is_steady(now.high, @high))
  if is_low_steady and is_high_steady { return :likely }

  // Noise adds to them more often than it leaves them as they were.
  if strength >= 0.6 and reading.is_like_noise() { return :likely }

  if is_pair and share >= 0.5 {
    return if @may_partly_fill(reading) { :possible } else { :echo }
  }

  is_drowned = strength >= 1.0 / 8.0 or @may_be_canceled(reading)

  // A voice can cancel one tone for a while, and a keypad may start or stop its two apart.
  is_one_steady = is_low_steady or is_high_steady

  // A dropout can cut off a scrap that's too short to measure, but not too short to give a key
  // away.
  is_scrap = reading.is_blip() and strength >= min_scrap
  if is_drowned or is_one_steady or is_scrap { :possible } else { :absent }
}

// Returns whether a reading has room for both tones, at no more than 6 dB below their own levels.
pub fn Sound.may_be_undiminished(self, reading: Reading) -> Bool { @strength(reading) >= 0.25 }

// Loud noise can take away from a tone, so under it low levels don't rule the key out.
fn Sound.may_be_canceled(self, reading: Reading) -> Bool {
  now = Sound.of(@key, reading)
  swing = (2.5 * reading.noise()).sqrt()
  (now.low + now.high).sqrt() + swing >= (@low + @high).sqrt() and reading.is_like_noise()
}

// A louder sound that starts in the newest block spreads over every tone, and could pass for this
// one. The blocks before it show that this one had stopped.
fn Sound.is_followed_by_louder(self, reading: Reading) -> Bool {
  [first, second, third, newest] = reading.blocks
  power = @low + @high
  newest > 2.0 * power and max(first, max(second, third)) < max_echo * power
}

// Tones that are too loud for an echo look like one while they enter the window or leave it, and
// when a dropout is in it. So they're judged as if they filled it like its loudest block. The
// beat of two steady tones can make that block a fifth louder than their mean.
fn Sound.may_partly_fill(self, reading: Reading) -> Bool {
  now = Sound.of(@key, reading)
  reading.blocks.any(power => {
    is_at_edge = reading.blocks.any(other => power > 4.0 * other)
    (is_at_edge and power > max_echo * (@low + @high))
      or @strength(reading) * power > 1.2 * max_echo * (now.low + now.high)
  })
}

// A scrap that's close to the rest of its press is no blip, but it shows by the quiet beyond it.
pub fn Sound.may_start_in(self, reading: Reading) -> Bool {
  [outer, edge, inner, _] = reading.blocks
  @may_have_edge(outer, edge, inner) and @strength(reading) >= min_scrap
}

pub fn Sound.may_end_in(self, reading: Reading) -> Bool {
  [_, inner, edge, outer] = reading.blocks
  @may_have_edge(outer, edge, inner) and @strength(reading) >= min_scrap
}

// Returns whether three blocks' powers rise by 16 dB, which talk seldom does, to within 13 dB of
// the sound's, which the hiss beside a lost packet doesn't.
fn Sound.may_have_edge(self, outer: F32, edge: F32, inner: F32) -> Bool {
  peak = max(edge, inner)
  edge > 2.0 * outer and peak > 40.0 * outer and 20.0 * peak > @low + @high
}

// Returns what part of its power the weaker tone has in a reading.
fn Sound.strength(self, reading: Reading) -> F32 {
  min(reading.tones[@key.low] / @low, reading.tones[@key.high] / @high)
}

fn is_steady(power: F32, expected: F32) -> Bool { power.is_near(expected, 0.4 * expected) }
