// Judges tones that have a break in them: a jump in phase or level, with no clean gap to cut them
// into pieces at. They're measured in a stretch that the break has left whole, and the rest has to
// match that.

import ./fit { Fit, best_fit, fit_at }
import ./pair { clipping_share }
import ./pieces { Pieces, min_judged }
import ./rate { ms }
import ./sighting { Sighting }
import ./window { power_of }

// So little is measured that it has to be purer than in any other sighting. A press gets no
// allowance for clipping, since a voice that clips would get it too.
pub const measured_share: F32 = 0.992
const matched_share: F32 = 0.98

// How long a press with a break may be. Anything longer fills enough windows to be judged by them.
const min_broken_length = 36 * ms
const max_broken_length = 80 * ms

// A gap of up to this length may be left inside a piece.
const max_bounce = 2 * ms

// Any less is too short to measure.
const min_half = 7 * ms / 2

// Returns the key of a short press whose dropout isn't plain silence. Its tones are whole in its
// last 10 ms, or else in the 10 ms that begin 40 ms before its end.
pub fn sight_across_break(pieces: Pieces) -> Sighting? {
  sound = pieces.whole()
  if not min_broken_length <= sound.size <= max_broken_length { return none }
  if pieces.length() < min_broken_length { return none }

  for before_end in [0, 30 * ms] {
    stretch = sound[..sound.size - before_end].last_items(9 * ms)
    is_dip = 2.0 * power_of(stretch) < power_of(sound)
    if is_dip { continue }

    fit = best_fit(stretch)
    pair = fit.pure_pair(measured_share, clipped: 0.0) else continue
    if has_tones_at_ends(pieces, fit) { return Sighting.complete(pair) }
  }

  none
}

// Each end has to be a short piece of the tones, or have 5 ms of them beyond any break. A scrap is
// too short to tell, and counts unless there are more, as the peaks of a fainter sound would be.
fn has_tones_at_ends(pieces: Pieces, fit: Fit) -> Bool {
  (sound, first, last) = (pieces.whole(), pieces.get(pieces.count - 1), pieces.get(0))
  var starts = if first.size < min_judged { pieces.count == 2 } else { matches(first, fit) }
  var ends = if last.size < min_judged { pieces.count == 2 } else { matches(last, fit) }
  for inset in 0..=6 * ms by ms {
    starts = starts or matches(sound.first_items(inset + 5 * ms).last_items(5 * ms), fit)
    ends = ends or matches(sound.last_items(inset + 5 * ms).first_items(5 * ms), fit)
  }

  starts and ends
}

// Returns whether brief tones are a key's on both sides of a short gap, as from a bouncing contact.
pub fn has_bounced(pieces: Pieces) -> Bool {
  if is_key_around(pieces.longest(), max_bounce) { return true }
  if pieces.count != 2 { return false }

  // A longer gap has cut the tones in two, and each piece may be too short by itself.
  sound = pieces.whole()
  is_key_around(sound, max(0, sound.size - pieces.get(0).size - pieces.get(1).size) + ms / 2)
}

// Wherever a gap of this length is, it leaves one half of the sound whole.
fn is_key_around(sound: [F32], gap: Int) -> Bool {
  require gap >= 0

  half = min((sound.size - gap) / 2, 10 * ms)
  if half < min_half { return false }

  for stretch in [sound.first_items(half), sound.last_items(half)] {
    fit = best_fit(stretch)
    clipped = if fit.share < measured_share { clipping_share(fit.low, fit.high) } else { 0.0 }
    if fit.pure_pair(measured_share, clipped) is none { continue }

    for at in 0..=sound.size - gap by ms / 2 {
      sides = [sound[..at], sound[at + gap..]]
      if not sides.all(side => side.size < min_judged or matches(side, fit, clipped)) { continue }

      // A voice that clips gets that allowance too, so then the gap itself has to show.
      is_hole = gap <= 2 * max_bounce and has_hole(sound[at..at + gap], power_of(sound))
      if clipped == 0.0 or is_hole { return true }
    }
  }

  false
}

// Returns whether half a millisecond is 24 dB below a power.
fn has_hole(stretch: [F32], power: F32) -> Bool {
  for end in ms / 2..=stretch.size {
    if stretch[end - ms / 2..end].all(sample => sample * sample < 0.004 * power) { return true }
  }

  false
}

fn matches(stretch: [F32], fit: Fit, clipped: F32 = 0.0) -> Bool {
  fit_at(stretch, fit.low.hz, fit.high.hz).share >= matched_share - clipped
}
