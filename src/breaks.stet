// Judges tones that have a break in them: a jump in phase or level, with no clean gap to cut them
// into pieces at. They're measured in a stretch that the break has left whole, and the rest has to
// match that.

import ./fit { Fit, best_fit, fit_at }
import ./pieces { Pieces, min_judged, ms, power_of }
import ./sighting { Sighting, complete, pure_key }

// So little is measured that it has to be purer than in any other sighting. There's no allowance
// for clipping, since a voice that clips would get it too.
const measured_share: F32 = 0.992
const matched_share: F32 = 0.98

// Anything longer fills enough windows to be judged by them.
const min_length = 36 * ms
const max_length = 80 * ms

// Returns the key of a short press whose dropout isn't plain silence. Its tones are whole in its
// last 10 ms, or else in the 10 ms that begin 40 ms before its end.
pub fn sight_across_break(pieces: Pieces) -> Sighting? {
  sound = pieces.whole()
  if not min_length <= sound.size <= max_length or pieces.length() < min_length { return none }

  for before_end in [0, 30 * ms] {
    stretch = sound[..sound.size - before_end].last_items(9 * ms)
    is_dip = 2.0 * power_of(stretch) < power_of(sound)
    if is_dip { continue }

    fit = best_fit(stretch)
    key = pure_key(fit, measured_share, clipped: 0.0) else continue
    if has_tones_at_ends(pieces, fit) { return complete(key, fit) }
  }

  none
}

// Each end has to be a short piece of the tones, or have 5 ms of them beyond any break. A scrap is
// too short to tell, and counts unless there are more, as the peaks of a fainter sound would be.
fn has_tones_at_ends(pieces: Pieces, fit: Fit) -> Bool {
  (sound, first, last) = (pieces.whole(), pieces.get(pieces.count - 1), pieces.get(0))
  var starts = if first.size < min_judged { pieces.count == 2 } else { matches(first, fit) }
  var ends = if last.size < min_judged { pieces.count == 2 } else { matches(last, fit) }
  for inset in 0..=6 * ms by ms {
    starts = starts or matches(sound.first_items(inset + 5 * ms).last_items(5 * ms), fit)
    ends = ends or matches(sound.last_items(inset + 5 * ms).first_items(5 * ms), fit)
  }

  starts and ends
}

fn matches(stretch: [F32], fit: Fit) -> Bool {
  fit_at(stretch, fit.low.hz, fit.high.hz).share >= matched_share
}
