// Judges a press that has too little in one piece to fill the windows, because dropouts have broken
// it up or the end of the stream has cut it off.

import ./breaks { sight_across_break }
import ./fit { best_fit, fit_at, min_measured }
import ./phasor { Peak }
import ./pieces { History, Pieces, min_judged }
import ./rate { ms }
import ./sighting { Sighting }
import ./sound { Sound }
import ./window { window_blocks }

// Pieces make a press if they span this long. One has to be long enough to measure, and the others
// have to match it, unless they're too short to tell.
const min_press_length = 30 * ms
const max_measured = 10 * ms

// At the end of a stream, this much is enough to be beeped.
const min_cut_off_length = 12 * ms

// A piece is too short to show a voice's other harmonics, so it has to be purer than a window.
const piece_share: F32 = 0.92

// Judges a sound that has just ended, and that dropouts may have hidden from the windows.
pub fn sight_pieces(history: History) -> Sighting? {
  if history.ended_pieces(2, :silent) is some(pieces)
      and sighting_of(pieces, min_press_length) is some(seen) {
    return seen
  }

  sight_across_break(try history.ended_pieces(2, :audible))
}

// Looks for tones that the end of the stream cut short, once a window of silence has followed them.
pub fn cut_off_sound(history: History) -> Sound? {
  sighting_of(try history.ended_pieces(window_blocks + 1, :silent), min_cut_off_length)?.sound
}

// Returns the key that the pieces are made of, if they span at least this length.
fn sighting_of(pieces: Pieces, length: Size) -> Sighting? {
  if pieces.length() < length or pieces.longest().size < min_measured { return none }

  fit = best_fit(pieces.longest().first_items(max_measured))
  pair = try fit.pair()
  for index in 0..pieces.count {
    if not is_made_of(pieces.get(index), fit.low, fit.high) { return none }
  }

  Sighting.complete(pair)
}

// Each end is fitted by itself, since the tones may have restarted in a dropout too short to find.
fn is_made_of(piece: [F32], low: Peak, high: Peak) -> Bool {
  if piece.size < min_judged { return true }

  ends = [piece.first_items(max_measured), piece.last_items(max_measured)]
  ends.all(end => fit_at(end, low.hz, high.hz).share >= piece_share)
}
