// Judges whether one window holds a key's tones.

import ./breaks { has_bounced, measured_share, sight_across_break }
import ./drones { Drones }
import ./fit { Fit, best_fit, fit_at }
import ./meter { Meter }
import ./pair { Pair, clipping_share }
import ./phasor { Peak }
import ./pieces { History, Pieces, history_blocks, min_judged }
import ./rate { ms }
import ./sound { Pitch, Sound }
import ./voice { is_voice }
import ./window { window_blocks }

// Tones are doubtful when there's much else with them. They then have to last longer to be a press.
// They're complete if they've been seen to last that long already.
pub type Grade = clear | doubtful | complete

pub data Sighting { sound: Sound, pitch: Pitch, grade: Grade }

// The part of all the power that the tones need. Doubtful ones have to be closer in tune too.
const clear_share: F32 = 0.85
const doubtful_share: F32 = 0.3
const doubtful_detuning: F32 = 0.01

// Two harmonics hardly ever have more of a voice's power than this. A distorted key can look like a
// voice, so above it such tones are doubted and not refused.
const max_voice_share: F32 = 0.9

// Pieces make a press if they span this long. One has to be long enough to measure, and the others
// have to match it, unless they're too short to tell.
const min_length = 30 * ms
const min_measured = 8 * ms
const max_measured = 10 * ms

// At the end of a stream, this much is enough to be beeped.
const min_cut_off_length = 12 * ms

// A piece is too short to show a voice's other harmonics, so it has to be purer than a window.
const piece_share: F32 = 0.92

// A vowel between two lost packets has quiet around it too, so one piece alone has to be purer yet.
const brief_share: F32 = 0.98

pub fn sight(meter: Meter) -> Sighting? {
  pair = try meter.tuned_pair()
  (low, high, reading) = (pair.low, pair.high, meter.reading)
  share = (low.power + high.power) / reading.total
  grade = try grade_of(share, pair.detuning)

  // Tones that have stopped look doubtful as they leave the window. That adds nothing to their
  // length.
  if grade is :doubtful and reading.has_died_away() { return none }

  seen = Sighting { sound: Sound.of(pair.key, reading), pitch: Pitch.of(low, high), grade }

  // What clipping adds to two tones falls where a voice's other harmonics would.
  is_clipped_key = max(1.0 - share, 0.0) < clipping_share(low, high)
  if is_clipped_key or not is_voice(meter.window, reading.total, low, high) { return seen }

  may_be_distorted_key = share > max_voice_share and pair.detuning <= doubtful_detuning
  if may_be_distorted_key { Sighting { ..seen, grade: :doubtful } } else { none }
}

// Judges a sound that has just ended, and that dropouts may have hidden from the windows.
pub fn sight_pieces(history: History) -> Sighting? {
  if history.ended_pieces(2, :silent) is some(pieces)
      and sighting_of(pieces, min_length) is some(seen) {
    return seen
  }

  sight_across_break(try history.ended_pieces(2, :filled))
}

// Looks for tones that the end of the stream cut short, once a window of silence has followed them.
pub fn cut_off_sound(history: History) -> Sound? {
  sighting_of(try history.ended_pieces(window_blocks + 1, :silent), min_cut_off_length)?.sound
}

// Returns whether some of the newest blocks hold tones that would be a press but for their length.
// A drone that stopped just before them can't be told from one that lost a packet, so they're tried
// both ways.
pub fn has_brief_key(history: History, blocks: Size, floor: F32) -> Bool {
  require blocks <= history_blocks

  is_brief_key(history.pieces_within(blocks, floor, history.drones))
    or (history.drones.are_heard()
      and is_brief_key(history.pieces_within(blocks, floor, Drones.new())))
}

fn is_brief_key(found: Pieces?) -> Bool {
  pieces = found else return false
  piece = pieces.longest()
  if piece.size < min_measured { return has_bounced(pieces) }

  // A line or a gateway may have rounded off its ends.
  trim = min((piece.size - min_measured) / 2, ms)
  fit = best_fit(piece[trim..piece.size - trim])
  clipped = clipping_share(fit.low, fit.high)
  if fit.pure_pair(brief_share, clipped) is not none { return true }

  // Tones that are pure and still no key have no gap to blame.
  fit.share < measured_share - clipped and has_bounced(pieces)
}

// Returns the key that the pieces are made of, if they span at least this length.
fn sighting_of(pieces: Pieces, length: Size) -> Sighting? {
  if pieces.length() < length or pieces.longest().size < min_measured { return none }

  fit = best_fit(pieces.longest().first_items(max_measured))
  pair = try fit.pair()
  for index in 0..pieces.count {
    if not is_made_of(pieces.get(index), fit.low, fit.high) { return none }
  }

  Sighting.complete(pair)
}

pub fn Sighting.complete(pair: Pair) -> Sighting {
  sound = Sound { key: pair.key, low: pair.low.power, high: pair.high.power }
  Sighting { sound, pitch: Pitch.of(pair.low, pair.high), grade: :complete }
}

// Each end is fitted by itself, since the tones may have restarted in a dropout too short to find.
fn is_made_of(piece: [F32], low: Peak, high: Peak) -> Bool {
  if piece.size < min_judged { return true }

  ends = [piece.first_items(max_measured), piece.last_items(max_measured)]
  ends.all(end => fit_at(end, low.hz, high.hz).share >= piece_share)
}

fn grade_of(share: F32, detuning: F32) -> Grade? {
  if share >= clear_share { return :clear }
  if share >= doubtful_share and detuning <= doubtful_detuning { return :doubtful }
  none
}
