// Judges whether one window holds a key's tones. The limits leave a margin around ITU-T Q.24's.

import ./breaks { has_bounced, measured_share, sight_across_break }
import ./drones { Drones }
import ./fit { Fit, best_fit, fit_at }
import ./keypad { Key, Tone, tone_hz }
import ./meter { Meter, Reading }
import ./phasor { Peak }
import ./pieces { History, Pieces, history_blocks, min_judged }
import ./rate { ms }
import ./sound { Pitch, Sound }
import ./voice { is_voice }
import ./window { window_blocks }

// Tones are doubtful when there's much else with them. They then have to last longer to be a press.
// They're complete if they've been seen to last that long already.
pub type Grade = clear | doubtful | complete

pub data Sighting { sound: Sound, pitch: Pitch, grade: Grade }

const min_power: F32 = 8200.0  // -45 dBm0

// How much stronger one tone may be than the other. Lines weaken the high one more.
const max_low_twist: F32 = 10.0  // 10 dB
const max_high_twist: F32 = 6.3  // 8 dB

// A tone has to be 6 dB above the others in its group.
const min_lead: F32 = 4.0

// The part of all the power that the tones need, and how far out of tune they may be.
const clear_share: F32 = 0.85
pub const clear_detuning: F32 = 0.025
const doubtful_share: F32 = 0.3
const doubtful_detuning: F32 = 0.01

// Two harmonics hardly ever have more of a voice's power than this. A distorted key can look like a
// voice, so above it such tones are doubted and not refused.
const max_voice_share: F32 = 0.9

// G.711 clips a little below the limit of 16 bits.
const clip_level: F32 = 32_000.0

// Pieces make a press if they span this long. One has to be long enough to measure, and the others
// have to match it, unless they're too short to tell.
const min_length = 30 * ms
const min_measured = 8 * ms
const max_measured = 10 * ms

// At the end of a stream, this much is enough to be beeped.
const min_cut_off_length = 12 * ms

// A piece is too short to show a voice's other harmonics, so it has to be purer than a window.
const piece_share: F32 = 0.92

// A vowel between two lost packets has quiet around it too, so one piece alone has to be purer yet.
const brief_share: F32 = 0.98

// Returns the strongest low tone and high one, if they'd be a key but for what else there is.
pub fn tuned_pair(meter: Meter) -> (Peak, Peak)? {
  reading = meter.reading
  key = Key.strongest(reading.tones)
  if not stands_out(reading, key.low) or not stands_out(reading, key.high) { return none }

  (low, high) = (meter.peak(key.low), meter.peak(key.high))
  is_in_tune = max(detuning(low, key.low), detuning(high, key.high)) <= clear_detuning
  if is_in_tune and are_levels_valid(low.power, high.power) { (low, high) } else { none }
}

pub fn sight(meter: Meter) -> Sighting? {
  (low, high) = try tuned_pair(meter)
  reading = meter.reading
  key = Key.strongest(reading.tones)
  share = (low.power + high.power) / reading.total
  worst_detuning = max(detuning(low, key.low), detuning(high, key.high))
  grade = try grade_of(share, worst_detuning)

  // Tones that have stopped look doubtful as they leave the window. That adds nothing to their
  // length.
  if grade is :doubtful and reading.has_died_away() { return none }

  seen = Sighting { sound: Sound.of(key, reading), pitch: Pitch.of(low, high), grade }

  // What clipping adds to two tones falls where a voice's other harmonics would.
  is_clipped_key = max(1.0 - share, 0.0) < clipping_share(low, high)
  if is_clipped_key or not is_voice(meter.window, reading.total, low, high) { return seen }

  may_be_distorted_key = share > max_voice_share and worst_detuning <= doubtful_detuning
  if may_be_distorted_key { Sighting { ..seen, grade: :doubtful } } else { none }
}

// Judges a sound that has just ended, and that dropouts may have hidden from the windows.
pub fn sight_pieces(history: History) -> Sighting? {
  if history.ended_pieces(2, :silent) is some(pieces)
      and sighting_of(pieces, min_length) is some(seen) {
    return seen
  }

  sight_across_break(try history.ended_pieces(2, :filled))
}

// Looks for tones that the end of the stream cut short, once a window of silence has followed them.
pub fn cut_off_sound(history: History) -> Sound? {
  sighting_of(try history.ended_pieces(window_blocks + 1, :silent), min_cut_off_length)?.sound
}

// Returns whether some of the newest blocks hold tones that would be a press but for their length.
// A drone that stopped just before them can't be told from one that lost a packet, so they're tried
// both ways.
pub fn has_brief_key(history: History, blocks: Size, floor: F32) -> Bool {
  require blocks <= history_blocks

  is_brief_key(history.pieces_within(blocks, floor, history.drones))
    or (history.drones.are_heard()
      and is_brief_key(history.pieces_within(blocks, floor, Drones.new())))
}

fn is_brief_key(found: Pieces?) -> Bool {
  pieces = found else return false
  piece = pieces.longest()
  if piece.size < min_measured { return has_bounced(pieces) }

  // A line or a gateway may have rounded off its ends.
  trim = min((piece.size - min_measured) / 2, ms)
  fit = best_fit(piece[trim..piece.size - trim])
  clipped = clipping_share(fit.low, fit.high)
  if pure_key(fit, brief_share, clipped) is not none { return true }

  // Tones that are pure and still no key have no gap to blame.
  fit.share < measured_share - clipped and has_bounced(pieces)
}

// Returns the key that the pieces are made of, if they span at least this length.
fn sighting_of(pieces: Pieces, length: Size) -> Sighting? {
  if pieces.length() < length or pieces.longest().size < min_measured { return none }

  fit = best_fit(pieces.longest().first_items(max_measured))
  key = try key_of(fit, clear_detuning)
  for index in 0..pieces.count {
    if not is_made_of(pieces.get(index), fit.low, fit.high) { return none }
  }

  complete(key, fit)
}

pub fn complete(key: Key, fit: Fit) -> Sighting {
  sound = Sound { key, low: fit.low.power, high: fit.high.power }
  Sighting { sound, pitch: Pitch.of(fit.low, fit.high), grade: :complete }
}

// Returns the key that a fit is, if it has this part of the power, less what clipping has added.
pub fn pure_key(fit: Fit, min_share: F32, clipped: F32) -> Key? {
  // In so short a fit, what clipping adds can also pull a tone's frequency.
  if fit.share >= min_share - clipped { key_of(fit, clear_detuning + clipped / 25.0) } else { none }
}

// Returns the key that two tones are, if their tuning and their levels are within the limits.
fn key_of(fit: Fit, max_detuning: F32) -> Key? {
  (low, high) = (fit.low, fit.high)
  key = Key.nearest(low.hz, high.hz)
  is_in_tune = detuning(low, key.low) <= max_detuning and detuning(high, key.high) <= max_detuning
  if is_in_tune and are_levels_valid(low.power, high.power) { key } else { none }
}

// Each end is fitted by itself, since the tones may have restarted in a dropout too short to find.
fn is_made_of(piece: [F32], low: Peak, high: Peak) -> Bool {
  if piece.size < min_judged { return true }

  ends = [piece.first_items(max_measured), piece.last_items(max_measured)]
  ends.all(end => fit_at(end, low.hz, high.hz).share >= piece_share)
}

fn grade_of(share: F32, worst_detuning: F32) -> Grade? {
  if share >= clear_share and worst_detuning <= clear_detuning { return :clear }
  if share >= doubtful_share and worst_detuning <= doubtful_detuning { return :doubtful }
  none
}

fn stands_out(reading: Reading, tone: Tone) -> Bool {
  group = if tone < 4 { reading.tones[..4] } else { reading.tones[4..] }
  group.count(power => power * min_lead < reading.tones[tone]) == 3
}

fn are_levels_valid(low: F32, high: F32) -> Bool {
  min(low, high) >= min_power and low <= high * max_low_twist and high <= low * max_high_twist
}

// Returns the most that clipping can have added to two tones, as a part of all the power. It's
// fitted to keys of up to +3 dBm0 a tone, closely enough that a clipped voice has more.
pub fn clipping_share(low: Peak, high: Peak) -> F32 {
  excess = ((2.0 * low.power).sqrt() + (2.0 * high.power).sqrt()) / clip_level - 1.0

  // No clipping leaves more than this. A fit to something else may come out at any level.
  if 0.0 < excess < 0.65 { 0.005 + 0.35 * excess * excess } else { 0.0 }
}

fn detuning(peak: Peak, tone: Tone) -> F32 { (peak.hz / tone_hz[tone] - 1.0).abs() }
