// Says what a sighting of a key is, and judges whether one window gives one.

import ./meter { Meter }
import ./pair { Pair, clipping_share }
import ./sound { Pitch, Sound }
import ./voice { is_voice }

// Tones are doubtful when there's much else with them. They then have to last longer to be a press.
// They're complete if they've been seen to last that long already.
pub type Grade = clear | doubtful | complete

pub data Sighting { sound: Sound, pitch: Pitch, grade: Grade }

pub fn Sighting.complete(pair: Pair) -> Sighting {
  sound = Sound { key: pair.key, low: pair.low.power, high: pair.high.power }
  Sighting { sound, pitch: Pitch.of(pair.low, pair.high), grade: :complete }
}

// The part of all the power that the tones need. Doubtful ones have to be closer in tune too.
const clear_share: F32 = 0.85
const doubtful_share: F32 = 0.3
const doubtful_detuning: F32 = 0.01

// Two harmonics hardly ever have more of a voice's power than this. A distorted key can look like a
// voice, so above it such tones are doubted and not refused.
const max_voice_share: F32 = 0.9

pub fn sight(meter: Meter) -> Sighting? {
  pair = try meter.spectrum.pair
  (low, high, reading) = (pair.low, pair.high, meter.reading)
  share = (low.power + high.power) / reading.total
  grade = try grade_of(share, pair.detuning)

  // Tones that have stopped look doubtful as they leave the window. That adds nothing to their
  // length.
  if grade is :doubtful and reading.has_died_away() { return none }

  seen = Sighting { sound: Sound.of(pair.key, reading), pitch: Pitch.of(low, high), grade }

  // What clipping adds to two tones falls where a voice's other harmonics would.
  is_clipped_key = max(1.0 - share, 0.0) < clipping_share(low, high)
  if is_clipped_key or not is_voice(meter.judged().window, reading.total, low, high) { return seen }

  may_be_distorted_key = share > max_voice_share and pair.detuning <= doubtful_detuning
  if may_be_distorted_key { Sighting { ..seen, grade: :doubtful } } else { none }
}

fn grade_of(share: F32, detuning: F32) -> Grade? {
  if share >= clear_share { return :clear }
  if share >= doubtful_share and detuning <= doubtful_detuning { return :doubtful }
  none
}
