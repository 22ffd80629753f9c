// Tells a voice from a key. Two harmonics of a vowel can fall on a key's frequencies and have most
// of the power. But then the rest of the power is in the other harmonics of the same pitch, while
// whatever sounds along with a real key has nothing to do with its tones.

import ./phasor { Peak }
import ./window { Window }

// The window can't tell closer harmonics apart. Such a deep voice has many in each formant, so two
// of them seldom stand out.
const min_pitch_hz: F32 = 120.0

// The highest harmonic of such a pitch that a low tone can be.
const max_low_harmonic = 8

// Returns whether the two peaks, in a window whose power is `total`, are harmonics of a voice.
pub fn is_voice(window: Window, total: F32, low: Peak, high: Peak) -> Bool {
  // A rest of under 2% is just the error of measuring.
  rest = max(total - low.power - high.power, 0.02 * total)

  for low_number in 2..=max_low_harmonic {
    rough_pitch = low.hz / F32(low_number)
    if rough_pitch < min_pitch_hz { break }

    high_number = (high.hz / rough_pitch).round()
    if not high.hz.is_near(high_number * rough_pitch, 0.01 * high.hz) { continue }

    pitch = (low.hz + high.hz) / (F32(low_number) + high_number)
    var others = F32(0)
    for i, power in window.harmonic_powers(pitch) {
      if i + 1 != low_number and F32(i + 1) != high_number { others += power }
    }

    if others > 0.7 * rest { return true }
  }

  false
}
