// The tuning and the levels that two tones need to be a key's, however they were measured. The
// limits leave a margin around ITU-T Q.24's.

import ./keypad { Key, Tone, tone_hz }
import ./phasor { Peak }

pub const max_detuning: F32 = 0.025

const min_power: F32 = 8200.0  // -45 dBm0

// How much stronger one tone may be than the other. Lines weaken the high one more.
const max_low_twist: F32 = 10.0  // 10 dB
const max_high_twist: F32 = 6.3  // 8 dB

// G.711 clips a little below the limit of 16 bits.
const clip_level: F32 = 32_000.0

// Two tones that would be this key but for what else there is. The detuning is the worse tone's.
pub data Pair { key: Key, low: Peak, high: Peak, detuning: F32 }

// Returns none if the tones are beyond the limits. `slack` widens the limit of their tuning.
pub fn Pair.of(key: Key, low: Peak, high: Peak, slack: F32 = 0.0) -> Pair? {
  detuning = max(detuning_of(low, key.low), detuning_of(high, key.high))
  is_valid = detuning <= max_detuning + slack and are_levels_valid(low.power, high.power)
  if is_valid { Pair { key, low, high, detuning } } else { none }
}

fn detuning_of(peak: Peak, tone: Tone) -> F32 { (peak.hz / tone_hz[tone] - 1.0).abs() }

fn are_levels_valid(low: F32, high: F32) -> Bool {
  min(low, high) >= min_power and low <= high * max_low_twist and high <= low * max_high_twist
}

// Returns the most that clipping can have added to two tones, as a part of all the power. It's
// fitted to keys of up to +3 dBm0 a tone, closely enough that a clipped voice has more.
pub fn clipping_share(low: Peak, high: Peak) -> F32 {
  excess = ((2.0 * low.power).sqrt() + (2.0 * high.power).sqrt()) / clip_level - 1.0

  // No clipping leaves more than this. A fit to something else may come out at any level.
  if 0.0 < excess < 0.65 { 0.005 + 0.35 * excess * excess } else { 0.0 }
}
