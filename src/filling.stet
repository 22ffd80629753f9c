// Judges whether the audio that would fill a loss may hold some of a key's tones. It asks far less
// than a sighting does, since a mistake only leaves a hole in talk.

import ./keypad { Key }
import ./phasor { Phasor, Phasors }
import ./rate { Rate, ms }
import ./window { power_of, window_blocks, window_size }

// Each stretch of this many milliseconds is judged. In a shorter one, too many vowels would pass.
const stretch_ms = 8
const window_ms = window_size / ms

// A press may have only just begun. So a shorter stretch at the very end counts too, if it has this
// many times the power of what came before.
const min_end_ms = 2
const min_rise: F32 = 4.0

// The part of its power that a low tone and a high one need, and how uneven they may be.
const min_share: F32 = 0.72
const max_twist: F32 = 12.0  // 11 dB

const min_power: F32 = 1000.0  // -54 dBm0

// The Fourier terms for each sample.
const kernel = fourier_kernel()

fn fourier_kernel() -> [Phasors; window_size] {
  var rows = [Phasors {}; window_size]
  for i in 0..window_size { rows[i] = Phasors.fourier_terms(F64(i), 1.0) }
  rows
}

// Takes 20 ms of audio.
pub simd fn may_hold_key(audio: [i16], rate: Rate) -> Bool {
  require audio.size == window_blocks * rate.block_size()

  claim never panics
  claim terminates

  samples = without_bass(audio, rate)

  // The running sums at the end of each millisecond.
  var sums = [Phasors {}; window_ms + 1], sum = Phasors {}
  for end in 1..=window_ms {
    for i in (end - 1) * ms..end * ms {
      for tone in 0..8 { sum.re[tone] += samples[i] * kernel[i].re[tone] }
      for tone in 0..8 { sum.im[tone] += samples[i] * kernel[i].im[tone] }
    }

    sums[end] = sum
  }

  for start in 0..=window_ms - min_end_ms {
    end = min(start + stretch_ms, window_ms)
    size = F32((end - start) * ms)
    total = power_of(samples[start * ms..end * ms])
    var powers = [F32(0); 8]
    for tone in 0..8 {
      re = (sums[end].re[tone] - sums[start].re[tone]) / size
      im = (sums[end].im[tone] - sums[start].im[tone]) / size
      powers[tone] = Phasor { re, im }.power()
    }

    if not is_like_key(powers, total) { continue }
    if end - start == stretch_ms or total > min_rise * power_of(samples[..start * ms]) {
      return true
    }
  }

  false
}

fn is_like_key(powers: [F32; 8], total: F32) -> Bool {
  key = Key.strongest(powers)
  (low, high) = (powers[key.low], powers[key.high])
  min(low, high) > max(min_power, max(low, high) / max_twist) and low + high > min_share * total
}

// Brings audio down to the window's rate, and fades out what's below 200 Hz, such as hum.
fn without_bass(audio: [i16], rate: Rate) -> [F32; window_size] {
  require audio.size == window_blocks * rate.block_size()

  factor = audio.size / window_size
  var samples = [F32(0); window_size]
  for i in 0..window_size {
    samples[i] = audio[i * factor..].first_items(factor).sum(sample => F32(sample)) / F32(factor)
  }

  var last = samples[0], once = F32(0), twice = F32(0)
  for edit sample in samples {
    change = sample - last - 0.15 * once
    (last, once, twice) = (sample, once + change, 0.85 * twice + change)
    sample = twice
  }

  samples
}
