// The last 20 ms of audio, at 8 kHz, and what can be measured in it.

import math { tau }
import ./phasor { Phasors }
import ./rate { blocks_per_second, ms, window_hz }

pub const window_blocks = 4

pub const step = window_hz / blocks_per_second
pub const window_size = window_blocks * step
const half = window_size / 2

// A Hann window whose weights add up to 1.
const weights = hann_weights()

fn hann_weights() -> [F32; window_size] {
  var all = [F32(0); window_size]
  for i in 0..window_size {
    all[i] = F32((1.0 - (tau * (F64(i) + 0.5) / F64(window_size)).cos()) / F64(window_size))
  }

  all
}

// The weighted Fourier terms, from the window's middle outward.
const kernel = fourier_kernel()

fn fourier_kernel() -> [Phasors; half] {
  var rows = [Phasors {}; half]
  for i in 0..half {
    rows[i] = Phasors.fourier_terms(F64(i) + 0.5, weights[half + i])
  }

  rows
}

// The oldest sample is first.
pub data Window { samples: [F32; window_size] }

pub fn Window.new() -> Window { Window { samples: [0.0; window_size] } }

// Moves the window on by one block.
pub fn Window.slide(edit self, block: [F32; step]) {
  @samples.copy_items(step, 0, window_size - step)
  @samples[window_size - step..].copy_from(block)
}

// Returns the amplitude and phase of all eight tones, at the window's middle.
pub simd fn Window.phasors(self) -> Phasors {
  // The kernel is symmetric, so each row serves two samples. Four sums run side by side, so that an
  // addition needn't wait for the last.
  var re = [[F32(0); 8]; 4], im = [[F32(0); 8]; 4]
  for group in 0..half / 4 {
    for k in 0..4 {
      i = 4 * group + k
      (later, earlier) = (@samples[half + i], @samples[half - 1 - i])
      for tone in 0..8 { re[k][tone] += (later + earlier) * kernel[i].re[tone] }
      for tone in 0..8 { im[k][tone] += (later - earlier) * kernel[i].im[tone] }
    }
  }

  var sums = Phasors {}
  for k in 0..4 {
    for tone in 0..8 { sums.re[tone] += re[k][tone] }
    for tone in 0..8 { sums.im[tone] += im[k][tone] }
  }

  sums
}

// Returns the power at 1 to 16 times a pitch, by Goertzel's method. Any that are too high for the
// window's rate get 0.
pub simd fn Window.harmonic_powers(self, pitch_hz: F32) -> [F32; 16] {
  var feedback = [F32(0); 16]
  for k in 0..16 {
    feedback[k] = 2.0 * (F32(tau) * F32(k + 1) * pitch_hz / F32(window_hz)).cos()
  }

  mean = math.dot(weights, @samples)
  var last = [F32(0); 16], before_last = [F32(0); 16]
  for i in 0..window_size {
    x = weights[i] * (@samples[i] - mean)
    for k in 0..16 {
      (last[k], before_last[k]) = (x - before_last[k] + feedback[k] * last[k], last[k])
    }
  }

  var powers = [F32(0); 16]
  for k in 0..16 {
    (a, b) = (last[k], before_last[k])
    is_in_band = F32(k + 1) * pitch_hz < F32(window_hz / 2)
    powers[k] = if is_in_band { 2.0 * (a * a + b * b - feedback[k] * a * b) } else { 0.0 }
  }

  powers
}

// Returns the power at all frequencies, apart from a constant offset.
pub simd fn Window.power(self) -> F32 {
  mean = math.dot(weights, @samples)
  math.sum_of_pairs(weights, @samples, (weight, x) => weight * (x - mean) * (x - mean))
}

// Returns the mean product of two windows' samples, apart from their constant offsets.
pub simd fn covariance(a: [F32; window_size], b: [F32; window_size]) -> F32 {
  (a_mean, b_mean) = (math.dot(weights, a), math.dot(weights, b))
  var products = [F32(0); window_size]
  for i in 0..window_size { products[i] = (a[i] - a_mean) * (b[i] - b_mean) }
  math.dot(weights, products)
}

pub fn Window.newest_block(self) -> [F32] { @samples[window_size - step..] }

// This leaves out a constant offset too.
pub simd fn block_power(block: [F32]) -> F32 {
  require block.size == step

  mean = math.sum(block) / F32(step)
  math.sum_of(block, x => (x - mean) * (x - mean)) / F32(step)
}

// Returns the power of any stretch, with its offset. It's taken over a millisecond at least, since
// one sample of noise can be as loud as a key.
pub fn power_of(samples: [F32]) -> F32 { math.dot(samples, samples) / F32(max(samples.size, ms)) }
