// Fits two sines to a stretch of audio, by least squares. That's much slower than the meter, but it
// can measure a key's tones from under half a window of them.

import math { tau }
import ./keypad { Key, tone_hz }
import ./pair { Pair }
import ./phasor { Peak, Phasor, radians_per_sample }
import ./rate { ms, window_hz }

// A piece has to be this long for a fit to be trusted.
pub const min_measured = 8 * ms

// Two tones, and the part of the stretch's power that they account for.
pub data Fit { low: Peak, high: Peak, share: F32 }

// Returns the tones as the nearest key's, if they're within its limits.
pub fn Fit.pair(self, slack: F32 = 0.0) -> Pair? {
  Pair.of(Key.nearest(@low.hz, @high.hz), @low, @high, slack)
}

// The same, if they also have this part of the power, less what clipping has added.
pub fn Fit.pure_pair(self, min_share: F32, clipped: F32) -> Pair? {
  // In so short a fit, what clipping adds can also pull a tone's frequency.
  if @share >= min_share - clipped { @pair(slack: clipped / 25.0) } else { none }
}

// Finds the strongest tones near the keypad's low ones and its high ones.
pub fn best_fit(samples: [F32]) -> Fit {
  // A tone that's out of tune would cancel itself over a long stretch, so the search starts on 8
  // ms. That may be strongest at a neighbor of the key, which is near enough.
  head = samples.first_items(8 * ms)
  var powers = [F32(0); 8]
  for row in 0..4 {
    fit = fit_at(head, tone_hz[row], tone_hz[4 + row])
    powers[row] = fit.low.power
    powers[4 + row] = fit.high.power
  }

  key = Key.strongest(powers)
  var hz = (tone_hz[key.low], tone_hz[key.high])
  for stretch in [head, head, samples] { hz = retuned(stretch, hz.0, hz.1) }
  fit_at(samples, hz.0, hz.1)
}

// Corrects each frequency by how far its phase turns in a third of the stretch.
fn retuned(samples: [F32], low_hz: F32, high_hz: F32) -> (F32, F32) {
  lag = samples.size / 3
  earlier = sines_at(samples[..samples.size - lag], low_hz, high_hz)
  later = sines_at(samples[lag..], low_hz, high_hz)
  low_offset = offset_hz(earlier.low, later.low, lag, low_hz)
  high_offset = offset_hz(earlier.high, later.high, lag, high_hz)
  (low_hz + low_offset, high_hz + high_offset)
}

pub fn fit_at(samples: [F32], low_hz: F32, high_hz: F32) -> Fit {
  sines = sines_at(samples, low_hz, high_hz)
  Fit {
    low: Peak { hz: low_hz, power: sines.low.power() },
    high: Peak { hz: high_hz, power: sines.high.power() },
    share: sines.energy / math.dot(samples, samples),
  }
}

// Returns how far a tone is from `hz`, given its phase at two points that are `lag` samples apart.
fn offset_hz(earlier: Phasor, later: Phasor, lag: Int, hz: F32) -> F32 {
  seconds = F32(lag) / F32(window_hz)
  extra_turns = later.angle_from(earlier) / F32(tau) - hz * seconds
  (extra_turns - extra_turns.round()) / seconds
}

// Each tone's amplitude and phase at the middle of the stretch, and the energy of their sum.
data Sines { low: Phasor, high: Phasor, energy: F32 }

// Time is counted from the middle, where cosines are orthogonal to sines. So each kind can be
// solved for by itself.
fn sines_at(samples: [F32], low_hz: F32, high_hz: F32) -> Sines {
  (low_angle, high_angle) = (radians_per_sample(low_hz), radians_per_sample(high_hz))
  (low_step, high_step) = (Phasor.at(low_angle), Phasor.at(high_angle))
  start = F32(1 - samples.size) / 2.0
  var low = Phasor.at(low_angle * start), high = Phasor.at(high_angle * start)
  var cosines = Regression {}, sines = Regression {}
  for sample in samples {
    cosines.add(low.re, high.re, sample)
    sines.add(-low.im, -high.im, sample)
    (low, high) = (low.times(low_step), high.times(high_step))
  }

  (re, im) = (cosines.solve(), sines.solve())
  Sines {
    low: Phasor { re: re.a, im: im.a },
    high: Phasor { re: re.b, im: im.b },
    energy: re.energy + im.energy,
  }
}

// The sums of products that give the mix of two waves, a and b, that's nearest to a third, x.
type Regression { aa: F32 = 0.0, ab: F32 = 0.0, bb: F32 = 0.0, ax: F32 = 0.0, bx: F32 = 0.0 }

data Solution { a: F32, b: F32, energy: F32 }

fn Regression.add(edit self, a: F32, b: F32, x: F32) {
  @aa += a * a
  @ab += a * b
  @bb += b * b
  @ax += a * x
  @bx += b * x
}

fn Regression.solve(self) -> Solution {
  determinant = @aa * @bb - @ab * @ab
  a = (@ax * @bb - @bx * @ab) / determinant
  b = (@bx * @aa - @ax * @ab) / determinant
  Solution { a, b, energy: a * @ax + b * @bx }
}
