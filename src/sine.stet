// Measures one sine in a window, and takes it out. It can have any frequency.

import ./phasor { Phasor, radians_per_sample }
import ./window { Window, covariance, step, window_size }
import ./zeros { is_lost, may_be_lost }

// Its phasor is its amplitude and phase at the middle of the window.
pub data Sine { hz: F32, phasor: Phasor }

pub fn Sine.power(self) -> F32 { @phasor.power() }

pub fn Sine.one_block_later(self) -> Sine {
  Sine { hz: @hz, phasor: @phasor.times(Phasor.at(radians_per_sample(@hz) * F32(step))) }
}

// Returns the samples that end where the window does. Eight are worked out side by side.
simd fn Sine.samples<n>(self) -> [F32; n] {
  angle = radians_per_sample(@hz)
  turn = Phasor.at(angle)
  var phasor = @phasor.times(Phasor.at(angle * (F32(window_size / 2 - n) + 0.5)))
  var re = [F32(0); 8], im = [F32(0); 8], stride = Phasor { re: 1.0 }
  for k in 0..8 {
    (re[k], im[k]) = (phasor.re, phasor.im)
    (phasor, stride) = (phasor.times(turn), stride.times(turn))
  }

  var all = [F32(0); n]
  for row in 0..n / 8 {
    for k in 0..8 { all[8 * row + k] = re[k] }
    for k in 0..8 {
      next = Phasor { re: re[k], im: im[k] }.times(stride)
      (re[k], im[k]) = (next.re, next.im)
    }
  }

  all
}

// Subtracts the sine, except where the line has a lost packet's zeros.
pub simd fn Sine.subtract<n>(self, edit rest: [F32; n], line: [F32; n]) {
  wave = @samples<n>()
  for i in 1..n - 1 {
    rest[i] -= if is_lost(line[i - 1], line[i], line[i + 1]) { 0.0 } else { wave[i] }
  }

  for i in [0, n - 1] {
    if not may_be_lost(line[i]) { rest[i] -= wave[i] }
  }
}

// The cosine and the sine of one frequency. In a window, each can be measured by itself.
pub data Waves { hz: F32, cosine: Wave, sine: Wave }

pub fn Waves.at(hz: F32) -> Waves {
  Waves {
    hz,
    cosine: Wave.of(Sine { hz, phasor: Phasor { re: 1.0 } }.samples<window_size>()),
    sine: Wave.of(Sine { hz, phasor: Phasor { im: 1.0 } }.samples<window_size>()),
  }
}

// Takes out the sine that has their frequency, and returns it.
pub fn Waves.take_out(self, edit rest: Window) -> Sine {
  phasor = Phasor { re: @cosine.take_out(edit rest), im: @sine.take_out(edit rest) }
  Sine { hz: @hz, phasor }
}

// Takes out a sine that's near their frequency, and returns a nearer one. That shows in how its
// phase moves across the window.
pub simd fn Waves.take_out_near(self, edit rest: Window) -> F32 {
  phasor = @take_out(edit rest).phasor
  var slope = [F32(0); window_size]
  for i in 0..window_size {
    time = F32(i32(i - window_size / 2)) + 0.5
    slope[i] = time * (phasor.re * @sine.samples[i] - phasor.im * @cosine.samples[i])
  }

  @hz + Wave.of(slope).take_out(edit rest) / radians_per_sample(1.0)
}

pub data Wave { samples: [F32; window_size], power: F32 }

fn Wave.of(samples: [F32; window_size]) -> Wave {
  Wave { samples, power: Window { samples }.power() }
}

// Takes out as much of the wave as there is, by least squares, and returns how much that was.
simd fn Wave.take_out(self, edit rest: Window) -> F32 {
  amount = covariance(rest.samples, @samples) / @power
  for i in 0..window_size { rest.samples[i] -= amount * @samples[i] }
  amount
}

// Returns about the frequency of a sine that has most of the power. This is Pisarenko's method,
// which compares each sample with those that are one and two away.
pub simd fn rough_hz(window: Window) -> F32? {
  var near = [F32(0); window_size], far = [F32(0); window_size]
  for i in 2..window_size - 2 {
    near[i] = (window.samples[i - 1] + window.samples[i + 1]) / 2.0
    far[i] = (window.samples[i - 2] + window.samples[i + 2]) / 2.0
  }

  (first, second) = (covariance(window.samples, near), covariance(window.samples, far))
  power = ((second * second + 8.0 * first * first).sqrt() - second) / 2.0
  if power > 0.7 * window.power() { (first / power).acos() / radians_per_sample(1.0) } else { none }
}
