// The arithmetic of tones. A phasor is a tone's amplitude and phase at one moment, and everything
// that measures one scales it so. That's why one formula gives the power of them all.

import math { tau }
import ./keypad { Tone, tone_hz }
import ./rate { window_hz }

// A tone as it really sounds, which may be some way from its nominal frequency.
pub data Peak { hz: F32, power: F32 }

pub fn radians_per_sample(hz: F32) -> F32 { F32(tau) * hz / F32(window_hz) }

pub data Phasor { re: F32 = 0.0, im: F32 = 0.0 }

pub fn Phasor.at(angle: F32) -> Phasor { Phasor { re: angle.cos(), im: angle.sin() } }

pub fn Phasor.plus(self, other: Phasor) -> Phasor {
  Phasor { re: @re + other.re, im: @im + other.im }
}

pub fn Phasor.times(self, other: Phasor) -> Phasor {
  Phasor { re: @re * other.re - @im * other.im, im: @re * other.im + @im * other.re }
}

pub fn Phasor.scaled(self, factor: F32) -> Phasor { Phasor { re: factor * @re, im: factor * @im } }

// Returns how far this is turned beyond another, from -π to π.
pub fn Phasor.angle_from(self, other: Phasor) -> F32 {
  turn = @times(Phasor { ..other, im: -other.im })
  turn.im.atan2(turn.re)
}

// A power is a mean of squared samples, so a tone of amplitude a has the power a² / 2.
pub fn Phasor.power(self) -> F32 { (@re * @re + @im * @im) / 2.0 }

// A phasor for each of the keypad's tones, laid out so that all eight are worked on at once.
pub data Phasors { re: [F32; 8] = [0.0; 8], im: [F32; 8] = [0.0; 8] }

pub fn Phasors.get(self, tone: Tone) -> Phasor { Phasor { re: @re[tone], im: @im[tone] } }

pub inline fn Phasors.powers(self) -> [F32; 8] {
  var all = [F32(0); 8]
  for tone in 0..8 { all[tone] = @get(tone).power() }
  all
}

// Returns what to multiply the sample at a time by, so that a sum whose weights add up to 1 gives
// each tone's phasor. A Fourier term alone would give half of the amplitude, so these are doubled.
pub fn Phasors.fourier_terms(time: F64, weight: F32) -> Phasors {
  var terms = Phasors {}
  for tone, hz in tone_hz {
    angle = tau * F64(hz) * time / F64(window_hz)
    terms.re[tone] = 2.0 * weight * F32(angle.cos())
    terms.im[tone] = -2.0 * weight * F32(angle.sin())
  }

  terms
}
