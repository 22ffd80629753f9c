// Remembers how the keypad's tones have turned, to hear a held key under another sound. Noise can
// have the key's own levels in any one reading, but it doesn't keep in step as a tone does.

import math { tau }
import ./fit { Phasor }
import ./keypad { Tone, tone_hz }
import ./rate { blocks_per_second }
import ./sighting { clear_detuning }
import ./sound { Sound, max_echo }
import ./window { Phasors }

const trail_size = 90

// How many of the newest readings to judge together, and the part of the power around a key's tones
// that has to be steady in them. Noise alone has that much about once in 50,000 long spells.
pub table Spell | readings: Size | min_share: F32 {
  short         | 12             | 0.9
  long          | trail_size     | 0.27
}

data Mark { phasors: Phasors = Phasors {}, total: F32 = 0.0 }

// The marks are a ring.
pub type Trail { marks: [Mark; trail_size], oldest: Size = 0 } where oldest < trail_size

pub fn Trail.new() -> Trail { Trail { marks: [Mark {}; trail_size] } }

// Takes the next reading's phasors, and its power at all frequencies.
pub fn Trail.add(edit self, phasors: Phasors, total: F32) {
  @marks[@oldest] = Mark { phasors, total }
  @oldest = (@oldest + 1) % trail_size
}

// Returns whether both of a sound's tones were there during a spell. They may have stopped since.
pub fn Trail.has(self, sound: Sound, spell: Spell) -> Bool {
  low = @steady_share(sound.key.low, sound.low, spell)
  high = @steady_share(sound.key.high, sound.high, spell)
  low + high > 2.0 * spell.min_share and min(low, high) > spell.min_share / 2.0
}

// Returns the part of the power around a tone that's steady, unless that's just an echo.
fn Trail.steady_share(self, tone: Tone, power: F32, spell: Spell) -> F32 {
  // The louder a reading is, the less it counts. One with no room for the tone is a dropout.
  var phasors = [Phasor {}; trail_size], weights = F32(0), all = F32(0)
  for i in 0..spell.readings {
    mark = @marks[(@oldest + trail_size - spell.readings + i) % trail_size]
    if mark.total < power { continue }

    weight = 1.0 / mark.total
    (re, im) = (mark.phasors.re[tone], mark.phasors.im[tone])
    phasors[i] = Phasor { re: weight * re, im: weight * im }
    weights += weight
    all += weight * 2.0 * (re * re + im * im)
  }

  steady = power_in_step(phasors[..spell.readings], tone) / (weights * weights)
  if steady > max_echo * power { steady * weights / all } else { 0.0 }
}

// Returns the power of the phasors' sum, at the tuning where they add up best. The more of them
// there are, the more finely that has to be searched for.
fn power_in_step(phasors: [Phasor], tone: Tone) -> F32 {
  nominal = F32(tau) * tone_hz[tone] / F32(blocks_per_second)
  var best = F32(0)
  for i in -phasors.size..=phasors.size {
    turn = Phasor.at(nominal * (1.0 + clear_detuning * F32(i) / F32(phasors.size)))
    var sum = Phasor {}
    for phasor in phasors { sum = sum.times(turn).plus(phasor) }
    best = max(best, 2.0 * (sum.re * sum.re + sum.im * sum.im))
  }

  best
}
