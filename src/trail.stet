// Remembers how the keypad's tones have turned, to hear a held key under another sound. Noise can
// have the key's own levels in any one reading, but it doesn't keep in step as a tone does.

import math { tau }
import ./keypad { Tone, tone_hz }
import ./pair { max_detuning }
import ./phasor { Phasor, Phasors }
import ./rate { blocks_per_second }
import ./sound { Pitch, Sound, max_echo }

const trail_size = 90

// A press's own tones are looked for this far from where they were measured.
const max_drift: F32 = 0.003

// How many of the newest readings to judge together, and the part of the power around a key's tones
// that has to be steady in them. Noise alone has that much about once in 50,000 long spells.
pub table Spell | readings: Size | min_share: F32 {
  short         | 12             | 0.9
  long          | trail_size     | 0.27
}

data Mark { phasors: Phasors = Phasors {}, total: F32 = 0.0 }

// The marks are a ring.
pub type Trail { marks: [Mark; trail_size], oldest: Size = 0 } where oldest < trail_size

pub fn Trail.new() -> Trail { Trail { marks: [Mark {}; trail_size] } }

// Takes the next reading's phasors, and its power at all frequencies.
pub fn Trail.add(edit self, phasors: Phasors, total: F32) {
  @marks[@oldest] = Mark { phasors, total }
  @oldest = (@oldest + 1) % trail_size
}

// Returns whether both of a sound's tones were there during a spell. They may have stopped since.
pub fn Trail.has(self, sound: Sound, spell: Spell) -> Bool {
  low = @steady_share(sound.key.low, sound.low, spell)
  high = @steady_share(sound.key.high, sound.high, spell)
  low + high > 2.0 * spell.min_share and min(low, high) > spell.min_share / 2.0
}

// Returns the part of the power around a tone that's steady, unless that's just an echo.
fn Trail.steady_share(self, tone: Tone, power: F32, spell: Spell) -> F32 {
  // The louder a reading is, the less it counts. One with no room for the tone is a dropout.
  var phasors = [Phasor {}; trail_size], weights = F32(0), all = F32(0)
  for i in 0..spell.readings {
    mark = @marks[(@oldest + trail_size - spell.readings + i) % trail_size]
    if mark.total < power { continue }

    weight = 1.0 / mark.total
    phasors[i] = mark.phasors.get(tone).scaled(weight)
    weights += weight
    all += weight * mark.phasors.get(tone).power()
  }

  in_step = power_in_step(phasors[..spell.readings], tone_hz[tone], max_detuning, spell.readings)
  steady = in_step / (weights * weights)
  if steady > max_echo * power { steady * weights / all } else { 0.0 }
}

// Returns whether either of a press's tones has been missing from its own frequency for the long
// spell, however much there was near it.
pub fn Trail.lacks(self, sound: Sound, pitch: Pitch) -> Bool {
  @lacks_tone(sound.key.low, sound.low, pitch.low_hz)
    or @lacks_tone(sound.key.high, sound.high, pitch.high_hz)
}

// A tone is there if it's within 9 dB of its power, or has a quarter of all that's around it.
fn Trail.lacks_tone(self, tone: Tone, power: F32, hz: F32) -> Bool {
  // The weights taper, so that a louder tone nearby doesn't leak in.
  var phasors = [Phasor {}; trail_size], all = F32(0)
  for i in 0..trail_size {
    mark = @marks[(@oldest + i) % trail_size]
    weight = (1.0 - (F32(tau) * (F32(i) + 0.5) / F32(trail_size)).cos()) / F32(trail_size)
    phasors[i] = mark.phasors.get(tone).scaled(weight)
    all += weight * mark.phasors.get(tone).power()
  }

  power_in_step(phasors, hz, max_drift, 4) < min(power / 8.0, all / 4.0)
}

// Returns the power of the phasors' sum, at the tuning where they add up best. That's searched for
// in some steps each way, and the more phasors there are, the finer those have to be.
fn power_in_step(phasors: [Phasor], hz: F32, detuning: F32, steps: Size) -> F32 {
  nominal = F32(tau) * hz / F32(blocks_per_second)
  var best = F32(0)
  for i in -steps..=steps {
    turn = Phasor.at(nominal * (1.0 + detuning * F32(i) / F32(steps)))
    var sum = Phasor {}
    for phasor in phasors { sum = sum.times(turn).plus(phasor) }
    best = max(best, sum.power())
  }

  best
}
