// Measures the keypad's tones in one window, and the exact frequencies of any key's among them.

import math { tau }
import ./keypad { Key, Tone, tone_hz }
import ./pair { Pair }
import ./phasor { Peak, Phasors }
import ./rate { blocks_per_second }
import ./window { Window }

// A tone has to be 6 dB above the others in its group.
const min_lead: F32 = 4.0

// The pair is the strongest low tone and high one, if they're within a key's limits.
pub data Spectrum { phasors: Phasors = Phasors {}, pair: Pair? = none }

// `previous` has the phasors of one block earlier.
pub fn Spectrum.of(window: Window, previous: Phasors) -> Spectrum {
  phasors = window.phasors()
  Spectrum { phasors, pair: strongest_pair(phasors, previous) }
}

fn strongest_pair(phasors: Phasors, previous: Phasors) -> Pair? {
  powers = phasors.powers()
  key = Key.strongest(powers)
  if not stands_out(powers, key.low) or not stands_out(powers, key.high) { return none }

  Pair.of(key, peak(phasors, previous, key.low), peak(phasors, previous, key.high))
}

fn stands_out(powers: [F32; 8], tone: Tone) -> Bool {
  group = if tone < 4 { powers[..4] } else { powers[4..] }
  group.count(power => power * min_lead < powers[tone]) == 3
}

// Finds a tone's frequency from how far its phase has turned since the last block. That can tell
// apart any within 100 Hz of the nominal one.
fn peak(phasors: Phasors, previous: Phasors, tone: Tone) -> Peak {
  phasor = phasors.get(tone)
  turns = phasor.angle_from(previous.get(tone)) / F32(tau)
  extra_turns = turns - tone_hz[tone] / F32(blocks_per_second)
  offset_hz = (extra_turns - extra_turns.round()) * F32(blocks_per_second)
  Peak { hz: tone_hz[tone] + offset_hz, power: phasor.power() / response(offset_hz) }
}

// Returns the part of a tone's power that's measured from this far away. It's a Gaussian fit to the
// window's main lobe.
fn response(offset_hz: F32) -> F32 { (-0.00052 * offset_hz * offset_hz).exp() }
