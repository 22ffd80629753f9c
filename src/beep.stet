// The sound that replaces a press. It's made from the rate alone, and each of its samples is chosen
// by position alone, so it can carry nothing of the tones: not their pitch, level or phase.

import math { tau }
import ./rate { Rate }

// This is well below the keypad's tones, so nothing takes a beep for a key.
const hz = 400
const amplitude = 4000.0  // -15 dBm0

// This many samples are a whole number of cycles at every rate.
const period = 240

pub type Beep { samples: [i16; period] }

const beeps = Rate.all.map(rate => sine(rate))

fn sine(rate: Rate) -> Beep {
  var samples = [i16(0); period]
  for i in 0..period {
    wave = amplitude * (tau * F64(hz * i) / F64(rate.hz)).sin()
    samples[i] = i16(wave.round().to_int(-32768, 32767) else panic("the beep is too loud"))
  }

  Beep { samples }
}

pub fn Beep.new(rate: Rate) -> Beep { beeps[Int(rate)] }

pub fn Beep.at(self, position: Size) -> i16 { @samples[position % period] }
