// The sound that replaces a press. Each of its samples is chosen by the rate and its position in
// the stream alone, so it can carry nothing of the tones: not their pitch, level or phase.

import math { tau }
import ./rate { Rate }

// This is well below the keypad's tones, so nothing takes a beep for a key.
const hz = 400
const amplitude = 4000.0  // -15 dBm0

// This many samples are a whole number of cycles at every rate.
const period = 240

// One period for each rate.
const waves = make_waves()

fn make_waves() -> [[i16; period]; Rate.all.size] {
  var all = [[i16(0); period]; Rate.all.size]
  for rate in Rate.all {
    for i in 0..period {
      wave = amplitude * (tau * F64(hz * i) / F64(rate.hz)).sin()
      all[Int(rate)][i] = i16(wave.round().to_int(-32768, 32767) else panic("the beep is too loud"))
    }
  }

  all
}

pub fn sample(rate: Rate, position: Size) -> i16 { waves[Int(rate)][position % period] }
