// Brings audio down to the window's 8 kHz, to be measured.

import math { pi }
import ./rate { Rate, max_block_size }
import ./window { step }

// The filter is this many output samples long, which is 0.75 ms. That takes over 40 dB off whatever
// would fold onto a keypad tone.
const span = 6

const max_factor = max_block_size / step
const max_taps = span * max_factor

// The taps for each factor, from 1 up.
const filters = low_pass_filters()

// Each is a sinc that cuts off at 4 kHz, under a Hann window.
fn low_pass_filters() -> [[F32; max_taps]; max_factor] {
  var all = [[F32(0); max_taps]; max_factor]
  for factor in 1..=max_factor {
    for i in 0..span * factor {
      angle = pi * ((F64(i) + 0.5) / F64(factor) - F64(span) / 2.0)
      taper = (angle / F64(span)).cos().powi(2)
      all[factor - 1][i] = F32(angle.sin() / angle * taper / F64(factor))
    }
  }

  all
}

// A block in two forms. The filter smears a sound's edges, and averaging lets high tones through.
pub data Narrowband { filtered: [F32; step] = [0.0; step], averaged: [F32; step] = [0.0; step] }

// The end of the last block, which the filter still reaches.
pub type Downsampler { tail: [F32; max_taps] }

pub fn Downsampler.new() -> Downsampler { Downsampler { tail: [0.0; max_taps] } }

pub simd fn Downsampler.convert(edit self, block: [i16], rate: Rate) -> Narrowband {
  require block.size == rate.block_size()

  // Each rate gets a loop of its own, with a constant count.
  match rate {
    :khz8 => {
      var samples = [F32(0); step]
      for i in 0..step { samples[i] = F32(block[i]) }
      Narrowband { filtered: samples, averaged: samples }
    }
    :khz16 => decimate<2>(edit @tail, block)
    :khz24 => decimate<3>(edit @tail, block)
    :khz32 => decimate<4>(edit @tail, block)
    :khz48 => decimate<6>(edit @tail, block)
  }
}

// Gives one sample for each run of n.
inline fn decimate<n>(edit tail: [F32; max_taps], block: [i16]) -> Narrowband {
  require block.size == n * step

  var input = [F32(0); max_taps + max_block_size]
  input[..max_taps].copy_from(tail)
  for i in 0..n * step { input[max_taps + i] = F32(block[i]) }
  tail.copy_from(input[n * step..n * step + max_taps])

  var output = Narrowband {}
  for i in 0..step {
    end = max_taps + n * (i + 1)
    reached = input[end - span * n..end]
    output.averaged[i] = reached.last_items(n).sum() / F32(n)

    // A lost packet is known by its zeros, so the filter mustn't ring in it.
    middle = reached[span / 2 * n..].first_items(n)
    if middle.any(sample => sample != 0.0) {
      output.filtered[i] = math.dot(filters[n - 1][..span * n], reached)
    }
  }

  output
}
