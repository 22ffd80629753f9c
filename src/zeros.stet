// Tells a lost packet's zeros from those that a sound passes through. A lost packet has neither the
// line's offset nor its drones, so subtracting those from it would put a sound into the dropout.
//
// There are three tests, because a mistake costs their callers different amounts. They give
// different answers on some calls, so one can't stand in for another.

import math

// Takes every zero for a lost one. That leaves a stray sample uncorrected now and then, which is
// good enough for a mean, or for the offset of a press's pieces. It's also all that there is to go
// by where a sample's neighbors aren't at hand.
pub inline fn may_be_lost(sample: F32) -> Bool { sample == 0.0 }

// Takes a zero that's by itself for a part of the sound. This is for where one stray sample
// matters: brief tones have to be very pure, and a drone can be much louder than a key.
pub inline fn is_lost(before: F32, sample: F32, after: F32) -> Bool {
  sample == 0.0 and (before == 0.0 or after == 0.0)
}

// That's 2 ms, which leaves room for the zeros that a faint sound rounds to.
const max_zeros = 16

// Judges a whole stretch, for a caller that can wait for another to measure.
pub simd fn has_lost_samples(samples: [F32]) -> Bool {
  samples.count(sample => may_be_lost(sample)) > max_zeros
}

pub fn mean_without_lost(samples: [F32]) -> F32 {
  math.sum(samples) / F32(samples.count(sample => not may_be_lost(sample)))
}
