// Makes audio for the tests. It has its own table of the keypad, and shares nothing with the code.
//
// In all of the tests, a time or a span is a Duration, and a position is a count of samples. A
// generated length is a count of ticks or of milliseconds, which is multiplied by its unit.

import math { tau }
import random

pub const symbols = "123A456B789C*0#D"
pub const keypad_hz = [697.0, 770.0, 852.0, 941.0, 1209.0, 1336.0, 1477.0, 1633.0]

// Levels are in dBm0, where a full-scale sine is +3.14.
pub data Tones { low_hz: F64, high_hz: F64, low_db: F64 = -10.0, high_db: F64 = -10.0 }

pub fn tones_of(symbol: Char, db: F64 = -10.0) -> Tones {
  index = symbols.char_list().find(symbol) else panic("no such key")
  (low_hz, high_hz) = (keypad_hz[index / 4], keypad_hz[4 + index % 4])
  Tones { low_hz, high_hz, low_db: db, high_db: db }
}

pub fn Tones.detuned(self, low_percent: F64, high_percent: F64) -> Tones {
  low_hz = @low_hz * (1.0 + low_percent / 100.0)
  high_hz = @high_hz * (1.0 + high_percent / 100.0)
  Tones { ..self, low_hz, high_hz }
}

// What generated tests draw. The twist and the tuning span the limits in README.md. Each test has
// its own range of levels, which leaves room for whatever else it puts on the line.
pub type KeyNumber = Int where 0 <= it < 16
pub type Twist = Int where -8 <= it <= 6  // The high tone beside the low one, in dB.
pub type Permille = Int where -15 <= it <= 15
pub type Detuning = [Permille; 2]  // The low tone's, and the high one's.
pub type Percent = Int where 0 <= it <= 100
pub type Nudge = Int where -1 <= it <= 1  // In samples.

pub fn symbol_of(key: KeyNumber) -> Char { symbols.char_list()[key] }

// The level is the low tone's.
pub fn key_tones(
  key: KeyNumber,
  level: Int,
  twist: Twist = 0,
  detuning: Detuning = [0, 0],
) -> Tones {
  tones = Tones { ..tones_of(symbol_of(key), F64(level)), high_db: F64(level + twist) }
  tones.detuned(F64(detuning[0]) / 10.0, F64(detuning[1]) / 10.0)
}

pub fn amplitude(db: F64) -> F64 { 32767.0 * F64(10).pow((db - 3.14) / 20.0) }

// One sample at 8 kHz. Any whole number of ticks falls on a sample at every rate.
pub const tick = 125us

// From one time up to another, counted from the start of a call.
pub type Span = (Duration, Duration)

pub fn samples_in(time: Duration, hz: Int = 8000) -> Int { time.micros() * hz / 1_000_000 }

// Returns the earliest time that falls on the sample at a position.
pub fn time_of(position: Int, hz: Int) -> Duration { (position * 1_000_000).ceil_div(hz) * 1us }

// Audio that starts silent, and has sounds mixed into it.
pub data Mix { hz: Int, values: List<F64> }

pub fn Mix.new(length: Duration, hz: Int = 8000) -> Mix {
  Mix { hz, values: List.filled(samples_in(length, hz), 0.0) }
}

pub fn Mix.length(self) -> Duration { time_of(@values.size, @hz) }

// Returns the position of the sample at a time.
pub fn Mix.at(self, time: Duration) -> Int { samples_in(time, @hz) }

pub fn Mix.between(self, from: Duration, to: Duration) -> edit [F64] { @values[@at(from)..@at(to)] }

pub fn Mix.add_sine(edit self, from: Duration, to: Duration, hz: F64, db: F64) {
  peak = amplitude(db)
  for i, edit value in @between(from, to) { value += peak * (tau * hz * F64(i) / F64(@hz)).sin() }
}

pub fn Mix.add_tones(edit self, from: Duration, to: Duration, tones: Tones) {
  @add_sine(from, to, tones.low_hz, tones.low_db)
  @add_sine(from, to, tones.high_hz, tones.high_db)
}

pub fn Mix.add_noise(edit self, db: F64, seed: Int = 0) {
  @add_noise_between(0ms, @length(), db, seed)
}

pub fn Mix.add_noise_between(edit self, from: Duration, to: Duration, db: F64, seed: Int) {
  var rng = random.new(seed)
  deviation = amplitude(db) / F64(2).sqrt()
  for edit value in @between(from, to) { value += deviation * rng.normal() }
}

// Shifts every sample, as a converter that's off center does.
pub fn Mix.add_offset(edit self, offset: F64) {
  for edit value in @values { value += offset }
}

// Zeroes a stretch, as for a lost packet that nobody reports.
pub fn Mix.silence(edit self, from: Duration, to: Duration) { @between(from, to).fill(0.0) }

// Tones that happen to cancel in their last eighth of a millisecond would be a shorter sound. This
// leaves something there.
pub fn Mix.mark_end(edit self, end: Duration) {
  last = @at(end) - 1
  if @between(end - tick, end).sum(value => value.round()) == 0.0 { @values[last] += 1.0 }
}

// Returns the span from the first sound to the last.
pub fn Mix.span(self) -> Span {
  first = @values.find_where(value => value != 0.0) else panic("there's no sound")
  last = @values.find_last_where(value => value != 0.0) else panic("there's no sound")
  (time_of(first, @hz), time_of(last + 1, @hz))
}

// Clips, as a real line does.
pub fn Mix.samples(self) -> List<i16> {
  @values.map(value => i16(value.round().to_int_clamped(-32768, 32767)))
}

// Returns 50 ms of steady tones.
pub fn steady(tones: Tones, hz: Int = 8000) -> Mix {
  var mix = Mix.new(50ms, hz)
  mix.add_tones(0ms, 50ms, tones)
  mix
}
