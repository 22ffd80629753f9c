// Steady sounds that follow a press, as hold music does.

import /src/rate { Rate }
import /src/signals { Detuning, KeyNumber, Mix, Twist, key_tones, symbols }
import ./calls { Outcome, expect_beeps, run_mix }
import ./daemon { press }

// Sounds some notes from a time to the end. Each has eight harmonics, of which the first is at
// `db`.
fn add_chord(edit line: Mix, from: Duration, notes: [F64], db: F64) {
  for hz in notes {
    for n in 1..=8 {
      level = db - 20.0 * F64(n).log10()
      line.add_sine(from, line.length(), hz * F64(n), level)
    }
  }
}

fn with_chord(length: Duration) -> Mix {
  var line = Mix.new(length)
  add_chord(edit line, 200ms, [262.0, 330.0, 392.0], -15.0)
  line
}

// Expects a beep over a press, and the line as it came in from 520 ms after that.
fn expect_beep_to_end(line: Mix, outcome: Outcome, from: Duration, to: Duration) {
  (input, size) = (line.samples(), line.at(to))
  expect_beeps([(from, to)], line.hz, input[..size], outcome.audio[..size])
  for i in line.at(to + 520ms)..input.size { expect (i, outcome.audio[i]) == (i, input[i]) }
}

test "a chord after a press doesn't keep its beep going, or swallow its next press" {
  chord = with_chord(20s)
  for symbol in symbols.chars {
    var line = copy chord
    press(edit line, symbol, 100ms, 100ms, -25.0)
    outcome = run_mix(line)
    expect outcome.typed() == "{symbol}"
    expect_beep_to_end(line, outcome, 100ms, 200ms)

    press(edit line, symbol, 10_000ms, 100ms, -5.0)
    expect run_mix(line).typed() == "{symbol}{symbol}"
  }
}

test "a key that's held under a chord gives one digit, and is beeped until it's let go" {
  chord = with_chord(20s)
  for symbol in symbols.chars {
    var line = copy chord
    press(edit line, symbol, 100ms, 2900ms, -25.0)
    outcome = run_mix(line)
    expect outcome.typed() == "{symbol}"
    expect_beep_to_end(line, outcome, 100ms, 3000ms)
  }
}

test "a buzz after a press doesn't keep its beep going" {
  var line = Mix.new(20s)
  press(edit line, '7', 100ms, 100ms, -30.0)
  for n in 3..=28 { line.add_sine(200ms, 20s, 120.0 * F64(n), -33.0) }
  outcome = run_mix(line)
  expect outcome.typed() == "7"
  expect_beep_to_end(line, outcome, 100ms, 200ms)
}

type Level = Int where -34 <= it <= -26
type Loudness = Int where -30 <= it <= 10
type Overlap = Int where 0 <= it <= 800  // In milliseconds.
type Treble = Int where 1900 <= it <= 3400

// How far a part of a sound is from one of the key's tones. README.md says that 1% is enough.
type Apart = Int where -60 <= it <= -10 or 10 <= it <= 60
type Near = Int where -60 <= it <= 60

// A steady sound that has a part by each of a key's tones, and two more that make it no key. It
// starts while the key is down, or as it's let go.
data Lookalike {
  rate: Rate,
  key: KeyNumber,
  level: Level,
  twist: Twist,
  detuning: Detuning,
  apart: Apart,
  near: Near,
  is_low_apart: Bool,
  treble: Treble,
  loudness: Loudness,
  overlap: Overlap,
}

test "a beep ends within 520 ms, however like its key a steady sound is" (sound: Lookalike) {
  tones = key_tones(sound.key, sound.level, sound.twist, sound.detuning)
  (apart, near) = (F64(sound.apart) / 10.0, F64(sound.near) / 10.0)
  parts = if sound.is_low_apart { tones.detuned(apart, near) } else { tones.detuned(near, apart) }
  end = 150ms + sound.overlap * 1ms
  var line = Mix.new(end + 1s, sound.rate.hz)
  line.add_tones(50ms, end, tones)
  for hz in [parts.low_hz, parts.high_hz, F64(sound.treble), F64(sound.treble + 300)] {
    line.add_sine(150ms, line.length(), hz, F64(sound.level + sound.loudness))
  }

  // The sound may beat with the key and hide it, so the beep is only expected before they meet.
  (input, outcome, size) = (line.samples(), run_mix(line), line.at(150ms))
  expect_beeps([(50ms, 150ms)], line.hz, input[..size], outcome.audio[..size])

  // If both parts are in tune, the sound may be a key that's pressed under two whistles.
  if run_mix(Mix { hz: line.hz, values: line.values[line.at(end)..] }).typed() != "" { return }
  for i in line.at(end + 520ms)..input.size { expect (i, outcome.audio[i]) == (i, input[i]) }
}
