// Steady sounds that follow a press, as hold music does. Times are in milliseconds.

import /src/signals { Mix, symbols }
import ./calls { Outcome, expect_beeps, run_mix }
import ./daemon { press }

// Sounds some notes from a time to the end. Each has eight harmonics, of which the first is at
// `db`.
fn add_chord(edit line: Mix, from: Int, notes: [F64], db: F64) {
  for hz in notes {
    for n in 1..=8 {
      level = db - 20.0 * F64(n).log10()
      line.add_sine(from * line.hz / 1000, line.values.size, hz * F64(n), level)
    }
  }
}

fn with_chord(length: Int) -> Mix {
  var line = Mix.new(8 * length)
  add_chord(edit line, 200, [262.0, 330.0, 392.0], -15.0)
  line
}

// Expects a beep over a press, and the line as it came in from 520 ms after that.
fn expect_beep_to_end(line: Mix, outcome: Outcome, from: Int, to: Int) {
  (input, ms) = (line.samples(), line.hz / 1000)
  expect_beeps([(from * ms, to * ms)], line.hz, input[..to * ms], outcome.audio[..to * ms])
  for i in (to + 520) * ms..input.size { expect (i, outcome.audio[i]) == (i, input[i]) }
}

test "a chord after a press doesn't keep its beep going, or swallow its next press" {
  chord = with_chord(20_000)
  for symbol in symbols.chars {
    var line = copy chord
    press(edit line, symbol, 100, 100, -25.0)
    outcome = run_mix(line)
    expect outcome.typed() == "{symbol}"
    expect_beep_to_end(line, outcome, 100, 200)

    press(edit line, symbol, 10_000, 100, -5.0)
    expect run_mix(line).typed() == "{symbol}{symbol}"
  }
}

test "a key that's held under a chord gives one digit, and is beeped until it's let go" {
  chord = with_chord(20_000)
  for symbol in symbols.chars {
    var line = copy chord
    press(edit line, symbol, 100, 2900, -25.0)
    outcome = run_mix(line)
    expect outcome.typed() == "{symbol}"
    expect_beep_to_end(line, outcome, 100, 3000)
  }
}

test "a buzz after a press doesn't keep its beep going" {
  var line = Mix.new(160_000)
  press(edit line, '7', 100, 100, -30.0)
  for n in 3..=28 { line.add_sine(1600, 160_000, 120.0 * F64(n), -33.0) }
  outcome = run_mix(line)
  expect outcome.typed() == "7"
  expect_beep_to_end(line, outcome, 100, 200)
}
