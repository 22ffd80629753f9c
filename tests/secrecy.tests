// Two callers who type different numbers with the same timing leave the same recording.

import /src/rate { Rate }
import /src/signals { KeyNumber, Mix, key_tones, symbol_of, tick }
import ./calls { Outcome, run_mix }

// Tones of 20 ms or less give no digit. Any between that and 40 ms may go either way.
type Length = Int where 10ms / tick <= it <= 20ms / tick or 40ms / tick <= it <= 100ms / tick
type Pause = Int where 0 <= it <= 80ms / tick
type Level = Int where -25 <= it <= -10

// The timing and the level of a press, and each caller's key.
data Beat { pause: Pause, length: Length, level: Level, keys: [KeyNumber; 2] }

type Beats = List<Beat> where it.size <= 5

// Plays one caller's keys on a silent line, and expects their digits.
fn dial(beats: [Beat], caller: Int, rate: Rate) -> Outcome {
  var line = Mix.new(0ms, rate.hz), dialed = "", last = -1, last_pressed = -1, was_brief = false
  for beat in beats {
    // The same key so soon could be one press with a dropout. And two presses of one key need a
    // clean pause, so there mustn't be only brief tones between them.
    var key = beat.keys[caller]
    while (key == last and beat.pause * tick < 40ms) or (key == last_pressed and was_brief) {
      key = (key + 1) % 16
    }

    last = key
    is_brief = beat.length * tick <= 20ms
    if not is_brief {
      dialed.push_char(symbol_of(key))
      last_pressed = key
    }

    // Any closer, and NOTES.md says that brief tones can pass for a press with another key's tones.
    pause = if is_brief or was_brief { max(beat.pause * tick, 25ms) } else { beat.pause * tick }
    was_brief = is_brief
    from = line.length() + pause
    to = from + beat.length * tick
    line.values.grow_to(line.at(to), 0.0)
    line.add_tones(from, to, key_tones(key, beat.level))
    line.mark_end(to)
  }

  line.values.grow_by(line.at(50ms), 0.0)
  outcome = run_mix(line)
  expect outcome.typed() == dialed
  outcome
}

test "on a silent line, a recording shows only when keys were down" (beats: Beats, rate: Rate) {
  (first, second) = (dial(beats, 0, rate).audio, dial(beats, 1, rate).audio)
  for i, sample in first { expect (i, second[i]) == (i, sample) }
}

test "a pause of 36 ms before a louder key doesn't show which keys they were" {
  beats = [
    Beat { pause: 514, length: 321, level: -24, keys: [0, 6] },
    Beat { pause: 285, length: 320, level: -10, keys: [0, 10] },
  ]

  is_same = dial(beats, 0, :khz16).audio == dial(beats, 1, :khz16).audio
  expect is_same
}
