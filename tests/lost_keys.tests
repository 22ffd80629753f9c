// Losses that come just after a key's tones, where no beep covers those. Times are in milliseconds.

import /src/signals { Mix, symbols }
import ./calls { beep_sample, run }
import ./daemon { Daemon, press }
import ./speech { add_speech }

// Reports one loss in a call, and returns the recording.
fn recording_with_loss(line: Mix, from: Int, to: Int) -> List<i16> {
  var daemon = Daemon.new(line)
  daemon.lose(from * daemon.ms, to * daemon.ms)
  daemon.finish()
  daemon.got.audio
}

fn expect_no_tones(recording: [i16], from: Int, to: Int, hz: Int = 8000) {
  for i in from * hz / 1000..to * hz / 1000 {
    if recording[i] != 0 { expect (i, recording[i]) == (i, beep_sample(i, hz)) }
  }
}

test "a loss doesn't repeat the start of a press that's under or just after another sound" {
  (symbol, is_under) = (each(symbols.char_list()), each(true, false))
  var line = Mix.new(4800)
  if is_under {
    line.add_sine(0, 4800, 440.0, -18.0)
    press(edit line, symbol, 200, 100)
  } else {
    line.add_sine(0, 185 * 8, 440.0, -20.0)
    press(edit line, symbol, 185, 215)
  }

  (from, to) = if is_under { (220, 280) } else { (200, 240) }
  recording = recording_with_loss(line, from, to)
  expect_no_tones(recording, from, to)
  expect run(recording).typed() == ""
}

test "a loss doesn't repeat the start of a press that's under talk" {
  seed = each(0..32)
  var line = Mix.new(4800)
  add_speech(edit line, 0, 4800, -18.0, seed)
  press(edit line, symbols.char_list()[seed % 16], 200, 100)
  recording = recording_with_loss(line, 220, 300)
  expect_no_tones(recording, 220, 300)
  expect run(recording).typed() == ""
}
