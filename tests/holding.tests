// A key that's held while other things sound on the line.

import /src/signals { Mix, tones_of }
import ./calls { expect_beeped, run_mix }

// Expects a press to give its digit once and have one unbroken beep, on a line with other sounds.
fn expect_one_press(press: Mix, line: Mix, symbol: Char) {
  outcome = run_mix(line)
  expect outcome.typed() == "{symbol}"
  expect_beeped(press, line.samples(), outcome.audio)
}

test "a key stays held and beeped through a second of a louder sound" {
  var press = Mix.new(11_200)
  press.add_tones(400, 10_400, tones_of('4', -25.0))
  var line = copy press
  line.add_sine(1200, 9200, 500.0, -8.0)
  expect_one_press(press, line, '4')
}
