// Plays a daemon that opens entries and reports losses during a call. Times are in milliseconds.

import /keytone { Remover }
import /src/entry { EntryResult, Number, Reason }
import /src/rate { Rate }
import /src/signals { Mix, tones_of }
import ./calls { Outcome, beep_sample, run }

// Returns a silent line on which each key is pressed for 100 ms, 300 ms after the one before.
pub fn typing(keys: Str, start: Int, length: Int, rate: Rate = :khz8) -> Mix {
  var line = Mix.new(length * rate.hz / 1000, rate.hz)
  for i, symbol in keys.char_list() { press(edit line, symbol, start + 300 * i) }
  line
}

pub fn press(edit line: Mix, symbol: Char, start: Int, length: Int = 100, db: F64 = -10.0) {
  line.add_tones(start * line.hz / 1000, (start + length) * line.hz / 1000, tones_of(symbol, db))
}

pub fn number_of(typed: [u8]) -> Number {
  var number = Number { count: typed.size }
  number.digits[..typed.size].copy_from(typed)
  number
}

pub data Daemon {
  remover: Remover,
  input: List<i16>,
  ms: Int,  // The samples in a millisecond.
  packet_size: Size,
  position: Size = 0,
  got: Outcome = Outcome {},
}

pub fn Daemon.new(line: Mix, packet_size: Size = 160) -> Daemon {
  rate = Rate.from_hz(line.hz) else panic("no such rate")
  Daemon { remover: Remover.new(rate), input: line.samples(), ms: line.hz / 1000, packet_size }
}

pub fn Daemon.push_to(edit self, position: Size) {
  @got.push(edit @remover, @input[@position..position], @packet_size)
  @position = position
}

pub fn Daemon.push_until(edit self, time: Int) { @push_to(time * @ms) }

// Pushes up to one position, and reports the samples from there up to another as lost.
pub fn Daemon.report_loss(edit self, from: Size, to: Size) {
  @push_to(from)
  @got.report_loss(edit @remover, to - from)
  @position = to
}

pub fn Daemon.open_at(edit self, time: Int, max_digits: Int, wait: Int = 5000) {
  @push_until(time)
  @remover.open_entry(max_digits, wait)
}

pub fn Daemon.cancel_at(edit self, time: Int) {
  @push_until(time)
  @got.cancel(edit @remover)
}

// Pushes the rest of the call, and flushes.
pub fn Daemon.finish(edit self) {
  @push_to(@input.size)
  @got.flush(edit @remover)
}

// Returns the result that a test expects.
pub fn Daemon.entry(self, reason: Reason, typed: Str, opened: Int, ended: Int) -> EntryResult {
  EntryResult { reason, number: number_of(typed), opened: opened * @ms, ended: ended * @ms }
}

// Expects zeros in these spans, and elsewhere the recording of the same call with no entry.
pub fn Daemon.expect_private(self, spans: [(Int, Int)]) {
  var expected = run(@input, Rate.from_hz(1000 * @ms) else panic("no such rate")).audio
  for (from, to) in spans { expected[from * @ms..to * @ms].fill(0) }

  @expect_audio(expected)
}

pub fn Daemon.expect_audio(self, expected: [i16]) {
  expect @got.audio.size == expected.size
  for i, sample in @got.audio { expect (i, sample) == (i, expected[i]) }
}

pub fn Daemon.expect_beep(self, from: Int, to: Int) {
  for i in from * @ms..to * @ms { expect (i, @got.audio[i]) == (i, beep_sample(i, 1000 * @ms)) }
}
