// Plays a daemon that opens entries and reports losses during a call.

import /keytone { Remover }
import /src/entry { EntryResult, Number, Reason }
import /src/rate { Rate }
import /src/signals { Mix, Span, samples_in, tones_of }
import ./calls { Outcome, beep_sample, run }

// Returns a silent line on which each key is pressed for 100 ms, 300 ms after the one before.
pub fn typing(keys: Str, start: Duration, length: Duration, rate: Rate = :khz8) -> Mix {
  var line = Mix.new(length, rate.hz)
  for i, symbol in keys.char_list() { press(edit line, symbol, start + 300ms * i) }
  line
}

pub fn press(
  edit line: Mix,
  symbol: Char,
  start: Duration,
  length: Duration = 100ms,
  db: F64 = -10.0,
) {
  line.add_tones(start, start + length, tones_of(symbol, db))
}

pub fn number_of(typed: [u8]) -> Number {
  var number = Number { count: typed.size }
  number.digits[..typed.size].copy_from(typed)
  number
}

pub data Daemon {
  remover: Remover,
  input: List<i16>,
  rate: Rate,
  packet_size: Size,
  position: Size = 0,
  got: Outcome = Outcome {},
}

pub fn Daemon.new(line: Mix, packet_size: Size = 160) -> Daemon {
  rate = Rate.from_hz(line.hz) else panic("no such rate")
  Daemon { remover: Remover.new(rate), input: line.samples(), rate, packet_size }
}

// Returns the position of the sample at a time.
pub fn Daemon.at(self, time: Duration) -> Int { samples_in(time, @rate.hz) }

pub fn Daemon.push_to(edit self, position: Size) {
  @got.push(edit @remover, @input[@position..position], @packet_size)
  @position = position
}

pub fn Daemon.push_until(edit self, time: Duration) { @push_to(@at(time)) }

pub fn Daemon.report_loss_to(edit self, position: Size) {
  @got.report_loss(edit @remover, position - @position)
  @position = position
}

// Pushes up to one time, and reports the samples from there up to another as lost.
pub fn Daemon.report_loss(edit self, from: Duration, to: Duration) {
  @push_until(from)
  @report_loss_to(@at(to))
}

pub fn Daemon.open_at(edit self, time: Duration, max_digits: Int, wait: Duration = 5000ms) {
  @push_until(time)
  @remover.open_entry(max_digits, wait.ms())
}

pub fn Daemon.cancel_at(edit self, time: Duration) {
  @push_until(time)
  @got.cancel(edit @remover)
}

// Pushes the rest of the call, and flushes.
pub fn Daemon.finish(edit self) {
  @push_to(@input.size)
  @got.flush(edit @remover)
}

// Returns the result that a test expects.
pub fn Daemon.entry(
  self,
  reason: Reason,
  typed: Str,
  opened: Duration,
  ended: Duration,
) -> EntryResult {
  EntryResult { reason, number: number_of(typed), opened: @at(opened), ended: @at(ended) }
}

// Expects zeros in these spans, and elsewhere the recording of the same call with no entry.
pub fn Daemon.expect_private(self, spans: [Span]) {
  var expected = run(@input, @rate).audio
  for (from, to) in spans { expected[@at(from)..@at(to)].fill(0) }

  @expect_audio(expected)
}

pub fn Daemon.expect_audio(self, expected: [i16]) {
  expect @got.audio.size == expected.size
  for i, sample in @got.audio { expect (i, sample) == (i, expected[i]) }
}

pub fn Daemon.expect_beep(self, from: Duration, to: Duration) {
  for i in @at(from)..@at(to) { expect (i, @got.audio[i]) == (i, beep_sample(i, @rate.hz)) }
}

pub fn Daemon.expect_unchanged(self, from: Duration, to: Duration) {
  for i in @at(from)..@at(to) { expect (i, @got.audio[i]) == (i, @input[i]) }
}

pub fn Daemon.expect_zeros(self, from: Duration, to: Duration) {
  for i in @at(from)..@at(to) { expect (i, @got.audio[i]) == (i, 0) }
}
