// Passes whole calls through the library, as a daemon would.

import math { tau }
import /keytone { Digit, Remover }
import /src/entry { EntryResult }
import /src/rate { Rate, max_delay }
import /src/signals { Mix, Span, Tones, samples_in, time_of }

pub type PacketSize = Int where 1 <= it <= 6000

pub data Outcome {
  audio: List<i16> = [],
  digits: List<Digit> = [],
  results: List<EntryResult> = [],
}

pub fn Outcome.typed(self) -> Text { @digits.map(digit => "{digit.symbol}").join("") }

pub fn run(input: [i16], rate: Rate = :khz8, packet_size: PacketSize = 160) -> Outcome {
  var remover = Remover.new(rate)
  run_on(edit remover, input, packet_size)
}

pub fn run_mix(mix: Mix) -> Outcome {
  run(mix.samples(), Rate.from_hz(mix.hz) else panic("no such rate"))
}

pub fn run_on(edit remover: Remover, input: [i16], packet_size: PacketSize = 160) -> Outcome {
  var outcome = Outcome {}
  outcome.push(edit remover, input, packet_size)
  outcome.flush(edit remover)
  outcome
}

pub fn Outcome.push(edit self, edit remover: Remover, input: [i16], packet_size: Size) {
  for chunk in input.chunks(packet_size) {
    var packet = copy chunk
    count = remover.push(edit packet, digit => @digits.push(digit), entry => @results.push(entry))
    @audio.extend(packet[..count])
  }
}

// The buffer isn't silent, as a daemon's would still hold an earlier packet.
pub fn Outcome.report_loss(edit self, edit remover: Remover, size: Size) {
  var room = List.filled(size, i16(12_345))
  count =
    remover.report_loss(edit room, digit => @digits.push(digit), entry => @results.push(entry))

  @audio.extend(room[..count])
  expect room[count..].all(sample => sample == 0)
}

pub fn Outcome.cancel(edit self, edit remover: Remover) {
  remover.cancel_entry(entry => @results.push(entry))
}

pub fn Outcome.flush(edit self, edit remover: Remover, room: Size = max_delay) {
  var rest = List.filled(room, i16(0))
  count = remover.flush(edit rest, digit => @digits.push(digit), entry => @results.push(entry))
  @audio.extend(rest[..count])
}

// Sounds the tones in each span, at each of several offsets from the blocks.
pub fn bursts(tones: Tones, spans: [Span], rate: Rate = :khz8) -> Mix {
  var mix = Mix.new(spans[spans.size - 1].1 + 100ms, rate.hz)
  offset = 50ms + time_of(each(0..5) * (mix.at(1ms) + 1), rate.hz)
  for (from, to) in spans { mix.add_tones(offset + from, offset + to, tones) }

  mix
}

// Returns the sample that a beep should have here: 400 Hz, in step with the start of the stream.
pub fn beep_sample(position: Int, hz: Int = 8000) -> i16 {
  wave = 4000.0 * (tau * F64(400 * position % hz) / F64(hz)).sin()
  i16(wave.round().to_int() else panic("a sine is finite"))
}

// Expects a call to give just these digits, and to be beeped in just these spans.
pub fn expect_removed(line: Mix, typed: Str, spans: [Span]) {
  outcome = run_mix(line)
  expect outcome.typed() == typed
  expect_beeps(spans, line.hz, line.samples(), outcome.audio)
}

// Expects an unbroken beep over each span, and the input itself beyond 15 ms from those. The spans
// have to be in order.
pub fn expect_beeps(spans: [Span], hz: Int, input: [i16], output: [i16]) {
  margin = samples_in(15ms, hz)
  expect output.size == input.size

  var checked = 0
  for span in spans {
    (from, to) = (samples_in(span.0, hz), samples_in(span.1, hz))
    for i in checked..from - margin { expect (i, output[i]) == (i, input[i]) }
    for i in from..to { expect (i, output[i]) == (i, beep_sample(i, hz)) }
    checked = to + margin
  }

  for i in checked..input.size { expect (i, output[i]) == (i, input[i]) }
}
