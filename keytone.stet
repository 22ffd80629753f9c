// Finds telephone keypad tones in live audio, hands over their digits, and beeps them out.

must only panic explicitly

import ./src/delay_line { DelayLine, stream_is_too_long }
import ./src/detector { Detector }
import ./src/entry { Entries, EntryResult, Refusal }
import ./src/keypad { Key }
import ./src/rate { Rate, max_block_size }
import ./src/stream { Keystroke, Stream, keystrokes_are_kept, recording_grows }
import ./src/window { window_blocks }

// One press of a key.
pub data Digit {
  symbol: Char,    // One of 0 to 9, *, # and A to D.
  position: Size,  // How many samples had come in when it was recognized.
}

// The buffer for a flush needs room for `needed` samples.
pub data BufferTooSmall { needed: Size }

// There was no open entry to cancel.
pub data NoOpenEntry {}

// Removes the tones from one direction of one call.
pub type Remover { line: DelayLine, detector: Detector, entries: Entries }
  // Everything but the last 100 ms has come out.
  claim @line.released == max(0, @line.received - @line.rate.delay())
  claim @line.rate == @detector.stream.rate and @line.received == @detector.stream.samples.size
  claim every position in @line.released..@line.received {
    @line.at(position) == @detector.stream.recorded(position)
  }

spec fn Remover.stream(self) -> Stream { @detector.stream }

// Makes a remover for mono 16-bit linear audio at this rate.
export fn Remover.new(rate: Rate) -> Remover {
  claim result.stream() == Stream { rate, samples: [] }
  claim never panics
  claim never allocates

  Remover { line: DelayLine.new(rate), detector: Detector.new(rate), entries: Entries.new(rate) }
}

// Opens an entry at the current position, which takes the presses from now on. It ends at `#`,
// once it has `max_digits` digits, or after `wait_ms` with no press. Those may be 1 to 32, and
// 1,000 to 60,000. The recording is silent from here until 1 s after the end. A refusal changes
// nothing.
export fn Remover.open_entry(edit self, max_digits: Int, wait_ms: Int) fails Refusal {
  @entries.open(max_digits, wait_ms, @line.received)
}

// Ends the open entry at the current position, and calls `on_result`, which gets no digits.
export fn Remover.cancel_entry(edit self, on_result: fn(EntryResult)) fails NoOpenEntry {
  outcome = @entries.abandon(:canceled, @line.received) else fail NoOpenEntry {}
  report(outcome, on_result)
}

// Returns how many digits the open entry holds, or none if no entry is open.
export fn Remover.entry_progress(self) -> Size? { @entries.progress() }

// Takes in any number of samples, overwrites them with the delayed output, and returns how many
// samples of output there are. That's all of them once the delay has filled. Until then it's fewer,
// and the rest of `audio` is zeroed, so that no tone is left there. Before it returns, it calls
// `on_digit` for each new press that no entry takes, and `on_result` if an entry ends.
export fn Remover.push(
  edit self,
  edit audio: [i16],
  on_digit: fn(Digit),
  on_result: fn(EntryResult),
) -> Size {
  claim @stream() == (old @stream()).plus(old audio)
  claim @line.released == old @line.released + result

  // A sample is the beep's if the stream has a beep there, and otherwise it's the one that came in.
  claim every i in 0..result { audio[i] == @stream().recorded(old @line.released + i) }
  claim every i in result..audio.size { audio[i] == 0 }

  // Each of the stream's new keystrokes is given once, in order.
  spec given = (old @stream()).keystrokes().size
  spec whole = (old @stream()).plus(old audio)
  claim given + announce.calls.size == whole.keystrokes().size
  claim before announce(key, position) {
    whole.keystrokes().get(given + announce.calls.size) == Keystroke { key, position }
  }

  claim never panics except [stream_is_too_long]

  var taken: Size = 0, written: Size = 0
  while taken < audio.size {
    // The output never overtakes the input, which is why they can share a buffer.
    invariant written <= taken <= audio.size
    invariant every i in taken..audio.size { audio[i] == (old audio)[i] }
    invariant @line.released == old @line.released + written
    invariant @stream() == (old @stream()).plus((old audio)[..taken])
    invariant every i in 0..written { audio[i] == @stream().recorded(old @line.released + i) }
    invariant given + announce.calls.size == @stream().keystrokes().size
    invariant every position in @line.released..@line.received {
      @line.at(position) == @detector.stream.recorded(position)
    }

    end = min(audio.size, taken + @detector.room())
    @line.receive(audio[taken..end])
    spec before = @detector.stream
    verdict = @detector.listen(audio[taken..end])
    proof recording_grows(before, audio[taken..end], verdict)
    proof keystrokes_are_kept(@detector.stream, whole)
    @line.beep_from(@line.received - verdict.reach)
    if verdict.pressed is some(key) {
      hand_over(edit @entries, key, @line.received, on_digit, on_result)
    }

    report(@entries.wait_until(@line.received), on_result)

    taken = end

    due = max(0, @line.held() - @line.rate.delay())
    release(edit @line, @entries, edit audio[written..written + due])
    written += due
  }

  audio[written..].fill(0)
  written
}

// Ends the stream. Writes the samples that are still held to `output`, returns how many they are,
// and leaves the remover as new. If the last samples complete a press, it's handed over as in a
// push. An entry that's still open then ends as hung up. If `output` is too small, it fails and
// changes nothing.
export fn Remover.flush(
  edit self,
  edit output: [i16],
  on_digit: fn(Digit),
  on_result: fn(EntryResult),
) -> Size fails BufferTooSmall {
  claim fails == (output.size < old @line.held())
  claim if fails { identical(self, old self) and output == old output }
  claim if fails { announce never called }
  claim if succeeds { old @line.released + result == old @line.received }
  claim if succeeds { @stream() == Stream { rate: old @line.rate, samples: [] } }

  // The rest comes out as if a window of silence had followed it.
  spec ended = (old @stream()).with_silence()
  claim if succeeds {
    every i in 0..result { output[i] == ended.recorded_at_end(old @line.released + i) }
  }

  spec given = (old @stream()).keystrokes().size
  claim if succeeds { given + announce.calls.size == ended.keystrokes().size }
  claim before announce(key, position) {
    ended.keystrokes().get(given + announce.calls.size)?.key == key
      and position == old @line.received
  }

  claim never panics

  needed = @line.held()
  if output.size < needed { fail BufferTooSmall { needed } }

  // Silence carries the last samples through the detector's window.
  var padded = 0
  for count in 0..window_blocks {
    invariant padded == (old @stream()).padding_size(count)
    invariant @detector.stream == (old @stream()).plus_silence(padded)
    invariant every position in @line.released..@line.received {
      @line.at(position) == @detector.stream.recorded(position)
    }

    invariant given + announce.calls.size == @detector.stream.keystrokes().size

    padding = silence[..@detector.room()]
    padded += padding.size
    spec before = @detector.stream
    verdict = @detector.listen(padding)
    proof recording_grows(before, padding, verdict)
    proof keystrokes_are_kept(@detector.stream, ended)
    @line.beep_from(@line.received + padded - verdict.reach)
    if verdict.pressed is some(key) {
      hand_over(edit @entries, key, @line.received, on_digit, on_result)
    }
  }

  // A press that the hang-up cut short gives no digit, but would still reveal its key.
  @line.beep_from(@line.received + padded - @detector.cut_off_reach())

  report(@entries.abandon(:hung_up, @line.received), on_result)

  release(edit @line, @entries, edit output[..needed])
  self = Remover.new(@line.rate)
  needed
}

const silence = [i16(0); max_block_size]

// Fills `output` with the oldest samples, or with zeros where they're private.
fn release(edit line: DelayLine, entries: Entries, edit output: [i16]) {
  require output.size <= line.held()

  start = line.released
  line.release(edit output)
  entries.privacy.silence(edit output, start)
}

// Gives a press to the open entry, or else to the digit callback.
fn hand_over(
  edit entries: Entries,
  key: Key,
  position: Size,
  on_digit: fn(Digit),
  on_result: fn(EntryResult),
) {
  // A wait may have run out since the last block. One that runs out just here still takes the
  // press.
  report(entries.wait_until(position - 1), on_result)
  if entries.is_open() {
    report(entries.press(key, position), on_result)
  } else {
    announce(key, position, on_digit)
  }
}

fn report(outcome: EntryResult?, on_result: fn(EntryResult)) {
  if outcome is some(ended) { deliver(ended, on_result) }
}

fn deliver(outcome: EntryResult, on_result: fn(EntryResult)) { on_result(outcome) }

fn announce(key: Key, position: Size, on_digit: fn(Digit)) {
  on_digit(Digit { symbol: key.symbol(), position })
}
