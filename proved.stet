// Laws of whole streams. Pushes and flushes are proved to give just what src/stream.stet defines,
// so these hold of what a caller gets. Nothing calls them.

import ./keytone { Digit, Remover }
import ./src/stream { Stream }

// Says that a position is in some brief tones that were found, with their margins, or at most this
// many blocks before them.
spec fn is_by_brief_tones(stream: Stream, position: Int, lead: Int) -> Bool {
  decreases stream.samples.size

  (end, block_size) = (stream.samples.size, stream.rate.block_size())
  if end == 0 { return false }

  reach = if end % block_size == 0 { stream.analysis().analyzer.brief_reach() } else { 0 }
  (reach > 0 and end - (reach + lead) * block_size <= position < end)
    or is_by_brief_tones(stream.earlier(), position, lead)
}

// A stream that has given no digit is recorded as it came in, apart from its brief tones. Their
// beep may start 20 ms early, to join the last one.
pub proof fn no_beep_without_a_digit_or_brief_tones(stream: Stream, position: Size) {
  require stream.keystrokes().size == 0

  claim stream.analysis().analyzer.tracker.is_idle()
  claim if stream.is_beeped(position) { is_by_brief_tones(stream, position, 4) }
  claim if position < stream.samples.size and not is_by_brief_tones(stream, position, 4) {
    stream.recorded(position) == stream.samples[position]
  }

  decreases stream.samples.size

  if stream.samples.size > 0 {
    no_beep_without_a_digit_or_brief_tones(stream.earlier(), position)
  }
}

// All of the brief tones that were found are beeped, whatever presses come before or after them.
pub proof fn no_brief_tones_without_a_beep(stream: Stream, position: Size) {
  claim if is_by_brief_tones(stream, position, 0) { stream.is_beeped(position) }

  decreases stream.samples.size

  if stream.samples.size > 0 { no_brief_tones_without_a_beep(stream.earlier(), position) }
}

// Each digit has a beep, of at least the 5 ms before it was recognized.
pub proof fn no_digit_without_a_beep(stream: Stream) {
  claim every keystroke in stream.keystrokes() {
    any beep in stream.analysis().beeps {
      beep.to == keystroke.position and beep.to - beep.from >= stream.rate.hz / 200
    }
  }

  decreases stream.samples.size

  if stream.samples.size > 0 { no_digit_without_a_beep(stream.earlier()) }
}

// A key is never given twice running within 30 ms, whatever the audio holds.
pub proof fn no_digit_is_doubled(stream: Stream) {
  spec keystrokes = stream.keystrokes()
  claim every i in 1..keystrokes.size {
    if keystrokes[i].key == keystrokes[i - 1].key {
      keystrokes[i].position - keystrokes[i - 1].position > 30 * stream.rate.hz / 1000
    }
  }

  // That's because the latest key is still held five blocks later.
  spec block_size = stream.rate.block_size()
  claim if keystrokes.last() is some(latest) {
    age = (stream.samples.size - latest.position) / block_size
    latest.position % block_size == 0
      and 0 <= latest.position <= stream.samples.size
      and (age > 5 or stream.analysis().analyzer.tracker.has_heard(latest.key, age))
  }

  decreases stream.samples.size

  if stream.samples.size > 0 { no_digit_is_doubled(stream.earlier()) }
}

// The claims on a push and a flush count calls of `announce`, as they can't name their callback.
// These show that the callback is called just as often.
pub fn push_with_callback(edit remover: Remover, edit audio: [i16]) {
  claim callback.calls.size == keytone.announce.calls.size

  _ = remover.push(edit audio, digit => callback(digit), _ => {})
}

pub fn flush_with_callback(edit remover: Remover, edit output: [i16]) {
  claim if succeeds { callback.calls.size == keytone.announce.calls.size }

  _ = remover.flush(edit output, digit => callback(digit), _ => {})
}

fn callback(_digit: Digit) {}
