// Laws of whole streams. Pushes and flushes are proved to give just what src/stream.stet defines,
// so these hold of what a caller gets. Nothing calls them.

import ./src/stream { Stream }

// A stream that has given no digit is recorded as it came in.
pub proof fn no_beep_without_a_digit(stream: Stream) {
  require stream.keystrokes().size == 0

  claim stream.analysis().analyzer.is_idle() and stream.analysis().beeps.size == 0
  claim every position: Size {
    if position < stream.samples.size { stream.recorded(position) == stream.samples[position] }
  }

  decreases stream.samples.size

  if stream.samples.size > 0 { no_beep_without_a_digit(stream.earlier()) }
}
