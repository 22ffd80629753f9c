// Laws of whole streams. Pushes, reports and flushes are proved to give just what src/stream.stet,
// src/loss.stet and src/call.stet define, so these hold of what a caller gets, apart from what a
// loss fills and what an entry silences or takes. Nothing calls them.

import ./keytone { Digit, Remover }
import ./src/beep
import ./src/call { Account, Call }
import ./src/entry { EntryResult }
import ./src/filling { may_hold_key }
import ./src/loss { Losses }
import ./src/stream { Keystroke, Stream, keystrokes_are_kept }

// Says that a position is in some brief tones that were found, with their margins, or at most this
// many blocks before them.
spec fn is_by_brief_tones(stream: Stream, position: Int, lead: Int) -> Bool {
  decreases stream.samples.size

  (end, block_size) = (stream.samples.size, stream.rate.block_size())
  if end == 0 { return false }

  reach = if end % block_size == 0 { stream.analysis().analyzer.brief_reach() } else { 0 }
  (reach > 0 and end - (reach + lead) * block_size <= position < end)
    or is_by_brief_tones(stream.earlier(), position, lead)
}

// A stream that has given no digit is recorded as it came in, apart from its brief tones. Their
// beep may start 20 ms early, to join the last one.
pub proof fn no_beep_without_a_digit_or_brief_tones(stream: Stream, position: Size) {
  require stream.keystrokes().size == 0

  claim stream.analysis().analyzer.tracker.is_idle()
  claim if stream.is_beeped(position) { is_by_brief_tones(stream, position, 4) }
  claim if position < stream.samples.size and not is_by_brief_tones(stream, position, 4) {
    stream.recorded(position) == stream.samples[position]
  }

  decreases stream.samples.size

  if stream.samples.size > 0 {
    no_beep_without_a_digit_or_brief_tones(stream.earlier(), position)
  }
}

// All of the brief tones that were found are beeped, whatever presses come before or after them.
pub proof fn no_brief_tones_without_a_beep(stream: Stream, position: Size) {
  claim if is_by_brief_tones(stream, position, 0) { stream.is_beeped(position) }

  decreases stream.samples.size

  if stream.samples.size > 0 { no_brief_tones_without_a_beep(stream.earlier(), position) }
}

// Each digit has a beep, of at least the 5 ms before it was recognized.
pub proof fn no_digit_without_a_beep(stream: Stream) {
  claim every keystroke in stream.keystrokes() {
    any beep in stream.analysis().beeps {
      beep.to == keystroke.position and beep.to - beep.from >= stream.rate.hz / 200
    }
  }

  decreases stream.samples.size

  if stream.samples.size > 0 { no_digit_without_a_beep(stream.earlier()) }
}

// A key is never given twice running within 30 ms, whatever the audio holds.
pub proof fn no_digit_is_doubled(stream: Stream) {
  spec keystrokes = stream.keystrokes()
  claim every i in 1..keystrokes.size {
    if keystrokes[i].key == keystrokes[i - 1].key {
      keystrokes[i].position - keystrokes[i - 1].position > 30 * stream.rate.hz / 1000
    }
  }

  // That's because the latest key is still held five blocks later, and its pitch isn't checked
  // until 102 blocks after its press.
  spec block_size = stream.rate.block_size()
  spec tracker = stream.analysis().analyzer.tracker
  claim if keystrokes.last() is some(latest) {
    age = (stream.samples.size - latest.position) / block_size
    latest.position % block_size == 0
      and 0 <= latest.position <= stream.samples.size
      and (age > 5 or (tracker.has_heard(latest.key, age) and tracker.is_trusted_for(102 - age)))
  }

  decreases stream.samples.size

  if stream.samples.size > 0 { no_digit_is_doubled(stream.earlier()) }
}

// With no entry, nothing of a call is silenced, and each press goes to the digit callback.
pub proof fn no_entry_changes_nothing(stream: Stream, losses: Losses, position: Size) {
  spec call = Call { stream, losses, asked: Account { rate: stream.rate } }
  spec ended = stream.with_silence()
  spec last = call.last_account()

  claim call.recorded(position) == losses.recorded(stream, position)
  claim call.recorded_at_end(position) == losses.recorded_at_end(ended, position)
  claim call.account().passed == stream.keystrokes() and last.results.size == 0
  claim last.passed.size == ended.keystrokes().size
  claim every i in stream.keystrokes().size..last.passed.size {
    last.passed[i] == Keystroke { key: ended.keystrokes()[i].key, position: stream.samples.size }
  }

  every_press_passes(call.asked, stream.keystrokes(), none)
  keystrokes_are_kept(stream, ended)
  every_press_passes(call.account(), ended.keystrokes(), stream.samples.size)
}

proof fn every_press_passes(account: Account, keystrokes: [Keystroke], end: Int?) {
  require account.entry is none and account.passed == account.presses
  require account.presses.size <= keystrokes.size

  spec next = account.hearing(keystrokes, end)
  claim next.entry is none and next.results == account.results
  claim next.passed == next.presses and next.passed.size == keystrokes.size
  claim every i in account.presses.size..keystrokes.size {
    next.passed[i]
      == Keystroke { key: keystrokes[i].key, position: end else keystrokes[i].position }
  }

  decreases keystrokes.size

  if account.presses.size < keystrokes.size {
    every_press_passes(account, keystrokes[..keystrokes.size - 1], end)
  }
}

// A report gives the stream that a push of silence would.
pub proof fn a_loss_is_heard_as_silence(call: Call, silence: [i16]) {
  require every sample in silence { sample == 0 }

  spec pushed = call.plus(silence, is_lost: false)
  claim call.plus_loss(silence.size)
    == Call { ..pushed, losses: call.losses.plus(silence.size, true) }
}

// Which samples were lost changes no digit, no result and no sample that wasn't.
pub proof fn only_lost_samples_change(call: Call, position: Size) {
  spec silent = Call { ..call, losses: Losses {}.plus(call.losses.marks.size, false) }

  claim call.account() == silent.account() and call.last_account() == silent.last_account()
  claim if not call.losses.has(position) {
    call.recorded(position) == silent.recorded(position)
      and call.recorded_at_end(position) == silent.recorded_at_end(position)
      and call.losses.recorded(call.stream, position) == call.stream.recorded(position)
  }
}

// How a loss is cut into reports changes nothing, and nor does an empty report or an empty push.
pub proof fn reports_add_up(call: Call, first: Size, second: Size) {
  claim call.plus_loss(first).plus_loss(second) == call.plus_loss(first + second)
  claim call.plus_loss(0) == call and call.plus([], is_lost: false) == call
}

// Filling never brings back what a beep hides. Two streams that differ only under their beeps, as
// when other keys were pressed, are recorded the same whichever samples were lost.
pub proof fn no_loss_reveals_a_key(one: Stream, other: Stream, losses: Losses, position: Size) {
  require one.rate == other.rate
  require every earlier in 0..=position {
    one.is_beeped(earlier) == other.is_beeped(earlier)
      and (one.is_beeped(earlier) or one.samples.get(earlier) == other.samples.get(earlier))
  }

  claim losses.recorded(one, position) == losses.recorded(other, position)
  decreases position

  prove every earlier in 0..position {
    losses.recorded(one, earlier) == losses.recorded(other, earlier)
  } by {
    no_loss_reveals_a_key(one, other, losses, earlier)
  }
}

// If the 20 ms of recording before a loss may hold a key, none of that is repeated, however long
// the loss is.
pub proof fn no_loss_repeats_a_possible_key(
  stream: Stream,
  losses: Losses,
  start: Size,
  position: Size,
) {
  require start <= position and not losses.has(start - 1)
  require every lost in start..=position { losses.has(lost) and stream.samples.get(lost) == 0 }
  require may_hold_key(losses.recorded_before(stream, start), stream.rate)

  claim losses.start_of(position) == start
  claim losses.recorded(stream, position)
    == if stream.is_beeped(position) { beep.sample(stream.rate, position) } else { 0 }

  decreases position

  if position > start {
    no_loss_repeats_a_possible_key(stream, losses, start, position - 1)
  }
}

// Filling never puts a hole in a beep.
pub proof fn no_loss_breaks_a_beep(stream: Stream, losses: Losses, position: Size) {
  claim if stream.is_beeped(position) {
    losses.recorded(stream, position) == beep.sample(stream.rate, position)
  }
}

// The claims on a push, a report, a flush and a cancel count calls of `announce` and `deliver`, as
// they can't name their callbacks. These show that the callbacks are called just as often. Each
// takes one callback, since a proof of both together runs into the prover's limit.
pub fn push_with_callback(edit remover: Remover, edit audio: [i16]) {
  claim callback.calls.size == keytone.announce.calls.size

  _ = remover.push(edit audio, digit => callback(digit), _ => {})
}

pub fn push_with_result_callback(edit remover: Remover, edit audio: [i16]) {
  claim result_callback.calls.size == keytone.deliver.calls.size

  _ = remover.push(edit audio, _ => {}, outcome => result_callback(outcome))
}

pub fn report_with_callback(edit remover: Remover, edit output: [i16]) {
  claim callback.calls.size == keytone.announce.calls.size

  _ = remover.report_loss(edit output, digit => callback(digit), _ => {})
}

pub fn report_with_result_callback(edit remover: Remover, edit output: [i16]) {
  claim result_callback.calls.size == keytone.deliver.calls.size

  _ = remover.report_loss(edit output, _ => {}, outcome => result_callback(outcome))
}

pub fn flush_with_callback(edit remover: Remover, edit output: [i16]) {
  claim if succeeds { callback.calls.size == keytone.announce.calls.size }

  _ = remover.flush(edit output, digit => callback(digit), _ => {})
}

pub fn flush_with_result_callback(edit remover: Remover, edit output: [i16]) {
  claim if succeeds { result_callback.calls.size == keytone.deliver.calls.size }

  _ = remover.flush(edit output, _ => {}, outcome => result_callback(outcome))
}

pub fn cancel_with_result_callback(edit remover: Remover) {
  claim result_callback.calls.size == keytone.deliver.calls.size

  remover.cancel_entry(outcome => result_callback(outcome))
}

fn callback(_digit: Digit) {}
fn result_callback(_outcome: EntryResult) {}
