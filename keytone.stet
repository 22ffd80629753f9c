// Finds telephone keypad tones in live audio, hands over their digits, and beeps them out.

must only panic explicitly

import ./src/analyzer { Verdict }
import ./src/call { Account, Call, account_is_kept, asking_settles, call_grows, flush_goes_on }
import ./src/delay_line { DelayLine, stream_is_too_long }
import ./src/detector { Detector }
import ./src/entry { Entries, EntryResult, Refusal, a_press_passes_by, what_follows }
import ./src/keypad { Key }
import ./src/loss { Losses, filling_grows, run_goes_on, what_is_filled }
import ./src/rate { Rate, max_block_size }
import ./src/stream { Keystroke, Stream }
import ./src/window { window_blocks }

// One press of a key.
pub data Digit {
  symbol: Char,    // One of 0 to 9, *, # and A to D.
  position: Size,  // How many samples had come in when it was recognized.
}

// The buffer for a flush needs room for `needed` samples.
pub data BufferTooSmall { needed: Size }

// There was no open entry to cancel.
pub data NoOpenEntry {}

// Removes the tones from one direction of one call.
pub type Remover {
  line: DelayLine,
  detector: Detector,
  entries: Entries,
  losses: ProofOnly<Losses>,
  asked: ProofOnly<Account>,
}
  // Everything but the last 100 ms has come out.
  claim @line.released == max(0, @line.received - @line.rate.delay())
  claim @line.rate == @detector.stream.rate and @line.received == @detector.stream.samples.size
  claim every position in @line.released..@line.received {
    @line.at(position) == @losses.recorded(@detector.stream, position)
  }

  claim @losses.marks.size == @line.received and @losses.run_from(@line.lost_from)

  // The entries are as they should be after all of the stream's samples and keystrokes.
  claim @entries.follow(@account()) and @call().is_up_to_date()

  // Each press has gone to an entry or to the digit callback, and none to both.
  claim @account().shares_out_presses()

spec fn Remover.stream(self) -> Stream { @detector.stream }

spec fn Remover.call(self) -> Call {
  Call { stream: @detector.stream, losses: @losses, asked: @asked }
}

spec fn Remover.account(self) -> Account { @call().account() }

// Makes a remover for mono 16-bit linear audio at this rate.
export fn Remover.new(rate: Rate) -> Remover {
  claim result.call() == Call.new(rate)
  claim never panics
  claim never allocates

  Remover {
    line: DelayLine.new(rate),
    detector: Detector.new(rate),
    entries: Entries.new(rate),
    losses: proof_only(Losses {}),
    asked: proof_only(Account { rate }),
  }
}

// Opens an entry at the current position, which takes the presses from now on. It ends at `#`,
// once it has `max_digits` digits, or after `wait_ms` with no press. Those may be 1 to 32, and
// 1,000 to 60,000. The recording is silent from here until 1 s after the end. A refusal changes
// nothing.
export fn Remover.open_entry(edit self, max_digits: Int, wait_ms: Int) fails Refusal {
  spec opened = (old @account()).opened(max_digits, wait_ms)
  claim if not 1 <= max_digits <= 32 {
    fails :bad_digit_count
  } else if not 1000 <= wait_ms <= 60_000 {
    fails :bad_wait
  } else if (old @account()).entry is not none {
    fails :already_open
  } else {
    succeeds and @call() == (old @call()).asking(opened)
  }

  claim if fails { identical(self, old self) }
  claim never panics

  proof what_follows(@entries, @account())
  @entries.open(max_digits, wait_ms, @line.received)
  proof asking_settles(@call(), opened, @entries)
  @asked = proof_only(opened)
}

// Ends the open entry at the current position, and calls `on_result`, which gets no digits.
export fn Remover.cancel_entry(edit self, on_result: fn(EntryResult)) fails NoOpenEntry {
  spec canceled = (old @account()).ended(:canceled, [], old @line.received)
  claim fails == ((old @account()).entry is none)
  claim if fails { identical(self, old self) and deliver never called }
  claim if succeeds {
    @call() == (old @call()).asking(canceled) and deliver.calls.size == 1
  }

  claim before deliver(outcome) { canceled.has_gained(old @account(), outcome) }
  claim never panics

  outcome = @entries.abandon(:canceled, @line.received) else fail NoOpenEntry {}
  proof asking_settles(@call(), canceled, @entries)
  @asked = proof_only(canceled)
  deliver_if_ended(outcome, on_result)
}

// Returns how many digits the open entry holds, or none if no entry is open.
export fn Remover.entry_progress(self) -> Size? {
  claim result == @account().entry?.digits.size

  @entries.progress()
}

// Takes in any number of samples, overwrites them with the delayed output, and returns how many
// samples of output there are. That's all of them once the delay has filled. Until then it's fewer,
// and the rest of `audio` is zeroed, so that no tone is left there. Before it returns, it calls
// `on_digit` for each new press that no entry takes, and `on_result` if an entry ends.
export fn Remover.push(
  edit self,
  edit audio: [i16],
  on_digit: fn(Digit),
  on_result: fn(EntryResult),
) -> Size {
  claim @call() == (old @call()).plus(old audio, is_lost: false)
  claim @line.released == old @line.released + result

  // A sample is zero if it's private, or else the beep's if the stream has a beep there, and
  // otherwise it's the one that came in, or what src/loss.stet says if it was lost.
  claim every i in 0..result { audio[i] == @call().recorded(old @line.released + i) }
  claim every i in result..audio.size { audio[i] == 0 }

  // Each new keystroke that no entry takes is given once, in order, and so is each new result.
  spec first = old @account()
  spec whole = (old @call()).plus(old audio, is_lost: false)
  claim has_handed_over(first, whole.account())
  claim before announce(key, position) { is_next_digit(first, whole.account(), key, position) }
  claim before deliver(outcome) { is_next_result(first, whole.account(), outcome) }

  claim never panics except [stream_is_too_long]

  @take_in(edit audio, on_digit, on_result, is_lost: false)
}

// Takes the place of a push when samples were lost. The size of `output` says how many, and what it
// holds is ignored. The output, its size, the digits and the results come as from a push of that
// much silence, except that the recording fills the first 60 ms of the loss by repeating the 20 ms
// before it, unless those may hold a key. Reports with no sample pushed between them are one loss.
export fn Remover.report_loss(
  edit self,
  edit output: [i16],
  on_digit: fn(Digit),
  on_result: fn(EntryResult),
) -> Size {
  spec whole = (old @call()).plus_loss(old output.size)
  claim @call() == whole and @line.released == old @line.released + result
  claim every i in 0..result { output[i] == @call().recorded(old @line.released + i) }
  claim every i in result..output.size { output[i] == 0 }

  spec first = old @account()
  claim has_handed_over(first, whole.account())
  claim before announce(key, position) { is_next_digit(first, whole.account(), key, position) }
  claim before deliver(outcome) { is_next_result(first, whole.account(), outcome) }

  claim never panics except [stream_is_too_long]

  output.fill(0)
  @take_in(edit output, on_digit, on_result, is_lost: true)
}

// Does the work of a push, or of a report, whose lost samples are given as silence.
fn Remover.take_in(
  edit self,
  edit audio: [i16],
  on_digit: fn(Digit),
  on_result: fn(EntryResult),
  is_lost: Bool,
) -> Size {
  proved require not is_lost or every sample in audio { sample == 0 }

  spec whole = (old @call()).plus(old audio, is_lost)
  claim @call() == whole and @line.released == old @line.released + result
  claim every i in 0..result { audio[i] == @call().recorded(old @line.released + i) }
  claim every i in result..audio.size { audio[i] == 0 }

  spec first = old @account()
  claim has_handed_over(first, whole.account())
  claim before announce(key, position) { is_next_digit(first, whole.account(), key, position) }
  claim before deliver(outcome) { is_next_result(first, whole.account(), outcome) }

  var taken: Size = 0, written: Size = 0
  while taken < audio.size {
    // The output never overtakes the input, which is why they can share a buffer.
    invariant written <= taken <= audio.size
    invariant every i in taken..audio.size { audio[i] == (old audio)[i] }
    invariant @line.released == max(0, @line.received - @line.rate.delay())
    invariant @call() == (old @call()).plus((old audio)[..taken], is_lost)
    invariant @losses.run_from(@line.lost_from)

    // What has come out stays right, since no later beep or entry reaches that far back.
    invariant @line.released == old @line.released + written
    invariant every i in 0..written { audio[i] == @call().recorded(old @line.released + i) }
    invariant has_handed_over(first, @account())
    invariant @entries.follow(@account()) and @call().is_up_to_date()
    invariant every position in @line.released..@line.received {
      @line.at(position) == @losses.recorded(@detector.stream, position)
    }

    spec before = Call { stream: @detector.stream, losses: @losses, asked: @asked }
    end = min(audio.size, taken + @detector.room())
    spec start = @line.lost_from
    prove if @line.received < start + 60 * @line.rate.hz / 1000 {
      @line.before_loss() == @losses.recorded_before(@detector.stream, start)
    }

    proof what_is_filled(@losses, @line.rate, @line.lost_from, end - taken, is_lost)
    proof run_goes_on(@losses, @line.lost_from, end - taken, is_lost)
    @losses = proof_only(@losses.plus(end - taken, is_lost))
    if is_lost { @line.fill_in(end - taken) } else { @line.receive(audio[taken..end]) }
    verdict = @detector.listen(audio[taken..end])
    proof filling_grows(before.losses, before.stream, @losses, audio[taken..end], verdict, start)
    spec after = Call { stream: @detector.stream, losses: @losses, asked: @asked }
    proof call_grows(before, after, verdict.pressed, @entries)
    proof account_is_kept(after, whole)
    @line.beep_from(@line.received - verdict.reach)
    spec account = before.account()
    hand_over(edit @entries, verdict, @line.received, on_digit, on_result, proof_only(account))
    taken = end

    due = max(0, @line.held() - @line.rate.delay())
    release(edit @line, @entries, edit audio[written..written + due], proof_only(after.account()))
    written += due
  }

  audio[written..].fill(0)
  written
}

// Ends the stream. Writes the samples that are still held to `output`, returns how many they are,
// and leaves the remover as new. If the last samples complete a press, it's handed over as in a
// push. An entry that's still open then ends as hung up. If `output` is too small, it fails and
// changes nothing.
export fn Remover.flush(
  edit self,
  edit output: [i16],
  on_digit: fn(Digit),
  on_result: fn(EntryResult),
) -> Size fails BufferTooSmall {
  claim fails == (output.size < old @line.held())
  claim if fails { identical(self, old self) and output == old output }
  claim if fails { announce never called and deliver never called }
  claim if succeeds { old @line.released + result == old @line.received }
  claim if succeeds { @call() == Call.new(old @line.rate) }

  // The rest comes out as if a window of silence had followed it.
  claim if succeeds {
    every i in 0..result {
      output[i] == (old @call()).recorded_at_end(old @line.released + i)
    }
  }

  spec first = old @account()
  spec last = (old @call()).last_account()
  claim if succeeds { has_handed_over(first, last) and last.shares_out_presses() }
  claim before announce(key, position) { is_next_digit(first, last, key, position) }
  claim before deliver(outcome) { is_next_result(first, last, outcome) }

  claim never panics

  needed = @line.held()
  if output.size < needed { fail BufferTooSmall { needed } }

  // Silence carries the last samples through the detector's window.
  var padded = 0
  spec call = @call()
  for count in 0..window_blocks {
    invariant padded == (old @stream()).padding_size(count)
    invariant @detector.stream == (old @stream()).plus_silence(padded)
    invariant every position in @line.released..@line.received {
      @line.at(position) == @losses.recorded(@detector.stream, position)
    }

    spec account = call.account_after(@detector.stream)

    invariant first.presses.size <= @detector.stream.keystrokes().size
    invariant @entries.follow(account) and account.now == @line.received
    invariant has_handed_over(first, account)

    padding = silence[..@detector.room()]
    padded += padding.size
    spec before = @detector.stream
    prove padded <= call.stream.padding_size(window_blocks)
    verdict = @detector.listen(padding)
    prove @detector.stream == call.stream.plus_silence(padded)

    // None of the padding is lost, so there's no loss for it to continue, and any start will do.
    proof filling_grows(@losses, before, @losses, padding, verdict, start: 0)
    proof flush_goes_on(call, before, padded, verdict, @entries)
    @line.beep_from(@line.received + padded - verdict.reach)
    hand_over(edit @entries, verdict, @line.received, on_digit, on_result, proof_only(account))
  }

  // A press that the hang-up cut short gives no digit, but would still reveal its key.
  @line.beep_from(@line.received + padded - @detector.cut_off_reach())

  deliver_if_ended(@entries.abandon(:hung_up, @line.received), on_result)
  proof what_follows(@entries, last)

  release(edit @line, @entries, edit output[..needed], proof_only(last))
  self = Remover.new(@line.rate)
  needed
}

// Says that the callbacks have been called once for each digit and result that came between two
// accounts.
spec fn has_handed_over(first: Account, last: Account) -> Bool {
  first.passed.size + announce.calls.size == last.passed.size
    and first.results.size + deliver.calls.size == last.results.size
}

spec fn is_next_digit(first: Account, last: Account, key: Key, position: Int) -> Bool {
  last.passed.get(first.passed.size + announce.calls.size) == Keystroke { key, position }
}

spec fn is_next_result(first: Account, last: Account, outcome: EntryResult) -> Bool {
  last.results.get(first.results.size + deliver.calls.size) is some(past)
    and past.is_given_as(outcome)
}

const silence = [i16(0); max_block_size]

// Fills `output` with the oldest samples, or with zeros where they're private.
fn release(
  edit line: DelayLine,
  entries: Entries,
  edit output: [i16],
  account: ProofOnly<Account>,
) {
  require output.size <= line.held()
  proved require entries.follow(account) and account.now == line.received

  claim every i, sample in output {
    sample
      == if account.is_private(old line.released + i) { 0 } else { line.at(old line.released + i) }
  }

  claim line.released == old line.released + output.size
  claim line.received == old line.received and line.rate == old line.rate
  claim line.lost_from == old line.lost_from
  claim every position: Size { line.at(position) == (old line).at(position) }

  start = line.released
  line.release(edit output)
  entries.privacy.silence(edit output, start)
}

// Brings the entries up to a position, and gives a press that was recognized there to the open one,
// or else to the digit callback.
fn hand_over(
  edit entries: Entries,
  verdict: Verdict,
  position: Size,
  on_digit: fn(Digit),
  on_result: fn(EntryResult),
  account: ProofOnly<Account>,
) {
  proved require entries.follow(account) and account.now <= position

  spec next = account.listened(verdict.pressed, position)
  claim entries.follow(next) and has_handed_over(account, next)
  claim before announce(key, at) { is_next_digit(account, next, key, at) }
  claim before deliver(outcome) { is_next_result(account, next, outcome) }

  if verdict.pressed is some(key) {
    // A wait may have run out since the last block. One that runs out just here takes the press.
    deliver_if_ended(entries.wait_until(position - 1), on_result)
    spec waited = account.waited(position - 1)
    proof what_follows(entries, waited)
    if entries.is_open() {
      deliver_if_ended(entries.press(key, position), on_result)
    } else {
      proof a_press_passes_by(entries, waited, Keystroke { key, position })
      announce(key, position, on_digit)
    }
  }

  deliver_if_ended(entries.wait_until(position), on_result)
}

fn deliver_if_ended(outcome: EntryResult?, on_result: fn(EntryResult)) {
  if outcome is some(ended) { deliver(ended, on_result) }
}

// A claim can't name a callback, so each has a function that does nothing but call it. The claims
// count these functions' calls, and proved.stet shows that the callbacks get just as many.
fn deliver(outcome: EntryResult, on_result: fn(EntryResult)) { on_result(outcome) }

fn announce(key: Key, position: Size, on_digit: fn(Digit)) {
  on_digit(Digit { symbol: key.symbol(), position })
}
