// How a call's account changes as audio is added.

part of call

// Says that all that was handed over by this account is handed over by a later one too.
pub spec fn Account.leads_to(self, later: Account) -> Bool {
  @passed.is_prefix_of(later.passed) and @results.is_prefix_of(later.results)
}

// Goes on to the end of some audio, whose last sample may complete a press.
pub spec fn Account.listened(self, pressed: Key?, end: Int) -> Account {
  opaque
  heard = if pressed is some(key) { @heard(Keystroke { key, position: end }) } else { self }
  heard.waited(end)
}

proof fn waits_add_up(account: Account, first: Int, second: Int) {
  require first <= second

  claim account.waited(first).waited(second) == account.waited(second)
}

proof fn account_grows(before: Call, after: Call, pressed: Key?) {
  spec end = after.stream.samples.size
  spec earlier = before.stream.keystrokes()

  require after.asked == before.asked and before.stream.samples.size < end
  require before.asked.presses.size <= earlier.size
  require after.stream.keystrokes()
    == if pressed is some(key) { earlier + [Keystroke { key, position: end }] } else { earlier }

  claim after.account() == before.account().listened(pressed, end)

  spec heard = before.asked.hearing(earlier, none)
  waits_add_up(heard, before.stream.samples.size, end - 1)
}

proof fn hearing_grows(account: Account, earlier: [Keystroke], last: Keystroke, end: Int?) {
  require account.presses.size <= earlier.size

  spec press = Keystroke { key: last.key, position: end else last.position }
  claim account.hearing(earlier + [last], end) == account.hearing(earlier, end).heard(press)
}

// Later audio only adds to what a call has handed over.
pub proof fn account_is_kept(start: Call, whole: Call) {
  spec size = start.stream.samples.size

  require start.asked == whole.asked and start.asked.presses.size <= start.stream.keystrokes().size
  require start.stream.rate == whole.stream.rate and size <= whole.stream.samples.size
  require start.stream.samples == whole.stream.samples[..size]

  claim start.account().leads_to(whole.account())

  decreases whole.stream.samples.size

  if size < whole.stream.samples.size {
    spec shorter = Call { ..whole, stream: whole.stream.without_last(1) }
    account_is_kept(start, shorter)
    keystrokes_are_kept(start.stream, shorter.stream)
    last_sample_adds_a_keystroke(whole.stream)
    spec pressed = whole.stream.keystrokes().get(shorter.stream.keystrokes().size)?.key
    account_grows(shorter, whole, pressed)
    listening_only_adds(shorter.account(), pressed, whole.stream.samples.size)
  }
}

proof fn listening_only_adds(account: Account, pressed: Key?, end: Int) {
  claim account.leads_to(account.listened(pressed, end))
}

// So do later keystrokes.
proof fn hearing_is_kept(account: Account, start: [Keystroke], whole: [Keystroke], end: Int) {
  require account.presses.size <= start.size <= whole.size and start == whole[..start.size]

  claim account.hearing(start, end).leads_to(account.hearing(whole, end))
  decreases whole.size

  if start.size < whole.size {
    spec shorter = whole[..whole.size - 1]
    hearing_is_kept(account, start, shorter, end)
  }
}

// What a push needs to know of each piece of its audio.
pub proof fn call_grows(before: Call, after: Call, pressed: Key?, entries: Entries) {
  spec end = after.stream.samples.size
  spec earlier = before.stream.keystrokes()

  require before.is_up_to_date() and entries.follow(before.account())
  require after.asked == before.asked and before.stream.samples.size < end
  require after.stream.keystrokes()
    == if pressed is some(key) { earlier + [Keystroke { key, position: end }] } else { earlier }

  claim after.account() == before.account().listened(pressed, end) and after.is_up_to_date()
  claim every position: Int {
    if position < before.stream.samples.size {
      after.account().is_private(position) == before.account().is_private(position)
    }
  }

  account_grows(before, after, pressed)
  the_past_is_kept(before.account(), pressed, end)
}

proof fn the_past_is_kept(account: Account, pressed: Key?, end: Int) {
  require account.now < end
    and (account.entry is none
      or account.entry is some(open) and account.now < open.deadline and open.wait > 0)

  spec next = account.listened(pressed, end)
  claim next.now == end
  claim next.presses
    == if pressed is some(key) {
      account.presses + [Keystroke { key, position: end }]
    } else {
      account.presses
    }

  claim every position: Int {
    if position < account.now { next.is_private(position) == account.is_private(position) }
  }
}

// An opening or a canceling takes effect at once.
pub proof fn asking_settles(call: Call, asked: Account, entries: Entries) {
  require call.is_up_to_date() and entries.follow(asked)
  require asked.now == call.account().now and asked.presses == call.account().presses

  claim call.asking(asked).account() == asked and call.asking(asked).is_up_to_date()
}

// What a flush needs to know of each block of its silence.
pub proof fn flush_goes_on(
  call: Call,
  before: Stream,
  padded: Int,
  verdict: Verdict,
  entries: Entries,
) {
  spec end = call.stream.samples.size
  spec after = call.stream.plus_silence(padded)
  spec earlier = before.keystrokes()
  spec account = call.account_after(before)
  spec next = call.account_after(after)

  require entries.follow(account) and account.now == end
  require call.account().presses.size <= earlier.size
  require 0 <= padded <= call.stream.padding_size(window_blocks)
  require after.keystrokes() == earlier + keystrokes_of(verdict, after.samples.size)

  claim next == account.listened(verdict.pressed, end) and next.now == end
  claim next.leads_to(call.last_account())

  what_follows(entries, account)
  keystrokes_are_kept(after, call.stream.with_silence())
  hearing_is_kept(call.account(), after.keystrokes(), call.stream.with_silence().keystrokes(), end)
  if verdict.pressed is some(key) {
    hearing_grows(call.account(), earlier, Keystroke { key, position: after.samples.size }, end)
  }
}
