// What a call's entries should give, for claims to refer to. It's defined by the samples and by
// what the daemon asked for where, so code that meets it can't depend on how they were cut into
// packets.

part call_lemmas

import ./analyzer { Verdict }
import ./entry { Entries, EntryResult, Reason, what_follows }
import ./keypad { Key }
import ./loss { Losses }
import ./rate { Rate }
import ./stream {
  Keystroke, Stream, keystrokes_are_kept, keystrokes_of, last_sample_adds_a_keystroke,
}
import ./window { window_blocks }

// Its wait is in samples, and runs out at the deadline.
pub spec data OpenEntry { opened: Int, max_digits: Int, wait: Int, deadline: Int, digits: List<u8> }

pub spec data EndedEntry { reason: Reason, digits: List<u8>, opened: Int, ended: Int }

// Says that the daemon is given just this: the digits, and zeros after them.
pub spec fn EndedEntry.is_given_as(self, given: EntryResult) -> Bool {
  (given.reason == @reason and given.opened == @opened and given.ended == @ended)
    and given.number.holds(@digits)
}

// What has become of a call's presses and entries, once `now` samples have come in.
pub spec data Account {
  rate: Rate,
  now: Int = 0,
  presses: List<Keystroke> = [],
  passed: List<Keystroke> = [],  // The presses for the digit callback.
  entry: OpenEntry? = none,
  results: List<EndedEntry> = [],
}

// A private stretch runs from an entry's opening until a second after its end.
pub spec fn Account.is_private(self, position: Int) -> Bool {
  opaque
  (@entry is some(entry) and entry.opened <= position)
    or any past in @results { past.opened <= position < past.ended + @rate.hz }
}

// Says that no press from inside an entry went to the digit callback, and that every press from
// outside one did. One at the very position of an opening or an end may be on either side.
pub spec fn Account.shares_out_presses(self) -> Bool {
  opaque
  (every press in @passed {
    press.position <= @now and not @is_in_entry(press.position, 1)
  })
    and every press in @presses {
      press.position <= @now and (@passed.has(press) or @is_in_entry(press.position, 0))
    }
}

spec fn Account.is_in_entry(self, position: Int, margin: Int) -> Bool {
  (@entry is some(entry) and entry.opened + margin <= position)
    or any past in @results { past.opened + margin <= position <= past.ended - margin }
}

// Says that an earlier account has gained just this result, or none.
pub spec fn Account.has_gained(self, earlier: Account, outcome: EntryResult?) -> Bool {
  given = outcome else return @results == earlier.results
  @results.size == earlier.results.size + 1 and @results[earlier.results.size].is_given_as(given)
}

pub spec fn Account.opened(self, max_digits: Int, wait_ms: Int) -> Account {
  wait = wait_ms * @rate.hz / 1000
  entry = OpenEntry { opened: @now, max_digits, wait, deadline: @now + wait, digits: [] }
  Account { ..self, entry }
}

// Ends the open entry, if there is one.
pub spec fn Account.ended(self, reason: Reason, digits: [u8], position: Int) -> Account {
  entry = @entry else return self
  past = EndedEntry { reason, digits, opened: entry.opened, ended: position }
  Account { ..self, entry: none, results: @results + [past] }
}

// Goes on to a position with no press.
pub spec fn Account.waited(self, position: Int) -> Account {
  later = Account { ..self, now: max(@now, position) }
  if @entry is some(entry) and entry.deadline <= position {
    later.ended(:timed_out, entry.digits, entry.deadline)
  } else {
    later
  }
}

// Gives a press to the open entry, or else to the digit callback.
pub spec fn Account.pressed(self, press: Keystroke) -> Account {
  later = Account { ..self, now: press.position, presses: @presses + [press] }
  entry = @entry else return Account { ..later, passed: @passed + [press] }

  symbol = press.key.ascii()
  digits: [u8] = if symbol == '*' {
    []
  } else if '0' <= symbol <= '9' {
    entry.digits + [symbol]
  } else {
    entry.digits
  }

  if symbol == '#' {
    later.ended(:hash, digits, press.position)
  } else if digits.size == entry.max_digits {
    later.ended(:full, digits, press.position)
  } else {
    Account { ..later, entry: OpenEntry { ..entry, digits, deadline: press.position + entry.wait } }
  }
}

// Goes on to a press. A wait that runs out at its very position is still in time for it.
pub spec fn Account.heard(self, press: Keystroke) -> Account {
  @waited(press.position - 1).pressed(press)
}

// Hears those of a stream's keystrokes that it hasn't yet. If the call has ended, they all count as
// recognized at its end.
pub spec fn Account.hearing(self, keystrokes: [Keystroke], end: Int?) -> Account {
  opaque

  decreases keystrokes.size

  if keystrokes.size <= @presses.size { return self }
  last = keystrokes[keystrokes.size - 1]
  press = Keystroke { key: last.key, position: end else last.position }
  @hearing(keystrokes[..keystrokes.size - 1], end).heard(press)
}

// A call's samples, which of them were lost, and its account as the daemon's latest opening or
// canceling left it.
pub spec data Call { stream: Stream, losses: Losses, asked: Account }

pub spec fn Call.new(rate: Rate) -> Call {
  Call { stream: Stream { rate, samples: [] }, losses: Losses {}, asked: Account { rate } }
}

pub spec fn Call.plus(self, audio: [i16], is_lost: Bool) -> Call {
  Call { stream: @stream.plus(audio), losses: @losses.plus(audio.size, is_lost), asked: @asked }
}

// The stream gets silence in place of lost samples.
pub spec fn Call.plus_loss(self, count: Int) -> Call {
  Call { stream: @stream.plus_silence(count), losses: @losses.plus(count, true), asked: @asked }
}

pub spec fn Call.asking(self, asked: Account) -> Call { Call { ..self, asked } }

pub spec fn Call.account(self) -> Account {
  opaque
  @asked.hearing(@stream.keystrokes(), none).waited(@stream.samples.size)
}

// Says that the account has all of the stream's samples and keystrokes.
pub spec fn Call.is_up_to_date(self) -> Bool {
  (@account().now == @stream.samples.size and @account().presses == @stream.keystrokes())
    and @asked.presses.size <= @stream.keystrokes().size
}

// The account partway through a flush, when silence has lengthened the call's stream to this one.
pub spec fn Call.account_after(self, padded: Stream) -> Account {
  @account().hearing(padded.keystrokes(), @stream.samples.size)
}

// The account once the call has been flushed.
pub spec fn Call.last_account(self) -> Account {
  @account_after(@stream.with_silence()).ended(:hung_up, [], @stream.samples.size)
}

// The sample that the recording should have at a position.
pub spec fn Call.recorded(self, position: Size) -> i16 {
  if @account().is_private(position) { 0 } else { @losses.recorded(@stream, position) }
}

// The same, for the samples that a flush gives.
pub spec fn Call.recorded_at_end(self, position: Size) -> i16 {
  if @last_account().is_private(position) {
    0
  } else {
    @losses.recorded_at_end(@stream.with_silence(), position)
  }
}
