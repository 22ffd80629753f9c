// Collects the number that the daemon has asked for.

import ./call { Account }
import ./keypad { Key }
import ./privacy { Privacy }
import ./rate { Rate }
import ./stream { Keystroke }

// The most digits that an entry can take.
export const max_entry_digits = 32

// Why an entry ended.
pub type Reason = full | hash | timed_out | canceled | hung_up

// Why an entry wasn't opened.
pub type Refusal = bad_digit_count | bad_wait | already_open

// The first `count` bytes are ASCII digits, in the order they were typed, and the rest are zero.
pub data Number { digits: [u8; max_entry_digits] = [0; max_entry_digits], count: Size = 0 }
  where count <= max_entry_digits

pub spec fn Number.holds(self, typed: [u8]) -> Bool {
  @digits[..@count] == typed and every i in @count..max_entry_digits { @digits[i] == 0 }
}

// What an entry collected. Its positions say how many samples had come in.
pub data EntryResult { reason: Reason, number: Number, opened: Size, ended: Size }

type DigitCount = Int where 1 <= it <= max_entry_digits
type WaitMs = Int where 1000 <= it <= 60_000

// Its wait is in samples, and began at `waiting_since`.
type Entry { opened: Size, max_digits: DigitCount, wait: Size, waiting_since: Size }

// A call's entries, of which one at most is open. The number is kept apart from that one, so that
// ending it overwrites the digits.
pub type Entries {
  rate: Rate,
  entry: Entry? = none,
  number: Number = Number {},
  pub readonly privacy: Privacy,
}
  claim @number.count < (@entry?.max_digits else 1)

// Says that these are the entries of this account.
pub spec fn Entries.follow(self, account: Account) -> Bool {
  opaque
  is_same_entry = if @entry is some(entry) {
    account.entry is some(open)
      and (open.opened == entry.opened and open.max_digits == entry.max_digits)
      and (open.wait == entry.wait and open.deadline == entry.waiting_since + entry.wait)
      and (entry.wait > 0 and @number.holds(open.digits))
      and @privacy.from <= entry.opened <= account.now < open.deadline
  } else {
    account.entry is none and @number.holds([])
  }

  (is_same_entry and account.rate == @rate and account.shares_out_presses())
    and @privacy.follows(account)
    and every past in account.results { past.ended <= (account.entry?.opened else account.now) }
}

pub fn Entries.new(rate: Rate) -> Entries {
  claim result.follow(Account { rate })

  Entries { rate, privacy: Privacy.new() }
}

// Returns how many digits the open entry holds, or none if there isn't one.
pub fn Entries.progress(self) -> Size? {
  if @entry is none { none } else { @number.count }
}

pub fn Entries.is_open(self) -> Bool { @entry is not none }

pub fn Entries.open(edit self, max_digits: Int, wait_ms: Int, position: Size) fails Refusal {
  claim if fails { identical(self, old self) }
  claim every account: Account {
    if succeeds and (old self).follow(account) and position == account.now {
      @follow(account.opened(max_digits, wait_ms))
    }
  }

  limit = DigitCount.of(max_digits) else fail :bad_digit_count
  wait = WaitMs.of(wait_ms) else fail :bad_wait
  if @is_open() { fail :already_open }

  @privacy.begin(position)
  @entry = Entry {
    opened: position,
    max_digits: limit,
    wait: wait * @rate.hz / 1000,
    waiting_since: position,
  }
}

// Gives a press to the open entry, and returns its result if that ends it.
pub fn Entries.press(edit self, key: Key, position: Size) -> EntryResult? {
  claim every account: Account {
    next = account.pressed(Keystroke { key, position })
    if (old self).follow(account) and account.entry is not none and account.now <= position {
      @follow(next) and next.has_gained(account, result)
    }
  }

  entry = try @entry
  var number = @number
  match key.ascii() {
    '#' => return @end(:hash, number, position)
    '*' => number = Number {}
    '0'..='9' => {
      number.digits[number.count] = key.ascii()
      number.count += 1
    }
    else => {}
  }

  if number.count == entry.max_digits { return @end(:full, number, position) }
  @number = number
  @entry = Entry { ..entry, waiting_since: position }
  none
}

// Ends the open entry and returns its result, if its wait has run out by this position.
pub fn Entries.wait_until(edit self, position: Int) -> EntryResult? {
  require position <= 1 << 56  // So a deadline that it has passed is a Size.

  claim every account: Account {
    next = account.waited(position)
    if (old self).follow(account) { @follow(next) and next.has_gained(account, result) }
  }

  entry = try @entry
  deadline = entry.waiting_since + entry.wait
  if deadline <= position { @end(:timed_out, @number, deadline) } else { none }
}

// Ends the open entry, if there is one, with no digits.
pub fn Entries.abandon(edit self, reason: Reason, position: Size) -> EntryResult? {
  claim every account: Account {
    next = account.ended(reason, [], position)
    if (old self).follow(account) and position == account.now {
      @follow(next) and next.has_gained(account, result)
    }
  }

  claim if result is none { identical(self, old self) }

  @end(reason, Number {}, position)
}

fn Entries.end(edit self, reason: Reason, number: Number, position: Size) -> EntryResult? {
  entry = try @entry
  @entry = none
  @number = Number {}

  // A second more hides the rest of the last press, and its echo.
  @privacy.end_at(position + @rate.hz)
  EntryResult { reason, number, opened: entry.opened, ended: position }
}

// A press for the digit callback changes the account, and not the entries.
pub proof fn a_press_passes_by(entries: Entries, account: Account, press: Keystroke) {
  require entries.follow(account) and account.entry is none and account.now <= press.position

  claim entries.follow(account.pressed(press))
}

// What callers need of `follow`.
pub proof fn what_follows(entries: Entries, account: Account) {
  require entries.follow(account)

  claim entries.is_open() == (account.entry is not none)
  claim entries.progress() == account.entry?.digits.size
  claim account.shares_out_presses()
  claim if account.entry is some(open) { account.now < open.deadline and open.wait > 0 }

  // That's a second at the lowest rate, and more than a delay line holds at any.
  claim every position: Int {
    if position >= max(0, account.now - 8000) {
      entries.privacy.covers(position) == account.is_private(position)
    }
  }
}
