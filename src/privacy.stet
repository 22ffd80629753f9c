// Silences a call's private stretches, as their samples leave the delay line. Any sooner, a beep
// could be written over them.

import ./call { Account }

// A stretch lasts a second or more, so the samples of a shorter delay can only be in the last two.
// The latest starts at `from`, and ends at `to`, which is none until its entry has ended.
pub type Privacy { earlier_to: Int = 0, pub readonly from: Size = 0, to: Int? = 0 }

pub fn Privacy.new() -> Privacy { Privacy {} }

pub spec fn Privacy.covers(self, position: Int) -> Bool {
  position < @earlier_to
    or (@from <= position and (@to is none or @to is some(to) and position < to))
}

// Says that it covers just this account's private stretches, from a second before the latest.
pub spec fn Privacy.follows(self, account: Account) -> Bool {
  second = account.rate.hz
  (@earlier_to <= @from <= account.now and (@to is none) == (account.entry is not none))
    and (if @to is some(to) { to == @from == 0 or to >= @from + second } else { true })
    and every position: Int {
      if position >= max(0, @from - second) { @covers(position) == account.is_private(position) }
    }
}

// Starts a stretch, or joins the latest one if that hasn't run out.
pub fn Privacy.begin(edit self, position: Size) {
  if @to is some(to) and to < position {
    @earlier_to = to
    @from = position
  }

  @to = none
}

pub fn Privacy.end_at(edit self, position: Int) { @to = position }

// Zeroes the private samples of some output, whose first one has this position.
pub fn Privacy.silence(self, edit output: [i16], start: Size) {
  claim every i, sample in output {
    sample == if @covers(start + i) { 0 } else { (old output)[i] }
  }

  end = start + output.size
  (from, to) = (max(@from, start), min(@to else end, end))
  if start < @earlier_to { output[..min(@earlier_to, end) - start].fill(0) }
  if from < to { output[from - start..to - start].fill(0) }
}
