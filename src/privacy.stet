// Silences a call's private stretches, as their samples leave the delay line. Any sooner, a beep
// could be written over them.

// A stretch lasts a second or more, so the samples of a shorter delay can only be in the last two.
// The latest starts at `from`, and ends at `to`, which is none until its entry has ended.
pub type Privacy { earlier_to: Int = 0, from: Size = 0, to: Int? = 0 }

pub fn Privacy.new() -> Privacy { Privacy {} }

// Starts a stretch, or joins the latest one if that hasn't run out.
pub fn Privacy.begin(edit self, position: Size) {
  if @to is some(to) and to < position {
    @earlier_to = to
    @from = position
  }

  @to = none
}

pub fn Privacy.end_at(edit self, position: Int) { @to = position }

// Zeroes the private samples of some output, whose first one has this position.
pub fn Privacy.silence(self, edit output: [i16], start: Size) {
  end = start + output.size
  (from, to) = (max(@from, start), min(@to else end, end))
  if start < @earlier_to { output[..min(@earlier_to, end) - start].fill(0) }
  if from < to { output[from - start..to - start].fill(0) }
}
