// What lost samples should come out as, for claims to refer to. A stream has silence in their
// place, so its keystrokes and its beeps can't depend on which of its samples were lost.

part loss_lemmas

import ./analyzer { Verdict }
import ./beep
import ./filling { may_hold_key }
import ./rate { Rate }
import ./stream { Stream, beeps_of }

// For each sample of a stream, whether it was lost.
pub spec data Losses { marks: List<Bool> = [] }

pub spec fn Losses.plus(self, count: Int, is_lost: Bool) -> Losses {
  Losses { marks: @marks + range_list(0, count).map(_ => is_lost) }
}

pub spec fn Losses.has(self, position: Int) -> Bool {
  0 <= position < @marks.size and @marks[position]
}

// Says that a sample is in the first 60 ms of a loss.
pub spec fn Losses.is_filled(self, rate: Rate, position: Int) -> Bool {
  opaque
  @has(position) and any earlier in position - 60 * rate.hz / 1000..position { not @has(earlier) }
}

// Where the loss began that a lost sample is in.
pub spec fn Losses.start_of(self, position: Int) -> Int {
  claim result <= position and (result >= 0 or result == position)
  decreases position

  if @has(position - 1) { @start_of(position - 1) } else { position }
}

// The sample that the recording should have at a position, if there's no entry. Where it repeats
// one that was beeped, it's the beep's, since what came in there may be a press's tones. If the
// recording may hold a key just before the loss, nothing is repeated.
pub spec fn Losses.recorded(self, stream: Stream, position: Size) -> i16 {
  opaque

  decreases 3 * position + 2

  source = position - 20 * stream.rate.hz / 1000
  if @is_filled(stream.rate, position)
      and source >= 0
      and not stream.is_beeped(position)
      and not may_hold_key(@recorded_before(stream, @start_of(position)), stream.rate) {
    @recorded(stream, source)
  } else {
    stream.recorded(position)
  }
}

// The 20 ms of the recording that come before a position.
pub spec fn Losses.recorded_before(self, stream: Stream, end: Size) -> [i16] {
  decreases 3 * end + 1

  @recorded_between(stream, end - 20 * stream.rate.hz / 1000, end)
}

// There are zeros before a call's start.
spec fn Losses.recorded_between(self, stream: Stream, from: Int, to: Size) -> [i16] {
  claim result.size == max(0, to - from)
  claim every i, sample in result {
    sample == if from + i < 0 { 0 } else { @recorded(stream, from + i) }
  }

  decreases 3 * to

  if to <= max(from, 0) { return range_list(0, to - from).map(_ => i16(0)) }
  @recorded_between(stream, from, to - 1) + [@recorded(stream, to - 1)]
}

// The same, for a stream that has ended, where tones that were cut off are beeped too.
pub spec fn Losses.recorded_at_end(self, stream: Stream, position: Size) -> i16 {
  cut_off = stream.samples.size - stream.analysis().analyzer.cut_off_reach(stream.rate)
  if position >= cut_off { beep.sample(stream.rate, position) } else { @recorded(stream, position) }
}

// Says that every sample from this position on was lost, and that the one before it wasn't.
pub spec fn Losses.run_from(self, start: Int) -> Bool {
  (0 <= start <= @marks.size and not @has(start - 1))
    and every position in start..@marks.size { @marks[position] }
}
