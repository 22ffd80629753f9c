// How a stream's losses and their filling change as samples are added.

part of loss

pub proof fn run_goes_on(losses: Losses, start: Int, count: Int, is_lost: Bool) {
  require losses.run_from(start) and count > 0

  claim losses.plus(count, is_lost)
    .run_from(if is_lost { start } else { losses.marks.size + count })
}

proof fn start_stays(losses: Losses, later: Losses, position: Size) {
  require every earlier in 0..position { later.has(earlier) == losses.has(earlier) }

  claim later.start_of(position) == losses.start_of(position)
  decreases position

  if position > 0 { start_stays(losses, later, position - 1) }
}

// An old sample that a verdict doesn't reach stays as it was. That holds for one that repeats
// another too, as a beep that reached anything before it would reach it as well.
proof fn old_sample_stays(
  losses: Losses,
  before: Stream,
  later: Losses,
  audio: [i16],
  verdict: Verdict,
  position: Size,
) {
  spec after = before.plus(audio)

  require after.analysis().beeps == before.analysis().beeps + beeps_of(verdict, after.samples.size)
  require every earlier in 0..before.samples.size { later.has(earlier) == losses.has(earlier) }
  require position < min(before.samples.size, after.samples.size - verdict.reach)

  claim later.recorded(after, position) == losses.recorded(before, position)

  decreases position

  spec start = losses.start_of(position)
  start_stays(losses, later, position)
  prove later.is_filled(before.rate, position) == losses.is_filled(before.rate, position)
  prove every earlier in 0..position {
    later.recorded(after, earlier) == losses.recorded(before, earlier)
  } by {
    old_sample_stays(losses, before, later, audio, verdict, earlier)
  }

  prove later.recorded_before(after, start) == losses.recorded_before(before, start)
}

// A verdict beeps out the samples that it reaches, and leaves the other old ones alone. A new one
// repeats an old one if it's filled and that's safe, and is otherwise as it came in. `start` is
// where the loss began, if there is one.
pub proof fn filling_grows(
  losses: Losses,
  before: Stream,
  later: Losses,
  audio: [i16],
  verdict: Verdict,
  start: Size,
) {
  spec after = before.plus(audio)

  require after.analysis().beeps == before.analysis().beeps + beeps_of(verdict, after.samples.size)
  require every position in 0..before.samples.size { later.has(position) == losses.has(position) }
  require audio.size <= before.rate.block_size() and start <= before.samples.size
  require every position in before.samples.size..after.samples.size {
    if later.is_filled(before.rate, position) { later.start_of(position) == start }
  }

  spec lag = 20 * before.rate.hz / 1000
  spec may_be_key = may_hold_key(losses.recorded_before(before, start), before.rate)
  claim every position: Size {
    if position < after.samples.size {
      later.recorded(after, position)
        == if position >= after.samples.size - verdict.reach {
          beep.sample(before.rate, position)
        } else if position < before.samples.size {
          losses.recorded(before, position)
        } else if later.is_filled(before.rate, position) and position >= lag and not may_be_key {
          losses.recorded(before, position - lag)
        } else {
          audio[position - before.samples.size]
        }
    }
  }

  prove every position: Size {
    if position < min(before.samples.size, after.samples.size - verdict.reach) {
      later.recorded(after, position) == losses.recorded(before, position)
    }
  } by {
    old_sample_stays(losses, before, later, audio, verdict, position)
  }

  prove if start <= after.samples.size - verdict.reach {
    later.recorded_before(after, start) == losses.recorded_before(before, start)
  }
}

// The samples that are filled, of some more that are lost or pushed.
pub proof fn what_is_filled(losses: Losses, rate: Rate, start: Int, count: Int, is_lost: Bool) {
  require losses.run_from(start)

  spec later = losses.plus(count, is_lost)
  claim every position in losses.marks.size..losses.marks.size + count {
    later.is_filled(rate, position) == (is_lost and position < start + 60 * rate.hz / 1000)
  }

  claim every position in losses.marks.size..losses.marks.size + count {
    if is_lost { later.start_of(position) == start }
  }
}
