// Says of each block what was pressed and what to beep out.

import ./bursts { Bursts }
import ./edges { Edges, Reach, may_begin }
import ./keypad { Key }
import ./meter { Meter }
import ./pieces { History }
import ./presses { Tracker }
import ./rate { Rate, delay_blocks }
import ./short_presses { cut_off_sound, sight_pieces }
import ./sighting { sight }
import ./trail { Trail }
import ./window { window_blocks }

// The key of a new press, and how many of the newest samples to beep out.
pub data Verdict { pressed: Key? = none, reach: Size = 0 }

pub type Analyzer {
  meter: Meter,
  history: History,
  trail: Trail,
  bursts: Bursts,
  pub readonly tracker: Tracker,
  pub readonly edges: Edges,
}

pub fn Analyzer.new() -> Analyzer {
  Analyzer {
    meter: Meter.new(),
    history: History.new(),
    trail: Trail.new(),
    bursts: Bursts.new(),
    tracker: Tracker.new(),
    edges: Edges.new(),
  }
}

pub fn Analyzer.step(edit self, block: [i16], rate: Rate) -> Verdict {
  require block.size == rate.block_size()

  // A digit is for a key that wasn't held and now is, and its sound is beeped from its start.
  claim if result.pressed is some(key) {
    (old @tracker).held_sound()?.key != key
      and @tracker.has_heard(key, 0)
      and @tracker.is_trusted_for(102)  // That's 510 ms.
      and @tracker.held_sound() is some(sound)
      and result.reach % rate.block_size() == 0
      and may_begin(
        max(@edges.start_of(sound), @brief_reach()),
        old @edges.unbeeped + 1,
        result.reach / rate.block_size(),
      )
  }

  // Otherwise the last press's beep is carried on if it goes on, unless the last 10 ms were quiet.
  // Brief tones are beeped from their start either way, and nothing else is.
  claim if result.pressed is none {
    reading = @meter.reading
    if (old @tracker).goes_on_in(reading) and not (reading.is_quiet(2) and reading.is_quiet(3)) {
      result.reach
        == max(min(old @edges.since_press + 1, delay_blocks), @brief_reach()) * rate.block_size()
    } else if @brief_reach() > 0 {
      result.reach % rate.block_size() == 0
        and may_begin(@brief_reach(), old @edges.unbeeped + 1, result.reach / rate.block_size())
    } else {
      result.reach == 0
    }
  }

  claim if result.pressed is none { @tracker.keeps_hold(old @tracker, @meter.reading, @trail) }
  claim result.reach <= rate.delay()

  @meter.measure(block, rate)
  @history.add(@meter)
  @trail.add(@meter.spectrum.phasors, @meter.reading.total)
  @bursts.add(@meter.reading.blocks[window_blocks - 1])
  finding = @tracker.step(@meter.reading, @trail, sight_pieces(@history) else sight(@meter))

  // What belongs to one press mustn't be pieced into another.
  if finding is not :nothing { @history.forget() }

  pressed = if finding is :pressed(sound) { sound.key } else { none }
  reach = @edges.step(@meter.reading, finding, @brief_reach())
  Verdict { pressed, reach: reach * rate.block_size() }
}

// Returns how many of the newest blocks hold brief tones that have just ended, with their margins.
pub fn Analyzer.brief_reach(self) -> Reach { @bursts.brief_reach(@history) }

// The same step in a form that a claim can call.
pub fn Analyzer.stepped(self, block: [i16], rate: Rate) -> (Analyzer, Verdict) {
  require block.size == rate.block_size()

  claim never panics
  claim terminates

  var next = copy self
  verdict = next.step(block, rate)
  (next, verdict)
}

// Returns how many samples to beep out for tones that the end of the stream cut off before they
// could count as a press. A window of silence has to have followed them.
pub fn Analyzer.cut_off_reach(self, rate: Rate) -> Size {
  claim never panics
  claim terminates

  // Brief tones may have just been beeped. A second beep would end later for some keys.
  if @edges.unbeeped <= window_blocks and @edges.unbeeped < @edges.since_press { return 0 }

  sound = @tracker.unconfirmed(window_blocks) else cut_off_sound(@history) else return 0
  @edges.reach_of(sound) * rate.block_size()
}
