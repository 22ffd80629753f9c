// What a stream should give, for claims to refer to. It's defined by the stream's samples alone, so
// code that meets it can't depend on how they were cut into packets.

import ./analyzer { Analyzer, Verdict }
import ./beep
import ./keypad { Key }
import ./rate { Rate }

// Every sample that has come in.
pub spec data Stream { rate: Rate, samples: List<i16> }

pub spec fn Stream.plus(self, audio: [i16]) -> Stream {
  Stream { rate: @rate, samples: @samples + audio }
}

pub spec fn Stream.without_last(self, count: Int) -> Stream {
  Stream { rate: @rate, samples: @samples[..(@samples.size - count).clamp(0, @samples.size)] }
}

// A key, and how many samples had come in when it was recognized.
pub spec data Keystroke { key: Key, position: Int }

pub spec data Stretch { from: Int, to: Int }

pub spec data Analysis { analyzer: Analyzer, keystrokes: List<Keystroke>, beeps: List<Stretch> }

// Gives each whole block to a new analyzer, and collects its verdicts.
pub spec fn Stream.analysis(self) -> Analysis {
  decreases @samples.size

  (end, block_size) = (@samples.size, @rate.block_size())
  if end < block_size {
    return Analysis { analyzer: Analyzer.new(), keystrokes: [], beeps: [] }
  }

  if end % block_size > 0 { return @without_last(end % block_size).analysis() }

  before = @without_last(block_size).analysis()
  (analyzer, verdict) = before.analyzer.stepped(@samples[end - block_size..], @rate)
  Analysis {
    analyzer,
    keystrokes: before.keystrokes + keystrokes_of(verdict, end),
    beeps: before.beeps + beeps_of(verdict, end),
  }
}

pub spec fn keystrokes_of(verdict: Verdict, position: Int) -> List<Keystroke> {
  if verdict.pressed is some(key) { [Keystroke { key, position }] } else { [] }
}

pub spec fn beeps_of(verdict: Verdict, end: Int) -> List<Stretch> {
  if verdict.reach > 0 { [Stretch { from: end - verdict.reach, to: end }] } else { [] }
}

pub spec fn Stream.is_beeped(self, position: Int) -> Bool {
  any stretch in @analysis().beeps { stretch.from <= position < stretch.to }
}

// Says that the recording should have this sample at this position.
pub spec fn Stream.records(self, position: Int, sample: i16) -> Bool {
  0 <= position < @samples.size
    and sample
      == if @is_beeped(position) { beep.sample(@rate, position) } else { @samples[position] }
}
