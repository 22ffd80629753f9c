// What a stream should give, for claims to refer to. It's defined by the stream's samples alone, so
// code that meets it can't depend on how they were cut into packets.

import ./analyzer { Analyzer, Verdict }
import ./beep
import ./keypad { Key }
import ./rate { Rate }
import ./window { window_blocks }

// Every sample that has come in.
pub spec data Stream { rate: Rate, samples: List<i16> }

pub spec fn Stream.plus(self, audio: [i16]) -> Stream {
  Stream { rate: @rate, samples: @samples + audio }
}

pub spec fn Stream.without_last(self, count: Int) -> Stream {
  Stream { rate: @rate, samples: @samples[..(@samples.size - count).clamp(0, @samples.size)] }
}

// A key, and how many samples had come in when it was recognized.
pub spec data Keystroke { key: Key, position: Int }

pub spec data Stretch { from: Int, to: Int }

pub spec data Analysis { analyzer: Analyzer, keystrokes: List<Keystroke>, beeps: List<Stretch> }

// Gives each whole block to a new analyzer, and collects its verdicts.
pub spec fn Stream.analysis(self) -> Analysis {
  claim every stretch in result.beeps { stretch.to <= @samples.size }
  decreases @samples.size

  (end, block_size) = (@samples.size, @rate.block_size())
  if end < block_size {
    return Analysis { analyzer: Analyzer.new(), keystrokes: [], beeps: [] }
  }

  if end % block_size > 0 { return @without_last(end % block_size).analysis() }

  before = @without_last(block_size).analysis()
  (analyzer, verdict) = before.analyzer.stepped(@samples[end - block_size..], @rate)
  Analysis {
    analyzer,
    keystrokes: before.keystrokes + keystrokes_of(verdict, end),
    beeps: before.beeps + beeps_of(verdict, end),
  }
}

pub spec fn keystrokes_of(verdict: Verdict, position: Int) -> List<Keystroke> {
  if verdict.pressed is some(key) { [Keystroke { key, position }] } else { [] }
}

pub spec fn beeps_of(verdict: Verdict, end: Int) -> List<Stretch> {
  if verdict.reach > 0 { [Stretch { from: end - verdict.reach, to: end }] } else { [] }
}

pub spec fn Stream.is_beeped(self, position: Int) -> Bool {
  any stretch in @analysis().beeps { stretch.from <= position < stretch.to }
}

// The sample that the recording should have at a position.
pub spec fn Stream.recorded(self, position: Size) -> i16 {
  opaque
  if @is_beeped(position) { beep.sample(@rate, position) } else { @samples.get(position) else 0 }
}

// A verdict beeps out the samples that it reaches, and leaves the rest of the recording alone.
pub proof fn recording_grows(before: Stream, audio: [i16], verdict: Verdict) {
  spec after = before.plus(audio)

  require after.analysis().beeps == before.analysis().beeps + beeps_of(verdict, after.samples.size)

  claim every position: Size {
    if position < after.samples.size {
      after.recorded(position)
        == if position >= after.samples.size - verdict.reach {
          beep.sample(before.rate, position)
        } else if position >= before.samples.size {
          audio[position - before.samples.size]
        } else {
          before.recorded(position)
        }
    }
  }
}

pub spec fn Stream.keystrokes(self) -> List<Keystroke> { @analysis().keystrokes }

// Later audio only adds to a stream's keystrokes.
pub proof fn keystrokes_are_kept(start: Stream, whole: Stream) {
  require start.rate == whole.rate and start.samples.size <= whole.samples.size
  require start.samples == whole.samples[..start.samples.size]

  claim start.keystrokes().size <= whole.keystrokes().size
  claim start.keystrokes() == whole.keystrokes()[..start.keystrokes().size]
  decreases whole.samples.size

  if start.samples.size < whole.samples.size {
    keystrokes_are_kept(start, whole.without_last(1))
    last_sample_keeps_keystrokes(whole)
  }
}

proof fn last_sample_keeps_keystrokes(stream: Stream) {
  require stream.samples.size > 0

  spec earlier = stream.without_last(1).keystrokes()
  claim earlier.size <= stream.keystrokes().size and earlier == stream.keystrokes()[..earlier.size]
}

// How many samples would complete this many more blocks.
pub spec fn Stream.padding_size(self, blocks: Int) -> Int {
  max(0, blocks * @rate.block_size() - @samples.size % @rate.block_size())
}

pub spec fn Stream.plus_silence(self, count: Int) -> Stream {
  @plus(range_list(0, count).map(_ => i16(0)))
}

pub spec fn Stream.with_silence(self) -> Stream { @plus_silence(@padding_size(window_blocks)) }

// Like `recorded`, for a stream that has ended, where tones that were cut off are beeped too.
pub spec fn Stream.recorded_at_end(self, position: Size) -> i16 {
  cut_off = @samples.size - @analysis().analyzer.cut_off_reach(@rate)
  if position >= cut_off { beep.sample(@rate, position) } else { @recorded(position) }
}

// The stream without its last block, or the part of one that it ends in.
pub spec fn Stream.earlier(self) -> Stream {
  part = @samples.size % @rate.block_size()
  @without_last(if part > 0 { part } else { @rate.block_size() })
}
