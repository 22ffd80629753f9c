// What a stream should give, for claims to refer to. It's defined by the stream's samples alone, so
// code that meets it can't depend on how they were cut into packets.

part stream_lemmas

import ./analyzer { Analyzer, Verdict }
import ./beep
import ./keypad { Key }
import ./rate { Rate }
import ./window { window_blocks }

// Every sample that has come in.
pub spec data Stream { rate: Rate, samples: List<i16> }

pub spec fn Stream.plus(self, audio: [i16]) -> Stream {
  Stream { rate: @rate, samples: @samples + audio }
}

pub spec fn Stream.without_last(self, count: Int) -> Stream {
  Stream { rate: @rate, samples: @samples[..(@samples.size - count).clamp(0, @samples.size)] }
}

// The stream without its last block, or the part of one that it ends in.
pub spec fn Stream.earlier(self) -> Stream {
  part = @samples.size % @rate.block_size()
  @without_last(if part > 0 { part } else { @rate.block_size() })
}

// A key, and how many samples had come in when it was recognized.
pub spec data Keystroke { key: Key, position: Int }

pub spec data Stretch { from: Int, to: Int }

pub spec data Analysis { analyzer: Analyzer, keystrokes: List<Keystroke>, beeps: List<Stretch> }

// Gives each whole block to a new analyzer, and collects its verdicts.
pub spec fn Stream.analysis(self) -> Analysis {
  claim every stretch in result.beeps { stretch.to <= @samples.size }
  decreases @samples.size

  (end, block_size) = (@samples.size, @rate.block_size())
  if end < block_size {
    return Analysis { analyzer: Analyzer.new(), keystrokes: [], beeps: [] }
  }

  if end % block_size > 0 { return @without_last(end % block_size).analysis() }

  @without_last(block_size).analysis().then(@samples[end - block_size..], @rate, end)
}

// Adds the block that ends at a position.
pub spec fn Analysis.then(self, block: [i16], rate: Rate, end: Int) -> Analysis {
  require block.size == rate.block_size()

  (analyzer, verdict) = @analyzer.stepped(block, rate)
  Analysis {
    analyzer,
    keystrokes: @keystrokes + keystrokes_of(verdict, end),
    beeps: @beeps + beeps_of(verdict, end),
  }
}

pub spec fn keystrokes_of(verdict: Verdict, position: Int) -> List<Keystroke> {
  if verdict.pressed is some(key) { [Keystroke { key, position }] } else { [] }
}

pub spec fn beeps_of(verdict: Verdict, end: Int) -> List<Stretch> {
  if verdict.reach > 0 { [Stretch { from: end - verdict.reach, to: end }] } else { [] }
}

pub spec fn Stream.is_beeped(self, position: Int) -> Bool {
  any stretch in @analysis().beeps { stretch.from <= position < stretch.to }
}

// The sample that the recording should have at a position, if there's no entry or loss.
pub spec fn Stream.recorded(self, position: Size) -> i16 {
  opaque
  if @is_beeped(position) { beep.sample(@rate, position) } else { @samples.get(position) else 0 }
}

pub spec fn Stream.keystrokes(self) -> List<Keystroke> { @analysis().keystrokes }

// How many samples would complete this many more blocks.
pub spec fn Stream.padding_size(self, blocks: Int) -> Int {
  max(0, blocks * @rate.block_size() - @samples.size % @rate.block_size())
}

pub spec fn Stream.plus_silence(self, count: Int) -> Stream {
  @plus(range_list(0, count).map(_ => i16(0)))
}

pub spec fn Stream.with_silence(self) -> Stream { @plus_silence(@padding_size(window_blocks)) }
