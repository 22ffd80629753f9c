// Keeps the latest audio, and finds in it the pieces of a sound that dropouts have broken up.

import math
import ./drones { Drones }
import ./meter { Meter }
import ./rate { ms }
import ./window { block_power, power_of, step }
import ./zeros { is_lost, may_be_lost, mean_without_lost }

// A dropout is shorter than the pause between presses, and longer than the lull where a key's two
// tones cancel.
const min_dropout = 3 * ms / 2
const max_dropout = 24 * ms

// How many pieces to look for, and how long each may be. Anything longer fills enough windows to be
// judged by them. A dropout that isn't silent leaves one long piece, or a dip's peaks as many.
pub table Dropout | max_count: Size | max_length: Size {
  silent          | 4               | 45 * ms
  audible         | max_pieces      | 70 * ms
}

// Anything shorter is a scrap, which is too short to tell what it's made of.
pub const min_judged = 2 * ms

// This is longer than the time between a deep voice's pulses.
const surroundings = 15 * ms

const max_pieces = 16
pub const history_blocks = 18
const history_size = history_blocks * step

// A sound's loudness is taken from enough blocks to reach back across a scrap and a dropout.
const loudness_blocks = 9

// What's 9 dB below that is no part of the sound.
const quiet_ratio: F32 = 0.125

// Both arrays are rings.
pub type History {
  samples: [F32; history_size],
  powers: [F32; loudness_blocks],
  pub readonly drones: Drones,  // The samples still have these, since they may be measured late.
  oldest_block: Size = 0,
  oldest_power: Size = 0,
  kept: Size = 0,  // How many of the newest blocks count. The rest are taken for silence.
} where oldest_block < history_blocks and oldest_power < loudness_blocks and kept <= history_blocks

pub fn History.new() -> History {
  History { samples: [0.0; history_size], powers: [0.0; loudness_blocks], drones: Drones.new() }
}

pub fn History.add(edit self, meter: Meter) {
  block = meter.line.window.newest_block()
  @drones = meter.drones
  @samples[@oldest_block * step..(@oldest_block + 1) * step].copy_from(block)
  @powers[@oldest_power] = block_power(meter.judged().window.newest_block())
  @oldest_block = (@oldest_block + 1) % history_blocks
  @oldest_power = (@oldest_power + 1) % loudness_blocks
  @kept = min(@kept + 1, history_blocks)
}

pub fn History.forget(edit self) {
  @kept = 0
  @powers.fill(0.0)
}

fn History.power_aged(self, age: Size) -> F32 {
  require age < loudness_blocks

  @powers[(@oldest_power + loudness_blocks - 1 - age) % loudness_blocks]
}

data Span { from: Size = 0, to: Size = 0 } where from <= to <= history_size

// The newest piece is first.
pub type Pieces {
  samples: [F32; history_size],
  spans: [Span; max_pieces],
  pub readonly count: Size,
} where 1 <= count <= max_pieces

// Leaves out the sample at each end, which may be partly dropout if the rate was brought down.
pub fn Pieces.get(self, index: Size) -> [F32] {
  require index < @count

  piece = @samples[@spans[index].from..@spans[index].to]
  if piece.size < 2 { piece } else { piece[1..piece.size - 1] }
}

pub fn Pieces.longest(self) -> [F32] {
  var best: Size = 0
  for index in 1..@count {
    if @get(index).size > @get(best).size { best = index }
  }

  @get(best)
}

// Returns all of the pieces, and what's between them.
pub fn Pieces.whole(self) -> [F32] {
  (from, to) = (@spans[@count - 1].from, @spans[0].to)
  if from + 2 <= to { @samples[from + 1..to - 1] } else { [] }
}

// Returns how many samples the sound lasts, with its dropouts.
pub fn Pieces.length(self) -> Int {
  var from = history_size, to = 0
  for index in 0..@count {
    span = @spans[index]
    if @is_click(span) { continue }

    before = @samples[..span.from].last_items(surroundings)
    after = @samples[span.to..].first_items(surroundings)
    if @stands_out(index, before) { from = span.from }
    if @stands_out(index, after) { to = max(to, span.to) }
  }

  to - from
}

// Even a scrap that has only one loud sample has fainter ones beside it, and a click doesn't.
fn Pieces.is_click(self, span: Span) -> Bool {
  own = @samples[span.from..span.to]
  around = @samples[max(0, span.from - ms)..min(span.to + ms, history_size)]
  own.size <= 2 and math.dot(own, own) > 0.8 * math.dot(around, around)
}

// A peak of some fainter sound can pass for a scrap, but that sound goes on beyond it. The further
// a scrap is below the longest piece, the further it has to be above what's beyond.
fn Pieces.stands_out(self, index: Size, beyond: [F32]) -> Bool {
  require index < @count

  power = power_of(@samples[@spans[index].from..@spans[index].to])
  @get(index).size >= min_judged or power * power > 3.0 * power_of(@longest()) * power_of(beyond)
}

// Returns the short pieces of a sound that fell quiet before the newest block, but within this
// many.
pub fn History.ended_pieces(self, blocks: Size, dropout: Dropout) -> Pieces? {
  require blocks <= loudness_blocks

  newest = @power_aged(0)
  if @powers.count(power => newest < quiet_ratio * power) == 0 { return none }

  var loudness = F32(0), recent = F32(0)
  for power in @powers { loudness = max(loudness, power) }
  for age in 1..blocks { recent += @power_aged(age) }
  floor = quiet_ratio * loudness

  // Most quiet blocks stop here, as those before them hadn't half the energy of a loud millisecond.
  if 2.0 * F32(step) * recent <= F32(ms) * floor { return none }

  var samples = @drones.removed_from(@last_blocks(@kept))
  remove_offset(edit samples)

  // The offset is measured anew for each block, so a faint end may have been loud a block ago.
  end = try last_loud_end(samples, history_size, blocks * step + min_dropout, floor)
  if end > history_size - step { return none }

  // If there's a much louder piece, that ended long ago, and the others are just the line's hiss.
  pieces = try split(samples, end, floor, dropout)
  longest = pieces.longest()
  if math.dot(longest, longest) > 2.0 * loudness * F32(longest.size) { none } else { pieces }
}

// Returns the pieces that are louder than a floor in this many of the newest blocks, even if those
// have been forgotten.
pub fn History.pieces_within(self, blocks: Size, floor: F32, drones: Drones) -> Pieces? {
  require blocks <= history_blocks

  var samples = drones.removed_from(@last_blocks(blocks))
  remove_mean(edit samples)
  split(samples, try last_loud_end(samples, history_size, history_size, floor), floor, :silent)
}

// Returns the samples in order, with silence in place of all but this many of the newest blocks.
fn History.last_blocks(self, blocks: Size) -> [F32; history_size] {
  require blocks <= history_blocks

  var samples = [F32(0); history_size]
  wrap = @oldest_block * step
  samples[..history_size - wrap].copy_from(@samples[wrap..])
  samples[history_size - wrap..].copy_from(@samples[..wrap])
  samples[..history_size - blocks * step].fill(0.0)
  samples
}

// Follows a sound back from its end, a piece at a time.
fn split(samples: [F32; history_size], last_end: Size, floor: F32, dropout: Dropout) -> Pieces? {
  require last_end <= history_size

  var spans = [Span {}; max_pieces], count = 0, end = last_end
  while count < dropout.max_count {
    start = piece_start(samples, end, floor, dropout.max_length) else break
    spans[count] = Span { from: start, to: end }
    count += 1
    end = last_loud_end(samples, start, max_dropout, floor) else break
  }

  if count == 0 { none } else { Pieces { samples, spans, count } }
}

// Takes out the line's constant offset, which the newest block shows if it's quiet.
fn remove_offset(edit samples: [F32]) {
  offset = math.sum(samples.last_items(step)) / F32(step)

  // Hum looks like an offset for one block, but not for all of them.
  mean = mean_without_lost(samples)
  if not mean.is_near(offset, 0.5 * offset.abs()) { return }

  for edit sample in samples {
    if not may_be_lost(sample) { sample -= offset }
  }
}

// Takes out the offset of a sound that may have nothing but lost packets around it.
fn remove_mean(edit samples: [F32; history_size]) {
  mean = mean_without_lost(samples)
  for i in 1..history_size {
    // The last sample has only one neighbor.
    after = samples.get(i + 1) else samples[i - 1]
    if not is_lost(samples[i - 1], samples[i], after) { samples[i] -= mean }
  }
}

// Follows a sound back from its end to a dropout, unless it's too long for a piece.
fn piece_start(samples: [F32], end: Size, floor: F32, max_length: Size) -> Size? {
  require end <= samples.size

  claim if result is some(start) { start <= end }

  var start: Size = end
  while start >= min_dropout and end - start <= max_length {
    var earlier = start - min_dropout
    while earlier < start and not is_loud(samples, earlier, floor) { earlier += 1 }
    if earlier == start { return start }
    start = earlier
  }

  none
}

// Returns where the last loud sample ends, of the `reach` samples that come before a position.
fn last_loud_end(samples: [F32], before: Size, reach: Size, floor: F32) -> Size? {
  require before <= samples.size

  claim if result is some(end) { 0 < end <= before }

  for at in reverse max(0, before - reach)..before {
    if is_loud(samples, at, floor) { return at + 1 }
  }

  none
}

// Noise can pass the floor for a sample, but hardly for the whole millisecond that it's in.
fn is_loud(samples: [F32], at: Size, floor: F32) -> Bool {
  require at < samples.size

  if samples[at] * samples[at] <= floor { return false }
  around = samples[at - at % ms..].first_items(ms)
  around.sum(sample => sample * sample) > F32(ms) * floor
}
