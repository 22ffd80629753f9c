// Takes a reading of the last 20 ms once for each block, with the line's drones left out.

import ./drones { Drones }
import ./narrowband { Downsampler, Narrowband }
import ./rate { Rate }
import ./spectrum { Spectrum }
import ./window { Window, block_power, step, window_blocks }

// The power of each block in a window. The oldest is first.
pub type BlockPowers = [F32; window_blocks]

// The powers in one window.
pub data Reading {
  tones: [F32; 8] = [0.0; 8],
  total: F32 = 0.0,
  blocks: BlockPowers = [0.0; window_blocks],
}

// Returns whether a block has only the line's hiss: it's 30 dB below the whole window, and within
// 6 dB of the quietest block. The second test catches even one small sample of a tone.
pub fn Reading.is_quiet(self, block: Int) -> Bool {
  require 0 <= block < window_blocks

  power = @blocks[block]
  power < 0.001 * @total and @blocks.all(other => power <= 4.0 * other)
}

// Returns whether nearly all of the window's sound is in its two middle blocks.
pub fn Reading.is_blip(self) -> Bool { max(@blocks[0], @blocks[window_blocks - 1]) < 0.1 * @total }

// Returns whether the newest block has little of the window's sound.
pub fn Reading.has_died_away(self) -> Bool { @blocks[window_blocks - 1] < 0.1 * @total }

// Returns the power that each tone would have on average, if the window held white noise alone. The
// window lets through 75 of its 4000 Hz.
pub fn Reading.noise(self) -> F32 { @total * 75.0 / 4000.0 }

// Returns whether the power is spread about as evenly as noise spreads it, which talk's seldom is.
pub fn Reading.is_like_noise(self) -> Bool {
  noise = @noise()
  @tones.all(power => power < 8.0 * noise) and @tones.count(power => 8.0 * power > noise) >= 6
}

// The last 20 ms of a sound.
pub data Frame { window: Window, blocks: BlockPowers = [0.0; window_blocks] }

fn Frame.new() -> Frame { Frame { window: Window.new() } }

// A block's power has to show where a sound starts and stops, which the filter would smear.
fn Frame.slide(edit self, block: Narrowband) {
  @window.slide(block.filtered)
  @blocks.copy_items(1, 0, window_blocks - 1)
  @blocks[window_blocks - 1] = block_power(block.averaged)
}

// All four blocks are measured again, or a drone's last one would look like a scrap.
fn Frame.without(self, drones: Drones) -> Frame {
  var rest = Frame { window: Window { samples: drones.removed_from(@window.samples) } }
  for i in 0..window_blocks {
    rest.blocks[i] = block_power(rest.window.samples[i * step..][..step])
  }

  rest
}

pub type Meter {
  downsampler: Downsampler,
  pub readonly line: Frame,  // As it came in.
  pub readonly drones: Drones,
  cleaned: Frame,  // Without the drones, while any are heard.
  pub readonly spectrum: Spectrum = Spectrum {},
  pub readonly reading: Reading = Reading {},
}

pub fn Meter.new() -> Meter {
  Meter {
    downsampler: Downsampler.new(),
    line: Frame.new(),
    drones: Drones.new(),
    cleaned: Frame.new(),
  }
}

// Returns the audio that the spectrum and the reading are of.
pub fn Meter.judged(self) -> read Frame {
  if @drones.are_heard() { @cleaned } else { @line }
}

pub fn Meter.measure(edit self, block: [i16], rate: Rate) {
  require block.size == rate.block_size()

  @line.slide(@downsampler.convert(block, rate))

  // A drone can't be measured under a key until the key's tones are known. So the spectrum is taken
  // with the drones still there, and only has to be taken again if there are any.
  previous = @spectrum.phasors
  @spectrum = Spectrum.of(@line.window, previous)
  @drones.follow(@line.window, @spectrum.pair)
  if @drones.are_heard() {
    @cleaned = @line.without(@drones)
    @spectrum = Spectrum.of(@cleaned.window, previous)
  }

  judged = @judged()
  @reading = Reading {
    tones: @spectrum.phasors.powers(),
    total: judged.window.power(),
    blocks: judged.blocks,
  }
}
