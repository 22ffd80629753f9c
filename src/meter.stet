// Measures the strength and the exact frequency of the keypad's tones, once for each block.

import math { tau }
import ./drones { Drones }
import ./keypad { Key, Tone, tone_hz }
import ./narrowband { Downsampler }
import ./pair { Pair }
import ./phasor { Peak, Phasors }
import ./rate { Rate, blocks_per_second }
import ./window { Window, block_power, step, window_blocks }

// A tone has to be 6 dB above the others in its group.
const min_lead: F32 = 4.0

// The powers in one window.
pub data Reading {
  tones: [F32; 8] = [0.0; 8],
  total: F32 = 0.0,
  blocks: [F32; window_blocks] = [0.0; window_blocks],  // The oldest is first.
}

// Returns whether a block has only the line's hiss: it's 30 dB below the whole window, and within
// 6 dB of the quietest block. The second test catches even one small sample of a tone.
pub fn Reading.is_quiet(self, block: Int) -> Bool {
  require 0 <= block < window_blocks

  power = @blocks[block]
  power < 0.001 * @total and @blocks.all(other => power <= 4.0 * other)
}

// Returns whether nearly all of the window's sound is in its two middle blocks.
pub fn Reading.is_blip(self) -> Bool { max(@blocks[0], @blocks[window_blocks - 1]) < 0.1 * @total }

// Returns whether the newest block has little of the window's sound.
pub fn Reading.has_died_away(self) -> Bool { @blocks[window_blocks - 1] < 0.1 * @total }

// Returns the power that each tone would have on average, if the window held white noise alone. The
// window lets through 75 of its 4000 Hz.
pub fn Reading.noise(self) -> F32 { @total * 75.0 / 4000.0 }

// Returns whether the power is spread about as evenly as noise spreads it, which talk's seldom is.
pub fn Reading.is_like_noise(self) -> Bool {
  noise = @noise()
  @tones.all(power => power < 8.0 * noise) and @tones.count(power => 8.0 * power > noise) >= 6
}

pub type Meter {
  downsampler: Downsampler,
  pub readonly line: Window,  // As it came in.
  pub readonly drones: Drones,
  pub readonly window: Window,  // Without the drones.
  pub readonly reading: Reading = Reading {},
  pub readonly phasors: Phasors = Phasors {},
  previous: Phasors = Phasors {},
  line_blocks: [F32; window_blocks] = [0.0; window_blocks],  // With the drones.
}

pub fn Meter.new() -> Meter {
  Meter {
    downsampler: Downsampler.new(),
    line: Window.new(),
    drones: Drones.new(),
    window: Window.new(),
  }
}

pub fn Meter.measure(edit self, block: [i16], rate: Rate) {
  require block.size == rate.block_size()

  narrowband = @downsampler.convert(block, rate)
  @line.slide(narrowband.filtered)
  @previous = @phasors
  @read(@line)
  @drones.follow(@line, @tuned_pair())

  @line_blocks.copy_items(1, 0, window_blocks - 1)
  @line_blocks[window_blocks - 1] = block_power(narrowband.averaged)
  @reading.blocks = @line_blocks
  if not @drones.are_heard() { return }

  // All four blocks are measured alike, or a drone's last one would look like a scrap.
  @read(Window { samples: @drones.removed_from(@line.samples) })
  for i in 0..window_blocks {
    @reading.blocks[i] = block_power(@window.samples[i * step..(i + 1) * step])
  }
}

fn Meter.read(edit self, window: Window) {
  @window = window
  @phasors = @window.phasors()
  @reading.tones = @phasors.powers()
  @reading.total = @window.power()
}

// Returns the strongest low tone and high one, if they'd be a key but for what else there is.
pub fn Meter.tuned_pair(self) -> Pair? {
  key = Key.strongest(@reading.tones)
  if not stands_out(@reading.tones, key.low) or not stands_out(@reading.tones, key.high) {
    return none
  }

  Pair.of(key, @peak(key.low), @peak(key.high))
}

fn stands_out(powers: [F32; 8], tone: Tone) -> Bool {
  group = if tone < 4 { powers[..4] } else { powers[4..] }
  group.count(power => power * min_lead < powers[tone]) == 3
}

// Finds a tone's frequency from how far its phase has turned since the last block. That can tell
// apart any within 100 Hz of the nominal one.
fn Meter.peak(self, tone: Tone) -> Peak {
  turns = @phasors.get(tone).angle_from(@previous.get(tone)) / F32(tau)
  extra_turns = turns - tone_hz[tone] / F32(blocks_per_second)
  offset_hz = (extra_turns - extra_turns.round()) * F32(blocks_per_second)
  Peak { hz: tone_hz[tone] + offset_hz, power: @reading.tones[tone] / response(offset_hz) }
}

// Returns the part of a tone's power that's measured from this far away. It's a Gaussian fit to the
// window's main lobe.
fn response(offset_hz: F32) -> F32 { (-0.00052 * offset_hz * offset_hz).exp() }
