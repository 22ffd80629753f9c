// Takes a line's drones out of the audio that's judged, though the recording keeps them. A drone is
// mains hum, or one steady tone away from the keypad's, such as a dial tone.
//
// It's measured in a window that has little else, or only a key. It's then carried on by its phase,
// through windows that have a press's edges, a dropout or talk.

import ./pair { Pair }
import ./phasor { radians_per_sample }
import ./sine { Sine, Waves, rough_hz }
import ./window { Window, block_power, step, window_blocks }
import ./zeros { has_lost_samples }

const mains = [Waves.at(50.0), Waves.at(60.0)]

// How far out one window's frequency may be. Hum is only tried at 50 and 60 Hz, which mains keeps
// close to.
const hum_error_hz: F32 = 1.0
const tone_error_hz: F32 = 5.0

const min_power: F32 = 100.0  // -64 dBm0

// What's 30 dB below a key may be just the error of measuring it.
const key_error: F32 = 0.001

// If the old drones leave this little of a drone's least power, there's nothing to improve.
const negligible: F32 = 0.1

// New drones may leave only this much of what the old ones do. A fresh fit always does a little
// better in its own window, so it has to do clearly better.
const max_left: F32 = 0.7

// How many times the power of what's left in its window a drone needs.
const min_purity: F32 = 3.0

// With a key, a tone could be the third harmonic of a voice, so much less may be left. That goes
// for a loud tone too, which counts as no more than a tenth of the key.
const min_purity_with_key: F32 = 20.0
const max_part_of_key: F32 = 0.1

// Unless there's a key, it's enough to look for drones once in this many blocks.
const look_blocks = 8

// A drone is forgotten once this many windows in a row have lacked it.
const max_missed = 16

data Drone {
  sine: Sine,
  age: F32 = 0.0,    // The samples since it was measured.
  missed: Size = 0,  // It's only taken out while this is 0.
} where missed < max_missed

pub type Drones { hum: Drone? = none, tone: Drone? = none, waited: Size } where waited < look_blocks

// The first look is at the first whole window.
pub fn Drones.new() -> Drones { Drones { waited: look_blocks - window_blocks } }

pub fn Drones.are_heard(self) -> Bool { @hum?.missed == 0 or @tone?.missed == 0 }

// Takes the drones out of samples that end where the latest window does.
pub fn Drones.removed_from<n>(self, samples: [F32; n]) -> [F32; n] {
  var rest = samples
  @subtract(edit rest, samples)
  rest
}

fn Drones.subtract<n>(self, edit rest: [F32; n], line: [F32; n]) {
  if @hum is some(hum) and hum.missed == 0 { hum.sine.subtract(edit rest, line) }
  if @tone is some(tone) and tone.missed == 0 { tone.sine.subtract(edit rest, line) }
}

// Takes the next window as it came in, and the tones of any key that it seems to hold.
pub fn Drones.follow(edit self, line: Window, key: Pair?) {
  var rest = line
  if @hum is some(hum) { @hum = hum.carried_on(edit rest, line) }
  if @tone is some(tone) { @tone = tone.carried_on(edit rest, line) }

  @waited = (@waited + 1) % look_blocks
  if key is not none or @waited == 0 { @look(line, key) }
}

// Returns the drone one block later. If it's still there, it's taken out of the rest.
fn Drone.carried_on(self, edit rest: Window, line: Window) -> Drone? {
  next = Drone { sine: @sine.one_block_later(), age: @age + F32(step) }
  var without = rest
  next.sine.subtract(edit without.samples, line.samples)

  // Subtracting a drone that has stopped adds power. For a loud one, the newest block shows that at
  // once, unless a lost packet has left little of the block.
  (before, after) = (block_power(rest.newest_block()), block_power(without.newest_block()))
  has_stopped = after > 2.0 * before and not has_lost_samples(line.newest_block())
  if without.power() < rest.power() and not has_stopped {
    rest = without
    return next
  }

  if @missed + 1 < max_missed { Drone { ..next, missed: @missed + 1 } } else { none }
}

// Measures the drones afresh, and keeps those that account for the window better than the old ones.
fn Drones.look(edit self, line: Window, key: Pair?) {
  // On a line with an offset, the edge of a lost packet looks like hum.
  if has_lost_samples(line.samples) { return }

  var rest = line, key_power = F32(0)
  if key is some(pair) {
    for peak in [pair.low, pair.high] { _ = Waves.at(peak.hz).take_out_near(edit rest) }
    key_power = pair.low.power + pair.high.power
  }

  floor = max(min_power, key_error * key_power)
  var old_rest = copy rest
  @subtract(edit old_rest.samples, line.samples)
  if old_rest.power() < negligible * floor or rest.power() < floor { return }

  hum = take_out_hum(edit rest)
  tone = take_out_tone(edit rest)
  left = rest.power()
  if left > max_left * old_rest.power() { return }

  least = max(floor, min_purity * left)
  if hum.power() > least { @hum = renewed(@hum, hum, hum_error_hz) }
  if tone is some(sine) and sine.power() > least {
    if key is none or min(sine.power(), max_part_of_key * key_power) > min_purity_with_key * left {
      @tone = renewed(@tone, sine, tone_error_hz)
    }
  }
}

fn take_out_hum(edit rest: Window) -> Sine {
  var other_rest = rest
  (hum, other) = (mains[0].take_out(edit rest), mains[1].take_out(edit other_rest))
  if rest.power() <= other_rest.power() { return hum }

  rest = other_rest
  other
}

fn take_out_tone(edit rest: Window) -> Sine? {
  var hz = try rough_hz(rest)
  if is_keypad_hz(hz) { return none }

  // Each round starts nearer, and so corrects the frequency more exactly.
  for _ in 0..2 {
    var scratch = copy rest
    hz = Waves.at(hz).take_out_near(edit scratch)
  }

  if is_drone_hz(hz) { Waves.at(hz).take_out(edit rest) } else { none }
}

// A tone may be of 300 to 500 Hz or 1,800 to 3,400 Hz. These have a margin around that.
fn is_drone_hz(hz: F32) -> Bool { 250.0 < hz < 560.0 or 1750.0 < hz < 3700.0 }

// A rough frequency in here is too far among the keypad's tones to be worth refining.
fn is_keypad_hz(hz: F32) -> Bool { 600.0 < hz < 1700.0 }

// How far a drone's phase has drifted since it was last measured gives its frequency far more
// exactly than one window does, which may be out by `error_hz`.
fn renewed(last: Drone?, sine: Sine, error_hz: F32) -> Drone {
  drone = last else return Drone { sine }
  drift = sine.phasor.angle_from(drone.sine.phasor)
  hz = drone.sine.hz + drift / radians_per_sample(drone.age)
  Drone { sine: if hz.is_near(sine.hz, error_hz) { Sine { ..sine, hz } } else { sine } }
}
