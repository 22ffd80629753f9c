// The keypad of ITU-T Q.23. A key sounds the tone of its row and the tone of its column.

// The index of one of the eight tones.
pub type Tone = Int where 0 <= it < 8
pub type LowTone = Int where 0 <= it < 4
pub type HighTone = Int where 4 <= it < 8

pub const tone_hz: [F32; 8] = [697.0, 770.0, 852.0, 941.0, 1209.0, 1336.0, 1477.0, 1633.0]

pub data Key { low: LowTone, high: HighTone }

pub fn Key.ascii(self) -> u8 {
  claim never panics

  "123A456B789C*0#D"[4 * @low + @high - 4]
}

pub fn Key.symbol(self) -> Char { Char(@ascii()) }

pub fn Key.nearest(low_hz: F32, high_hz: F32) -> Key {
  var low: LowTone = 0, high: HighTone = 4
  for i in 1..4 {
    if 2.0 * low_hz > tone_hz[i - 1] + tone_hz[i] { low = i }
    if 2.0 * high_hz > tone_hz[3 + i] + tone_hz[4 + i] { high = 4 + i }
  }

  Key { low, high }
}

// Returns the key of the strongest low tone and the strongest high one, given each tone's power.
pub fn Key.strongest(powers: [F32; 8]) -> Key {
  var low: LowTone = 0, high: HighTone = 4
  for i in 1..4 {
    if powers[i] > powers[low] { low = i }
    if powers[4 + i] > powers[high] { high = 4 + i }
  }

  Key { low, high }
}
