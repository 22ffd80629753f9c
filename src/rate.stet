// Sample rates, and the blocks of 5 ms in which the library counts time.

// The sample rates that telephone codecs use.
pub table Rate | hz: Int {
  khz8         | 8000
  khz16        | 16_000
  khz24        | 24_000
  khz32        | 32_000
  khz48        | 48_000
}

// Every keypad tone fits in narrowband audio, so other rates are brought down to it to be measured.
pub const window_hz = 8000

// A millisecond, in the samples that are measured.
pub const ms = window_hz / 1000

pub const blocks_per_second = 200
pub const max_block_size = 48_000 / blocks_per_second

// Audio is held back for 100 ms, so that a press's start is still at hand once it's recognized.
pub const delay_blocks = 20

// The delay in samples at the highest rate. A buffer of this size is enough for any flush.
export const max_delay = delay_blocks * max_block_size

// Returns the rate with this many samples a second, or none if it isn't supported.
export fn Rate.from_hz(hz: Int) -> Rate? {
  for rate in Rate.all {
    if rate.hz == hz { return rate }
  }

  none
}

// Returns how many samples the output lags behind the input.
export fn Rate.delay(self) -> Size {
  claim 10 * result == @hz

  delay_blocks * @block_size()
}

pub fn Rate.block_size(self) -> Size {
  claim 40 <= result <= max_block_size and 200 * result == @hz

  @hz / blocks_per_second
}
