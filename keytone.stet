// Finds telephone keypad tones in live audio, hands over their digits, and beeps them out.

import ./src/beep { Beep }
import ./src/delay_line { DelayLine }
import ./src/detector { Detector, Verdict }
import ./src/edges { Reach }
import ./src/rate { Rate, max_block_size }
import ./src/window { window_blocks }

// One press of a key.
pub data Digit {
  symbol: Char,    // One of 0 to 9, *, # and A to D.
  position: Size,  // How many samples had come in when it was recognized.
}

// The buffer for a flush needs room for `needed` samples.
pub data BufferTooSmall { needed: Size }

// Removes the tones from one direction of one call.
pub type Remover { rate: Rate, beep: Beep, line: DelayLine, detector: Detector }

// Makes a remover for mono 16-bit linear audio at this rate.
export fn Remover.new(rate: Rate) -> Remover {
  Remover { rate, beep: Beep.new(rate), line: DelayLine.new(), detector: Detector.new(rate) }
}

// Takes in any number of samples, overwrites them with the delayed output, and returns how many
// samples of output there are. That's all of them once the delay has filled. Until then it's fewer,
// and the rest of `audio` is zeroed, so that no tone is left there. Calls `on_digit` for each new
// press, before it returns.
export fn Remover.push(edit self, edit audio: [i16], on_digit: fn(Digit)) -> Size {
  var taken: Size = 0, written: Size = 0
  while taken < audio.size {
    end = min(audio.size, taken + @detector.room())
    @line.receive(audio[taken..end])
    @apply(@detector.listen(audio[taken..end]), @line.received, on_digit)
    taken = end

    due = max(0, @line.held() - @rate.delay())
    @line.release(edit audio[written..written + due])
    written += due
  }

  audio[written..].fill(0)
  written
}

// Ends the stream. Writes the samples that are still held to `output`, returns how many they are,
// and leaves the remover as new. Calls `on_digit` if the last samples complete a press. If `output`
// is too small, it fails and changes nothing.
export fn Remover.flush(edit self, edit output: [i16], on_digit: fn(Digit)) -> Size
    fails BufferTooSmall {
  needed = @line.held()
  if output.size < needed { fail BufferTooSmall { needed } }

  // Silence carries the last samples through the detector's window.
  var end: Int = @line.received
  for _ in 0..window_blocks {
    padding = silence[..@detector.room()]
    end += padding.size
    @apply(@detector.listen(padding), end, on_digit)
  }

  // A press that the hang-up cut short gives no digit, but would still reveal its key.
  @beep_back(@detector.unconfirmed_reach(window_blocks), end)

  @line.release(edit output[..needed])
  self = Remover.new(@rate)
  needed
}

const silence = [i16(0); max_block_size]

// Acts on the verdict for the block that ends at the position `end`.
fn Remover.apply(edit self, verdict: Verdict, end: Int, on_digit: fn(Digit)) {
  @beep_back(verdict.reach, end)
  if verdict.pressed is some(key) {
    on_digit(Digit { symbol: key.symbol(), position: @line.received })
  }
}

fn Remover.beep_back(edit self, reach: Reach, end: Int) {
  @line.beep_from(end - reach * @rate.block_size(), @beep)
}
