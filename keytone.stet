// Finds telephone keypad tones in live audio, hands over their digits, and beeps them out.

import ./src/beep { Beep }
import ./src/delay_line { DelayLine }
import ./src/detector { Detector }
import ./src/rate { Rate }

// One press of a key.
pub data Digit {
  symbol: Char,    // One of 0 to 9, *, # and A to D.
  position: Size,  // The sample at which it was recognized, counted from 0. It's inside the beep.
}

// The buffer for a flush needs room for `needed` samples.
pub data BufferTooSmall { needed: Size }

// Removes the tones from one direction of one call.
pub type Remover { rate: Rate, beep: Beep, line: DelayLine, detector: Detector }

// Makes a remover for mono 16-bit linear audio at this rate.
export fn Remover.new(rate: Rate) -> Remover {
  Remover { rate, beep: Beep.new(rate), line: DelayLine.new(), detector: Detector.new(rate) }
}

// Takes in any number of samples, overwrites them with the delayed output, and returns how many
// samples of output there are. That's all of them once the delay has filled. Until then it's fewer,
// and the rest of `audio` is zeroed, so that no tone is left there. Calls `on_digit` for each new
// press, before it returns.
export fn Remover.push(edit self, edit audio: [i16], on_digit: fn(Digit)) -> Size {
  var taken: Size = 0, written: Size = 0
  while taken < audio.size {
    end = min(audio.size, taken + @detector.room())
    @line.receive(audio[taken..end])
    verdict = @detector.listen(audio[taken..end])
    @line.beep_from(@line.received - verdict.reach * @rate.block_size(), @beep)
    if verdict.pressed is some(key) {
      on_digit(Digit { symbol: key.symbol(), position: @line.received - 1 })
    }

    taken = end

    due = max(0, @line.held() - @rate.delay())
    @line.release(edit audio[written..written + due])
    written += due
  }

  audio[written..].fill(0)
  written
}

// Ends the stream. Writes the samples that are still held to `output`, returns how many they are,
// and leaves the remover as new. If they don't fit, it fails and changes nothing.
export fn Remover.flush(edit self, edit output: [i16]) -> Size fails BufferTooSmall {
  needed = @line.held()
  if output.size < needed { fail BufferTooSmall { needed } }

  @line.release(edit output[..needed])
  self = Remover.new(@rate)
  needed
}
