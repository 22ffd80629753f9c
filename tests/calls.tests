// Passes whole calls through the library, as a daemon would.

import /keytone { Digit, Remover }
import /src/rate { Rate, max_delay }

pub type PacketSize = Int where 1 <= it <= 6000

pub data Outcome { audio: List<i16> = [], digits: List<Digit> = [] }

pub fn Outcome.typed(self) -> Text { @digits.map(digit => "{digit.symbol}").join("") }

pub fn run(input: [i16], rate: Rate = :khz8, packet_size: PacketSize = 160) -> Outcome {
  var remover = Remover.new(rate)
  run_on(edit remover, input, packet_size)
}

pub fn run_on(edit remover: Remover, input: [i16], packet_size: PacketSize = 160) -> Outcome {
  var outcome = Outcome {}
  for chunk in input.chunks(packet_size) {
    var packet = copy chunk
    count = remover.push(edit packet, digit => outcome.digits.push(digit))
    outcome.audio.extend(packet[..count])
  }

  var rest = [i16(0); max_delay]
  count = remover.flush(edit rest)
  outcome.audio.extend(rest[..count])
  outcome
}
