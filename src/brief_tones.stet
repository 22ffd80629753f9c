// Judges whether a burst that's too brief for a press is made of a key's tones.

import ./breaks { has_bounced, measured_share }
import ./drones { Drones }
import ./fit { best_fit, min_measured }
import ./pair { clipping_share }
import ./pieces { History, Pieces, history_blocks }
import ./rate { ms }

// A vowel between two lost packets has quiet around it too, so one piece alone has to be purer than
// those of a press.
const brief_share: F32 = 0.98

// Returns whether some of the newest blocks hold tones that would be a press but for their length.
// A drone that stopped just before them can't be told from one that lost a packet, so they're tried
// both ways.
pub fn has_brief_key(history: History, blocks: Size, floor: F32) -> Bool {
  require blocks <= history_blocks

  is_brief_key(history.pieces_within(blocks, floor, history.drones))
    or (history.drones.are_heard()
      and is_brief_key(history.pieces_within(blocks, floor, Drones.new())))
}

fn is_brief_key(found: Pieces?) -> Bool {
  pieces = found else return false
  piece = pieces.longest()
  if piece.size < min_measured { return has_bounced(pieces) }

  // A line or a gateway may have rounded off its ends.
  trim = min((piece.size - min_measured) / 2, ms)
  fit = best_fit(piece[trim..piece.size - trim])
  clipped = clipping_share(fit.low, fit.high)
  if fit.pure_pair(brief_share, clipped) is not none { return true }

  // Tones that are pure and still no key have no gap to blame.
  fit.share < measured_share - clipped and has_bounced(pieces)
}
