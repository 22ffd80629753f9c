# Notes

## Open questions about the spec
- **What audio does the daemon have?** Assumed: one direction of a call, as mono 16-bit linear
  samples at 8, 16, 24, 32 or 48 kHz. The daemon decodes G.711 and the like.
- **How long is "slightly delayed"?** Chosen: 100 ms. Less would let out the start of a press that
  takes a while to recognize, because of a lost packet or of someone talking over it.
- **How long is a "brief dropout"?** Chosen: 20 ms, which is one lost packet. A pause of 40 ms
  separates two presses, and one in between may go either way.
- **Should tones that aren't a valid press be hidden too?** Chosen: no, since other audio has to stay
  unchanged. So tones that are too short, too faint, out of tune or buried in speech stay in the
  recording.

## Rules that must always hold
1. A recording has none of a press's tones, not even at its edges.
2. The beep sounds the same whichever key was pressed.
3. A held key gives one digit, even if the line drops out briefly.
4. Audio outside the beeps comes out exactly as it went in, and in the same place.
5. After the final flush, as many samples have come out as went in.
6. Talking isn't taken for typing.
7. No audio can crash the daemon, and the way it's cut into packets changes nothing.
