# Notes

## Open questions about the spec
- **What audio does the daemon have?** Assumed: one direction of a call, as mono 16-bit linear
  samples at 8, 16, 24, 32 or 48 kHz. The daemon decodes G.711 and the like.
- **How long is "slightly delayed"?** Chosen: 100 ms. Less would let out the start of a press that
  takes a while to recognize, because of a lost packet or of someone talking over it.
- **How long is a "brief dropout"?** Chosen: 20 ms, which is one lost packet. A pause of 40 ms
  separates two presses, and one in between may go either way.
- **Does a dropout count toward a press's length?** Chosen: yes, since the customer held the key
  that long, and what's left would reveal it.
- **Should tones that aren't a valid press be hidden too?** Chosen: no, since other audio has to
  stay unchanged. So tones that are too short, too faint, out of tune or buried in speech stay in
  the recording. README.md says how often a real press stays too. The alternative is to beep any
  clear tones of 15 ms or more and give no digit, as at the end of a stream. That would also cover a
  press that has lost its first or last packet, or was under way when the stream began.
- **Is a beep's length part of "the replacement sound"?** Chosen: no. A beep covers its press, so a
  recording shows how many keys were pressed and for how long. Its ends are found from the audio,
  so they can move by a block of 5 ms with the tones' waveform. Two keys differed in that way for
  0.3% of presses at 50 dB above the noise, 14% at 18 dB, and 6% after a telephone's band filter.
  With talk right beside the press it was 23%, since a beep goes on while the talk has the key's own
  frequencies. That's a hint of the key. Hiding all timing would take a much longer delay, and would
  beep out talk.
- **When a loud sound hides a key, was it held or pressed again?** Chosen: held, for up to 500 ms,
  unless six readings lack its tones. Holding on longer would double fewer digits under talk, but
  would lose more repeats and beep out more talk. At present, talk 12 dB louder than the key that
  fills a pause of 100 ms loses the repeat 16% of the time.
- **Are the limits right for real voices?** There were no recordings to try, so they were set on
  synthetic talk. Try some real calls before relying on them. They're at the top of
  src/sighting.stet.

## Rules that must always hold
1. A recording has none of a press's tones, not even at its edges.
2. The beep sounds the same whichever key was pressed.
3. A held key gives one digit, even if the line drops out briefly.
4. Audio outside the beeps comes out exactly as it went in, and in the same place.
5. After the final flush, as many samples have come out as went in.
6. Talking isn't taken for typing.
7. No audio can crash the daemon, and the way it's cut into packets changes nothing.

## Other rules
- Tones below -45 dBm0 each, or 2.5% out of tune, are no press. Nor are two keys at once.
- One key may follow another with no pause. While the first one's tones may still be there, the
  second needs 85% of the power, so that talk isn't taken for it.
- A pause of under 30 ms between two keys is beeped with them, and one of up to 40 ms may be.
- If a key's tones go on, or come back within about 60 ms, with either one more than 18 dB below
  its press, they're its echo. They're beeped, give no digit, and count as a pause. Any later,
  they're a new press.
- A pause of only 40 ms has to be clean to separate two presses of one key. An echo that's less than
  28 dB down can join them, and so can a click that's within about 15 dB of them.
- A held key is heard under any sound that leaves both its tones within 40% of their power. Noise
  that is about 20 dB louder than a press can pass for that, and keep its beep going for seconds.
- When a louder sound may be hiding a press's tones, the beep goes on, for up to 500 ms after they
  were last heard. It may likewise start up to 100 ms before the press is recognized. Two presses of
  one key count as one if such a sound fills the pause between them. A key that it hides for longer
  than 500 ms counts as let go, and gives a second digit if it's heard again.
- Tones that the end of the stream cuts off after 15 ms or more are beeped, even if they're too
  short to give a digit.
- A scrap of about 1 ms or less that a dropout cuts off from its press may stay in the recording,
  and may not count toward its length. Noise can bury one of up to 5 ms, and talk a longer one.
- A sound that starts abruptly just before a press, or stops abruptly just after one, may be beeped
  as such a scrap.
