# Notes

## Open questions about the spec
- **What audio does the daemon have?** Assumed: one direction of a call, as mono 16-bit linear
  samples at 8, 16, 24, 32 or 48 kHz. The daemon decodes G.711 and the like.
- **How long is "slightly delayed"?** Chosen: 100 ms. Less would let out the start of a press that
  takes a while to recognize, because of a lost packet or of someone talking over it.
- **How long is a "brief dropout"?** Chosen: 20 ms, which is one lost packet. A pause of 40 ms
  separates two presses, and one in between may go either way.
- **Does a dropout count toward a press's length?** Chosen: yes, since the customer held the key
  that long, and what's left would reveal it.
- **Are the limits right for real voices?** There were no recordings to try, so they were set on
  synthetic talk. Try some real calls before relying on them. They're at the top of
  src/sighting.stet.

## Rules that must always hold
1. A recording has none of a press's tones, not even at its edges. A key can't be read from it just
   because its tones were brief or loud, because the line hums, or because a loss was reported.
2. The beep sounds the same whichever key was pressed.
3. A held key gives one digit, even if the line drops out briefly.
4. Pushed audio outside the beeps and the private stretches comes out exactly as it went in, and in
   the same place. That goes for silence too.
5. After the final flush, as many samples have come out as were pushed or reported lost.
6. Talking isn't taken for typing, and no sound but a key's own keeps its beep going without end.
7. No audio can crash the daemon. The way it's cut into packets changes nothing, and nor does the
   way a loss is cut into reports.
8. A private stretch is silent, whatever the audio holds. It runs from an entry's opening until 1 s
   after its end, or to the call's end if that's sooner.
9. Outside private stretches, the recording is what it would be with no entry.
10. Each press goes to one entry or to the digit callback, never both and never neither.
11. The daemon gets each entry's result exactly once, by the time the call that ended it returns.
    Nothing of an entry reaches the next entry or call.
12. Digits, entries' results and every sample that wasn't lost are as if silence had been pushed for
    each loss.

## Other rules
- Outside beeps and private stretches, the first 60 ms of a loss repeat the recording of 20 ms
  before, as it would be with no entry, and the rest is zeros. If the 20 ms before the loss may hold
  a key, it's all zeros. Only a pushed sample ends a loss.
- A beep covers lost samples and is repeated. So a loss just after a press can draw out its beep, or
  repeat the end of it, for 60 ms.
- If a call ends on the very sample where an entry's wait runs out, the push or the report that
  brings that sample times the entry out. A press that only the flush recognizes then goes to the
  digit callback.
- An entry that's refused for several reasons gives the first of these: its count of digits, its
  wait, and that one is open.
- A to D and `*` start an entry's wait again, as digits do. So an entry has no longest length.
- A press that's recognized at the very position where the daemon opens or cancels an entry comes
  first, unless it's the flush that recognizes it.
- Tones below -45 dBm0 each, or 2.5% out of tune, are no press. Nor are two keys at once.
- A drone counts as quiet, once it has sounded for up to 60 ms with little else, or for 20 ms with
  only a key. Until then it's a sound like any other. A line may have hum and a tone at once.
- One key may follow another with no pause. While the first one's tones may still be there, the
  second needs 85% of the power, so that talk isn't taken for it.
- A pause of under 30 ms between two keys is beeped with them, and one of up to 40 ms may be. That
  goes for brief tones too.
- If a key's tones go on, or come back within about 60 ms, with either one more than 18 dB below
  its press, they're its echo. They're beeped, give no digit, and count as a pause. Any later,
  they're a new press.
- A pause of only 40 ms has to be clean to separate two presses of one key. An echo that's less than
  28 dB down can join them, and so can a click that's within about 15 dB of them. So can another
  key's brief tones, in a somewhat longer pause.
- A held key is heard under any sound that leaves both its tones steady, and under white noise of up
  to about 18 dB more than each. Noise alone keeps a beep going for 520 ms at most. From about 12 dB
  up, it counts as a sound that may be hiding the key.
- Where the audio can't show whether a key was held or pressed again, it counts as held, and its
  beep goes on, for up to 500 ms after its tones were last heard. So two presses of one key count as
  one if a louder sound fills the pause between them. A key that's hidden for longer counts as let
  go, and gives a second digit if it's heard again. Under such a sound, a beep may likewise start up
  to 100 ms before its press is recognized.
- The quiet that brief tones need to be beeped is 25 dB below their weaker tone, or the call's start
  or end. Hiding them adds, loses and delays no digit. Tones that are too faint, out of tune or
  buried in talk stay in the recording.
- Brief tones are a press if a sound within 24 ms passes for a scrap of the same key beyond a lost
  packet. Talk that starts or stops abruptly 20 ms away does so 2% of the time. The tones are beeped
  either way.
- Tones that the end of the stream cuts off after 15 ms or more are beeped, with or without quiet
  before them.
- A beep covers its tones, so outside private stretches a recording shows how many keys were pressed
  and for how long.
- A scrap of about 1 ms or less that a dropout cuts off from its press may stay in the recording,
  and may not count toward its length. Noise can bury one of up to 5 ms, and talk a longer one.
- A sound that starts abruptly just before a press, or stops abruptly just after one, may be beeped
  as such a scrap. So may a pulse of talk or a fainter key's tones, within 24 ms of brief tones.
