# Notes

## Rules that must always hold
1. A recording has none of a press's tones, not even at its edges. A key can't be read from it just
   because its tones were brief or loud, because the line hums, or because a loss was reported.
2. The beep sounds the same whichever key was pressed.
3. A held key gives one digit, even if the line drops out briefly.
4. Talking isn't taken for typing, and no sound but a key's own keeps its beep going without end.
5. Pushed audio outside the beeps and the private stretches comes out exactly as it went in, and in
   the same place. After the final flush, as many samples have come out as were pushed or lost.
6. An entry silences its private stretch, whatever the audio holds, and nothing else of the
   recording changes. The stretch runs from the entry's opening until 1 s after its end, or to the
   call's end if that's sooner.
7. Each press goes to one entry or to the digit callback, never both and never neither.
8. The daemon gets each entry's result exactly once, by the time the call that ended it returns.
   Nothing of an entry reaches the next entry or call.
9. Digits, entries' results and every sample that wasn't lost are as if silence had been pushed for
   each loss.
10. No audio can crash the daemon. The way it's cut into packets changes nothing, and nor does the
    way a loss is cut into reports.

## Other rules
These are the rules that neither SPEC.md nor README.md gives.

### Entries
- An entry that's refused for several reasons gives the first of these: its count of digits, its
  wait, and that one is open.
- A press that's recognized at the very position where the daemon opens or cancels an entry comes
  first, unless it's the flush that recognizes it. Such a press also comes after a wait that runs
  out on the call's last sample, so it goes to the digit callback.

### Presses
- Tones below -45 dBm0 each, or 2.5% out of tune, are no press. Nor are two keys at once.
- A drone counts as quiet, once it has sounded for up to 60 ms with little else, or for 20 ms with
  only a key. Until then it's a sound like any other. A line may have hum and a tone at once.
- One key may follow another with no pause. While the first one's tones may still be there, the
  second needs 85% of the power, so that talk isn't taken for it.
- If a key's tones go on, or come back within about 60 ms, with either one more than 18 dB below
  its press, they're its echo. They're beeped, give no digit, and count as a pause. Any later,
  they're a new press.
- A gap of between 20 and 40 ms in one key's tones may count as a dropout or as a pause. One of only
  40 ms has to be clean to be a pause. An echo that's less than 28 dB down can join the two presses,
  and so can a click that's within about 15 dB of them. So can another key's brief tones, in a
  somewhat longer pause.
- A held key is heard under any sound that leaves both its tones steady, and under white noise of up
  to about 18 dB more than each. From about 12 dB up, noise also counts as a sound that may be
  hiding it. A key that may be hidden counts as held for up to 500 ms after it was last heard, so
  two presses of one key count as one if a louder sound fills the pause between them. A key that's
  hidden for longer counts as let go, and gives a second digit if it's heard again.
- Brief tones are a press if a sound within 24 ms passes for a scrap of the same key beyond a lost
  packet. Talk that starts or stops abruptly 20 ms away does so 2% of the time. The tones are beeped
  either way.

### Beeps
- A pause of under 30 ms between two keys is beeped with them, and one of up to 40 ms may be. That
  goes for brief tones too.
- Under a sound that may be hiding a key, its beep may start up to 100 ms before its press is
  recognized.
- The quiet that brief tones need to be beeped is 25 dB below their weaker tone, or the call's start
  or end. Tones that are too faint, out of tune or buried in talk stay in the recording.
- Tones that a hang-up cuts off after 15 ms or more are beeped, with or without quiet before them.
  If a louder sound came just before, they need 17 ms.
- A scrap of about 1 ms or less that a dropout cuts off from its press may stay in the recording,
  and may not count toward its length. Noise can bury one of up to 5 ms, and talk a longer one.
- A sound that starts abruptly just before a press, or stops abruptly just after one, may be beeped
  as a scrap of it. So may a pulse of talk or a fainter key's tones, within 24 ms of brief tones.
