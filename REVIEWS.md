# Reviews

## 2027-01-08, at 25c9d2c
I drove the C release from callers that aren't committed, on synthetic audio at all five rates.
About a million calls had one or two presses across the table's limits, with G.711, a band filter,
noise, hum, offsets, clipping, fades, contact bounce, overlapping keys, dropouts, and a call's start
or end. I also tried what the table refuses, extreme audio, empty buffers, the demo, and a recording
fed back in. In 3,000 calls with losses, entries and packets of any size, every sample matched a
model of my own. I found no fault in the filling or the private stretches, no panic and nothing
slow. No real voices were tried.

Below, a call is at 8 kHz on a silent line, and each tone starts at phase zero.

### Bugs, worst first
1. **Mains hum leaves whole presses in the recording, and loses their digits.**
   - Input: 50 Hz at -30 dBm0 throughout a call of 1,400 ms. A key sounds from 200 to 1,200 ms, with
     each tone at -30 dBm0 and 1.2% sharp.
   - Right: its digit once, and a beep over the press. It's within every limit of README.md's table,
     and rule 1 applies. Hum is far from the keypad's tones, and isn't among the documented gaps.
   - Seen: no digit, and the recording equals the input, for all 16 keys at every rate. After a
     300 Hz high-pass filter, this library reads all 16 keys from that audio.
   - At 8 kHz the same befalls all 16 with 60 Hz, or in tune from 200 to 240 ms, or in tune for the
     whole second with the hum at -20 dBm0. Hum 6 dB below each tone lost no press.
2. **On a line with an offset, a packet that's lost in a pause joins two presses.**
   - Input: 5,000 is added to every sample. Key 5 sounds from 110 to 210 ms and from 250 to 350 ms,
     with each tone at -10 dBm0, which peaks at 7,218. The packet from 220 to 240 ms is lost, and is
     either reported or pushed as silence.
   - Right: 5 twice. README.md says that a pause of 40 ms starts a new press, and that an offset as
     large as the tones does no harm. With only the offset, or only the loss, it is 5 twice.
   - Seen: 5 once, and one beep from 105 to 355 ms. So the number is a digit short, with no warning.
   - It befell 171 of 10,000 pairs with a pause of 40 to 80 ms, a packet lost in it, and an offset
     of up to the weaker tone's peak. It takes a short pause and a large offset.
3. **A dropout of 1 ms leaves brief tones in the recording.**
   - Input: a key sounds from 100 to 120 ms, with each tone at -10 dBm0. The samples from 110 to
     111 ms are zero, as when a contact bounces.
   - Right: a beep, and no digit. A dropout of up to 20 ms is bridged, and tones that would be a
     press but for their length are beeped. The first 10 ms alone are beeped, and so is the whole
     with a dropout of 2 ms. README.md excuses tones with over 2% of "something else", but there's
     no other sound here.
   - Seen: the recording equals the input, for all 16 keys at every rate. At 8 kHz, the strongest
     row and column in it gave the key all 16 times.
   - With the dropout anywhere, it befell 91% of tones of 22 ms, 58% at 26 ms, and 4% at 30 ms.
4. **Tones that a hang-up cuts off stay in the recording, if a louder sound came just before.**
   - Input: 440 Hz at -10 dBm0 from 0 to 303 ms. A key sounds from 303 to 318 ms, with each tone at
     -25 dBm0, and the call is flushed there.
   - Right: those 15 ms are beeped. NOTES.md says that they are, "with or without quiet before
     them". They are without the 440 Hz.
   - Seen: the recording equals the input, for all 16 keys. With 16 ms of tones it does for six of
     them, and with 17 ms for none. Noise in place of the 440 Hz can do the same.

### For the owner to decide
README.md or NOTES.md names most of these, so they aren't counted as bugs. Each could hurt a user.
- **Filling can make a key readable.** Take 440 Hz at -20 dBm0 until 185 ms, a key at -10 dBm0 from
  185 to 400 ms, and a loss from 200 to 240 ms. The digit is right, but the press's first 15 ms stay
  in the recording and are repeated. This library read all 16 keys back, and none when silence was
  pushed. With no sound before the press, up to 8 ms stayed, and it read none.
- **Two lost packets in a row double a digit.** Key 5 from 100 to 400 ms, with 200 to 240 ms
  reported lost, gives 5 twice. The ticket asks for that, though the library now knows that it was
  no pause. With 3% of packets lost at random, 2.3% of 3,000 numbers of 16 digits came out wrong,
  nearly all too long. With as many lost in bursts that average two packets, 17% did, and 6% left
  over 3 ms of a press in the recording. README.md warns only that talk can make a number wrong.
- **A press that starts under loud noise is missed, and stays in the recording.** Under white noise
  as loud as each tone, that befell 82% of presses of 40 ms in tune, and all of 100 ms that were
  1.2% sharp. Noise 6 dB below each tone lost no press. README.md's figures of 15 to 18 dB are only
  for a key that was recognized before the noise began.
- **A loss lets out the end of a private stretch.** In a ramp whose stretch ends at sample 16,000, a
  packet lost there comes out as 15,840 to 15,999, which the stretch had silenced.
- **Talk over a press, or right beside a short one, can leave it in the recording.** Only an entry
  rules that out. I didn't measure README.md's rates for talk again.
- **`scrub 8000 call.raw < call.raw` empties the file and exits with 0.** It's only the demo.

### What the claims leave out
In a scratch copy I made two slips together, and `stet prove` still proved all 165 claims.
README.md now names both gaps.
- The tracker is given no sighting, so that no press is ever recognized.
- A key is forgotten as soon as it's let go, so that its echo isn't listened for.

## 2027-01-08, a second review, at 3cc2ae3
The code is the same, so the four bugs above still stand. I drove the C release from callers that
aren't committed, on synthetic audio, mostly at 8 kHz. I tried what that review didn't: a line's own
tones, buzz and chords, sound above 4 kHz, echoes, changes of gain, harmonics, jumps of phase,
dropouts that aren't zeros, and many dropouts in one press. No real voices or music were tried.

These showed no fault: 16,000 numbers of 16 digits across the table's limits, half with a dropout
in every press; eight threads at once; a caller with floating-point traps on and another rounding
mode; an entry across sample 2^32; and a search of the remover's memory for an ended entry's digits.
Nothing panicked. The slowest audio that I could make took 4.7 s an hour.

Calls are set up as above. Each bug's input gave the same at all five rates, unless it names one.

### Bugs, worst first
1. **One faint, steady tone leaves whole presses of some keys in the recording, and loses their
   digits.**
   - Input: 425 Hz, a common dial and ringing tone, at -16 dBm0 throughout a call of 1,400 ms. Key 0
     sounds in tune from 200 to 1,200 ms, with each tone at -10 dBm0.
   - Right: 0 once, and a beep over the press. It's within every limit of README.md's table, there's
     no talk, and rule 1 applies. With white noise of that power at 8 kHz, all 16 keys are found.
   - Seen: no digit, and the recording equals the input. So too for 9, `*` and `#`, but for no other
     key. Unlike the hum above, this is 6 dB below each tone. Key 9, 1.2% sharp, is lost with the
     425 Hz at -25 dBm0, which is 15 dB below.
   - At -16 dBm0, 440 Hz loses 9, 1,400 Hz loses 1, A and D, and 400 Hz, the beep's own pitch, loses
     5, 9, `*`, 0 and `#` (tried at 8 and 48 kHz).
   - With a tone anywhere from 300 to 3,400 Hz, and presses of 100 ms tuned within 1.5%, 14% of
     8,000 were lost at 6 dB below, 4% at 12 dB, 2% at 15 dB, and none at 18 dB.
2. **A steady sound after a press keeps its beep going without end, and swallows the key's next
   press.**
   - Input: in a call of 20 s, key 4 sounds from 100 to 200 ms, with each tone at -25 dBm0. A chord
     of 262, 330 and 392 Hz sounds from 200 ms to the end. Each note has its first eight harmonics,
     the nth at -15 dBm0 less 20 log10(n) dB.
   - Right: the beep ends by about 720 ms, and the rest is unchanged. NOTES.md gives a hidden key
     500 ms, and rule 4 applies. The chord is no key: alone, it gives no digit and comes out
     unchanged.
   - Seen: one beep from 95 ms to the call's end, so 19 s of the recording are lost. So too for 5.
     At 8 kHz, B's beep does the same and the other 13 end by 700 ms, which also hints at the key.
   - At 8 kHz, add key 4 from 10,000 to 10,100 ms at -5 dBm0. The right answer is 4 twice, and it
     gives 4 once. Without the first press, it does find the second.
   - A buzz does the same: key 7 at -30 dBm0, and then harmonics 3 to 28 of 120 Hz at -33 dBm0 each.
     The sound has to be louder than the key, and come within 40 ms of its end.
3. **A short press is lost whole if a dropout in it isn't plain silence.** In each case the right
   answer is the digit and a beep, since the press lasts 40 ms or more and a dropout of up to 20 ms
   is bridged. Each gave no digit, and the recording equals the input. Each tone is at -10 dBm0.
   - A gateway has filled a lost packet by repeating the one before. At 8 kHz, key 2 sounds from 120
     to 170 ms, 1% flat, and the samples from 140 to 160 ms are a copy of those from 120 to 140 ms.
     So too for 0 and `#`. With zeros there, all three are found and beeped. It befell 3% of presses
     of 50 ms with a repeated packet, 2% at 55 ms, and hardly any at 60 ms.
   - The level only dips. Key `*` sounds in tune from 104 to 144 ms, and the samples from 114 to
     134 ms are divided by 4. With zeros there, it's found. This is rare: 5 of 3,200 such dips.
   - The tones start afresh after the dropout. Key 6, 1.4% flat, sounds from 100 to 130 ms and from
     131 to 140 ms. With a dropout of 2 ms, it's found. This is rarer: 7 of 32,000 presses of 40 ms.

### For the owner to decide
- **A late echo doubles every digit.** A key at -10 dBm0 from 100 to 200 ms, with an echo 30 dB down
  from 300 to 400 ms, gives its digit twice, for all 16 keys. NOTES.md says so, but README.md's
  warning on wrong numbers names only talk, and a long line can have such an echo.
- **A tone that starts well before its partner stays in the recording.** With the low tone from
  100 ms and the high one from 250 ms, the digit is right, but 80 ms of the low tone stay, which
  tells the key's row. A lead of 40 ms left nothing. It follows from the delay of 100 ms.
- **`keytone_drop_Remover` doesn't wipe an open entry's digits.** They stay as text in the daemon's
  memory, and so in a core dump. Ending the entry or flushing does wipe them. README.md doesn't tell
  a daemon to flush a call that it abandons.
