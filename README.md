# keytone
keytone keeps the numbers that customers type on their phones out of call recordings. It's a library
for a media daemon in C. The daemon pushes a call's audio through it, and gets each keypad (DTMF)
digit by callback. The audio comes back 100 ms later, with each press replaced by the same 400 Hz
beep.

To ask for a number, the daemon can open an *entry*, which collects the digits and silences that
part of the recording. It can also report a lost packet, and the recording then fills in the hole.

## Before you rely on it
- **Real voices haven't been tried.** All of the tests use synthetic audio, so try some real calls
  first.
- **Use an entry for anything secret.** An entry's part of the recording is proved to be silent,
  whatever the audio holds. Elsewhere a press is only beeped if it's heard, and hearing is only
  tested. Talk or loud noise over a press can leave its tones in the recording.
- **Check an entry's number before you use it,** as by a card's check digit. Talk can hide a press,
  double it or pass for one. Two lost packets in a row can double a digit, even if they're reported,
  and so can an echo that starts 100 ms after its press ends.
- **Flush a call that you abandon.** Dropping a remover leaves an open entry's digits in memory, and
  a flush wipes them.

[Limits](#limits) lists the known ways that a digit or a recording can be wrong, and how often.

## Try it
Run these commands in this folder. The first proves, tests and builds the library, which takes a few
minutes. The demo `dial` then plays a customer's keypad, and `scrub` plays the daemon.
```sh
stet release keytone.stet --lib c -o out
cc -O2 -iquote out hosts/c/scrub.c out/keytone_rt.c out/libkeytone.a -pthread -o out/scrub
cc -O2 hosts/c/dial.c -lm -o out/dial
out/dial '42#' | out/scrub 8000 out/recording.raw
```
It writes the beeped audio to out/recording.raw, and prints the digits:
```text
4 at 0.130 s
2 at 0.330 s
# at 0.530 s
```
This opens an entry at 250 ms, for up to 16 digits, with a wait of 5,000 ms:
```sh
out/dial '742#9' | out/scrub 8000 out/recording.raw 250 16 5000
```
```text
7 at 0.130 s
entry "42" from 0.250 to 0.730 s: hash
9 at 0.930 s
```
Don't give `scrub` one file as both its input and its recording, because it empties that file.

## Call it
A *remover* handles one direction of one call, as mono 16-bit linear samples. So decode G.711 and
the like first, and give each direction its own remover, before any mixing. Push each packet as it
arrives, record what comes back, and flush when the call ends.
[hosts/c/scrub.c](hosts/c/scrub.c) is a whole caller to start from, and out/keytone.h documents
each call.

| Call | What it does |
|-|-|
| `keytone_Rate_from_hz(hz)` | It finds the rate, which has to be 8, 16, 24, 32 or 48 kHz. |
| `keytone_Remover_new(rate, &remover)` | It sets up a remover, in memory of yours. |
| `keytone_Remover_push(&remover, audio, on_digit, context, on_result, context)` | It takes any number of samples, overwrites them with the output, and returns how many that has. They're fewer than the input's during the first 100 ms. |
| `keytone_Remover_report_loss(&remover, output, on_digit, context, on_result, context)` | It takes the place of a push for lost samples, writes the output, and returns its size. |
| `keytone_Remover_flush(&remover, output, on_digit, context, on_result, context)` | It writes the last 100 ms, and leaves the remover as new. Room for `keytone_max_delay` samples is always enough. |
| `keytone_Remover_open_entry(&remover, max_digits, wait_ms)` | It opens an entry for 1 to 32 digits, with a wait of 1,000 to 60,000 ms. It refuses other values, or a second entry while one is open, and says why. |
| `keytone_Remover_entry_progress(&remover)` | It returns how many digits the open entry holds, or none if no entry is open. |
| `keytone_Remover_cancel_entry(&remover, on_result, context)` | It ends the open entry, or fails if there isn't one. |
| `keytone_drop_Remover(&remover)` | It ends the remover's use, and wipes nothing. |

Removers share nothing, so each can be on its own thread. A callback can't be null, and mustn't use
the remover that called it.

An hour at 8 kHz takes about 0.25 s of one core on a quiet line, 0.5 s for nonstop talk, and 0.9 s
under hum or a steady tone. With half its packets lost, or a key held under loud noise, it takes 1
to 1.5 s.

### Take a number in private
An entry opens before or between pushes, at the current position, which is the count of samples that
were pushed or lost. Presses that are recognized while it's open go to it, and not to `on_digit`.
0 to 9 add a digit, `*` clears the digits, and A to D add nothing. Every press starts the wait
again, so an entry has no longest length.

| Reason | Where it ends | Digits handed over |
|-|-|-|
| `full` | where its last digit is recognized | all |
| `hash` | where `#` is recognized | all, perhaps none |
| `timed_out` | one wait after its opening or latest press | all, perhaps none |
| `canceled` | where the daemon cancels it | none |
| `hung_up` | at the flush | none |

A press that's recognized just where the wait runs out still counts, and so does one that the flush
recognizes. The call that ends an entry passes its result to `on_result`, once. That has the reason,
the digits, and the positions where it opened and ended. Later presses go to `on_digit` again.

A *private stretch* runs from an entry's opening until 1 s after its end, or to the call's end. Each
of its samples comes out as zero, so it has no talk, echo or beeps. Every other sample comes out as
it would with no entry.

### Report a lost packet
Call `report_loss` where you would have pushed the packet. The buffer's size is the count of lost
samples, and what it holds is ignored. Record what comes back, as you do after a push.

Lost samples count toward the position and an entry's wait. The digits, the results and every other
sample are as if you had pushed silence. Reports with no sample pushed between them are one loss, so
a long one can go through a small buffer.

For the first 60 ms of a loss, each sample repeats the one of 20 ms before, and the rest are zeros.
Silence that you push isn't filled. Beeps and private stretches cover lost samples as they do any
others. Where the earlier sample was beeped, the beep is repeated and not the key's tones, so a loss
just after a press can draw out its beep for 60 ms. A loss just after a private stretch repeats what
would be recorded with no entry, which can be that stretch's last 20 ms.

A loss isn't filled if the 20 ms of recording before it may hold a key. They may if a low tone and a
high one of the keypad have 72% of the power in any 8 ms of them, or in their last 2 to 7 ms if
those are 6 dB louder than the rest. Some vowels pass for that, so about one lost packet of talk in
nine is left as a hole.

## What counts as a press
| | Accepted | Refused |
|-|-|-|
| Length | 40 ms or more | 20 ms or less |
| Each frequency | within 1.5% | 3.5% out |
| Each tone's level | +3 to -42 dBm0, even if their sum clips | -50 dBm0 |
| The high tone, beside the low one | -8 to +6 dB | -12 or +10 dB |

A pause of 40 ms starts a new press. A beep usually reaches 5 to 15 ms beyond each end of its press.

A dropout of up to 20 ms is bridged, and counts toward a press's length, so 10 ms of tones on each
side of a lost packet is a press. The dropout may be silence, a dip in level or a repeat of what
came before, and the tones may start afresh after it. Such a short press gives its digit up to 10 ms
after it ends, or 10.5 ms above 8 kHz.

*Brief tones* would be a press but for their length. They're beeped in the same way, and give no
digit. They have to last 10 ms, or 14 ms if they have a gap of up to 3 ms, and have 20 ms of quiet
on each side.

A press is still heard with a constant offset as large as its tones, or under a *drone*. That's hum
of 50 or 60 Hz, up to 10 dB above each tone, or one steady tone of 300 to 500 Hz or 1,800 to
3,400 Hz, at least 6 dB below each. The recording keeps a drone, outside the beeps.

[NOTES.md](NOTES.md) has the finer rules.

## What's proved
Each 5 ms, the library takes a *reading* of the last 20 ms of audio. The proofs cover what it does
about what it hears there. **Hearing keys, brief tones and quiet is only tested,** and a library
that never recognized a press would meet every claim. So only a private stretch is proved to have no
tones, and no digit is proved to be the one that was typed.

### The recording
- The output lags by 100 ms, and after a flush as many samples have come out as were pushed or lost.
- A sample in a private stretch comes out as zero, whatever the audio holds.
- Elsewhere, a pushed sample comes out as it went in, unless a beep covers it. A beep's samples
  depend only on the rate and the position.
- Outside beeps and private stretches, a loss is all zeros if the 20 ms of recording before it are
  judged to be perhaps a key's. That judgment is only tested.
- Otherwise its first 60 ms repeat the recording of 20 ms before, as it would be with no entry. The
  rest is zeros, and so is anything from before the call's start. So filling brings back nothing
  that a beep hid, and doesn't depend on it.
- A loss changes only its own samples. The other samples, the beeps, the digits and the entries'
  results are as if silence had been pushed.

### Beeps
A private stretch silences any of these.
- Every recognized press has a beep. That reaches back to the first reading with a trace of the key,
  less any quiet at that reading's start. It goes back 100 ms at most, and crosses gaps of up to
  four readings.
- The beep goes on while the key is held and heard, apart from quiet at its end. While another sound
  may be hiding the key, it goes on for up to 500 ms. When it resumes, it covers the gap, up to 100
  ms.
- Brief tones that are found are always beeped, from 5 or 10 ms before they turn loud until they're
  found.
- A beep may start up to 20 ms early, to join the last one.
- Pushes and reports beep nothing else, except for a key's echo.

### Digits
- Four readings in a row that clearly show a key are a press, unless that key is still held or
  echoing.
- A key that counts as held isn't given again, and none is given twice running within 30 ms.
- A key counts as held while it's heard, unless another is pressed or its pitch is missing. It's let
  go once six readings have surely lacked it, or after 520 ms unheard. Under a louder sound, hearing
  it takes 60 or 450 ms of audio, and the 520 ms run from the start of that.
- Once a press hasn't been clearly sighted for 510 ms, its pitch is checked every 50 ms. If that's
  missing, the key is let go and its echo is forgotten, whatever else is heard. Telling that it's
  missing is only tested.
- Each recognized press goes to the open entry, or else to `on_digit` exactly once.

### Entries
- An entry starts empty, takes its keys and ends as "Take a number in private" says, to the sample.
  Its progress is its count of digits.
- The call that ends an entry calls `on_result` exactly once. The result has no digit that was
  cleared, canceled or hung up on.
- Opening and canceling are refused in just the cases that "Call it" gives, and a refusal changes
  nothing.
- Entries change neither which presses are recognized nor where the beeps fall.

### Whole calls
- The recording, the digits and the results depend only on the rate, the samples, which of them were
  lost, and the entries that the daemon opens and cancels. How the audio is cut into packets, or a
  loss into reports, changes nothing.
- A flush ends the call as if 15 to 20 ms of silence followed, and may also beep tones that the end
  cut off. Nothing of that call reaches the next. A flush fails only if its buffer is too small, and
  then changes nothing and gives no digit or result.
- Making a remover, pushing, reporting a loss, flushing, opening and canceling don't panic, unless a
  stream passes 2^56 samples. The rate that C passes is checked at run time, and a bad one aborts.

[src/stream.stet](src/stream.stet) defines what a stream should give, [src/loss.stet](src/loss.stet)
adds its losses, [src/call.stet](src/call.stet) adds its entries, and [proved.stet](proved.stet) has
the laws of whole streams.

## What's only tested
- Everything about what the audio holds is only tested. The tests check that presses give the right
  digits and talk gives none, that a beep covers all of its press and little else, and that on a
  silent line every key leaves the same recording.
- That a held key gives just one digit is proved only for as long as the key counts as held.
- The tests check that tones of 20 ms or less give no digit, and that hiding them changes no other.
- They check that a key's echo is listened for once the key is let go, so that it's beeped and gives
  no digit.
- They check when a flush adds a beep for tones that the end of the call cut off, and where that
  beep starts.
- They check which symbol each key has, that the callbacks are passed their digit and result
  unaltered, and that the beep is 400 Hz.
- They check that an entry's result comes before any later digit of the same push, and that the
  built library uses no heap.

The limits in the table of presses are tried at every rate, and together in generated calls. Other
generated calls hold a key under louder sounds, follow it with noise, put sounds around brief tones,
and compare the recordings of two numbers. Others add a drone, follow a key with a steady sound
that's like it, break its tones, or lose packets just after them.

[hosts/c/tests.c](hosts/c/tests.c) tests the built library on an hour's call with G.711 distortion
and lost packets, on the longest number with the longest waits, and on an hour's loss. test/hosts.sh
builds and runs it. [tests/entry_model.tests](tests/entry_model.tests) and
[tests/loss_model.tests](tests/loss_model.tests) compare generated calls with models of entries and
of losses.

`stet prove --thorough` checks the proofs, and `stet test --thorough --scripts` runs the tests.

## Limits
No tones stay in a private stretch, but the missed and extra digits below befall entries too.
Outside one, a press that's missed stays in the recording. The rates come from one-off runs on
synthetic audio.

### Talk
- **Talk over a press can hide it.** No press of 100 ms was missed in 4,000 when it was 15 dB louder
  than the talk. At 10 dB, under 1% were missed, at 5 dB 10%, and at the same level 31%. Longer
  presses were all found, but about as often too late to beep their start. A key that's 1.5% out
  of tune fares worse: 1.5% were missed at 15 dB, and 38% at 5 dB.
- **Talk can pass for a press.** Nonstop synthetic vowels gave 15 to 20 false digits an hour. Talk
  that lost packets had cut up got a brief beep about once in ten hours, or once an hour if it
  clipped.
- **Louder talk can break up a held key.** Of keys held for 2 s under talk 7 dB louder, 3% gave
  extra digits, and half of those had a hole in their beep. At 17 dB louder, 7% gave extra digits.

### Noise
- **A short or out-of-tune press is mostly missed if it starts under white noise that's within 3 dB
  of each tone.** The louder levels below are for a key that was recognized before the noise began.
- **Much louder noise can break up a held key, if it lasts over 500 ms.** Of keys held under 3 s of
  white noise, none in 800 gave a second digit when that was 15 dB louder than each tone, and one
  did at 18 dB. At 20 dB a third did, and at 22 dB most did.
- **Louder noise can bury a press's end.** Under white noise 8 to 10 dB louder than each tone, up to
  7 ms was left of one press in 2,000.
- **Noise can keep a beep going.** It does so past 520 ms about once in 50,000 presses, and has been
  seen to for 650 ms.

### Steady sounds and echoes
- **A steady tone of 500 to 1,800 Hz has to be 18 dB below each of a key's tones.** There, no press
  was missed in 20,000. At 15 dB, 0.1% were, at 12 dB 2%, and at 6 dB 8%.
- **Hum's harmonics aren't allowed for.** With its third 6 dB below each tone, 2% of presses were
  missed.
- **A steady sound that has a press's own pitch keeps its beep going.** For that it needs a part
  within about 1% of each tone as that really sounded, or has to be clear enough to be a press of
  the same key. It then counts as the held key, and is beeped for as long as it lasts. That befell
  0.4% of presses that a louder chord or buzz followed. No other steady sound keeps a beep going
  past 520 ms.
- **An echo that starts 100 ms after its press ends doubles the digit.** Both are beeped.
- **A tone that starts 150 ms before its partner leaves 80 ms of itself,** because the audio is only
  held back for 100 ms.

### Lost packets and dropouts
- **Two lost packets in a row can double a digit, even if they're reported.** They're as long as a
  pause between two presses.
- **With a large offset, a packet that's lost in a pause of 40 ms can join two presses of one key.**
- **A short press that has lost a packet needs quiet around it.** Of presses of 40 to 70 ms with a
  dropout, none in 16,000 was missed on a silent line, and under 0.1% at 18 dB above noise. With no
  pause between it and another key, about 40% were, and with a pause of 20 ms about 15%. Of presses
  of 50 to 100 ms with a dropout, 5 to 10% were missed at 10 dB above talk.
- **One with a repeated packet needs more quiet still.** Of presses of 40 to 65 ms, none in 20,000
  was missed through G.711 or at 25 dB above noise. At 18 dB, 0.3% were. So were 7% of those that
  clipped, and 6% where a drone was repeated with them, which breaks the drone too.
- **A scrap of a press that a dropout cuts off can stay in the recording,** though the digit is
  given. That befell about 2% of presses with a dropout at 18 dB above noise, nearly always for a
  scrap of under 3 ms, and 11% at 15 dB above talk. Scraps of an echo are missed too, even on a
  silent line, and so are up to 5 ms of one that outlasts its press by under 15 ms.
- **A reported loss can repeat tones that are too short or too buried to notice.** Under talk 8 dB
  below each tone, no tones of 4 ms or more were repeated in 20,000 calls. At 3 dB, 2% of those of
  4 ms were, and 0.3% of those of 8 ms. At the same level, 18% and 7% were. When a loss of 40 to
  100 ms fell early in a press of 100 ms, this library read the key back from 0.1% of recordings at
  8 dB, and 0.3% at the same level. At 8 dB, that was from the press's own end, which talk had kept
  from being beeped, with repeated tones before it.

### Brief tones
- **They can be too short or too noisy to judge.** Under 9.5 ms they may stay in the recording. So
  they may if over 2% of their power is something other than a drone, or if a sound within 15 dB of
  them comes less than 15 ms before them or 10 ms after. Of tones of 10 to 40 ms, none in 20,000 was
  missed on a silent line, through G.711, when clipped, or at 25 dB above noise. At 18 dB two were.
  After a telephone's band filter 0.3% were, and so were 10% of those that fade in and out over
  2 ms.
- **A gap can leave too little of them on each side.** With one of up to 2.5 ms, none in 80,000 of
  20 ms was missed on a silent line. Under 0.1% of those of 14 ms were, 0.6% at 12 ms and a quarter
  at 10 ms. Of those that clipped, 0.5% were missed, or 2% with hiss, mostly for a gap of under
  1 ms.
- **On a hissing line, about 2% of them stay if hum stops abruptly 20 to 30 ms before them.**
- **Tones of 15 or 16 ms that a hang-up cuts off can stay if a louder sound came just before.**

### What a recording can still hint at
A recording shows how long an entry took. Outside private stretches, it shows how many keys were
pressed and for how long.

A beep's ends are found from the audio, so they can move by a block of 5 ms with the tones'
waveform. Two keys differed in that way for 0.3% of presses at 50 dB above the noise, 14% at 18 dB,
and 6% after a telephone's band filter. With talk right beside the press it was 23%, since a beep
goes on while the talk has the key's own frequencies.
