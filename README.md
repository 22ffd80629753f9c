# keytone
A library for C that finds telephone keypad tones (DTMF) in live audio. It hands over each digit by
callback, and returns the audio 100 ms later with each press replaced by a 400 Hz beep.

## Try it
```sh
stet release keytone.stet --lib c -o out
cc -O2 -iquote out hosts/c/scrub.c out/keytone_rt.c out/libkeytone.a -pthread -o out/scrub
cc -O2 hosts/c/dial.c -lm -o out/dial
out/dial '42#' | out/scrub 8000 out/recording.raw
```
```text
4 at 0.130 s
2 at 0.330 s
# at 0.530 s
```

## Call it
[hosts/c/scrub.c](hosts/c/scrub.c) is a whole caller to start from, and out/keytone.h documents
each call.

| Call | What it does |
|-|-|
| `keytone_Rate_from_hz(hz)` | Finds the rate: 8, 16, 24, 32 or 48 kHz. |
| `keytone_Remover_new(rate, &remover)` | Sets up a remover, in memory of yours. |
| `keytone_Remover_push(&remover, audio, on_digit, context)` | Takes any number of mono 16-bit linear samples, overwrites them with the output, and returns its size. That's smaller than the input during the first 100 ms. |
| `keytone_Remover_flush(&remover, output, on_digit, context)` | Writes the last 100 ms, and leaves the remover as new. Room for `keytone_max_delay` samples is always enough. |

- Give each direction of a call its own remover, before any mixing.
- Push silence in place of a lost packet.
- Removers share nothing, so each can be on its own thread. A callback can't be null, and mustn't
  use the remover that called it.

## What counts as a press
| | Accepted | Refused |
|-|-|-|
| Length | 40 ms or more | 20 ms or less |
| Each frequency | within 1.5% | 3.5% out |
| Each tone's level | -3 to -42 dBm0 | -50 dBm0 |
| The high tone, beside the low one | -8 to +6 dB | -12 or +10 dB |

A dropout of up to 20 ms is bridged, and a pause of 40 ms starts a new press. A beep usually
reaches 5 to 15 ms beyond each end of its press. [NOTES.md](NOTES.md) has the finer rules.

**Talk over a press can hide it, and its tones then stay in the recording.** On synthetic talk,
no press of 100 ms was missed in 2,000 when it was 15 dB louder than the talk. At 10 dB, 1% were
missed, at 5 dB 10%, and at the same level 27%. Longer presses were all found, but about as often too
late to beep their start. Nonstop synthetic vowels gave 15 false digits an hour. Real voices haven't
been tried.

An hour at 8 kHz takes about 0.2 s of one core.

## What's proved
- The output lags by the fixed delay, and after a flush as many samples have come out as went in.
- Each sample that comes out is the one that went in at that position, or else the beep's. The
  beep's sample depends only on the rate and the position.
- Pushes change no sample until they've given a digit.
- A key that counts as held isn't given again. Unless another key is pressed, it stays held while
  its tones are heard, and through five readings (one each 5 ms) without them. Hearing them is only
  tested.
- A flush fails only if its buffer is too small, and then changes nothing.
- Making a remover, pushing and flushing don't panic, unless a stream passes 2^56 samples. The rate
  that C passes is checked at run time, and a bad one aborts.

## What's only tested
Everything about what the audio holds: that presses give the right digits and talk gives none, that
a beep covers all of its press and little else, and that on a silent line every key leaves the same
recording. So is that the size of the packets changes nothing, and that the library uses no heap.
[hosts/c/tests.c](hosts/c/tests.c) tests the built library on an hour's call with G.711 distortion
and lost packets, and test/hosts.sh builds and runs it.
