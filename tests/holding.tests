// A key that's held while other things sound on the line.

import /src/rate { Rate }
import /src/signals {
  KeyNumber, Mix, Permille, Twist, key_tones, keypad_hz, samples_in, symbol_of, tick, tones_of,
}
import ./calls { expect_beeps, expect_removed, run_mix }

test "a key stays held and beeped through a second of a louder sound" {
  var press = Mix.new(1400ms)
  press.add_tones(50ms, 1300ms, tones_of('4', -25.0))
  var line = copy press
  line.add_sine(150ms, 1150ms, 500.0, -8.0)
  expect_removed(line, "4", [press.span()])
}

test "a key stays held and beeped through 400 ms of much louder noise" {
  seed = each(0..100)
  symbol = symbol_of(seed % 16)
  var press = Mix.new(1200ms)
  press.add_tones(100ms, 1100ms, tones_of(symbol, -20.0))
  var line = copy press
  line.add_noise_between(400ms, 800ms, -2.0, seed)
  expect_removed(line, "{symbol}", [press.span()])
}

test "scattered dips under noise don't add up to letting a key go" {
  var press = Mix.new(700ms)
  press.add_tones(50ms, 650ms, tones_of('D', -30.0))
  var line = copy press
  line.add_noise_between(110ms, 590ms, each(-20.0, -18.0, -16.0, -14.0), 21_057)
  expect_removed(line, "D", [press.span()])
}

test "a key that's heard under a whistle then stays held for 400 ms that hide it" {
  var press = Mix.new(1250ms)
  press.add_tones(50ms, 1200ms, tones_of('4', -40.0))
  var line = copy press
  hidden = 150ms + 50ms * each(0..12)
  line.add_sine(125ms, hidden, 2600.0, -15.0)
  line.add_noise_between(hidden, hidden + 400ms, -8.0, samples_in(hidden))
  expect_removed(line, "4", [press.span()])
}

test "noise keeps a beep going for 520 ms at most" {
  seed = each(0..100)
  symbol = symbol_of(seed % 16)
  var line = Mix.new(5200ms)
  line.add_tones(100ms, 200ms, tones_of(symbol, -30.0))
  line.add_noise_between(200ms, 5200ms, -10.0, seed)
  outcome = run_mix(line)
  expect outcome.typed() == "{symbol}"
  is_unchanged = outcome.audio[line.at(720ms)..] == line.samples()[line.at(720ms)..]
  expect is_unchanged
}

type Level = Int where -34 <= it <= -28
type Milliseconds = Int where 0 <= it <= 900
type Loudness = Int where -20 <= it <= 20
type Bass = Int where 100 <= it <= 500
type Treble = Int where 1900 <= it <= 3400
type Tone = Int where 0 <= it < 8
type NoiseLoudness = Int where 0 <= it <= 28
type Seed = u16

// At any more, a harmonic alone would be nearly as pure as a key that was pressed harder.
type HarmonicLoudness = Int where 0 <= it <= 9

// A vowel or noise can hide a key's tones, and NOTES.md says that a key is let go after 500 ms.
type Burst = Int where 0 <= it <= 450  // In milliseconds.

// What comes over a held key. A sound's loudness is in dB above the key's low tone. A vowel is two
// equal harmonics, of which one falls on a tone of the keypad.
type Disturbance =
  | rumble(Bass, Loudness, Milliseconds)
  | whistle(Treble, Loudness, Milliseconds)
  | vowel(Tone, Treble, HarmonicLoudness, Burst)
  | noise(NoiseLoudness, Seed, Burst)
  | lost_packet

type Disturbances = List<Disturbance> where it.size <= 3

data Hold {
  rate: Rate,
  key: KeyNumber,
  level: Level,
  twist: Twist,
  detuning: Permille,
  disturbances: Disturbances,
}

fn Disturbance.length(self) -> Duration {
  match self {
    :rumble(_, _, length) | :whistle(_, _, length) => length * 1ms
    :vowel(_, _, _, length) | :noise(_, _, length) => length * 1ms
    :lost_packet => 20ms
  }
}

fn expect_held(hold: Hold) {
  (symbol, level) = (symbol_of(hold.key), F64(hold.level))
  tones = key_tones(hold.key, hold.level, hold.twist, [hold.detuning, -hold.detuning])

  // The key sounds alone for 50 ms at first, and for 20 ms after each disturbance.
  end = 100ms + hold.disturbances.sum(disturbance => disturbance.length() + 20ms)
  var press = Mix.new(end + 50ms, hold.rate.hz)
  press.add_tones(50ms, end, tones)

  var line = copy press, from = 100ms
  for disturbance in hold.disturbances {
    to = from + disturbance.length()
    match disturbance {
      :rumble(hz, db, _) => line.add_sine(from, to, F64(hz), level + F64(db))
      :whistle(hz, db, _) => line.add_sine(from, to, F64(hz), level + F64(db))
      :vowel(tone, hz, db, _) => {
        line.add_sine(from, to, keypad_hz[tone], level + F64(db))
        line.add_sine(from, to, F64(hz), level + F64(db))
      }
      :noise(db, seed, _) => line.add_noise_between(from, to, level + F64(db), seed)
      :lost_packet => line.silence(from, to)
    }

    from = to + 20ms
  }

  expect_removed(line, "{symbol}", [press.span()])
}

test "a held key gives one digit and one beep, whatever comes over it" (hold: Hold) {
  expect_held(hold)
}

test "a harmonic that hides one of a held key's tones in every third reading is no key" {
  disturbances: Disturbances = [:lost_packet, :vowel(1, 3399, 9, 185)]
  expect_held(Hold { rate: :khz16, key: 0, level: -28, twist: -1, detuning: 8, disturbances })
}

test "noise of any level hides a key for 480 ms without ending its press" (
  key: KeyNumber,
  seed: Seed,
) {
  symbol = symbol_of(key)
  var press = Mix.new(700ms)
  press.add_tones(50ms, 650ms, tones_of(symbol, -30.0))
  for db in -24..=0 by 2 {
    var line = copy press
    line.add_noise_between(110ms, 590ms, F64(db), seed)
    expect_removed(line, "{symbol}", [press.span()])
  }
}

// Noise starts over a held key, and goes on after the key is let go.
data Outlasted { rate: Rate, key: KeyNumber, level: Level, overlap: Burst, seed: Seed }

test "noise of any level ends a beep within 520 ms of its key" (call: Outlasted) {
  (symbol, end) = (symbol_of(call.key), 100ms + call.overlap * 1ms)
  for db in 10..=25 by 5 {
    var line = Mix.new(end + 700ms, call.rate.hz)
    line.add_tones(50ms, end, key_tones(call.key, call.level))
    line.add_noise_between(100ms, line.length(), F64(call.level + db), call.seed)
    outcome = run_mix(line)
    expect outcome.typed() == "{symbol}"

    // README.md says that louder noise can bury the last few milliseconds of a press.
    (input, size, limit) = (line.samples(), line.at(end), line.at(end + 520ms))
    expect_beeps([(50ms, end - 10ms)], line.hz, input[..size], outcome.audio[..size])
    for i in limit..input.size { expect (i, outcome.audio[i]) == (i, input[i]) }
  }
}

test "a key stays held and beeped through seconds of noise" (
  key: KeyNumber,
  detuning: Permille,
  seed: Seed,
) {
  symbol = symbol_of(key)
  var press = Mix.new(2250ms)
  press.add_tones(50ms, 2200ms, key_tones(key, -30, detuning: [detuning, -detuning]))
  for db in [-24.0, -20.0, -15.0] {
    var line = copy press
    line.add_noise_between(150ms, 2150ms, db, seed)
    expect_removed(line, "{symbol}", [press.span()])
  }
}

test "20 ms between two bursts of noise is enough to hear a key again" {
  bursts: Disturbances = [:noise(0, 0, 386), :noise(27, 2, 386), :noise(24, 8, 231)]
  expect_held(Hold {
    rate: :khz16,
    key: 4,
    level: -28,
    twist: 0,
    detuning: 14,
    disturbances: bursts,
  })
}

test "a key that's wholly hidden for just under 500 ms stays held and beeped" {
  var press = Mix.new(700ms)
  press.add_tones(50ms, 650ms, tones_of('9', -35.0))
  var line = copy press
  from = 110ms + each(0..40) * tick
  line.add_noise_between(from, from + each(485ms, 495ms), -5.0, samples_in(from))
  expect_removed(line, "9", [press.span()])
}
