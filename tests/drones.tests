// Presses on a line that has mains hum or a steady tone.

import /keytone { Digit }
import /src/rate { Rate }
import /src/signals {
  Detuning, KeyNumber, Mix, Percent, Span, Twist, amplitude, key_tones, symbol_of, symbols, time_of,
  tones_of,
}
import ./calls { expect_removed }
import ./daemon { Daemon, press }

test "a held key is removed under a dial tone, at each rate" {
  (hz, symbol) = (each(Rate.all).hz, each(symbols.char_list()))
  (drone_hz, percent) = each((425.0, 0.0), (400.0, 0.0), (440.0, 0.0), (425.0, 1.2))
  var line = Mix.new(1400ms, hz)
  line.add_sine(0ms, line.length(), drone_hz, -16.0)
  line.add_tones(200ms, 1200ms, tones_of(symbol).detuned(percent, percent))
  expect_removed(line, "{symbol}", [(200ms, 1200ms)])
}

test "a number is removed under hum that's 10 dB louder, and the hum alone is left" {
  var line = Mix.new(2s)
  line.add_sine(0ms, 2s, each(50.0, 60.0), -20.0)
  expect_removed(line, "", [])

  spans = [(200ms, 300ms), (400ms, 500ms), (600ms, 700ms), (800ms, 900ms)]
  percent = each(0.0, 1.2)
  for i, symbol in "5599".char_list() {
    tones = tones_of(symbol, -30.0).detuned(percent, percent)
    line.add_tones(spans[i].0, spans[i].1, tones)
  }

  expect_removed(line, "5599", spans)
}

test "a press is removed under hum and a dial tone at once, and those alone are left" {
  var line = Mix.new(600ms)
  line.add_sine(0ms, 600ms, 50.0, -20.0)
  line.add_sine(0ms, 600ms, 425.0, -31.0)
  expect_removed(line, "", [])

  symbol = each(symbols.char_list())
  press(edit line, symbol, 200ms, db: -25.0)
  expect_removed(line, "{symbol}", [(200ms, 300ms)])
}

test "an entry takes its number under hum, and silences the hum too" {
  var line = Mix.new(3s)
  line.add_sine(0ms, 3s, 60.0, -20.0)
  for (symbol, start) in [('4', 500ms), ('2', 800ms), ('#', 1100ms), ('7', 2500ms)] {
    press(edit line, symbol, start, db: -30.0)
  }

  var daemon = Daemon.new(line)
  daemon.open_at(300ms, 16, 5000ms)
  daemon.finish()
  expect daemon.got.results == [daemon.entry(:hash, "42", 300ms, 1130ms)]
  expect daemon.got.digits == [Digit { symbol: '7', position: daemon.at(2530ms) }]
  daemon.expect_unchanged(0ms, 300ms)
  daemon.expect_zeros(300ms, 2130ms)
  daemon.expect_unchanged(2130ms, 2480ms)
  daemon.expect_beep(2500ms, 2600ms)
  daemon.expect_unchanged(2620ms, 3s)
}

test "brief tones are beeped under a drone, wherever a lost packet cuts them off" {
  var line = Mix.new(200ms, 48_000)
  line.add_sine(0ms, 200ms, each(50.0, 344.0), -25.0)
  end = time_of(line.at(130ms) - each(0..24), line.hz)
  line.add_tones(end - 15ms, end, tones_of(each('7', '*', '2', 'C'), -18.0))
  line.silence(end, end + 20ms)
  expect_removed(line, "", [(end - 15ms, end)])
}

type Level = Int where -34 <= it <= -14
type Length = Int where 40 <= it <= 120  // In milliseconds, as the next two are.
type Brief = Int where 10 <= it <= 20
type Gap = Int where 2 <= it <= 20
type Bass = Int where 300 <= it <= 500
type Treble = Int where 1800 <= it <= 3400

// How many dB a drone is below the loudest that README.md allows.
type Margin = Int where 0 <= it <= 20

type Drone = hum_50 | hum_60 | bass(Bass) | treble(Treble)

// A lost packet takes the drone with it, and a contact that bounces doesn't.
data Dropout { length: Gap, place: Percent, is_lost: Bool }

type Stroke = press(Length, Dropout?) | too_short(Brief)

data Touch { pause: Length, key: KeyNumber, detuning: Detuning, stroke: Stroke }

type Touches = List<Touch> where it.size <= 4

data Line { rate: Rate, level: Level, twist: Twist, offset: Percent, has_hiss: Bool }

// Returns a line that has no keys yet.
fn Line.with_drone(self, drone: Drone, margin: Margin, length: Duration) -> Mix {
  weaker = F64(@level + min(@twist, 0))
  (hz, db) = match drone {
    :hum_50 => (50, 10)
    :hum_60 => (60, 10)
    :bass(hz) => (Int(hz), -6)
    :treble(hz) => (Int(hz), -6)
  }

  var mix = Mix.new(length, @rate.hz)
  mix.add_sine(0ms, mix.length(), F64(hz), weaker + F64(db - margin))
  mix.add_offset(amplitude(weaker) * F64(@offset) / 100.0)
  if @has_hiss { mix.add_noise(weaker - 30.0, @level) }
  mix
}

test "a drone changes no digit, and hides no press or brief tones from the beep" (
  line: Line,
  drone: Drone,
  margin: Margin,
  touches: Touches,
) {
  var mix = line.with_drone(drone, margin, 100ms + 240ms * touches.size), to = 20ms
  var spans = List<Span>(), typed = ""
  for touch in touches {
    (from, before) = (to + touch.pause * 1ms, copy mix.values)
    to = from + match touch.stroke {
      :press(length, _) => length * 1ms
      :too_short(length) => length * 1ms
    }

    mix.add_tones(from, to, key_tones(touch.key, line.level, line.twist, touch.detuning))
    spans.push((from, to))
    :press(length, dropout) = touch.stroke else continue
    typed.push_char(symbol_of(touch.key))
    gap = dropout else continue

    // NOTES.md says that noise can bury a scrap of up to 5 ms.
    start = from + 5ms + (length - gap.length - 10) * gap.place / 100 * 1ms
    for i in mix.at(start)..mix.at(start + gap.length * 1ms) {
      mix.values[i] = if gap.is_lost { 0.0 } else { before[i] }
    }
  }

  expect_removed(mix, typed, spans)
}

test "a drone doesn't hide the shortest press, even if they start together" (
  line: Line,
  drone: Drone,
  key: KeyNumber,
  detuning: Detuning,
) {
  var mix = line.with_drone(drone, 0, 100ms)
  mix.add_tones(0ms, 40ms, key_tones(key, line.level, line.twist, detuning))
  expect_removed(mix, "{symbol_of(key)}", [(0ms, 40ms)])
}
