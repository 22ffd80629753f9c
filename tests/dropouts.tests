// The shortest presses, with the longest dropouts in them.

import /src/rate { Rate }
import /src/signals {
  Detuning, KeyNumber, Mix, Percent, Tones, Twist, key_tones, symbol_of, symbols, tones_of,
}
import ./calls { bursts, expect_removed, run_mix }

test "10 ms of a key, a dropout and 15 ms more are a press" {
  press = bursts(tones_of('5'), [(0ms, 10ms), (30ms, 45ms)], each(Rate.all))
  expect_removed(press, "5", [press.span()])
}

test "a short press survives a lost packet, wherever it falls" {
  symbol = each(symbols.char_list())
  length = each(320, 400)
  lost = 410 + 32 + each(0..=6) * (length - 160 - 64) / 6
  var press = Mix.new(1200)
  press.add_tones(410, 410 + length, tones_of(symbol))
  press.silence(lost, lost + 160)
  expect_removed(press, "{symbol}", [press.span()])
}

test "a press that's all short pieces gives one digit" {
  symbol = each(symbols.char_list())
  press = bursts(tones_of(symbol), List.filled_by(6, i => (30ms * i, 30ms * i + 10ms)))
  expect_removed(press, "{symbol}", [press.span()])
}

test "pieces that are out of tune, faint or uneven are no press" {
  key = tones_of(each('1', '5', '9', 'D', '*', 'A'))
  tones = each(
    key.detuned(-3.5, 0.0),
    key.detuned(3.5, 0.0),
    key.detuned(0.0, -3.5),
    key.detuned(0.0, 3.5),
    Tones { ..key, low_db: -50.0, high_db: -50.0 },
    Tones { ..key, high_db: -22.0 },
    Tones { ..key, low_db: -20.0 },
  )

  mix = bursts(tones, [(0ms, 10ms), (30ms, 40ms)])
  expect_removed(mix, "", [])
}

test "pieces are no press unless they're all of one key" {
  var mix = Mix.new(1200)
  (key_at, other_at) = each((400, 680), (680, 400))
  mix.add_tones(key_at, key_at + 120, tones_of('5'))
  mix.add_tones(other_at, other_at + 100, tones_of(each('2', '4', '6', '8')))
  expect run_mix(mix).typed() == ""
}

test "pieces that span only 20 ms, or that a pause of 40 ms separates, are no press" {
  spans = each([(0ms, 10ms), (15ms, 20ms)], [(0ms, 10ms), (50ms, 60ms)])
  expect run_mix(bursts(tones_of(each(symbols.char_list())), spans)).typed() == ""
}

test "a short press and the pieces of its echo give one digit" {
  symbol = each(symbols.char_list())
  var mix = Mix.new(1600)
  mix.add_tones(400, 720, tones_of(symbol))
  for from in [760, 1000] { mix.add_tones(from, from + 120, tones_of(symbol, -35.0)) }
  expect run_mix(mix).typed() == "{symbol}"
}

// A press of 80 ms, with 2 ms cut off from each end by a dropout.
fn with_scraps(symbol: Char, from: Int, dropout: Int) -> Mix {
  var press = Mix.new(1200)
  press.add_tones(from, from + 640, tones_of(symbol))
  press.silence(from + 16, from + 16 + dropout)
  press.silence(from + 624 - dropout, from + 624)
  press
}

test "scraps beyond a dropout of any length are beeped, and alike for every key" {
  (from, dropout) = (each(203, 222, 237), 8 * each(2, 4, 7, 9, 10, 12, 20))
  press = with_scraps('1', from, dropout)
  expect_removed(press, "1", [press.span()])
  expected = run_mix(press).audio
  for symbol in symbols.chars {
    is_same = run_mix(with_scraps(symbol, from, dropout)).audio == expected
    expect (symbol, is_same) == (symbol, true)
  }
}

test "scraps are beeped on a line with some hiss" {
  symbol = each(symbols.char_list())
  press = with_scraps(symbol, 200 + 4 * each(0..10), each(56, 62, 68))
  var line = copy press
  line.add_noise(-35.0)
  expect_removed(line, "{symbol}", [press.span()])
}

test "a short press survives a lost packet on a line with a constant offset" {
  var line = Mix.new(1200)
  line.add_tones(410, 730, tones_of('5', -30.0))
  line.add_offset(each(-500.0, 500.0))
  line.silence(490, 650)
  expect_removed(line, "5", [(410, 730)])
}

// Presses a key twice for 40 ms, 40 ms apart, with a dropout in the second press.
fn expect_repeat(symbol: Char, first: Tones, second: Tones, lost: (Int, Int), rate: Rate) {
  tick = rate.hz / 8000
  spans = [(320 * tick, 640 * tick), (960 * tick, 1280 * tick)]
  var line = Mix.new(1600 * tick, rate.hz)
  line.add_tones(spans[0].0, spans[0].1, first)
  line.add_tones(spans[1].0, spans[1].1, second)
  line.silence((960 + lost.0) * tick, (960 + lost.1) * tick)
  expect_removed(line, "{symbol}{symbol}", spans)
}

test "a dropout doesn't make a repeat with a fainter high tone into an echo" {
  key = tones_of('2', -9.0)
  (first, second) = (Tones { ..key, high_db: -4.0 }, Tones { ..key, high_db: -17.0 })
  expect_repeat('2', first, second, (60, 89), :khz24)
}

test "a repeat with either tone or both 14 dB fainter is a press, wherever it drops out" {
  symbol = each('A', '6', '8', '*')
  key = tones_of(symbol, -20.0)
  (first, second) = each(
    (Tones { ..key, high_db: -14.0 }, Tones { ..key, high_db: -28.0 }),
    (Tones { ..key, low_db: -12.0 }, Tones { ..key, low_db: -26.0 }),
    (tones_of(symbol, -6.0), key),
  )

  length = each(16, 29, 45, 70, 110, 160)
  from = 16 + (288 - length) * each(0..=20) / 20
  expect_repeat(symbol, first, second, (from, from + length), :khz8)
}

fn one_press(tones: Tones, from: Int, to: Int) -> Mix {
  var press = Mix.new(3200)
  press.add_tones(8 * from, 8 * to, tones)
  press
}

test "a short press survives a packet that a gateway has repeated" {
  symbol = each('2', '0', '#')
  var press = one_press(tones_of(symbol).detuned(-1.0, -1.0), 120, 170)
  press.values.copy_items(8 * 120, 8 * 140, 8 * 20)
  expect_removed(press, "{symbol}", [press.span()])
}

test "a short press survives a dip in its level" {
  var press = one_press(tones_of('*'), 104, 144)
  for edit value in press.values[8 * 114..8 * 134] { value /= 4.0 }
  expect_removed(press, "*", [press.span()])
}

test "a short press survives tones that start afresh" {
  tones = tones_of('6').detuned(-1.4, -1.4)
  var press = one_press(tones, 100, 130)
  press.add_tones(8 * 131, 8 * 140, tones)
  expect_removed(press, "6", [press.span()])
}

// Times are in ticks, which are samples at 8 kHz.
const ms = 8

type Level = Int where -34 <= it <= -9
type Start = Int where 40 * ms <= it < 45 * ms
type Length = Int where 40 * ms <= it <= 70 * ms
type Gap = Int where 0 <= it <= 20 * ms

data Stroke { rate: Rate, key: KeyNumber, level: Level, twist: Twist, detuning: Detuning }

// What a dropout has: what came just before it, a part of the tones' amplitude, or silence after
// which they start afresh.
type Filling = repeat | dip(Percent) | restart

data Break { filling: Filling, length: Gap, place: Percent }

// Returns tones that have a break in them, at least 2 ms from either end.
fn Stroke.broken(self, start: Int, length: Int, gap: Break) -> Mix {
  tones = key_tones(@key, @level, @twist, @detuning)
  tick = @rate.hz / 8000
  from = (start + 2 * ms + (length - gap.length - 4 * ms) * gap.place / 100) * tick
  (size, end) = (gap.length * tick, (start + length) * tick)
  var press = Mix.new(end + 50 * ms * tick, @rate.hz)
  press.add_tones(start * tick, if gap.filling is :restart { from } else { end }, tones)
  match gap.filling {
    :repeat => press.values.copy_items(from - size, from, size)
    :dip(percent) => {
      for edit value in press.values[from..from + size] { value *= F64(percent) / 100.0 }
    }
    :restart => press.add_tones(from + size, end, tones)
  }

  press
}

test "a short press survives a dropout, whatever fills it" (
  stroke: Stroke,
  start: Start,
  length: Length,
  gap: Break,
) {
  // A whole packet is the likeliest length, and the hardest.
  for size in [gap.length, 20 * ms] {
    press = stroke.broken(start, length, Break { ..gap, length: size })
    expect_removed(press, "{symbol_of(stroke.key)}", [press.span()])
  }
}
