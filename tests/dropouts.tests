// The shortest presses, with the longest dropouts in them.

import /src/rate { Rate }
import /src/signals {
  Detuning, KeyNumber, Mix, Percent, Span, Tones, Twist, key_tones, symbol_of, symbols, tick,
  tones_of,
}
import ./calls { bursts, expect_removed, run_mix }

test "10 ms of a key, a dropout and 15 ms more are a press" {
  press = bursts(tones_of('5'), [(0ms, 10ms), (30ms, 45ms)], each(Rate.all))
  expect_removed(press, "5", [press.span()])
}

test "a short press survives a lost packet, wherever it falls" {
  symbol = each(symbols.char_list())
  (from, length) = (51.25ms, each(40ms, 50ms))
  lost = from + 4ms + each(0..=6) * (length - 20ms - 8ms) / 6
  var press = Mix.new(150ms)
  press.add_tones(from, from + length, tones_of(symbol))
  press.silence(lost, lost + 20ms)
  expect_removed(press, "{symbol}", [press.span()])
}

test "a press that's all short pieces gives one digit" {
  symbol = each(symbols.char_list())
  press = bursts(tones_of(symbol), List.filled_by(6, i => (30ms * i, 30ms * i + 10ms)))
  expect_removed(press, "{symbol}", [press.span()])
}

test "pieces that are out of tune, faint or uneven are no press" {
  key = tones_of(each('1', '5', '9', 'D', '*', 'A'))
  tones = each(
    key.detuned(-3.5, 0.0),
    key.detuned(3.5, 0.0),
    key.detuned(0.0, -3.5),
    key.detuned(0.0, 3.5),
    Tones { ..key, low_db: -50.0, high_db: -50.0 },
    Tones { ..key, high_db: -22.0 },
    Tones { ..key, low_db: -20.0 },
  )

  mix = bursts(tones, [(0ms, 10ms), (30ms, 40ms)])
  expect_removed(mix, "", [])
}

test "pieces are no press unless they're all of one key" {
  var mix = Mix.new(150ms)
  (key_at, other_at) = each((50ms, 85ms), (85ms, 50ms))
  mix.add_tones(key_at, key_at + 15ms, tones_of('5'))
  mix.add_tones(other_at, other_at + 12.5ms, tones_of(each('2', '4', '6', '8')))
  expect run_mix(mix).typed() == ""
}

test "pieces that span only 20 ms, or that a pause of 40 ms separates, are no press" {
  spans = each([(0ms, 10ms), (15ms, 20ms)], [(0ms, 10ms), (50ms, 60ms)])
  expect run_mix(bursts(tones_of(each(symbols.char_list())), spans)).typed() == ""
}

test "a short press and the pieces of its echo give one digit" {
  symbol = each(symbols.char_list())
  var mix = Mix.new(200ms)
  mix.add_tones(50ms, 90ms, tones_of(symbol))
  for from in [95ms, 125ms] { mix.add_tones(from, from + 15ms, tones_of(symbol, -35.0)) }
  expect run_mix(mix).typed() == "{symbol}"
}

// A press of 80 ms, with 2 ms cut off from each end by a dropout.
fn with_scraps(symbol: Char, from: Duration, dropout: Duration) -> Mix {
  var press = Mix.new(150ms)
  press.add_tones(from, from + 80ms, tones_of(symbol))
  press.silence(from + 2ms, from + 2ms + dropout)
  press.silence(from + 78ms - dropout, from + 78ms)
  press
}

test "scraps beyond a dropout of any length are beeped, and alike for every key" {
  (from, dropout) = (25ms + each(3, 22, 37) * tick, each(2, 4, 7, 9, 10, 12, 20) * 1ms)
  press = with_scraps('1', from, dropout)
  expect_removed(press, "1", [press.span()])
  expected = run_mix(press).audio
  for symbol in symbols.chars {
    is_same = run_mix(with_scraps(symbol, from, dropout)).audio == expected
    expect (symbol, is_same) == (symbol, true)
  }
}

test "scraps are beeped on a line with some hiss" {
  symbol = each(symbols.char_list())
  press = with_scraps(symbol, 25ms + each(0..10) * 0.5ms, each(7ms, 7.75ms, 8.5ms))
  var line = copy press
  line.add_noise(-35.0)
  expect_removed(line, "{symbol}", [press.span()])
}

test "a short press survives a lost packet on a line with a constant offset" {
  var line = Mix.new(150ms)
  line.add_tones(51.25ms, 91.25ms, tones_of('5', -30.0))
  line.add_offset(each(-500.0, 500.0))
  line.silence(61.25ms, 81.25ms)
  expect_removed(line, "5", [(51.25ms, 91.25ms)])
}

// Presses a key twice for 40 ms, 40 ms apart, with a dropout in the second press.
fn expect_repeat(symbol: Char, first: Tones, second: Tones, lost: Span, rate: Rate) {
  spans = [(40ms, 80ms), (120ms, 160ms)]
  var line = Mix.new(200ms, rate.hz)
  line.add_tones(spans[0].0, spans[0].1, first)
  line.add_tones(spans[1].0, spans[1].1, second)
  line.silence(spans[1].0 + lost.0, spans[1].0 + lost.1)
  expect_removed(line, "{symbol}{symbol}", spans)
}

test "a dropout doesn't make a repeat with a fainter high tone into an echo" {
  key = tones_of('2', -9.0)
  (first, second) = (Tones { ..key, high_db: -4.0 }, Tones { ..key, high_db: -17.0 })
  expect_repeat('2', first, second, (7.5ms, 11.125ms), :khz24)
}

test "a repeat with either tone or both 14 dB fainter is a press, wherever it drops out" {
  symbol = each('A', '6', '8', '*')
  key = tones_of(symbol, -20.0)
  (first, second) = each(
    (Tones { ..key, high_db: -14.0 }, Tones { ..key, high_db: -28.0 }),
    (Tones { ..key, low_db: -12.0 }, Tones { ..key, low_db: -26.0 }),
    (tones_of(symbol, -6.0), key),
  )

  length = each(16, 29, 45, 70, 110, 160) * tick
  from = 2ms + (36ms - length) * each(0..=20) / 20
  expect_repeat(symbol, first, second, (from, from + length), :khz8)
}

fn one_press(tones: Tones, from: Duration, to: Duration) -> Mix {
  var press = Mix.new(400ms)
  press.add_tones(from, to, tones)
  press
}

// Replaces a stretch with the one before it, as a gateway may for a lost packet.
fn repeat_before(edit line: Mix, from: Duration, length: Duration) {
  (position, size) = (line.at(from), line.at(length))
  line.values.copy_items(position - size, position, size)
}

test "a short press survives a packet that a gateway has repeated" {
  symbol = each('2', '0', '#')
  var press = one_press(tones_of(symbol).detuned(-1.0, -1.0), 120ms, 170ms)
  repeat_before(edit press, 140ms, 20ms)
  expect_removed(press, "{symbol}", [press.span()])
}

test "a short press survives a dip in its level" {
  var press = one_press(tones_of('*'), 104ms, 144ms)
  for edit value in press.between(114ms, 134ms) { value /= 4.0 }
  expect_removed(press, "*", [press.span()])
}

test "a short press survives tones that start afresh" {
  tones = tones_of('6').detuned(-1.4, -1.4)
  var press = one_press(tones, 100ms, 130ms)
  press.add_tones(131ms, 140ms, tones)
  expect_removed(press, "6", [press.span()])
}

type Level = Int where -34 <= it <= -9
type Start = Int where 40ms / tick <= it < 45ms / tick
type Length = Int where 40ms / tick <= it <= 70ms / tick
type Gap = Int where 0 <= it <= 20ms / tick

data Stroke { rate: Rate, key: KeyNumber, level: Level, twist: Twist, detuning: Detuning }

// What a dropout has: what came just before it, a part of the tones' amplitude, or silence after
// which they start afresh.
type Content = repeat | dip(Percent) | restart

data Break { content: Content, length: Gap, place: Percent }

// Returns tones that have a break in them, at least 2 ms from either end.
fn Stroke.broken(self, start: Duration, length: Duration, gap: Break) -> Mix {
  tones = key_tones(@key, @level, @twist, @detuning)
  (gap_length, end) = (gap.length * tick, start + length)
  from = start + 2ms + ((length - gap_length - 4ms) * gap.place / 100).round_down(tick)
  var press = Mix.new(end + 50ms, @rate.hz)
  press.add_tones(start, if gap.content is :restart { from } else { end }, tones)
  match gap.content {
    :repeat => repeat_before(edit press, from, gap_length)
    :dip(percent) => {
      for edit value in press.between(from, from + gap_length) { value *= F64(percent) / 100.0 }
    }
    :restart => press.add_tones(from + gap_length, end, tones)
  }

  press
}

test "a short press survives a dropout, whatever fills it" (
  stroke: Stroke,
  start: Start,
  length: Length,
  gap: Break,
) {
  // A whole packet is the likeliest length, and the hardest.
  for size in [gap.length, 20ms / tick] {
    press = stroke.broken(start * tick, length * tick, Break { ..gap, length: size })
    expect_removed(press, "{symbol_of(stroke.key)}", [press.span()])
  }
}
