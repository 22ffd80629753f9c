// Talking, alone and around presses. The voices are synthetic, and are all vowels, since those are
// what can pass for a key.

import math { pi, tau }
import random
import /src/signals { Mix, amplitude, symbol_of, symbols, tones_of }
import ./calls { expect_removed, run, run_mix }

// The first three formants of some vowels, as men, women and children say them.
const first_formants = [730, 850, 1030, 640, 760, 850, 660, 570, 530, 270, 300, 490]
const second_formants = [1090, 1220, 1370, 1190, 1400, 1590, 1720, 840, 1840, 2290, 870, 1350]
const third_formants = [2440, 2810, 3170, 2390, 2780, 3300, 2410, 2410, 2480, 3010, 2240, 1690]

fn between(edit rng: random.Rng, low: F64, high: F64) -> F64 { low + (high - low) * rng.float() }

// A buzz whose pitch glides and jitters, with a little breath.
fn buzz(edit rng: random.Rng, size: Size) -> List<F64> {
  pitch = 85.0 * F64(4.5).pow(rng.float())
  (glide, softness) = (between(edit rng, -0.2, 0.2), between(edit rng, 0.6, 0.95))
  terms = 2.0 * (3300.0 / pitch).floor() + 1.0
  var values = List<F64>(), phase = 0.0, jitter = 1.0, value = 0.0
  for i in 0..size {
    phase += pitch * (1.0 + glide * F64(i) / F64(size)) * jitter / 8000.0
    if phase > 1.0 {
      (phase, jitter) = (phase - 1.0, between(edit rng, 0.992, 1.008))
    }

    pulse = ((terms * pi * phase).sin() / (pi * phase).sin() - 1.0) / 2.0
    value = pulse + between(edit rng, -0.2, 0.2) + softness * value
    values.push(value)
  }

  values
}

fn resonate(edit values: [F64], hz: F64, bandwidth: F64) {
  radius = (-pi * bandwidth / 8000.0).exp()
  feedback = 2.0 * radius * (tau * hz / 8000.0).cos()
  var last = 0.0, before_last = 0.0
  for edit value in values {
    value += feedback * last - radius * radius * before_last
    (last, before_last) = (value, last)
  }
}

// Adds syllables of 80 to 400 ms, each at the given level, with pauses of up to 100 ms.
pub fn add_speech(edit mix: Mix, from: Duration, to: Duration, db: F64, seed: Int) {
  var rng = random.new(seed), at = mix.at(from)
  while at + 640 <= mix.at(to) {
    size = min(640 + rng.below(2560), mix.at(to) - at)
    var syllable = buzz(edit rng, size)
    scale = between(edit rng, 0.92, 1.08)
    vowel = rng.below(first_formants.size)
    for i, hz in [first_formants[vowel], second_formants[vowel], third_formants[vowel]] {
      resonate(edit syllable, F64(hz) * scale, between(edit rng, 60.0, 130.0) + 25.0 * F64(i))
    }

    gain = amplitude(db) / (2.0 * math.dot(syllable, syllable) / F64(size)).sqrt()
    for i, value in syllable {
      mix.values[at + i] += value * gain * min(1.0, F64(min(i, size - i)) / 160.0)
    }

    at += size + rng.below(800)
  }
}

test "a minute of talk gives no digit, and comes out unchanged" {
  var mix = Mix.new(10s)
  add_speech(edit mix, 0ms, 10s, -18.0, each(0..6))
  input = mix.samples()
  outcome = run(input)
  expect outcome.typed() == ""
  expect outcome.audio == input
}

test "talk over hum or a dial tone gives no digit, and comes out unchanged" {
  var mix = Mix.new(10s)
  add_speech(edit mix, 0ms, 10s, -18.0, each(0..6))
  mix.add_sine(0ms, 10s, each(50.0, 425.0), -26.0)
  outcome = run_mix(mix)
  expect outcome.typed() == ""
  expect outcome.audio == mix.samples()
}

// Raises audio from 8 kHz to a higher rate, by straight lines between its samples.
fn upsampled(mix: Mix, hz: Int) -> Mix {
  factor = hz / mix.hz
  values = List.filled_by((mix.values.size - 1) * factor, i => {
    (left, right) = (mix.values[i / factor], mix.values[i / factor + 1])
    left + (right - left) * F64(i % factor) / F64(factor)
  })

  Mix { hz, values }
}

test "talk at the higher rates gives no digit, and comes out unchanged" {
  var narrow = Mix.new(5s)
  add_speech(edit narrow, 0ms, 5s, -18.0, each(0..3))
  mix = upsampled(narrow, each(16_000, 24_000, 32_000, 48_000))
  outcome = run_mix(mix)
  expect outcome.typed() == ""
  expect outcome.audio == mix.samples()
}

test "talk that the end of the call cuts off comes out unchanged" {
  var mix = Mix.new(500ms)
  add_speech(edit mix, 0ms, 500ms, -18.0, each(0..16))
  input = mix.samples()
  for end in 200..4000 by 190 { expect run(input[..end]).audio == input[..end] }
}

test "a sung note isn't a key, though its two strongest harmonics are a key's tones" {
  (pitch, low, high) = each((173.5, 4, 7), (191.5, 4, 7), (212.0, 4, 7), (234.0, 4, 7))
  var mix = Mix.new(300ms)
  for number in [low, high] { mix.add_sine(50ms, 250ms, pitch * F64(number), -15.0) }
  expect run(mix.samples()).digits.size == 1

  for number in 1..=10 {
    if number != low and number != high { mix.add_sine(50ms, 250ms, pitch * F64(number), -29.0) }
  }

  expect run(mix.samples()).typed() == ""
}

test "talk just before and after a press is kept" {
  seed = each(0..32)
  symbol = symbol_of(seed % 16)
  var press = Mix.new(500ms)
  press.add_tones(201.25ms, 301.25ms, tones_of(symbol))
  var line = copy press
  add_speech(edit line, 0ms, 201.25ms, -20.0, seed)
  add_speech(edit line, 301.25ms, 500ms, -20.0, seed + 100)
  expect_removed(line, "{symbol}", [press.span()])
}

test "a press is found and beeped under quieter talk" {
  seed = each(0..32)
  symbol = symbol_of(seed % 16)
  var press = Mix.new(300ms)
  press.add_tones(101.25ms, 201.25ms, tones_of(symbol))
  var line = copy press
  add_speech(edit line, 0ms, 300ms, -22.0, seed)
  expect_removed(line, "{symbol}", [press.span()])
}

test "talk as loud as a held key neither repeats its digit nor breaks its beep" {
  seed = each(0..16)
  symbol = symbol_of(seed)
  var press = Mix.new(1500ms)
  press.add_tones(51.25ms, 1375ms, tones_of(symbol, -20.0))
  var line = copy press
  add_speech(edit line, 125ms, 1312.5ms, -17.0, seed)
  expect_removed(line, "{symbol}", [press.span()])
}

test "louder talk doesn't turn a held key into another of its row or column" {
  seed = each(9, 13, 44, 70, 102)
  symbol = symbol_of(seed % 16)
  var line = Mix.new(700ms)
  line.add_tones(50ms, 650ms, tones_of(symbol, -20.0))
  add_speech(edit line, 112.5ms, 587.5ms, -10.0, seed)
  expect run_mix(line).typed() == "{symbol}"
}

test "the distortion of a clipped press isn't taken for a voice" {
  symbol = each(symbols.char_list())
  var press = Mix.new(150ms)
  press.add_tones(26.25ms, 86.25ms, tones_of(symbol, each(0.0, 3.0)))
  expect run(press.samples()).typed() == "{symbol}"
}

test "talk that's loud enough to clip is left alone, even with lost packets" {
  var mix = Mix.new(10s)
  add_speech(edit mix, 0ms, 10s, 3.0, each(0..6))
  for i in 0..each(0, 250) { mix.silence(40ms * i, 40ms * i + 20ms) }
  outcome = run_mix(mix)
  expect outcome.typed() == ""
  expect outcome.audio == mix.samples()
}

test "talk that lost packets have cut to pieces gives no digit, and comes out unchanged" {
  seed = each(0..6)
  var mix = Mix.new(10s), rng = random.new(seed)
  add_speech(edit mix, 0ms, 10s, -18.0, seed)
  for i in 0..500 {
    if rng.below(4) == 0 { mix.silence(20ms * i, 20ms * (i + 1)) }
  }

  input = mix.samples()
  outcome = run(input)
  expect outcome.typed() == ""
  expect outcome.audio == input
}
