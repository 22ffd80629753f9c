// Losses that come just after a key's tones, where no beep covers those.

import random
import /src/rate { Rate }
import /src/signals { KeyNumber, Mix, Permille, Twist, key_tones, samples_in, symbol_of, symbols }
import ./calls { beep_sample, run }
import ./daemon { Daemon, press }
import ./speech { add_speech }

// Reports one loss in a call, and returns the recording.
fn recording_with_loss(line: Mix, from: Duration, to: Duration) -> List<i16> {
  var daemon = Daemon.new(line)
  daemon.report_loss(from, to)
  daemon.finish()
  daemon.got.audio
}

fn expect_no_tones(recording: [i16], from: Duration, to: Duration, hz: Int = 8000) {
  for i in samples_in(from, hz)..samples_in(to, hz) {
    if recording[i] != 0 { expect (i, recording[i]) == (i, beep_sample(i, hz)) }
  }
}

test "a loss doesn't repeat the start of a press that's under or just after another sound" {
  (symbol, is_under) = (each(symbols.char_list()), each(true, false))
  var line = Mix.new(600ms)
  if is_under {
    line.add_sine(0ms, 600ms, 440.0, -18.0)
    press(edit line, symbol, 200ms, 100ms)
  } else {
    line.add_sine(0ms, 185ms, 440.0, -20.0)
    press(edit line, symbol, 185ms, 215ms)
  }

  (from, to) = if is_under { (220ms, 280ms) } else { (200ms, 240ms) }
  recording = recording_with_loss(line, from, to)
  expect_no_tones(recording, from, to)
  expect run(recording).typed() == ""
}

test "a loss that ends the call doesn't repeat the tones before it" {
  var line = Mix.new(260ms)
  line.add_sine(0ms, 185ms, 440.0, -20.0)
  press(edit line, '5', 185ms, 15ms)
  var daemon = Daemon.new(line)
  daemon.report_loss(200ms, 260ms)
  daemon.finish()
  expect daemon.got.digits == []
  daemon.expect_zeros(200ms, 260ms)
}

test "a loss doesn't repeat the start of a press that's under talk" {
  seed = each(0..32)
  var line = Mix.new(600ms)
  add_speech(edit line, 0ms, 600ms, -18.0, seed)
  press(edit line, symbol_of(seed % 16), 200ms, 100ms)
  recording = recording_with_loss(line, 220ms, 300ms)
  expect_no_tones(recording, 220ms, 300ms)
  expect run(recording).typed() == ""
}

test "in five minutes of talk, four in five lost packets still come out as the one before" {
  var rng = random.new(0), lost = 0, copied = 0
  for seed in 0..30 {
    var line = Mix.new(10s), starts = List<Int>()
    add_speech(edit line, 0ms, 10s, -18.0, seed)
    var daemon = Daemon.new(line)
    for from in 160..80_000 by 160 {
      if rng.below(100) < 3 and from > daemon.position {
        daemon.push_to(from)
        daemon.report_loss_to(from + 160)
        starts.push(from)
      }
    }

    daemon.finish()
    audio = daemon.got.audio
    lost += starts.size
    copied += starts.count(from => audio[from..from + 160] == audio[from - 160..from])
  }

  expect lost > 400 and 5 * copied >= 4 * lost
}

type Level = Int where -34 <= it <= -14
type Length = Int where 8 <= it <= 30  // In milliseconds, as the next three are.
type Lull = Int where 0 <= it <= 12
type Start = Int where 100 <= it <= 140
type Loss = Int where 1 <= it <= 100
type Pitch = Int where 300 <= it <= 3400

// What keeps the tones from being beeped. The first four sound under them.
type Cover = talk(u16) | noise(u16) | tone(Pitch) | hum | louder_tone_before(Pitch)

// Some of a key's tones, and a loss that follows them after a lull.
data CutTones {
  rate: Rate,
  key: KeyNumber,
  level: Level,
  twist: Twist,
  detuning: Permille,
  start: Start,
  length: Length,
  lull: Lull,
  loss: Loss,
}

fn CutTones.line(self, cover: Cover) -> Mix {
  hz = if cover is :talk(_) { 8000 } else { @rate.hz }
  (start, weaker) = (@start * 1ms, F64(@level + min(@twist, 0)))
  var line = Mix.new(400ms, hz)
  match cover {
    :talk(seed) => add_speech(edit line, 0ms, 400ms, weaker - 8.0, seed)
    :noise(seed) => line.add_noise(weaker - 8.0, seed)
    :tone(pitch) => line.add_sine(0ms, 400ms, F64(pitch), weaker - 12.0)
    :hum => line.add_sine(0ms, 400ms, 60.0, weaker + 10.0)
    :louder_tone_before(pitch) => line.add_sine(0ms, start, F64(pitch), weaker + 10.0)
  }

  tones = key_tones(@key, @level, @twist, [@detuning, -@detuning])
  line.add_tones(start, start + @length * 1ms, tones)
  line
}

test "a loss never repeats 8 ms of a key's tones" (cut: CutTones, cover: Cover) {
  line = cut.line(cover)
  end = (cut.start + cut.length) * 1ms
  from = end + cut.lull * 1ms
  to = from + cut.loss * 1ms
  recording = recording_with_loss(line, from, to)

  (first, last) = (line.at(max(cut.start * 1ms, from - 20ms)), line.at(end))
  has_tones = recording[first..last] == line.samples()[first..last]
  if has_tones { expect_no_tones(recording, from, to, line.hz) }
}

test "a loss doesn't repeat the first few milliseconds of a press under talk" {
  (seed, from) = (each(0..32), 200ms + each(4..8) * 1ms)
  var line = Mix.new(600ms)
  add_speech(edit line, 0ms, 600ms, -18.0, seed)
  press(edit line, symbol_of(seed % 16), 200ms, 100ms)
  expect_no_tones(recording_with_loss(line, from, 280ms), from, 280ms)
}
