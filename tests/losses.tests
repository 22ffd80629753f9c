// Losses that the daemon reports in place of a push.

import /keytone { Digit }
import /src/rate { Rate }
import /src/signals { Mix, samples_in, tick }
import ./calls { Outcome, beep_sample, run }
import ./daemon { Daemon, press, typing }

// Half a second in which each sample's value is its position.
fn ramp(rate: Rate = :khz8) -> Mix {
  Mix { hz: rate.hz, values: List.filled_by(rate.hz / 2, i => F64(i)) }
}

// Returns what a ramp holds from one time up to another.
fn counting(from: Duration, to: Duration, hz: Int = 8000) -> List<i16> {
  List.filled_by(samples_in(to - from, hz), i => i16(samples_in(from, hz) + i))
}

fn zeros(length: Duration, hz: Int = 8000) -> List<i16> {
  List.filled(samples_in(length, hz), i16(0))
}

// Expects no digit, these samples at these times, and elsewhere the input.
fn expect_filled(daemon: Daemon, fills: [(Duration, List<i16>)]) {
  var expected = copy daemon.input
  for (time, samples) in fills {
    expected[daemon.at(time)..][..samples.size].copy_from(samples)
  }

  daemon.expect_audio(expected)
  expect daemon.got.digits == []
}

test "a lost packet comes out as the one before it" {
  var daemon = Daemon.new(ramp())
  daemon.report_loss(200ms, 220ms)
  daemon.finish()
  expect daemon.got.audio.size == 4000
  expect_filled(daemon, [(200ms, counting(180ms, 200ms))])
}

test "silence that's pushed isn't filled" {
  var line = ramp()
  line.silence(200ms, 220ms)
  var daemon = Daemon.new(line)
  daemon.finish()
  expect_filled(daemon, [(200ms, zeros(20ms))])
}

test "only 60 ms of a loss are filled, however it's cut into reports and empty pushes" {
  length = each(100ms, 20ms, tick)
  var daemon = Daemon.new(ramp())
  for i in 0..100ms / length {
    daemon.report_loss(200ms + i * length, 200ms + (i + 1) * length)
    expect daemon.remover.push(edit daemon.input[..0], _ => {}, _ => {}) == 0
  }

  daemon.finish()
  packet = counting(180ms, 200ms)
  expect_filled(daemon, [(200ms, packet + packet + packet + zeros(40ms))])
}

test "a loss soon after another repeats what filled that one" {
  var daemon = Daemon.new(ramp())
  daemon.report_loss(200ms, 220ms)
  daemon.report_loss(230ms, 250ms)
  daemon.finish()
  second = counting(190ms, 200ms) + counting(220ms, 230ms)
  expect_filled(daemon, [(200ms, counting(180ms, 200ms)), (230ms, second)])
}

test "one pushed sample ends a loss, and a report of no samples doesn't begin one" {
  var daemon = Daemon.new(ramp())
  daemon.report_loss(125ms, 125ms)
  daemon.report_loss(200ms, 280ms)
  daemon.report_loss(280ms + tick, 350ms + tick)
  daemon.finish()
  (packet, blip) = (counting(180ms, 200ms), zeros(20ms - tick) + counting(280ms, 280ms + tick))
  expect_filled(daemon, [
    (200ms, packet + packet + packet + zeros(20ms)),
    (280ms + tick, blip + blip + blip + zeros(10ms)),
  ])
}

test "there are only zeros before a call's start, and a flush gives a loss at its end" {
  var daemon = Daemon.new(ramp())
  daemon.report_loss(10ms, 30ms)
  daemon.report_loss(480ms, 500ms)
  expect daemon.got.audio.size == 3200
  daemon.finish()
  expect_filled(daemon, [
    (10ms, zeros(10ms) + counting(0ms, 10ms)),
    (480ms, counting(460ms, 480ms)),
  ])

  var next = Daemon { ..daemon, position: 0, got: Outcome {} }
  next.report_loss(0ms, 20ms)
  next.finish()
  expect_filled(next, [(0ms, zeros(20ms))])
}

test "at 48 kHz too, 20 ms are repeated for 60 ms" {
  var daemon = Daemon.new(ramp(:khz48))
  daemon.report_loss(200ms, 280ms)
  daemon.finish()
  packet = counting(180ms, 200ms, 48_000)
  expect_filled(daemon, [(200ms, packet + packet + packet + zeros(20ms, 48_000))])
}

test "a lost packet of talk is filled, and a later press is as with no loss" {
  var line = typing("7", 1000ms, 1500ms)
  line.add_sine(0ms, 500ms, 440.0, -20.0)
  var daemon = Daemon.new(line)
  daemon.report_loss(200ms, 220ms)
  daemon.finish()
  expect daemon.got.digits == [Digit { symbol: '7', position: daemon.at(1030ms) }]

  var expected = run(daemon.input).audio
  expected[line.at(200ms)..line.at(220ms)].copy_from(daemon.input[line.at(180ms)..line.at(200ms)])
  daemon.expect_audio(expected)
}

test "an entry's wait runs out during a loss" {
  var daemon = Daemon.new(typing("", 0ms, 2500ms))
  daemon.open_at(0ms, 4, 1000ms)
  daemon.push_until(500ms)
  var reported = Outcome {}
  reported.report_loss(edit daemon.remover, samples_in(2000ms))
  expect reported
    == Outcome { audio: zeros(2000ms), results: [daemon.entry(:timed_out, "", 0ms, 1000ms)] }
}

test "a loss in or after a press or brief tones repeats none of their tones" {
  (length, rate) = (each(15ms, 100ms), each(Rate.khz8, :khz48))
  var line = typing("", 0ms, 400ms, rate)
  press(edit line, each('1', 'D'), 102ms, length)
  var daemon = Daemon.new(line)
  from = 102ms + length + each(-4ms, 0ms, 1ms, 5ms, 10ms, 15ms, 19ms)
  daemon.report_loss(from, from + each(20ms, 60ms, 100ms))
  daemon.finish()
  expect daemon.got.digits.size == if length == 100ms { 1 } else { 0 }
  for i, sample in daemon.got.audio { expect sample == 0 or sample == beep_sample(i, rate.hz) }
}

test "a packet that's lost during a press leaves one digit and an unbroken beep" {
  var daemon = Daemon.new(typing("5", 100ms, 400ms))
  from = each(110ms, 120ms, 140ms, 170ms)
  daemon.report_loss(from, from + 20ms)
  daemon.finish()
  expect daemon.got.typed() == "5"
  daemon.expect_beep(100ms, 200ms)
}

test "two lost packets in a row double a digit, though they're reported, and one doesn't" {
  var line = Mix.new(600ms)
  press(edit line, '5', 100ms, 300ms)
  var daemon = Daemon.new(line)
  is_double = each(true, false)
  daemon.report_loss(200ms, if is_double { 240ms } else { 220ms })
  daemon.finish()

  times: List<Duration> = if is_double { [130ms, 270ms] } else { [130ms] }
  expect daemon.got.digits == times.map(time => Digit { symbol: '5', position: daemon.at(time) })
  daemon.expect_beep(100ms, 400ms)
}

test "a loss at the end of a press draws out its beep" {
  var daemon = Daemon.new(typing("5", 100ms, 400ms))
  daemon.report_loss(200ms, 300ms)
  daemon.finish()
  daemon.expect_beep(100ms, 260ms)
  expect daemon.got.audio[daemon.at(260ms)..] == zeros(140ms)
}

test "a loss is silent in a private stretch, and outside it is as with no entry" {
  var line = ramp()
  line.values += ramp().values + ramp().values
  var daemon = Daemon.new(line)
  daemon.report_loss(90ms, 100ms)
  daemon.open_at(100ms, 4)
  daemon.report_loss(100ms, 110ms)
  daemon.cancel_at(200ms)
  daemon.report_loss(1190ms, 1220ms)
  daemon.finish()
  expect_filled(daemon, [
    (90ms, counting(70ms, 80ms)),
    (100ms, zeros(1100ms)),
    (1200ms, counting(180ms, 190ms) + counting(170ms, 180ms)),
  ])
}
