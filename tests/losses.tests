// Losses that the daemon reports in place of a push.

import /keytone { Digit }
import /src/rate { Rate }
import /src/signals { Mix }
import ./calls { Outcome, beep_sample, run }
import ./daemon { Daemon, press, typing }

// Half a second in which each sample's value is its position.
fn ramp(rate: Rate = :khz8) -> Mix {
  Mix { hz: rate.hz, values: List.filled_by(rate.hz / 2, i => F64(i)) }
}

fn counting(from: Int, to: Int) -> List<i16> { List.filled_by(to - from, i => i16(from + i)) }
fn zeros(count: Size) -> List<i16> { List.filled(count, i16(0)) }

// Expects no digit, these samples at these positions, and elsewhere the input.
fn expect_filled(daemon: Daemon, fills: [(Int, List<i16>)]) {
  var expected = copy daemon.input
  for (from, samples) in fills { expected[from..from + samples.size].copy_from(samples) }
  daemon.expect_audio(expected)
  expect daemon.got.digits == []
}

test "a lost packet comes out as the one before it" {
  var daemon = Daemon.new(ramp())
  daemon.report_loss(1600, 1760)
  daemon.finish()
  expect daemon.got.audio.size == 4000
  expect_filled(daemon, [(1600, counting(1440, 1600))])
}

test "silence that's pushed isn't filled" {
  var line = ramp()
  line.silence(1600, 1760)
  var daemon = Daemon.new(line)
  daemon.finish()
  expect_filled(daemon, [(1600, zeros(160))])
}

test "only 60 ms of a loss are filled, however it's cut into reports and empty pushes" {
  size = each(800, 160, 1)
  var daemon = Daemon.new(ramp())
  for i in 0..800 / size {
    daemon.report_loss(1600 + i * size, 1600 + (i + 1) * size)
    expect daemon.remover.push(edit daemon.input[..0], _ => {}, _ => {}) == 0
  }

  daemon.finish()
  packet = counting(1440, 1600)
  expect_filled(daemon, [(1600, packet + packet + packet + zeros(320))])
}

test "a loss soon after another repeats what filled that one" {
  var daemon = Daemon.new(ramp())
  daemon.report_loss(1600, 1760)
  daemon.report_loss(1840, 2000)
  daemon.finish()
  second = counting(1520, 1600) + counting(1760, 1840)
  expect_filled(daemon, [(1600, counting(1440, 1600)), (1840, second)])
}

test "one pushed sample ends a loss, and a report of no samples doesn't begin one" {
  var daemon = Daemon.new(ramp())
  daemon.report_loss(1000, 1000)
  daemon.report_loss(1600, 2240)
  daemon.report_loss(2241, 2801)
  daemon.finish()
  (packet, blip) = (counting(1440, 1600), zeros(159) + counting(2240, 2241))
  expect_filled(daemon, [
    (1600, packet + packet + packet + zeros(160)),
    (2241, blip + blip + blip + zeros(80)),
  ])
}

test "there are only zeros before a call's start, and a flush gives a loss at its end" {
  var daemon = Daemon.new(ramp())
  daemon.report_loss(80, 240)
  daemon.report_loss(3840, 4000)
  expect daemon.got.audio.size == 3200
  daemon.finish()
  expect_filled(daemon, [(80, zeros(80) + counting(0, 80)), (3840, counting(3680, 3840))])

  var next = Daemon { ..daemon, position: 0, got: Outcome {} }
  next.report_loss(0, 160)
  next.finish()
  expect_filled(next, [(0, zeros(160))])
}

test "at 48 kHz too, 20 ms are repeated for 60 ms" {
  var daemon = Daemon.new(ramp(:khz48))
  daemon.report_loss(9600, 13_440)
  daemon.finish()
  packet = counting(8640, 9600)
  expect_filled(daemon, [(9600, packet + packet + packet + zeros(960))])
}

test "a lost packet of talk is filled, and a later press is as with no loss" {
  var line = typing("7", 1000, 1500)
  line.add_sine(0, 4000, 440.0, -20.0)
  var daemon = Daemon.new(line)
  daemon.report_loss(1600, 1760)
  daemon.finish()
  expect daemon.got.digits == [Digit { symbol: '7', position: 1030 * 8 }]

  var expected = run(daemon.input).audio
  expected[1600..1760].copy_from(daemon.input[1440..1600])
  daemon.expect_audio(expected)
}

test "an entry's wait runs out during a loss" {
  var daemon = Daemon.new(typing("", 0, 2500))
  daemon.open_at(0, 4, 1000)
  daemon.push_until(500)
  var reported = Outcome {}
  reported.report_loss(edit daemon.remover, 16_000)
  expect reported
    == Outcome { audio: zeros(16_000), results: [daemon.entry(:timed_out, "", 0, 1000)] }
}

test "a loss in or after a press or brief tones repeats none of their tones" {
  (length, rate) = (each(15, 100), each(Rate.khz8, :khz48))
  var line = typing("", 0, 400, rate)
  press(edit line, each('1', 'D'), 102, length)
  var daemon = Daemon.new(line)
  from = (102 + length + each(-4, 0, 1, 5, 10, 15, 19)) * daemon.ms
  daemon.report_loss(from, from + each(20, 60, 100) * daemon.ms)
  daemon.finish()
  expect daemon.got.digits.size == if length == 100 { 1 } else { 0 }
  for i, sample in daemon.got.audio { expect sample == 0 or sample == beep_sample(i, rate.hz) }
}

test "a packet that's lost during a press leaves one digit and an unbroken beep" {
  var daemon = Daemon.new(typing("5", 100, 400))
  from = each(110, 120, 140, 170) * 8
  daemon.report_loss(from, from + 160)
  daemon.finish()
  expect daemon.got.typed() == "5"
  daemon.expect_beep(100, 200)
}

test "a loss at the end of a press draws out its beep" {
  var daemon = Daemon.new(typing("5", 100, 400))
  daemon.report_loss(200 * 8, 300 * 8)
  daemon.finish()
  daemon.expect_beep(100, 260)
  expect daemon.got.audio[260 * 8..] == zeros(140 * 8)
}

test "a loss is silent in a private stretch, and outside it is as with no entry" {
  var line = ramp()
  line.values += ramp().values + ramp().values
  var daemon = Daemon.new(line)
  daemon.report_loss(720, 800)
  daemon.open_at(100, 4)
  daemon.report_loss(800, 880)
  daemon.cancel_at(200)
  daemon.report_loss(9520, 9760)
  daemon.finish()
  expect_filled(daemon, [
    (720, counting(560, 640)),
    (800, zeros(8800)),
    (9600, counting(1440, 1520) + counting(1360, 1440)),
  ])
}
