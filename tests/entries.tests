// Entries that the daemon opens to collect a number. A press is recognized 30 ms after it starts.

import /keytone { BufferTooSmall, Digit, NoOpenEntry }
import /src/entry { EntryResult, Number, Reason, Refusal }
import /src/rate { Rate }
import ./calls { expect_beeps, run, run_on }
import ./daemon { Daemon, press, typing }

test "an entry ends at its last digit, at each rate and in any packets" {
  (keys, rate) = (each("4071", "9935"), each(Rate.all))
  var line = typing(keys, 1000ms, 4000ms, rate)
  line.add_sine(0ms, 800ms, 440.0, -20.0)
  line.add_sine(2500ms, line.length(), 440.0, -20.0)

  var daemon = Daemon.new(line, each(1, line.values.size))
  daemon.open_at(500ms, 4)
  daemon.finish()
  expect daemon.got.results == [daemon.entry(:full, keys, 500ms, 1930ms)]
  expect daemon.got.digits == []

  // That's the same for any keys, as their tones are all in the private stretch.
  var expected = copy daemon.input
  expected[daemon.at(500ms)..daemon.at(2930ms)].fill(0)
  is_as_expected = daemon.got.audio == expected
  expect is_as_expected
}

test "a star clears the digits, a letter adds none, and a hash ends the entry" {
  var daemon = Daemon.new(typing("12*3A4#", 1000ms, 3000ms))
  expect daemon.remover.entry_progress() is none
  daemon.open_at(0ms, 16)
  for i, count in [0, 1, 2, 0, 1, 1, 2] {
    daemon.push_until(900ms + 300ms * i)
    expect daemon.remover.entry_progress() == count
  }

  daemon.push_until(2830ms)
  expect daemon.got.results == [daemon.entry(:hash, "34", 0ms, 2830ms)]
  expect daemon.remover.entry_progress() is none
  daemon.finish()
  expect daemon.got.results.size == 1 and daemon.got.digits == []
}

test "a hash may end an entry that has no digits" {
  var daemon = Daemon.new(typing(each("BCD#", "78*#"), 100ms, 1200ms))
  daemon.open_at(0ms, 3)
  daemon.finish()
  expect daemon.got.results == [daemon.entry(:hash, "", 0ms, 1030ms)]
}

test "the longest entry takes 32 digits, and the next press in that push goes to the callback" {
  keys = "01234567899876543210246801357955"
  var daemon = Daemon.new(typing("{keys}6", 100ms, 10_000ms), 80_000)
  daemon.open_at(0ms, 32)
  daemon.finish()
  expect daemon.got.results == [daemon.entry(:full, keys, 0ms, 9430ms)]
  expect daemon.got.digits == [Digit { symbol: '6', position: daemon.at(9730ms) }]
}

test "a key that's held across an entry's start or end counts once" {
  var line = typing("", 0ms, 4000ms)
  press(edit line, '5', 100ms, 900ms)
  press(edit line, '9', 1500ms, 1500ms)

  var daemon = Daemon.new(line)
  daemon.open_at(500ms, 1)
  daemon.finish()
  expect daemon.got.typed() == "5"
  expect daemon.got.results == [daemon.entry(:full, "9", 500ms, 1530ms)]
  daemon.expect_beep(100ms, 500ms)
  daemon.expect_private([(500ms, 2530ms)])
  daemon.expect_beep(2530ms, 3000ms)
}

test "a good flush hangs up on an entry, and nothing of it reaches the next call" {
  var daemon = Daemon.new(typing("12", 1000ms, 1500ms))
  daemon.open_at(0ms, 4)
  daemon.push_until(1500ms)
  expect daemon.got.flush(edit daemon.remover, 799) fails BufferTooSmall { needed: 800 }
  expect daemon.remover.entry_progress() == 2 and daemon.got.results == []

  daemon.finish()
  expect daemon.got.results == [daemon.entry(:hung_up, "", 0ms, 1500ms)]
  expect daemon.got.audio == List.filled(12_000, i16(0))

  input = typing("3", 100ms, 500ms).samples()
  next = run_on(edit daemon.remover, input)
  expect next.typed() == "3" and next == run(input)
  expect_beeps([(100ms, 200ms)], 8000, input, next.audio)
}

test "a press that the flush recognizes goes to the entry" {
  (keys, max_digits, reason, typed) =
    each(("12", 2, Reason.full, "12"), ("1#", 2, Reason.hash, "1"), ("12", 3, Reason.hung_up, ""))

  var daemon = Daemon.new(typing(keys, 100ms, 500ms))
  daemon.open_at(0ms, max_digits)
  daemon.push_until(429ms)
  expect daemon.remover.entry_progress() == 1

  daemon.got.flush(edit daemon.remover)
  expect daemon.got.results == [daemon.entry(reason, typed, 0ms, 429ms)]
  expect daemon.got.digits == []
}

test "each of two entries gets its own digits, and the callback gets the rest" {
  var line = typing("1234", 1000ms, 3500ms)
  press(edit line, '5', 3000ms)

  var daemon = Daemon.new(line)
  daemon.open_at(0ms, 2)
  daemon.open_at(1400ms, 1)
  daemon.finish()
  expect daemon.got.results
    == [daemon.entry(:full, "12", 0ms, 1330ms), daemon.entry(:full, "3", 1400ms, 1630ms)]
  expect daemon.got.typed() == "45"
  daemon.expect_private([(0ms, 2630ms)])
  daemon.expect_beep(3000ms, 3100ms)
}

test "a press that's recognized just where the wait runs out still counts" {
  var line = typing("7", 1000ms, 7000ms)
  press(edit line, '8', 3000ms)

  var daemon = Daemon.new(line, each(1, 160, 56_000))
  daemon.open_at(0ms, 16, 2000ms)
  daemon.finish()
  expect daemon.got.results == [daemon.entry(:timed_out, "78", 0ms, 5030ms)]
  expect daemon.got.digits == []
  daemon.expect_private([(0ms, 7000ms)])
}

test "a press that's recognized any later goes to the callback" {
  var line = typing("7", 1000ms, 7000ms)
  press(edit line, '8', 3005ms)

  var daemon = Daemon.new(line, each(1, 160, 56_000))
  daemon.open_at(0ms, 16, 2000ms)
  daemon.finish()
  expect daemon.got.results == [daemon.entry(:timed_out, "7", 0ms, 3030ms)]
  expect daemon.got.digits == [Digit { symbol: '8', position: daemon.at(3035ms) }]
  daemon.expect_private([(0ms, 7000ms)])
}

test "a wait runs out to the sample, even inside the block that completes a press" {
  rate = each(Rate.all)
  var daemon = Daemon.new(typing("8", 1000ms, 1200ms, rate), each(1, 6000))
  (opened, ended) = (daemon.at(30ms) - 1, daemon.at(1030ms) - 1)
  daemon.push_to(opened)
  daemon.remover.open_entry(1, 1000)
  daemon.finish()
  expect daemon.got.results
    == [EntryResult { reason: :timed_out, number: Number {}, opened, ended }]
  expect daemon.got.digits == [Digit { symbol: '8', position: ended + 1 }]
}

test "a press that adds no digit starts the wait again too" {
  var daemon = Daemon.new(typing(each("*", "D"), 500ms, 2000ms))
  daemon.open_at(0ms, 4, 1000ms)
  daemon.finish()
  expect daemon.got.results == [daemon.entry(:timed_out, "", 0ms, 1530ms)]
}

test "the push that brings a wait's last sample ends the entry, whatever the flush recognizes" {
  var daemon = Daemon.new(typing("5", 1000ms, 1100ms))
  daemon.open_at(29ms, 1, 1000ms)
  daemon.push_until(1029ms)
  expect daemon.got.results == [daemon.entry(:timed_out, "", 29ms, 1029ms)]

  daemon.got.flush(edit daemon.remover)
  expect daemon.got.results.size == 1 and daemon.got.typed() == "5"
}

test "a canceled entry gives no digits, and can't be canceled again" {
  var line = typing("6", 200ms, 5000ms)
  for hz in [350.0, 440.0] { line.add_sine(1000ms, 5s, hz, -13.0) }
  press(edit line, '2', 2000ms, db: -20.0)

  var daemon = Daemon.new(line)
  daemon.open_at(0ms, 16)
  daemon.cancel_at(3000ms)
  expect daemon.got.results == [daemon.entry(:canceled, "", 0ms, 3000ms)]
  expect daemon.cancel_at(3000ms) fails NoOpenEntry {}

  daemon.finish()
  expect daemon.got.results.size == 1 and daemon.got.digits == []
  expect daemon.got.audio == List.filled(32_000, i16(0)) + daemon.input[32_000..]
}

test "a refused entry says why, and leaves the call as it was" {
  (max_digits, wait_ms, refusal) = each(
    (0, 5000, Refusal.bad_digit_count),
    (33, 5000, Refusal.bad_digit_count),
    (Int.min_value(), 0, Refusal.bad_digit_count),
    (4, 999, Refusal.bad_wait),
    (4, 60_001, Refusal.bad_wait),
    (4, Int.max_value(), Refusal.bad_wait),
  )

  var daemon = Daemon.new(typing("12", 100ms, 1000ms))
  daemon.push_until(each(0ms, 300ms))
  daemon.remover.open_entry(max_digits, wait_ms) catch why {
    expect why == refusal
    daemon.finish()
  }

  expect daemon.got == run(daemon.input)
}

test "an entry that's open refuses another, and times out as it would have" {
  wait = each(1s, 60s)
  var daemon = Daemon.new(typing("", 0ms, wait))
  daemon.open_at(0ms, 32, wait)
  expect daemon.open_at(500ms, 4) fails :already_open

  daemon.push_to(daemon.at(wait) - 1)
  expect daemon.remover.entry_progress() == 0 and daemon.got.results == []
  daemon.push_until(wait)
  expect daemon.got.results == [daemon.entry(:timed_out, "", 0ms, wait)]
}

test "a press that's recognized in an entry is beeped up to its opening" {
  var daemon = Daemon.new(typing("7", 480ms, 2000ms))
  daemon.open_at(500ms, 1)
  daemon.finish()
  expect daemon.got.results == [daemon.entry(:full, "7", 500ms, 510ms)]
  daemon.expect_beep(480ms, 500ms)
  daemon.expect_private([(500ms, 1510ms)])
}

test "what lies between two private stretches is kept, even if both are still in the delay" {
  var line = typing("", 0ms, 3000ms, each(Rate.khz8, :khz48))
  line.add_noise(-20.0)

  // The third entry opens and ends while the end of the first stretch is still delayed.
  second = 1200ms + each(-1ms, 0ms, 1ms, 40ms, 100ms)
  var daemon = Daemon.new(line)
  for time in [200ms, second, second + 10ms] {
    daemon.open_at(time, 4)
    daemon.cancel_at(time)
  }

  daemon.finish()
  daemon.expect_private([(200ms, 1200ms), (second, second + 1010ms)])
}
