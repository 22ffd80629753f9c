// Generated calls with entries, against a model that goes a sample at a time. The model starts from
// the presses and the recording of the same call with no entry.

import /keytone { Digit, Remover }
import /src/entry { EntryResult, Reason }
import /src/rate { Rate }
import /src/signals { KeyNumber, Mix, Nudge, samples_in, symbol_of }
import ./calls { Outcome, PacketSize }
import ./daemon { Daemon, number_of, press }

type Choice = Int where 0 <= it < 6
type DigitCount = Int where 0 <= it <= 4

// These make a request, a press and the end of a wait or a stretch often meet.
const gaps = [100ms, 200ms, 300ms, 1000ms, 1005ms, 1100ms]
const waits = [1000ms, 1000ms, 1005ms, 1100ms, 2000ms, 999ms]
const offsets = [-1000ms, -100ms, -10ms, 0ms, 1000ms, 1040ms]
const endings = [-5ms, 0ms, 50ms, 1000ms, 1050ms, 2100ms]

type Request = open(DigitCount, Choice) | cancel

// Its time is counted from where a press is recognized, and then nudged by a sample.
data Timed { request: Request, offset: Choice, nudge: Nudge }

type Requests = List<Timed> where it.size <= 3

data Beat { gap: Choice, key: KeyNumber, requests: Requests }

type Beats = List<Beat> where it.size <= 6

data Call { rate: Rate, beats: Beats, ending: Choice, nudge: Nudge }

// Returns a call's audio, and its requests in order. The audio has a constant offset, so that a
// sample that's silenced shows.
fn script_of(call: Call) -> (Mix, List<(Int, Request)>) {
  var line = Mix.new(10s, call.rate.hz)
  var requests = List<(Int, Request)>()
  var time = 30ms
  for beat in call.beats {
    time += gaps[beat.gap]
    press(edit line, symbol_of(beat.key), time - 30ms, 60ms)
    for timed in beat.requests {
      requests.push((max(0, line.at(time + offsets[timed.offset]) + timed.nudge), timed.request))
    }
  }

  size = line.at(time + endings[call.ending]) + call.nudge
  line.values.truncate(size)
  line.add_offset(20.0)
  (line, requests.map(((at, request)) => (min(at, size), request)).sorted_by(((at, _)) => at))
}

data Open { opened: Int, max_digits: Int, wait: Int, left: Int, typed: Text = "" }

data Model { hz: Int, entry: Open? = none, position: Int = 0, afterward: Int = 0, got: Outcome }

fn Model.end(edit self, reason: Reason) {
  entry = @entry.take() else return
  number = number_of(if reason is :canceled | :hung_up { "" } else { entry.typed })
  @got.results.push(EntryResult { reason, number, opened: entry.opened, ended: @position })
  @afterward = @hz
}

fn Model.press(edit self, digit: Digit) {
  edit entry = @entry else return @got.digits.push(digit)
  entry.left = entry.wait
  if digit.symbol.is_digit() { entry.typed.push_char(digit.symbol) }
  if digit.symbol == '*' { entry.typed = "" }
  if entry.typed.size == entry.max_digits { @end(:full) }
  if digit.symbol == '#' { @end(:hash) }
}

// Goes on to a position, given what the pushes and the flush give with no entry.
fn Model.go_to(edit self, position: Int, presses: [Digit], recording: [i16]) {
  while @position < position {
    @got.audio.push(if @entry is none and @afterward <= 0 { recording[@position] } else { 0 })
    @position += 1
    @afterward -= 1
    if edit @entry is some(entry) { entry.left -= 1 }
    for digit in presses {
      if digit.position == @position { @press(digit) }
    }

    if @entry?.left == 0 { @end(:timed_out) }
  }
}

// Returns whether the request is granted.
fn Model.ask(edit self, request: Request) -> Bool {
  :open(max_digits, choice) = request else {
    was_open = @entry is not none
    @end(:canceled)
    return was_open
  }

  if @entry is not none or max_digits < 1 or waits[choice] < 1s { return false }
  wait = samples_in(waits[choice], @hz)
  @entry = Open { opened: @position, max_digits, wait, left: wait }
  true
}

fn Daemon.ask(edit self, request: Request) -> Bool {
  match request {
    :open(max_digits, wait) => @remover.open_entry(max_digits, waits[wait].ms()) catch _ {
      return false
    }
    :cancel => @got.cancel(edit @remover) catch _ { return false }
  }

  true
}

fn expect_as_modeled(edit remover: Remover, call: Call, size: PacketSize) {
  (line, requests) = script_of(call)
  var plain = Daemon.new(line)
  plain.push_to(plain.input.size)
  pushed = plain.got.digits.size
  plain.finish()

  var daemon = Daemon { ..Daemon.new(line, size), remover }
  var model = Model { hz: line.hz, got: Outcome {} }
  for (position, request) in requests {
    daemon.push_to(position)
    model.go_to(position, plain.got.digits[..pushed], plain.got.audio)
    expect daemon.remover.entry_progress() == model.entry?.typed.size
    expect daemon.ask(request) == model.ask(request)
    expect daemon.got.results == model.got.results
  }

  daemon.finish()
  model.go_to(daemon.input.size, plain.got.digits[..pushed], plain.got.audio)
  for digit in plain.got.digits[pushed..] { model.press(digit) }
  model.end(:hung_up)

  expect daemon.got.results == model.got.results and daemon.got.digits == model.got.digits
  expect daemon.got.audio.size == model.got.audio.size
  for i, sample in daemon.got.audio { expect (i, sample) == (i, model.got.audio[i]) }
  remover = daemon.remover
}

test "two calls on one remover each give what the model does" (
  first: Call,
  second: Call,
  size: PacketSize,
) {
  var remover = Remover.new(first.rate)
  expect_as_modeled(edit remover, first, size)
  expect_as_modeled(edit remover, Call { ..second, rate: first.rate }, size)
}

// Generated calls seldom put two entries just so, and this tries every way.
test "any two entries around one press give what the model does" {
  requests = [
    Timed { request: :open(1, 0), offset: each(0..6), nudge: each(-1, 0, 1) },
    Timed { request: :open(1, 0), offset: each(0..6), nudge: each(-1, 0, 1) },
  ]

  call = Call { rate: :khz8, beats: [Beat { gap: 5, key: 0, requests }], ending: 5, nudge: 0 }
  var remover = Remover.new(call.rate)
  expect_as_modeled(edit remover, call, 333)
}
