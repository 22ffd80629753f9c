// Generated calls with losses, against a model that goes a sample at a time. The model starts from
// the same call with silence pushed for each loss.

import /keytone { Remover }
import /src/filling { may_hold_key }
import /src/rate { Rate }
import /src/signals { KeyNumber, Mix, Nudge, samples_in, symbol_of, time_of }
import ./calls { Outcome, PacketSize, beep_sample, run }
import ./daemon { Daemon, press }

type Choice = Int where 0 <= it < 12

// These often put a step's end at a limit of the filling, or of a private stretch.
const lengths = [0ms, 0ms, 3ms, 10ms, 15ms, 20ms, 20ms, 40ms, 60ms, 73ms, 150ms, 980ms]

// A key's tones start with its step, and go on through any that follow, lost or not.
type Event = nothing | key(KeyNumber, Choice) | open | cancel

data Step { event: Event, is_lost: Bool, length: Choice, nudge: Nudge }

type Steps = List<Step> where it.size <= 12

fn Step.size(self, rate: Rate) -> Size { max(0, samples_in(lengths[@length], rate.hz) + @nudge) }

// Returns a call's audio, with silence for its losses, and which samples those are. It has noise,
// so that a repeat of the wrong sample shows, and it lasts a whole number of milliseconds.
fn script_of(steps: [Step], rate: Rate) -> (Mix, List<Bool>) {
  ms = rate.hz / 1000
  size = steps.sum(step => step.size(rate)).round_up(ms)
  var line = Mix.new(time_of(size, rate.hz) + 1s, rate.hz), lost = List<Bool>()
  for step in steps {
    if step.event is :key(key, length) {
      press(edit line, symbol_of(key), lost.size / ms * 1ms, lengths[length])
    }

    lost.grow_by(step.size(rate), step.is_lost)
  }

  lost.grow_to(size, false)
  line.values.truncate(size)
  line.add_noise(-50.0)
  for i, is_lost in lost {
    if is_lost { line.values[i] = 0.0 }
  }

  (line, lost)
}

// Returns the recording with no entry. It tells a beep by its samples, as one fills whole blocks.
// What may hold a key is tested in lost_keys.tests.
fn filled_in(input: [i16], lost: [Bool], rate: Rate) -> List<i16> {
  ms = rate.hz / 1000
  var recording = run(input, rate).audio, is_beeped = false, lost_so_far = 0, may_be_key = false
  for i, is_lost in lost {
    if i % (5 * ms) == 0 {
      is_beeped = recording[i..i + ms] == List.filled_by(ms, j => beep_sample(i + j, rate.hz))
    }

    lost_so_far = if is_lost { lost_so_far + 1 } else { 0 }
    if lost_so_far == 1 {
      before = List.filled_by(20 * ms, j => recording.get(i - 20 * ms + j) else 0)
      may_be_key = may_hold_key(before, rate)
    }

    if 1 <= lost_so_far <= 60 * ms and not is_beeped and not may_be_key {
      recording[i] = recording.get(i - 20 * ms) else 0
    }
  }

  recording
}

// A refusal does no harm here, as both daemons meet the same ones.
fn Daemon.ask(edit self, event: Event) {
  match event {
    :open => @remover.open_entry(2, 1000) catch _ {}
    :cancel => @got.cancel(edit @remover) catch _ {}
    :key(_, _) | :nothing => {}
  }
}

fn expect_same_but_for_audio(got: Outcome, expected: Outcome) {
  expect got.digits == expected.digits and got.results == expected.results
  expect got.audio.size == expected.audio.size
}

fn expect_as_modeled(edit remover: Remover, steps: [Step], rate: Rate, size: PacketSize) {
  (line, lost) = script_of(steps, rate)
  var silent = Daemon.new(line), daemon = Daemon { ..Daemon.new(line, size), remover }
  for step in steps {
    silent.ask(step.event)
    daemon.ask(step.event)
    end = silent.position + step.size(rate)
    silent.push_to(end)
    if step.is_lost {
      while end - daemon.position > size { daemon.report_loss_to(daemon.position + size) }

      daemon.report_loss_to(end)
    } else {
      daemon.push_to(end)
    }

    expect_same_but_for_audio(daemon.got, silent.got)
  }

  silent.finish()
  daemon.finish()
  expect_same_but_for_audio(daemon.got, silent.got)

  var expected = filled_in(daemon.input, lost, rate)
  for entry in silent.got.results {
    expected[entry.opened..min(entry.ended + rate.hz, expected.size)].fill(0)
  }

  daemon.expect_audio(expected)
  remover = daemon.remover
}

test "two calls with losses on one remover each give what the model does" (
  first: Steps,
  second: Steps,
  rate: Rate,
  size: PacketSize,
) {
  var remover = Remover.new(rate)
  expect_as_modeled(edit remover, first, rate, size)
  expect_as_modeled(edit remover, second, rate, size)
}

// Generated calls seldom put two losses just by a press, and this tries many ways.
test "any two losses around one press give what the model does" {
  steps = [
    Step { event: :nothing, is_lost: false, length: 9, nudge: 0 },
    Step { event: :key(5, each(4, 8)), is_lost: false, length: each(0, 3, 4, 8, 9), nudge: 0 },
    Step { event: :nothing, is_lost: true, length: each(2, 5, 9), nudge: 0 },
    Step { event: :nothing, is_lost: false, length: each(0, 3, 5), nudge: 1 },
    Step { event: :nothing, is_lost: true, length: each(5, 10), nudge: 0 },
  ]

  var remover = Remover.new(:khz8)
  expect_as_modeled(edit remover, steps, :khz8, each(7, 6000))
}
