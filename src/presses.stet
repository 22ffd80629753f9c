// Follows a press from block to block, and gives its key once.

import ./keypad { Key }
import ./meter { Reading }
import ./sighting { Grade, Sighting }
import ./sound { Presence, Sound, max_gap }

// A press takes four clear sightings, which is under 30 ms of tone, or eight doubtful ones.
const press_evidence = 8

table evidence_of(grade: Grade) -> Int {
  :clear    => 2
  :doubtful => 1
}

// A dropout of 20 ms spoils this many sightings, since each needs nearly a whole window of tone.
const max_unseen = 8

// A press is taken to go on under a louder sound for up to 500 ms.
const max_drowned = 100

// A key that has been sighted, but not yet for long enough.
type Candidate { key: Key, evidence: Size = 0, unseen: Size = 0 }
  where evidence < press_evidence and unseen <= max_unseen

// The counts are of blocks since it last sounded.
type Press { sound: Sound, gap: Size = 0, drowned: Size = 0 }
  where gap <= max_gap and drowned <= max_drowned

// Returns the press one block later, or none if it's over.
fn Press.after(self, presence: Presence) -> Press? {
  match presence {
    :sounding => Press { sound: @sound }
    :drowned if @drowned < max_drowned => Press { ..self, drowned: @drowned + 1 }
    :absent if @gap < max_gap => Press { ..self, gap: @gap + 1 }
    :drowned | :absent => none
  }
}

pub type Tracker { candidate: Candidate? = none, press: Press? = none }

pub fn Tracker.new() -> Tracker { Tracker {} }

// Takes the next block's measurements, and returns the key if they confirm a new press.
pub fn Tracker.step(edit self, reading: Reading, sighting: Sighting?) -> Key? {
  if @press is some(press) { @press = press.after(press.sound.presence(reading)) }

  is_held = sighting is some(seen) and @held_key() == seen.key
  key = try weigh(edit @candidate, if is_held { none } else { sighting })
  @press = Press { sound: Sound.of(key, reading) }
  key
}

// Returns the sound of the press that's under way.
pub fn Tracker.sound(self) -> Sound? { (try @press).sound }

fn Tracker.held_key(self) -> Key? { (try @press).sound.key }

// Adds a block to the evidence, and returns the key once there's enough.
fn weigh(edit candidate: Candidate?, sighting: Sighting?) -> Key? {
  seen = sighting else {
    last = try candidate
    candidate = if last.unseen < max_unseen {
      Candidate { ..last, unseen: last.unseen + 1 }
    } else {
      none
    }

    return none
  }

  so_far = if candidate is some(last) and last.key == seen.key { last.evidence } else { 0 }
  evidence = so_far + evidence_of(seen.grade)
  if evidence < press_evidence {
    candidate = Candidate { key: seen.key, evidence }
    return none
  }

  candidate = none
  seen.key
}
