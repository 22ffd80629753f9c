// Follows a press from block to block, and gives its key once.

import ./keypad { Key }
import ./meter { Reading }
import ./sighting { Grade, Sighting }
import ./sound { Presence, Sound, max_gap }

// A press takes four clear sightings, which is under 30 ms of tone, or eight doubtful ones.
const press_evidence = 8

table evidence_of(grade: Grade) -> Int {
  :clear    => 2
  :doubtful => 1
  :complete => press_evidence
}

// A dropout of 20 ms spoils about this many sightings, since each needs most of a window of tone. A
// pause of 40 ms spoils more.
const max_unseen = 7

// A key is taken to be held for up to 500 ms after it last sounded, as under a louder sound.
const max_unheard = 100

// A key that has been sighted, but not yet for long enough.
type Candidate { sound: Sound, was_clear: Bool, evidence: Size = 0, unseen: Size = 0 }
  where evidence < press_evidence and unseen <= max_unseen

// The latest press. Once its key is let go, it's followed for as long as it echoes.
type Press {
  sound: Sound,
  is_held: Bool,
  unheard: Size = 0,  // The blocks since it was last heard, or was let go.
  gap: Size = 0,      // How many of those it was surely missing from.
} where gap <= max_gap and unheard < max_unheard

// Returns the press one block later, or none if it has died away.
fn Press.after(self, presence: Presence) -> Press? {
  released = Press { sound: @sound, is_held: false }
  unheard = @unheard + 1
  match presence {
    :sounding if @is_held => Press { sound: @sound, is_held: true }
    :echo if not @is_held => released
    _ if unheard == max_unheard => released
    :possible if @is_held => Press { ..self, unheard }
    _ if @gap < max_gap => Press { ..self, unheard, gap: @gap + 1 }
    _ if @is_held => released
    else => none
  }
}

// What a block holds: a new press, more of the latest one, or neither.
pub type Finding = pressed(Sound) | continued | nothing

pub type Tracker { candidate: Candidate? = none, press: Press? = none }

pub fn Tracker.new() -> Tracker { Tracker {} }

// Says that there's no press under way, and no echo of one to wait for.
pub spec fn Tracker.is_idle(self) -> Bool { @press is none }

// Says that this key is held, and has been missing from at most `gap` readings since it last
// sounded.
spec fn Tracker.holds(self, key: Key, gap: Int) -> Bool {
  @press is some(press) and press.is_held and press.sound.key == key and press.gap <= gap
}

spec fn Press.shows_in(self, reading: Reading) -> Bool {
  presence = @sound.presence(reading)
  if @is_held { presence is not :absent or @sound.may_end_in(reading) } else { presence is :echo }
}

spec fn Tracker.evidence_for(self, key: Key) -> Int {
  if @candidate is some(candidate) and candidate.sound.key == key { candidate.evidence } else { 0 }
}

// Takes the next block's measurements.
pub fn Tracker.step(edit self, reading: Reading, sighting: Sighting?) -> Finding {
  // A digit is for a key that was just sighted and wasn't held, and it's held from then on.
  claim if result is :pressed(sound) {
    sighting?.sound.key == sound.key
      and not (old self).holds(sound.key, max_gap)
      and @holds(sound.key, 0)
  }

  // Unless another is pressed, a key stays held while it sounds. It's let go once it has been
  // missing from six readings, or hasn't sounded for 100, which is 500 ms.
  claim if old @press is some(held) and held.is_held and result is not :pressed(_) {
    (key, presence) = (held.sound.key, held.sound.presence(reading))
    gap = held.gap + if presence is :possible { 0 } else { 1 }
    if presence is :sounding {
      @holds(key, 0) and @press?.unheard == 0
    } else if gap < 6 and held.unheard + 1 < 100 {
      @holds(key, gap) and @press?.gap == gap and @press?.unheard == held.unheard + 1
    } else {
      @press?.is_held == false
    }
  }

  // A press goes on wherever a held key may be sounding, or a released one echoes, and nowhere
  // else.
  claim if result is not :pressed(_) {
    (result is :continued) == (old @press is some(press) and press.shows_in(reading))
  }

  // With no press under way, sightings of a key add up to one: four clear ones, or eight of any
  // kind.
  claim if old @is_idle() and sighting is some(seen) and result is not :pressed(_) {
    weight = if seen.grade is :clear { 2 } else { 1 }
    seen.grade is not :complete
      and (old self).evidence_for(seen.sound.key) + weight == @evidence_for(seen.sound.key)
      and @evidence_for(seen.sound.key) < 8
  }

  var finding = Finding.nothing, news = sighting
  if @press is some(press) {
    presence = press.sound.presence(reading)
    is_same_press = press.is_held or presence is :echo
    has_trace = presence is not :absent or press.sound.may_end_in(reading)
    if is_same_press and has_trace { finding = :continued }
    if is_same_press and sighting?.sound.key == press.sound.key { news = none }
    @press = press.after(presence)
  }

  sound = weigh(edit @candidate, news) else return finding
  @press = Press { sound, is_held: true }
  :pressed(sound)
}

// Returns the sound of a key that was sighted within this many blocks, but isn't yet a press. Talk
// often gives a doubtful sighting or two, so one has to have been clear.
pub fn Tracker.unconfirmed(self, blocks: Size) -> Sound? {
  candidate = try @candidate
  if candidate.was_clear and candidate.unseen <= blocks { candidate.sound } else { none }
}

// Adds a block to the evidence, and returns the key's sound once there's enough.
fn weigh(edit candidate: Candidate?, sighting: Sighting?) -> Sound? {
  seen = sighting else {
    last = try candidate
    candidate = if last.unseen < max_unseen {
      Candidate { ..last, unseen: last.unseen + 1 }
    } else {
      none
    }

    return none
  }

  sound = seen.sound
  var evidence = evidence_of(seen.grade), was_clear = seen.grade is :clear
  if candidate is some(last) and last.sound.key == sound.key {
    evidence += last.evidence
    was_clear = was_clear or last.was_clear
  }

  if evidence < press_evidence {
    candidate = Candidate { sound, was_clear, evidence }
    return none
  }

  candidate = none
  sound
}
