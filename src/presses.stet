// Follows a press from block to block, and gives its key once.

import ./keypad { Key }
import ./meter { Reading }
import ./sighting { Grade, Sighting }
import ./sound { Pitch, Presence, Sound, max_gap }
import ./trail { Spell, Trail }
import ./window { window_blocks }

// A press takes four clear sightings, which is under 30 ms of tone, or eight doubtful ones.
const press_evidence = 8

table evidence_of(grade: Grade) -> Int {
  :clear    => 2
  :doubtful => 1
  :complete => press_evidence
}

// A dropout of 20 ms spoils about this many sightings, since each needs most of a window of tone. A
// pause of 40 ms spoils more.
const max_unseen = 7

// A key is taken to be held for up to 500 ms after it last sounded, as under a louder sound.
const max_hidden = 100

// It takes another window to hear that it's back. Its beep waits for that, and then catches up.
const max_unheard = max_hidden + window_blocks

// Music can have steady parts near both of a key's tones. So once a press hasn't been clearly
// sighted for 510 ms, it has to be found at its own pitch, and again every 50 ms.
const first_check_blocks = 102
const recheck_blocks = 10

// A key that has been sighted, but not yet for long enough.
type Candidate { sound: Sound, pitch: Pitch, was_clear: Bool, evidence: Size = 0, unseen: Size = 0 }
  where evidence < press_evidence and unseen <= max_unseen

// The latest press. Once its key is let go, it's followed for as long as it echoes.
type Press {
  sound: Sound,
  pitch: Pitch,
  is_held: Bool = true,
  unheard: Size = 0,  // The blocks since it was last surely heard, or was let go.
  gap: Size = 0,  // How many it was surely missing from, since it last seemed to sound.
  until_check: Size = first_check_blocks,  // The blocks until its pitch is checked.
}
  where gap <= max_gap
    and unheard < max_unheard
    and (is_held or unheard == gap)
    and 1 <= until_check <= first_check_blocks

// Returns whether the key's tones would be this press's own, and not a new one's.
fn Press.owns_tones(self, presence: Presence) -> Bool { @is_held or presence is :echo }

fn Press.keeps_beep_going(self, presence: Presence, reading: Reading) -> Bool {
  has_trace = presence is not :absent or @sound.may_end_in(reading)
  is_overdue = @unheard >= max_hidden and presence is not :sounding
  @owns_tones(presence) and has_trace and not is_overdue
}

// Returns a sighting if it may count toward a new press, while this one lasts.
fn Press.sift(
  self,
  sighting: Sighting?,
  presence: Presence,
  reading: Reading,
  edit candidate: Candidate?,
) -> Sighting? {
  // With one of a held key's tones, a loud harmonic of a voice can pass for the key next to it. It
  // beats with the other tone and hides that now and then, so doubtful evidence doesn't keep.
  is_still_down = @is_held and @sound.may_be_undiminished(reading)
  if is_still_down and (sighting is none or sighting?.grade == :doubtful) {
    if candidate?.was_clear == false { candidate = none }
    return none
  }

  if @owns_tones(presence) and sighting?.sound.key == @sound.key { none } else { sighting }
}

// Returns none if the press has died away, or what sounds has turned out to be something else.
fn Press.one_block_later(self, presence: Presence, trail: Trail, sighting: Sighting?) -> Press? {
  (try @aged(presence, trail)).checked(trail, sighting)
}

// Counts one more block in which it sounded or didn't, and returns none if it has died away.
fn Press.aged(self, presence: Presence, trail: Trail) -> Press? {
  released = Press { ..self, is_held: false, unheard: 0, gap: 0 }
  unheard = if @is_held { @unheard_after(presence, trail) } else { @unheard + 1 }
  match presence {
    :sounding if @is_held => Press { ..self, unheard: 0, gap: 0 }
    :echo if not @is_held => released
    _ if unheard == max_unheard => released
    :likely if @is_held => Press { ..self, unheard, gap: 0 }
    :possible if @is_held => Press { ..self, unheard }
    _ if @gap < max_gap => Press { ..self, unheard, gap: @gap + 1 }
    _ if @is_held => released
    else => none
  }
}

// Returns none if the press is due for a check of its pitch, and what sounds is something else.
fn Press.checked(self, trail: Trail, sighting: Sighting?) -> Press? {
  is_due = @until_check == 1
  if is_due and trail.lacks(@sound, @pitch) { return none }
  if sighting is some(seen) and seen.sound.key == @sound.key and seen.grade is :clear {
    return Press { ..self, pitch: @pitch.refined(seen.pitch), until_check: first_check_blocks }
  }

  Press { ..self, until_check: if is_due { recheck_blocks } else { @until_check - 1 } }
}

// A key that's found in a spell counts as heard at its start, since it may have stopped after that.
// The long spell is slow to search, so that waits until the key is about to be let go.
fn Press.unheard_after(self, presence: Presence, trail: Trail) -> Size {
  unheard = @unheard + 1
  if presence is :likely and unheard > Spell.short.readings and trail.has(@sound, :short) {
    Spell.short.readings
  } else if unheard == max_unheard and trail.has(@sound, :long) {
    Spell.long.readings
  } else {
    unheard
  }
}

// What a block holds: a new press, more of the latest one, or neither.
pub type Finding = pressed(Sound) | continued | nothing

pub type Tracker { candidate: Candidate? = none, press: Press? = none }

pub fn Tracker.new() -> Tracker { Tracker {} }

// Says that there's no press under way, and no echo of one to wait for.
pub spec fn Tracker.is_idle(self) -> Bool { @press is none }

// Says that this key is held, and has been missing from at most `gap` readings since it last
// sounded.
spec fn Tracker.holds(self, key: Key, gap: Int) -> Bool {
  @press is some(press) and press.is_held and press.sound.key == key and press.gap <= gap
}

pub spec fn Tracker.held_sound(self) -> Sound? {
  if @press is some(press) and press.is_held { press.sound } else { none }
}

// Says that this key is held, and sounded at most this many readings ago.
pub spec fn Tracker.has_heard(self, key: Key, age: Int) -> Bool {
  @holds(key, age) and @press is some(press) and press.unheard <= age
}

// Says that the latest press has at least this many readings until its pitch is checked.
pub spec fn Tracker.is_trusted_for(self, readings: Int) -> Bool {
  @press is some(press) and press.until_check >= readings
}

// Says that a key that was held before a reading stays held if it sounds. It's let go once it has
// been missing from six readings, or hasn't been heard for 104, which is 500 ms and a window. Then
// it's forgotten once six readings in a row have lacked its echo. Held or not, it's
// forgotten at once if it fails a check of its pitch.
pub spec fn Tracker.keeps_hold(self, before: Tracker, reading: Reading, trail: Trail) -> Bool {
  held = before.press else return @is_idle()
  if held.until_check == 1 and trail.lacks(held.sound, held.pitch) { return @is_idle() }
  if not (@is_idle() or @is_trusted_for(held.until_check - 1)) { return false }

  (key, presence) = (held.sound.key, held.sound.presence(reading))
  if not held.is_held {
    silent = if presence is :echo { 0 } else { held.gap + 1 }
    return if @press is some(now) { not now.is_held and now.gap == silent < 6 } else { silent == 6 }
  }

  // Under another sound, it's only heard in the last 12 readings together, which are 60 ms, or the
  // last 90. Those are only tried at 104, when it would otherwise be let go.
  unheard = if presence is :likely and trail.has(held.sound, :short) {
    min(held.unheard + 1, 12)
  } else if held.unheard + 1 == 104 and trail.has(held.sound, :long) {
    90
  } else {
    held.unheard + 1
  }

  gap = if presence is :likely {
    0
  } else if presence is :possible {
    held.gap
  } else {
    held.gap + 1
  }

  // 104 is the 100 readings of 500 ms, and the 4 of the window that it takes to hear it again.
  if presence is :sounding {
    @has_heard(key, 0)
  } else if gap < 6 and unheard < 104 {
    @holds(key, gap) and @press is some(now) and now.gap == gap and now.unheard == unheard
  } else {
    @held_sound() is none
  }
}

// Says that a held key sounds in a reading, or may do within 500 ms of being heard, or that a
// released one echoes in it.
pub spec fn Tracker.goes_on_in(self, reading: Reading) -> Bool {
  press = @press else return false
  presence = press.sound.presence(reading)
  if press.is_held {
    presence is :sounding
      or (press.unheard < 100 and (presence is not :absent or press.sound.may_end_in(reading)))
  } else {
    presence is :echo
  }
}

// Says that there's no press under way, or that this is a clear sighting of another key.
spec fn Tracker.is_open_to(self, seen: Sighting) -> Bool {
  press = @press else return true
  press.sound.key != seen.sound.key and seen.grade is not :doubtful
}

spec fn Tracker.evidence_for(self, key: Key) -> Int {
  if @candidate is some(candidate) and candidate.sound.key == key { candidate.evidence } else { 0 }
}

// Takes the next block's measurements.
pub fn Tracker.step(edit self, reading: Reading, trail: Trail, sighting: Sighting?) -> Finding {
  // A digit is for a key that was just sighted and wasn't held, and it's held from then on.
  // Its pitch is first checked 510 ms later, which is 102 readings.
  claim if result is :pressed(sound) {
    sighting?.sound.key == sound.key
      and not (old self).holds(sound.key, max_gap)
      and @has_heard(sound.key, 0)
      and identical(@held_sound(), some(sound))
      and @is_trusted_for(102)
  }

  claim if result is not :pressed(_) { @keeps_hold(old self, reading, trail) }

  // Each clear sighting puts the check off for 510 ms again. After that, there's one every 50 ms,
  // which is 10 readings.
  claim if result is not :pressed(_) and old @press is some(last) and @press is some(now) {
    if sighting?.sound.key == last.sound.key and sighting?.grade == :clear {
      now.until_check == 102
    } else {
      now.until_check == (if last.until_check == 1 { 10 } else { last.until_check - 1 })
        and identical(now.pitch, last.pitch)
    }
  }

  claim if result is not :pressed(_) { (result is :continued) == (old self).goes_on_in(reading) }

  // Sightings of a key add up to a press: four clear ones, or eight of any kind.
  claim if sighting is some(seen) and (old self).is_open_to(seen) and result is not :pressed(_) {
    weight = if seen.grade is :clear { 2 } else { 1 }
    seen.grade is not :complete
      and (old self).evidence_for(seen.sound.key) + weight == @evidence_for(seen.sound.key)
      and @evidence_for(seen.sound.key) < 8
  }

  // It takes no fewer, and nothing but a sighting of the key adds to them.
  claim every key: Key {
    weight = if sighting?.sound.key != key { 0 } else if sighting?.grade == :clear { 2 } else { 1 }
    @evidence_for(key) <= (old self).evidence_for(key) + weight
  }

  claim if result is :pressed(_) and sighting is some(seen) and seen.grade is not :complete {
    (old self).evidence_for(seen.sound.key) >= if seen.grade is :clear { 6 } else { 7 }
  }

  var finding = Finding.nothing, news = sighting
  if @press is some(press) {
    presence = press.sound.presence(reading)
    if press.keeps_beep_going(presence, reading) { finding = :continued }
    news = press.sift(sighting, presence, reading, edit @candidate)
    @press = press.one_block_later(presence, trail, sighting)
  }

  press = weigh(edit @candidate, news) else return finding
  @press = press
  :pressed(press.sound)
}

// Returns the sound of a key that was sighted within this many blocks, but isn't yet a press. Talk
// often gives a doubtful sighting or two, so one has to have been clear.
pub fn Tracker.unconfirmed(self, blocks: Size) -> Sound? {
  candidate = try @candidate
  if candidate.was_clear and candidate.unseen <= blocks { candidate.sound } else { none }
}

// Adds a block to the evidence, and returns the press once there's enough.
fn weigh(edit candidate: Candidate?, sighting: Sighting?) -> Press? {
  seen = sighting else {
    last = try candidate
    candidate = if last.unseen < max_unseen {
      Candidate { ..last, unseen: last.unseen + 1 }
    } else {
      none
    }

    return none
  }

  sound = seen.sound
  var evidence = evidence_of(seen.grade), was_clear = seen.grade is :clear, pitch = seen.pitch
  if candidate is some(last) and last.sound.key == sound.key {
    evidence += last.evidence
    was_clear = was_clear or last.was_clear
    if seen.grade is not :complete { pitch = last.pitch.refined(pitch) }
  }

  if evidence < press_evidence {
    candidate = Candidate { sound, pitch, was_clear, evidence }
    return none
  }

  candidate = none
  Press { sound, pitch }
}
