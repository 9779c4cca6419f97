// How a rotation takes over from the one before it, and what new slots or a comeback make of one.
import time { Date }
import ./rotation { Rotation }
import ./slots { Slots }

// If `next` still has the song that was due when it takes over, it opens with that.
pub spec fn goes_on_from(previous: Rotation, next: Rotation) -> Bool {
  opaque
  due = previous.opener(next.starts)
  if next.songs.has(due) { next.opener(next.starts) == due }
}

// ## New slots

// The same songs go on from the one that was due next, in other slots.
pub fn with_slots(rotation: Rotation, slots: Slots, starts: Date) -> Rotation {
  claim result.songs == rotation.songs and result.slots == slots and result.starts == starts
  claim result.position_at(starts, 0) == rotation.position_at(starts, 0)
  claim goes_on_from(rotation, result)

  Rotation { slots, songs: rotation.songs, starts, first: rotation.position_at(starts, 0) }
}

// ## Coming back

// The same songs go on in the same slots, from the one that was due on the day that they `stopped`.
pub fn resumed(rotation: Rotation, stopped: Date, starts: Date) -> Rotation {
  claim result.starts == starts and resumes(rotation, stopped, result)

  Rotation { ..rotation, starts, first: rotation.position_at(stopped, 0) }
}

pub spec fn resumes(previous: Rotation, stopped: Date, next: Rotation) -> Bool {
  next.songs == previous.songs
    and next.slots == previous.slots
    and next.position_at(next.starts, 0) == previous.position_at(stopped, 0)
}

// If it missed no day, every slot has the song that it would have had.
pub proof fn stays_in_step(previous: Rotation, next: Rotation, day: Date, slot: Size) {
  require resumes(previous, next.starts, next)
  claim next.position_at(day, slot) == previous.position_at(day, slot)

  spec per_day = previous.slots.per_day()
  spec played = previous.first + time.days_between(previous.starts, next.starts) * per_day
  spec more = time.days_between(next.starts, day) * per_day + slot
  spec size = previous.songs.size
  prove previous.position_at(day, slot) == (played + more).floor_mod(size)
  prove next.position_at(next.starts, 0) == next.first
  prove next.first == played.floor_mod(size)
  prove next.position_at(day, slot) == (next.first + more).floor_mod(size)
  whole_rounds_drop_out(played, more, size)
}

proof fn whole_rounds_drop_out(played: Int, more: Int, size: Int) {
  require size > 0
  claim (played.floor_mod(size) + more).floor_mod(size) == (played + more).floor_mod(size)
}
