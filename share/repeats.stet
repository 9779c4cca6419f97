// Whether songs come round at the same hours. That depends only on how many songs there are, and
// how many slots there are in an hour and in a day.
part repeats_proofs

import time { Date }
import ./rotation { Rotation, max_songs }
import ./slots { Slots }

pub const days_projected = 14

pub type SongCount = Int where 1 <= it <= max_songs

// From the best to the worst.
pub table Verdict | label: Str {
  clear           | "No repeats"
  near            | "Near repeats"
  daily           | "Daily repeats"
}

// Takes the song at some place in an hour, and says whether it plays in that hour `days` later.
// Each day moves the order on by a day's slots, so the song comes up that many places earlier.
fn is_back(slots: Slots, size: SongCount, place: Int, days: Int) -> Bool {
  (place - days * slots.per_day()).floor_mod(size) < slots.per_hour()
}

// Whether some song plays in the same hour on every day of a projection.
pub fn repeats_daily(slots: Slots, size: SongCount) -> Bool {
  any place in 0..slots.per_hour() {
    every days in 0..days_projected { is_back(slots, size, place, days) }
  }
}

fn repeats_next_day(slots: Slots, size: SongCount) -> Bool {
  any place in 0..slots.per_hour() { is_back(slots, size, place, 1) }
}

// Whether some song plays in the same hour on every other day of a projection. In a busy hour, it
// can do that while it creeps from slot to slot.
pub fn repeats_every_other_day(slots: Slots, size: SongCount) -> Bool {
  any place in 0..slots.per_hour() { is_back_every_other_day(slots, size, place) }
}

fn is_back_every_other_day(slots: Slots, size: SongCount, place: Int) -> Bool {
  every days in 0..days_projected by 2 { is_back(slots, size, place, days) }
}

// Whether some song plays three times or more in a projection, all in the same hour. That says
// nothing if there's only one hour to play in.
pub fn sticks_to_one_hour(slots: Slots, size: SongCount) -> Bool {
  slots.hours.size > 1 and any first in 0..size {
    first + 2 * size < days_projected * slots.per_day() and keeps_its_hour(slots, size, first)
  }
}

// Takes the slot of a song's first play. Slots are counted through the whole projection.
fn keeps_its_hour(slots: Slots, size: SongCount, first: Int) -> Bool {
  last_turn = (days_projected * slots.per_day() - 1 - first) / size
  every turn in 0..=last_turn {
    hours_before(slots, first + turn * size) == hours_before(slots, first)
  }
}

// How many of the category's hours come before a slot's own, on its day.
fn hours_before(slots: Slots, slot: Int) -> Int { slot % slots.per_day() / slots.per_hour() }

// The most days running on which a song plays in the same hour.
pub fn longest_run(slots: Slots, size: SongCount) -> Int {
  var longest = 1
  for place in 0..slots.per_hour() {
    var run = 1
    while run < days_projected and is_back(slots, size, place, run) { run += 1 }
    longest = max(longest, run)
  }

  longest
}

// How many days it takes for every song to be back in the same slot.
pub fn cycle_days(slots: Slots, size: SongCount) -> Int {
  for days in 1..size {
    if days * slots.per_day() % size == 0 { return days }
  }

  size
}

pub fn verdict(slots: Slots, size: SongCount) -> Verdict {
  claim (result is :daily) == repeats_daily(slots, size)
  claim (result is not :clear)
    == (repeats_next_day(slots, size)
      or repeats_every_other_day(slots, size)
      or sticks_to_one_hour(slots, size))

  if repeats_daily(slots, size) { return :daily }
  if repeats_next_day(slots, size) or repeats_every_other_day(slots, size) { return :near }
  if sticks_to_one_hour(slots, size) { :near } else { :clear }
}

// The nearest smaller size that has no repeats.
pub fn clear_size_below(slots: Slots, size: SongCount) -> SongCount? {
  claim if result is some(found) { found < size and verdict(slots, found) is :clear }
  claim every skipped in (result else 0) + 1..size { verdict(slots, skipped) is not :clear }

  for smaller in reverse 1..size {
    if verdict(slots, smaller) is :clear { return smaller }
  }

  none
}

// The nearest larger size that has no repeats.
pub fn clear_size_above(slots: Slots, size: SongCount) -> SongCount? {
  claim if result is some(found) { found > size and verdict(slots, found) is :clear }
  claim every skipped in size + 1..(result else max_songs + 1) {
    verdict(slots, skipped) is not :clear
  }

  for larger in size + 1..=max_songs {
    if verdict(slots, larger) is :clear { return larger }
  }

  none
}

pub fn verdict_on(rotation: Rotation) -> Verdict { verdict(rotation.slots, rotation.songs.size) }
