// Whether songs come round at the same hours. That depends only on how many songs there are, and
// how many slots there are in an hour and in a day.
import time { Date }
import ./rotation { Rotation, max_songs }
import ./slots { Slots }

pub const days_projected = 14

pub type SongCount = Int where 1 <= it <= max_songs

pub table Verdict | label: Str {
  clear           | "No repeats"
  near            | "Near repeats"
  daily           | "Daily repeats"
}

// Takes the song at some place in an hour, and says whether it plays in that hour `days` later.
// Each day moves the order on by a day's slots, so the song comes up that many places earlier.
fn is_back(slots: Slots, size: SongCount, place: Int, days: Int) -> Bool {
  (place - days * slots.per_day()).floor_mod(size) < slots.per_hour()
}

// Whether some song plays in the same hour on every day of a projection.
pub fn repeats_daily(slots: Slots, size: SongCount) -> Bool {
  any place in 0..slots.per_hour() {
    every days in 0..days_projected { is_back(slots, size, place, days) }
  }
}

// Whether some song plays in the same hour on every other day of a projection. In a busy hour, it
// can do that while it creeps from slot to slot.
fn repeats_every_other_day(slots: Slots, size: SongCount) -> Bool {
  any place in 0..slots.per_hour() {
    every pairs in 0..days_projected / 2 { is_back(slots, size, place, 2 * pairs) }
  }
}

// The most days running on which a song plays in the same hour.
pub fn longest_run(slots: Slots, size: SongCount) -> Int {
  var longest = 1
  for place in 0..slots.per_hour() {
    var run = 1
    while run < days_projected and is_back(slots, size, place, run) { run += 1 }
    longest = max(longest, run)
  }

  longest
}

// How many days it takes for every song to be back in the same slot.
pub fn cycle_days(slots: Slots, size: SongCount) -> Int {
  for days in 1..size {
    if days * slots.per_day() % size == 0 { return days }
  }

  size
}

pub fn verdict(slots: Slots, size: SongCount) -> Verdict {
  claim (result is :daily) == repeats_daily(slots, size)

  if repeats_daily(slots, size) { return :daily }
  is_back_tomorrow = any place in 0..slots.per_hour() { is_back(slots, size, place, 1) }
  if is_back_tomorrow or repeats_every_other_day(slots, size) { :near } else { :clear }
}

// The nearest smaller size that has no repeats.
pub fn clear_size_below(slots: Slots, size: SongCount) -> SongCount? {
  claim if result is some(found) { found < size and verdict(slots, found) is :clear }
  claim every skipped in (result else 0) + 1..size { verdict(slots, skipped) is not :clear }

  for smaller in reverse 1..size {
    if verdict(slots, smaller) is :clear { return smaller }
  }

  none
}

// The nearest larger size that has no repeats.
pub fn clear_size_above(slots: Slots, size: SongCount) -> SongCount? {
  claim if result is some(found) { found > size and verdict(slots, found) is :clear }
  claim every skipped in size + 1..(result else max_songs + 1) {
    verdict(slots, skipped) is not :clear
  }

  for larger in size + 1..=max_songs {
    if verdict(slots, larger) is :clear { return larger }
  }

  none
}

pub fn verdict_on(rotation: Rotation) -> Verdict { verdict(rotation.slots, rotation.songs.size) }

// This is the harm that `repeats_daily` is there to catch. If one song has a slot in the same hour
// on fourteen days running, then the rotation is flagged. `places` says where in the hour it plays
// on each day, and the hour begins with the slot `top`.
pub proof fn no_daily_repeat_is_missed(rotation: Rotation, days: [Date], top: Int, places: [Int]) {
  require days.size == days_projected and places.size == days_projected
  require 0 <= top < rotation.slots.per_day()
  require every d in 0..days_projected {
    time.days_between(days[0], days[d]) == d
      and 0 <= places[d] < rotation.slots.per_hour()
      and rotation.position_at(days[d], top + places[d])
        == rotation.position_at(days[0], top + places[0])
  }

  claim verdict_on(rotation) is :daily

  spec size = rotation.songs.size
  spec per_day = rotation.slots.per_day()
  spec start =
    rotation.first + time.days_between(rotation.starts, days[0]) * per_day + top + places[0]
  prove every d in 0..days_projected { is_back(rotation.slots, size, places[0], d) } by {
    whole_turns(start, d * per_day + places[d] - places[0], places[d], size)
  }
}

// A shift that brings the same song round again is a whole number of turns.
proof fn whole_turns(start: Int, shift: Int, place: Int, size: Int) {
  require size > 0 and place >= 0 and (start + shift).floor_mod(size) == start.floor_mod(size)
  claim (place - shift).floor_mod(size) <= place
}
