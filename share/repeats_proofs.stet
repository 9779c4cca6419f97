// Proves that the arithmetic in repeats.stet agrees with the plays themselves. None of this runs.
part of repeats

// This is the harm that `repeats_daily` is there to catch. If one song has a slot in the same hour
// on fourteen days running, then the rotation is flagged. `places` says where in the hour it plays
// on each day, and the hour begins with the slot `top`.
pub proof fn no_daily_repeat_is_missed(rotation: Rotation, days: [Date], top: Int, places: [Int]) {
  require days.size == days_projected and places.size == days_projected
  require 0 <= top < rotation.slots.per_day()
  require every d in 0..days_projected {
    time.days_between(days[0], days[d]) == d
      and 0 <= places[d] < rotation.slots.per_hour()
      and rotation.position_at(days[d], top + places[d])
        == rotation.position_at(days[0], top + places[0])
  }

  claim verdict_on(rotation) is :daily

  spec size = rotation.songs.size
  spec per_day = rotation.slots.per_day()
  spec start =
    rotation.first + time.days_between(rotation.starts, days[0]) * per_day + top + places[0]
  prove every d in 0..days_projected { is_back(rotation.slots, size, places[0], d) } by {
    whole_turns(start, d * per_day + places[d] - places[0], places[d], size)
  }
}

// A shift that brings the same song round again is a whole number of turns.
proof fn whole_turns(start: Int, shift: Int, place: Int, size: Int) {
  require size > 0 and place >= 0 and (start + shift).floor_mod(size) == start.floor_mod(size)
  claim (place - shift).floor_mod(size) <= place
}

// Whether the song at some place in an hour of one day is heard in that hour on another. The hour
// begins with the slot `top`.
spec fn is_heard_again(rotation: Rotation, top: Int, place: Int, day: Date, later: Date) -> Bool {
  opaque
  any again in 0..rotation.slots.per_hour() {
    rotation.position_at(later, top + again) == rotation.position_at(day, top + place)
  }
}

// The song in one of some days' slots, which are counted from the first day's first.
spec fn heard_in(rotation: Rotation, days: [Date], slot: Int) -> Int {
  opaque

  require 0 <= slot < days.size * rotation.slots.per_day()

  rotation.position_at(days[slot / rotation.slots.per_day()], slot % rotation.slots.per_day())
}

spec fn hour_heard(slots: Slots, slot: Int) -> Int {
  opaque

  require slot >= 0

  slots.hours[slot % slots.per_day() / slots.per_hour()]
}

// Whether the category has several hours, and yet some song that plays three times or more on these
// days has them all in one.
spec fn is_heard_in_one_hour(rotation: Rotation, days: [Date]) -> Bool {
  opaque
  total = days.size * rotation.slots.per_day()
  rotation.slots.hours.size > 1 and any third in 0..total {
    any second in 0..third {
      any first in 0..second {
        heard_in(rotation, days, first) == heard_in(rotation, days, second)
          and heard_in(rotation, days, first) == heard_in(rotation, days, third)
          and has_no_other_hour(rotation, days, first)
      }
    }
  }
}

spec fn has_no_other_hour(rotation: Rotation, days: [Date], slot: Int) -> Bool {
  require 0 <= slot < days.size * rotation.slots.per_day()

  every other in 0..days.size * rotation.slots.per_day() {
    if heard_in(rotation, days, other) == heard_in(rotation, days, slot) {
      hour_heard(rotation.slots, other) == hour_heard(rotation.slots, slot)
    }
  }
}

// Each verdict says just what a listener would hear, in any hour of any fourteen days running.
pub proof fn verdicts_match_the_plays(rotation: Rotation, days: [Date], top: Int) {
  require days.size == days_projected and 0 <= top < rotation.slots.per_day()
  require every d in 0..days_projected { time.days_between(days[0], days[d]) == d }

  spec (slots, size) = (rotation.slots, rotation.songs.size)
  spec is_heard_daily = any place in 0..slots.per_hour() {
    every d in 0..14 { is_heard_again(rotation, top, place, days[0], days[d]) }
  }

  spec is_heard_next_day = any place in 0..slots.per_hour() {
    is_heard_again(rotation, top, place, days[0], days[1])
  }

  spec is_heard_every_other_day = any place in 0..slots.per_hour() {
    every d in 0..14 by 2 { is_heard_again(rotation, top, place, days[0], days[d]) }
  }

  claim (verdict_on(rotation) is :daily) == is_heard_daily
  claim (verdict_on(rotation) is not :clear)
    == (is_heard_next_day or is_heard_every_other_day or is_heard_in_one_hour(rotation, days))

  prove every place in 0..slots.per_hour() {
    every d in 0..days_projected {
      is_back(slots, size, place, d) == is_heard_again(rotation, top, place, days[0], days[d])
    }
  } by {
    back_means_heard(rotation, top, place, days[0], days[d], d)
  }

  prove every place in 0..slots.per_hour() {
    (every d in 0..days_projected { is_back(slots, size, place, d) })
      == every d in 0..14 { is_heard_again(rotation, top, place, days[0], days[d]) }
  }

  prove every place in 0..slots.per_hour() {
    is_back(slots, size, place, 1) == is_heard_again(rotation, top, place, days[0], days[1])
  }

  prove every place in 0..slots.per_hour() {
    if is_back_every_other_day(slots, size, place) { is_heard_every_other_day }
  } by {
    prove every d in 0..14 by 2 { is_heard_again(rotation, top, place, days[0], days[d]) }
  }

  prove every place in 0..slots.per_hour() {
    if every d in 0..14 by 2 { is_heard_again(rotation, top, place, days[0], days[d]) } {
      repeats_every_other_day(slots, size)
    }
  } by {
    prove is_back_every_other_day(slots, size, place)
  }

  prove repeats_daily(slots, size) == is_heard_daily
  prove repeats_next_day(slots, size) == is_heard_next_day
  prove repeats_every_other_day(slots, size) == is_heard_every_other_day
  stuck_means_heard(rotation, days)
}

proof fn back_means_heard(
  rotation: Rotation,
  top: Int,
  place: Int,
  day: Date,
  later: Date,
  days: Int,
) {
  require 0 <= top < rotation.slots.per_day() and 0 <= place < rotation.slots.per_hour()
  require 0 <= days < days_projected and time.days_between(day, later) == days
  claim is_back(rotation.slots, rotation.songs.size, place, days)
    == is_heard_again(rotation, top, place, day, later)

  spec size = rotation.songs.size
  spec per_day = rotation.slots.per_day()
  spec start = rotation.first + time.days_between(rotation.starts, day) * per_day + top + place
  spec landing = (place - days * per_day).floor_mod(size)
  prove every again in 0..rotation.slots.per_hour() {
    rotation.position_at(later, top + again)
      == (start + days * per_day + again - place).floor_mod(size)
  }

  prove every again in 0..rotation.slots.per_hour() {
    if rotation.position_at(later, top + again) == rotation.position_at(day, top + place) {
      landing <= again
    }
  } by {
    whole_turns(start, days * per_day + again - place, again, size)
  }

  lands_on(start, days * per_day - place, size)
  prove if landing < rotation.slots.per_hour() {
    rotation.position_at(later, top + landing) == rotation.position_at(day, top + place)
  }
}

proof fn lands_on(start: Int, shift: Int, size: Int) {
  require size > 0
  claim (start + shift + (-shift).floor_mod(size)).floor_mod(size) == start.floor_mod(size)
}

proof fn stuck_means_heard(rotation: Rotation, days: [Date]) {
  require are_two_weeks(days)
  claim sticks_to_one_hour(rotation.slots, rotation.songs.size)
    == is_heard_in_one_hour(rotation, days)

  spec (slots, size) = (rotation.slots, rotation.songs.size)
  spec total = days_projected * slots.per_day()
  if slots.hours.size <= 1 { return }
  prove every first in 0..size {
    if first + 2 * size < total and keeps_its_hour(slots, size, first) {
      is_heard_in_one_hour(rotation, days)
    }
  } by {
    keeping_means_heard(rotation, days, first)
    same_song(rotation, days, first, first + size)
    same_song(rotation, days, first, first + 2 * size)
  }

  prove every third in 0..total {
    every second in 0..third {
      every first in 0..second {
        if heard_in(rotation, days, first) == heard_in(rotation, days, second)
            and heard_in(rotation, days, first) == heard_in(rotation, days, third)
            and has_no_other_hour(rotation, days, first) {
          sticks_to_one_hour(slots, size)
        }
      }
    }
  } by {
    same_song(rotation, days, first, second)
    same_song(rotation, days, first, third)
    same_song(rotation, days, first, first % size)
    prove first % size + 2 * size < total
    prove has_no_other_hour(rotation, days, first % size)
    keeping_means_heard(rotation, days, first % size)
  }
}

spec fn are_two_weeks(days: [Date]) -> Bool {
  days.size == days_projected
    and every d in 0..days_projected { time.days_between(days[0], days[d]) == d }
}

proof fn keeping_means_heard(rotation: Rotation, days: [Date], first: Int) {
  require are_two_weeks(days)
  require 0 <= first < rotation.songs.size and first < days_projected * rotation.slots.per_day()
  claim keeps_its_hour(rotation.slots, rotation.songs.size, first)
    == has_no_other_hour(rotation, days, first)

  spec (slots, size) = (rotation.slots, rotation.songs.size)
  spec total = days_projected * slots.per_day()
  spec last_turn = (total - 1 - first) / size
  prove every slot in 0..total {
    (hour_heard(slots, slot) == hour_heard(slots, first))
      == (hours_before(slots, slot) == hours_before(slots, first))
  }

  if keeps_its_hour(slots, size, first) {
    prove every slot in 0..total {
      if heard_in(rotation, days, slot) == heard_in(rotation, days, first) {
        hours_before(slots, slot) == hours_before(slots, first)
      }
    } by {
      same_song(rotation, days, first, slot)
      if slot % size == first { turn_keeps_the_hour(slots, size, first, slot / size) }
    }
  } else if has_no_other_hour(rotation, days, first) {
    prove every turn in 0..=last_turn {
      hours_before(slots, first + turn * size) == hours_before(slots, first)
    } by {
      prove 0 <= first + turn * size < total and (first + turn * size) % size == first
      same_song(rotation, days, first, first + turn * size)
    }
  }
}

proof fn turn_keeps_the_hour(slots: Slots, size: SongCount, first: Int, turn: Int) {
  require 0 <= first < size and keeps_its_hour(slots, size, first)
  require turn >= 0 and first + turn * size < days_projected * slots.per_day()
  claim hours_before(slots, first + turn * size) == hours_before(slots, first)

  prove turn <= (days_projected * slots.per_day() - 1 - first) / size
}

// Two slots have the same song just when they're a whole number of turns apart.
proof fn same_song(rotation: Rotation, days: [Date], one: Int, other: Int) {
  require are_two_weeks(days)
  require 0 <= one < days_projected * rotation.slots.per_day()
  require 0 <= other < days_projected * rotation.slots.per_day()
  claim (heard_in(rotation, days, one) == heard_in(rotation, days, other))
    == (one % rotation.songs.size == other % rotation.songs.size)

  spec size = rotation.songs.size
  spec start =
    rotation.first + time.days_between(rotation.starts, days[0]) * rotation.slots.per_day()
  prove heard_in(rotation, days, one) == (start + one).floor_mod(size)
  prove heard_in(rotation, days, other) == (start + other).floor_mod(size)
}
