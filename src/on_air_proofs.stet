// Proves what's true of every day's plays, after any number of changes. `State.rules` has every
// mutation prove that it's a step, and the rest follows from that alone. None of this runs.
part of state

// What one change may do to a category. It adds a version at most, which carries on from the last
// in slots that are free. Whatever it starts or ends does so on `after.last_start`.
spec fn is_step(before: State, after: State, id: Text) -> Bool {
  was = before.categories.row(id)
  category = after.categories.row(id) else return was is none
  is_next_version = category.version == (was?.version else 0) + 1
    and was?.ends is none
    and after.rotation(id, category.version) is some(added)
    and after.last_start == added.starts
    and after.are_free(added.slots, except_id: id)
    and if was is some(earlier) {
      before.rotation(id, earlier.version) is some(previous) and goes_on_from(previous, added)
    }

  (was?.version == category.version or is_next_version)
    and (category.ends == was?.ends or (was?.ends is none and category.ends == after.last_start))
    and (if before.last_start is some(last) { after.last_start is some(next) and next >= last })
    and every number: Int {
      if before.rotation(id, number) is some(kept) { after.rotation(id, number) == kept }
    }
}

// Each of a proposal's categories was as it was projected, and has a new version from that
// proposal. They all start on one day.
pub spec fn is_on_air_whole(before: State, after: State, number: Int, was: Proposal) -> Bool {
  opaque
  every i, part in was.parts {
    before.categories.row(part.category_id)?.version == was.projected_on[i]
      and after.categories.row(part.category_id) is some(category)
      and category.version != was.projected_on[i]
      and after.versions.row((part.category_id, category.version)) is some(added)
      and added.cause == :proposal(number)
      and after.last_start == added.rotation.starts
  }
}

// ## What's true of all the rows together

pub spec fn State.is_valid(self) -> Bool {
  (every id: Text { @has_every_version(id) and @is_in_order(id) })
    and every day: Date { @shares_no_slot(day) }
}

// No version is missing, and nothing starts or ends after `last_start`.
spec fn State.has_every_version(self, id: Text) -> Bool {
  category = @categories.row(id) else return true
  last = @last_start else return false
  category.version >= 1
    and (if category.ends is some(ends) { ends <= last })
    and every number in 1..=category.version { @has_started(id, number, last) }
}

spec fn State.is_in_order(self, id: Text) -> Bool {
  category = @categories.row(id) else return true
  every number in 2..=category.version { @follows_previous(id, number) }
}

spec fn State.follows_previous(self, id: Text, number: Int) -> Bool {
  require number > 1

  @rotation(id, number - 1) is some(previous)
    and @rotation(id, number) is some(next)
    and previous.starts <= next.starts
    and goes_on_from(previous, next)
}

pub spec fn State.shares_no_slot(self, day: Date) -> Bool {
  every id: Text {
    every other_id: Text { not @clash(id, other_id, day) }
  }
}

spec fn State.clash(self, id: Text, other_id: Text, day: Date) -> Bool {
  opaque
  id != other_id
    and @on_air(id, day) is some(one)
    and @on_air(other_id, day) is some(other)
    and one.slots.overlaps(other.slots)
}

pub proof fn new_state_is_valid() { claim State {}.is_valid() }

pub proof fn stays_valid(before: State, after: State) {
  require before.is_valid() and every id: Text { is_step(before, after, id) }
  claim after.is_valid()

  // A day before `last_start` is as it was, and a later one has the latest versions, which are
  // apart.
  prove every day: Date { after.shares_no_slot(day) } by {
    prove every id: Text {
      every other_id: Text { not after.clash(id, other_id, day) }
    } by {
      adds_no_clash(before, after, id, other_id, day)
    }
  }
}

proof fn keeps_every_version(before: State, after: State, id: Text) {
  require before.has_every_version(id) and is_step(before, after, id)
  claim after.has_every_version(id)
}

proof fn leaves_earlier_days(before: State, after: State, id: Text, day: Date) {
  require before.has_every_version(id) and is_step(before, after, id)
  require after.last_start is some(last) and day < last
  claim after.on_air(id, day) == before.on_air(id, day)
}

// From `last_start` on, every category that hasn't been retired plays its latest version.
pub proof fn later_days_have_the_latest(db: State, id: Text, day: Date) {
  require db.has_every_version(id) and db.last_start is some(last) and day >= last
  claim if db.categories.row(id) is some(category) and category.ends is none {
    db.on_air(id, day) is not none and db.on_air(id, day) == db.rotation(id, category.version)
  } else {
    db.on_air(id, day) is none
  }
}

proof fn adds_no_clash(before: State, after: State, id: Text, other_id: Text, day: Date) {
  require before.has_every_version(id) and is_step(before, after, id)
  require before.has_every_version(other_id) and is_step(before, after, other_id)
  require not before.clash(id, other_id, day)
  claim not after.clash(id, other_id, day)

  keeps_every_version(before, after, id)
  keeps_every_version(before, after, other_id)
  last = after.last_start else return
  if day < last {
    leaves_earlier_days(before, after, id, day)
    leaves_earlier_days(before, after, other_id, day)
  } else {
    later_days_have_the_latest(after, id, day)
    later_days_have_the_latest(after, other_id, day)
    if before.last_start is some(earlier) and day >= earlier {
      later_days_have_the_latest(before, id, day)
      later_days_have_the_latest(before, other_id, day)
    }
  }
}

// ## A song's category

// Each song in a new version was in the last one, or is in no other category.
pub spec fn gains_only_free_songs(before: State, after: State) -> Bool {
  every id: Text {
    if after.categories.row(id) is some(category)
        and before.categories.row(id)?.version != category.version
        and after.rotation(id, category.version) is some(added) {
      every song in added.songs {
        if song.key() returns key { before.holds(id, key) or after.is_free(key, except_id: id) }
      }
    }
  }
}

// The same, by the rows that a change adds.
pub spec fn adds_only_free_songs(before: State, after: State) -> Bool {
  every key: (Text, Int) {
    identical(after.versions.row(key), before.versions.row(key))
      or (after.versions.row(key) is some(added) and every song in added.rotation.songs {
        before.has_song(key.0, song) or after.is_free(song.key(), except_id: key.0)
      })
  }
}

pub proof fn free_songs_are_gained(before: State, after: State) {
  require adds_only_free_songs(before, after)
  require every id: Text {
    if after.categories.row(id) is some(category)
        and before.categories.row(id)?.version != category.version {
      before.categories.row(id)?.ends is none
        and before.versions.row((id, category.version)) is none
    }
  }

  claim gains_only_free_songs(before, after)
}

spec fn State.has_song_on(self, day: Date, id: Text, key: Text) -> Bool {
  @on_air(id, day) is some(rotation) and songs.has_key(rotation.songs, key)
}

// If two categories have the same song on some day after a change, they both had it on that day
// before the change. So a station that has no such song never gets one.
pub proof fn no_song_gets_two_categories(
  before: State,
  after: State,
  day: Date,
  key: Text,
  id: Text,
  other_id: Text,
) {
  require before.is_valid() and every any_id: Text { is_step(before, after, any_id) }
  require gains_only_free_songs(before, after) and id != other_id
  require after.has_song_on(day, id, key) and after.has_song_on(day, other_id, key)
  claim before.has_song_on(day, id, key) and before.has_song_on(day, other_id, key)

  keeps_every_version(before, after, id)
  keeps_every_version(before, after, other_id)
  last = after.last_start else return
  if day < last {
    leaves_earlier_days(before, after, id, day)
    leaves_earlier_days(before, after, other_id, day)
  } else {
    later_days_have_the_latest(after, id, day)
    later_days_have_the_latest(after, other_id, day)
    gains_no_taken_song(before, after, key, id, other_id)
    gains_no_taken_song(before, after, key, other_id, id)
    later_days_have_the_latest(before, id, day)
    later_days_have_the_latest(before, other_id, day)
  }
}

proof fn gains_no_taken_song(before: State, after: State, key: Text, id: Text, other_id: Text) {
  require before.has_every_version(id) and is_step(before, after, id)
  require gains_only_free_songs(before, after)
  require id != other_id and after.holds(id, key) and after.holds(other_id, key)
  claim before.holds(id, key)
}

// ## From one day to the next

// A category that plays today plays tomorrow, unless it's retired by then. It opens with the song
// that follows today's last, however many changes start tomorrow, unless one of those drops it.
pub proof fn order_carries_on(db: State, id: Text, today: Date, tomorrow: Date, heard: Rotation) {
  require db.is_valid() and time.days_between(today, tomorrow) == 1
  require db.on_air(id, today) == heard
  require if db.categories.row(id)?.ends is some(ends) { tomorrow < ends }

  spec due = heard.songs[heard.after(heard.position_at(today, heard.slots.per_day() - 1))]
  spec is_kept = every number: Int {
    if db.rotation(id, number) is some(next) and next.starts == tomorrow { next.songs.has(due) }
  }

  claim db.on_air(id, tomorrow) is some(next) and if is_kept { next.opener(tomorrow) == due }

  category = db.categories.row(id) else return
  keeps_order(heard, today, heard.slots.per_day() - 1, tomorrow)
  spec first = db.in_charge(id, category.version, today)
  spec last = db.in_charge(id, category.version, tomorrow)
  prove db.has_started(id, first, tomorrow)
  if is_kept {
    opens_with_the_same(db, id, today, tomorrow, first, last, due)
  }
}

proof fn opens_with_the_same(
  db: State,
  id: Text,
  today: Date,
  tomorrow: Date,
  first: Int,
  last: Int,
  due: Song,
) {
  require time.days_between(today, tomorrow) == 1
  require 1 <= first <= last and db.has_started(id, last, tomorrow)
  require db.rotation(id, first) is some(heard) and heard.opener(tomorrow) == due
  require every number in first + 1..=last {
    db.follows_previous(id, number) and not db.has_started(id, number, today)
  }

  require every number: Int {
    if db.rotation(id, number) is some(next) and next.starts == tomorrow { next.songs.has(due) }
  }

  claim db.rotation(id, last) is some(next) and next.opener(tomorrow) == due
  decreases last

  if last == first { return }
  next = db.rotation(id, last) else return
  no_day_between(today, next.starts, tomorrow)
  opens_with_the_same(db, id, today, tomorrow, first, last - 1, due)
}

proof fn no_day_between(today: Date, day: Date, tomorrow: Date) {
  require time.days_between(today, tomorrow) == 1 and today < day <= tomorrow
  claim day == tomorrow
}

// ## The past

// A day has begun if it's today or earlier, or if it had before the time zone was last changed.
// `today` is by the zone that the station has now.
spec fn State.has_begun(self, day: Date, today: Date) -> Bool {
  day <= today or (@last_start is some(last) and day < last)
}

// A change starts and ends nothing on a day that has begun.
spec fn spares_the_past(before: State, after: State, today: Date) -> Bool {
  (after.last_start is some(first) and not before.has_begun(first, today)) or every id: Text {
    after.categories.row(id)?.version == before.categories.row(id)?.version
      and after.categories.row(id)?.ends == before.categories.row(id)?.ends
  }
}

pub proof fn a_day_that_has_begun_stays(before: State, after: State, today: Date, day: Date) {
  require before.is_valid() and before.has_begun(day, today)
  require (every id: Text { is_step(before, after, id) }) and spares_the_past(before, after, today)
  claim every id: Text { after.on_air(id, day) == before.on_air(id, day) }

  prove every id: Text { after.on_air(id, day) == before.on_air(id, day) } by {
    if after.last_start is some(first) and day < first {
      leaves_earlier_days(before, after, id, day)
    }
  }
}

// No change undoes a day's beginning, once the station has had a category. So the proof above
// covers every later change too, as long as the server's clock isn't set back.
pub proof fn no_day_begins_twice(before: State, after: State, now: Moment, day: Date) {
  require before.last_start is some(last) and after.last_start is some(next) and next >= last
  require no_day_is_reopened(before, after, before.today(now))
  require before.has_begun(day, before.today(now))
  claim after.has_begun(day, after.today(now))
}
