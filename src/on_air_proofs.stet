// Proves what's true of every day's plays, after any number of changes. `State.rules` has every
// mutation prove that it's a step, and the rest follows from that alone. None of this runs.
part of state

// What one change may do to a category. It may retire it, or add a version, which carries on from
// the last in slots that are free, and brings it back if it was retired. Whatever it starts or ends
// does so on `after.last_start`.
pub spec fn is_step(before: State, after: State, id: Text) -> Bool {
  was = before.categories.row(id)
  category = after.categories.row(id) else return was is none
  is_same_version = was?.version == category.version
    and (category.ends == was?.ends or (was?.ends is none and category.ends == after.last_start))
  is_next_version = category.version == (was?.version else 0) + 1
    and category.ends is none
    and after.versions.row((id, category.version)) is some(added)
    and after.last_start == added.rotation.starts
    and added.takes_over() == (was?.ends else added.rotation.starts)
    and after.are_free(added.rotation.slots, except_id: id)
    and if was is some(earlier) {
      before.rotation(id, earlier.version) is some(previous) and added.follows(previous)
    }

  (is_same_version or is_next_version)
    and (if before.last_start is some(last) { after.last_start is some(next) and next >= last })
    and every number: Int {
      before.versions.row((id, number)) is none
        or identical(after.versions.row((id, number)), before.versions.row((id, number)))
    }
}

spec fn Version.follows(self, previous: Rotation) -> Bool {
  if @cause is :brought_back(stopped) {
    resumes(previous, stopped, @rotation)
  } else {
    goes_on_from(previous, @rotation)
  }
}

// Each of a proposal's categories was as it was projected, and has a new version from that
// proposal. They all start on one day.
pub spec fn is_on_air_whole(before: State, after: State, number: Int, was: Proposal) -> Bool {
  opaque
  every i, part in was.parts {
    before.categories.row(part.category_id)?.version == was.projected_on[i]
      and after.categories.row(part.category_id) is some(category)
      and category.version != was.projected_on[i]
      and after.versions.row((part.category_id, category.version)) is some(added)
      and added.cause == :proposal(number)
      and after.last_start == added.rotation.starts
  }
}

// ## What's true of all the rows together

pub spec fn State.is_valid(self) -> Bool {
  (every id: Text { @has_every_version(id) and @is_in_order(id) })
    and every day: Date { @shares_no_slot(day) }
}

// No version is missing, and nothing starts or ends after `last_start`. None starts before it has
// taken over, or after the day from which its category is retired.
spec fn State.has_every_version(self, id: Text) -> Bool {
  category = @categories.row(id) else return true
  last = @last_start else return false
  category.version >= 1
    and (if category.ends is some(ends) {
      ends <= last and @has_started(id, category.version, ends)
    })
    and every number in 1..=category.version {
      @versions.row((id, number)) is some(version)
        and version.takes_over() <= version.rotation.starts <= last
    }
}

spec fn State.is_in_order(self, id: Text) -> Bool {
  category = @categories.row(id) else return true
  every number in 2..=category.version { @follows_previous(id, number) }
}

spec fn State.follows_previous(self, id: Text, number: Int) -> Bool {
  require number > 1

  @rotation(id, number - 1) is some(previous)
    and @versions.row((id, number)) is some(next)
    and previous.starts <= next.takes_over()
    and next.follows(previous)
}

pub spec fn State.shares_no_slot(self, day: Date) -> Bool {
  every id: Text {
    every other_id: Text { not @clash(id, other_id, day) }
  }
}

spec fn State.clash(self, id: Text, other_id: Text, day: Date) -> Bool {
  opaque
  id != other_id
    and @on_air(id, day) is some(one)
    and @on_air(other_id, day) is some(other)
    and one.slots.overlaps(other.slots)
}

pub proof fn new_state_is_valid() { claim State {}.is_valid() }

pub proof fn stays_valid(before: State, after: State) {
  require before.is_valid() and every id: Text { is_step(before, after, id) }
  claim after.is_valid()

  // A day before `last_start` is as it was, and a later one has the latest versions, which are
  // apart.
  prove every day: Date { after.shares_no_slot(day) } by {
    prove every id: Text {
      every other_id: Text { not after.clash(id, other_id, day) }
    } by {
      adds_no_clash(before, after, id, other_id, day)
    }
  }
}

proof fn keeps_every_version(before: State, after: State, id: Text) {
  require before.has_every_version(id) and is_step(before, after, id)
  claim after.has_every_version(id)
}

proof fn leaves_earlier_days(before: State, after: State, id: Text, day: Date) {
  require before.has_every_version(id) and is_step(before, after, id)
  require after.last_start is some(last) and day < last
  claim after.on_air(id, day) == before.on_air(id, day)
}

// From `last_start` on, every category that hasn't been retired plays its latest version.
pub proof fn later_days_have_the_latest(db: State, id: Text, day: Date) {
  require db.has_every_version(id) and db.last_start is some(last) and day >= last
  claim if db.categories.row(id) is some(category) and category.ends is none {
    db.on_air(id, day) is not none and db.on_air(id, day) == db.rotation(id, category.version)
  } else {
    db.on_air(id, day) is none
  }
}

proof fn adds_no_clash(before: State, after: State, id: Text, other_id: Text, day: Date) {
  require before.has_every_version(id) and is_step(before, after, id)
  require before.has_every_version(other_id) and is_step(before, after, other_id)
  require not before.clash(id, other_id, day)
  claim not after.clash(id, other_id, day)

  keeps_every_version(before, after, id)
  keeps_every_version(before, after, other_id)
  last = after.last_start else return
  if day < last {
    leaves_earlier_days(before, after, id, day)
    leaves_earlier_days(before, after, other_id, day)
  } else {
    later_days_have_the_latest(after, id, day)
    later_days_have_the_latest(after, other_id, day)
    if before.last_start is some(earlier) and day >= earlier {
      later_days_have_the_latest(before, id, day)
      later_days_have_the_latest(before, other_id, day)
    }
  }
}

// ## A song's category

// Each song in a new version was its category's already, or is in no other. A retired one has none.
pub spec fn gains_only_free_songs(before: State, after: State) -> Bool {
  every id: Text {
    if after.categories.row(id) is some(category)
        and before.categories.row(id)?.version != category.version
        and after.rotation(id, category.version) is some(added) {
      every song in added.songs {
        if song.key() returns key { before.holds(id, key) or after.is_free(key, except_id: id) }
      }
    }
  }
}

// The same, by the rows that a change adds.
pub spec fn adds_only_free_songs(before: State, after: State) -> Bool {
  every key: (Text, Int) {
    identical(after.versions.row(key), before.versions.row(key))
      or (after.versions.row(key) is some(added) and every song in added.rotation.songs {
        before.has_song(key.0, song) or after.is_free(song.key(), except_id: key.0)
      })
  }
}

pub proof fn free_songs_are_gained(before: State, after: State) {
  require adds_only_free_songs(before, after)
  require every id: Text {
    if after.categories.row(id) is some(category)
        and before.categories.row(id)?.version != category.version {
      before.versions.row((id, category.version)) is none
    }
  }

  claim gains_only_free_songs(before, after)
}

spec fn State.has_song_on(self, day: Date, id: Text, key: Text) -> Bool {
  @on_air(id, day) is some(rotation) and songs.has_key(rotation.songs, key)
}

// If two categories have the same song on some day after a change, they both had it on that day
// before the change. So a station that has no such song never gets one.
pub proof fn no_song_gets_two_categories(
  before: State,
  after: State,
  day: Date,
  key: Text,
  id: Text,
  other_id: Text,
) {
  require before.is_valid() and every any_id: Text { is_step(before, after, any_id) }
  require gains_only_free_songs(before, after) and id != other_id
  require after.has_song_on(day, id, key) and after.has_song_on(day, other_id, key)
  claim before.has_song_on(day, id, key) and before.has_song_on(day, other_id, key)

  // An earlier day is as it was, and on a later one neither has gained a song that the other has.
  keeps_every_version(before, after, id)
  keeps_every_version(before, after, other_id)
  last = after.last_start else return
  if day < last {
    leaves_earlier_days(before, after, id, day)
    leaves_earlier_days(before, after, other_id, day)
  } else {
    later_days_have_the_latest(after, id, day)
    later_days_have_the_latest(after, other_id, day)
    gains_no_taken_song(before, after, key, id, other_id)
    gains_no_taken_song(before, after, key, other_id, id)
    later_days_have_the_latest(before, id, day)
    later_days_have_the_latest(before, other_id, day)
  }
}

proof fn gains_no_taken_song(before: State, after: State, key: Text, id: Text, other_id: Text) {
  require before.has_every_version(id) and is_step(before, after, id)
  require gains_only_free_songs(before, after)
  require id != other_id and after.holds(id, key) and after.holds(other_id, key)
  claim before.holds(id, key)
}

// ## From one day to the next

// A category that plays today plays tomorrow, unless it's retired for that day. It opens with the
// song that follows today's last, however many changes start tomorrow, unless one of those drops
// it.
pub proof fn order_carries_on(db: State, id: Text, today: Date, tomorrow: Date, heard: Rotation) {
  require db.is_valid() and time.days_between(today, tomorrow) == 1
  require db.on_air(id, today) == heard and not db.is_retired_on(id, tomorrow)

  spec due = heard.songs[heard.after(heard.position_at(today, heard.slots.per_day() - 1))]
  spec is_kept = every number: Int {
    if db.rotation(id, number) is some(next) and next.starts == tomorrow { next.songs.has(due) }
  }

  claim db.on_air(id, tomorrow) is some(next) and if is_kept { next.opener(tomorrow) == due }

  prove every day: Date {
    if today < day <= tomorrow { day == tomorrow }
  } by {
    if today < day <= tomorrow { no_day_between(today, day, tomorrow) }
  }

  no_song_is_skipped(db, id, today, tomorrow, tomorrow, heard)
}

// It's retired from that day or an earlier one, or it was, and came back on a later one.
spec fn State.is_retired_on(self, id: Text, day: Date) -> Bool {
  (@categories.row(id)?.ends is some(ends) and ends <= day) or any number: Int {
    @versions.row((id, number)) is some(version)
      and version.cause is :brought_back(stopped)
      and stopped <= day < version.rotation.starts
  }
}

// However long a category is off the air, and however often it's retired and brought back in that
// time, the next song that it plays is the one after its last, unless a change since has dropped
// it.
pub proof fn no_song_is_skipped(
  db: State,
  id: Text,
  today: Date,
  tomorrow: Date,
  returns_on: Date,
  heard: Rotation,
) {
  require db.is_valid() and time.days_between(today, tomorrow) == 1 and tomorrow <= returns_on
  require db.on_air(id, today) == heard and db.on_air(id, returns_on) is not none
  require db.is_silent(id, tomorrow, returns_on)

  spec due = heard.songs[heard.after(heard.position_at(today, heard.slots.per_day() - 1))]
  claim if db.keeps_song(id, due, today, returns_on) {
    db.on_air(id, returns_on) is some(next) and next.opener(returns_on) == due
  }

  category = db.categories.row(id) else return
  keeps_order(heard, today, heard.slots.per_day() - 1, tomorrow)
  spec first = db.in_charge(id, category.version, today)
  spec last = db.in_charge(id, category.version, returns_on)
  prove db.has_taken_over(id, first, returns_on)
  if db.keeps_song(id, due, today, returns_on) {
    stays_due(db, id, today, tomorrow, returns_on, first, last, due)
    latest = db.rotation(id, last) else return
    spec resumes_on = if last == first { tomorrow } else { latest.starts }
    if resumes_on < returns_on { plays_until_the_next(db, id, last, resumes_on) }
  }
}

spec fn State.is_silent(self, id: Text, from: Date, until: Date) -> Bool {
  every day: Date {
    if from <= day < until { @on_air(id, day) is none }
  }
}

// No version that starts after one day, and by another, is without this song.
spec fn State.keeps_song(self, id: Text, song: Song, after: Date, through: Date) -> Bool {
  every number: Int {
    if @rotation(id, number) is some(next) and after < next.starts <= through {
      next.songs.has(song)
    }
  }
}

// Each version since today's would open with the same song, since none of them has played.
proof fn stays_due(
  db: State,
  id: Text,
  today: Date,
  tomorrow: Date,
  returns_on: Date,
  first: Int,
  last: Int,
  due: Song,
) {
  require db.has_every_version(id) and db.is_in_order(id)
  require time.days_between(today, tomorrow) == 1
  require db.categories.row(id) is some(category)
    and first == db.in_charge(id, category.version, today)
    and 1 <= first <= last <= category.version
    and if category.ends is some(ends) { returns_on < ends }
  require db.rotation(id, first) is some(heard)
    and heard.starts <= today
    and heard.opener(tomorrow) == due
  require db.has_started(id, last, returns_on)
  require db.is_silent(id, tomorrow, returns_on) and db.keeps_song(id, due, today, returns_on)
  claim db.rotation(id, last) is some(next)
    and if last == first {
      next.opener(tomorrow) == due
    } else {
      next.starts >= tomorrow and next.opener(next.starts) == due
    }

  decreases last

  if last == first { return }
  version = db.versions.row((id, last)) else return
  previous = db.rotation(id, last - 1) else return
  prove db.follows_previous(id, last)
  stays_due(db, id, today, tomorrow, returns_on, first, last - 1, due)
  if version.takes_over() <= tomorrow { no_day_between(today, version.takes_over(), tomorrow) }
  spec resumes_on = if last - 1 == first { tomorrow } else { previous.starts }
  if resumes_on < version.takes_over() { plays_until_the_next(db, id, last - 1, resumes_on) }
  prove version.takes_over() == resumes_on
}

// A version is heard from the day that it starts, until the next takes over or it's retired.
proof fn plays_until_the_next(db: State, id: Text, number: Int, day: Date) {
  require db.has_every_version(id) and db.is_in_order(id) and db.has_started(id, number, day)
  require db.categories.row(id) is some(category)
    and 1 <= number <= category.version
    and (if number < category.version { not db.has_taken_over(id, number + 1, day) })
    and if category.ends is some(ends) { day < ends }
  claim db.on_air(id, day) is not none

  category = db.categories.row(id) else return
  spec later = db.in_charge(id, category.version, day)
  if later > number { take_over_in_turn(db, id, number + 1, later, day) }
}

proof fn take_over_in_turn(db: State, id: Text, earlier: Int, later: Int, day: Date) {
  require db.has_every_version(id) and db.is_in_order(id) and db.has_taken_over(id, later, day)
  require db.categories.row(id) is some(category) and 1 <= earlier <= later <= category.version
  claim db.has_taken_over(id, earlier, day)
  decreases later

  if later > earlier { take_over_in_turn(db, id, earlier, later - 1, day) }
}

proof fn no_day_between(today: Date, day: Date, tomorrow: Date) {
  require time.days_between(today, tomorrow) == 1 and today < day <= tomorrow
  claim day == tomorrow
}

// ## The past

// A day has begun if it's today or earlier, or if it had before the time zone was last changed.
// `today` is by the zone that the station has now.
spec fn State.has_begun(self, day: Date, today: Date) -> Bool {
  day <= today or (@last_start is some(last) and day < last)
}

// A change starts and ends nothing on a day that has begun.
spec fn spares_the_past(before: State, after: State, today: Date) -> Bool {
  (after.last_start is some(first) and not before.has_begun(first, today)) or every id: Text {
    after.categories.row(id)?.version == before.categories.row(id)?.version
      and after.categories.row(id)?.ends == before.categories.row(id)?.ends
  }
}

pub proof fn a_day_that_has_begun_stays(before: State, after: State, today: Date, day: Date) {
  require before.is_valid() and before.has_begun(day, today)
  require (every id: Text { is_step(before, after, id) }) and spares_the_past(before, after, today)
  claim every id: Text { after.on_air(id, day) == before.on_air(id, day) }

  prove every id: Text { after.on_air(id, day) == before.on_air(id, day) } by {
    if after.last_start is some(first) and day < first {
      leaves_earlier_days(before, after, id, day)
    }
  }
}

// No change undoes a day's beginning, once the station has had a category. So the proof above
// covers every later change too, as long as the server's clock isn't set back.
pub proof fn no_day_begins_twice(before: State, after: State, now: Moment, day: Date) {
  require before.last_start is some(last) and after.last_start is some(next) and next >= last
  require no_day_is_reopened(before, after, before.today(now))
  require before.has_begun(day, before.today(now))
  claim after.has_begun(day, after.today(now))
}
