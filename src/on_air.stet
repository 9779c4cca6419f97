// Which version of a category plays on a day. on_air_proofs.stet has what follows from that.
part of state

// Gives none before the category starts, and on any day for which it was retired.
pub fn State.rotation_on(self, id: Str, day: Date) -> Rotation? {
  claim result == @on_air(id, day)

  category = try @categories.get(id)
  if category.ends is some(ends) and day >= ends { return none }
  for number in reverse 1..=category.version {
    version = @version(id, number)
    if version.takes_over() > day { continue }
    return if version.rotation.starts <= day { version.rotation } else { none }
  }

  none
}

// The first day on which earlier versions don't play. One that brings a category back takes over
// from the day that it stopped, and is silent until its rotation starts.
fn Version.takes_over(self) -> Date {
  if @cause is :brought_back(stopped) { stopped } else { @rotation.starts }
}

// The song that a category has at a time of day, or none if it has no slot then.
pub spec fn State.song_at(self, id: Text, day: Date, hour: Int, minute: Int) -> Song? {
  (try @on_air(id, day)).song_at(day, hour, minute)
}

pub spec fn State.on_air(self, id: Text, day: Date) -> Rotation? {
  category = try @categories.row(id)
  number = @in_charge(id, category.version, day)
  if number == 0 or (category.ends is some(ends) and day >= ends) { return none }
  if @has_started(id, number, day) { @rotation(id, number) } else { none }
}

// The last of a category's first versions to have taken over by a day, or 0. So of several that
// start on the same day, only the last is ever heard.
spec fn State.in_charge(self, id: Text, count: Int, day: Date) -> Int {
  claim result == 0 or (1 <= result <= count and @has_taken_over(id, result, day))
  claim every later in result + 1..=count { not @has_taken_over(id, later, day) }

  if count < 1 { return 0 }
  if @has_taken_over(id, count, day) { count } else { @in_charge(id, count - 1, day) }
}

spec fn State.has_taken_over(self, id: Text, number: Int, day: Date) -> Bool {
  @versions.row((id, number)) is some(version) and version.takes_over() <= day
}

spec fn State.has_started(self, id: Text, number: Int, day: Date) -> Bool {
  @rotation(id, number) is some(rotation) and rotation.starts <= day
}

pub spec fn State.rotation(self, id: Text, number: Int) -> Rotation? {
  @versions.row((id, number))?.rotation
}
