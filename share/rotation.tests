import ./slots { all_hours, all_minutes }

pub const monday = Date { year: 2027, month: 3, day: 1 }

pub fn march(day: time.Day) -> Date { Date { year: 2027, month: 3, day } }

pub fn song(title: Str) -> Song { Song { title, artist: "The Band" } }

// Has a song for each letter.
pub fn lettered(letters: Str) -> List<Song> { letters.chars.list().map(letter => song("{letter}")) }

// A song for each word.
pub fn titled(titles: Str) -> List<Song> { titles.words().list().map(title => song(title)) }

// Takes the first slots of the first hours, and starts on Monday.
pub fn shaped(hours: Int, per_hour: Int, size: Int) -> Rotation {
  slots = Slots { hours: all_hours[..hours], minutes: all_minutes[..per_hour] }
  Rotation { slots, songs: List.filled_by(size, n => song("{n + 1}")), starts: monday }
}

// ABCDE in eight slots a day. Monday ends on C, so D is due on Tuesday.
pub fn five_songs() -> Rotation {
  Rotation { ..shaped(hours: 8, per_hour: 1, size: 1), songs: lettered("ABCDE") }
}

pub fn titles_on(rotation: Rotation, day: Date) -> Text {
  rotation.plays_on(day).map(play => rotation.songs[play.position].title).join("")
}

test "the order carries on through the hours and into the next day" {
  slots = Slots { hours: [6, 17], minutes: [5, 35] }
  rotation = Rotation { slots, songs: lettered("ABCDE"), starts: monday, first: 2 }
  expect rotation.plays_on(monday).map(play => (play.hour, play.minute))
    == [(6, 5), (6, 35), (17, 5), (17, 35)]
  expect titles_on(rotation, monday) == "CDEA"
  expect titles_on(rotation, march(2)) == "BCDE"
  expect titles_on(rotation, march(3)) == "ABCD"
}

test "a single song fills every slot" {
  expect titles_on(shaped(hours: 2, per_hour: 2, size: 1), march(9)) == "1111"
}

test "the busiest rotation can be worked out for the last day of the calendar" {
  last_day = Date { year: 9999, month: 12, day: 31 }
  expect shaped(hours: 24, per_hour: 12, size: 500).plays_on(last_day).size == 288
}
