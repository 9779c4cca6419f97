// How slots, days and figures are put into words.
import locale
import time { Date }
import ../../share/change { Change }
import ../../share/slots { Slots, clock_time }
import ../../share/songs { Song }

pub fn day_name(day: Date) -> Text {
  "{locale.date(day, :short_weekday)}, {locale.date(day, :month_and_day)}"
}

pub fn songs_text(count: Int) -> Text { count.with_noun("song", "songs") }

pub fn change_text(change: Change) -> Text {
  if change.drops.is_empty() { return "Add {titles_text(change.adds)}" }
  if change.adds.is_empty() { return "Drop {titles_text(change.drops)}" }
  "Add {titles_text(change.adds)}, drop {titles_text(change.drops)}"
}

pub fn titles_text(songs: [Song]) -> Text {
  if songs.size > 2 {
    songs_text(songs.size)
  } else {
    songs.map(song => "“{song.title}”").join(" and ")
  }
}

pub fn minute_text(minute: Int) -> Text { ":{minute.zero_pad(2)}" }

pub fn slots_text(slots: Slots) -> Text {
  minutes = slots.minutes.map(minute => minute_text(minute)).join(" ")
  "{slots.per_day().with_noun("slot", "slots")} a day, at {minutes}, {hours_text(slots)}"
}

// Joins neighboring hours into spans.
fn hours_text(slots: Slots) -> Text {
  if slots.hours.size == 24 { return "every hour" }
  var spans = List<(Int, Int)>()
  for hour in slots.hours {
    if spans.last()?.1 == Int(hour) {
      spans[spans.size - 1].1 += 1
    } else {
      spans.push((hour, hour + 1))
    }
  }

  spans.map(((start, end)) => "{clock_time(start)}–{clock_time(end)}").join(" and ")
}

// How long it takes to play every song once. Under a day, that counts only the category's hours.
pub fn turnover_text(slots: Slots, size: Int) -> Text {
  if size == slots.per_day() { return "1 day" }
  if size > slots.per_day() {
    return "{(F64(size) / F64(slots.per_day())).to_fixed(1)} days"
  }

  minutes = size * 60 / slots.per_hour()
  if minutes < 60 { return "{minutes} min" }
  if minutes % 60 == 0 { "{minutes / 60} h" } else { "{minutes / 60} h {minutes % 60} min" }
}

// How often each song plays in a week, to the nearest whole number unless that's under ten.
pub fn weekly_plays_text(slots: Slots, size: Int) -> Text {
  plays = F64(7 * slots.per_day()) / F64(size)
  plays.to_fixed(if plays < 10.0 { 1 } else { 0 })
}

test "slots and figures are worded for a reader" {
  drive_time = Slots { hours: [6, 7, 8, 16, 23], minutes: [5, 35] }
  expect slots_text(drive_time)
    == "10 slots a day, at :05 :35, 06:00–09:00 and 16:00–17:00 and 23:00–24:00"
  expect [1, 4, 5, 10, 25].map(size => turnover_text(drive_time, size))
    == ["30 min", "2 h", "2 h 30 min", "1 day", "2.5 days"]
  expect weekly_plays_text(drive_time, 6) == "12" and weekly_plays_text(drive_time, 20) == "3.5"
}
