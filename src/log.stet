// A day's plays across all the categories, to read or to download.
import csv
import time { Date }
import server/backend { Now, User }
import server/http { Request, SignedIn }
import server/sheets
import server/verbs { Verbs }
import ../share/slots { Hour, Minute, clock_time }
import ../share/songs { Song }
import ./setup { Label, label_of }
import ./state { State, database }

pub data Entry { hour: Hour, minute: Minute, song: Song, category_id: Text, category: Label }

// `today` and `hour_now` are by the station's clock.
pub data DayLog { day: Date, today: Date, hour_now: Hour, entries: List<Entry> }

// With no day, it gives today's.
export query of_day(_user: User, db: State, now: Now, day: Date?) -> DayLog {
  claim if succeeds {
    result.day == (day else db.today(now)) and is_log(result.entries, db, result.day)
  }

  today = db.today(now)
  DayLog {
    day: day else today,
    today,
    hour_now: db.hour(now),
    entries: entries_on(db, day else today),
  }
}

// Every slot that's on air has an entry with its song, and there are no others. They go in order of
// time, and no time has two.
spec fn is_log(entries: [Entry], db: State, day: Date) -> Bool {
  (every entry in entries { is_scheduled(entry, db, day) })
    and (every id: Text { has_slots_of(entries, db, id, day) })
    and if db.is_valid() {
      every j in 0..entries.size {
        every i in 0..j {
          (entries[i].hour, entries[i].minute) < (entries[j].hour, entries[j].minute)
        }
      }
    }
}

spec fn is_scheduled(entry: Entry, db: State, day: Date) -> Bool {
  db.song_at(entry.category_id, day, entry.hour, entry.minute) == entry.song
}

spec fn has_slots_of(entries: [Entry], db: State, id: Text, day: Date) -> Bool {
  rotation = db.on_air(id, day) else return true
  every hour in rotation.slots.hours {
    every minute in rotation.slots.minutes {
      any entry in entries {
        entry.category_id == id and entry.hour == hour and entry.minute == minute
      }
    }
  }
}

fn entries_on(db: State, day: Date) -> List<Entry> {
  claim is_log(result, db, day)

  var entries = List<Entry>()
  ids = db.categories.all().keys()
  for done, id in ids {
    invariant every entry in entries { is_scheduled(entry, db, day) }
    invariant every entry in entries { ids[..done].has(entry.category_id) }
    invariant every i in 0..done { has_slots_of(entries, db, ids[i], day) }
    invariant entries.all_distinct(entry => (entry.category_id, entry.hour, entry.minute))

    entries.append(entries_of(db, id, day))
  }

  prove every id: Text { has_slots_of(entries, db, id, day) }
  prove if db.is_valid() { entries.all_distinct(entry => (entry.hour, entry.minute)) }
  entries.sort_by(entry => (entry.hour, entry.minute))
  entries
}

fn entries_of(db: State, id: Text, day: Date) -> List<Entry> {
  claim every entry in result { entry.category_id == id and is_scheduled(entry, db, day) }
  claim has_slots_of(result, db, id, day)
  claim result.all_distinct(entry => (entry.hour, entry.minute))

  category = db.categories.get(id) else return []
  rotation = db.rotation_on(id, day) else return []
  rotation.plays_on(day).map(play => Entry {
    hour: play.hour,
    minute: play.minute,
    song: rotation.songs[play.position],
    category_id: id,
    category: label_of(category),
  })
}

pub fn add_download(edit router: backend.Router) {
  router.read("GET /log/:day/plays.csv", download)
}

fn download(_caller: SignedIn<Text>, request: Request, day: Date) -> http.Response {
  database.read(request, db => sheets.download("plays-{day}.csv", sheet_for(db, day)))
}

pub fn sheet_for(db: State, day: Date) -> csv.Writer {
  var sheet = csv.Writer.for_people(',', [:general, :general, :words, :words, :words])
  sheet.write_row(["Date", "Time", "Artist", "Title", "Category"])
  for entry in entries_on(db, day) {
    time_text = clock_time(entry.hour, entry.minute)
    sheet.write_row(["{day}", time_text, entry.song.artist, entry.song.title, entry.category.name])
  }

  sheet
}
