// A day's plays across all the categories, to read or to download.
import csv
import time { Date }
import server/backend { Now, User }
import server/http { Request, SignedIn }
import server/sheets
import server/verbs { Verbs }
import ../share/slots { Hour, Minute, clock_time }
import ../share/songs { Song }
import ./setup { Label }
import ./state { State, database }

pub data Entry { hour: Hour, minute: Minute, song: Song, category_id: Text, category: Label }

// `today` and `hour_now` are by the station's clock.
pub data DayLog { day: Date, today: Date, hour_now: Hour, entries: List<Entry> }

// With no day, it gives today's.
export query of_day(_user: User, db: State, now: Now, day: Date?) -> DayLog {
  today = db.today(now)
  DayLog {
    day: day else today,
    today,
    hour_now: db.hour(now),
    entries: entries_on(db, day else today),
  }
}

fn entries_on(db: State, day: Date) -> List<Entry> {
  var entries = List<Entry>()
  for row in db.categories.all() {
    (id, category) = (row.key(), row.value())
    rotation = db.rotation_on(id, day) else continue
    for play in rotation.plays_on(day) {
      entries.push(Entry {
        hour: play.hour,
        minute: play.minute,
        song: rotation.songs[play.position],
        category_id: id,
        category: Label { name: category.name, color: category.color },
      })
    }
  }

  entries.sort_by(entry => (entry.hour, entry.minute))
  entries
}

pub fn add_download(edit router: backend.Router) {
  router.read("GET /log/:day/plays.csv", download)
}

fn download(_caller: SignedIn<Text>, request: Request, day: Date) -> http.Response {
  database.read(request, db => sheets.download("plays-{day}.csv", sheet_for(db, day)))
}

fn sheet_for(db: State, day: Date) -> csv.Writer {
  var sheet = csv.Writer.for_people(',', [:general, :general, :words, :words, :words])
  sheet.write_row(["Date", "Time", "Artist", "Title", "Category"])
  for entry in entries_on(db, day) {
    time_text = clock_time(entry.hour, entry.minute)
    sheet.write_row(["{day}", time_text, entry.song.artist, entry.song.title, entry.category.name])
  }

  sheet
}
