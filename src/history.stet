// What has been done to a category, and by whom.
import time { Date }
import server/backend { User }
import ../share/change { Change }
import ../share/slots { Slots }
import ../share/songs { Song }
import ./account
import ./state { Cause, State }

// A version, by how it differs from the one before.
pub data Entry {
  key version: Int,
  cause: Cause,
  change: Change,
  slots: Slots,
  size: Int,
  starts: Date,
  waiver: Text?,
  director: Text,
}

export query of_category(_user: User, db: State, id: Text) -> List<Entry> {
  entries_after(db, id, 0)
}

// Gives the newest first.
pub fn entries_after(db: State, id: Str, version: Int) -> List<Entry> {
  var entries = List<Entry>()
  for number in reverse version + 1..=db.category(id).version {
    entries.push(entry(db, id, number))
  }

  entries
}

fn entry(db: State, id: Str, number: Int) -> Entry {
  saved = db.version(id, number)
  songs = saved.rotation.songs
  earlier = if number > 1 { db.version(id, number - 1).rotation.songs } else { songs }
  Entry {
    version: number,
    cause: saved.cause,
    change: Change { adds: without(songs, earlier), drops: without(earlier, songs) },
    slots: saved.rotation.slots,
    size: songs.size,
    starts: saved.rotation.starts,
    waiver: saved.waiver,
    director: account.name_of(db, saved.director_id),
  }
}

fn without(songs: [Song], others: [Song]) -> List<Song> {
  left_out = Set.of(others)
  songs.filter(song => not left_out.has(song))
}
