// What has been done to a category, and by whom.
import time { Date }
import server/backend { User }
import ../share/change { Change }
import ../share/parts { SongMove }
import ../share/slots { Slots }
import ../share/songs { Song, except }
import ./account
import ./state { Planner, State, planner_if_any }

// Only a planner is told a proposal's number, since the gaps would count those that weren't
// approved.
pub type Cause = set_up | new_slots | proposal(Int?) | brought_back

// The songs that came from the other category that's called `name`, or went to it.
pub data Moved { name: Text, songs: List<Song> }

// A version, by how it differs from the one before.
pub data Entry {
  key version: Int,
  cause: Cause,
  change: Change,
  came_from: List<Moved>,
  went_to: List<Moved>,
  slots: Slots,
  size: Int,
  starts: Date,
  waiver: Text?,
  director: Text,
}

export query of_category(user: User, db: State, id: Text) -> List<Entry> {
  entries_after(db, planner_if_any(user.id, user.role), id, 0)
}

// Gives the newest first.
pub fn entries_after(db: State, reader: Planner?, id: Str, version: Int) -> List<Entry> {
  var entries = List<Entry>()
  for number in reverse version + 1..=db.category(id).version {
    entries.push(entry(db, reader, id, number))
  }

  entries
}

fn entry(db: State, reader: Planner?, id: Str, number: Int) -> Entry {
  saved = db.version(id, number)
  songs = saved.rotation.songs
  earlier = if number > 1 { db.version(id, number - 1).rotation.songs } else { songs }
  Entry {
    version: number,
    cause: match saved.cause {
      :set_up => :set_up
      :new_slots => :new_slots
      :proposal(approved) => :proposal(reader.map(_ => approved))
      :brought_back(_) => :brought_back
    },
    change: Change { adds: except(songs, earlier), drops: except(earlier, songs) },
    came_from: by_category(db, saved.moves.filter(move => move.to == id), move => move.from),
    went_to: by_category(db, saved.moves.filter(move => move.from == id), move => move.to),
    slots: saved.rotation.slots,
    size: songs.size,
    starts: saved.rotation.starts,
    waiver: saved.waiver,
    director: account.name_of(db, saved.director_id),
  }
}

fn by_category(db: State, moves: [SongMove], other_id: fn(SongMove) -> Text) -> List<Moved> {
  Set.of(moves.map(move => other_id(move))).keys().map(id => Moved {
    name: db.category(id).name,
    songs: moves.filter(move => other_id(move) == id).map(move => move.song),
  })
}
