// Puts rotations on air. Every new version of a category comes through here.
import calls
import server/backend { Tx }
import ../share/parts { SongMove }
import ../share/repeats
import ../share/rotation { Rotation }
import ../share/words { Note, is_legible }
import ./state { Category, Cause, State, Version }

// What's to become of the category `id`, which is `category` until then.
pub data Update {
  id: Text,
  category: Category,
  rotation: Rotation,
  waiver: Note?,
  moves: List<SongMove> = [],
}

// The station is judged as all of the updates leave it, so they're made first. A refusal fails the
// whole change, and none of them is saved.
pub fn publish(edit db: State, tx: Tx, updates: [Update], cause: Cause) {
  joining = updates.map(update => db.new_to(update.id, update.rotation.songs))
  for update in updates { add_version(edit db, tx, update, cause) }

  for update in updates {
    if db.holder_of(update.rotation.slots, except_id: update.id) is some(other) {
      fail calls.invalid("Some of those slots belong to {other.name}.")
    }
  }

  // This reads every category's songs, so it's done once, if at all.
  if joining.any(songs => not songs.is_empty()) {
    holders = db.song_holders()
    for i, update in updates {
      if holders.taken(joining[i], except_id: update.id).first() is some(taken) {
        fail calls.invalid(taken.text())
      }
    }
  }

  for i, update in updates {
    if update.needs_waiver() and not (update.waiver is some(written) and is_legible(written)) {
      fail calls.invalid(
        "Songs in {update.category.name} would repeat at the same hours every day, so this needs your written waiver.",
        field: if cause is :proposal(_) { "waivers[{i}].text" } else { "waiver" },
      )
    }
  }
}

fn Update.needs_waiver(self) -> Bool {
  repeats.repeats_daily(@rotation.slots, @rotation.songs.size)
}

fn add_version(edit db: State, tx: Tx, update: Update, cause: Cause) {
  number = update.category.version + 1
  db.versions.insert((update.id, number), Version {
    rotation: update.rotation,
    cause,
    waiver: if update.needs_waiver() { update.waiver } else { none },
    director_id: tx.user_id,
    at: tx.now,
    moves: update.moves,
  })

  db.categories.put(update.id, Category { ..update.category, version: number })
  db.last_start = update.rotation.starts
}
