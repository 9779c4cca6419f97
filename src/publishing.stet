// Puts rotations on air. Every new version of a category comes through here.
part publishing_proofs

import calls
import server/backend { Tx }
import ../share/parts { SongMove }
import ../share/repeats
import ../share/rotation { Rotation }
import ../share/words { Note, is_legible }
import ./state { Category, Cause, State, Version }

// What's to become of the category `id`. It's saved as `category`, with the next version's number.
pub data Update {
  id: Text,
  category: Category,
  rotation: Rotation,
  waiver: Note?,
  moves: List<SongMove> = [],
}

// The station is judged as all of the updates leave it, so they're made first. A refusal fails the
// whole change, and none of them is saved.
pub fn publish(edit db: State, tx: Tx, updates: [Update], cause: Cause) {
  proved require updates.all_distinct(update => update.id)
  proved require every update in updates { update.rotation.starts == updates[0].rotation.starts }
  claim if succeeds { has_versions(old db, db, tx, updates, cause) }
  claim if succeeds {
    every key: (Text, Int) {
      identical(db.versions.row(key), (old db).versions.row(key))
        or (db.versions.row(key) is some(added) and is_allowed(old db, db, tx, key.0, added))
    }
  }

  joining = updates.map(update => db.new_to(update.id, update.rotation.songs))
  add_versions(edit db, tx, updates, cause)
  for done, update in updates {
    invariant every i in 0..done {
      db.are_free(updates[i].rotation.slots, except_id: updates[i].id)
    }

    if db.slot_owner(update.rotation.slots, except_id: update.id) is some(other) {
      fail calls.invalid("Some of those slots belong to {other.name}.")
    }
  }

  // This reads every category's songs, so it's done once, if at all.
  if joining.any(songs => not songs.is_empty()) {
    holders = db.song_holders()
    for i, update in updates {
      invariant every j in 0..i {
        every song in joining[j] { db.is_free(song.key(), except_id: updates[j].id) }
      }

      if holders.taken(joining[i], except_id: update.id).first() is some(taken) {
        fail calls.invalid(taken.text())
      }
    }
  }

  prove every i, update in updates {
    every song in joining[i] { db.is_free(song.key(), except_id: update.id) }
  }

  for i, update in updates {
    if update.needs_waiver() and not update.is_waived() {
      fail calls.invalid(
        "Songs in {update.category.name} would repeat at the same hours every day, so this needs your written waiver.",
        field: if cause is :proposal(_) { "waivers[{i}].text" } else { "waiver" },
      )
    }
  }

  prove every update in updates { db.are_free(update.rotation.slots, except_id: update.id) }
  prove every update in updates {
    every song in update.rotation.songs {
      (old db).has_song(update.id, song) or db.is_free(song.key(), except_id: update.id)
    }
  }

  prove every update in updates {
    db.versions.row((update.id, update.category.version + 1)) is some(added)
      and is_allowed(old db, db, tx, update.id, added)
  }
}

fn Update.needs_waiver(self) -> Bool {
  repeats.repeats_daily(@rotation.slots, @rotation.songs.size)
}

fn Update.is_waived(self) -> Bool { @waiver is some(written) and is_legible(written) }

fn add_versions(edit db: State, tx: Tx, updates: [Update], cause: Cause) {
  proved require updates.all_distinct(update => update.id)
  claim has_versions(old db, db, tx, updates, cause)

  for done, update in updates {
    invariant has_versions(old db, db, tx, updates[..done], cause)

    number = update.category.version + 1
    db.versions.insert((update.id, number), Version {
      rotation: update.rotation,
      cause,
      waiver: if update.needs_waiver() { update.waiver } else { none },
      director_id: tx.user_id,
      at: tx.now,
      moves: update.moves,
    })

    db.categories.put(update.id, Category { ..update.category, version: number })
    db.last_start = update.rotation.starts
  }
}
