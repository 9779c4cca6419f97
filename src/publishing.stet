// Puts a rotation on air. Every new version of a category comes through here.
import calls
import server/backend { Tx }
import ../share/repeats
import ../share/rotation { Rotation }
import ../share/words { Note, is_legible }
import ./state { Category, Cause, State, Version }

pub fn publish(
  edit db: State,
  tx: Tx,
  id: Str,
  category: Category,
  rotation: Rotation,
  cause: Cause,
  waiver: Note?,
) {
  if db.holder_of(rotation.slots, except_id: id) is some(other) {
    fail calls.invalid("Some of those slots belong to {other.name}.")
  }

  if db.taken(db.new_to(id, rotation.songs), except_id: id).first() is some(taken) {
    fail calls.invalid(taken.text())
  }

  needs_waiver = repeats.repeats_daily(rotation.slots, rotation.songs.size)
  if needs_waiver and not (waiver is some(written) and is_legible(written)) {
    fail calls.invalid(
      "Songs would repeat at the same hours every day, so this needs your written waiver.",
      field: "waiver",
    )
  }

  number = category.version + 1
  db.versions.insert((id, number), Version {
    rotation,
    cause,
    waiver: if needs_waiver { waiver } else { none },
    director_id: tx.user_id,
    at: tx.now,
  })

  db.categories.put(id, Category { ..category, version: number })
  db.last_start = rotation.starts
}
