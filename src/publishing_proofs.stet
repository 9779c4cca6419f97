// What `publish` claims about the rows that it leaves. None of this runs.
part of publishing

// Its slots and its new songs are free once the whole change is made, and its repeats are waived.
pub spec fn is_allowed(before: State, after: State, tx: Tx, id: Text, added: Version) -> Bool {
  added.director_id == tx.user_id
    and after.last_start == added.rotation.starts
    and after.are_free(added.rotation.slots, except_id: id)
    and (every song in added.rotation.songs {
      before.has_song(id, song) or after.is_free(song.key(), except_id: id)
    })
    and if repeats.repeats_daily(added.rotation.slots, added.rotation.songs.size) {
      added.waiver is some(written) and is_legible(written)
    }
}

// Each of the updates has become its category's next version, and no other row has changed.
spec fn has_versions(before: State, after: State, tx: Tx, updates: [Update], cause: Cause) -> Bool {
  (every update in updates {
    after.categories.row(update.id) is some(category)
      and category.version == update.category.version + 1
      and category == Category { ..update.category, version: category.version }
      and before.versions.row((update.id, category.version)) is none
      and after.versions.row((update.id, category.version)) is some(added)
      and added.rotation == update.rotation
      and added.cause == cause
      and added.director_id == tx.user_id
      and (if update.needs_waiver() { added.waiver == update.waiver } else { added.waiver is none })
  })
    and (every id: Text {
      identical(after.categories.row(id), before.categories.row(id))
        or any update in updates { update.id == id }
    })
    and (every id: Text {
      every number: Int {
        identical(after.versions.row((id, number)), before.versions.row((id, number)))
          or any update in updates { update.id == id and update.category.version + 1 == number }
      }
    })
    and if updates.last() is some(last) { after.last_start == last.rotation.starts }
}
