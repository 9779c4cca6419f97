// Unsent work is kept as what it does to the saved proposal, and not as a copy of that. So it still
// applies when another device has revised the proposal.
import ../../share/change { Change, Songs }
import ../../share/parts { Part }
import ../../share/rotation { max_songs }
import ../../share/songs { Song, except }
import ./composing { change_in }

// `entered` has the additions and drops that are new, and an empty part for a category that has
// only been brought in. `undone` has the saved ones that have been taken back.
pub data Edits { entered: List<Part> = [], undone: List<Part> = [], left_out: List<Text> = [] }

pub fn Edits.between(saved: [Part], edited: [Part]) -> Edits {
  var edits = Edits {}
  for Part { category_id, change } in edited {
    was = change_in(saved, category_id)
    new = Change {
      adds: after_saved(change.adds, was.adds),
      drops: except(change.drops, was.drops),
    }

    if not new.is_empty() or not has_part(saved, category_id) {
      edits.entered.push(Part { category_id, change: new })
    }
  }

  for Part { category_id, change } in saved {
    now = change_in(edited, category_id)
    gone = Change { adds: except(change.adds, now.adds), drops: except(change.drops, now.drops) }
    if not gone.is_empty() { edits.undone.push(Part { category_id, change: gone }) }
    if not has_part(edited, category_id) { edits.left_out.push(category_id) }
  }

  edits
}

// `is_cut` says that some saved songs are missing, because the two came to more than a part holds.
pub data Merged { parts: List<Part>, is_cut: Bool }

// A category that was left out comes back if it has gained something since, or no other is left.
pub fn Edits.over(self, saved: [Part]) -> Merged {
  var merged = List<Part>(), is_cut = false
  for Part { category_id, .. } in saved + @entered {
    if has_part(merged, category_id) { continue }
    (was, gone, new) = (
      change_in(saved, category_id),
      change_in(@undone, category_id),
      change_in(@entered, category_id),
    )
    adds = except(was.adds, gone.adds + new.adds) + new.adds
    drops = except(was.drops, gone.drops + new.drops) + new.drops
    is_cut = is_cut or max(adds.size, drops.size) > max_songs
    change = Change { adds: latest(adds), drops: latest(drops) }
    if not change.is_empty() or not @left_out.has(category_id) {
      merged.push(Part { category_id, change })
    }
  }

  if merged.is_empty() { merged.push(Part { ..saved[0], change: Change {} }) }
  Merged { parts: merged, is_cut }
}

fn has_part(parts: [Part], id: Str) -> Bool { parts.any(part => part.category_id == id) }

// Additions take their places in turn, so one that's undone and added again counts as entered.
fn after_saved(adds: Songs, saved: [Song]) -> Songs {
  var next = 0
  for index, song in adds {
    next += 1 + (saved[next..].find(song) else return adds[index..])
  }

  []
}

fn latest(songs: [Song]) -> Songs { songs[max(0, songs.size - max_songs)..] }
