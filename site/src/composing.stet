// The steps that put a proposal's parts together. A part may be empty until it's sent.
import calls
import ../../share/change { Change, Songs }
import ../../share/parts { Part, moves_in }
import ../../share/rotation { max_songs }
import ../../share/songs { Song }

pub fn change_in(parts: [Part], id: Str) -> Change {
  parts.first_where(part => part.category_id == id)?.change else Change {}
}

// This brings the category in, if it has no part yet.
pub fn with_change(parts: [Part], category_id: Str, change: Change) -> List<Part> {
  if not parts.any(part => part.category_id == category_id) {
    return parts + [Part { category_id, change }]
  }

  parts.map(part => if part.category_id == category_id {
    Part { category_id, change }
  } else {
    part
  })
}

pub fn with_addition(parts: [Part], id: Str, song: Song) -> List<Part> {
  change = change_in(parts, id)
  adds = Songs.of(change.adds + [song])
    else fail calls.invalid("A change can add up to {max_songs} songs.")
  with_change(parts, id, Change { ..change, adds })
}

pub fn with_drop(parts: [Part], id: Str, song: Song) -> List<Part> {
  change = change_in(parts, id)
  drops = Songs.of(change.drops + [song])
    else fail calls.invalid("A change can drop up to {max_songs} songs.")
  with_change(parts, id, Change { ..change, drops })
}

// This takes the place of any drop or move that the song has already.
pub fn with_move(parts: [Part], song: Song, from: Str, to: Str) -> List<Part> {
  dropped = with_drop(with_undo(parts, from, song), from, song)
  is_added = change_in(dropped, to).adds.any(other => other.key() == song.key())
  if is_added { dropped } else { with_addition(dropped, to, song) }
}

// Takes back an addition or a drop, and its other half if it's part of a move.
pub fn with_undo(parts: [Part], id: Str, song: Song) -> List<Part> {
  key = song.key()
  moves = moves_in(parts).filter(move => move.song.key() == key)
  undone = moves.filter(move => move.from == id or move.to == id)

  // A song that has been added to two categories stays dropped for the other.
  source = if undone.size == moves.size { moves.first()?.from } else { none }
  parts.map(part => {
    (category_id, is_named) = (part.category_id, part.category_id == id)
    adds = part.change.adds.filter(it => {
      not (is_named and it == song)
        and not undone.any(move => move.to == category_id and move.song == it)
    })

    drops = part.change.drops.filter(it => {
      not (is_named and it == song) and not (source == category_id and it.key() == key)
    })

    Part { category_id, change: Change { adds, drops } }
  })
}
