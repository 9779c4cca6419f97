// What a proposal does, as its moves, and then its other additions and drops.
import ../../share/parts { Part, SongMove, moves_in }
import ../../share/songs { Song }
import ../../src/setup { Label }
import ./wording { titles_text }

pub data Placed { song: Song, category_id: Text }
pub data Items { moves: List<SongMove>, adds: List<Placed>, drops: List<Placed> }

pub fn Items.new(parts: [Part]) -> Items {
  moves = moves_in(parts)
  arriving = Set.of(moves.map(move => (move.to, move.song)))
  leaving = Set.of(moves.map(move => (move.from, move.song.key())))
  var adds = List<Placed>(), drops = List<Placed>()
  for part in parts {
    category_id = part.category_id
    for song in part.change.adds {
      if not arriving.has((category_id, song)) { adds.push(Placed { song, category_id }) }
    }

    for song in part.change.drops {
      if moves.is_empty() or not leaving.has((category_id, song.key())) {
        drops.push(Placed { song, category_id })
      }
    }
  }

  Items { moves, adds, drops }
}

pub fn proposal_text(parts: [Part]) -> Text {
  items = Items(parts)
  var phrases = List<Text>()
  for (opening, verb, songs) in [
    ("Move", "move", items.moves.map(it => it.song)),
    ("Add", "add", items.adds.map(it => it.song)),
    ("Drop", "drop", items.drops.map(it => it.song)),
  ] {
    if songs.is_empty() { continue }
    phrases.push("{if phrases.is_empty() { opening } else { verb }} {titles_text(songs)}")
  }

  phrases.join(", ")
}

// `labels` has each part's category. `button` is drawn after each line, and for a move it's given
// the addition.
pub view ChangeList(
  parts: List<Part>,
  labels: Map<Text, Label>,
  button: view(Placed) = view(_) {},
) {
  live items = Items(parts)

  <ul class="change-list">
    for move in @items.moves key "{move.to} {move.song.label()}" {
      <Line song={move.song} verb="Move" tone="primary">
        view place() { "from {labels[move.from].name} to {labels[move.to].name}" }
        button(Placed { song: move.song, category_id: move.to })
      </Line>
    }
    for one in @items.adds key "{one.category_id} {one.song.label()}" {
      <Line song={one.song} verb="Add" tone="success">
        view place() {
          if parts.size > 1 { "to {labels[one.category_id].name}" }
        }
        button(one)
      </Line>
    }
    for one in @items.drops key "{one.category_id} {one.song.label()}" {
      <Line song={one.song} verb="Drop">
        view place() {
          if parts.size > 1 { "from {labels[one.category_id].name}" }
        }
        button(one)
      </Line>
    }
  </ul>
}

view Line(song: Song, verb: Str, tone: Literal = "", place: view(), children: view()) {
  <li>
    <span class="badge {tone}">{verb}</span>
    <p>
      <strong>{song.title}</strong> " " <span class="muted">{song.artist}</span> " "
      <small>place()</small>
    </p>
    children()
  </li>
}
