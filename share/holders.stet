// Which categories have each song. That's one at most, unless an earlier release let it into more.
import ./parts { Part }
import ./songs { Song }
import ./words { Name }

pub data Holder { id: Text, name: Name }

// A song that one category can't have, because the category called `holder` has it.
pub data Taken { song: Song, holder: Name }

pub fn Taken.text(self) -> Text { "{@song.label()} is in {@holder}." }

pub type Holders { by_key: Map<Text, List<Holder>> = Map() }

pub fn Holders.new() -> Holders { Holders {} }

pub spec fn Holders.has(self, id: Text, key: Text) -> Bool {
  @by_key.get(key) is some(listed) and any holder in listed { holder.id == id }
}

pub fn Holders.add(edit self, holder: Holder, order: [Song]) {
  claim every id: Text {
    every key: Text {
      @has(id, key) == ((old self).has(id, key) or (id == holder.id and songs.has_key(order, key)))
    }
  }

  for song in order { @by_key.get_or_insert(song.key(), []).push(holder) }
}

// The name of another category that has this song.
pub fn Holders.other(self, song: Song, except_id: Str) -> Name? {
  claim (result is none) == every id: Text { id == except_id or not @has(id, song.key()) }

  listed = try @by_key.get(song.key())
  holder = try listed.first_where(it => it.id != except_id)
  prove @has(holder.id, song.key())
  holder.name
}

// Those of these songs that another category has.
pub fn Holders.taken(self, wanted: [Song], except_id: Str) -> List<Taken> {
  claim result.is_empty() == every song in wanted { @other(song, except_id) is none }

  wanted.filter_map(song => Taken { song, holder: try @other(song, except_id) })
}

// Those of a proposal's additions that another category would still have, once all of it was made.
// An earlier release let a category have several spellings of a song, and each has to be dropped.
pub fn Holders.holding_up(self, parts: [Part]) -> List<Taken> {
  var dropped = Map<(Text, Text), Int>()
  for part in parts {
    for song in part.change.drops {
      dropped.get_or_insert((part.category_id, song.key()), 0) += 1
    }
  }

  parts.flat_map(part => part.change.adds.filter_map(song => {
    key = song.key()
    listed = try @by_key.get(key)
    holder = try listed.first_where(it => {
      it.id != part.category_id
        and listed.count(other => other.id == it.id) > (dropped.get((it.id, key)) else 0)
    })

    Taken { song, holder: holder.name }
  }))
}
