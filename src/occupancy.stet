// Which category has a slot or a song. Each search is followed by its spec.
part of state

// ## Slots

// Finds another category that has one of these slots.
pub fn State.slot_owner(self, slots: Slots, except_id: Str) -> Category? {
  claim (result is none) == @are_free(slots, except_id)

  for row in @categories.all() {
    (id, category) = (row.key(), row.value())
    if id == except_id or category.ends is not none { continue }
    if @latest_rotation(id, category).slots.overlaps(slots) { return category }
  }

  none
}

pub spec fn State.are_free(self, slots: Slots, except_id: Str) -> Bool {
  every id: Text {
    if id != except_id and @categories.row(id) is some(other) and other.ends is none {
      @versions.row((id, other.version)) is some(latest)
        and not latest.rotation.slots.overlaps(slots)
    }
  }
}

// ## Songs

// This goes by the latest versions, since no change starts before those do. So a song is free as
// soon as its drop is approved, or its category is retired.
pub fn State.song_holders(self) -> Holders {
  claim every id: Text {
    every key: Text { result.has(id, key) == @holds(id, key) }
  }

  var found = Holders()
  ids = @categories.all().keys()
  for done, id in ids {
    invariant every seen_id: Text {
      every key: Text {
        found.has(seen_id, key) == (ids[..done].has(seen_id) and @holds(seen_id, key))
      }
    }

    category = @categories.get(id) else continue
    if category.ends is not none { continue }
    found.add(Holder { id, name: category.name }, @latest_rotation(id, category).songs)
  }

  found
}

spec fn State.holds(self, id: Text, key: Text) -> Bool {
  @categories.row(id) is some(category)
    and category.ends is none
    and @rotation(id, category.version) is some(latest)
    and songs.has_key(latest.songs, key)
}

pub spec fn State.is_free(self, key: Text, except_id: Str) -> Bool {
  every id: Text { id == except_id or not @holds(id, key) }
}

// The songs in an order that a category doesn't have yet. One that's retired has given up them all.
pub fn State.new_to(self, id: Str, order: [Song]) -> List<Song> {
  claim every song in order { @has_song(id, song) or result.has(song) }
  claim every song in result { order.has(song) and not @has_song(id, song) }

  category = @categories.get(id) else return order
  if category.ends is not none { return order }
  current = @latest_rotation(id, category).songs
  order.filter(song => not current.has(song))
}

pub spec fn State.has_song(self, id: Text, song: Song) -> Bool {
  @categories.row(id) is some(category)
    and category.ends is none
    and @rotation(id, category.version) is some(latest)
    and latest.songs.has(song)
}
