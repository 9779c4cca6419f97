// What adding and dropping songs does to a rotation.
import time { Date }
import ./rotation { Order, Rotation, max_songs }
import ./slots { Slots }
import ./songs { Song }

pub type Songs = List<Song> where it.size <= max_songs, "A change can have up to 500 songs."

pub data Change { adds: Songs = [], drops: Songs = [] }

pub fn Change.size(self) -> Int { @adds.size + @drops.size }
pub fn Change.is_empty(self) -> Bool { @adds.is_empty() and @drops.is_empty() }

// It does something, drops only songs that are there, and adds only songs that aren't. What it
// leaves is a category's worth of songs, with none twice.
pub spec fn Change.fits(self, order: [Song]) -> Bool {
  left = order.filter(song => not @drops.has(song)) + @adds
  @adds.size + @drops.size > 0
    and songs.are_distinct(@drops)
    and (every song in @drops { order.has(song) })
    and (every song in @adds { not order.has(song) })
    and songs.are_distinct(left)
    and 1 <= left.size <= max_songs
}

// Says why the change can't be made to these songs, or gives none if it can.
pub fn Change.problem(self, order: [Song]) -> Text? {
  claim (result is none) == @fits(order)

  if @is_empty() { return "Add or drop at least one song." }
  if @drops.first_where(song => not order.has(song)) is some(song) {
    return "{song.label()} isn't in the category, so it can't be dropped."
  }

  if songs.first_duplicate(@drops) is some(song) { return "{song.label()} is dropped twice." }

  // A song that's dropped can come back with other capitals, which is how a slip is corrected.
  kept = order.filter(song => not @drops.has(song))
  if (@adds.first_where(song => order.has(song)) else songs.first_duplicate(kept + @adds))
      is some(song) {
    if @adds.has(song) { return "{song.label()} is already in the category." }
    return "{song.label()} is in the category twice, so drop one of the two."
  }

  size = kept.size + @adds.size
  if size == 0 { return "That would leave the category's slots with no song." }
  if size > max_songs { return "A category can have up to {max_songs} songs." }
  none
}

// Gives the rotation that takes over on the day `starts`, or none if it would have no songs or too
// many. An added song takes a dropped one's place, so that a swap doesn't move any other song.
pub fn Change.applied_to(self, rotation: Rotation, starts: Date) -> Rotation? {
  claim if result is some(next) { next.slots == rotation.slots and next.starts == starts }

  // It has the songs that were added and those that weren't dropped, and no others.
  claim if result is some(next) {
    (every song in @adds { next.songs.has(song) })
      and (every song in rotation.songs { @drops.has(song) or next.songs.has(song) })
      and (every song in next.songs {
        @adds.has(song) or (rotation.songs.has(song) and not @drops.has(song))
      })
  }

  // None is doubled, and those that stay keep their order.
  spec kept = rotation.songs.filter(song => not @drops.has(song))
  claim (result is not none) == (1 <= kept.size + @adds.size <= max_songs)
  claim if result is some(next) { is_permutation(next.songs, kept + @adds) }
  claim if result is some(next) and every song in @adds { not rotation.songs.has(song) } {
    next.songs.filter(song => rotation.songs.has(song)) == kept
  }

  claim if @fits(rotation.songs) { result is some(next) and songs.are_distinct(next.songs) }

  // The first added song takes the first dropped one's place, and so on. The rest join the end.
  spec dropped = @dropped_before(rotation.songs, rotation.songs.size)
  claim if result is some(next) {
    every position in 0..rotation.songs.size {
      if @successor(rotation.songs, position) is some(song) {
        next.songs.get(@moved(rotation.songs, position)) == song
      }
    }
  }

  claim if result is some(next) and @adds.size > dropped {
    next.songs.size >= rotation.songs.size and next.songs[rotation.songs.size..] == @adds[dropped..]
  }

  // The song that was due next still plays next, unless it has been dropped. Then its replacement
  // does, or else the next song that stays, or else the top of the new order.
  spec due_at = rotation.position_at(starts, 0)
  spec due_song = rotation.songs[due_at]
  claim if result is some(next) and not @drops.has(due_song) { next.songs[next.first] == due_song }
  claim if result is some(next) and @fits(rotation.songs) { goes_on_from(rotation, next) }
  claim if result is some(next) {
    every position in due_at..rotation.songs.size {
      if @successor(rotation.songs, position) is some(song)
          and every skipped in due_at..position { @successor(rotation.songs, skipped) is none } {
        next.songs[next.first] == song
      }
    }
  }

  claim if result is some(next) and every skipped in due_at..rotation.songs.size {
    @successor(rotation.songs, skipped) is none
  } {
    next.first == 0
  }

  // However they're spelled now, no two songs trade places, and the one that was due isn't put off.
  claim if result is some(next) and @fits(rotation.songs) and songs.are_distinct(rotation.songs) {
    have_same_order(rotation.songs, next.songs) and every song in next.songs {
      if songs.are_same(song, due_song) { next.songs[next.first] == song }
    }
  }

  due = rotation.position_at(starts, 0)
  var order = List<Song>(), added = 0, first = 0
  for position, song in rotation.songs {
    invariant 0 <= first <= order.size
    invariant added == min(@adds.size, @dropped_before(rotation.songs, position))
    invariant order.size == @moved(rotation.songs, position)
    invariant is_permutation(
      order,
      rotation.songs[..position].filter(it => not @drops.has(it)) + @adds[..added],
    )
    invariant if every it in @adds { not rotation.songs.has(it) } {
      order.filter(it => rotation.songs.has(it))
        == rotation.songs[..position].filter(it => not @drops.has(it))
    }

    invariant every earlier in 0..position {
      if @successor(rotation.songs, earlier) is some(it) {
        order.get(@moved(rotation.songs, earlier)) == it
      }
    }

    invariant if position > due { first == @moved(rotation.songs, due) }
    invariant every earlier in due..=position {
      if every skipped in due..earlier { @successor(rotation.songs, skipped) is none } {
        @moved(rotation.songs, earlier) == @moved(rotation.songs, due)
      }
    }

    invariant if position > due and not @drops.has(due_song) {
      first < order.size and order[first] == due_song
    }

    if position == due { first = order.size }
    if not @drops.has(song) {
      order.push(song)
    } else if added < @adds.size {
      order.push(@adds[added])
      added += 1
    }
  }

  order.extend(@adds[added..])
  if first == order.size { first = 0 }
  Rotation { slots: rotation.slots, songs: try Order.of(order), starts, first }
}

// The songs that are in both lists, in any spelling, are in the same order in each.
spec fn have_same_order(before: [Song], after: [Song]) -> Bool {
  every i, one in before {
    every j, other in before {
      every a in 0..after.size {
        every b in 0..after.size {
          if i < j and songs.are_same(after[a], one) and songs.are_same(after[b], other) { a < b }
        }
      }
    }
  }
}

spec fn Change.dropped_before(self, order: [Song], position: Int) -> Int {
  require 0 <= position <= order.size

  order[..position].count(song => @drops.has(song))
}

// The song that stands for the one at a position: itself, its replacement, or none.
spec fn Change.successor(self, order: [Song], position: Int) -> Song? {
  require 0 <= position < order.size

  if @drops.has(order[position]) {
    @adds.get(@dropped_before(order, position))
  } else {
    order[position]
  }
}

// A position moves up by one for each earlier song that's dropped with no replacement.
spec fn Change.moved(self, order: [Song], position: Int) -> Int {
  require 0 <= position <= order.size

  position - max(0, @dropped_before(order, position) - @adds.size)
}

// If `next` still has the song that was due when it takes over, it opens with that.
pub spec fn goes_on_from(previous: Rotation, next: Rotation) -> Bool {
  opaque
  due = previous.opener(next.starts)
  if next.songs.has(due) { next.opener(next.starts) == due }
}

// The same songs go on from the one that was due next, in other slots.
pub fn with_slots(rotation: Rotation, slots: Slots, starts: Date) -> Rotation {
  claim result.songs == rotation.songs and result.slots == slots and result.starts == starts
  claim result.position_at(starts, 0) == rotation.position_at(starts, 0)
  claim goes_on_from(rotation, result)

  Rotation { slots, songs: rotation.songs, starts, first: rotation.position_at(starts, 0) }
}

// The same songs go on in the same slots, from the one that was due on the day that they `stopped`.
pub fn resumed(rotation: Rotation, stopped: Date, starts: Date) -> Rotation {
  claim result.starts == starts and resumes(rotation, stopped, result)

  Rotation { ..rotation, starts, first: rotation.position_at(stopped, 0) }
}

pub spec fn resumes(previous: Rotation, stopped: Date, next: Rotation) -> Bool {
  next.songs == previous.songs
    and next.slots == previous.slots
    and next.position_at(next.starts, 0) == previous.position_at(stopped, 0)
}

// If it missed no day, every slot has the song that it would have had.
pub proof fn stays_in_step(previous: Rotation, next: Rotation, day: Date, slot: Size) {
  require resumes(previous, next.starts, next)
  claim next.position_at(day, slot) == previous.position_at(day, slot)

  spec per_day = previous.slots.per_day()
  spec played = previous.first + time.days_between(previous.starts, next.starts) * per_day
  spec more = time.days_between(next.starts, day) * per_day + slot
  spec size = previous.songs.size
  prove previous.position_at(day, slot) == (played + more).floor_mod(size)
  prove next.position_at(next.starts, 0) == next.first
  prove next.first == played.floor_mod(size)
  prove next.position_at(day, slot) == (next.first + more).floor_mod(size)
  whole_rounds_drop_out(played, more, size)
}

proof fn whole_rounds_drop_out(played: Int, more: Int, size: Int) {
  require size > 0
  claim (played.floor_mod(size) + more).floor_mod(size) == (played + more).floor_mod(size)
}
