// What adding and dropping songs does to a rotation.
part change_proofs

import time { Date }
import ./handover { goes_on_from }
import ./rotation { Order, Rotation, max_songs }
import ./songs { Song }

pub type Songs = List<Song> where it.size <= max_songs, "A change can have up to 500 songs."

pub data Change { adds: Songs = [], drops: Songs = [] }

pub fn Change.size(self) -> Int { @adds.size + @drops.size }
pub fn Change.is_empty(self) -> Bool { @adds.is_empty() and @drops.is_empty() }

// It does something, drops only songs that are there, and adds only songs that aren't. What it
// leaves is a category's worth of songs, with none twice.
pub spec fn Change.fits(self, order: [Song]) -> Bool {
  left = order.filter(song => not @drops.has(song)) + @adds
  @adds.size + @drops.size > 0
    and @drops.all_distinct(song => song)
    and (every song in @drops { order.has(song) })
    and (every song in @adds { not order.has(song) })
    and songs.are_distinct(left)
    and 1 <= left.size <= max_songs
}

// Says why the change can't be made to these songs, or gives none if it can.
pub fn Change.problem(self, order: [Song]) -> Text? {
  claim (result is none) == @fits(order)

  if @is_empty() { return "Add or drop at least one song." }
  if @drops.first_where(song => not order.has(song)) is some(song) {
    return "{song.label()} isn't in the category, so it can't be dropped."
  }

  // This goes by the exact spelling, since an earlier release may have let in several.
  var dropped = Set<Song>()
  for done, song in @drops {
    invariant every it: Song { dropped.has(it) == @drops[..done].has(it) }
    invariant @drops[..done].all_distinct(it => it)

    if not dropped.add(song) { return "{song.label()} is dropped twice." }
  }

  // A song that's dropped can come back in any other spelling that has the same key, which is how
  // it's corrected.
  kept = order.filter(song => not @drops.has(song))
  if (@adds.first_where(song => order.has(song)) else songs.first_duplicate(kept + @adds))
      is some(song) {
    if @adds.has(song) { return "{song.label()} is already in the category." }
    return "{song.label()} is in the category twice, so drop one of the two."
  }

  size = kept.size + @adds.size
  if size == 0 { return "That would leave the category's slots with no song." }
  if size > max_songs { return "A category can have up to {max_songs} songs." }
  none
}

// Gives the rotation that takes over on the day `starts`, or none if it would have no songs or too
// many. An added song takes a dropped one's place, so that a swap doesn't move any other song.
pub fn Change.applied_to(self, rotation: Rotation, starts: Date) -> Rotation? {
  claim if result is some(next) { next.slots == rotation.slots and next.starts == starts }

  // It has just the songs that weren't dropped and those that were added. None is doubled, and
  // those that stay keep their order.
  spec kept = rotation.songs.filter(song => not @drops.has(song))
  claim (result is not none) == (1 <= kept.size + @adds.size <= max_songs)
  claim if result is some(next) { is_permutation(next.songs, kept + @adds) }
  claim if result is some(next) and every song in @adds { not rotation.songs.has(song) } {
    next.songs.filter(song => rotation.songs.has(song)) == kept
  }

  // This follows from those, and stays only for the proof that `approve` keeps to
  // `songs_are_distinct`, in src/rules.stet.
  claim if @fits(rotation.songs) { result is some(next) and songs.are_distinct(next.songs) }

  // A corrected song keeps its place, and the other additions fill the gaps.
  spec left = @vacate(rotation.songs)
  claim if result is some(next) { left.is_filled_as(next.songs) }

  // The song that was due next still plays next, unless it has been dropped.
  spec due_at = rotation.position_at(starts, 0)
  spec due_song = rotation.songs[due_at]
  claim if result is some(next) and not @drops.has(due_song) { next.songs[next.first] == due_song }

  // This follows from those above, and stays only for the proof of `is_step` in `approve`.
  claim if result is some(next) and @fits(rotation.songs) { goes_on_from(rotation, next) }

  // If it has been dropped, its replacement plays, or else the next song. This takes `vacate`'s
  // word for the places, so it doesn't stand in for the claims that name the song itself.
  claim if result is some(next) { left.goes_on_at(due_at, next.songs, next.first) }

  // However they're spelled now, no two songs trade places, and the one that was due isn't put off.
  claim if result is some(next) and @fits(rotation.songs) and songs.are_distinct(rotation.songs) {
    have_same_order(rotation.songs, next.songs) and every song in next.songs {
      if songs.are_same(song, due_song) { next.songs[next.first] == song }
    }
  }

  vacated = @vacate(rotation.songs)
  (order, first) = vacated.fill(rotation.position_at(starts, 0))
  prove is_permutation(order, kept + @adds)
  proof no_song_moves(self, rotation.songs, vacated, order)
  next = Rotation { slots: rotation.slots, songs: try Order.of(order), starts, first }
  prove next.position_at(starts, 0) == first
  next
}

// Each of an order's `places` has its own song, or that song's correction, or else is a gap. The
// `newcomers` are the additions that correct nothing.
data Vacated { places: List<Song?>, newcomers: List<Song> }

fn Change.vacate(self, order: [Song]) -> Vacated {
  claim @accounts_for(order, result)
  claim if songs.are_distinct(@adds) {
    @keeps_places(order, result.places) and result.newcomers == @newcomers(order)
  }

  claim if every song in @adds { not order.has(song) } {
    among(order, staying(result.places)) == order.filter(song => not @drops.has(song))
  }

  by_key = Map.of(@adds, song => (song.key(), song))
  var places = List<Song?>(), newcomers: List<Song> = @adds
  for position, song in order {
    invariant places.size == position
    invariant every i, place in places { @may_leave(order[i], place) }
    invariant every it in newcomers { @adds.has(it) }
    invariant is_permutation(
      staying(places) + newcomers,
      order[..position].filter(it => not @drops.has(it)) + @adds,
    )
    invariant if songs.are_distinct(@adds) { newcomers == @newcomers(order[..position]) }
    invariant if songs.are_distinct(@adds) { @keeps_places(order[..position], places) }
    invariant if every it in @adds { not order.has(it) } {
      among(order, staying(places)) == order[..position].filter(it => not @drops.has(it))
    }

    proof one_more_song(self, order[..position], song, order[..position + 1])
    spec kept = order[..position].filter(it => not @drops.has(it))
    prove order[..position + 1].filter(it => not @drops.has(it))
      == if @drops.has(song) { kept } else { kept + [song] }
    if not @drops.has(song) {
      proof one_more_stays(places, song, newcomers, kept, @adds, order)
      places.push(song)
    } else if by_key.get(song.key()) is some(correction)
        and newcomers.find(correction) is some(index) {
      prove if songs.are_distinct(@adds) { songs.are_distinct(newcomers) }
      proof only_one_goes(newcomers, index, song)
      proof one_more_corrects(places, newcomers, index, order)
      places.push(newcomers.remove(index))
    } else {
      prove if songs.are_distinct(@adds) {
        every it in newcomers { not songs.are_same(it, song) }
      }

      prove staying(places + [none]) == staying(places)
      places.push(none)
    }
  }

  Vacated { places, newcomers }
}

// Gives the new order, and the position in it to go on from, if the place `due` was next.
fn Vacated.fill(self, due: Int) -> (List<Song>, Int) {
  proved require 0 <= due < @places.size
  claim @is_filled_as(result.0) and @goes_on_at(due, result.0, result.1)
  claim result.1 == 0 or 0 <= result.1 < result.0.size
  claim if @places[due] is some(song) { result.0.get(result.1) == song }
  claim is_permutation(result.0, staying(@places) + @newcomers)
  claim every earlier: List<Song> {
    if every song in @newcomers { not earlier.has(song) } {
      among(earlier, result.0) == among(earlier, staying(@places))
    }
  }

  var order = List<Song>(), added = 0, first = 0
  for position, place in @places {
    invariant 0 <= first <= order.size
    invariant added == min(@newcomers.size, @gaps_before(position))
    invariant order.size == @moved(position)
    invariant is_permutation(order, staying(@places[..position]) + @newcomers[..added])
    invariant every earlier: List<Song> {
      if every song in @newcomers { not earlier.has(song) } {
        among(earlier, order) == among(earlier, staying(@places[..position]))
      }
    }

    invariant every earlier in 0..position {
      if @successor(earlier) is some(it) { order.get(@moved(earlier)) == it }
    }

    invariant if position > due { first == @moved(due) }
    invariant every earlier in due..=position {
      if every skipped in due..earlier { @successor(skipped) is none } {
        @moved(earlier) == @moved(due)
      }
    }

    if position == due { first = order.size }
    if place is some(song) {
      order.push(song)
    } else if added < @newcomers.size {
      order.push(@newcomers[added])
      added += 1
    }
  }

  order.extend(@newcomers[added..])
  if first == order.size { first = 0 }
  (order, first)
}
