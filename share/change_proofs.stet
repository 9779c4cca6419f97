// What `Change.applied_to` claims about where each song ends up. None of this runs.
part of change

// ## Drops and corrections

// Every song that isn't dropped is in its place, and every addition is in a place or a newcomer.
spec fn Change.accounts_for(self, order: [Song], vacated: Vacated) -> Bool {
  vacated.places.size == order.size
    and (every i, place in vacated.places { @may_leave(order[i], place) })
    and (every song in vacated.newcomers { @adds.has(song) })
    and is_permutation(
      staying(vacated.places) + vacated.newcomers,
      order.filter(song => not @drops.has(song)) + @adds,
    )
}

// A song that's dropped leaves a gap, or else its own correction.
spec fn Change.may_leave(self, song: Song, place: Song?) -> Bool {
  if not @drops.has(song) { return place == song }
  if place is some(added) { @adds.has(added) and songs.are_same(added, song) } else { true }
}

// Each correction is in its song's place. If an earlier release let the song in twice, and both are
// dropped, that's the first.
spec fn Change.keeps_places(self, order: [Song], places: [Song?]) -> Bool {
  every i, song in order {
    every added in @adds {
      if @drops.has(song) and songs.are_same(added, song) and not @corrects(added, order[..i]) {
        i < places.size and places[i] == added
      }
    }
  }
}

// Whether an addition is another spelling of one of these songs, which is dropped.
spec fn Change.corrects(self, added: Song, order: [Song]) -> Bool {
  any song in order { @drops.has(song) and songs.are_same(added, song) }
}

spec fn Change.newcomers(self, order: [Song]) -> [Song] {
  @adds.filter(song => not @corrects(song, order))
}

spec fn staying(places: [Song?]) -> [Song] { places.filter_map(place => place) }

spec fn among(order: [Song], listed: [Song]) -> [Song] { listed.filter(song => order.has(song)) }

proof fn one_more_song(change: Change, done: [Song], song: Song, more: [Song]) {
  require more == done + [song]
  claim change.newcomers(more)
    == if change.drops.has(song) {
      change.newcomers(done).filter(it => not songs.are_same(it, song))
    } else {
      change.newcomers(done)
    }

  prove every added in change.adds {
    change.corrects(added, more)
      == (change.corrects(added, done) or (change.drops.has(song) and songs.are_same(added, song)))
  }

  if change.drops.has(song) {
    filters_in_turn(
      change.adds,
      it => not change.corrects(it, done),
      it => not songs.are_same(it, song),
      it => not change.corrects(it, more),
    )
  }
}

proof fn one_more_stays(
  places: [Song?],
  song: Song,
  newcomers: [Song],
  kept: [Song],
  adds: [Song],
  order: [Song],
) {
  require is_permutation(staying(places) + newcomers, kept + adds) and order.has(song)
  claim is_permutation(staying(places + [some(song)]) + newcomers, kept + [song] + adds)
  claim among(order, staying(places + [some(song)])) == among(order, staying(places)) + [song]
}

proof fn one_more_corrects(places: [Song?], newcomers: [Song], index: Int, order: [Song]) {
  require 0 <= index < newcomers.size

  spec more = staying(places + [some(newcomers[index])])
  claim is_permutation(
    more + newcomers[..index] + newcomers[index + 1..],
    staying(places) + newcomers,
  )
  claim if not order.has(newcomers[index]) { among(order, more) == among(order, staying(places)) }
}

proof fn filters_in_turn(
  listed: [Song],
  first: fn(Song) -> Bool,
  second: fn(Song) -> Bool,
  both: fn(Song) -> Bool,
) {
  require every song in listed { both(song) == (first(song) and second(song)) }
  claim listed.filter(both) == listed.filter(first).filter(second)
}

proof fn only_one_goes(listed: [Song], index: Int, song: Song) {
  require 0 <= index < listed.size
  claim if songs.are_distinct(listed) and songs.are_same(listed[index], song) {
    listed.filter(it => not songs.are_same(it, song)) == listed[..index] + listed[index + 1..]
  }
}

// ## Filling the gaps

// The first newcomer takes the first gap, and so on. The rest join the end.
spec fn Vacated.is_filled_as(self, order: [Song]) -> Bool {
  gaps = @gaps_before(@places.size)
  (every position in 0..@places.size {
    if @successor(position) is some(song) { order.get(@moved(position)) == song }
  })
    and if @newcomers.size > gaps {
      order.size >= @places.size and order[@places.size..] == @newcomers[gaps..]
    }
}

// It goes on from whatever is now in the place that was due, or else the next that has a song, or
// else the top of the order.
spec fn Vacated.goes_on_at(self, due: Int, order: [Song], first: Int) -> Bool {
  require 0 <= due < @places.size

  (every position in due..@places.size {
    if @successor(position) is some(song)
        and every skipped in due..position { @successor(skipped) is none } {
      order.get(first) == song
    }
  }) and if every skipped in due..@places.size { @successor(skipped) is none } { first == 0 }
}

spec fn Vacated.gaps_before(self, position: Int) -> Int {
  require 0 <= position <= @places.size

  @places[..position].count(place => place is none)
}

// The song that stands for the one at a position: itself, its replacement, or none.
spec fn Vacated.successor(self, position: Int) -> Song? {
  require 0 <= position < @places.size

  if @places[position] is some(song) { song } else { @newcomers.get(@gaps_before(position)) }
}

// A position moves up by one for each earlier gap that isn't filled.
spec fn Vacated.moved(self, position: Int) -> Int {
  require 0 <= position <= @places.size

  position - max(0, @gaps_before(position) - @newcomers.size)
}

// ## What listeners hear

// The songs that are in both lists, in any spelling, are in the same order in each.
spec fn have_same_order(before: [Song], after: [Song]) -> Bool {
  opaque
  every i, one in before {
    every j, other in before {
      every a in 0..after.size {
        every b in 0..after.size {
          if i < j and songs.are_same(after[a], one) and songs.are_same(after[b], other) { a < b }
        }
      }
    }
  }
}

proof fn no_song_moves(change: Change, before: [Song], vacated: Vacated, after: [Song]) {
  require change.accounts_for(before, vacated) and vacated.is_filled_as(after)
  require if songs.are_distinct(change.adds) { change.keeps_places(before, vacated.places) }
  require is_permutation(after, before.filter(song => not change.drops.has(song)) + change.adds)
  claim if change.fits(before) { songs.are_distinct(after) }
  claim if change.fits(before) and songs.are_distinct(before) {
    have_same_order(before, after) and every i, song in before {
      every it in after {
        if songs.are_same(it, song) { vacated.places[i] == it }
      }
    }
  }

  if not change.fits(before) { return }
  prove songs.are_distinct(after) and songs.are_distinct(change.adds)
  if not songs.are_distinct(before) { return }
  prove every i, song in before {
    every it in after {
      if songs.are_same(it, song) { vacated.places[i] == it }
    }
  }

  prove every i, song in before {
    every a in 0..after.size {
      if songs.are_same(after[a], song) { a == vacated.moved(i) }
    }
  }

  prove every j in 0..before.size {
    every i in 0..j {
      if vacated.places[i] is not none { vacated.moved(i) < vacated.moved(j) }
    }
  }
}
