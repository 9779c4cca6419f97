// A proposal has a part for each category that it changes. A move isn't a kind of change, but a
// song that one part drops and another adds.
import time { Date }
import ./change { Change }
import ./rotation { Rotation }
import ./songs { Song }

pub const max_parts = 12
pub const max_additions_and_drops = 1_000

pub data Part { category_id: Text, change: Change }

pub fn additions_and_drops(parts: [Part]) -> Int { parts.sum(part => part.change.size()) }

pub type Parts = List<Part>
  where 1 <= it.size <= max_parts, "A proposal changes from 1 to 12 categories.",
    have_own_categories(it), "A proposal lists each category once.",
    it.sum(part => part.change.adds.size + part.change.drops.size) <= max_additions_and_drops,
    "A proposal can have up to 1,000 additions and drops. A move counts as two."

pub fn have_own_categories(parts: [Part]) -> Bool {
  every j in 0..parts.size {
    every i in 0..j { parts[i].category_id != parts[j].category_id }
  }
}

// Says why the part can't be made to the category called `name`, or gives none if it can.
pub fn Part.problem(self, name: Str, order: [Song]) -> Text? {
  claim (result is none) == @change.fits(order)

  "{name}: {try @change.problem(order)}"
}

pub type Effect = unfit(Text) | projected(Rotation)

// What the part makes of the category called `name`, from the day `starts`. The editor, the review
// and the approval all go by this.
pub fn Part.effect_on(self, name: Str, before: Rotation, starts: Date) -> Effect {
  claim (result is :projected(_)) == @change.fits(before.songs)
  claim if result is :projected(after) { @change.applied_to(before, starts) == after }

  if @problem(name, before.songs) is some(problem) { return :unfit(problem) }
  :projected(@change.applied_to(before, starts) else panic("a change that fits applies"))
}

// Why nothing can be done to the category called `name`.
pub fn retired_text(name: Str) -> Text { "{name} has been retired." }

// Says which song is added twice, if any. Parts that fit can only do that between them.
pub fn double_addition(parts: [Part]) -> Text? {
  song = try songs.first_duplicate(parts.flat_map(part => part.change.adds))
  "{song.label()} is added to two categories, but a song belongs to one at most."
}

// `from` and `to` are the ids of categories. The song is spelled as it's added.
pub data SongMove { song: Song, from: Text, to: Text }

// A song that's dropped and added in the same part has only had its spelling corrected.
pub fn moves_in(parts: [Part]) -> List<SongMove> {
  if parts.size < 2 { return [] }
  var dropped_from = Map<Text, List<Text>>(), moves = List<SongMove>()
  for part in parts {
    for song in part.change.drops {
      dropped_from.get_or_insert(song.key(), []).push(part.category_id)
    }
  }

  for part in parts {
    for song in part.change.adds {
      sources = dropped_from.get(song.key()) else continue
      if sources.has(part.category_id) { continue }
      moves.push(SongMove { song, from: sources[0], to: part.category_id })
    }
  }

  moves
}
