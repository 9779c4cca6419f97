// A song is just its title and its artist. Neither can be edited, since that would let someone
// swap a song that's on air without approval.
import ./words

pub type Title = Text where words.fits(it, 100), "Enter a title of up to 100 characters."
pub type Artist = Text where words.fits(it, 100), "Enter an artist of up to 100 characters."

pub data Song { title: Title, artist: Artist }

pub fn Song.label(self) -> Text { "“{@title}” by {@artist}" }

pub fn Song.has_override(self) -> Bool { words.has_override(@title) or words.has_override(@artist) }

pub fn Song.key(self) -> Text { "{words.key(@title)}\n{words.key(@artist)}" }

pub spec fn are_distinct(songs: [Song]) -> Bool { songs.all_distinct(song => song.key()) }

// The prover can't tell that every song has a key, hence `returns`.
pub spec fn has_key(songs: [Song], key: Text) -> Bool {
  any song in songs { song.key() returns _ and song.key() == key }
}

pub spec fn are_same(one: Song, other: Song) -> Bool {
  one.key() returns _ and other.key() returns _ and one.key() == other.key()
}

// This goes by the exact spelling, so a song and its correction are different.
pub fn except(songs: [Song], others: [Song]) -> List<Song> {
  left_out = Set.of(others)
  songs.filter(song => not left_out.has(song))
}

// The first song that's in the list for a second time.
pub fn first_duplicate(songs: [Song]) -> Song? {
  claim (result is none) == are_distinct(songs)

  var seen = Set<Text>()
  for done, song in songs {
    invariant every key: Text {
      seen.has(key) == any i in 0..done { songs[i].key() == key }
    }

    if not seen.add(song.key()) { return song }
  }

  none
}

test "capitals and spacing don't make a song different, but another artist does" {
  (first, again) =
    (Song { title: "Été Bleu", artist: "Noa" }, Song { title: " été  bleu", artist: "NOA" })
  cover = Song { title: "Été Bleu", artist: "Kit" }
  expect first_duplicate([first, cover]) is none
  expect first_duplicate([first, cover, again]) == again
}
