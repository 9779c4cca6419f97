import ./rotation { five_songs, lettered, march, monday, shaped, titles_on }

pub fn change_of(adds: Str = "", drops: Str = "") -> Change {
  Change { adds: lettered(adds), drops: lettered(drops) }
}

fn tuesday_after(change: Change) -> Text {
  titles_on(change.applied_to(five_songs(), march(2)) else panic("it should apply"), march(2))
}

test "an added song takes a dropped one's place, and any others join the end" {
  expect titles_on(five_songs(), monday) == "ABCDEABC"
  expect tuesday_after(change_of(adds: "X")) == "DEXABCDE"
  expect tuesday_after(change_of(adds: "X", drops: "B")) == "DEAXCDEA"
  expect tuesday_after(change_of(adds: "XY", drops: "B")) == "DEYAXCDE"
  expect tuesday_after(change_of(adds: "X", drops: "CA")) == "DEXBDEXB"
}

test "if the song that was due is dropped, its replacement or the next one plays" {
  expect tuesday_after(change_of(adds: "X", drops: "D")) == "XEABCXEA"
  expect tuesday_after(change_of(drops: "D")) == "EABCEABC"
  expect tuesday_after(change_of(drops: "DE")) == "ABCABCAB"
}

test "a change that doesn't fit says why" {
  order = lettered("ABC")
  expect change_of().problem(order) == "Add or drop at least one song."
  expect change_of(drops: "X").problem(order)
    == "“X” by The Band isn't in the category, so it can't be dropped."
  expect change_of(drops: "AA").problem(order) == "“A” by The Band is dropped twice."
  expect change_of(adds: "b").problem(order) == "“b” by The Band is already in the category."
  expect change_of(adds: "B", drops: "B").problem(order) is not none
  expect change_of(adds: "XX").problem(order) is not none
  expect change_of(drops: "ABC").problem(order)
    == "That would leave the category's slots with no song."
  expect change_of(adds: "b", drops: "B").problem(order) is none

  expect change_of(adds: "X").problem(shaped(1, 1, size: 499).songs) is none
  expect change_of(adds: "X").problem(shaped(1, 1, size: 500).songs)
    == "A category can have up to 500 songs."
}

test "a song that an earlier release let in twice has to be dropped once" {
  order = lettered("ABa")
  expect change_of(adds: "X").problem(order)
    == "“a” by The Band is in the category twice, so drop one of the two."
  expect change_of(adds: "X", drops: each("A", "a")).problem(order) is none
}

test "if both are dropped, a correction takes the first one's place" {
  change = Change { adds: [rotation.song("X"), rotation.song("A ")], drops: lettered("aA") }
  before = Rotation { ..five_songs(), songs: lettered("ABa") }
  expect change.applied_to(before, monday)?.songs.map(song => song.title).join("") == "A BX"
}

type Few = Int where 0 <= it <= 6

test "a change with no problem applies, and the songs that stay keep their order" (
  is_dropped: [Bool; 5],
  adds: Few,
  day: time.Day,
) {
  before = five_songs()
  drops = before.songs.filter(song => is_dropped[before.songs.find(song) else 0])
  change = Change { adds: lettered("UVWXYZ")[..adds], drops }
  if change.problem(before.songs) is not none { return }
  after = change.applied_to(before, march(day)) else panic("it should apply")
  expect after.songs.size == 5 - drops.size + adds
  expect after.songs.filter(song => before.songs.has(song))
    == before.songs.filter(song => not drops.has(song))
}

type Fate = kept | dropped | corrected
type Place = Int where 0 <= it <= 9

// Each correction's drop and addition are entered anywhere among the others.
test "correcting songs changes no song's turn, in whatever order that's entered" (
  fates: [(Fate, Place, Place); 5],
  adds: Few,
  day: time.Day,
) {
  before = five_songs()
  var plain = change_of(adds: "UVWXYZ"[..adds])
  for i, song in before.songs {
    if fates[i].0 is :dropped { plain.drops.push(song) }
  }

  var correcting = copy plain
  for i, song in before.songs {
    (fate, drop_at, add_at) = fates[i]
    if fate is not :corrected { continue }
    correcting.drops.insert(drop_at % (correcting.drops.size + 1), song)
    respelled = Song { ..song, title: song.title.lower_ascii() }
    correcting.adds.insert(add_at % (correcting.adds.size + 1), respelled)
  }

  expected = plain.applied_to(before, march(day)) else return
  after = correcting.applied_to(before, march(day)) else panic("it should apply")
  expect titles_on(after, march(day)).upper_ascii() == titles_on(expected, march(day))
  expect after.songs.map(song => song.key()) == expected.songs.map(song => song.key())
  expect correcting.adds.all(song => after.songs.has(song))
}

// An earlier release may have let any of these into one category.
pub const spellings: List<Song> = ["A", "a", "A ", "B", "b"].map(title => rotation.song(title))

pub fn picked(is_picked: [Bool]) -> List<Song> {
  List.filled_by(spellings.size, i => Int(i)).filter(i => is_picked[i]).map(i => spellings[i])
}

test "any saved songs can be dropped, if that leaves one spelling of each" (is_dropped: [Bool; 5]) {
  change = Change { adds: lettered("X"), drops: picked(is_dropped) }
  is_tidy = is_dropped[..3].count(it => not it) <= 1 and is_dropped[3..].count(it => not it) <= 1
  expect (change.problem(spellings) is none) == is_tidy
}
