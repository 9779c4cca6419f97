// Reads a list of songs that has been typed, or pasted from two columns of a spreadsheet.
import unicode
import ../../share/rotation { Order, max_songs }
import ../../share/songs { Artist, Song, Title }

pub type Reading = order(Order) | mistake(Text)

pub fn read(text: Str) -> Reading {
  var listed = List<Song>()
  for index, line in text.lines() {
    if line.is_blank() { continue }
    song = song_in(line) else return :mistake(
      "Write line {index + 1} as Artist - Title, with up to 100 characters in each."
    )
    if song.has_override() {
      return :mistake(
        "Line {index + 1} has a hidden character that sets the direction of its letters. Type it again."
      )
    }

    listed.push(song)
  }

  if songs.first_duplicate(listed) is some(song) {
    return :mistake("{song.label()} is in the list twice.")
  }

  :order(Order.of(listed) else return :mistake("List from 1 to {max_songs} songs."))
}

// A title often has a dash of its own, so the first one ends the artist.
fn song_in(line: Str) -> Song? {
  separators = ["\t", " - ", " – ", " — "].filter(it => line.contains(it))
  separator = if line.has('\t') {
    "\t"
  } else {
    try separators.min_by(it => line.cut_text(it).0.size)
  }

  (artist, title) = line.cut_text(separator)
  Song { title: try Title.of(unicode.trim(try title)), artist: try Artist.of(unicode.trim(artist)) }
}

test "each line is an artist and a title" {
  expect read("Jay-Jay - One - Live\r\n\nWren – Two - Edit\nA - B\tThree") is :order(order)
    and order.map(song => "{song.artist}/{song.title}")
      == ["Jay-Jay/One - Live", "Wren/Two - Edit", "A - B/Three"]
}

test "a mistake is pointed out" {
  expect read("Wren - One\n\nTwo") is :mistake(why) and why.starts_with("Write line 3 ")
  expect read("Wren - One\nWren - \u{202d}Two") is :mistake(why)
    and why.starts_with("Line 2 has a hidden")
  expect read("Wren - One\nwren - ONE") == :mistake("“ONE” by wren is in the list twice.")
  expect read(each("", " \n")) == :mistake("List from 1 to 500 songs.")
}
