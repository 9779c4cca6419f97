import ../../share/parts { part }
import ../../share/rotation { song }

test "a move drops the song, and brings its new category in" {
  expect with_move([part("power", "X")], song("A"), "power", "gold")
    == [part("power", "X", drops: "A"), part("gold", "A")]
}

test "a song that's moved again goes only to its latest category" {
  expect with_move([part("power", drops: "A"), part("gold", "Xa")], song("A"), "power", "new")
    == [part("power", drops: "A"), part("gold", "X"), part("new", "A")]
}

test "a move completes a drop or an addition that was entered by hand" {
  begun = each([part("power", drops: "A"), part("gold")], [part("power"), part("gold", "A")])
  expect with_move(begun, song("A"), "power", "gold")
    == [part("power", drops: "A"), part("gold", "A")]
}

test "a move is undone from either end, and nothing else is" {
  (id, title) = each(("power", "A"), ("gold", "a"))
  expect with_undo(
    [part("power", "F", drops: "AB"), part("gold", "aX", drops: "F")],
    id,
    song(title),
  ) == [part("power", "F", drops: "B"), part("gold", "X", drops: "F")]
}

test "undoing one of two additions leaves the other a move" {
  expect with_undo(
    [part("power", drops: "A"), part("gold", "A"), part("new", "A")],
    "gold",
    song("A"),
  ) == [part("power", drops: "A"), part("gold"), part("new", "A")]
}
