import ./change { change_of }
import ./rotation { lettered, song }

pub fn part(category_id: Str, adds: Str = "", drops: Str = "") -> Part {
  Part { category_id, change: change_of(adds, drops) }
}

test "a proposal has from 1 to 12 categories, each once" {
  parts = List.filled_by(13, n => part("{n}", "X"))
  expect Parts.of(parts[..1]) is not none and Parts.of(parts[..12]) is not none
  expect Parts.of([]) is none and Parts.of(parts) is none
  expect Parts.of([part("power", "X"), part("gold", "Y"), part("power", "Z")]) is none
}

test "a proposal has up to 1,000 additions and drops, and a move counts as two" {
  moved = List.filled_by(500, n => song("{n}"))
  parts = [
    Part { category_id: "power", change: Change { drops: moved } },
    Part { category_id: "gold", change: Change { adds: moved } },
  ]

  expect Parts.of(parts) is not none and moves_in(parts).size == 500
  expect Parts.of(parts + [part("new", "X")]) is none
}

test "a part that doesn't fit names its category" {
  expect part("id", drops: "AB").problem("Power", lettered("AB"))
    == "Power: That would leave the category's slots with no song."
  expect part("id", drops: "A").problem("Power", lettered("AB")) is none
}

test "a song can't be added to two categories, however it's spelled" {
  expect double_addition([part("power", "XY"), part("gold", "Z"), part("new", "y")]) is some(text)
    and text.starts_with("“y” by The Band is added to two categories")
  expect double_addition([part("power", "X", drops: "A"), part("gold", "A")]) is none
}

fn moves_text(parts: [Part]) -> List<Text> {
  moves_in(parts).map(move => "{move.from} {move.song.title} {move.to}")
}

test "a song that one part drops and another adds is a move, however it's spelled" {
  expect moves_text([part("power", "FX", drops: "AB"), part("gold", "a", drops: "FG")])
    == ["gold F power", "power a gold"]
}

test "a corrected spelling isn't a move, even if another category drops the song too" {
  expect moves_text([part("gold", drops: each("A", "F")), part("power", "a", drops: "A")]) == []
}
