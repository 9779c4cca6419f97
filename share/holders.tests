import ./change { Change, picked, spellings }
import ./parts { part }
import ./rotation { lettered }

// As an earlier release could leave them, Gold has H twice, and shares C with Power.
fn held_up(parts: [Part]) -> List<Text> {
  var holders = Holders()
  for (name, letters) in [("Power", "ABC"), ("Gold", "CFGHh"), ("New", "N")] {
    holders.add(Holder { id: name, name }, lettered(letters))
  }

  holders.holding_up(parts).map(taken => "{taken.song.title} {taken.holder}")
}

test "a song is free if the same proposal drops it from its category" {
  expect held_up([part("Power", "fX", drops: "A"), part("Gold", "A", drops: "F")]) == []
  expect held_up([part("Power", "FN"), part("Gold", "A", drops: "G")])
    == ["F Gold", "N New", "A Power"]
}

test "a song isn't free while any other category has a spelling of it left" {
  expect held_up([part("New", "H"), part("Gold", drops: "H")]) == ["H Gold"]
  expect held_up([part("New", "C"), part("Power", drops: "C")]) == ["C Gold"]
  expect held_up([part("New", "C"), part("Power", drops: "C"), part("Gold", drops: "C")]) == []
  expect held_up([part("Power", "c", drops: "C")]) == ["c Gold"]
  expect held_up([part("Power", "c", drops: "C"), part("Gold", drops: "C")]) == []
}

test "a song is free just when every spelling of it is dropped" (is_dropped: [Bool; 5]) {
  var holders = Holders()
  holders.add(Holder { id: "Gold", name: "Gold" }, spellings)
  dropping = Part { category_id: "Gold", change: Change { drops: picked(is_dropped) } }
  expect holders.holding_up([part("New", "A"), dropping]).is_empty()
    == is_dropped[..3].all(it => it)
}
