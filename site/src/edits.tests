import ../../share/parts { part }
import ../../share/rotation { shaped, song }

type Letter = a | b | c | d
type Id = power | gold | new
type Plan = List<(Id, List<Letter>, List<Letter>)> where it.size >= 1

fn songs_of(letters: [Letter]) -> Songs { Set.of(letters).keys().map(it => song(it.name)) }

fn parts_of(plan: Plan) -> List<Part> {
  by_id = Map.of(plan, it => (it.0, Change { adds: songs_of(it.1), drops: songs_of(it.2) }))
  by_id.map((id, change) => Part { category_id: id.name, change })
}

// Only the order of additions matters.
fn tidied(parts: [Part]) -> List<Part> {
  var sorted = parts.sorted_by(part => part.category_id)
  for edit part in sorted { part.change.drops.sort_by(song => song.label()) }
  sorted
}

test "edits give back what was put together, if the proposal is as it was" (
  saved: Plan,
  edited: Plan,
) {
  edits = Edits.between(parts_of(saved), parts_of(edited))
  expect tidied(edits.over(parts_of(saved)).parts) == tidied(parts_of(edited))
  expect Edits.between(parts_of(saved), parts_of(saved)) == Edits {}
}

fn entries(parts: [Part]) -> List<(Text, Bool, Song)> {
  parts.flat_map(part => {
    part.change.adds.map(song => (part.category_id, true, song))
      + part.change.drops.map(song => (part.category_id, false, song))
  })
}

test "whatever either device has entered is there once, and nothing else is new" (
  plans: [Plan; 3],
) {
  [saved, here, elsewhere] = plans.map(plan => parts_of(plan)) else panic("there are three")
  merged = entries(Edits.between(saved, here).over(elsewhere).parts)
  for entry in entries(here) + entries(elsewhere) {
    is_in_both = entries(here).has(entry) and entries(elsewhere).has(entry)
    if is_in_both or not entries(saved).has(entry) { expect merged.count(it => it == entry) == 1 }
    if entries(saved).has(entry) and not entries(here).has(entry) { expect not merged.has(entry) }
  }

  expect merged.all(entry => entries(here).has(entry) or entries(elsewhere).has(entry))
}

test "if the two have too many additions between them, the unsent ones stay, and that's said" {
  full = Part { category_id: "power", change: Change { adds: shaped(1, 1, size: 500).songs } }
  merged = Edits.between([part("power")], [part("power", "X")]).over([full])
  expect merged.is_cut and merged.parts[0].change.adds == full.change.adds[1..] + [song("X")]
  expect not Edits {}.over([full]).is_cut
}
