// Tries each part of a proposal that's being put together, and says what stands in its way.
import time { Date }
import ../../share/parts {
  Effect, Part, additions_and_drops, double_addition, max_additions_and_drops, max_parts,
  retired_text,
}
import ../../src/categories { Category }

// What a part would do to its category. It has no effect while it's empty.
pub data Trial { key id: Text, category: Category, effect: Effect? }

pub fn trial_of(part: Part, listed: [Category], starts: Date) -> Trial {
  id = part.category_id
  category = listed.first_where(it => it.id == id) else panic("a category is never removed")
  if part.change.is_empty() { return Trial { id, category, effect: none } }
  effect: Effect = if category.ends is none {
    part.effect_on(category.label.name, category.rotation, starts)
  } else {
    :unfit(retired_text(category.label.name))
  }

  Trial { id, category, effect }
}

pub fn versions_changed_by(trials: [Trial]) -> List<Int> {
  trials.filter(it => it.effect is not none).map(it => it.category.version)
}

// Says why a proposal with these parts can't be sent, if it can't.
pub fn problems_of(begun: [Part], trials: [Trial]) -> List<Text> {
  var problems =
    trials.filter_map(it => if it.effect is :unfit(problem) { copy problem } else { none })
  if problems.is_empty() and double_addition(begun) is some(problem) { problems.push(problem) }

  // The song comes last, since the words after it might be drawn backwards.
  for song in begun.flat_map(part => part.change.adds.filter(it => it.has_override())) {
    problems.push(
      "This song has a hidden character that sets the direction of its letters, so undo it and type it again: {song.label()}"
    )
  }

  if begun.size > max_parts {
    problems.push("A proposal can change up to {max_parts} categories.")
  }

  if additions_and_drops(begun) > max_additions_and_drops {
    problems.push(
      "A proposal can have up to {max_additions_and_drops.with_commas()} additions and drops. A move counts as two."
    )
  }

  problems
}
