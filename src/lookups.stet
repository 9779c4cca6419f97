// Finds a category or one of its versions. Everyone who has been invited may read those.
part of state

pub fn State.category(self, id: Str) -> Category {
  @categories.get(id) else fail calls.not_found("There's no such category.")
}

pub fn State.version(self, category_id: Str, number: Int) -> Version {
  @versions.get((category_id, number)) else panic("a version is never removed")
}

// It may not be on air yet, or any longer.
pub fn State.latest_rotation(self, id: Str, category: Category) -> Rotation {
  @version(id, category.version).rotation
}

pub fn State.category_to_change(self, id: Str) -> Category {
  category = @category(id)
  if category.ends is not none { fail calls.invalid(retired_text(category.name)) }
  category
}

pub fn State.is_retired(self, part: Part) -> Bool {
  @categories.get(part.category_id)?.ends is not none
}

// The name of the first of these parts' categories that's retired.
pub fn State.first_retired(self, parts: [Part]) -> Name? {
  part = try parts.first_where(it => @is_retired(it))
  @categories.get(part.category_id)?.name
}

// The latest version of each part's category. It fails if any of them has been retired.
pub fn State.versions_to_change(self, parts: [Part]) -> List<Int> {
  claim if succeeds {
    result.size == parts.size and every i, part in parts {
      @categories.row(part.category_id) is some(category)
        and category.ends is none
        and category.version == result[i]
    }
  }

  parts.map(part => @category_to_change(part.category_id).version)
}
