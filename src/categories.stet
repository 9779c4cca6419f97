// What everyone at the station can read about its categories.
import time { Date }
import server/backend { User }
import ../share/rotation { Rotation }
import ../share/words { Note }
import ./setup { Label, label_of }
import ./state { State }

// A category as its latest version has it, which may not be on air until tomorrow.
pub data Category {
  key id: Text,
  label: Label,
  version: Int,
  rotation: Rotation,
  waiver: Note?,
  ends: Date?,
}

pub fn describe(db: State, id: Str, saved: state.Category) -> Category {
  latest = db.version(id, saved.version)
  Category {
    id,
    label: label_of(saved),
    version: saved.version,
    rotation: latest.rotation,
    waiver: latest.waiver,
    ends: saved.ends,
  }
}

export query list(_user: User, db: State) -> List<Category> {
  db.categories.all().map(row => describe(db, row.key(), row.value()))
}

export query one(_user: User, db: State, id: Text) -> Category { describe(db, id, db.category(id)) }
