// What a director does to categories directly, with no proposal.
import calls { Edit, Seen }
import time { Date }
import server/backend { Tx, User }
import ../share/colors { Color }
import ../share/handover
import ../share/rotation { Order, Rotation }
import ../share/slots { Slots }
import ../share/songs
import ../share/words { Name, Note }
import ./publishing { Update }
import ./state { Category, State, permit }

pub data Label { name: Name, color: Color }

pub fn label_of(category: Category) -> Label {
  Label { name: category.name, color: category.color }
}

// Returns the new category's id.
export mutation add(
  _user: User,
  edit db: State,
  edit tx: Tx,
  label: Label,
  slots: Slots,
  order: Order,
  waiver: Note?,
) -> Text {
  permit(tx.role, :run_station)
  id = tx.new_id()
  if db.categories.has(id) { panic("an id is never given out twice") }
  check_name_is_free(db, label.name, except_id: id)
  if songs.first_duplicate(order) is some(song) {
    fail calls.invalid("{song.label()} is in the list twice.")
  }

  category = Category { name: label.name, color: label.color, version: 0 }
  rotation = Rotation { slots, songs: order, starts: db.next_start(tx.now) }
  publishing.publish(edit db, tx, [Update { id, category, rotation, waiver }], :set_up)
  id
}

export mutation relabel(
  _user: User,
  edit db: State,
  edit tx: Tx,
  id: Text,
  edited: Edit<Label>,
) -> Label {
  permit(tx.role, :run_station)
  category = db.category_to_change(id)
  label = edited.over(label_of(category))

  // Categories whose names an earlier release told apart keep them, so only another one is tested.
  if words.key(label.name) != words.key(category.name) {
    check_name_is_free(db, label.name, except_id: id)
  }

  db.categories.put(id, Category { ..category, name: label.name, color: label.color })
  label
}

const moved_on = "This category has just changed. Look at it again, and then decide."

export mutation move_slots(
  _user: User,
  edit db: State,
  edit tx: Tx,
  id: Text,
  seen_version: Seen<Int>,
  slots: Slots,
  waiver: Note?,
) {
  permit(tx.role, :run_station)
  category = db.category_to_change(id)
  seen_version.check_unchanged(category.version, moved_on)
  current = db.latest_rotation(id, category)
  if slots == current.slots {
    fail calls.invalid("{category.name} has those slots already.")
  }

  rotation = handover.with_slots(current, slots, db.next_start(tx.now))
  publishing.publish(edit db, tx, [Update { id, category, rotation, waiver }], :new_slots)
}

export mutation retire(
  _user: User,
  edit db: State,
  edit tx: Tx,
  id: Text,
  seen_version: Seen<Int>,
) {
  permit(tx.role, :run_station)
  category = db.category_to_change(id)
  seen_version.check_unchanged(category.version, moved_on)
  ends = db.next_start(tx.now)
  db.categories.put(id, Category { ..category, ends })
  db.last_start = ends
}

// What a director is told before they bring a category back. Its version fixes its first song.
pub data Comeback { version: Int, starts: Date }

export mutation bring_back(
  _user: User,
  edit db: State,
  edit tx: Tx,
  id: Text,
  seen: Seen<Comeback>,
  waiver: Note?,
) {
  // It plays from the day that they were told, and goes on from the version that they saw.
  claim if succeeds and (old db).is_valid() {
    (old db).categories.row(id)?.ends is some(ends)
      and (old db).rotation(id, seen.value.version) is some(last)
      and db.on_air(id, seen.value.starts) == handover.resumed(last, ends, seen.value.starts)
  }

  permit(tx.role, :run_station)
  retired = db.category(id)
  stopped = retired.ends else fail calls.invalid("{retired.name} isn't retired.")
  starts = db.next_start(tx.now)
  seen.check_unchanged(
    Comeback { version: retired.version, starts },
    "The day or the category has just changed. Look at it again, and then decide.",
  )
  check_name_is_free(db, retired.name, except_id: id, field: none)
  category = Category { ..retired, ends: none }
  rotation = handover.resumed(db.latest_rotation(id, retired), stopped, starts)
  publishing.publish(
    edit db,
    tx,
    [Update { id, category, rotation, waiver }],
    :brought_back(stopped),
  )
}

fn check_name_is_free(db: State, name: Str, except_id: Str, field: Str? = "name") {
  for row in db.categories.all() {
    other = row.value()
    if row.key() == except_id or other.ends is not none { continue }
    if words.key(other.name) == words.key(name) {
      fail calls.invalid("There's already a category called {other.name}.", field)
    }
  }
}
