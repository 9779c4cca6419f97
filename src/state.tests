// These tests break each rule on purpose. The mutations never do, so nothing else would notice if a
// rule were weakened or removed.
import ../share/change { change_of }
import ../share/rotation { lettered, march, shaped }

// It's March 5, and Power has had five songs in 48 slots since March 1. Sam has one proposal
// waiting, and has withdrawn another.
fn sample_state() -> State {
  var db = State { last_start: march(1) }
  db.categories.insert("power", Category { name: "Power", color: :violet, version: 1 })
  db.versions.insert(("power", 1), version_of(shaped(hours: 24, per_hour: 2, size: 5)))
  db.proposals.insert(1, sams_proposal())
  db.proposals.insert(2, Proposal { ..sams_proposal(), status: :withdrawn })
  db.events.insert((1, 1), event_by("sam"))
  db
}

fn sams_proposal() -> Proposal {
  Proposal {
    category_id: "power",
    author_id: "sam",
    change: change_of("X", "1"),
    reason: "New",
    projected_on: 1,
  }
}

fn event_by(user_id: Str) -> Event {
  Event { step: :revised, text: none, user_id, at: Moment.epoch() }
}

fn version_of(rotation: Rotation, cause: Cause = :set_up, waiver: Note? = none) -> Version {
  Version { rotation, cause, waiver, director_id: "di", at: Moment.epoch() }
}

// Returns the name of the first rule that an edit breaks, or "" if it's allowed.
fn broken_by(
  user_id: Str,
  role: Role,
  before: State = sample_state(),
  make_edit: fn(edit State),
) -> Text {
  var after = copy before, tx = saved_state.fake_tx(user_id, march(5).start_of_day(), role.rank())
  make_edit(edit after)
  saved_state.run_rules(before, after, edit tx)
  if tx.broken_rule is some(rule) { "{rule.text()}" } else { "" }
}

fn broken_by_director(make_edit: fn(edit State)) -> Text { broken_by("di", :director, make_edit) }

// Saves a version without any of the mutations' checks.
fn force(edit db: State, id: Str, number: Int, version: Version) {
  db.categories.put(id, Category { name: "Any", color: :blue, version: number })
  db.versions.put((id, number), version)
  db.last_start = version.rotation.starts
}

// Has one slot an hour.
fn gold(size: Int = 5, minute: Int = 30, starts: Date = march(6)) -> Rotation {
  hourly = shaped(hours: 24, per_hour: 1, size)
  Rotation { ..hourly, slots: Slots { ..hourly.slots, minutes: [minute] }, starts }
}

test "only a director can set someone else's name" {
  expect broken_by("ann", :presenter, db => db.names.put("ann", "Ann")) == ""
  expect broken_by("sam", :scheduler, db => db.names.put("ann", "Ann")) != ""
  expect broken_by_director(db => db.names.put("ann", "Ann")) == ""
}

test "only a director changes the station or a category" {
  rule = "only a director changes the station or a category"
  expect broken_by_director(db => force(edit db, "gold", 1, version_of(gold()))) == ""
  expect broken_by("di", :scheduler, db => force(edit db, "gold", 1, version_of(gold()))) == rule
  expect broken_by("sam", :scheduler, db => db.station.zone = "Europe/Oslo") == rule
}

test "daily repeats have a director's waiver" {
  rule = "daily repeats have a director's waiver"
  waived = version_of(gold(size: 6), waiver: "Launch week")
  expect broken_by_director(db => force(edit db, "gold", 1, waived)) == ""
  expect broken_by("al", :director, db => force(edit db, "gold", 1, waived)) == rule
  expect broken_by_director(db => force(edit db, "gold", 1, version_of(gold(size: 6)))) == rule
}

test "versions are only added, in turn" {
  rule = "versions are only added, in turn"
  expect broken_by_director(db => force(edit db, "power", each(1, 3), version_of(gold()))) == rule
  expect broken_by_director(db => db.versions.remove(("power", 1))) == rule
  expect broken_by_director(db => db.categories.remove("power")) == rule
  expect broken_by_director(db => { _ = db.categories.update("power", it => it.version = 2) })
    == rule
}

test "a change starts after today" {
  rule = "a change starts after today"
  expect broken_by_director(db => db.last_start = each(none, Date.of(2027, 2, 28))) == rule
  day = march(each(4, 5))
  expect broken_by_director(db => force(edit db, "gold", 1, version_of(gold(starts: day)))) == rule
  expect broken_by_director(db => {
    _ = db.categories.update("power", it => it.ends = day)
    db.last_start = day
  }) == rule
}

test "a new time zone reopens no day" {
  expect broken_by_director(db => {
    db.station.zone = "Pacific/Honolulu"
    db.last_start = march(6)
  }) == ""

  expect broken_by_director(db => {
    db.station.zone = "Pacific/Honolulu"
    db.last_start = march(each(1, 5))
  }) == "a new time zone reopens no day"
}

test "a retired category stays as it is" {
  var retired = sample_state()
  _ = retired.categories.update("power", it => it.ends = march(3))
  expect broken_by("di", :director, retired, db => {
    _ = db.categories.update("power", it => it.ends = none)
  }) == "a change starts after today"
}

test "no two categories share a slot" {
  expect broken_by_director(db => force(edit db, "gold", 1, version_of(gold(minute: 5))))
    == "no two categories share a slot"
}

test "no category has a song twice" {
  rule = "no category has a song twice"
  doubled = Rotation { ..gold(), songs: lettered(each("ABCDA", "ABCDa")) }
  expect broken_by_director(db => force(edit db, "gold", 1, version_of(doubled))) == rule
}

// Saves a proposal, and a line in its history.
fn broken_by_saving(user_id: Str, role: Role, number: Int, proposal: Proposal) -> Text {
  broken_by(user_id, role, db => {
    db.proposals.put(number, proposal)
    db.events.put((number, 2), event_by(user_id))
  })
}

test "only its author writes or withdraws a proposal" {
  rule = "only its author writes or withdraws a proposal"
  edited = each(
    Proposal { ..sams_proposal(), change: change_of("Y"), revision: 2 },
    Proposal { ..sams_proposal(), reason: "Other", revision: 2 },
    Proposal { ..sams_proposal(), status: :withdrawn },
  )
  expect broken_by_saving("sam", :scheduler, 1, edited) == ""
  expect broken_by_saving("sue", each(:scheduler, :director), 1, edited) == rule
  expect broken_by_saving("sue", :scheduler, 1, Proposal { ..edited, author_id: "sue" }) == rule
  expect broken_by_saving("sam", :scheduler, 1, Proposal {
    ..sams_proposal(),
    reason: "Same revision",
  }) == rule

  expect broken_by_saving("sue", :scheduler, 3, sams_proposal()) == rule
  expect broken_by_saving("sam", :presenter, 3, sams_proposal()) == rule
  expect broken_by("sam", :scheduler, db => db.proposals.remove(1)) == rule
}

test "an approved or withdrawn proposal is final" {
  expect broken_by_saving("sam", :scheduler, 2, sams_proposal())
    == "an approved or withdrawn proposal is final"
}

test "every step is on the record" {
  rule = "every step is on the record"
  expect broken_by("sam", :scheduler, db => db.proposals.put(3, sams_proposal())) == rule
  expect broken_by_director(db => db.events.put((1, 1), event_by("di"))) == rule
  expect broken_by_director(db => db.events.put((1, 2), event_by("sam"))) == rule
  expect broken_by_director(db => db.events.remove((1, 1))) == rule
}

// Approves Sam's proposal without any of the mutation's checks.
fn force_approval(edit db: State, user_id: Str = "di", change: Change = change_of("X", "1")) {
  rotation = change.applied_to(db.version("power", 1).rotation, march(6)) else panic("it applies")
  force(edit db, "power", 2, Version { ..version_of(rotation, :proposal(1)), director_id: user_id })
  _ = db.proposals.update(1, it => it.status = :approved)
  db.events.put((1, 2), event_by(user_id))
}

test "only a director decides, and not on their own change" {
  rule = "only a director decides, and not on their own change"
  decided = each(
    Proposal { ..sams_proposal(), status: :returned },
    Proposal { ..sams_proposal(), projected_on: 2 },
  )
  expect broken_by_saving("di", :director, 1, decided) == ""
  expect broken_by_saving(each("sam", "sue"), :scheduler, 1, decided) == rule
  expect broken_by("sam", :director, db => force_approval(edit db, "sam")) == rule
}

test "an approval rests on a fresh projection" {
  rule = "an approval rests on a fresh projection"
  expect broken_by_director(db => force_approval(edit db)) == ""
  expect broken_by_saving("di", :director, 1, Proposal { ..sams_proposal(), status: :approved })
    == rule

  var stale = sample_state()
  _ = stale.proposals.update(1, it => it.projected_on = 0)
  expect broken_by("di", :director, before: stale, db => {
    _ = db.proposals.update(1, it => it.projected_on = 1)
    force_approval(edit db)
  }) == rule
}

test "songs change only as approved" {
  rule = "songs change only as approved"
  expect broken_by_director(db => force_approval(edit db, change: change_of("Y", "1"))) == rule
  unapproved = version_of(gold(size: 7), each(:set_up, :new_slots, :proposal(1), :proposal(2)))
  expect broken_by_director(db => force(edit db, "power", 2, unapproved)) == rule
}

test "a change that doesn't fit isn't applied, even as it was written" {
  unfit = each(change_of("Xx", "12"), change_of("1", "1"), change_of("XY", "Z"))
  var before = sample_state()
  _ = before.proposals.update(1, it => it.change = unfit)
  expect broken_by("di", :director, before, db => force_approval(edit db, change: unfit))
    == "songs change only as approved"
}
