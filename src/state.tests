// These tests break each rule on purpose. The mutations never do, so nothing else would notice if a
// rule were weakened or removed.
import ../share/change { change_of }
import ../share/parts { part }
import ../share/rotation { lettered, march, shaped }
import ../share/slots { all_hours }

// It's March 5, and Power has had five songs in 48 slots since March 1. Sam has one proposal
// waiting, and has withdrawn another.
fn sample_state() -> State {
  var db = State { last_start: march(1) }
  db.categories.insert("power", Category { name: "Power", color: :violet, version: 1 })
  db.versions.insert(("power", 1), version_of(shaped(hours: 24, per_hour: 2, size: 5)))
  db.proposals.insert(1, sams_proposal())
  db.proposals.insert(2, Proposal { ..sams_proposal(), status: :withdrawn })
  db.events.insert((1, 1), event_by("sam"))
  db
}

fn sams_proposal() -> Proposal {
  Proposal {
    author_id: "sam",
    parts: [part("power", "X", drops: "1")],
    reason: "New",
    projected_on: [1],
  }
}

fn event_by(user_id: Str) -> Event {
  Event { step: :revised, text: none, user_id, at: Moment.epoch() }
}

fn version_of(rotation: Rotation, cause: Cause = :set_up, waiver: Note? = none) -> Version {
  Version { rotation, cause, waiver, director_id: "di", at: Moment.epoch() }
}

// Returns the name of the first rule that an edit breaks, or "" if it's allowed.
fn broken_by(
  user_id: Str,
  role: Role,
  before: State = sample_state(),
  make_edit: fn(edit State),
) -> Text {
  var after = copy before, tx = saved_state.fake_tx(user_id, march(5).start_of_day(), role.rank())
  make_edit(edit after)
  saved_state.run_rules(before, after, edit tx)
  if tx.broken_rule is some(rule) { "{rule.text()}" } else { "" }
}

fn broken_by_director(make_edit: fn(edit State)) -> Text { broken_by("di", :director, make_edit) }

// Saves a version without any of the mutations' checks.
fn force(edit db: State, id: Str, number: Int, version: Version) {
  db.categories.put(id, Category { name: "Any", color: :blue, version: number })
  db.versions.put((id, number), version)
  db.last_start = version.rotation.starts
}

// Has one slot an hour, and none of Power's songs.
fn gold(size: Int = 5, minute: Int = 30, starts: Date = march(6)) -> Rotation {
  slots = Slots { hours: all_hours, minutes: [minute] }
  Rotation { slots, songs: lettered("ABCDEFG"[..size]), starts }
}

test "only a director can set someone else's name" {
  expect broken_by("ann", :presenter, db => db.names.put("ann", "Ann")) == ""
  expect broken_by("sam", :scheduler, db => db.names.put("ann", "Ann")) != ""
  expect broken_by_director(db => db.names.put("ann", "Ann")) == ""
}

// Ann is called Ann, and used to be Annie.
fn sample_with_ann() -> State {
  var db = sample_state()
  db.names.put("ann", "Ann")
  db.former_names.put(("annie", "ann"), "Annie")
  db
}

fn broken_by_naming(make_edit: fn(edit State)) -> Text {
  broken_by("di", :director, sample_with_ann(), make_edit)
}

test "nobody takes another's name" {
  rule = "nobody takes another's name"
  expect broken_by_naming(db => db.names.put("di", "Anna")) == ""
  expect broken_by_naming(db => db.names.put("di", each("Ann", " ANN", "annie"))) == rule
  expect broken_by_naming(db => {
    db.names.put("di", "Di")
    db.names.put("dee", "Di")
  }) == rule
}

test "a name that's given up is remembered" {
  rule = "a name that's given up is remembered"
  expect broken_by_naming(db => db.names.put("ann", "Annie")) == rule
  expect broken_by_naming(db => {
    db.names.put("ann", "Annie")
    db.former_names.put(("Ann", "ann"), "Ann")
  }) == ""

  expect broken_by_naming(db => db.former_names.remove(("annie", "ann"))) == rule
  expect broken_by_naming(db => {
    db.former_names.remove(("annie", "ann"))
    db.names.remove("ann")
  }) == ""
}

test "only a director changes the station or a category" {
  rule = "only a director changes the station or a category"
  expect broken_by_director(db => force(edit db, "gold", 1, version_of(gold()))) == ""
  expect broken_by("di", :scheduler, db => force(edit db, "gold", 1, version_of(gold()))) == rule
  expect broken_by("sam", :scheduler, db => db.station.zone = "Europe/Oslo") == rule
  expect broken_by("sam", :scheduler, db => db.last_start = march(9)) == rule
  expect broken_by("sam", :scheduler, db => db.versions.put(("gold", 1), version_of(gold())))
    == rule
  expect broken_by("sam", :scheduler, db => {
    _ = db.categories.update("power", it => it.name = "Mine")
  }) == rule
}

test "daily repeats have a director's waiver" {
  rule = "daily repeats have a director's waiver"
  waived = version_of(gold(size: 6), waiver: "Launch week")
  expect broken_by_director(db => force(edit db, "gold", 1, waived)) == ""
  expect broken_by("al", :director, db => force(edit db, "gold", 1, waived)) == rule
  expect broken_by_director(db => force(edit db, "gold", 1, version_of(gold(size: 6)))) == rule
  unseen = Version { ..waived, waiver: "\u{200b}" }
  expect broken_by_director(db => force(edit db, "gold", 1, unseen)) == rule
}

test "new text is legible, but blank text that was saved earlier holds nothing up" {
  expect broken_by("ann", :presenter, db => db.names.put("ann", "\u{ad}")).contains("looks blank")

  var before = sample_state()
  blank = Change { adds: lettered("\u{200b}"), drops: lettered("1") }
  _ = before.proposals.update(1, it => it.parts[0].change = blank)
  expect broken_by("di", :director, before, db => force_approval(edit db, change: blank)) == ""
}

test "no new name has a direction override, but one that was saved earlier can stay" {
  expect broken_by_director(db => db.names.put("ann", "\u{202e}nnA")).contains("direction")

  var before = sample_state()
  _ = before.categories.update("power", it => it.name = "\u{202e}rewoP")
  expect broken_by("di", :director, before, db => {
    _ = db.categories.update("power", it => it.color = :teal)
  }) == ""
}

test "versions are only added, in turn" {
  rule = "versions are only added, in turn"
  expect broken_by_director(db => force(edit db, "power", each(1, 3), version_of(gold()))) == rule
  expect broken_by_director(db => db.versions.remove(("power", 1))) == rule
  expect broken_by_director(db => db.categories.remove("power")) == rule
  expect broken_by_director(db => { _ = db.categories.update("power", it => it.version = 2) })
    == rule
}

test "a category always points at its newest version" {
  rule = "versions are only added, in turn"
  expect broken_by_director(db => db.versions.put(("power", 2), version_of(gold()))) == rule

  var changed = sample_state()
  force_approval(edit changed)
  expect broken_by("di", :director, changed, db => {
    _ = db.categories.update("power", it => it.version = 1)
  }) == rule
}

test "a change starts after today" {
  rule = "a change starts after today"
  expect broken_by_director(db => db.last_start = each(none, Date.of(2027, 2, 28))) == rule
  day = march(each(4, 5))
  expect broken_by_director(db => force(edit db, "gold", 1, version_of(gold(starts: day)))) == rule
  expect broken_by_director(db => {
    _ = db.categories.update("power", it => it.ends = day)
    db.last_start = day
  }) == rule

  // A later change could overtake this one.
  expect broken_by_director(db => {
    force(edit db, "gold", 1, version_of(gold(starts: march(7))))
    db.last_start = march(6)
  }) == rule
}

test "a new time zone reopens no day" {
  expect broken_by_director(db => {
    db.station.zone = "Pacific/Honolulu"
    db.last_start = march(6)
  }) == ""

  expect broken_by_director(db => {
    db.station.zone = "Pacific/Honolulu"
    db.last_start = march(each(1, 5))
  }) == "a new time zone reopens no day"
}

// Power played for two days, so its second song is due.
fn sample_with_power_retired(take db: State = sample_state()) -> State {
  _ = db.categories.update("power", it => it.ends = march(3))
  db
}

fn power_again(first: Int = 1) -> Rotation {
  Rotation { ..shaped(hours: 24, per_hour: 2, size: 5), starts: march(6), first }
}

fn force_comeback(
  edit db: State,
  rotation: Rotation = power_again(),
  cause: Cause = :brought_back(march(3)),
) {
  force(edit db, "power", 2, version_of(rotation, cause))
  db.categories.put("power", Category { name: "Power", color: :violet, version: 2 })
}

fn broken_while_retired(make_edit: fn(edit State)) -> Text {
  broken_by("di", :director, sample_with_power_retired(), make_edit)
}

test "a retired category stays as it is, or comes back as it was" {
  rule = "a retired category stays as it is, or comes back as it was"
  expect broken_while_retired(db => force_comeback(edit db)) == ""
  expect broken_while_retired(db => { _ = db.categories.update("power", it => it.ends = none) })
    == rule

  // Each of these would change the days that it missed.
  cause = each(Cause.new_slots, Cause.brought_back(march(2)), Cause.brought_back(march(6)))
  expect broken_while_retired(db => force_comeback(edit db, cause: cause)) == rule

  for row in [
    Category { name: "Other", color: :violet, version: 2 },
    Category { name: "Power", color: :blue, version: 2 },
    Category { name: "Power", color: :violet, version: 2, ends: march(6) },
  ] {
    expect broken_while_retired(db => {
      force_comeback(edit db)
      db.categories.put("power", row)
    }) == rule
  }
}

test "only a director brings a category back, with its own songs and slots, and none skipped" {
  expect broken_by("di", :scheduler, sample_with_power_retired(), db => force_comeback(edit db))
    == "only a director changes the station or a category"

  rule = "songs change only as approved"
  expect broken_by_director(db => force_comeback(edit db)) == rule  // It isn't retired.
  for slip in [
    power_again(first: 0),
    power_again(first: 2),
    Rotation { ..power_again(), songs: lettered("1234X") },
    Rotation { ..power_again(), slots: gold().slots },
  ] {
    expect broken_while_retired(db => force_comeback(edit db, slip)) == rule
  }
}

test "a category doesn't come back with a song that another has" {
  before = sample_with_power_retired(sample_with_gold("ABCD5"))
  expect broken_by("di", :director, before, db => force_comeback(edit db))
    == "no song joins a second category"
}

test "no two categories share a slot" {
  expect broken_by_director(db => force(edit db, "gold", 1, version_of(gold(minute: 5))))
    == "no two categories share a slot"
}

test "no category has a song twice" {
  rule = "no category has a song twice"
  doubled = Rotation { ..gold(), songs: lettered(each("ABCDA", "ABCDa")) }
  expect broken_by_director(db => force(edit db, "gold", 1, version_of(doubled))) == rule
}

// The same, with a second category that has these songs.
fn sample_with_gold(letters: Str) -> State {
  var db = sample_state()
  force(edit db, "gold", 1, version_of(Rotation { ..gold(), songs: lettered(letters) }))
  db
}

test "no song joins a second category" {
  rule = "no song joins a second category"
  sharing = version_of(Rotation { ..gold(), songs: lettered("ABCD5") })
  expect broken_by_director(db => force(edit db, "gold", 1, sharing)) == rule

  var before = sample_with_gold(each("ABCDX", "ABCDx"))
  expect broken_by("di", :director, before, db => force_approval(edit db)) == rule
  _ = before.categories.update("gold", it => it.ends = march(6))
  expect broken_by("di", :director, before, db => force_approval(edit db)) == ""
}

test "one change can't give a new song to two categories" {
  expect broken_by_director(db => {
    force_approval(edit db)
    force(edit db, "gold", 1, version_of(Rotation { ..gold(), songs: lettered("ABCDx") }))
  }) == "no song joins a second category"
}

test "a song that an earlier release let into two categories can stay in both" {
  expect broken_by("di", :director, sample_with_gold("ABCD5"), db => force_approval(edit db)) == ""
}

test "rows from an earlier release may have two spellings of a song, but not two exact copies" {
  for (letters, is_allowed) in [("ABCDa", true), ("ABCDA", false)] {
    var db = State {}
    force(edit db, "gold", 1, version_of(Rotation { ..gold(), songs: lettered(letters) }))
    expect has_no_copies(State {}, db) == is_allowed
  }
}

// The same, with another status for Sam's first proposal.
fn sample_with(status: Status) -> State {
  var db = sample_state()
  db.proposals.put(1, Proposal { ..sams_proposal(), status })
  db
}

// Saves a proposal, and a line in its history.
fn broken_by_saving(
  user_id: Str,
  role: Role,
  number: Int,
  proposal: Proposal,
  before: State = sample_state(),
) -> Text {
  broken_by(user_id, role, before, db => {
    db.proposals.put(number, proposal)
    db.events.put((number, 2), event_by(user_id))
  })
}

test "only its author writes or withdraws a proposal" {
  rule = "only its author writes or withdraws a proposal"
  edited = each(
    Proposal { ..sams_proposal(), parts: [part("power", "Y")], revision: 2 },
    Proposal { ..sams_proposal(), reason: "Other", revision: 2 },
    Proposal { ..sams_proposal(), status: :withdrawn },
  )
  expect broken_by_saving("sam", :scheduler, 1, edited) == ""
  expect broken_by_saving("sue", each(:scheduler, :director), 1, edited) == rule
  expect broken_by_saving("sue", :scheduler, 1, Proposal { ..edited, author_id: "sue" }) == rule
  expect broken_by_saving("sam", :scheduler, 1, Proposal {
    ..sams_proposal(),
    reason: "Same revision",
  }) == rule

  expect broken_by_saving("sue", :scheduler, 3, sams_proposal()) == rule
  expect broken_by_saving("sam", :presenter, 3, sams_proposal()) == rule
  expect broken_by("sam", :scheduler, db => db.proposals.remove(1)) == rule
}

test "its author can only send it to wait, as its next revision, and while they're a scheduler" {
  rule = "only its author writes or withdraws a proposal"
  revised = Proposal { ..sams_proposal(), parts: [part("power", "Y")], revision: 2 }
  for slip in [
    Proposal { ..revised, revision: 1 },
    Proposal { ..revised, revision: 0 },
    Proposal { ..revised, status: :approved },
    Proposal { ..sams_proposal(), parts: [part("gold", "X", drops: "1")] },
  ] {
    expect broken_by_saving("sam", :scheduler, 1, slip) == rule
  }

  expect broken_by_saving("sam", :director, 1, revised) == rule
  expect broken_by_saving("sam", :scheduler, 3, sams_proposal()) == ""
  expect broken_by_saving("sam", :scheduler, 3, Proposal { ..sams_proposal(), status: :returned })
    == rule
}

test "an approved or withdrawn proposal is final" {
  rule = "an approved or withdrawn proposal is final"
  expect broken_by_saving("sam", :scheduler, 2, sams_proposal()) == rule
  revised = Proposal { ..sams_proposal(), revision: 2 }
  expect broken_by_saving("sam", :scheduler, 1, revised, sample_with(:returned)) == ""
  expect broken_by_saving("sam", :scheduler, 1, revised, sample_with(:approved)) == rule
}

test "every step is on the record" {
  rule = "every step is on the record"
  expect broken_by("sam", :scheduler, db => db.proposals.put(3, sams_proposal())) == rule
  expect broken_by_director(db => db.events.put((1, 1), event_by("di"))) == rule
  expect broken_by_director(db => db.events.put((1, 2), event_by("sam"))) == rule
  expect broken_by_director(db => db.events.remove((1, 1))) == rule
}

// Approves Sam's proposal without any of the mutation's checks.
fn force_approval(edit db: State, user_id: Str = "di", change: Change = change_of("X", "1")) {
  rotation = change.applied_to(db.version("power", 1).rotation, march(6)) else panic("it applies")
  force(edit db, "power", 2, Version { ..version_of(rotation, :proposal(1)), director_id: user_id })
  _ = db.proposals.update(1, it => it.status = :approved)
  db.events.put((1, 2), event_by(user_id))
}

test "only a director decides, and not on their own change" {
  rule = "only a director decides, and not on their own change"
  decided = each(
    Proposal { ..sams_proposal(), status: :returned },
    Proposal { ..sams_proposal(), projected_on: [2] },
  )
  expect broken_by_saving("di", :director, 1, decided) == ""
  expect broken_by_saving(each("sam", "sue"), :scheduler, 1, decided) == rule
  expect broken_by("sam", :director, db => force_approval(edit db, "sam")) == rule
  expect broken_by_saving("di", :director, 1, sams_proposal(), sample_with(:returned)) == rule
}

test "an approval rests on a fresh projection" {
  rule = "an approval rests on a fresh projection"
  expect broken_by_director(db => force_approval(edit db)) == ""
  expect broken_by_saving("di", :director, 1, Proposal { ..sams_proposal(), status: :approved })
    == rule

  var stale = sample_state()
  _ = stale.proposals.update(1, it => it.projected_on = [0])
  expect broken_by("di", :director, before: stale, db => {
    _ = db.proposals.update(1, it => it.projected_on = [1])
    force_approval(edit db)
  }) == rule
}

test "songs change only as approved" {
  rule = "songs change only as approved"
  expect broken_by_director(db => force_approval(edit db, change: change_of("Y", "1"))) == rule
  unapproved = version_of(gold(size: 7), each(:set_up, :new_slots, :proposal(1), :proposal(2)))
  expect broken_by_director(db => force(edit db, "power", 2, unapproved)) == rule
}

// Sam's proposal exchanges Power's 1 for Gold's A.
fn sample_with_exchange() -> State {
  var db = sample_with_gold("ABCDE")
  parts = [part("power", "A", drops: "1"), part("gold", "1", drops: "A")]
  db.proposals.put(1, Proposal { ..sams_proposal(), parts, projected_on: [1, 1] })
  db
}

fn force_exchange(edit db: State, in_gold: Change = change_of("1", "A"), on: Date = march(6)) {
  rotation = in_gold.applied_to(db.version("gold", 1).rotation, on) else panic("it applies")
  force_approval(edit db, change: change_of("A", "1"))
  force(edit db, "gold", 2, version_of(rotation, :proposal(1)))
}

test "a proposal goes on air in all its categories, on one day, each fresh and as it was written" {
  var before = sample_with_exchange()
  expect broken_by("di", :director, before, db => force_exchange(edit db)) == ""
  expect broken_by(
    "di",
    :director,
    before,
    db => force_approval(edit db, change: change_of("A", "1")),
  ) == "an approval rests on a fresh projection"
  expect broken_by("di", :director, before, db => force_exchange(edit db, on: march(7)))
    == "a change starts after today"
  expect broken_by("di", :director, before, db => force_exchange(edit db, change_of("Z", "A")))
    == "songs change only as approved"

  _ = before.proposals.update(1, it => it.projected_on = [1, 0])
  expect broken_by("di", :director, before, db => force_exchange(edit db))
    == "an approval rests on a fresh projection"
}

fn move_power(edit db: State, first: Int) {
  moved = Rotation { ..gold(), songs: lettered("12345"), first }
  force(edit db, "power", 2, version_of(moved, :new_slots))
}

test "new slots carry on from the song that was due, and approve nothing" {
  // Five days of 48 slots bring five songs back to the first.
  expect broken_by_director(db => move_power(edit db, first: 0)) == ""
  expect broken_by_director(db => move_power(edit db, first: 1)) == "songs change only as approved"
  expect broken_by_director(db => {
    move_power(edit db, first: 0)
    db.proposals.put(1, Proposal { ..sams_proposal(), status: :approved })
    db.events.put((1, 2), event_by("di"))
  }) == "an approval rests on a fresh projection"
}

// What Sam's proposal would make of a category.
fn applied(db: State, id: Str) -> Version {
  rotation = sams_proposal().parts[0].change.applied_to(db.version(id, 1).rotation, march(6))
    else panic("it applies")
  version_of(rotation, :proposal(1))
}

test "a proposal goes on air once, in its own category, and as it's approved" {
  rule = "songs change only as approved"
  before = sample_with(each(:waiting, :approved))
  expect broken_by(
    "di",
    :director,
    before,
    db => force(edit db, "power", 2, applied(before, "power")),
  ) == rule
  expect broken_by_director(db => force(edit db, "gold", 1, version_of(gold(), :proposal(1))))
    == rule

  with_gold = sample_with_gold("12345")
  expect broken_by("di", :director, with_gold, db => {
    force_approval(edit db)
    force(edit db, "gold", 2, applied(with_gold, "gold"))
  }) == rule
}

test "a change that doesn't fit isn't applied, even as it was written" {
  unfit = each(change_of("Xx", "12"), change_of("1", "1"), change_of("XY", "Z"))
  var before = sample_state()
  _ = before.proposals.update(1, it => it.parts[0].change = unfit)
  expect broken_by("di", :director, before, db => force_approval(edit db, change: unfit))
    == "songs change only as approved"
}
