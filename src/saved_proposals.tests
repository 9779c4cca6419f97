// Proposals that were saved while each had one category.
import test_tabs { css }
import server/scenarios { wait }
import ../share/change { Change }
import ../share/rotation { Rotation, march, song }
import ./account { signed_in }
import ./earlier_release { EarlierState, play_after_earlier }
import ./history
import ./meeting { Studio, exchange, lineups }
import ./people
import ./state { Event, ProposalV1, Status, Step, Version }

with scenarios, test_tabs

pub fn id_of(db: EarlierState, name: Str) -> Text {
  db.names.all().keys().first_where(id => db.names.get(id) == name) else panic("no such account")
}

pub fn save(edit db: EarlierState, category_id: Str, change: Change, status: Status, last: Step?) {
  (number, author_id) = (db.proposals.size() + 1, id_of(db, "sam"))
  db.proposals.insert(number, ProposalV1 {
    category_id,
    author_id,
    change,
    reason: "For {category_id}",
    projected_on: 1,
    status,
  })

  sent = Event {
    step: :proposed,
    text: "For {category_id}",
    user_id: author_id,
    at: Moment.epoch(),
  }

  db.events.insert((number, 1), sent)
  if last is some(step) {
    db.events.insert((number, 2), Event { ..sent, step, text: none, user_id: id_of(db, "di") })
  }
}

// Recurrent went to 24 songs with a waiver. A swap in New is waiting, and one in Power was
// returned.
fn save_three(edit db: EarlierState) {
  first = db.versions.get(("Recurrent", 1)) else panic("it was just set up")
  db.versions.insert(("Recurrent", 2), Version {
    ..first,
    rotation: Rotation { ..first.rotation, songs: first.rotation.songs + [song("R24")] },
    cause: :proposal(1),
    waiver: "For a week",
  })

  _ = db.categories.update("Recurrent", it => it.version = 2)
  save(edit db, "Recurrent", Change { adds: [song("R24")] }, :approved, some(:approved))
  save(edit db, "New", Change { adds: [song("X")], drops: [song("N1")] }, :waiting, none)
  save(
    edit db,
    "Power",
    Change { adds: [song("Y")], drops: [song("P1")] },
    :returned,
    some(:returned),
  )
}

fn play_saved(scene: fn(Studio)) { play_saved_studio(db => save_three(edit db), scene) }

// It's March 2, and an earlier release saved the four categories, and then these rows.
pub fn play_saved_studio(save_more: pure fn(edit EarlierState), scene: fn(Studio)) {
  play_after_earlier(
    accounts: [("di", "di"), ("sam", "sam")],
    db => {
      for it in lineups {
        db.set_up(it.name, it.slots.minutes, it.songs())
        _ = db.versions.update((it.name, 1), first => first.rotation.slots = it.slots)
      }

      save_more(edit db)
    },
    () => {
      admin = signed_in("admin")
      for person in admin.send(Server.people.list()) {
        if person.name == "di" { admin.send(Server.people.set_role(person.id, :director)) }
        if person.name == "sam" { admin.send(Server.people.set_role(person.id, :scheduler)) }
      }

      wait(24h)
      ids = Map.of(lineups, it => (Text(it.name), Text(it.name)))
      scene(Studio { di: signed_in("di"), sam: signed_in("sam"), ids })
    },
  )
}

test "they keep their logs, numbers, histories and waivers" {
  play_saved(studio => {
    expect studio.first_plays("R1 R24 P4 N5") == "00:05 07:50 00:00 06:20"
    tab = studio.di.open_tab("/changes")
    expect tab.texts(css("tbody td:nth-child(-n+5)")) == [
      "3", "Add “Y”, drop “P1”", "Power", "sam", "Returned",
      "2", "Add “X”, drop “N1”", "New", "sam", "Waiting",
      "1", "Add “R24”", "Recurrent", "sam", "Approved",
    ]

    tab.visit("/changes/1")
    expect tab.texts(css(".step")) == ["sam proposed it", "di approved it"]
    expect tab.is_visible("The director's waiver: For a week")
    expect tab.is_visible("Daily repeats with 24 songs")
      and studio.review(1).reason == "For Recurrent"
    expect studio.sam.send(Server.history.of_category("Recurrent"))[0].cause == :proposal(1)
  })
}

test "the waiting one is approved as it stands, and the returned one is revised into an exchange" {
  play_saved(studio => {
    studio.approve(2)
    studio.revise(3, exchange)
    studio.approve(3)
    expect studio.first_plays("X N1 C10 P4") == "09:20 never 00:00 00:10"
    expect studio.propose([("New", "+Z")]) == 4
  })
}
