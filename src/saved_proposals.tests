// Proposals that were saved while each had one category.
import test_tabs { css }
import server/scenarios
import ../share/change { Change }
import ../share/rotation { Rotation, song }
import ./helpers/earlier_release { EarlierState, play_saved_studio }
import ./helpers/studio { Studio, exchange }
import ./history
import ./state { Version }

with scenarios, test_tabs

// Recurrent went to 24 songs with a waiver. A swap in New is waiting, and one in Power was
// returned.
fn save_three(edit db: EarlierState) {
  first = db.versions.get(("Recurrent", 1)) else panic("it was just set up")
  db.versions.insert(("Recurrent", 2), Version {
    ..first,
    rotation: Rotation { ..first.rotation, songs: first.rotation.songs + [song("R24")] },
    cause: :proposal(1),
    waiver: "For a week",
  })

  _ = db.categories.update("Recurrent", it => it.version = 2)
  db.save_proposal("Recurrent", Change { adds: [song("R24")] }, :approved, some(:approved))
  db.save_proposal("New", Change { adds: [song("X")], drops: [song("N1")] }, :waiting, none)
  db.save_proposal(
    "Power",
    Change { adds: [song("Y")], drops: [song("P1")] },
    :returned,
    some(:returned),
  )
}

fn play_saved(scene: fn(Studio)) { play_saved_studio(db => save_three(edit db), scene) }

test "they keep their logs, numbers, histories and waivers" {
  play_saved(studio => {
    expect studio.first_plays("R1 R24 P4 N5") == "00:05 07:50 00:00 06:20"
    tab = studio.di.open_tab("/changes")
    expect tab.texts(css("tbody td:nth-child(-n+5)")) == [
      "3", "Add “Y”, drop “P1”", "Power", "sam", "Returned",
      "2", "Add “X”, drop “N1”", "New", "sam", "Waiting",
      "1", "Add “R24”", "Recurrent", "sam", "Approved",
    ]

    tab.visit("/changes/1")
    expect tab.texts(css(".step")) == ["sam proposed it", "di approved it"]
    expect tab.is_visible("The director's waiver: For a week")
    expect tab.is_visible("Daily repeats with 24 songs")
      and studio.review(1).reason == "For Recurrent"
    expect studio.sam.send(Server.history.of_category("Recurrent"))[0].cause == :proposal(1)
  })
}

test "the waiting one is approved as it stands, and the returned one is revised into an exchange" {
  play_saved(studio => {
    studio.approve(2)
    studio.revise(3, exchange)
    studio.approve(3)
    expect studio.first_plays("X N1 C10 P4") == "09:20 never 00:00 00:10"
    expect studio.propose([("New", "+Z")]) == 4
  })
}
