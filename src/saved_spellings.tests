// Songs and names that were saved while spaces, Turkish capitals and some invisible characters
// still told them apart.
import calls { Edit }
import test_tabs { css }
import unicode
import server/scenarios { kill, start }
import ../share/change { Change }
import ../share/rotation { Order, Rotation, lettered, march, song }
import ../share/songs { Song, Typings, both_ways, thunderstruck }
import ../share/words
import ./account { UserName, signed_in }
import ./helpers/earlier_release { EarlierState, play_after_earlier, play_saved_studio }
import ./helpers/names { in_use, invite_as, name_of, rename }
import ./helpers/studio { Studio }
import ./people { invited }
import ./setup { Label }
import ./state { Version }

with scenarios

fn put_first(edit db: EarlierState, name: Str, first: Song) {
  _ = db.versions.update((name, 1), it => it.rotation.songs[0] = first)
}

// Power and Current both begin with “Thunderstruck”. A change that corrected P4 and then P3 swaps
// them from March 3.
fn save_songs(edit db: EarlierState) {
  put_first(edit db, "Power", thunderstruck)
  put_first(edit db, "Current", Song { ..thunderstruck, artist: "AC / DC" })
  first = db.versions.get(("Power", 1)) else panic("it was just set up")
  swapped: Order = [thunderstruck] + ["P2", "p4", "p3", "P5"].map(title => song(title))
  db.versions.insert(("Power", 2), Version {
    ..first,
    rotation: Rotation { ..first.rotation, songs: swapped, starts: march(3), first: 3 },
    cause: :proposal(1),
  })

  _ = db.categories.update("Power", it => it.version = 2)
  db.last_start = march(3)
  correction = Change { adds: [song("p4"), song("p3")], drops: [song("P4"), song("P3")] }
  db.save_proposal("Power", correction, :approved, some(:approved))
}

test "they play as they did, are marked, and hold up no other change" with test_tabs {
  play_saved_studio(
    db => save_songs(edit db),
    studio => {
      today = studio.log(2)
      expect today
          .filter(it => it.hour == 0 and it.song.title == "Thunderstruck")
          .map(it => it.minute)
        == [0, 10]
      expect studio.opening(5) == "p3 P5 Thunderstruck P2 p4"
      tab = studio.sam.open_tab("/changes/1")
      expect tab.texts(css("tbody .row-link")) == ["Thunderstruck", "P2", "p4", "p3", "P5"]
      tab.visit("/songs")
      tab.type(css("input[type=search]"), "Also in")
      scenarios.wait(1s)
      expect tab.texts(css("tbody td:first-child"))
        == ["Thunderstruck Also in Power", "Thunderstruck Also in Current"]

      studio.approve(studio.propose([("Power", "+X -P2")]))
      expect studio.log(2) == today and studio.opening(5) == "p3 P5 Thunderstruck X p4"
    },
  )
}

test "a category that has three spellings of a song can still be changed" {
  spellings = ["AC/DC", "AC / DC", "AC/ DC"].map(artist => Song { ..thunderstruck, artist })
  play_after_earlier(
    db => db.set_up("Power", [5], spellings + lettered("ABCD")),
    () => {
      studio = Studio(signed_in("admin"), invited("sam", :scheduler).0)
      studio.approve(studio.propose_change("Power", Change { drops: spellings[1..] }))
      expect studio.category("Power").rotation.songs == [thunderstruck] + lettered("ABCD")
    },
  )
}

test "a saved song that has a direction override can be dropped or corrected, but not moved as it is"
    with test_tabs {
  play_saved_studio(
    db => put_first(edit db, "Power", song("\u{202d}P1")),
    studio => {
      tab = studio.sam.open_tab("/categories/Power/change")
      tab.click("Move \u{202d}P1")
      tab.click("To Current")
      expect tab.has_text(css(".alert"), "This song has a hidden character")
      expect tab.is_disabled("Send to the director")

      added = each("X", "P1")
      studio.approve(studio.propose([("Power", "+{added} -\u{202d}P1")]))
      expect studio.opening(5) == "P4 P5 {added} P2 P3"
    },
  )
}

// What that release saved a former name under.
fn earlier_key(text: Str) -> Text {
  seen = text.chars.list().filter(char => not unicode.is_default_ignorable(char))
  unicode.words(unicode.name_key(seen.map(char => "{char}").join(""))).join(" ")
}

test "a former name is still known by what it was saved under" (name: Typings, other: Text) {
  for text in [both_ways(name).0, other] { expect words.key(earlier_key(text)) == words.key(text) }
}

fn save_former_names(edit db: EarlierState) {
  id = db.id_of("Mary")
  for name in ["Mary Lou", "MARYL OU", "Işık", "Dee\u{2800}"] {
    db.former_names.insert((earlier_key(name), id), name)
  }
}

test "people keep their names, and one that was given up stays its owner's" {
  play_after_earlier(
    accounts: [("jo", "Jo Anne"), ("joanne", "Joanne"), ("mary", "Mary")],
    db => save_former_names(edit db),
    () => {
      (jo, joanne, mary) = (signed_in("jo"), signed_in("joanne"), signed_in("mary"))
      for person in [copy jo, copy joanne] { rename(person, name_of(person)) }
      expect (name_of(jo), name_of(joanne)) == ("Jo Anne", "Joanne")
      taken: [UserName] = ["Mary Lou", "MaryLou", "IŞIK", "Dee"]
      for name in taken {
        expect rename(jo, name) fails e and e.message == in_use
        expect invite_as(name) fails e and e.message == in_use
      }

      rename(mary, "mary lou")
      rename(mary, "Lou")
      kill()
      start([])
      for name in taken + ["Mary"] { expect rename(jo, name) fails e and e.message == in_use }
    },
  )
}

test "categories whose names now match keep them, until they give them up" {
  play_after_earlier(
    db => {
      db.set_up("Gold", [5], lettered("ABCDE"))
      db.set_up("Go ld", [35], lettered("VWXYZ"))
    },
    () => {
      admin = signed_in("admin")
      (blue, teal) = (Label { name: "Go ld", color: :blue }, Label { name: "Go ld", color: :teal })
      expect admin.send(Server.setup.relabel("Go ld", Edit.of(blue, teal))) == teal
      renamed =
        admin.send(Server.setup.relabel("Go ld", Edit.of(teal, Label { ..teal, name: "Old" })))
      expect admin.send(Server.setup.relabel("Go ld", Edit.of(renamed, teal))) fails e
        and e.message == "There's already a category called Gold."
    },
  )
}
