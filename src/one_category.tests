// A song belongs to one category at most.
import calls { Seen }
import tasks
import test_tabs { css }
import time
import server/scenarios { becomes_true, wait }
import ../share/change { Change }
import ../share/rotation { lettered, march, song }
import ../share/slots { Minute }
import ../share/songs { Song, Typings, both_ways }
import ./account { signed_in }
import ./decisions { approval }
import ./helpers/earlier_release { play_after_earlier }
import ./helpers/page { add_song }
import ./helpers/studio { add_category, all_day }
import ./log
import ./main { play }
import ./people { invited }
import ./proposals { Desk }
import ./reviews
import ./setup

with scenarios

const neon = Song { title: "Neon Summer", artist: "Wren" }

// Songs that only this category has.
fn fillers(name: Str, count: Int) -> List<Song> {
  List.filled_by(count, n => song("{name} {n + 1}"))
}

// Neither repeats daily alone. Together they'd give it 00:00, 08:00 and 16:00 on every day.
test "two categories can't take turns to play a song at the same hours" {
  play(() => {
    (director, others) = (signed_in("admin"), fillers("Gold", 15))
    _ = add_category(director, "Power", [neon] + fillers("Power", 15), all_day([5]))
    expect add_category(director, "Gold", others[..8] + [neon] + others[8..], all_day([35])) fails e
      and e.message == "“Neon Summer” by Wren is in Power."
  })
}

const power_songs: List<Song> = [neon] + fillers("Power", 6)

// Gives a desk for Power, which has seven songs at :05, and one for Gold, which has ten at :35.
fn open_desks() -> (Desk, Desk) {
  (di, sam) = (invited("di", :director).0, invited("sam", :scheduler).0)
  power = Desk { di, sam, power: add_category(di, "Power", power_songs, all_day([5])) }
  (power, Desk { ..power, power: add_category(di, "Gold", fillers("Gold", 10), all_day([35])) })
}

// The minutes past the hour at which “Neon Summer” plays on a day in March.
fn neon_minutes(desk: Desk, day: time.Day) -> List<Minute> {
  entries = desk.sam.send(Server.log.of_day(march(day))).entries
  Set.of(entries.filter(it => it.song == neon).map(it => it.minute)).keys().sorted()
}

test "a new category can't have another's song, but it can have a cover of it" {
  play(() => {
    (power, _) = open_desks()
    (again, cover) = (Song { ..neon, title: "NEON  summer" }, Song { ..neon, artist: "Okoro" })
    expect add_category(power.di, "New", fillers("New", 4) + [again], all_day([20])) fails e
      and e.message == "“NEON  summer” by Wren is in Power."
    _ = add_category(power.di, "New", fillers("New", 4) + [cover], all_day([20]))
  })
}

test "a song is taken however its words are typed" (title: Typings, artist: Typings) {
  (titles, artists) = (both_ways(title), both_ways(artist))
  play(() => {
    director = signed_in("admin")
    first = Song { title: titles.0, artist: artists.0 }
    again = Song { title: titles.1, artist: artists.1 }
    _ = add_category(director, "Power", fillers("Power", 4) + [first], all_day([5]))
    expect add_category(director, "Gold", [again], all_day([35])) fails e
      and e.message.ends_with(" is in Power.")
  })
}

test "a proposal waits for its song's drop, and the song then moves at one midnight" {
  play(() => {
    (power, gold) = open_desks()
    wait(24h)
    today = power.sam.send(Server.log.of_day(march(2))).entries
    adding = gold.propose_change(Change { adds: [neon] })
    dropping = power.propose_change(Change { adds: [song("New")], drops: [neon] })
    expect gold.di.send(approval(adding, starts: march(3), waiver: each(none, "Please"))) fails e
      and e.message == "“Neon Summer” by Wren is in Power."

    power.di.send(approval(dropping, starts: march(3)))
    gold.di.send(approval(adding, starts: march(3)))
    expect power.sam.send(Server.log.of_day(march(2))).entries == today
    expect neon_minutes(power, 2) == [5] and neon_minutes(power, 3) == [35]
  })
}

test "of two directors who approve the same new song for two categories at once, one succeeds" {
  play(() => {
    (power, gold) = open_desks()
    slow_fire = song("Slow Fire")
    numbers = [
      power.propose_change(Change { adds: [slow_fire], drops: [song("Power 1")] }),
      gold.propose_change(Change { adds: [slow_fire] }),
    ]

    directors = [copy power.di, invited("dee", :director).0]
    simulate(only: [], () => {
      replies = tasks.map_index(2, i => directors[i].post_call(approval(numbers[i])))
      (refused, holder) = if replies[0].status() < 300 { (1, "Power") } else { (0, "Gold") }
      expect replies[refused].text_at("message") == "“Slow Fire” by The Band is in {holder}."
      expect (power.version(), gold.version()) == if refused == 1 { (2, 1) } else { (1, 2) }
    })
  })
}

test "a retired category's songs are free on the same day" {
  play(() => {
    (power, _) = open_desks()
    wait(24h)
    power.di.send(Server.setup.retire(power.power, Seen.of(1)))
    _ = add_category(power.di, "Heavy", power_songs, all_day([20]))
    expect neon_minutes(power, 2) == [5] and neon_minutes(power, 3) == [20]
  })
}

// The same desks, on data from a release that let Gold have “Neon Summer” as its tenth song.
fn play_sharing(scene: fn(Desk, Desk)) {
  play_after_earlier(
    db => {
      db.set_up("Power", [5], power_songs)
      db.set_up("Gold", [35], fillers("Gold", 9) + [neon])
    },
    () => {
      power = Desk { di: signed_in("admin"), sam: invited("sam", :scheduler).0, power: "Power" }
      scene(power, Desk { ..power, power: "Gold" })
    },
  )
}

test "a song that was already in two categories plays on, and holds up no other change" {
  play_sharing((power, gold) => {
    expect neon_minutes(gold, 2) == [5, 35]
    swap = gold.propose_change(Change { adds: [song("New")], drops: [song("Gold 1")] })
    gold.di.send(approval(swap))
    later = all_day([40])
    gold.di.send(Server.setup.move_slots(gold.power, Seen.of(2), later, none))
    power.di.send(approval(power.propose("XY")))
    expect neon_minutes(gold, 2) == [5, 40]
  })
}

test "such a song can't be added again, to either of them or to a third" {
  play_sharing((power, gold) => {
    expect add_category(gold.di, "New", fillers("New", 4) + [neon], all_day([20])) fails e
      and e.message == "“Neon Summer” by Wren is in Gold."
    respelled = Change { adds: [Song { ..neon, title: "NEON SUMMER" }], drops: [neon] }
    expect power.di.send(approval(power.propose_change(respelled))) fails e
      and e.message == "“NEON SUMMER” by Wren is in Gold."

    gold.di.send(approval(gold.propose_change(Change { drops: [neon] })))
    expect gold.di.send(approval(gold.propose_change(Change { adds: [neon] }), version: 2)) fails e
      and e.message == "“Neon Summer” by Wren is in Power."

    // It's in one category now, so its spelling can be corrected.
    power.di.send(approval(power.propose_change(respelled)))
  })
}

// ## Through the page

test "both are told which category has the song, until its drop lets the proposal through"
    with test_tabs {
  play(() => {
    (power, gold) = open_desks()
    (notice, badges) = (css(".taken-songs strong"), css(".queue .badge"))
    sam = gold.sam.open_tab("/categories/{gold.power}/change")
    sam.type("Title to add", "neon")
    sam.click("Neon Summer – Wren")
    sam.click("Add")
    expect sam.texts(notice) == ["“Neon Summer” by Wren is in Power."]
    sam.type("Why this change?", "It's a classic now")
    sam.click("Send to the director")

    (di, overview) = (gold.di.open_tab("/changes/1"), gold.di.open_tab("/"))
    for tab in [copy sam, copy di] {
      expect tab.address() == "/changes/1" and tab.is_visible("No repeats with 11 songs")
      expect tab.texts(notice) == ["“Neon Summer” by Wren is in Power."]
    }

    expect di.is_visible("You can approve this once the songs that it adds are free.")
    expect not di.is_visible("Approve") and di.is_visible("Return…")
    expect overview.texts(badges) == ["A song is in Power"]

    power.di.send(approval(power.propose_change(Change { adds: [song("New")], drops: [neon] })))
    expect becomes_true(
      15s,
      () => di.count(notice) == 0 and overview.texts(badges) == ["No repeats"],
    )
    di.click("Approve")
    expect di.texts(css(".step")) == ["sam proposed it", "di approved it"]
  })
}

test "each song that's taken is listed, but not one that's free, or whose change is closed"
    with test_tabs {
  play(() => {
    (power, gold) = open_desks()
    retired = add_category(power.di, "Old", fillers("Old", 5), all_day([10]))
    power.di.send(Server.setup.retire(retired, Seen.of(1)))
    _ = add_category(power.di, "New", fillers("New", 5), all_day([20]))
    sam = power.sam.open_tab("/categories/{power.power}/change")
    for title in ["gold 2", "Old 1", "Fresh", "New 5"] { add_song(sam, title) }
    expected: List<Text> = ["“gold 2” by The Band is in Gold.", "“New 5” by The Band is in New."]
    expect sam.texts(css(".taken-songs strong")) == expected
    sam.type("Why this change?", "All at once")
    sam.click("Send to the director")
    expect sam.address() == "/changes/1" and sam.texts(css(".taken-songs strong")) == expected

    // Its song goes on to Power after it has been approved for Gold.
    gold.di.send(approval(gold.propose("X")))
    gold.di.send(approval(gold.propose(drops: "X"), version: 2))
    power.di.send(approval(power.propose("XY")))
    sam.visit("/changes")
    expect sam.texts(css("tbody .badge"))
      == ["No repeats", "No repeats", "No repeats", "Needs a fresh projection"]
    expect power.sam.send(Server.reviews.one(2)).summary.taken.is_empty()
  })
}

test "Songs marks a song that's in two categories, until its drop is approved" with test_tabs {
  play_sharing((power, gold) => {
    (tab, titles) = (power.sam.open_tab("/songs"), css("tbody td:first-child"))
    expect tab.count(titles) == 17 and tab.count(css("tbody .badge")) == 2
    expect tab.has_text(css(".alert"), "A song that's in two categories")
    tab.type(css("input[type=search]"), "Also in")
    wait(1s)
    expect tab.texts(titles) == ["Neon Summer Also in Power", "Neon Summer Also in Gold"]

    dropping = gold.propose_change(Change { drops: [neon] })
    tab.visit("/songs")
    expect tab.count(css("tbody .badge")) == 2
    gold.di.send(approval(dropping))
    expect becomes_true(15s, () => tab.count(css("tbody .badge, .alert")) == 0)
  })
}

test "it marks another spelling in another category, but not in the same one" with test_tabs {
  play_after_earlier(
    db => {
      db.set_up("Power", [5], lettered("ABCDa"))
      db.set_up("Gold", [35], lettered("bWXYZ"))
    },
    () => {
      tab = signed_in("admin").open_tab("/songs")
      expect tab.texts(css("tbody td:first-child")).filter(it => it.contains("Also"))
        == ["b Also in Power", "B Also in Gold"]
    },
  )
}
