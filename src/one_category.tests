// A song belongs to one category at most.
import calls { Seen }
import tasks
import test_tabs { css }
import time
import server/scenarios { becomes_true, wait }
import ../share/change { Change }
import ../share/rotation { lettered, march, song }
import ../share/slots { Minute }
import ../share/songs { Song, Typings, both_ways }
import ./account { signed_in }
import ./helpers/earlier_release { play_after_earlier }
import ./helpers/page { add_song }
import ./helpers/studio { Studio, add_category, all_day, open_empty_studio }
import ./main { play }
import ./people { invited }
import ./reviews
import ./setup

with scenarios

const neon = Song { title: "Neon Summer", artist: "Wren" }

// Songs that only this category has.
fn fillers(name: Str, count: Int) -> List<Song> {
  List.filled_by(count, n => song("{name} {n + 1}"))
}

// Neither repeats daily alone. Together they'd give it 00:00, 08:00 and 16:00 on every day.
test "two categories can't take turns to play a song at the same hours" {
  play(() => {
    (director, others) = (signed_in("admin"), fillers("Gold", 15))
    _ = add_category(director, "Power", [neon] + fillers("Power", 15), all_day([5]))
    expect add_category(director, "Gold", others[..8] + [neon] + others[8..], all_day([35])) fails e
      and e.message == "“Neon Summer” by Wren is in Power."
  })
}

const power_songs: List<Song> = [neon] + fillers("Power", 6)

// Power has seven songs at :05, and Gold has ten at :35.
fn open_with_gold() -> Studio {
  var studio = open_empty_studio()
  studio.ids["Power"] = add_category(studio.di, "Power", power_songs, all_day([5]))
  studio.ids["Gold"] = add_category(studio.di, "Gold", fillers("Gold", 10), all_day([35]))
  studio
}

// The minutes past the hour at which “Neon Summer” plays on a day in March.
fn neon_minutes(studio: Studio, day: time.Day) -> List<Minute> {
  Set.of(studio.log(day).filter(it => it.song == neon).map(it => it.minute)).keys().sorted()
}

test "a new category can't have another's song, but it can have a cover of it" {
  play(() => {
    studio = open_with_gold()
    (again, cover) = (Song { ..neon, title: "NEON  summer" }, Song { ..neon, artist: "Okoro" })
    expect add_category(studio.di, "New", fillers("New", 4) + [again], all_day([20])) fails e
      and e.message == "“NEON  summer” by Wren is in Power."
    _ = add_category(studio.di, "New", fillers("New", 4) + [cover], all_day([20]))
  })
}

test "a song is taken however its words are typed" (title: Typings, artist: Typings) {
  (titles, artists) = (both_ways(title), both_ways(artist))
  play(() => {
    director = signed_in("admin")
    first = Song { title: titles.0, artist: artists.0 }
    again = Song { title: titles.1, artist: artists.1 }
    _ = add_category(director, "Power", fillers("Power", 4) + [first], all_day([5]))
    expect add_category(director, "Gold", [again], all_day([35])) fails e
      and e.message.ends_with(" is in Power.")
  })
}

test "a proposal waits for its song's drop, and the song then moves at one midnight" {
  play(() => {
    studio = open_with_gold()
    wait(24h)
    today = studio.log(2)
    adding = studio.propose_change("Gold", Change { adds: [neon] })
    dropping = studio.propose_change("Power", Change { adds: [song("New")], drops: [neon] })
    expect studio.approve(adding, [each(none, "Please")], starts: march(3)) fails e
      and e.message == "“Neon Summer” by Wren is in Power."

    studio.approve(dropping, starts: march(3))
    studio.approve(adding, starts: march(3))
    expect studio.log(2) == today
    expect neon_minutes(studio, 2) == [5] and neon_minutes(studio, 3) == [35]
  })
}

test "of two directors who approve the same new song for two categories at once, one succeeds" {
  play(() => {
    studio = open_with_gold()
    slow_fire = song("Slow Fire")
    numbers = [
      studio.propose_change("Power", Change { adds: [slow_fire], drops: [song("Power 1")] }),
      studio.propose_change("Gold", Change { adds: [slow_fire] }),
    ]

    approvals = numbers.map(number => studio.approval(number))
    directors = [copy studio.di, invited("dee", :director).0]
    simulate(only: [], () => {
      replies = tasks.map_index(2, i => directors[i].post_call(approvals[i]))
      (refused, holder) = if replies[0].status() < 300 { (1, "Power") } else { (0, "Gold") }
      expect replies[refused].text_at("message") == "“Slow Fire” by The Band is in {holder}."
      expect (studio.category("Power").version, studio.category("Gold").version)
        == if refused == 1 { (2, 1) } else { (1, 2) }
    })
  })
}

test "a retired category's songs are free on the same day" {
  play(() => {
    studio = open_with_gold()
    wait(24h)
    studio.di.send(Server.setup.retire(studio.ids["Power"], Seen.of(1)))
    _ = add_category(studio.di, "Heavy", power_songs, all_day([20]))
    expect neon_minutes(studio, 2) == [5] and neon_minutes(studio, 3) == [20]
  })
}

// The same categories, on data from a release that let Gold have “Neon Summer” as its tenth song.
fn play_sharing(scene: fn(Studio)) {
  play_after_earlier(
    db => {
      db.set_up("Power", [5], power_songs)
      db.set_up("Gold", [35], fillers("Gold", 9) + [neon])
    },
    () => scene(Studio(signed_in("admin"), invited("sam", :scheduler).0)),
  )
}

test "a song that was already in two categories plays on, and holds up no other change" {
  play_sharing(studio => {
    expect neon_minutes(studio, 2) == [5, 35]
    swap = studio.propose_change("Gold", Change { adds: [song("New")], drops: [song("Gold 1")] })
    studio.approve(swap)
    later = all_day([40])
    studio.di.send(Server.setup.move_slots(studio.ids["Gold"], Seen.of(2), later, none))
    studio.approve(studio.propose([("Power", "+X +Y")]))
    expect neon_minutes(studio, 2) == [5, 40]
  })
}

test "such a song can't be added again, to either of them or to a third" {
  play_sharing(studio => {
    expect add_category(studio.di, "New", fillers("New", 4) + [neon], all_day([20])) fails e
      and e.message == "“Neon Summer” by Wren is in Gold."
    respelled = Change { adds: [Song { ..neon, title: "NEON SUMMER" }], drops: [neon] }
    expect studio.approve(studio.propose_change("Power", respelled)) fails e
      and e.message == "“NEON SUMMER” by Wren is in Gold."

    studio.approve(studio.propose_change("Gold", Change { drops: [neon] }))
    again = studio.propose_change("Gold", Change { adds: [neon] })
    expect studio.approve(again, versions: [2]) fails e
      and e.message == "“Neon Summer” by Wren is in Power."

    // It's in one category now, so its spelling can be corrected.
    studio.approve(studio.propose_change("Power", respelled))
  })
}

// ## Through the page

test "both are told which category has the song, until its drop lets the proposal through"
    with test_tabs {
  play(() => {
    studio = open_with_gold()
    (notice, badges) = (css(".taken-songs strong"), css(".queue .badge"))
    sam = studio.sam.open_tab("/categories/{studio.ids["Gold"]}/change")
    sam.type("Title to add", "neon")
    sam.click("Neon Summer – Wren")
    sam.click("Add")
    expect sam.texts(notice) == ["“Neon Summer” by Wren is in Power."]
    sam.type("Why this change?", "It's a classic now")
    sam.click("Send to the director")

    (di, overview) = (studio.di.open_tab("/changes/1"), studio.di.open_tab("/"))
    for tab in [copy sam, copy di] {
      expect tab.address() == "/changes/1" and tab.is_visible("No repeats with 11 songs")
      expect tab.texts(notice) == ["“Neon Summer” by Wren is in Power."]
    }

    expect di.is_visible("You can approve this once the songs that it adds are free.")
    expect not di.is_visible("Approve") and di.is_visible("Return…")
    expect overview.texts(badges) == ["A song is in Power"]

    studio.approve(studio.propose_change("Power", Change { adds: [song("New")], drops: [neon] }))
    expect becomes_true(
      15s,
      () => di.count(notice) == 0 and overview.texts(badges) == ["No repeats"],
    )
    di.click("Approve")
    expect di.texts(css(".step")) == ["sam proposed it", "di approved it"]
  })
}

test "each song that's taken is listed, but not one that's free, or whose change is closed"
    with test_tabs {
  play(() => {
    studio = open_with_gold()
    retired = add_category(studio.di, "Old", fillers("Old", 5), all_day([10]))
    studio.di.send(Server.setup.retire(retired, Seen.of(1)))
    _ = add_category(studio.di, "New", fillers("New", 5), all_day([20]))
    sam = studio.sam.open_tab("/categories/{studio.ids["Power"]}/change")
    for title in ["gold 2", "Old 1", "Fresh", "New 5"] { add_song(sam, title) }
    expected: List<Text> = ["“gold 2” by The Band is in Gold.", "“New 5” by The Band is in New."]
    expect sam.texts(css(".taken-songs strong")) == expected
    sam.type("Why this change?", "All at once")
    sam.click("Send to the director")
    expect sam.address() == "/changes/1" and sam.texts(css(".taken-songs strong")) == expected

    // Its song goes on to Power after it has been approved for Gold.
    studio.approve(studio.propose([("Gold", "+X")]))
    studio.approve(studio.propose([("Gold", "-X")]), versions: [2])
    studio.approve(studio.propose([("Power", "+X +Y")]))
    sam.visit("/changes")
    expect sam.texts(css("tbody .badge"))
      == ["No repeats", "No repeats", "No repeats", "Needs a fresh projection"]
    expect studio.sam.send(Server.reviews.one(2)).summary.taken.is_empty()
  })
}

test "Songs marks a song that's in two categories, until its drop is approved" with test_tabs {
  play_sharing(studio => {
    (tab, titles) = (studio.sam.open_tab("/songs"), css("tbody td:first-child"))
    expect tab.count(titles) == 17 and tab.count(css("tbody .badge")) == 2
    expect tab.has_text(css(".alert"), "A song that's in two categories")
    tab.type(css("input[type=search]"), "Also in")
    wait(1s)
    expect tab.texts(titles) == ["Neon Summer Also in Power", "Neon Summer Also in Gold"]

    dropping = studio.propose_change("Gold", Change { drops: [neon] })
    tab.visit("/songs")
    expect tab.count(css("tbody .badge")) == 2
    studio.approve(dropping)
    expect becomes_true(15s, () => tab.count(css("tbody .badge, .alert")) == 0)
  })
}

test "it marks another spelling in another category, but not in the same one" with test_tabs {
  play_after_earlier(
    db => {
      db.set_up("Power", [5], lettered("ABCDa"))
      db.set_up("Gold", [35], lettered("bWXYZ"))
    },
    () => {
      tab = signed_in("admin").open_tab("/songs")
      expect tab.texts(css("tbody td:first-child")).filter(it => it.contains("Also"))
        == ["b Also in Power", "B Also in Gold"]
    },
  )
}
