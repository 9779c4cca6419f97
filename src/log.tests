import calls { Seen }
import tasks
import test_tabs { css }
import server/scenarios { TestClient, anonymous, kill, start, wait }
import ../share/rotation { lettered, march }
import ../share/slots { Slots }
import ./account { joined, signed_in }
import ./helpers/studio { add_category, all_day, move_to, open_small_studio, open_studio }
import ./main { play }
import ./setup
import ./station

with scenarios

fn titles(client: TestClient, day: time.Day) -> Text {
  client.send(Server.log.of_day(march(day))).entries.map(entry => entry.song.title).join("")
}

test "an approved change leaves today alone, and carries on from the song that was due" {
  play(() => {
    studio = open_small_studio()
    expect titles(studio.sam, 1) == ""
    wait(24h)
    tuesday = titles(studio.sam, 2)
    expect tuesday == "ABCDE".repeat(9) + "ABC"

    // Both are approved on Tuesday, so Wednesday has both.
    studio.approve(studio.propose([("Power", "+X +Y")]), starts: march(3))
    studio.approve(studio.propose([("Power", "+Z -E")]), versions: [2], starts: march(3))
    kill()
    start([])
    expect titles(studio.sam, 2) == tuesday
    expect titles(studio.sam, 3) == "DZXYABC".repeat(6) + "DZXYAB"
    expect titles(studio.sam, 4).starts_with("CDZ")
  })
}

test "a day that has begun stays as it is, even if a new time zone goes back to the day before" {
  play(() => {
    studio = open_small_studio()
    wait(24h)
    tuesday = titles(studio.sam, 2)
    move_to(studio.di, "Pacific/Honolulu")
    about = studio.di.send(Server.station.about())
    expect about.today == march(1)

    studio.approve(studio.propose([("Power", "+S +T")]), starts: about.next_start)
    _ = add_category(studio.di, "Gold", lettered("VWXYZ"), all_day([15]))
    studio.di.send(Server.setup.retire(studio.ids["Power"], Seen.of(2)))
    expect titles(studio.sam, 2) == tuesday
    expect titles(studio.sam, 3) == "VWXYZ".repeat(4) + "VWXY"
  })
}

test "slots pass from one category to another with one song in each" {
  play(() => {
    studio = open_small_studio()
    wait(24h)
    studio.di.send(
      Server.setup.move_slots(
        studio.ids["Power"],
        Seen.of(1),
        Slots { hours: [0], minutes: [45] },
        none,
      )
    )
    gold = add_category(studio.di, "Gold", lettered("VWXYZ"))
    wait(24h)
    studio.di.send(Server.setup.retire(gold, Seen.of(1)))
    expect titles(studio.sam, 2).size == 48
    expect titles(studio.sam, 3).size == 49 and titles(studio.sam, 3).starts_with("VWDXY")
    expect titles(studio.sam, 4) == "E"
  })
}

test "of two directors who take the same free slot at once, only one gets it" {
  play(() => {
    (studio, other) = (open_small_studio(), signed_in("admin"))
    slot = Slots { hours: [6], minutes: [15] }
    moving = Server.setup.move_slots(studio.ids["Power"], Seen.of(1), slot, none)
    adding = Server.setup.add(Label { name: "Gold", color: :blue }, slot, lettered("XYZ"), none)
    simulate(only: [], () => {
      replies = tasks.map_index(2, i => if i == 0 {
        studio.di.post_call(moving)
      } else {
        other.post_call(adding)
      })

      (has_moved, is_added) = (replies[0].status() < 300, replies[1].status() < 300)
      entries = studio.sam.send(Server.log.of_day(march(2))).entries.filter(it => it.minute == 15)
      expect has_moved != is_added
      expect entries.map(it => it.song.title) == [if has_moved { "A" } else { "X" }]
    })
  })
}

test "a day's log downloads as a spreadsheet, but not for a visitor" {
  play(() => {
    _ = open_small_studio()
    lines = joined("pat").get("/log/2027-03-03/plays.csv").body.lines()
    expect lines.size == 49 and lines[2] == "2027-03-03,00:30,The Band,E,Power"
    expect anonymous().get("/log/2027-03-03/plays.csv").status() == 401
  })
}

test "the log opens at this hour, and shows any other hour or day" with test_tabs {
  play(() => {
    studio = open_small_studio()
    _ = add_category(studio.di, "Gold", lettered("VWXYZ"), all_day([15]))
    tab = joined("pat").open_tab("/log")
    expect tab.has_text(css("main"), "Nothing plays on this day.")
    tab.click("Next day")
    expect tab.is_visible("72 plays, unless a change is approved before then")
    expect tab.texts(css(".hour-clock li > :first-child")) == ["09:00", "09:15", "09:30"]
    expect tab.texts(css(".hour-clock strong")) == ["D", "Z", "E"]
    wedges = css(".hour-clock path:not([fill='var(--muted)'])")
    expect tab.count(wedges) == 3
    expect tab.attribute(css("path[transform='rotate(90)']"), "fill") == "#7c5ce6"

    tab.click("Show 23:00")
    expect tab.texts(css(".hour-clock strong")) == ["B", "Y", "C"]
    tab.click("Next day")
    expect tab.texts(css("tbody tr:nth-child(2) td")) == ["00:15", "Z", "The Band", "Gold"]
    expect tab.attribute("Download", "href") == "/log/2027-03-03/plays.csv"
  })
}

test "the log says whether a day's plays can still change" with test_tabs {
  play(() => {
    studio = open_studio()
    wait(24h)
    tab = studio.sam.open_tab("/log?day={march(1)}")
    expect tab.has_text(css("main"), "Nothing plays on this day.")
    for standing in [
      "186 plays, as scheduled",
      "186 plays today, which are final",
      "186 plays, unless a change is approved before then",
    ] {
      tab.click("Next day")
      expect tab.texts(css("hgroup p")) == [standing]
    }
  })
}
