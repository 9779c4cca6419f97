import calls { Seen }
import test_tabs { css }
import server/scenarios { anonymous }
import ../share/rotation { lettered }
import ./account { joined, signed_in }
import ./helpers/earlier_release { play_after_earlier }
import ./helpers/page { marked_hours }
import ./helpers/studio { add_category, all_day }
import ./main { play }
import ./setup

test "a new station has no categories, and a visitor can't ask" with scenarios, test_tabs {
  play(() => {
    expect joined("pat").open_tab("/").is_visible("No categories yet")
    expect anonymous().send(Server.categories.list()) fails e and e.kind is :signed_out
  })
}

test "the chart follows the chosen song through two weeks" with scenarios, test_tabs {
  play(() => {
    tab = joined("pat").open_tab("/categories/{add_category(signed_in("admin"))}")
    expect tab.is_visible("Two weeks from Tue, Mar 2") and tab.count(css(".chart .day")) == 14

    // A has every fifth half-hour from midnight. The next day opens with D, so A is third.
    expect marked_hours(tab, 1, "playing") == [0, 2, 5, 7, 10, 12, 15, 17, 20, 22]
    expect marked_hours(tab, 2, "playing") == [1, 3, 6, 8, 11, 13, 16, 18, 21, 23]
    tab.type("Follow a song", "E – The Band")
    expect marked_hours(tab, 1, "playing") == [2, 4, 7, 9, 12, 14, 17, 19, 22]
    last_cell = css(".chart .day:last-child [data-hour='23']")
    expect tab.attribute(last_cell, "data-tip") == "23:00 A · 23:30 B"
  })
}

test "a category that repeats says why, at which hours, and what sizes wouldn't"
    with scenarios, test_tabs {
  play(() => {
    id = add_category(signed_in("admin"), songs: lettered("ABCDEF"), waiver: "Launch week")
    tab = joined("pat").open_tab("/categories/{id}")
    expect tab.is_visible("Daily repeats with 6 songs")
    expect tab.is_visible("For no repeats, go to 5 songs (1 fewer) or 9 songs (3 more).")
    expect tab.is_visible("The director's waiver: Launch week")
    expect tab.texts(css(".guide .daily")) == ["2", "3", "4", "6", "8"]
    expect tab.texts(css(".guide .near")) == ["7"]
      and tab.texts(css(".guide .clear")) == ["5", "9", "10"]
    expect tab.texts(css(".figures dd")) == ["3 h", "56", "1 day"]

    expect tab.texts(css("tbody tr:nth-child(3) td"))
      == ["3", "C", "The Band", "112", "8 of 24", "01:00, 04:00, 07:00 and 5 more"]
    tab.click("Follow C")
    for day in [1, 14] {
      expect marked_hours(tab, day, "daily") == [1, 4, 7, 10, 13, 16, 19, 22]
    }
  })
}

test "a director loads the sample, and the overview adds it up" with scenarios, test_tabs {
  play(() => {
    expect not joined("pat").open_tab("/").is_visible("Load sample categories")
    tab = signed_in("admin").open_tab("/")
    tab.click("Load sample categories")
    expect tab.texts(css(".cards h3"))
      == ["Power", "Current", "New Music", "Recurrent", "Gold", "After Hours"]
    expect tab.texts(css(".cards .badge"))[3..] == ["No repeats", "Near repeats", "Daily repeats"]
    expect tab.texts(css(".cards small"))[2] == "7 songs in 18 slots a day · round in 7 h"
    expect tab.texts(css(".stats dd")) == ["86", "240", "1 of 6"]
    expect tab.count(css(".cards li:last-child .mark-daily")) == 14
  })
}

test "a song that's in two categories is counted once" with scenarios, test_tabs {
  play_after_earlier(
    db => {
      db.set_up("Power", [0, 30], lettered("ABCDE"))
      db.set_up("Gold", [15], lettered("DEFGH"))
    },
    () => {
      expect signed_in("admin").open_tab("/").texts(css(".stats dd")) == ["8", "72", "0 of 2"]
    },
  )
}

test "the list of songs has each one's place and plays, but none that's retired"
    with scenarios, test_tabs {
  play(() => {
    director = signed_in("admin")
    gold = add_category(director, "Gold", lettered("VWXYZ"), all_day([15]))
    _ = add_category(director)
    director.send(Server.setup.retire(gold, Seen.of(1)))

    // Two weeks have 672 slots, which is 134 turns and two songs more.
    tab = director.open_tab("/songs")
    expect tab.texts(css("tbody td:last-child")) == ["135", "135", "134", "134", "134"]
    expect tab.texts(css("tbody tr:nth-child(3) td")) == ["C", "The Band", "Power", "3", "134"]
  })
}
