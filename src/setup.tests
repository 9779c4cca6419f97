import test_tabs { css }
import server/scenarios
import ../share/rotation { lettered, march }
import ../share/songs { Typings, both_ways }
import ./account { signed_in }
import ./categories
import ./decisions
import ./helpers/studio { add_category, all_day, move_to, open_small_studio }
import ./main { play }
import ./people { invited }
import ./station

with scenarios

test "a new category starts tomorrow, and only a director can set one up" {
  play(() => {
    (director, (sam, _)) = (signed_in("admin"), invited("sam", :scheduler))
    expect add_category(sam) fails e and e.kind is :forbidden
    _ = add_category(director)
    [power] = sam.send(Server.categories.list()) else panic("there should be one")
    expect power.rotation.starts == march(2) and power.rotation.songs == lettered("ABCDE")
  })
}

test "a category that repeats daily needs a waiver, and no other keeps one" {
  play(() => {
    director = signed_in("admin")
    expect add_category(director, songs: lettered("ABCDEF")) fails e
      and e.message.contains("written waiver")
    _ = add_category(director, songs: lettered("ABCDEF"), waiver: "Launch week")
    _ = add_category(director, "Gold", lettered("VWXYZ"), all_day([5, 35]), waiver: "Just in case")
    listed = director.send(Server.categories.list())
    expect listed[0].waiver == "Launch week" and listed[1].waiver is none
  })
}

test "a slot, a name or a song can't be used twice" {
  play(() => {
    director = signed_in("admin")
    _ = add_category(director)
    expect add_category(director, "Gold", slots: all_day([15, 30])) fails e
      and e.message == "Some of those slots belong to Power."
    expect add_category(director, "POWER ", slots: all_day([5, 35])) fails e
      and e.message == "There's already a category called Power."
    expect add_category(director, "Gold", lettered("ABCDa"), all_day([5, 35])) fails e
      and e.message == "“a” by The Band is in the list twice."
  })
}

test "a name is taken however its words are typed" (name: Typings) {
  (first, again) = both_ways(name)
  play(() => {
    director = signed_in("admin")
    _ = add_category(director, first)
    expect add_category(director, again, slots: all_day([5, 35])) fails e
      and e.message.contains("already a category")
  })
}

test "a time zone that sets the date back doesn't let a change overtake an earlier one" {
  play(() => {
    director = signed_in("admin")
    _ = add_category(director)
    move_to(director, "Pacific/Honolulu")
    expect director.send(Server.station.about()).next_start == march(2)
  })
}

test "new slots need a director, a waiver for repeats, free slots and a screen that's up to date" {
  play(() => {
    studio = open_small_studio()
    _ = add_category(studio.di, "Gold", lettered("FGHIJ"), all_day([15]))
    ten_a_day = Slots { hours: [6, 7, 8, 9, 10], minutes: [0, 30] }
    moving = Server.setup.move_slots(studio.ids["Power"], Seen.of(1), ten_a_day, "Mornings only")
    expect studio.sam.send(moving) fails e and e.kind is :forbidden
    expect studio.di.send(
      Server.setup.move_slots(studio.ids["Power"], Seen.of(1), ten_a_day, none)
    ) fails e and e.message.contains("written waiver")
    clashing = Slots { hours: [6], minutes: [0, 15] }
    expect studio.di.send(
      Server.setup.move_slots(studio.ids["Power"], Seen.of(1), clashing, none)
    ) fails e and e.message == "Some of those slots belong to Gold."

    waiting = studio.propose([("Power", "+X +Y")])
    studio.di.send(moving)
    expect studio.di.send(moving) fails e and e.code == "changed_elsewhere"
    expect studio.approve(waiting) fails e and e.message.contains("fresh projection")
  })
}

test "a retired category frees its slots and its name, and takes no more changes" {
  play(() => {
    studio = open_small_studio()
    (waiting, retiring) =
      (studio.propose([("Power", "+X +Y")]), Server.setup.retire(studio.ids["Power"], Seen.of(1)))
    expect studio.sam.send(retiring) fails e and e.kind is :forbidden
    expect studio.di.send(Server.setup.retire(studio.ids["Power"], Seen.of(0))) fails e
      and e.code == "changed_elsewhere"
    studio.di.send(retiring)
    expect studio.approve(waiting) fails e and e.message == "Power has been retired."
    expect studio.propose([("Power", "+Z")]) fails e and e.message == "Power has been retired."
    studio.di.send(Server.decisions.send_back(waiting, Seen.of(1), "It's gone"))
    _ = add_category(studio.di)
  })
}

// ## Through the page

test "a director sets up a category, and is told of each thing that's in the way" with test_tabs {
  play(() => {
    director = signed_in("admin")
    _ = add_category(director)
    tab = director.open_tab("/")
    tab.click("New category")
    tab.type("Name", "Gold")
    tab.type("Songs, in order", "Wren - One\nOkoro - Two\nWren - Three")
    tab.click("The slot at :30")
    expect tab.count(css(".day-grid .taken")) == 48 and tab.count(css(".chosen.taken")) == 24
    tab.click("Set it up")
    expect tab.has_text(css(".action-bar"), "Some of those slots belong to Power.")

    tab.click("The slot at :30")
    tab.click("The slot at :15")
    expect tab.is_visible("Daily repeats with 3 songs") and tab.is_visible("Your waiver")
    tab.click("The 03:00 hour")
    expect tab.is_visible("No repeats with 3 songs")
    tab.click("Set it up")
    expect tab.texts(css("h1")) == ["Gold"]
    expect tab.is_visible("23 slots a day, at :15, 00:00–03:00 and 04:00–24:00")
    expect tab.texts(css("tbody td:nth-child(3)")) == ["Wren", "Okoro", "Wren"]
  })
}

test "a director renames a category, moves its slots and retires it" with test_tabs {
  play(() => {
    director = signed_in("admin")
    tab = director.open_tab("/categories/{add_category(director)}")
    tab.click("Settings")
    tab.type("Name", "Heavy")
    tab.click("Save")
    tab.click("The slot at :30")
    tab.click("The slot at :20")
    tab.click("The slot at :40")
    expect tab.texts(css(".side-chart .badge")) == ["No repeats", "Near repeats"]
    tab.click("Change the slots")
    expect tab.texts(css("h1")) == ["Heavy"]
    expect tab.texts(css(".history strong"))[0]
      == "Moved to 72 slots a day, at :00 :20 :40, every hour"

    tab.click("Settings")
    tab.click("Retire…")
    expect tab.is_visible(
      "Its songs won't play from Tue, Mar 2. You can bring it back while its name, slots and songs are free."
    )
    tab.click("Retire it")
    expect tab.is_visible("No categories yet")
    tab.click("Heavy")
    expect tab.is_visible("This category has been retired. It doesn't play from Tue, Mar 2.")
  })
}

test "a scheduler is offered none of the director's settings, and can't rename a category"
    with test_tabs {
  play(() => {
    studio = open_small_studio()
    tab = studio.sam.open_tab("/categories/{studio.ids["Power"]}")
    expect not tab.is_visible("Settings") and not tab.is_visible("Station")
    for address in ["/categories/{studio.ids["Power"]}/settings", "/new-category", "/station"] {
      tab.visit(address)
      expect tab.has_text(css("main"), "Only a program director")
    }

    renamed = Edit.of(Label { name: "Power", color: :violet }, Label { name: "Mine", color: :blue })
    expect studio.sam.send(Server.setup.relabel(studio.ids["Power"], renamed)) fails e
      and e.kind is :forbidden
  })
}
