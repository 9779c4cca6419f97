import test_tabs { css }
import server/scenarios { TestClient }
import ../share/rotation { lettered, march }
import ../share/slots { Minutes, all_hours }
import ./account { signed_in }
import ./categories
import ./main { play }
import ./people { invited }
import ./station { move_to }

with scenarios

// Sets up a category that plays all day, with a song for each letter. With its usual 48 slots,
// five songs or nine are clear, seven are a near repeat, and four, six or eight repeat daily.
pub fn add_category(
  director: TestClient,
  name: Name = "Power",
  letters: Str = "ABCDE",
  minutes: Minutes = [0, 30],
  waiver: Note? = none,
) -> Text {
  (label, slots) = (Label { name, color: :violet }, Slots { hours: all_hours, minutes })
  director.send(Server.setup.add(label, slots, lettered(letters), waiver))
}

test "a new category starts tomorrow, and only a director can set one up" {
  play(() => {
    (director, (sam, _)) = (signed_in("admin"), invited("sam", :scheduler))
    expect add_category(sam) fails e and e.kind is :forbidden
    _ = add_category(director)
    [power] = sam.send(Server.categories.list()) else panic("there should be one")
    expect power.rotation.starts == march(2) and power.rotation.songs == lettered("ABCDE")
  })
}

test "a category that repeats daily needs a waiver, and no other keeps one" {
  play(() => {
    director = signed_in("admin")
    expect add_category(director, letters: "ABCDEF") fails e
      and e.message.contains("written waiver")
    _ = add_category(director, letters: "ABCDEF", waiver: "Launch week")
    _ = add_category(director, name: "Gold", minutes: [5, 35], waiver: "Just in case")
    listed = director.send(Server.categories.list())
    expect listed[0].waiver == "Launch week" and listed[1].waiver is none
  })
}

test "a slot, a name or a song can't be used twice" {
  play(() => {
    director = signed_in("admin")
    _ = add_category(director)
    expect add_category(director, name: "Gold", minutes: [15, 30]) fails e
      and e.message == "Some of those slots belong to Power."
    expect add_category(director, name: "POWER ", minutes: [5, 35]) fails e
      and e.message == "There's already a category called Power."
    expect add_category(director, name: "Gold", letters: "ABCDa", minutes: [5, 35]) fails e
      and e.message == "“a” by The Band is in the list twice."
  })
}

test "a time zone that sets the date back doesn't let a change overtake an earlier one" {
  play(() => {
    director = signed_in("admin")
    _ = add_category(director)
    move_to(director, "Pacific/Honolulu")
    expect director.send(Server.station.about()).next_start == march(2)
  })
}

// ## Through the page

test "a director sets up a category, and is told of each thing that's in the way" with test_tabs {
  play(() => {
    director = signed_in("admin")
    _ = add_category(director)
    tab = director.open_tab("/")
    tab.click("New category")
    tab.type("Name", "Gold")
    tab.type("Songs, in order", "Wren - One\nOkoro - Two\nWren - Three")
    tab.click("The slot at :30")
    expect tab.count(css(".day-grid .taken")) == 48 and tab.count(css(".chosen.taken")) == 24
    tab.click("Set it up")
    expect tab.has_text(css(".action-bar"), "Some of those slots belong to Power.")

    tab.click("The slot at :30")
    tab.click("The slot at :15")
    expect tab.is_visible("Daily repeats with 3 songs") and tab.is_visible("Your waiver")
    tab.click("The 03:00 hour")
    expect tab.is_visible("No repeats with 3 songs")
    tab.click("Set it up")
    expect tab.texts(css("h1")) == ["Gold"]
    expect tab.is_visible("23 slots a day, at :15, 00:00–03:00 and 04:00–24:00")
    expect tab.texts(css("tbody td:nth-child(3)")) == ["Wren", "Okoro", "Wren"]
  })
}
