// Bringing back a retired category, through the page.
import test_tabs { BrowserTab, css }
import server/scenarios { TestClient, wait }
import ./account { joined }
import ./helpers/studio { Studio, add_category, all_day, open_studio }
import ./main { play }

with scenarios, test_tabs

fn screen_of(studio: Studio, name: Str, person: TestClient) -> BrowserTab {
  person.open_tab("/categories/{studio.ids[name]}")
}

fn ask_to_bring_back(studio: Studio, name: Str) -> BrowserTab {
  tab = screen_of(studio, name, studio.di)
  tab.click("Bring back")
  tab
}

test "a director is told its day and first song, and a presenter reads who brought it back" {
  play(() => {
    studio = open_studio()
    studio.retire("Power")
    wait(72h)
    tab = ask_to_bring_back(studio, "Power")
    expect tab.texts(css("dialog :is(h2, p)")) == [
      "Bring back Power?",
      "It comes back on Sat, Mar 6, beginning with “P4” by The Band.",
      "It has 5 songs in 48 slots a day, at :00 :30, every hour.",
    ]

    tab.click("Cancel")
    expect tab.count(css("dialog")) == 0 and studio.category("Power").ends is not none
    tab.click("Bring back")
    tab.click("Bring it back")
    expect tab.count(css("dialog")) == 0 and not tab.is_visible("Bring back")
    expect tab.is_visible("Two weeks from Sat, Mar 6") and tab.is_visible("Settings")
    expect studio.log(6)[0].song.title == "P4"

    expect screen_of(studio, "Power", joined("pat")).texts(css(".history :is(strong, small, p)"))
      == [
        "Brought back",
        "5 songs from Sat, Mar 6 · di",
        "Set up with 48 slots a day, at :00 :30, every hour",
        "5 songs from Tue, Mar 2 · di",
      ]
  })
}

test "it's on the Overview and under Songs again, in its own color" {
  play(() => {
    studio = open_studio()
    label = studio.category("New").label
    studio.retire("New")
    wait(1h)
    tab = studio.di.open_tab("/")
    expect tab.texts(css(".cards h3")) == ["Power", "Current", "Recurrent"]
    tab.click("New")
    tab.click("Bring back")
    tab.click("Bring it back")
    tab.visit("/")
    expect tab.texts(css(".cards h3")) == ["Power", "Current", "New", "Recurrent"]
    expect not tab.screen().contains("Retired") and studio.category("New").label == label
    tab.visit("/songs")
    expect tab.texts(css("tbody td:first-child")).count(title => title.starts_with("N")) == 7
  })
}

test "only a director has the button, and only on a retired category" {
  play(() => {
    studio = open_studio()
    studio.retire("Power")
    for other in [copy studio.sam, joined("pat")] {
      tab = screen_of(studio, "Power", other)
      expect tab.has_text(css("main"), "has been retired") and not tab.is_visible("Bring back")
    }

    expect not screen_of(studio, "Current", studio.di).is_visible("Bring back")
  })
}

test "the dialog says why it's refused" {
  play(() => {
    studio = open_studio()
    studio.retire("Power")
    _ = add_category(studio.di, "POWER", slots: all_day([55]))
    tab = ask_to_bring_back(studio, "Power")
    tab.click("Bring it back")
    expect tab.texts(css("dialog [role=alert]")) == ["There's already a category called POWER."]
  })
}

test "it asks for a waiver if the category repeats daily" {
  play(() => {
    studio = open_studio()
    studio.approve(studio.propose([("Power", "+X")]), ["Launch week"])
    studio.retire("Power")
    tab = ask_to_bring_back(studio, "Power")
    tab.click("Bring it back")
    expect tab.has_text(css("dialog"), "this needs your written waiver")
    tab.type("Your waiver", "It's December")
    tab.click("Bring it back")
    expect tab.is_visible("The director's waiver: It's December")
  })
}

test "if midnight passes while the dialog is open, they're told the new day, and confirm again" {
  play(() => {
    studio = open_studio()
    studio.retire("Power")
    wait(14h)
    tab = ask_to_bring_back(studio, "Power")
    expect tab.has_text(css("dialog"), "on Wed, Mar 3")
    wait(1h)
    tab.click("Bring it back")
    expect studio.category("Power").ends is not none
    expect tab.has_text(css("dialog"), "on Thu, Mar 4, beginning with “P4”")
    tab.click("Bring it back")
    expect studio.log(4)[0].song.title == "P4"
  })
}

test "a waiting proposal's review says that it came back, and is approved under the same number" {
  play(() => {
    studio = open_studio()
    number = studio.propose([("New", "+Fresh -N1")])
    studio.retire("New")
    wait(48h)
    ask_to_bring_back(studio, "New").click("Bring it back")
    tab = studio.di.open_tab("/changes/{number}")
    expect tab.texts(css(".overtaken strong")) == ["Brought back"] and not tab.is_visible("Approve")
    tab.click("Show a fresh projection")
    tab.click("Approve")
    expect studio.review(number).summary.status is :approved and studio.has("New", "Fresh")
  })
}
