// A proposal over several categories, as it's listed and reviewed.
import test_tabs { css }
import server/scenarios { wait }
import ./helpers/page { items_on, lines_on }
import ./helpers/studio { chain, exchange, lineups, lopsided, open_studio }
import ./main { play }

with scenarios, test_tabs

test "a proposal is listed once, and among the open changes of each of its categories" {
  play(() => {
    studio = open_studio()
    _ = studio.propose(chain)
    _ = studio.propose([("New", "+X -N2")])
    title: Text = "Move 3 songs, add “Fresh”, drop “R1”"
    tab = studio.di.open_tab("/")
    expect tab.texts(css(".queue a")) == [title, "Add “X”, drop “N2”"]
    expect tab.texts(css(".to-do")) == ["2"]
    for it in lineups {
      tab.visit("/categories/{studio.ids[it.name]}")
      expect tab.texts(css(".queue a"))[0] == title
      expect tab.count(css(".queue a")) == if it.name == "New" { 2 } else { 1 }
    }

    tab.visit("/changes")
    expect tab.count(css("tbody tr")) == 2
    expect tab.texts(css("tbody tr:nth-child(2) td"))[..6]
      == ["1", title, "New Current Power Recurrent", "sam", "Waiting", "No repeats"]
  })
}

test "the list of changes is filtered, searched and sorted by category" {
  play(() => {
    studio = open_studio()
    for plan in [[("Recurrent", "+X")], exchange, [("New", "+Y")], [("Current", "+Z")]] {
      _ = studio.propose(plan)
    }

    (tab, numbers) = (studio.di.open_tab("/changes"), css("tbody td:first-child"))
    tab.click(css("th button", text: "Category"))
    expect tab.texts(numbers) == ["4", "3", "2", "1"]
    tab.click(css("th button", text: "Category"))
    expect tab.texts(numbers) == ["1", "2", "3", "4"]
    tab.type(css("input[type=search]"), "Power")
    wait(1s)
    expect tab.texts(numbers) == ["2"]
    tab.type(css("input[type=search]"), "")
    wait(1s)
    tab.click("Filter by Category")
    tab.click("Current")
    expect tab.texts(numbers) == ["2", "4"]
  })
}

test "its review has its moves, and every category's line, charts and order" {
  play(() => {
    studio = open_studio()
    tab = studio.di.open_tab("/changes/{studio.propose(chain)}")
    expect lines_on(tab) == [
      "New 7 songs No repeats becomes 7 songs No repeats",
      "Current 13 songs No repeats becomes 13 songs No repeats",
      "Power 5 songs No repeats becomes 5 songs No repeats",
      "Recurrent 23 songs No repeats becomes 23 songs No repeats",
    ]

    expect items_on(tab) == [
      "Move N1 The Band from New to Current",
      "Move C1 The Band from Current to Power",
      "Move P1 The Band from Power to Recurrent",
      "Add Fresh The Band to New",
      "Drop R1 The Band from Recurrent",
    ]

    expect tab.count(css(".chart")) == 8
    expect tab.texts(css(".comparison tbody tr:first-child td:nth-child(2)"))
      == ["Fresh New", "N1 New", "C1 New", "P1 New"]
    expect tab.attribute(css("[aria-label=Power] .with .day:nth-child(2)"), "aria-label")
      == "Wed, Mar 3: 01:30, 04:00, 06:30, 09:00, 11:30, 14:00, 16:30, 19:00, 21:30"
    tab.click("Approve")
    expect studio.first_plays("C1 P2 N1 P1 Fresh R1") == "01:00 01:30 02:10 06:50 09:20 never"
  })
}

test "it's listed with its worst verdict, and the director writes a waiver for each that repeats" {
  play(() => {
    studio = open_studio()
    number = studio.propose(lopsided)
    tab = studio.di.open_tab("/")
    expect tab.texts(css(".queue .badge")) == ["Daily repeats"]
    tab.visit("/changes/{number}")
    expect lines_on(tab) == [
      "New 7 songs No repeats becomes 8 songs No repeats",
      "Power 5 songs No repeats becomes 6 songs Daily repeats",
      "Recurrent 23 songs No repeats becomes 22 songs No repeats",
      "Current 13 songs No repeats becomes 12 songs Daily repeats",
    ]

    expect tab.texts(css(".advice")) == [
      "For no repeats, go to 5 songs (1 fewer) or 9 songs (3 more).",
      "For no repeats, go to 11 songs (1 fewer) or 13 songs (1 more).",
    ]

    tab.type("Your waiver for Power", "Six is fine")
    tab.click("Approve with waivers")
    expect tab.has_text(css(".action-bar"), "Songs in Current would repeat")
    expect tab.is_focused("Your waiver for Current") and not studio.has("Power", "C1")
    tab.type("Your waiver for Current", "So is twelve")
    tab.click("Approve with waivers")
    expect tab.count(css(".waiver")) == 2
    expect tab.texts(css("[aria-label=Power] .waiver")) == ["The director's waiver: Six is fine"]
    expect tab.texts(css("[aria-label=Current] .waiver")) == ["The director's waiver: So is twelve"]
  })
}

test "a waiver stays with its category if a revision puts them in another order" {
  play(() => {
    studio = open_studio()
    number = studio.propose(lopsided)
    tab = studio.di.open_tab("/changes/{number}")
    tab.type("Your waiver for Power", "Six is fine")
    tab.type("Your waiver for Current", "So is twelve")
    studio.revise(number, [lopsided[0], lopsided[3], lopsided[2], lopsided[1]])
    wait(15s)
    tab.click("Approve with waivers")
    expect not studio.has("Power", "C1")
    tab.click("Approve with waivers")
    expect tab.texts(css("[aria-label=Power] .waiver")) == ["The director's waiver: Six is fine"]
  })
}

test "the screen says which categories have changed, and one request redraws them all" {
  play(() => {
    studio = open_studio()
    number = studio.propose(chain)
    studio.approve(studio.propose([("Current", "+X -C2")]))
    studio.approve(studio.propose([("Recurrent", "+Y -R2")]))
    tab = studio.di.open_tab("/changes/{number}")
    expect tab.texts(css(".overtaken h2")) == [
      "Current has changed since this was projected",
      "Recurrent has changed since this was projected",
    ]

    expect tab.count(css(".chart")) == 0 and not tab.is_visible("Approve")
    tab.click("Show a fresh projection")
    expect tab.count(css(".chart")) == 8
    tab.click("Approve")
    expect studio.has("Power", "C1")
  })
}

test "the screen names a category that's retired, even if another has changed too" {
  play(() => {
    studio = open_studio()
    number = studio.propose(exchange)
    studio.approve(studio.propose([("Power", "+X -P1")]))
    studio.retire("Current")
    tab = studio.di.open_tab("/changes/{number}")
    expect tab.is_visible("This change no longer fits. Current has been retired.")
    expect not tab.is_visible("Approve") and tab.is_visible("Return…")
  })
}
