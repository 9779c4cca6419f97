// A proposal over several categories, as it's put together and revised.
import test_tabs { BrowserTab, css }
import server/scenarios { wait }
import ./helpers/page { add_song, bring_in, items_on, lines_on, move_song, work_on }
import ./helpers/studio { Plan, Studio, chain, exchange, open_studio }
import ./main { play }

with scenarios, test_tabs

fn begin(studio: Studio, name: Str) -> BrowserTab {
  studio.sam.open_tab("/categories/{studio.ids[name]}/change")
}

fn send(tab: BrowserTab) {
  tab.type("Why this change?", "Time for a change")
  tab.click("Send to the director")
}

fn make_exchange(tab: BrowserTab) {
  move_song(tab, "P4", to: "Current")
  work_on(tab, "Current")
  move_song(tab, "C10", to: "Power")
}

const exchanged: List<Text> = [
  "Move C10 The Band from Current to Power",
  "Move P4 The Band from Power to Current",
]

test "a scheduler moves songs along four categories with no retyping, and sends it at one press" {
  play(() => {
    studio = open_studio()
    tab = begin(studio, "New")
    add_song(tab, "Fresh")
    move_song(tab, "N1", to: "Current")
    expect lines_on(tab) == [
      "New 7 songs No repeats becomes 7 songs No repeats",
      "Current 13 songs No repeats becomes 14 songs No repeats",
    ]

    for (from, title, to) in [("Current", "C1", "Power"), ("Power", "P1", "Recurrent")] {
      work_on(tab, from)
      move_song(tab, title, to)
    }

    work_on(tab, "Recurrent")
    tab.click("Drop R1")
    (lines, items) = (lines_on(tab), items_on(tab))
    expect tab.count(css(".chart")) == 8 and tab.count(css(".taken-songs")) == 0
    send(tab)
    expect tab.address() == "/changes/1" and lines_on(tab) == lines and items_on(tab) == items
    studio.approve(1)
    expect studio.first_plays("C1 N1 P1 Fresh R1") == "01:00 02:10 06:50 09:20 never"
  })
}

test "a move is undone whole, and a category that's left unchanged isn't sent" {
  play(() => {
    studio = open_studio()
    tab = begin(studio, "Power")
    make_exchange(tab)
    tab.click("Undo P4")
    move_song(tab, "C10", to: "New")
    expect items_on(tab) == ["Move C10 The Band from Current to New"]
    expect lines_on(tab)[0] == "Power 5 songs No repeats becomes No change yet"
    send(tab)
    expect studio.review(1).summary.labels.values().map(it => it.name) == ["Current", "New"]
  })
}

test "a song that's added twice, or a category that's emptied, stops it from being sent" {
  play(() => {
    tab = begin(open_studio(), "Power")
    add_song(tab, "Fresh")
    bring_in(tab, "Current")
    add_song(tab, "FRESH")
    expect tab.has_text(css(".alert"), "“FRESH” by The Band is added to two categories")
    expect tab.is_disabled("Send to the director")
    tab.click("Undo Fresh")
    expect not tab.is_disabled("Send to the director")

    work_on(tab, "Power")
    for n in 1..=5 { move_song(tab, "P{n}", to: "Current") }
    expect tab.is_visible("Power: That would leave the category's slots with no song.")
    expect tab.is_disabled("Send to the director")
  })
}

test "a thirteenth category stops it from being sent" {
  set_time_limit(2m)
  play(() => {
    var studio = open_studio()
    plan = studio.add_crowd(12)
    tab = studio.sam.open_tab("/changes/{studio.propose(plan)}/revise")
    bring_in(tab, "Power")
    expect not tab.is_disabled("Send to the director")
    tab.click("Drop P1")
    expect tab.is_visible("A proposal can change up to 12 categories.")
    expect tab.is_disabled("Send to the director")
  })
}

test "an addition becomes a move once a revision brings in the song's drop" {
  play(() => {
    studio = open_studio()
    tab = studio.sam.open_tab("/changes/{studio.propose(exchange + [("New", "+R1")])}/revise")
    expect items_on(tab) == exchanged + ["Add R1 The Band to New"]
    expect tab.texts(css(".taken-songs strong")) == ["“R1” by The Band is in Recurrent."]
    bring_in(tab, "Recurrent")
    tab.click("Drop R1")
    expect tab.count(css(".taken-songs")) == 0
    send(tab)
    expect tab.address() == "/changes/1"
    expect items_on(tab) == exchanged + ["Move R1 The Band from Recurrent to New"]
    studio.approve(1)
  })
}

test "the list of changes has a heading of its own once there are several categories" {
  play(() => {
    (tab, outline) = (begin(open_studio(), "Power"), css(".sides h2, .change-list li"))
    add_song(tab, "Fresh")
    expect tab.texts(outline) == ["Drop or move songs", "Add songs", "Add Fresh The Band"]
    move_song(tab, "P4", to: "Current")
    expect tab.texts(outline) == [
      "Drop or move songs",
      "Add songs to Power",
      "The whole change",
      "Move P4 The Band from Power to Current",
      "Add Fresh The Band to Power",
    ]
  })
}

test "leaving a retired category out turns a move to it into a drop" {
  play(() => {
    studio = open_studio()
    number = studio.propose(chain)
    studio.retire("Recurrent")
    tab = studio.sam.open_tab("/changes/{number}")
    tab.click("Revise")
    expect tab.is_visible("Recurrent has been retired.") and tab.is_disabled("Send to the director")
    tab.click("Leave out Recurrent")
    expect items_on(tab)[2..] == ["Add Fresh The Band to New", "Drop P1 The Band from Power"]
    tab.click("Move N2")
    expect tab.texts(css("[role=menuitem]")) == ["Power", "Current"]
    tab.press("escape")
    send(tab)
    studio.approve(number)
    expect studio.first_plays("C1 P1") == "01:00 never"
  })
}

test "unsent work is kept for all its categories, and can then be sent" {
  is_revision = each(false, true)
  play(() => {
    studio = open_studio()
    number = studio.propose([("Power", "+X -P1"), ("New", "+Y")])
    address = if is_revision {
      "/changes/{number}/revise"
    } else {
      "/categories/{studio.ids["Power"]}/change"
    }

    tab = studio.sam.open_tab(address)
    make_exchange(tab)
    if is_revision { tab.click("Leave out New") }
    (lines, items) = (lines_on(tab), items_on(tab))
    if each(true, false) {
      tab.reload()
    } else {
      tab.click("Log")
      tab.visit(address)
    }

    expect lines.size == 2 and lines_on(tab) == lines and items_on(tab) == items
    send(tab)
    expect tab.is_visible("Sent to the program director.") and items_on(tab) == items
  })
}

test "the category that it began with can be left out, and stays out after a reload" {
  play(() => {
    studio = open_studio()
    tab = studio.sam.open_tab("/changes/{studio.propose(chain)}/revise")
    tab.click("Leave out New")
    tab.reload()
    expect lines_on(tab).size == 3
    expect tab.texts(css(".taken-songs strong")) == ["“N1” by The Band is in New."]
    send(tab)
    expect studio.review(1).summary.labels.values().map(it => it.name)
      == ["Current", "Power", "Recurrent"]
    tab.click("Revise")
    expect lines_on(tab).size == 3 and not tab.is_visible("Discard")
  })
}

test "a screen for revising follows a revision from elsewhere that has other categories" {
  play(() => {
    studio = open_studio()
    tab = studio.sam.open_tab("/changes/{studio.propose(chain)}/revise")
    studio.revise(1, exchange)
    wait(15s)
    expect lines_on(tab).size == 2 and items_on(tab) == exchanged
  })
}

test "unsent changes to a revision outlast another device's leaving out a category" {
  set_time_limit(2m)
  (power, current): ((Text, Text), (Text, Text)) = (("Power", "+W -P1"), ("Current", "+V -C1"))
  plan: Plan = each([power, current], [current, power])
  (explains_here, explains_there) = each((false, false), (true, false), (false, true), (true, true))
  play(() => {
    studio = open_studio()
    address = "/changes/{studio.propose(plan)}/revise"
    tab = studio.sam.open_tab(address)
    work_on(tab, "Current")
    tab.click("Drop C2")
    add_song(tab, "Q")
    if explains_here { tab.type("Why this change?", "With Q too") }
    tab.click("Log")

    phone = studio.sam.open_tab(address, browser: "phone")
    phone.click("Leave out Power")
    if explains_there { phone.type("Why this change?", "Without Power") }
    phone.click("Send to the director")
    expect items_on(phone) == ["Add V The Band", "Drop C1 The Band"]

    tab.visit(address)
    items: List<Text> = ["Add V The Band", "Add Q The Band", "Drop C1 The Band", "Drop C2 The Band"]
    expect items_on(tab) == items and lines_on(tab).size == 1
    tab.click("Send to the director")
    if explains_here and explains_there {
      tab.click("Keep mine")
      tab.click("Send to the director")
    }

    expect items_on(studio.di.open_tab("/changes/1")) == items
    if explains_here { expect studio.review(1).reason == "With Q too" }
  })
}

test "a scheduler is stopped once if one of its categories changes, but not if another does" {
  (name, swap, is_stopped) = each(("Current", "+X -C2", true), ("New", "+X -N1", false))
  play(() => {
    studio = open_studio()
    tab = begin(studio, "Power")
    make_exchange(tab)
    studio.approve(studio.propose([(name, swap)]))
    wait(15s)
    send(tab)
    expect tab.is_visible("Sent to the program director.") != is_stopped
    if is_stopped { tab.click("Send to the director") }
    expect tab.address() == "/changes/2"
  })
}

test "a review gives only a retirement, but the editor gives each part's problem in turn" {
  play(() => {
    studio = open_studio()
    number = studio.propose([("Power", "+W -P1"), ("Current", "+V -C1")])
    studio.approve(studio.propose([("Power", "+X -P1")]))
    studio.retire("Current")
    di = studio.di.open_tab("/changes/{number}")
    expect di.texts(css(".alert, .action-bar p")) == [
      "This change no longer fits. Current has been retired.",
      "This can't be approved as it is.",
    ]
    expect di.texts(css(".action-bar button")) == ["Return…"]

    sam = studio.sam.open_tab("/changes/{number}/revise")
    expect sam.texts(css(".category-lines .danger")) == ["Doesn't fit", "Retired"]
    expect sam.texts(css(".alert")) == [
      "Power: “P1” by The Band isn't in the category, so it can't be dropped.",
      "Current has been retired.",
    ]

    sam.click("Leave out Current")
    sam.click("Undo P1")
    expect lines_on(sam) == ["Power 5 songs No repeats becomes 6 songs Daily repeats"]
    sam.click("Send to the director")
    di.reload()
    expect items_on(di) == ["Add W The Band"] and di.is_visible("Approve with waiver")
  })
}
