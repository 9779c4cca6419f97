import test_tabs { css }
import server/scenarios { TestClient, becomes_true, kill, start }
import ../share/change { Change, change_of }
import ../share/parts { part }
import ../share/rotation { lettered }
import ../share/songs { Song }
import ./account { joined }
import ./categories
import ./decisions { approval }
import ./helpers/page { add_song, marked_hours }
import ./helpers/studio { add_category, all_day }
import ./main { play }
import ./people { invited }

with scenarios

// Di directs, Sam schedules, and Power has ABCDE in 48 slots a day.
pub data Desk { di: TestClient, sam: TestClient, power: Text }

pub fn open_desk() -> Desk {
  (di, sam) = (invited("di", :director).0, invited("sam", :scheduler).0)
  power = add_category(di)
  Desk { di, sam, power }
}

pub fn Desk.version(self) -> Int { @sam.send(Server.categories.one(@power)).version }

// Sam proposes a change to Power.
pub fn Desk.propose(self, adds: Str = "", drops: Str = "") -> Int {
  @propose_change(change_of(adds, drops))
}

pub fn Desk.propose_change(self, change: Change) -> Int {
  seen = Seen.of(Basis { versions: [@version()] })
  @sam.send(Server.proposals.send(seen, [Part { category_id: @power, change }], "It tested well"))
}

pub fn Desk.revise(self, number: Int, adds: Str = "", drops: Str = "", revision: Int = 1) {
  seen = Seen.of(Basis { versions: [@version()], revision })
  @sam.send(Server.proposals.revise(number, seen, [part(@power, adds, drops)], "Second try"))
}

test "only a scheduler proposes, and a proposal changes nothing on air" {
  play(() => {
    desk = open_desk()
    sending =
      Server.proposals.send(Seen.of(Basis { versions: [1] }), [part(desk.power, "X")], "Why not")
    for other in [copy desk.di, joined("pat")] {
      expect other.send(sending) fails e and e.message == "Only a scheduler can propose a change."
    }

    expect desk.sam.send(sending) == 1 and desk.propose(drops: "A") == 2
    expect desk.version() == 1
  })
}

test "a change that doesn't fit is refused, whether it's new or revised" {
  play(() => {
    desk = open_desk()
    expect desk.propose() fails e and e.message == "Power: Add or drop at least one song."
    expect desk.propose(drops: "ABCDE") fails e and e.message.contains("with no song")
    expect desk.revise(desk.propose("X"), adds: "A") fails e and e.message.contains("already in")
  })
}

test "a song isn't added again because it was pasted with a no-break space" {
  play(() => {
    desk = open_desk()
    pasted = Change { adds: [Song { title: "A", artist: "The\u{a0}Band" }] }
    expect desk.propose_change(pasted) fails e and e.message.contains("already in")
  })
}

test "only its author revises or withdraws a proposal, and not from a screen that's behind" {
  play(() => {
    desk = open_desk()
    (number, (sue, _)) = (desk.propose("X"), invited("sue", :scheduler))
    revising = Server.proposals.revise(
      number,
      Seen.of(Basis { versions: [1], revision: 1 }),
      [part(desk.power, "Y")],
      "Mine",
    )
    for other in [copy desk.di, sue] {
      expect other.send(revising) fails e and e.kind is :forbidden
      expect other.send(Server.proposals.withdraw(number, Seen.of(1))) fails e
        and e.kind is :forbidden
    }

    desk.sam.send(revising)
    expect desk.revise(number, "Z") fails e and e.code == "changed_elsewhere"
    expect desk.sam.send(Server.proposals.withdraw(number, Seen.of(1))) fails e
      and e.code == "changed_elsewhere"
    desk.sam.send(Server.proposals.withdraw(number, Seen.of(2)))
    expect desk.revise(number, "Z", revision: 2) fails e
      and e.message == "This change has been withdrawn."
  })
}

test "a proposal is saved once, even if it's sent again after the server is killed" {
  play(() => {
    desk = open_desk()
    same_call = desk.sam.with_header("idempotency-key", "k1")
    sending =
      Server.proposals.send(Seen.of(Basis { versions: [1] }), [part(desk.power, "X")], "New")
    expect same_call.send(sending) == 1
    kill()
    start([])
    expect same_call.send(sending) == 1 and desk.propose("Y") == 2
  })
}

// ## Through the page

test "a scheduler sees one more song lock the others in place, and a swap leave them alone"
    with test_tabs {
  play(() => {
    desk = open_desk()
    tab = desk.sam.open_tab("/categories/{desk.power}")
    tab.click("Propose a change")
    expect tab.is_disabled("Send to the director")
    add_song(tab, "X")
    expect tab.is_visible("Daily repeats with 6 songs")
    expect tab.texts(css(".side-chart .badge")) == ["No repeats", "Daily repeats"]
    expect marked_hours(tab, 2, "playing", ".without") == [1, 3, 6, 8, 11, 13, 16, 18, 21, 23]
    expect marked_hours(tab, 2, "daily", ".with") == [0, 3, 6, 9, 12, 15, 18, 21]

    tab.click("Drop B")
    expect tab.is_visible("No repeats with 5 songs")
    expect marked_hours(tab, 2, "playing", ".with") == [1, 3, 6, 8, 11, 13, 16, 18, 21, 23]
    expect tab.texts(css("tbody td:nth-child(2)")) == ["A", "X New", "C", "D", "E"]

    tab.type("Why this change?", "B is burnt out")
    tab.set_network(each(:ok, :lost_reply(1)))
    tab.click("Send to the director")
    expect becomes_true(45s, () => tab.is_visible("Sent to the program director."))
    expect desk.propose("Y") == 2
  })
}

test "a mistake in a change is explained, and can be undone" with test_tabs {
  play(() => {
    desk = open_desk()
    tab = desk.sam.open_tab("/categories/{desk.power}/change")
    add_song(tab, "a")
    expect tab.is_visible("“a” by The Band is already there.") and tab.value("Title to add") == "a"
    for title in ["A", "B", "C", "D", "E"] { tab.click("Drop {title}") }
    expect tab.is_visible("Power: That would leave the category's slots with no song.")
    expect tab.is_disabled("Send to the director")
    tab.click("Undo C")
    expect tab.is_visible("Daily repeats with 1 song") and not tab.is_checked("Drop C")
  })
}

test "a song from another category is suggested, and a presenter can only try it" with test_tabs {
  play(() => {
    desk = open_desk()
    _ = add_category(desk.di, "Gold", lettered("VWXYZ"), all_day([15]))
    tab = joined("pat").open_tab("/categories/{desk.power}/change")
    tab.type("Title to add", "w")
    tab.click("W – The Band")
    tab.click("Add")
    expect tab.is_visible("Daily repeats with 6 songs")
      and not tab.is_visible("Send to the director")
  })
}

test "a scheduler is stopped once if the category changes while they work" with test_tabs {
  play(() => {
    desk = open_desk()
    tab = desk.sam.open_tab("/categories/{desk.power}/change")
    add_song(tab, "X")
    tab.type("Why this change?", "New single")
    desk.di.send(approval(desk.propose("YZ")))
    expect becomes_true(15s, () => tab.is_visible("Daily repeats with 8 songs"))
    tab.click("Send to the director")
    expect tab.has_text(css("form.action-bar"), "changed")
    tab.click("Send to the director")
    expect tab.is_visible("Sent to the program director.")
  })
}

test "the songs in an unsent change are still there after a reload" with test_tabs {
  play(() => {
    desk = open_desk()
    tab = desk.sam.open_tab("/categories/{desk.power}/change")
    add_song(tab, "X")
    tab.click("Drop B")
    tab.reload()
    expect tab.texts(css(".change-list strong")) == ["X", "B"]
  })
}
