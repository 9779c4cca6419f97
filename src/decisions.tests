import calls { ExportCall }
import tasks
import test_tabs { css }
import server/scenarios { becomes_true, wait }
import ../share/parts { part }
import ../share/rotation { march, song }
import ./account { joined }
import ./categories
import ./helpers/page { add_song, marked_hours }
import ./helpers/studio { add_category, all_day }
import ./main { play }
import ./people { invited }
import ./proposals { Basis, Desk, open_desk }

with scenarios

// For a proposal that has one category.
pub fn approval(
  number: Int,
  version: Int = 1,
  revision: Int = 1,
  starts: Date = march(2),
  waiver: Note? = none,
) -> ExportCall<()> {
  seen = Seen.of(Projected { number, revision, versions: [version], starts })
  Server.decisions.approve(seen, [Waiver { text: waiver }])
}

pub fn order_of(desk: Desk) -> Text {
  desk.sam.send(Server.categories.one(desk.power)).rotation.songs.map(song => song.title).join("")
}

test "only a director decides, and a decision is made once" {
  play(() => {
    desk = open_desk()
    number = desk.propose("X", drops: "B")
    returning = Server.decisions.send_back(number, Seen.of(1), "No")
    for other in [copy desk.sam, joined("pat")] {
      for call in [approval(number), copy returning, Server.decisions.refresh(number)] {
        expect other.send(call) fails e and e.kind is :forbidden
      }
    }

    desk.di.send(approval(number))
    expect order_of(desk) == "AXCDE"
    for call in [approval(number), returning] {
      expect desk.di.send(call) fails e and e.message == "This change has already been approved."
    }

    expect desk.sam.send(Server.proposals.withdraw(number, Seen.of(1))) fails _
  })
}

test "a change that causes daily repeats needs a waiver, and so does each that leaves them" {
  play(() => {
    desk = open_desk()
    sixth = desk.propose("X")
    expect desk.di.send(approval(sixth)) fails e
      and e.message
        == "Songs in Power would repeat at the same hours every day, so this needs your written waiver."
    expect order_of(desk) == "ABCDE"
    desk.di.send(approval(sixth, waiver: "One week only"))
    expect desk.sam.send(Server.categories.one(desk.power)).waiver == "One week only"

    swap = desk.propose("Y", drops: "A")
    expect desk.di.send(approval(swap, version: 2)) fails e and e.message.contains("written waiver")
    desk.di.send(approval(desk.propose("Z"), version: 2))  // Seven songs are only a near repeat.
    expect desk.sam.send(Server.categories.one(desk.power)).waiver is none
  })
}

test "a waiver that nobody can see isn't a written one" {
  play(() => {
    desk = open_desk()
    expect desk.di.send(approval(desk.propose("X"), waiver: "\u{200b}")) fails e
      and e.message.contains("written waiver")
    expect order_of(desk) == "ABCDE"
  })
}

test "after another approval it takes a fresh projection, which may then need a waiver" {
  play(() => {
    desk = open_desk()
    (to_nine, to_seven) = (desk.propose("STUV"), desk.propose("XYZ", drops: "A"))
    desk.di.send(approval(to_nine))

    // It doesn't help to name the new version without asking for its projection.
    for version in [1, 2] {
      expect desk.di.send(approval(to_seven, version)) fails e
        and e.message.contains("fresh projection")
    }

    desk.di.send(Server.decisions.refresh(to_seven))
    expect desk.di.send(approval(to_seven, version: 1)) fails e and e.code == "changed_elsewhere"
    desk.di.send(approval(to_seven, version: 2))
    expect order_of(desk) == "XBCDESTUVYZ"

    (first, second) = (desk.propose("MN"), desk.propose("O", drops: "BC"))  // 13 songs, or 10
    desk.di.send(approval(first, version: 3))
    desk.di.send(Server.decisions.refresh(second))
    expect desk.di.send(approval(second, version: 4)) fails e
      and e.message.contains("written waiver")
  })
}

test "a change whose drop has gone is returned, revised and then approved" {
  play(() => {
    desk = open_desk()
    (first, second) = (desk.propose("X", drops: "A"), desk.propose("Y", drops: "A"))
    desk.di.send(approval(first))
    desk.di.send(Server.decisions.refresh(second))
    expect desk.di.send(approval(second, version: 2)) fails e
      and e.message.contains("can't be dropped")

    desk.di.send(Server.decisions.send_back(second, Seen.of(1), "Drop another"))
    expect desk.di.send(approval(second, version: 2)) fails e
      and e.message.contains("has been returned")
    desk.revise(second, "Y", drops: "B")
    expect desk.di.send(approval(second, version: 2)) fails e and e.code == "changed_elsewhere"
    expect desk.di.send(Server.decisions.send_back(second, Seen.of(1), "No")) fails e
      and e.code == "changed_elsewhere"
    desk.di.send(approval(second, version: 2, revision: 2))
    expect order_of(desk) == "XYCDE"
  })
}

test "yesterday's projection can't be approved" {
  play(() => {
    desk = open_desk()
    number = desk.propose("XY")
    wait(15h)
    expect desk.di.send(approval(number)) fails e and e.code == "changed_elsewhere"
    desk.di.send(approval(number, starts: march(3)))
  })
}

test "a scheduler who becomes a director can't approve their own change, or revise it" {
  play(() => {
    desk = open_desk()
    number = desk.propose("XY")
    sam = desk.di.send(Server.people.list()).first_where(it => it.name == "sam")
      else panic("not listed")
    desk.di.send(Server.people.set_role(sam.id, :director))
    expect desk.sam.send(approval(number)) fails e and e.message.contains("your own")
    expect desk.revise(number, "Z") fails e
      and e.message == "Only a scheduler can propose a change."
  })
}

test "of three directors who approve different changes at once, only one succeeds" {
  play(() => {
    desk = open_desk()
    directors = [copy desk.di, invited("al", :director).0, invited("bo", :director).0]
    numbers = ["UV", "WX", "YZ"].map(adds => desk.propose(adds))
    simulate(only: [], () => {
      replies = tasks.map_index(3, i => directors[i].post_call(approval(numbers[i])))
      expect replies.count(reply => reply.status() < 300) == 1 and order_of(desk).size == 7
    })
  })
}

test "of an approval and a revision at once, only one succeeds, and nothing unseen goes on air" {
  play(() => {
    desk = open_desk()
    number = desk.propose("XY")
    seen = Seen.of(Basis { versions: [1], revision: 1 })
    revising = Server.proposals.revise(number, seen, [part(desk.power, "VW")], "Second thoughts")
    simulate(only: [], () => {
      replies = tasks.map_index(2, i => {
        if i == 0 { desk.di.post_call(approval(number)) } else { desk.sam.post_call(revising) }
      })

      (is_approved, is_revised) = (replies[0].status() < 300, replies[1].status() < 300)
      expect is_approved != is_revised
      expect order_of(desk) == if is_approved { "ABCDEXY" } else { "ABCDE" }
    })
  })
}

test "an approval is saved whole and once, even if the server crashes or its disk fails" {
  play(() => {
    desk = open_desk()
    number = desk.propose("XY")
    same_call = desk.di.with_header("idempotency-key", "k1")
    _ = simulate(() => same_call.post_call(approval(number)))
    same_call.send(approval(number))
    expect order_of(desk) == "ABCDEXY" and desk.version() == 2
  })
}

// ## Through the page

test "a director has to write a waiver to approve daily repeats" with test_tabs {
  play(() => {
    desk = open_desk()
    tab = desk.di.open_tab("/changes/{desk.propose("X")}")
    tab.type("Your waiver", each("", "  "))
    tab.click("Approve with waiver")
    expect tab.has_text(css(".action-bar"), "this needs your written waiver")
    tab.type("Your waiver", "Launch week")
    tab.set_network(each(:ok, :lost_reply(1)))
    tab.click("Approve with waiver")
    expect becomes_true(45s, () => tab.is_visible("Approved. It goes on air on Tue, Mar 2."))
    expect tab.is_visible("The director's waiver: Launch week") and not tab.is_visible("Return…")
    expect order_of(desk) == "ABCDEX"
  })
}

test "a change that leaves songs stuck in one hour is a near repeat, and needs no waiver"
    with test_tabs {
  play(() => {
    desk = open_desk()
    id = add_category(desk.di, "Gold", List.filled_by(71, n => song("{n}")), all_day([15]))
    tab = desk.di.open_tab("/changes/{Desk { ..desk, power: id }.propose("X")}")
    expect tab.texts(css(".side-chart .badge")) == ["No repeats", "Near repeats"]
    expect tab.texts(css(".finding p")) == [
      "Some songs play three times or more in the two weeks, always in the same hour.",
      "For no repeats, go to 71 songs (1 fewer) or 73 songs (1 more).",
    ]

    for day in [1, 4, 7, 10, 13] { expect marked_hours(tab, day, "again", ".with") == [0] }
    expect tab.count(css(".with .mark-playing, .without .mark-again")) == 0
    tab.click("Approve")
    expect tab.is_visible("Approved. It goes on air on Tue, Mar 2.")
  })
}

test "a director whose screen is overtaken has to ask for a fresh projection" with test_tabs {
  play(() => {
    desk = open_desk()
    (first, second) = (desk.propose("UV"), desk.propose("WX", drops: "AB"))
    tab = desk.di.open_tab("/changes/{second}")
    expect tab.is_visible("No repeats with 5 songs")

    // The press is on its way when another director approves the first change.
    other = invited("al", :director).0
    tab.set_network(:late_request(2s))
    tab.click("Approve")
    other.send(approval(first))
    tab.set_network(:ok)
    wait(5s)
    expect tab.has_text(css("body"), "Another change to Power was approved first.")
    expect order_of(desk) == "ABCDEUV" and not tab.is_visible("Approve")
    expect tab.texts(css(".overtaken strong")) == ["Add “U” and “V”"]
      and tab.count(css(".chart")) == 0

    tab.click("Show a fresh projection")
    expect tab.is_visible("Near repeats with 7 songs")
    tab.click("Approve")
    expect order_of(desk) == "WXCDEUV"
    expect tab.texts(css(".step"))
      == ["sam proposed it", "di drew a fresh projection", "di approved it"]
  })
}

test "a director is stopped once if the change is revised while they look at it" with test_tabs {
  play(() => {
    desk = open_desk()
    number = desk.propose("X", drops: "A")
    tab = desk.di.open_tab("/changes/{number}")
    desk.revise(number, "Y", drops: "B")
    expect becomes_true(15s, () => tab.is_visible("Add “Y”, drop “B”"))
    tab.click("Approve")
    expect order_of(desk) == "ABCDE"
    tab.click("Approve")
    expect order_of(desk) == "AYCDE"
  })
}

test "a change is returned with a note, revised and withdrawn" with test_tabs {
  play(() => {
    desk = open_desk()
    address = "/changes/{desk.propose("X")}"
    (di, sam) = (desk.di.open_tab(address), desk.sam.open_tab(address))
    expect not di.is_visible("Revise") and not sam.is_visible("Return…")
    di.click("Return…")
    di.type("What should sam do differently?", "Go to seven")
    di.click("Return it")
    expect di.is_visible("Returned") and not di.is_visible("Return…")

    sam.click("Revise")
    expect sam.is_visible("di returned it: Go to seven")
    expect sam.value("Why this change?") == "It tested well"
    add_song(sam, "Y")
    sam.click("Send to the director")
    expect becomes_true(
      15s,
      () => di.is_visible("Near repeats with 7 songs") and di.is_visible("Approve"),
    )

    sam.click("Withdraw")
    sam.click("Withdraw it")
    expect becomes_true(15s, () => di.is_visible("Withdrawn") and not di.is_visible("Approve"))
  })
}

test "a screen that was left open overnight shows the new day's projection before it approves"
    with test_tabs {
  play(() => {
    desk = open_desk()
    wait(14h + 55m)
    tab = desk.di.open_tab("/changes/{desk.propose("XY")}")
    expect tab.is_visible("Two weeks from Tue, Mar 2")
    wait(10m)
    tab.click("Approve")
    expect order_of(desk) == "ABCDE" and tab.is_visible("Two weeks from Wed, Mar 3")
    tab.click("Approve")
    expect tab.is_visible("Approved. It goes on air on Wed, Mar 3.")
  })
}
