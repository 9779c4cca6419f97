import tasks
import test_tabs { css }
import server/scenarios { becomes_true, wait }
import ../share/parts { part }
import ../share/rotation { march, song }
import ./account { joined }
import ./helpers/page { add_song, marked_hours }
import ./helpers/studio { add_category, all_day, open_small_studio }
import ./main { play }
import ./people { invited }
import ./proposals { Basis }

with scenarios

test "only a director decides, and a decision is made once" {
  play(() => {
    studio = open_small_studio()
    number = studio.propose([("Power", "+X -B")])
    returning = Server.decisions.send_back(number, Seen.of(1), "No")
    for other in [copy studio.sam, joined("pat")] {
      for call in [studio.approval(number), copy returning, Server.decisions.refresh(number)] {
        expect other.send(call) fails e and e.kind is :forbidden
      }
    }

    studio.approve(number)
    expect studio.order("Power") == "AXCDE"
    for call in [studio.approval(number), returning] {
      expect studio.di.send(call) fails e and e.message == "This change has already been approved."
    }

    expect studio.sam.send(Server.proposals.withdraw(number, Seen.of(1))) fails _
  })
}

test "a change that causes daily repeats needs a waiver, and so does each that leaves them" {
  play(() => {
    studio = open_small_studio()
    sixth = studio.propose([("Power", "+X")])
    expect studio.approve(sixth) fails e
      and e.message
        == "Songs in Power would repeat at the same hours every day, so this needs your written waiver."
    expect studio.order("Power") == "ABCDE"
    studio.approve(sixth, ["One week only"])
    expect studio.category("Power").waiver == "One week only"

    swap = studio.propose([("Power", "+Y -A")])
    expect studio.approve(swap, versions: [2]) fails e and e.message.contains("written waiver")

    // Seven songs are only a near repeat.
    studio.approve(studio.propose([("Power", "+Z")]), versions: [2])
    expect studio.category("Power").waiver is none
  })
}

test "a waiver that nobody can see isn't a written one" {
  play(() => {
    studio = open_small_studio()
    expect studio.approve(studio.propose([("Power", "+X")]), ["\u{200b}"]) fails e
      and e.message.contains("written waiver")
    expect studio.order("Power") == "ABCDE"
  })
}

test "after another approval it takes a fresh projection, which may then need a waiver" {
  play(() => {
    studio = open_small_studio()
    (to_nine, to_seven) =
      (studio.propose([("Power", "+S +T +U +V")]), studio.propose([("Power", "+X +Y +Z -A")]))
    studio.approve(to_nine)

    // It doesn't help to name the new version without asking for its projection.
    for version in [1, 2] {
      expect studio.approve(to_seven, versions: [version]) fails e
        and e.message.contains("fresh projection")
    }

    studio.di.send(Server.decisions.refresh(to_seven))
    expect studio.approve(to_seven, versions: [1]) fails e and e.code == "changed_elsewhere"
    studio.approve(to_seven, versions: [2])
    expect studio.order("Power") == "XBCDESTUVYZ"

    // The first leaves 13 songs, and the second alone would leave 10.
    (first, second) =
      (studio.propose([("Power", "+M +N")]), studio.propose([("Power", "+O -B -C")]))
    studio.approve(first, versions: [3])
    studio.di.send(Server.decisions.refresh(second))
    expect studio.approve(second, versions: [4]) fails e and e.message.contains("written waiver")
  })
}

test "a change whose drop has gone is returned, revised and then approved" {
  play(() => {
    studio = open_small_studio()
    (first, second) = (studio.propose([("Power", "+X -A")]), studio.propose([("Power", "+Y -A")]))
    studio.approve(first)
    studio.di.send(Server.decisions.refresh(second))
    expect studio.approve(second, versions: [2]) fails e and e.message.contains("can't be dropped")

    studio.di.send(Server.decisions.send_back(second, Seen.of(1), "Drop another"))
    expect studio.approve(second, versions: [2]) fails e and e.message.contains("has been returned")
    studio.revise(second, [("Power", "+Y -B")])
    expect studio.approve(second, versions: [2], revision: 1) fails e
      and e.code == "changed_elsewhere"
    expect studio.di.send(Server.decisions.send_back(second, Seen.of(1), "No")) fails e
      and e.code == "changed_elsewhere"
    studio.approve(second, versions: [2], revision: 2)
    expect studio.order("Power") == "XYCDE"
  })
}

test "yesterday's projection can't be approved" {
  play(() => {
    studio = open_small_studio()
    number = studio.propose([("Power", "+X +Y")])
    wait(15h)
    expect studio.approve(number, starts: march(2)) fails e and e.code == "changed_elsewhere"
    studio.approve(number, starts: march(3))
  })
}

test "a scheduler who becomes a director can't approve their own change, or revise it" {
  play(() => {
    studio = open_small_studio()
    number = studio.propose([("Power", "+X +Y")])
    sam = studio.di.send(Server.people.list()).first_where(it => it.name == "sam")
      else panic("not listed")
    studio.di.send(Server.people.set_role(sam.id, :director))
    expect studio.sam.send(studio.approval(number)) fails e and e.message.contains("your own")
    expect studio.revise(number, [("Power", "+Z")]) fails e
      and e.message == "Only a scheduler can propose a change."
  })
}

test "of three directors who approve different changes at once, only one succeeds" {
  play(() => {
    studio = open_small_studio()
    directors = [copy studio.di, invited("al", :director).0, invited("bo", :director).0]
    numbers = ["+U +V", "+W +X", "+Y +Z"].map(adds => studio.propose([("Power", adds)]))
    approvals = numbers.map(number => studio.approval(number))
    simulate(only: [], () => {
      replies = tasks.map_index(3, i => directors[i].post_call(approvals[i]))
      expect replies.count(reply => reply.status() < 300) == 1 and studio.order("Power").size == 7
    })
  })
}

test "of an approval and a revision at once, only one succeeds, and nothing unseen goes on air" {
  play(() => {
    studio = open_small_studio()
    number = studio.propose([("Power", "+X +Y")])
    (approving, seen) = (studio.approval(number), Seen.of(Basis { versions: [1], revision: 1 }))
    revising =
      Server.proposals.revise(number, seen, [part(studio.ids["Power"], "VW")], "Second thoughts")
    simulate(only: [], () => {
      replies = tasks.map_index(2, i => {
        if i == 0 { studio.di.post_call(approving) } else { studio.sam.post_call(revising) }
      })

      (is_approved, is_revised) = (replies[0].status() < 300, replies[1].status() < 300)
      expect is_approved != is_revised
      expect studio.order("Power") == if is_approved { "ABCDEXY" } else { "ABCDE" }
    })
  })
}

test "an approval is saved whole and once, even if the server crashes or its disk fails" {
  play(() => {
    studio = open_small_studio()
    approving = studio.approval(studio.propose([("Power", "+X +Y")]))
    same_call = studio.di.with_header("idempotency-key", "k1")
    _ = simulate(() => same_call.post_call(approving))
    same_call.send(approving)
    expect studio.order("Power") == "ABCDEXY" and studio.category("Power").version == 2
  })
}

// ## Through the page

test "a director has to write a waiver to approve daily repeats" with test_tabs {
  play(() => {
    studio = open_small_studio()
    tab = studio.di.open_tab("/changes/{studio.propose([("Power", "+X")])}")
    tab.type("Your waiver", each("", "  "))
    tab.click("Approve with waiver")
    expect tab.has_text(css(".action-bar"), "this needs your written waiver")
    tab.type("Your waiver", "Launch week")
    tab.set_network(each(:ok, :lost_reply(1)))
    tab.click("Approve with waiver")
    expect becomes_true(45s, () => tab.is_visible("Approved. It goes on air on Tue, Mar 2."))
    expect tab.is_visible("The director's waiver: Launch week") and not tab.is_visible("Return…")
    expect studio.order("Power") == "ABCDEX"
  })
}

test "a change that leaves songs stuck in one hour is a near repeat, and needs no waiver"
    with test_tabs {
  play(() => {
    var studio = open_small_studio()
    order = List.filled_by(71, n => song("{n}"))
    studio.ids["Gold"] = add_category(studio.di, "Gold", order, all_day([15]))
    tab = studio.di.open_tab("/changes/{studio.propose([("Gold", "+X")])}")
    expect tab.texts(css(".side-chart .badge")) == ["No repeats", "Near repeats"]
    expect tab.texts(css(".finding p")) == [
      "Some songs play three times or more in the two weeks, always in the same hour.",
      "For no repeats, go to 71 songs (1 fewer) or 73 songs (1 more).",
    ]

    for day in [1, 4, 7, 10, 13] { expect marked_hours(tab, day, "again", ".with") == [0] }
    expect tab.count(css(".with .mark-playing, .without .mark-again")) == 0
    tab.click("Approve")
    expect tab.is_visible("Approved. It goes on air on Tue, Mar 2.")
  })
}

test "a director whose screen is overtaken has to ask for a fresh projection" with test_tabs {
  play(() => {
    studio = open_small_studio()
    (first, second) =
      (studio.propose([("Power", "+U +V")]), studio.propose([("Power", "+W +X -A -B")]))
    tab = studio.di.open_tab("/changes/{second}")
    expect tab.is_visible("No repeats with 5 songs")

    // The press is on its way when another director approves the first change.
    other = invited("al", :director).0
    tab.set_network(:late_request(2s))
    tab.click("Approve")
    other.send(studio.approval(first))
    tab.set_network(:ok)
    wait(5s)
    expect tab.has_text(css("body"), "Another change to Power was approved first.")
    expect studio.order("Power") == "ABCDEUV" and not tab.is_visible("Approve")
    expect tab.texts(css(".overtaken strong")) == ["Add “U” and “V”"]
      and tab.count(css(".chart")) == 0

    tab.click("Show a fresh projection")
    expect tab.is_visible("Near repeats with 7 songs")
    tab.click("Approve")
    expect studio.order("Power") == "WXCDEUV"
    expect tab.texts(css(".step"))
      == ["sam proposed it", "di drew a fresh projection", "di approved it"]
  })
}

test "a director is stopped once if the change is revised while they look at it" with test_tabs {
  play(() => {
    studio = open_small_studio()
    number = studio.propose([("Power", "+X -A")])
    tab = studio.di.open_tab("/changes/{number}")
    studio.revise(number, [("Power", "+Y -B")])
    expect becomes_true(15s, () => tab.is_visible("Add “Y”, drop “B”"))
    tab.click("Approve")
    expect studio.order("Power") == "ABCDE"
    tab.click("Approve")
    expect studio.order("Power") == "AYCDE"
  })
}

test "a change is returned with a note, revised and withdrawn" with test_tabs {
  play(() => {
    studio = open_small_studio()
    address = "/changes/{studio.propose([("Power", "+X")])}"
    (di, sam) = (studio.di.open_tab(address), studio.sam.open_tab(address))
    expect not di.is_visible("Revise") and not sam.is_visible("Return…")
    di.click("Return…")
    di.type("What should sam do differently?", "Go to seven")
    di.click("Return it")
    expect di.is_visible("Returned") and not di.is_visible("Return…")

    sam.click("Revise")
    expect sam.is_visible("di returned it: Go to seven")
    expect sam.value("Why this change?") == "It tested well"
    add_song(sam, "Y")
    sam.click("Send to the director")
    expect becomes_true(
      15s,
      () => di.is_visible("Near repeats with 7 songs") and di.is_visible("Approve"),
    )

    sam.click("Withdraw")
    sam.click("Withdraw it")
    expect becomes_true(15s, () => di.is_visible("Withdrawn") and not di.is_visible("Approve"))
  })
}

test "a screen that was left open overnight shows the new day's projection before it approves"
    with test_tabs {
  play(() => {
    studio = open_small_studio()
    wait(14h + 55m)
    tab = studio.di.open_tab("/changes/{studio.propose([("Power", "+X +Y")])}")
    expect tab.is_visible("Two weeks from Tue, Mar 2")
    wait(10m)
    tab.click("Approve")
    expect studio.order("Power") == "ABCDE" and tab.is_visible("Two weeks from Wed, Mar 3")
    tab.click("Approve")
    expect tab.is_visible("Approved. It goes on air on Wed, Mar 3.")
  })
}
