import test_tabs { css }
import server/scenarios { becomes_true, kill, start }
import ../share/change { Change }
import ../share/parts { part }
import ../share/rotation { lettered }
import ../share/songs { Song }
import ./account { joined }
import ./helpers/page { add_song, marked_hours }
import ./helpers/studio { add_category, all_day, open_small_studio, open_studio }
import ./main { play }
import ./people { invited }

with scenarios

test "only a scheduler proposes, and a proposal changes nothing on air" {
  play(() => {
    studio = open_small_studio()
    sending = Server.proposals.send(
      Seen.of(Basis { versions: [1] }),
      [part(studio.ids["Power"], "X")],
      "Why not",
    )
    for other in [copy studio.di, joined("pat")] {
      expect other.send(sending) fails e and e.message == "Only a scheduler can propose a change."
    }

    expect studio.sam.send(sending) == 1 and studio.propose([("Power", "-A")]) == 2
    expect studio.category("Power").version == 1
  })
}

test "a change that doesn't fit is refused, whether it's new or revised" {
  play(() => {
    studio = open_small_studio()
    expect studio.propose([("Power", "")]) fails e
      and e.message == "Power: Add or drop at least one song."
    expect studio.propose([("Power", "-A -B -C -D -E")]) fails e
      and e.message.contains("with no song")
    expect studio.revise(studio.propose([("Power", "+X")]), [("Power", "+A")]) fails e
      and e.message.contains("already in")
  })
}

test "a song isn't added again because it was pasted with a no-break space" {
  play(() => {
    studio = open_small_studio()
    pasted = Change { adds: [Song { title: "A", artist: "The\u{a0}Band" }] }
    expect studio.propose_change("Power", pasted) fails e and e.message.contains("already in")
  })
}

test "only its author revises or withdraws a proposal, and not from a screen that's behind" {
  play(() => {
    studio = open_small_studio()
    (number, (sue, _)) = (studio.propose([("Power", "+X")]), invited("sue", :scheduler))
    revising = Server.proposals.revise(
      number,
      Seen.of(Basis { versions: [1], revision: 1 }),
      [part(studio.ids["Power"], "Y")],
      "Mine",
    )
    for other in [copy studio.di, sue] {
      expect other.send(revising) fails e and e.kind is :forbidden
      expect other.send(Server.proposals.withdraw(number, Seen.of(1))) fails e
        and e.kind is :forbidden
    }

    studio.sam.send(revising)
    expect studio.revise(number, [("Power", "+Z")]) fails e and e.code == "changed_elsewhere"
    expect studio.sam.send(Server.proposals.withdraw(number, Seen.of(1))) fails e
      and e.code == "changed_elsewhere"
    studio.sam.send(Server.proposals.withdraw(number, Seen.of(2)))
    expect studio.revise(number, [("Power", "+Z")], revision: 2) fails e
      and e.message == "This change has been withdrawn."
  })
}

test "a proposal is saved once, even if it's sent again after the server is killed" {
  play(() => {
    studio = open_small_studio()
    same_call = studio.sam.with_header("idempotency-key", "k1")
    sending = Server.proposals.send(
      Seen.of(Basis { versions: [1] }),
      [part(studio.ids["Power"], "X")],
      "New",
    )
    expect same_call.send(sending) == 1
    kill()
    start([])
    expect same_call.send(sending) == 1 and studio.propose([("Power", "+Y")]) == 2
  })
}

// ## Through the page

test "a scheduler sees one more song lock the others in place, and a swap leave them alone"
    with test_tabs {
  play(() => {
    studio = open_small_studio()
    tab = studio.sam.open_tab("/categories/{studio.ids["Power"]}")
    tab.click("Propose a change")
    expect tab.is_disabled("Send to the director")
    add_song(tab, "X")
    expect tab.is_visible("Daily repeats with 6 songs")
    expect tab.texts(css(".side-chart .badge")) == ["No repeats", "Daily repeats"]
    expect marked_hours(tab, 2, "playing", ".without") == [1, 3, 6, 8, 11, 13, 16, 18, 21, 23]
    expect marked_hours(tab, 2, "daily", ".with") == [0, 3, 6, 9, 12, 15, 18, 21]

    tab.click("Drop B")
    expect tab.is_visible("No repeats with 5 songs")
    expect marked_hours(tab, 2, "playing", ".with") == [1, 3, 6, 8, 11, 13, 16, 18, 21, 23]
    expect tab.texts(css("tbody td:nth-child(2)")) == ["A", "X New", "C", "D", "E"]

    tab.type("Why this change?", "B is burnt out")
    tab.set_network(each(:ok, :lost_reply(1)))
    tab.click("Send to the director")
    expect becomes_true(45s, () => tab.is_visible("Sent to the program director."))
    expect studio.propose([("Power", "+Y")]) == 2
  })
}

test "a mistake in a change is explained, and can be undone" with test_tabs {
  play(() => {
    studio = open_small_studio()
    tab = studio.sam.open_tab("/categories/{studio.ids["Power"]}/change")
    add_song(tab, "a")
    expect tab.is_visible("“a” by The Band is already there.") and tab.value("Title to add") == "a"
    for title in ["A", "B", "C", "D", "E"] { tab.click("Drop {title}") }
    expect tab.is_visible("Power: That would leave the category's slots with no song.")
    expect tab.is_disabled("Send to the director")
    tab.click("Undo C")
    expect tab.is_visible("Daily repeats with 1 song") and not tab.is_checked("Drop C")
  })
}

test "a title or an artist that doesn't fit is refused by name" with test_tabs {
  play(() => {
    studio = open_studio()
    tab = studio.sam.open_tab("/categories/{studio.ids["Power"]}/change")
    add_song(tab, "x".repeat(101))
    expect tab.is_visible("Enter a title of up to 100 characters.")
    tab.type("Title to add", "x".repeat(100))
    tab.type("Artist to add", " ")
    tab.click("Add")
    expect tab.is_visible("Enter an artist of up to 100 characters.")
    add_song(tab, "x".repeat(100))
    expect tab.is_visible("Daily repeats with 6 songs")
    expect tab.is_visible("For no repeats, go to 5 songs (1 fewer) or 9 songs (3 more).")
  })
}

test "a song from another category is suggested, and a presenter can only try it" with test_tabs {
  play(() => {
    studio = open_small_studio()
    _ = add_category(studio.di, "Gold", lettered("VWXYZ"), all_day([15]))
    tab = joined("pat").open_tab("/categories/{studio.ids["Power"]}/change")
    tab.type("Title to add", "w")
    tab.click("W – The Band")
    tab.click("Add")
    expect tab.is_visible("Daily repeats with 6 songs")
      and not tab.is_visible("Send to the director")
  })
}

test "a scheduler is stopped once if the category changes while they work" with test_tabs {
  play(() => {
    studio = open_small_studio()
    tab = studio.sam.open_tab("/categories/{studio.ids["Power"]}/change")
    add_song(tab, "X")
    tab.type("Why this change?", "New single")
    studio.approve(studio.propose([("Power", "+Y +Z")]))
    expect becomes_true(15s, () => tab.is_visible("Daily repeats with 8 songs"))
    tab.click("Send to the director")
    expect tab.has_text(css("form.action-bar"), "changed")
    tab.click("Send to the director")
    expect tab.is_visible("Sent to the program director.")
  })
}

test "the songs in an unsent change are still there after a reload" with test_tabs {
  play(() => {
    studio = open_small_studio()
    tab = studio.sam.open_tab("/categories/{studio.ids["Power"]}/change")
    add_song(tab, "X")
    tab.click("Drop B")
    tab.reload()
    expect tab.texts(css(".change-list strong")) == ["X", "B"]
  })
}
