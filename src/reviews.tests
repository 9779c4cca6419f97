import calls { Seen }
import test_tabs { css }
import server/scenarios { becomes_true, wait }
import ../share/change { Change }
import ../share/rotation { lettered, march, song }
import ./account { joined }
import ./decisions
import ./helpers/page { marked_hours }
import ./helpers/studio { Studio, add_category, all_day, open_small_studio, open_studio }
import ./main { play }
import ./people { invited }
import ./proposals

with scenarios

test "an approved change keeps the projection and the waiver that it was approved with"
    with test_tabs {
  play(() => {
    studio = open_small_studio()
    studio.approve(studio.propose([("Power", "+X")]), ["Launch week"])
    studio.approve(studio.propose([("Power", "+Y")]), versions: [2])
    wait(48h)

    tab = studio.sam.open_tab("/changes/1")
    expect tab.is_visible("Two weeks from Tue, Mar 2")
      and tab.is_visible("Daily repeats with 6 songs")
    expect tab.is_visible("The director's waiver: Launch week")
    expect tab.texts(css(".step")) == ["sam proposed it", "di approved it"]
    expect marked_hours(tab, 14, "daily", ".with") == [0, 3, 6, 9, 12, 15, 18, 21]
  })
}

test "a change that has been overtaken is shown on the category as it is now, or says why not"
    with test_tabs {
  play(() => {
    studio = open_small_studio()
    (fits, clashes) = (studio.propose([("Power", "+X")]), studio.propose([("Power", "-A")]))
    studio.approve(studio.propose([("Power", "+S +T +U -A")]))
    expect studio.sam.open_tab("/changes/{fits}").is_visible("Daily repeats with 8 songs")
    expect studio.sam.open_tab("/changes/{clashes}").is_visible(
      "This change no longer fits. Power: “A” by The Band isn't in the category, so it can't be dropped."
    )

    review = studio.di.send(Server.reviews.one(fits))
    expect review.outcome is :needs_refresh([power])
      and power.entries is [entry]
      and entry.size == 7
  })
}

test "a withdrawn change has no projection, and can't be revised" with test_tabs {
  play(() => {
    studio = open_studio()
    studio.sam.send(Server.proposals.withdraw(studio.propose([("Power", "+X")]), Seen.of(1)))
    tab = studio.sam.open_tab("/changes/1")
    expect tab.is_visible("This change was withdrawn, so there's nothing to project.")
    tab.visit("/changes/1/revise")
    expect tab.is_visible("Only its scheduler can revise a change, and only while it's open.")
  })
}

test "what someone may do is sent under the name that an open page knows" {
  play(() => {
    studio = open_small_studio()
    reply = studio.sam.post_call(Server.reviews.one(studio.propose([("Power", "+X")])))
    expect reply.contains(`"moves":["revise","withdraw"]`)
  })
}

test "a presenter can't open a change, and a wrong number finds none" with test_tabs {
  play(() => {
    studio = open_small_studio()
    tab = joined("pat").open_tab("/changes/{studio.propose([("Power", "+X")])}")
    expect tab.is_visible("Only schedulers and program directors can see proposed changes.")
    expect studio.sam.open_tab("/changes/2").is_visible("There's no such change.")
  })
}

// Leaves a change in each state that one can be in.
fn busy_studio() -> Studio {
  studio = open_small_studio()
  _ = studio.propose([("Power", "+W")])
  studio.approve(studio.propose([("Power", "+X +Y")]))
  studio.di.send(
    Server.decisions.send_back(studio.propose([("Power", "-A")]), Seen.of(1), "Keep it")
  )
  studio.sam.send(Server.proposals.withdraw(studio.propose([("Power", "+Z")]), Seen.of(1)))
  _ = studio.propose([("Power", "-A -B -C")])
  _ = studio.propose([("Power", "+M +N")])
  studio
}

test "each person's overview has what's in their hands" with test_tabs {
  play(() => {
    studio = busy_studio()
    (di, sam) = (studio.di.open_tab("/"), studio.sam.open_tab("/"))
    expect di.texts(css(".queue a")) == ["Add “W”", "Drop 3 songs", "Add “M” and “N”"]
    expect di.texts(css(".queue .badge"))
      == ["Needs a fresh projection", "Daily repeats", "No repeats"]
    expect di.texts(css(".to-do")) == ["3"] and sam.texts(css(".to-do")) == ["1"]
    expect sam.texts(css("[aria-label='Returned to you'] a")) == ["Drop “A”"]
    expect invited("sue", :scheduler).0.open_tab("/").count(css(".queue a")) == 3
    expect joined("pat").open_tab("/").count(css(".queue")) == 0

    expect studio.di.open_tab("/categories/{studio.ids["Power"]}").count(css(".queue a")) == 3
    gold = add_category(studio.di, "Gold", lettered("FGHIJ"), all_day([5, 35]))
    expect studio.di.open_tab("/categories/{gold}").count(css(".queue a")) == 0
  })
}

test "the list has every change, newest first, and finds one by any of its songs" with test_tabs {
  play(() => {
    tab = busy_studio().sam.open_tab("/changes")
    expect tab.texts(css("tbody .status"))
      == ["Waiting", "Waiting", "Withdrawn", "Returned", "Approved", "Waiting"]
    expect tab.texts(css("tbody tr:nth-child(5) td"))[..6]
      == ["2", "Add “X” and “Y”", "Power", "sam", "Approved", "Near repeats"]
    tab.type(css("input[type=search]"), "“B”")
    wait(1s)
    expect tab.texts(css("tbody a")) == ["Drop 3 songs"]
  })
}

test "a comment reaches the others, and doesn't hold up an approval" with test_tabs {
  play(() => {
    studio = open_small_studio()
    number = studio.propose([("Power", "+X +Y")])
    (di, sam) = (studio.di.open_tab("/changes/{number}"), studio.sam.open_tab("/changes/{number}"))
    sam.type("Add a comment", "The label called")
    sam.click("Comment")
    expect becomes_true(15s, () => di.is_visible("The label called"))
    di.click("Approve")
    expect di.texts(css(".step")) == ["sam proposed it", "sam commented", "di approved it"]
    expect joined("pat").send(Server.proposals.comment(number, "Hello")) fails e
      and e.kind is :forbidden
  })
}

test "days after a category began, its charts start from tomorrow's place in the order"
    with test_tabs {
  play(() => {
    studio = open_small_studio()
    number = studio.propose([("Power", "+X +Y")])
    wait(24h)

    // Wednesday opens with D, so A is third, or fifth once X and Y follow E.
    tab = studio.di.open_tab("/categories/{studio.ids["Power"]}")
    expect marked_hours(tab, 1, "playing")[..3] == [1, 3, 6]
    tab.visit("/changes/{number}")
    expect marked_hours(tab, 1, "playing", ".without")[..3] == [1, 3, 6]
    expect tab.attribute(css(".with .day:nth-child(2)"), "aria-label")
      == "Wed, Mar 3: 02:00, 05:30, 09:00, 12:30, 16:00, 19:30, 23:00"
    expect tab.texts(css(".without dd")) == ["2 h 30 min", "67", "5 days"]
    expect tab.texts(css(".with dd")) == ["3 h 30 min", "48", "7 days"]

    studio.sam.send(Server.proposals.comment(number, "Any news?"))
    expect studio.di.send(Server.reviews.all()).summaries[0].updated > march(2).start_of_day()
  })
}

test "changes that don't fit in one reply are all counted, and can all be reached" with test_tabs {
  set_time_limit(2m)
  play(() => {
    var studio = open_small_studio()
    large = Change { adds: List.filled_by(490, n => song("{n}")) }
    for _ in 0..11 { _ = studio.propose_change("Power", large) }
    studio.ids["Gold"] = add_category(studio.di, "Gold", lettered("FGHIJ"), all_day([5, 35]))
    _ = studio.propose([("Gold", "+X")])

    tab = studio.di.open_tab("/categories/{studio.ids["Gold"]}")
    expect tab.texts(css(".queue a")) == ["Add “X”"] and tab.texts(css(".to-do")) == ["12"]
    tab.visit("/")
    expect tab.count(css(".queue a")) == 10
    tab.click("Find 2 more under Changes")
    expect tab.is_visible("This list and its search cover changes 2 to 12.")
    tab.click("Earlier changes")
    expect tab.texts(css("tbody td:first-child")) == ["1"] and not tab.is_visible("Earlier changes")
    tab.click("Latest changes")
    expect tab.count(css("tbody tr")) == 11
  })
}

test "a long history is read from its end, and no line is lost" with test_tabs {
  set_time_limit(2m)
  play(() => {
    studio = open_small_studio()
    number = studio.propose([("Power", "+X +Y")])
    for n in 1..=201 { studio.sam.send(Server.proposals.comment(number, "{n}")) }

    tab = studio.di.open_tab("/changes/{number}")
    expect tab.texts(css(".events .written")) == List.filled_by(200, n => "{n + 2}")
    tab.click("Earlier steps")
    expect tab.texts(css(".events .written")) == ["It tested well", "1"]
    expect not tab.is_visible("Earlier steps")
    tab.click("Latest steps")
    tab.click("Approve")
    expect tab.texts(css(".step")).last() == "di approved it"
  })
}
