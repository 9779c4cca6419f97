import test_tabs { css }
import server/scenarios { wait }
import ./account { joined }
import ./categories { marked_hours }
import ./decisions { approval }
import ./main { play }
import ./proposals { open_desk }

with scenarios

test "an approved change keeps the projection and the waiver that it was approved with"
    with test_tabs {
  play(() => {
    desk = open_desk()
    desk.di.send(approval(desk.propose("X"), waiver: "Launch week"))
    desk.di.send(approval(desk.propose("Y"), version: 2))
    wait(48h)

    tab = desk.sam.open_tab("/changes/1")
    expect tab.is_visible("Two weeks from Tue, Mar 2")
      and tab.is_visible("Daily repeats with 6 songs")
    expect tab.is_visible("The director's waiver: Launch week")
    expect tab.texts(css(".step")) == ["sam proposed it", "di approved it"]
    expect marked_hours(tab, 14, "daily", "#with") == [0, 3, 6, 9, 12, 15, 18, 21]
  })
}

test "a change that has been overtaken is shown on the category as it is now, or says why not"
    with test_tabs {
  play(() => {
    desk = open_desk()
    (fits, clashes) = (desk.propose("X"), desk.propose(drops: "A"))
    desk.di.send(approval(desk.propose("STU", drops: "A")))
    expect desk.sam.open_tab("/changes/{fits}").is_visible("Daily repeats with 8 songs")
    expect desk.sam.open_tab("/changes/{clashes}").is_visible(
      "This change no longer fits. “A” by The Band isn't in the category, so it can't be dropped."
    )

    review = desk.di.send(Server.reviews.one(fits))
    expect review.outcome is :needs_refresh([entry]) and entry.size == 7
  })
}

test "a presenter can't open a change, and a wrong number finds none" with test_tabs {
  play(() => {
    desk = open_desk()
    tab = joined("pat").open_tab("/changes/{desk.propose("X")}")
    expect tab.is_visible("Only schedulers and program directors can see proposed changes.")
    expect desk.sam.open_tab("/changes/2").is_visible("There's no such change.")
  })
}
