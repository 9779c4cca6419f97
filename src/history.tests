import test_tabs { css }
import server/scenarios
import ./account { joined }
import ./helpers/studio { exchange, lopsided, open_small_studio, open_studio, usual_reason }
import ./main { play }

test "a category's history has each approved change and its waiver, newest first"
    with scenarios, test_tabs {
  play(() => {
    studio = open_small_studio()
    studio.approve(studio.propose([("Power", "+X +Y -B")]), ["Launch week"])
    studio.approve(studio.propose([("Power", "-X")]), versions: [2])
    _ = studio.propose([("Power", "+Z")])

    tab = joined("pat").open_tab("/categories/{studio.ids["Power"]}")
    expect tab.texts(css(".history strong")) == [
      "Drop “X”",
      "Add “X” and “Y”, drop “B”",
      "Set up with 48 slots a day, at :00 :30, every hour",
    ]
    expect tab.texts(css(".history small"))[1] == "6 songs from Tue, Mar 2 · di"
    expect tab.texts(css(".history .written")) == ["Waiver: Launch week"]
    expect studio.sam.open_tab("/categories/{studio.ids["Power"]}").texts(css(".history small"))[1]
      == "6 songs from Tue, Mar 2 · di · Change 1"
  })
}

test "a presenter reads where a song came from or went, and no number or reason"
    with scenarios, test_tabs {
  play(() => {
    studio = open_studio()
    studio.approve(studio.propose(exchange))
    tab = joined("pat").open_tab("/categories/{studio.ids["Power"]}")
    expect tab.texts(css(".history li:first-child :is(strong, small, p)")) == [
      "Add “C10”, drop “P4”",
      "5 songs from Wed, Mar 3 · di",
      "“C10” came from Current.",
      "“P4” went to Current.",
    ]

    expect not tab.screen().contains(usual_reason)
  })
}

test "a history has only the category's own moves and waiver" with scenarios, test_tabs {
  play(() => {
    studio = open_studio()
    studio.approve(studio.propose(lopsided), [none, "Six is fine", none, "So is twelve"])
    studio.approve(
      studio.propose([("New", "+C2 +r2 +C3 +X"), ("Current", "-C2 -C3"), ("Recurrent", "-R2")]),
      ["Any", "Any", "Any"],
    )
    (tab, notes) = (joined("pat").open_tab("/categories/{studio.ids["Power"]}"), css(".history p"))
    expect tab.texts(notes) == ["“C1” came from Current.", "Waiver: Six is fine"]
    tab.visit("/categories/{studio.ids["New"]}")
    expect tab.texts(css(".history .moved"))
      == ["“C2”, “C3” came from Current.", "“r2” came from Recurrent.", "“R1” came from Recurrent."]
    tab.visit("/categories/{studio.ids["Current"]}")
    expect tab.texts(notes)
      == ["“C2”, “C3” went to New.", "“C1” went to Power.", "Waiver: So is twelve"]
  })
}

test "a history shows its latest five lines, until all are asked for" with scenarios, test_tabs {
  play(() => {
    studio = open_studio()
    for n in 1..=5 { studio.approve(studio.propose([("Power", "+X{n} -P{n}")])) }
    (tab, lines) =
      (studio.sam.open_tab("/categories/{studio.ids["Power"]}"), css(".history strong"))
    swaps = [5, 4, 3, 2, 1].map(n => "Add “X{n}”, drop “P{n}”")
    expect tab.texts(lines) == swaps
    tab.click("Show all 6")
    expect tab.texts(lines) == swaps + ["Set up with 48 slots a day, at :00 :30, every hour"]
    expect studio.opening(5) == "X4 X5 X1 X2 X3"
  })
}
