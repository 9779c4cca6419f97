import test_tabs { css }
import server/scenarios
import ./account { joined }
import ./decisions { approval }
import ./main { play }
import ./proposals { open_desk }

test "a category's history has each approved change and its waiver, newest first"
    with scenarios, test_tabs {
  play(() => {
    desk = open_desk()
    desk.di.send(approval(desk.propose("XY", drops: "B"), waiver: "Launch week"))
    desk.di.send(approval(desk.propose(drops: "X"), version: 2))
    _ = desk.propose("Z")

    tab = joined("pat").open_tab("/categories/{desk.power}")
    expect tab.texts(css(".history strong")) == [
      "Drop “X”",
      "Add “X” and “Y”, drop “B”",
      "Set up with 48 slots a day, at :00 :30, every hour",
    ]
    expect tab.texts(css(".history small"))[1] == "6 songs from Tue, Mar 2 · di"
    expect tab.texts(css(".history .written")) == ["Waiver: Launch week"]
    expect desk.sam.open_tab("/categories/{desk.power}").texts(css(".history small"))[1]
      == "6 songs from Tue, Mar 2 · di · Change 1"
  })
}
