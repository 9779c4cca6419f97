// A song that's dropped and added again, in another spelling, keeps its own place.
import test_tabs { css }
import server/scenarios
import ./helpers/page { add_song }
import ./helpers/studio { open_studio }
import ./main { play }

with scenarios

test "two corrected songs keep their places, whichever is corrected first" with test_tabs {
  numbers = each([4, 3], [3, 4])
  play(() => {
    studio = open_studio()
    sam = studio.sam.open_tab("/categories/{studio.ids["Power"]}/change")
    for number in numbers {
      sam.click("Drop P{number}")
      add_song(sam, "p{number}")
    }

    sam.type("Why this change?", "As they're on the sleeve")
    sam.click("Send to the director")
    di = studio.di.open_tab("/changes/1")
    expect di.texts(css("tbody .row-link")) == ["P1", "P2", "p3", "p4", "P5"]
    di.click("Approve")
    expect studio.opening(5) == "p4 P5 P1 P2 p3"
  })
}

test "the other additions take the other dropped places in turn, and the rest join the end" {
  (changes, needs_waiver, expected) = each(
    ("-P1 -P4 +p4 +X", false, "p4 P5 X P2 P3"),
    ("-P1 -P4 +p4", true, "p4 P5 P2 P3"),
    ("-P2 +X +p2", true, "P4 P5 X P1 p2 P3"),
    ("-P4 -P2 +X +Y", false, "Y P5 P1 X P3"),
    ("-P4 -P3 +P4! +P3!", false, "P3! P5 P1 P2 P4!"),  // A mended typo makes a different song.
  )
  play(() => {
    studio = open_studio()
    number = studio.propose([("Power", changes)])
    if needs_waiver {
      expect studio.approve(number) fails e and e.message.contains("written waiver")
    }

    studio.approve(number, if needs_waiver { ["For a week"] } else { [] })
    expect studio.opening(expected.words().list().size) == expected
  })
}

test "a correction isn't shown as a move, even beside one" with test_tabs {
  play(() => {
    studio = open_studio()
    number = studio.propose([("Power", "+C1 +p4 -P1 -P4"), ("Current", "+F -C1")])
    tab = studio.di.open_tab("/changes/{number}")
    expect tab.texts(css("h1")) == ["Move “C1”, add “p4” and “F”, drop “P1” and “P4”"]
    tab.click("Approve")
    expect studio.opening(5) == "p4 P5 C1 P2 P3"
    tab.visit("/categories/{studio.ids["Power"]}")
    expect tab.texts(css(".history .moved")) == ["“C1” came from Current."]
  })
}
