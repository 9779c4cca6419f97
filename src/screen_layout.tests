// The scheduler's and the director's screens, as Chromium lays them out.
import test_tabs { BrowserTab, css }
import server/scenarios
import ./helpers/studio { Studio, open_studio }
import ./main { play }

with scenarios, test_tabs

fn open_both(studio: Studio, number: Int) -> List<BrowserTab> {
  [studio.sam.open_tab("/changes/{number}/revise"), studio.di.open_tab("/changes/{number}")]
}

test "at 1280 by 800, the bar of buttons is above all the charts or below them" {
  set_time_limit(2m)
  play(() => {
    studio = open_studio()
    for tab in open_both(studio, studio.propose([("Power", "+C1"), ("Current", "-C1")])) {
      tab.resize(1280, 800)
      (bar, sections) =
        (tab.bounding_box(css(".action-bar")), tab.bounding_boxes(css(".comparison")))
      expect bar.y + bar.height <= sections[0].y or bar.y >= sections[1].y + sections[1].height
    }
  })
}

test "on New category and Settings, the bar of buttons is between the slots and the charts" {
  set_time_limit(2m)
  play(() => {
    studio = open_studio()
    adding = studio.di.open_tab("/new-category")
    adding.type("Songs, in order", "Wren - One\nOkoro - Two\nWren - Three")
    for tab in [adding, studio.di.open_tab("/categories/{studio.ids["Power"]}/settings")] {
      tab.click("The slot at :15")
      for height in [500, 800, 1100] {
        tab.resize(1280, height)
        (slots, bar) = (tab.bounding_box(css(".day-grid")), tab.bounding_box(css(".action-bar")))
        expect slots.y + slots.height <= bar.y
        expect bar.y + bar.height <= tab.bounding_boxes(css(".chart"))[0].y
      }
    }
  })
}

test "twelve categories with the longest names fit a phone" {
  set_time_limit(2m)
  play(() => {
    var studio = open_studio()
    plan = studio.add_crowd(12)
    for tab in open_both(studio, studio.propose(plan)) {
      tab.resize(360, 740)
      expect tab.count(css(".chart")) == 24 and not tab.overflows_horizontally(css("html"))
    }
  })
}
