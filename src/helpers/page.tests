// What a scene does on the page, and what it reads there.
import test_tabs { BrowserTab, css }

with test_tabs

// ## In the editor

pub fn add_song(tab: BrowserTab, title: Str) {
  tab.type("Title to add", title)
  tab.type("Artist to add", "The Band")
  tab.click("Add")
}

pub fn work_on(tab: BrowserTab, name: Str) { tab.click(css("[role=tab]", text: name)) }

pub fn bring_in(tab: BrowserTab, name: Str) {
  tab.click("Bring in a category")
  tab.click("Bring in {name}")
}

pub fn move_song(tab: BrowserTab, title: Str, to: Str) {
  tab.click("Move {title}")
  tab.click("To {to}")
}

pub const add_or_clear =
  "Press Add to add the song that you've typed, or clear its title and artist."

// ## Reading a screen

// A line for each category in a proposal, with its size and verdict before and after.
pub fn lines_on(tab: BrowserTab) -> List<Text> { tab.texts(css(".category-lines li")) }

// A proposal's moves, additions and drops.
pub fn items_on(tab: BrowserTab) -> List<Text> { tab.texts(css(".change-list li")) }

// Reads the hours that have a mark from one row of a chart. The first day is 1.
pub fn marked_hours(tab: BrowserTab, day: Int, mark: Str, within: Str = "main") -> List<Int> {
  row = "{within} .chart .day:nth-child({day + 1})"
  List
    .filled_by(24, hour => Int(hour))
    .filter(hour => tab.count(css("{row} .mark-{mark}[data-hour='{hour}']")) == 1)
}
