// Takes generated steps in the editor. The director has to get all that was entered and not taken
// back, or else the scheduler has to be told why not.
import test_tabs { BrowserTab, css }
import server/scenarios { wait }
import ./helpers/page { add_or_clear, bring_in, work_on }
import ./helpers/studio { Plan, Studio, open_studio }
import ./main { play }

with scenarios, test_tabs

table Group | title: Str {
  power     | "Power"
  current   | "Current"
  new       | "New"
}

type Number = Int where 1 <= it <= 3

// Another device revises the proposal, while this one has it open or is on another screen.
type Revision = leave_out(Group) | add_first(Group)

type Step =
  | type_song(Group)
  | press_add(Group)
  | tick(Group, Number)
  | leave_out(Group)
  | elsewhere(Revision, is_away: Bool)

type Steps = List<Step> where it.size <= 6
type FewSteps = List<Step> where it.size <= 2

// `saved` has what the proposal does now, as in "+W" and "-P1", and `entered` what the director
// should get. `typed` hasn't been added yet.
type Session {
  studio: Studio,
  tab: BrowserTab,
  saved: List<(Group, Text)>,
  entered: List<(Group, Text)>,
  is_behind: Bool = false,
  typed: Text? = none,
  songs_typed: Int = 0,
}

fn Session.new(is_revision: Bool) -> Session {
  studio = open_studio()
  if not is_revision {
    tab = studio.sam.open_tab("/categories/{studio.ids["Power"]}/change")
    return Session { studio, tab, saved: [], entered: [] }
  }

  _ = studio.propose([("Power", "+W -P1"), ("Current", "+V -C1")])
  tab = studio.sam.open_tab("/changes/1/revise")
  saved: List<(Group, Text)> = [
    (:power, "+W"), (:power, "-P1"), (:current, "+V"), (:current, "-C1"),
  ]
  Session { studio, tab, saved, entered: saved }
}

// The editor has tabs only while it has several categories.
fn Session.reach(self, group: Group) {
  if not @tab.has_text(css(".category-lines"), group.title) {
    bring_in(@tab, group.title)
  } else if @tab.count(css("[role=tab]")) > 0 {
    work_on(@tab, group.title)
  }
}

fn Session.take_step(edit self, step: Step) {
  match step {
    :type_song(group) => {
      @reach(group)
      @songs_typed += 1
      @typed = "X{@songs_typed}"
      @tab.type("Title to add", "X{@songs_typed}")
      @tab.type("Artist to add", "The Band")
    }
    :press_add(group) => if @typed.take() is some(title) {
      @reach(group)
      @tab.click("Add")
      @entered.push((group, "+{title}"))
    }
    :tick(group, number) => {
      @reach(group)
      title = "{group.title[..1]}{number}"
      @tab.click("Drop {title}")
      toggle(edit @entered, (group, "-{title}"))
    }
    :leave_out(group) => if @tab.is_visible("Leave out {group.title}") {
      @tab.click("Leave out {group.title}")
      @entered.retain(it => it.0 != group)
    }
    :elsewhere(revision, is_away) => if not @saved.is_empty() {
      if is_away {
        @take_step(:press_add(:current))
        @tab.click("Log")
      }

      is_revised = @revise_elsewhere(revision)
      if is_away { @tab.visit("/changes/1/revise") } else { wait(15s) }
      @is_behind = (@is_behind or is_revised) and not is_away
    }
  }
}

// Each device's changes stand, and neither takes back what only the other has entered.
fn Session.revise_elsewhere(edit self, revision: Revision) -> Bool {
  match revision {
    :leave_out(group) => {
      gone = @saved.filter(it => it.0 == group)
      if gone.is_empty() or gone.size == @saved.size { return false }
      @saved.retain(it => not gone.has(it))
      @entered.retain(it => not gone.has(it))
    }
    :add_first(group) => {
      @songs_typed += 1
      @saved.insert(0, (group, "+X{@songs_typed}"))
      @entered.push((group, "+X{@songs_typed}"))
    }
  }

  plan: Plan = Set.of(@saved.map(it => it.0)).keys().map(group => {
    (Text(group.title), @saved.filter(it => it.0 == group).map(it => it.1).join(" "))
  })

  @studio.revise(1, plan, revision: @studio.review(1).projected.revision)
  true
}

fn toggle(edit entered: List<(Group, Text)>, entry: (Group, Text)) {
  if entered.has(entry) { entered.retain(it => it != entry) } else { entered.push(entry) }
}

fn Session.send(edit self) {
  @tab.type("Why this change?", "Time for a change")
  if @typed is not none {
    @tab.click("Send to the director")
    expect @tab.is_visible(add_or_clear)
    @take_step(:press_add(:new))
  }

  if @entered.is_empty() { @take_step(:tick(:new, 1)) }
  @tab.click("Send to the director")
  if @is_behind and @tab.has_text(css("form.action-bar"), "has changed since you opened it") {
    @tab.click("Send to the director")
  }

  expect @tab.address() == "/changes/1"
  parts = @studio.review(1).summary.parts
  for group in Group.all {
    change = parts.first_where(part => part.category_id == @studio.ids[group.title])?.change
    sent = change.map(it => {
      it.adds.map(song => "+{song.title}") + it.drops.map(song => "-{song.title}")
    })

    expect (sent else []).sorted() == @entered.filter(it => it.0 == group).map(it => it.1).sorted()
  }
}

fn try_steps(is_revision: Bool, steps: [Step]) {
  play(() => {
    var session = Session(is_revision)
    for step in steps { session.take_step(step) }
    session.send()
  })
}

test "nothing that's entered is left out without a word" (is_revision: Bool, steps: Steps) {
  set_time_limit(5m)
  try_steps(is_revision, steps)
}

test "nor is it if another device revises the proposal meanwhile" (
  before: FewSteps,
  revision: Revision,
  is_away: Bool,
  after: Step,
) {
  set_time_limit(5m)
  try_steps(true, before + [Step.elsewhere(revision, is_away), after])
}

test "nor if each device leaves out a different one of its two categories" {
  (left_out, is_away) = (each(Group.power, Group.current), each(false, true))
  other = if left_out is :power { Group.current } else { Group.power }
  try_steps(true, [:leave_out(left_out), :elsewhere(:leave_out(other), is_away)])
}

test "a song that's typed outlasts a turn to another category, and leaving its own out" {
  try_steps(each(false, true), [:type_song(:power), :tick(:current, 2), :leave_out(:power)])
}
