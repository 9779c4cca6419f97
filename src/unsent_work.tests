// What someone has put together on a screen is still there when they come back, until it's saved.
import calls { Seen }
import json
import test_tabs { BrowserTab, css }
import server/scenarios { TestClient, becomes_true, wait }
import ../share/slots { Slots, all_hours }
import ./helpers/page { add_or_clear, add_song, items_on }
import ./helpers/studio { Studio, open_small_studio, open_studio }
import ./main { play }
import ./reviews
import ./setup

with scenarios, test_tabs

type Work = proposal | revision | trial | new_category | new_slots
type Detour = reload | link_and_back | link_and_link

fn address_of(studio: Studio, work: Work) -> Text {
  match work {
    :proposal | :trial => "/categories/{studio.ids["Power"]}/change"
    :revision => "/changes/1/revise"
    :new_category => "/new-category"
    :new_slots => "/categories/{studio.ids["Power"]}/settings"
  }
}

fn begin(studio: Studio, work: Work) -> BrowserTab {
  _ = studio.propose([("Power", "+W")])
  person = if work is :proposal | :revision { copy studio.sam } else { copy studio.di }
  tab = person.open_tab(address_of(studio, work))
  match work {
    :proposal | :revision | :trial => {
      add_song(tab, "X")
      tab.click("Drop B")
      if work is not :trial { tab.type("Why this change?", "B is burnt out") }
    }
    :new_category => {
      tab.type("Name", "Gold")
      tab.type("Color", "teal")
      tab.type("Songs, in order", "Wren - One\nOkoro - Two\nWren - Three")
      tab.click("The slot at :15")
      tab.click("The 03:00 hour")
    }
    :new_slots => {
      tab.click("The slot at :15")
      tab.click("The 03:00 hour")
    }
  }

  tab
}

// A notice about the work may come and go, so this reads only the work itself.
fn made_on(tab: BrowserTab, work: Work) -> List<Text> {
  fields: [Str] = match work {
    :proposal | :revision => ["Why this change?"]
    :new_category => ["Name", "Color", "Songs, in order"]
    :trial | :new_slots => []
  }

  fields.map(field => tab.value(field))
    + tab.texts(css(".change-list li, .finding h2"))
    + ["{tab.count(css(".day-grid .chosen"))} slots"]
}

test "unsent work is there after a reload, or a visit to another screen" {
  set_time_limit(2m)
  (work, detour) = (each(Work.all), each(Detour.all))
  play(() => {
    studio = open_small_studio()
    tab = begin(studio, work)
    made = made_on(tab, work)
    match detour {
      :reload => tab.reload()
      :link_and_back => {
        tab.click("Log")
        tab.back()
      }
      :link_and_link => {
        tab.click("Log")
        tab.visit(address_of(studio, work))
      }
    }

    expect made_on(tab, work) == made
  })
}

test "work that has come back can be saved, and is then gone" {
  work = each(Work.proposal, Work.revision, Work.new_category, Work.new_slots)
  play(() => {
    studio = open_small_studio()
    tab = begin(studio, work)
    tab.reload()
    match work {
      :new_category => tab.click("Set it up")
      :new_slots => tab.click("Change the slots")
      else => tab.click("Send to the director")
    }

    expect tab.texts(css("h1")) == match work {
      :new_category => ["Gold"]
      :new_slots => ["Power"]
      :revision => ["Add “W” and “X”, drop “B”"]
      else => ["Add “X”, drop “B”"]
    }

    tab.visit(address_of(studio, work))
    expect not tab.is_visible("Discard")
    if work is :proposal { expect tab.count(css(".change-list li")) == 0 }
    if work is :new_category { expect tab.value("Songs, in order") == "" }
  })
}

test "a waiver comes back with its slots, and is saved with them" {
  play(() => {
    studio = open_small_studio()
    tab = studio.di.open_tab(address_of(studio, :new_slots))
    for hour in ["01", "02", "03", "04"] { tab.click("The {hour}:00 hour") }
    tab.click("Change the slots")
    expect tab.has_text(css(".action-bar"), "this needs your written waiver")
    tab.type("Your waiver", "For a week")
    tab.reload()
    tab.click("Change the slots")
    expect tab.is_visible("The director's waiver: For a week")
  })
}

test "a screen for revising shows a revision that's sent from elsewhere" {
  play(() => {
    studio = open_small_studio()
    tab = studio.sam.open_tab("/changes/{studio.propose([("Power", "+X +Y")])}/revise")
    studio.revise(1, [("Power", "+V +W")])
    expect becomes_true(15s, () => tab.texts(css(".change-list strong")) == ["V", "W"])
  })
}

test "a director's unsent slots don't replace another's without a warning" {
  play(() => {
    studio = open_small_studio()
    tab = begin(studio, :new_slots)
    dawn = Slots { hours: [5, 6], minutes: [45] }
    studio.di.send(Server.setup.move_slots(studio.ids["Power"], Seen.of(1), dawn, none))
    wait(5s)
    tab.click("Change the slots")
    expect tab.has_text(css(".action-bar"), "has changed") and studio.category("Power").version == 2
  })
}

test "an addition that's undone and made again goes last, even after a reload" {
  play(() => {
    studio = open_studio()
    tab = studio.sam.open_tab("/changes/{studio.propose([("Power", "-P2 -P4 +X +Y")])}/revise")
    tab.click("Undo X")
    add_song(tab, "X")
    tab.reload()
    expect tab.texts(css(".change-list strong")) == ["Y", "X", "P2", "P4"]
    tab.click("Send to the director")
    studio.approve(1)
    expect studio.opening(5) == "X P5 P1 Y P3"
  })
}

// ## Drafts as real pages stored them, with each category's name in place of its id

const change_draft: [u8] = embed "stored_drafts/change.json"
const edits_draft: [u8] = embed "stored_drafts/edits.json"
const slots_draft: [u8] = embed "stored_drafts/slots.json"

fn open_with_draft(studio: Studio, person: TestClient, draft: [u8]) -> BrowserTab {
  var stored = draft.utf8_lossy()
  for name, id in studio.ids { stored = stored.replace(name.upper_ascii(), id) }
  (fields, tab) = (json.parse(stored), person.open_tab("/"))
  tab.store(:unsent, "stet-draft/{fields.at("id").text()}", stored)
  tab.visit(fields.at("path").text())
  tab
}

// It has a drop of P2, an addition of Q and a new reason.
test "unsent work from an earlier release comes back, and is then kept as any other is" {
  play(() => {
    studio = open_studio()
    _ = studio.propose([("Power", "+W -P1"), ("Current", "+V -C1")], reason: "From the meeting")
    tab = open_with_draft(studio, studio.sam, change_draft)
    expect tab.texts(css(".change-list strong")) == ["W", "V", "Q", "P1", "P2", "C1"]
    tab.click("Undo P2")
    tab.reload()
    expect tab.texts(css(".change-list strong")) == ["W", "V", "Q", "P1", "C1"]
    tab.click("Send to the director")
    expect studio.review(1).reason == "Before the upgrade" and tab.stored_keys(:unsent).is_empty()
  })
}

// It undoes W, drops P2, adds Q, leaves out New and has a new reason.
test "stored edits come back, and can be sent" {
  play(() => {
    studio = open_studio()
    _ = studio.propose([("Power", "+W -P1"), ("Current", "+V -C1"), ("New", "+U")])
    tab = open_with_draft(studio, studio.sam, edits_draft)
    tab.click("Send to the director")
    expect tab.texts(css(".change-list strong")) == ["Q", "V", "P1", "P2", "C1"]
    expect studio.review(1).reason == "Before the upgrade" and tab.stored_keys(:unsent).is_empty()
  })
}

test "stored slots come back with their waiver, and can be saved" {
  play(() => {
    studio = open_studio()
    open_with_draft(studio, studio.di, slots_draft).click("Change the slots")
    power = studio.category("Power")
    expect power.rotation.slots.hours == [0] + all_hours[5..] and power.waiver == "For a week"
  })
}

// ## A song that's typed, but not added

test "Send stops for a song that's typed but not added, and keeps everything" {
  is_revision = each(false, true)
  play(() => {
    studio = open_studio()
    if is_revision { _ = studio.propose([("Current", "-C2")]) }
    tab = studio.sam.open_tab(
      if is_revision { "/changes/1/revise" } else { "/categories/{studio.ids["Current"]}/change" }
    )
    if is_revision { tab.click("Drop C2") }
    before = studio.di.send(Server.reviews.all())
    tab.click("Drop C1")
    tab.type("Title to add", "Fresh")
    tab.type("Artist to add", "The Band")
    tab.type("Why this change?", "C1 is burnt out")
    tab.click("Send to the director")
    expect tab.is_visible(add_or_clear) and studio.di.send(Server.reviews.all()) == before
    expect tab.is_checked("Drop C1")
    expect ["Title to add", "Artist to add", "Why this change?"].map(field => tab.value(field))
      == ["Fresh", "The Band", "C1 is burnt out"]

    tab.click("Add")
    expect not tab.is_visible(add_or_clear)
    tab.click("Send to the director")
    expect items_on(studio.di.open_tab("/changes/1")) == ["Add Fresh The Band", "Drop C1 The Band"]
  })
}

test "either field stops it, but only with something that shows" {
  (title, artist, is_stopped) = each(
    ("Fresh", "", true),
    (" ", "Wren", true),
    (" ", "", false),
    ("\u{200b}", "\u{2800}", false),
  )
  play(() => {
    studio = open_small_studio()
    tab = begin(studio, :proposal)
    tab.type("Title to add", title)
    tab.type("Artist to add", artist)
    tab.click("Send to the director")
    expect tab.is_visible(add_or_clear) == is_stopped
    expect (tab.address() == "/changes/2") != is_stopped
  })
}

test "work that Send stopped for is still there after a reload, and the typed song is quoted" {
  play(() => {
    tab = begin(open_small_studio(), :proposal)
    made = made_on(tab, :proposal)
    tab.type("Title to add", "Fresh")
    tab.click("Send to the director")
    tab.reload()
    expect made_on(tab, :proposal) == made and tab.screen().contains("You had typed: “Fresh”")
  })
}

test "Send says so too if that song is all that there is" {
  play(() => {
    studio = open_small_studio()
    tab = studio.sam.open_tab(address_of(studio, :proposal))
    tab.type("Title to add", "Fresh")
    tab.type("Why this change?", "New single")
    tab.click("Send to the director")
    expect tab.is_visible(add_or_clear)
  })
}

test "nothing can be entered while Send is on its way, and it can again if that's refused" {
  play(() => {
    studio = open_small_studio()
    tab = begin(studio, :proposal)
    tab.set_network(:late_request(5s), only: "proposals/send")
    tab.click("Send to the director")
    controls: [Str] = ["Drop C", "Title to add", "Artist to add", "Undo X"]
    expect controls.all(control => tab.is_disabled(control))

    studio.approve(studio.propose([("Power", "+Y +Z")]))
    wait(15s)
    expect tab.has_text(css("form.action-bar"), "changed")
      and studio.propose([("Power", "+V")]) == 3
    expect controls.all(control => tab.is_enabled(control))
  })
}
