// The station that a scene starts with, and what its people do there without the page.
import calls { Edit, ExportCall, Seen }
import time { Date }
import server/scenarios { TestClient, wait }
import ../../share/change { Change }
import ../../share/colors { Color }
import ../../share/parts { Part }
import ../../share/rotation { Order, lettered, march, song }
import ../../share/slots { Minutes, Slots, all_hours, clock_time }
import ../../share/songs { Song }
import ../../share/words { Name, Note }
import ../categories
import ../decisions { Projected, Waiver }
import ../history
import ../log
import ../people { invited }
import ../proposals { Basis }
import ../reviews
import ../setup { Label }
import ../station { Settings }

with scenarios

// ## The station

// These minutes of every hour.
pub fn all_day(minutes: Minutes) -> Slots { Slots { hours: all_hours, minutes } }

// Sets up a category, and gives its id. With its usual 48 slots, five songs or nine are clear,
// seven are a near repeat, and four, six or eight repeat daily.
pub fn add_category(
  director: TestClient,
  name: Name = "Power",
  songs: Order = lettered("ABCDE"),
  slots: Slots = all_day([0, 30]),
  waiver: Note? = none,
  color: Color = :violet,
) -> Text {
  director.send(Server.setup.add(Label { name, color }, slots, songs, waiver))
}

pub data Lineup { name: Name, size: Int, slots: Slots }

// A category's songs are named after its first letter, as in P1 to P5.
pub fn Lineup.songs(self) -> List<Song> { List.filled_by(@size, n => song("{@name[..1]}{n + 1}")) }

pub const lineups: List<Lineup> = [
  Lineup { name: "Power", size: 5, slots: all_day([0, 30]) },
  Lineup { name: "Current", size: 13, slots: all_day([10, 40]) },
  Lineup { name: "New", size: 7, slots: Slots { hours: all_hours[6..], minutes: [20] } },
  Lineup { name: "Recurrent", size: 23, slots: all_day([5, 35, 50]) },
]

// Di directs and Sam schedules. `ids` has the categories by name.
pub data Studio { di: TestClient, sam: TestClient, ids: Map<Text, Text> }

// It knows the categories that there are so far.
pub fn Studio.new(di: TestClient, sam: TestClient) -> Studio {
  listed = di.send(Server.categories.list())
  Studio { di, sam, ids: Map.of(listed, it => (Text(it.label.name), it.id)) }
}

// It's March 1, and there are no categories yet.
pub fn open_empty_studio() -> Studio {
  Studio(invited("di", :director).0, invited("sam", :scheduler).0)
}

// It's March 1, and from tomorrow Power has ABCDE in 48 slots a day.
pub fn open_small_studio() -> Studio {
  var studio = open_empty_studio()
  studio.ids["Power"] = add_category(studio.di)
  studio
}

// It's March 2, and the four `lineups` first went on air today.
pub fn open_studio() -> Studio {
  var studio = open_empty_studio()
  for it in lineups {
    studio.ids[it.name] = add_category(studio.di, it.name, it.songs(), it.slots, color: :blue)
  }

  wait(24h)
  studio
}

// Sets up more categories, with the longest names, and gives a plan that adds a song to each.
pub fn Studio.add_crowd(edit self, count: Int) -> Plan {
  var plan = Plan()
  for n in 0..count {
    name: Name = "{"W".repeat(38)}{n.zero_pad(2)}"
    order = [song("{n} first"), song("{n} second")]
    @ids[name] = add_category(@di, name, order, Slots { hours: [n], minutes: [55] })
    plan.push((name, "+{"W".repeat(98)}{n}"))
  }

  plan
}

pub fn Studio.retire(self, name: Str) {
  @di.send(Server.setup.retire(@ids[name], Seen.of(@category(name).version)))
}

pub fn move_to(director: TestClient, zone: Str) {
  was = director.send(Server.station.about()).settings
  _ = director.send(Server.station.update(Edit.of(was, Settings { name: "Harbor FM", zone })))
}

// ## Proposals

// A category's name, and its changes, as in "+C10 -P4".
pub type Plan = List<(Text, Text)>

pub const exchange: Plan = [("Power", "+C10 -P4"), ("Current", "+P4 -C10")]

// Each category passes a song on to the next.
pub const chain: Plan = [
  ("New", "+Fresh -N1"), ("Current", "+N1 -C1"), ("Power", "+C1 -P1"), ("Recurrent", "+P1 -R1"),
]

// It leaves Power and Current with daily repeats.
pub const lopsided: Plan = [
  ("New", "+R1"), ("Power", "+C1"), ("Recurrent", "-R1"), ("Current", "-C1"),
]

pub const usual_reason = "It tested well"

fn marked(changes: Str, sign: Str) -> List<Song> {
  changes.words().list().filter_map(word => song(try word.strip_prefix(sign)))
}

fn Studio.parts(self, plan: Plan) -> List<Part> {
  plan.map(((name, changes)) => Part {
    category_id: @ids[name],
    change: Change { adds: marked(changes, "+"), drops: marked(changes, "-") },
  })
}

fn Studio.basis(self, parts: [Part], revision: Int = 0) -> Seen<Basis> {
  versions = parts.map(part => @sam.send(Server.categories.one(part.category_id)).version)
  Seen.of(Basis { versions, revision })
}

fn Studio.send(self, parts: List<Part>, reason: Note = usual_reason) -> Int {
  @sam.send(Server.proposals.send(@basis(parts), parts, reason))
}

pub fn Studio.propose(self, plan: Plan, reason: Note = usual_reason) -> Int {
  @send(@parts(plan), reason)
}

// For songs that a Plan can't spell.
pub fn Studio.propose_change(self, name: Str, change: Change) -> Int {
  @send([Part { category_id: @ids[name], change }])
}

pub fn Studio.revise(self, number: Int, plan: Plan, revision: Int = 1) {
  parts = @parts(plan)
  @sam.send(Server.proposals.revise(number, @basis(parts, revision), parts, "Second try"))
}

pub fn Studio.review(self, number: Int) -> reviews.Review { @di.send(Server.reviews.one(number)) }

// It approves what Di's review shows now, apart from whatever the last three parameters spell out.
pub fn Studio.approval(
  self,
  number: Int,
  waivers: [Note?] = [],
  versions: List<Int>? = none,
  revision: Int? = none,
  starts: Date? = none,
) -> ExportCall<()> {
  shown = @review(number).projected
  seen = Seen.of(Projected {
    number,
    revision: revision else shown.revision,
    versions: versions else shown.versions,
    starts: starts else shown.starts,
  })

  Server.decisions.approve(seen, waivers.map(text => Waiver { text }))
}

pub fn Studio.approve(
  self,
  number: Int,
  waivers: [Note?] = [],
  versions: List<Int>? = none,
  revision: Int? = none,
  starts: Date? = none,
) {
  @di.send(@approval(number, waivers, versions, revision, starts))
}

// ## What's on air

pub fn Studio.category(self, name: Str) -> categories.Category {
  @sam.send(Server.categories.one(@ids[name]))
}

// Its titles, run together.
pub fn Studio.order(self, name: Str) -> Text {
  @category(name).rotation.songs.map(it => it.title).join("")
}

pub fn Studio.has(self, name: Str, title: Str) -> Bool {
  @category(name).rotation.songs.has(song(title))
}

pub fn Studio.log(self, day: time.Day) -> List<log.Entry> {
  @sam.send(Server.log.of_day(march(day))).entries
}

// When each of these songs first plays tomorrow.
pub fn Studio.first_plays(self, titles: Str) -> Text {
  entries = @log(3)
  titles.words()
    .list()
    .map(title => {
      entry = entries.first_where(it => it.song.title == title) else return "never"
      clock_time(entry.hour, entry.minute)
    })
    .join(" ")
}

pub fn Studio.waivers_in_history(self, name: Str) -> List<Text> {
  @sam.send(Server.history.of_category(@ids[name])).filter_map(entry => entry.waiver)
}

// Power's first songs tomorrow. Today ends with P3.
pub fn Studio.opening(self, count: Int) -> Text {
  entries = @log(3).filter(entry => entry.category_id == @ids["Power"])
  entries[..count].map(entry => entry.song.title).join(" ")
}
