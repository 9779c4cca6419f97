// The station that a scene starts with, and what its people do there without the page.
import calls { Edit, ExportCall, Seen }
import time
import server/scenarios { TestClient, wait }
import ../../share/change { Change }
import ../../share/colors { Color }
import ../../share/parts { Part }
import ../../share/rotation { Order, lettered, march, song }
import ../../share/slots { Minutes, Slots, all_hours, clock_time }
import ../../share/songs { Song }
import ../../share/words { Name, Note }
import ../categories
import ../decisions { Waiver }
import ../history
import ../log
import ../people { invited }
import ../proposals { Basis }
import ../reviews
import ../setup { Label }
import ../station { Settings }

with scenarios

// These minutes of every hour.
pub fn all_day(minutes: Minutes) -> Slots { Slots { hours: all_hours, minutes } }

// Sets up a category, and gives its id. With its usual 48 slots, five songs or nine are clear,
// seven are a near repeat, and four, six or eight repeat daily.
pub fn add_category(
  director: TestClient,
  name: Name = "Power",
  songs: Order = lettered("ABCDE"),
  slots: Slots = all_day([0, 30]),
  waiver: Note? = none,
  color: Color = :violet,
) -> Text {
  director.send(Server.setup.add(Label { name, color }, slots, songs, waiver))
}

pub data Lineup { name: Name, size: Int, slots: Slots }

// A category's songs are named after its first letter, as in P1 to P5.
pub fn Lineup.songs(self) -> List<Song> { List.filled_by(@size, n => song("{@name[..1]}{n + 1}")) }

pub const lineups: List<Lineup> = [
  Lineup { name: "Power", size: 5, slots: all_day([0, 30]) },
  Lineup { name: "Current", size: 13, slots: all_day([10, 40]) },
  Lineup { name: "New", size: 7, slots: Slots { hours: all_hours[6..], minutes: [20] } },
  Lineup { name: "Recurrent", size: 23, slots: all_day([5, 35, 50]) },
]

// Di directs and Sam schedules. `ids` has the categories by name.
pub data Studio { di: TestClient, sam: TestClient, ids: Map<Text, Text> }

// It's March 2, and the four categories first went on air today.
pub fn open_studio() -> Studio {
  (di, sam) = (invited("di", :director).0, invited("sam", :scheduler).0)
  var ids = Map<Text, Text>()
  for it in lineups {
    ids[it.name] = add_category(di, it.name, it.songs(), it.slots, color: :blue)
  }

  wait(24h)
  Studio { di, sam, ids }
}

// A category's name, and its changes, as in "+C10 -P4".
pub type Plan = List<(Text, Text)>

pub const exchange: Plan = [("Power", "+C10 -P4"), ("Current", "+P4 -C10")]

pub const meeting: Plan = [
  ("New", "+Fresh -N1"), ("Current", "+N1 -C1"), ("Power", "+C1 -P1"), ("Recurrent", "+P1 -R1"),
]

// It leaves Power and Current with daily repeats.
pub const lopsided: Plan = [
  ("New", "+R1"), ("Power", "+C1"), ("Recurrent", "-R1"), ("Current", "-C1"),
]

fn marked(changes: Str, sign: Str) -> List<Song> {
  changes.words().list().filter_map(word => song(try word.strip_prefix(sign)))
}

fn Studio.parts(self, plan: Plan) -> List<Part> {
  plan.map(((name, changes)) => Part {
    category_id: @ids[name],
    change: Change { adds: marked(changes, "+"), drops: marked(changes, "-") },
  })
}

pub fn Studio.category(self, name: Str) -> categories.Category {
  @sam.send(Server.categories.one(@ids[name]))
}

fn Studio.basis(self, plan: Plan, revision: Int = 0) -> Seen<Basis> {
  Seen.of(Basis { versions: plan.map(((name, _)) => @category(name).version), revision })
}

pub fn Studio.propose(self, plan: Plan) -> Int {
  @sam.send(Server.proposals.send(@basis(plan), @parts(plan), "From the meeting"))
}

pub fn Studio.revise(self, number: Int, plan: Plan, revision: Int = 1) {
  @sam.send(Server.proposals.revise(number, @basis(plan, revision), @parts(plan), "Second try"))
}

pub fn Studio.review(self, number: Int) -> reviews.Review { @di.send(Server.reviews.one(number)) }

pub fn Studio.approval(self, number: Int, waivers: [Note?] = []) -> ExportCall<()> {
  Server.decisions.approve(Seen.of(@review(number).projected), waivers.map(text => Waiver { text }))
}

pub fn Studio.approve(self, number: Int, waivers: [Note?] = []) {
  @di.send(@approval(number, waivers))
}

pub fn Studio.retire(self, name: Str) {
  @di.send(Server.setup.retire(@ids[name], Seen.of(@category(name).version)))
}

pub fn Studio.has(self, name: Str, title: Str) -> Bool {
  @category(name).rotation.songs.has(song(title))
}

pub fn Studio.log(self, day: time.Day) -> List<log.Entry> {
  @sam.send(Server.log.of_day(march(day))).entries
}

// When each of these songs first plays tomorrow.
pub fn Studio.first_plays(self, titles: Str) -> Text {
  entries = @log(3)
  titles.words()
    .list()
    .map(title => {
      entry = entries.first_where(it => it.song.title == title) else return "never"
      clock_time(entry.hour, entry.minute)
    })
    .join(" ")
}

pub fn Studio.waivers_in_history(self, name: Str) -> List<Text> {
  @sam.send(Server.history.of_category(@ids[name])).filter_map(entry => entry.waiver)
}

// Power's first songs tomorrow. Today ends with P3.
pub fn Studio.opening(self, count: Int) -> Text {
  entries = @log(3).filter(entry => entry.category_id == @ids["Power"])
  entries[..count].map(entry => entry.song.title).join(" ")
}

// Sets up more categories, with the longest names, and gives a plan that adds a song to each.
pub fn Studio.add_crowd(edit self, count: Int) -> Plan {
  var plan = Plan()
  for n in 0..count {
    name: Name = "{"W".repeat(38)}{n.zero_pad(2)}"
    order = [song("{n} first"), song("{n} second")]
    @ids[name] = add_category(@di, name, order, Slots { hours: [n], minutes: [55] })
    plan.push((name, "+{"W".repeat(98)}{n}"))
  }

  plan
}

pub fn move_to(director: TestClient, zone: Str) {
  was = director.send(Server.station.about()).settings
  _ = director.send(Server.station.update(Edit.of(was, Settings { name: "Harbor FM", zone })))
}
