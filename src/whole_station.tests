// Takes the same steps on the server and on the model. The server has to accept just what the model
// does, and after every step, each day's log has to be the model's.
import calls { Seen }
import server/scenarios { kill, move_clock, start }
import ../share/change { Change }
import ../share/parts { Part, Parts }
import ../share/rotation { march, song }
import ../share/slots { Slots }
import ../share/words { Note }
import ./categories
import ./decisions { Waiver }
import ./helpers/studio { Studio, move_to, open_small_studio }
import ./log
import ./main { play }
import ./model { Spin, Station, Wheel, has_double }
import ./proposals { Basis }
import ./reviews
import ./setup { Comeback, Label }

with scenarios

table Zone  | id: Str              | hours_ahead: Int {
  greenwich | "UTC"                | 0
  west      | "Pacific/Honolulu"   | -10
  east      | "Pacific/Kiritimati" | 14
}

type Shape = dawn | breakfast | noon | evening

// Breakfast has a slot of dawn's, and one of noon's.
table slots_of(shape: Shape) -> Slots {
  :dawn      => Slots { hours: [5, 6], minutes: [15] }
  :breakfast => Slots { hours: [6, 7, 12], minutes: [15, 45] }
  :noon      => Slots { hours: [12, 13, 14], minutes: [45] }
  :evening   => Slots { hours: [18, 19, 20, 21, 22], minutes: [0] }
}

// A category is picked by its place among those that haven't been retired, and so is a song. One
// to bring back is picked among those that have.
type Pick = Int where 0 <= it <= 6
type Count = Int where 0 <= it <= 3
type Picks = List<Pick> where it.size <= 3

// A song that has been used before. It may be in any category, or in none by now.
data Reused { pick: Pick }

// A song goes from one category to another. If it's only added, it may be in two.
type Way = moved | only_added | only_dropped
data Hop { from: Pick, song: Pick, to: Pick, way: Way = :moved }
type Hops = List<Hop> where it.size <= 4

type Step =
  | wait_a_day
  | wait_six_hours
  | move_station(Zone)
  | crash
  | set_up(Shape, more_songs: Count)
  | move_slots(Pick, Shape)
  | retire(Pick)
  | bring_back(Pick)
  | propose(Pick, adds: Count, drops: Picks)
  | approve_oldest
  | change_at_once(Pick, adds: Count, drops: Picks)
  | set_up_reusing(Shape, Reused)
  | propose_reusing(Pick, Reused)
  | propose_hops(Hops)
  | hop_at_once(Hops)
  | correct_at_once(Pick, corrected: Picks, adds: Count, drops: Picks)

// What a proposal asks of the wheel at `index`, and the version that it was projected on.
data Ask { index: Int, version: Int, adds: List<Text> = [], drops: List<Text> = [] }
data Waiting { number: Int, asks: List<Ask> }

// `ids` has the server's id for each of the model's wheels, and `titles` every song so far.
type Trial {
  studio: Studio,
  model: Station,
  ids: List<Text>,
  waiting: List<Waiting> = [],
  titles: List<Text> = ["A", "B", "C", "D", "E"],
}

fn Trial.new() -> Trial {
  studio = open_small_studio()
  slots = studio.di.send(Server.categories.one(studio.ids["Power"])).rotation.slots
  Trial {
    ids: [copy studio.ids["Power"]],
    studio,
    model: Station { wheels: [Wheel { slots, titles: ["A", "B", "C", "D", "E"] }] },
  }
}

fn Trial.take_step(edit self, step: Step) {
  match step {
    :wait_a_day => @pass(hours: 24)
    :wait_six_hours => @pass(hours: 6)
    :move_station(zone) => {
      move_to(@studio.di, zone.id)
      @model.hours_ahead = zone.hours_ahead
    }
    :crash => {
      kill()
      start([])
    }
    :set_up(shape, more_songs) => @set_up(slots_of(shape), @new_titles(2 + more_songs))
    :set_up_reusing(shape, reused) => {
      title = @title_of(reused)
      @set_up(slots_of(shape), @new_titles(2) + [title])
    }
    :move_slots(pick, shape) => if @picked(pick) is some(index) {
      @move_slots(index, slots_of(shape))
    }
    :retire(pick) => if @picked(pick) is some(index) {
      @studio.di.send(Server.setup.retire(@ids[index], Seen.of(@model.wheels[index].version)))
      @model.wheels[index].is_retired = true
    }
    :bring_back(pick) => if @picked(pick, is_retired: true) is some(index) { @bring_back(index) }
    :propose(pick, adds, drops) => if @propose(pick, @new_titles(adds), drops) is some(sent) {
      @waiting.push(sent)
    }
    :propose_reusing(pick, reused) => if @propose(pick, [@title_of(reused)], []) is some(sent) {
      @waiting.push(sent)
    }
    :approve_oldest => if not @waiting.is_empty() { @approve(@waiting.remove(0)) }
    :change_at_once(pick, adds, drops) => if @propose(pick, @new_titles(adds), drops)
        is some(sent) {
      @approve(sent)
    }
    :propose_hops(hops) => if @send(@asks_for(hops)) is some(sent) { @waiting.push(sent) }
    :hop_at_once(hops) => if @send(@asks_for(hops)) is some(sent) { @approve(sent) }
    :correct_at_once(pick, corrected, adds, drops) => if @picked(pick) is some(index) {
      titles = copy @model.wheels[index].titles
      spellings = corrected.map(place => respelled(titles[place % titles.size]))
      if @propose(pick, @new_titles(adds) + spellings, drops + corrected) is some(sent) {
        @approve(sent)
      }
    }
  }

  @model.catch_up()
}

fn Trial.pass(edit self, hours: Int) {
  move_clock(1h * hours)
  @model.hour += hours
}

fn Trial.picked(self, pick: Pick, is_retired: Bool = false) -> Int? {
  choices = List
    .filled_by(@ids.size, index => Int(index))
    .filter(it => @model.wheels[it].is_retired == is_retired)
  if choices.is_empty() { none } else { choices[pick % choices.size] }
}

fn Trial.new_titles(edit self, count: Int) -> List<Text> {
  titles = List.filled_by(count, n => "{@titles.size + n}")
  @titles.extend(titles)
  titles
}

// Counts back from the newest.
fn Trial.title_of(self, reused: Reused) -> Text {
  @titles[@titles.size - 1 - reused.pick % @titles.size]
}

fn respelled(title: Str) -> Text {
  if title.ends_with(" ") { title.trim() } else { "{title} " }
}

fn name_at(index: Int) -> Text {
  if index == 0 { "Power" } else { "Wheel {index}" }
}

// The refusal that these songs get, if another category has one of them.
fn refusal_of(model: Station, titles: [Text], except: Int? = none) -> Text? {
  (title, index) = try model.first_taken(titles, except)
  "“{title}” by The Band is in {name_at(index)}."
}

// It has to be refused with no waiver if it repeats daily, and accepted otherwise.
fn put_on_air<T: Owned>(wheel: Wheel, send: fn(Note?) -> T fails calls.CallError) -> T {
  if not wheel.repeats_daily() { return send(none) }
  expect send(none) fails e and e.message.contains("written waiver")
  send("For a week")
}

fn Trial.set_up(edit self, slots: Slots, titles: List<Text>) {
  wheel = Wheel { slots, titles }
  (label, order) =
    (Label { name: "Wheel {@ids.size}", color: :blue }, wheel.titles.map(it => song(it)))
  if @model.is_taken(slots) {
    expect @studio.di.send(Server.setup.add(label, slots, order, "Please")) fails e
      and e.message.contains("belong to")
    return
  }

  if refusal_of(@model, titles) is some(refusal) {
    expect @studio.di.send(Server.setup.add(label, slots, order, "Please")) fails e
      and e.message == refusal
    return
  }

  id = put_on_air(wheel, waiver => @studio.di.send(Server.setup.add(label, slots, order, waiver)))
  @ids.push(id)
  @model.wheels.push(wheel)
}

fn Trial.move_slots(edit self, index: Int, slots: Slots) {
  was = copy @model.wheels[index]
  seen = Seen.of(was.version)
  if slots == was.slots or @model.is_taken(slots, except: index) {
    expect @studio.di.send(Server.setup.move_slots(@ids[index], seen, slots, "Please")) fails e
      and e.kind is :invalid
    return
  }

  wheel = Wheel { ..was, slots, version: was.version + 1 }
  put_on_air(
    wheel,
    waiver => @studio.di.send(Server.setup.move_slots(@ids[index], seen, slots, waiver)),
  )
  @model.wheels[index] = wheel
}

fn Trial.bring_back(edit self, index: Int) {
  was = copy @model.wheels[index]
  seen = Seen.of(Comeback { version: was.version, starts: march(@model.logs.size + 1) })
  pleading = Server.setup.bring_back(@ids[index], seen, "Please")
  if @model.is_taken(was.slots) {
    expect @studio.di.send(pleading) fails e and e.message.contains("belong to")
    return
  }

  if refusal_of(@model, was.titles) is some(refusal) {
    expect @studio.di.send(pleading) fails e and e.message == refusal
    return
  }

  put_on_air(was, waiver => @studio.di.send(Server.setup.bring_back(@ids[index], seen, waiver)))
  @model.wheels[index] = was.brought_back()
}

fn Trial.propose(self, pick: Pick, adds: List<Text>, dropped: [Pick]) -> Waiting? {
  index = try @picked(pick)
  wheel = copy @model.wheels[index]
  drops = Set.of(dropped.map(place => wheel.titles[place % wheel.titles.size])).keys()
  @send([Ask { index, version: wheel.version, adds, drops }])
}

fn Trial.asks_for(self, hops: [Hop]) -> List<Ask> {
  var asks = Map<Int, Ask>()
  for hop in hops {
    (some(from), some(to)) = (@picked(hop.from), @picked(hop.to)) else continue
    (source, target) = (@model.wheels[from], @model.wheels[to])
    title = source.titles[hop.song % source.titles.size]
    if hop.way is not :only_added {
      asks.get_or_insert(from, Ask { index: from, version: source.version }).drops.push(title)
    }

    if hop.way is not :only_dropped and to != from {
      asks.get_or_insert(to, Ask { index: to, version: target.version }).adds.push(title)
    }
  }

  asks.values()
}

fn Trial.send(self, asks: List<Ask>) -> Waiting? {
  parts = try Parts.of(asks.map(ask => Part {
    category_id: @ids[ask.index],
    change: Change { adds: ask.adds.map(it => song(it)), drops: ask.drops.map(it => song(it)) },
  }))

  seen = Seen.of(Basis { versions: asks.map(ask => ask.version) })
  sending = Server.proposals.send(seen, parts, "Why not")
  if @first_unfit(asks) is not none or has_double(asks.flat_map(ask => ask.adds)) {
    expect @studio.sam.send(sending) fails e and e.kind is :invalid
    return none
  }

  Waiting { number: @studio.sam.send(sending), asks }
}

// A retired category comes before one whose part doesn't fit.
fn Trial.first_unfit(self, asks: [Ask]) -> Int? {
  asks.first_where(ask => @model.wheels[ask.index].is_retired)?.index
    else asks.first_where(ask => {
      has_double(ask.drops) or @model.wheels[ask.index].changed(ask.adds, ask.drops) is none
    })?.index
}

fn Trial.approve(edit self, sent: Waiting) {
  (director, asks) = (copy @studio.di, sent.asks)
  pleas = asks.map(_ => Waiver { text: "Please" })
  var review = director.send(Server.reviews.one(sent.number))
  stale = asks.filter(ask => ask.version != @model.wheels[ask.index].version)
  if not stale.is_empty() and not asks.any(ask => @model.wheels[ask.index].is_retired) {
    expect review.outcome is :needs_refresh(changed)
      and changed.map(it => it.category_id) == stale.map(ask => @ids[ask.index])
    expect director.send(Server.decisions.approve(Seen.of(review.projected), pleas)) fails e
      and e.message.contains("fresh projection")
    director.send(Server.decisions.refresh(sent.number))
    review = director.send(Server.reviews.one(sent.number))
  }

  seen = Seen.of(review.projected)
  if @first_unfit(asks) is some(index) {
    expect review.outcome is :unfit(problem) and problem.starts_with(name_at(index))
    expect director.send(Server.decisions.approve(seen, pleas)) fails e
      and e.kind is :invalid
      and e.message.starts_with(name_at(index))
    return
  }

  var after = copy @model
  for ask in asks {
    after.wheels[ask.index] =
      after.wheels[ask.index].changed(ask.adds, ask.drops) else panic("it fits")
  }

  expect review.outcome is :projection(shown)
    and shown.map(sides => sides.after.songs.map(it => Text(it.title)))
      == asks.map(ask => after.wheels[ask.index].titles)
  refusal = asks.filter_map(ask => refusal_of(after, ask.adds, except: ask.index)).first()
  expect review.summary.taken.first()?.text() == refusal

  // It goes back to wait, since its song may yet be freed.
  if refusal is some(message) {
    expect director.send(Server.decisions.approve(seen, pleas)) fails e and e.message == message
    fresh = asks.map(ask => Ask { ..ask, version: @model.wheels[ask.index].version })
    @waiting.push(Waiting { ..sent, asks: fresh })
    return
  }

  // Each that repeats daily is refused if it's the only one with no waiver.
  var waivers = List<Waiver>()
  for i, ask in asks {
    is_repeating = after.wheels[ask.index].repeats_daily()
    waivers.push(Waiver { text: if is_repeating { "For a week" } else { none } })
    if not is_repeating { continue }
    var others = copy pleas
    others[i].text = none
    expect director.send(Server.decisions.approve(seen, others)) fails e
      and e.message.starts_with("Songs in {name_at(ask.index)} ")
      and e.message.contains("written waiver")
  }

  director.send(Server.decisions.approve(seen, waivers))
  @model = after
}

// That's every day which has begun, and the next two.
fn Trial.compare_logs(self) {
  var model = copy @model
  model.begin_day()
  model.begin_day()
  for index, spins in model.logs {
    entries = @studio.sam.send(Server.log.of_day(march(index + 1))).entries
    expect entries.map(it => Spin { hour: it.hour, minute: it.minute, title: it.song.title })
      == spins
    expect Set.of(entries.map(it => (it.song, it.category_id))).size
      == Set.of(entries.map(it => it.song)).size
  }
}

fn try_steps(steps: [Step]) {
  play(() => {
    var trial = Trial()
    for step in steps {
      trial.take_step(step)
      trial.compare_logs()
    }
  })
}

type Steps = List<Step> where it.size <= 20

test "the station plays what the model does, whatever is done to it" (steps: Steps) {
  set_time_limit(5m)
  try_steps(steps)
}

test "it does so on a station that has several categories to move songs between" (steps: Steps) {
  set_time_limit(5m)
  try_steps([Step.set_up(:dawn, 1), Step.set_up(:noon, 3), Step.set_up(:evening, 2)] + steps)
}

test "it does so on a station that has retired categories to bring back" (steps: Steps) {
  set_time_limit(5m)
  try_steps(
    [Step.set_up(:dawn, 1), Step.set_up(:noon, 3), Step.wait_a_day, Step.retire(0), Step.retire(0)]
      + steps
  )
}

test "it does so in a busy week that has every kind of step" {
  try_steps([
    :set_up(:dawn, 0),
    :set_up(:breakfast, 3),
    :set_up(:noon, 3),
    :propose(0, 1, [3]),
    :propose(0, 0, [3, 4]),
    :propose(1, 1, []),
    :propose(1, 0, [0, 1]),
    :wait_a_day,
    :move_station(:west),
    :change_at_once(0, 2, [0]),
    :approve_oldest,
    :approve_oldest,
    :move_slots(1, :breakfast),
    :retire(2),
    :move_slots(1, :breakfast),
    :wait_six_hours,
    :wait_a_day,
    :crash,
    :retire(1),
    :approve_oldest,
    :set_up(:noon, 2),
    :move_station(:east),
    :move_slots(0, :evening),
    :change_at_once(0, 0, [3, 4, 5]),
    :wait_a_day,
    :move_station(:greenwich),
    :change_at_once(1, 3, [1]),
    :correct_at_once(1, [4, 2], 1, [0, 3]),
    :bring_back(0),
    :wait_a_day,
  ])
}

test "it does so as songs move between categories, and the date is set back" {
  try_steps([
    :set_up_reusing(:dawn, Reused { pick: 0 }),  // Power has E.
    :set_up(:noon, 0),
    :propose_reusing(1, Reused { pick: 4 }),
    :approve_oldest,
    :wait_a_day,
    :move_station(:east),
    :wait_six_hours,
    :change_at_once(0, 0, [4]),
    :move_station(:west),
    :approve_oldest,
    :propose_reusing(0, Reused { pick: 0 }),
    :approve_oldest,
    :retire(1),
    :approve_oldest,
    :set_up_reusing(:dawn, Reused { pick: 4 }),
    :wait_a_day,
  ])
}

test "it does so as wide proposals overtake each other, wait for a song and lose a category" {
  (to_dawn, to_power) = (Hop { from: 0, song: 1, to: 1 }, Hop { from: 1, song: 0, to: 0 })
  try_steps([
    :set_up(:dawn, 1),
    :set_up(:noon, 3),
    :propose_hops([to_dawn, to_power]),
    :propose_hops([Hop { from: 2, song: 2, to: 0 }, Hop { from: 1, song: 1, to: 2 }]),
    :propose_hops([Hop { from: 2, song: 4, to: 1, way: :only_added }, Hop { ..to_dawn, song: 4 }]),
    :propose_hops([to_dawn]),
    :hop_at_once([to_dawn, Hop { ..to_dawn, to: 2, way: :only_added }]),
    :wait_a_day,
    :approve_oldest,
    :crash,
    :approve_oldest,
    :approve_oldest,
    :approve_oldest,
    :propose_hops([Hop { from: 2, song: 0, to: 0 }]),
    :move_station(:west),
    :retire(2),
    :approve_oldest,
    :approve_oldest,
    :wait_a_day,
  ])
}

test "it does so as categories come and go, whether or not they've played in between" {
  try_steps([
    :retire(0),
    :wait_a_day,
    :bring_back(0),  // It has never played.
    :wait_a_day,
    :propose(0, 1, []),
    :retire(0),
    :wait_a_day,
    :wait_a_day,
    :bring_back(0),
    :approve_oldest,
    :retire(0),
    :set_up_reusing(:dawn, Reused { pick: 0 }),
    :wait_a_day,
    :bring_back(0),  // Dawn has its song.
    :retire(0),
    :set_up(:breakfast, 1),
    :bring_back(1),  // Breakfast has Dawn's slot.
    :move_station(:west),
    :bring_back(0),  // It needs a waiver.
    :crash,
    :wait_a_day,
    :wait_a_day,
    :retire(0),
    :wait_six_hours,
    :move_station(:east),
    :bring_back(0),
    :move_slots(0, :evening),
    :wait_a_day,
  ])
}
