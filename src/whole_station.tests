// Takes the same steps on the server and on the model. The server has to accept just what the model
// does, and after every step, each day's log has to be the model's.
import calls { Seen }
import server/scenarios { kill, move_clock, start }
import ../share/change { Change }
import ../share/parts { Part }
import ../share/rotation { march, song }
import ../share/slots { Slots }
import ../share/words { Note }
import ./decisions { Waiver }
import ./log
import ./main { play }
import ./model { Spin, Station, Wheel }
import ./proposals { Basis, Desk, open_desk }
import ./reviews
import ./setup { Label }
import ./station { move_to }
import ./categories

with scenarios

table Zone  | id: Str              | hours_ahead: Int {
  greenwich | "UTC"                | 0
  west      | "Pacific/Honolulu"   | -10
  east      | "Pacific/Kiritimati" | 14
}

type Shape = dawn | breakfast | noon | evening

// Breakfast has a slot of dawn's, and one of noon's.
table slots_of(shape: Shape) -> Slots {
  :dawn      => Slots { hours: [5, 6], minutes: [15] }
  :breakfast => Slots { hours: [6, 7, 12], minutes: [15, 45] }
  :noon      => Slots { hours: [12, 13, 14], minutes: [45] }
  :evening   => Slots { hours: [18, 19, 20, 21, 22], minutes: [0] }
}

// A category is picked by its place among those that haven't been retired, and so is a song.
type Pick = Int where 0 <= it <= 6
type Count = Int where 0 <= it <= 3
type Picks = List<Pick> where it.size <= 3

// A song that has been used before. It may be in any category, or in none by now.
data Reused { pick: Pick }

type Step =
  | wait_a_day
  | wait_six_hours
  | move_station(Zone)
  | crash
  | set_up(Shape, more_songs: Count)
  | move_slots(Pick, Shape)
  | retire(Pick)
  | propose(Pick, adds: Count, drops: Picks)
  | approve_oldest
  | change_at_once(Pick, adds: Count, drops: Picks)
  | set_up_reusing(Shape, Reused)
  | propose_reusing(Pick, Reused)

data Waiting { number: Int, index: Int, version: Int, adds: List<Text>, drops: List<Text> }

// `ids` has the server's id for each of the model's wheels, and `titles` every song so far.
type Trial {
  desk: Desk,
  model: Station,
  ids: List<Text>,
  waiting: List<Waiting> = [],
  titles: List<Text> = ["A", "B", "C", "D", "E"],
}

fn Trial.new() -> Trial {
  desk = open_desk()
  slots = desk.di.send(Server.categories.one(desk.power)).rotation.slots
  Trial {
    ids: [copy desk.power],
    desk,
    model: Station { wheels: [Wheel { slots, titles: ["A", "B", "C", "D", "E"] }] },
  }
}

fn Trial.take_step(edit self, step: Step) {
  match step {
    :wait_a_day => @pass(hours: 24)
    :wait_six_hours => @pass(hours: 6)
    :move_station(zone) => {
      move_to(@desk.di, zone.id)
      @model.hours_ahead = zone.hours_ahead
    }
    :crash => {
      kill()
      start([])
    }
    :set_up(shape, more_songs) => @set_up(slots_of(shape), @new_titles(2 + more_songs))
    :set_up_reusing(shape, reused) => {
      title = @title_of(reused)
      @set_up(slots_of(shape), @new_titles(2) + [title])
    }
    :move_slots(pick, shape) => if @picked(pick) is some(index) {
      @move_slots(index, slots_of(shape))
    }
    :retire(pick) => if @picked(pick) is some(index) {
      @desk.di.send(Server.setup.retire(@ids[index], Seen.of(@model.wheels[index].version)))
      @model.wheels[index].is_retired = true
    }
    :propose(pick, adds, drops) => if @propose(pick, @new_titles(adds), drops) is some(sent) {
      @waiting.push(sent)
    }
    :propose_reusing(pick, reused) => if @propose(pick, [@title_of(reused)], []) is some(sent) {
      @waiting.push(sent)
    }
    :approve_oldest => if not @waiting.is_empty() { @approve(@waiting.remove(0)) }
    :change_at_once(pick, adds, drops) => if @propose(pick, @new_titles(adds), drops)
        is some(sent) {
      @approve(sent)
    }
  }

  @model.catch_up()
}

fn Trial.pass(edit self, hours: Int) {
  move_clock(1h * hours)
  @model.hour += hours
}

fn Trial.picked(self, pick: Pick) -> Int? {
  playing =
    List.filled_by(@ids.size, index => Int(index)).filter(it => not @model.wheels[it].is_retired)
  if playing.is_empty() { none } else { playing[pick % playing.size] }
}

fn Trial.new_titles(edit self, count: Int) -> List<Text> {
  titles = List.filled_by(count, n => "{@titles.size + n}")
  @titles.extend(titles)
  titles
}

// Counts back from the newest.
fn Trial.title_of(self, reused: Reused) -> Text {
  @titles[@titles.size - 1 - reused.pick % @titles.size]
}

// The refusal that these songs get, if another category has one of them.
fn Trial.refusal_of(self, titles: [Text], except: Int? = none) -> Text? {
  (title, index) = try @model.first_taken(titles, except)
  "“{title}” by The Band is in {if index == 0 { "Power" } else { "Wheel {index}" }}."
}

// It has to be refused with no waiver if it repeats daily, and accepted otherwise.
fn put_on_air<T: Owned>(wheel: Wheel, send: fn(Note?) -> T fails calls.CallError) -> T {
  if not wheel.repeats_daily() { return send(none) }
  expect send(none) fails e and e.message.contains("written waiver")
  send("For a week")
}

fn Trial.set_up(edit self, slots: Slots, titles: List<Text>) {
  wheel = Wheel { slots, titles }
  (label, order) =
    (Label { name: "Wheel {@ids.size}", color: :blue }, wheel.titles.map(it => song(it)))
  if @model.is_taken(slots) {
    expect @desk.di.send(Server.setup.add(label, slots, order, "Please")) fails e
      and e.message.contains("belong to")
    return
  }

  if @refusal_of(titles) is some(refusal) {
    expect @desk.di.send(Server.setup.add(label, slots, order, "Please")) fails e
      and e.message == refusal
    return
  }

  id = put_on_air(wheel, waiver => @desk.di.send(Server.setup.add(label, slots, order, waiver)))
  @ids.push(id)
  @model.wheels.push(wheel)
}

fn Trial.move_slots(edit self, index: Int, slots: Slots) {
  was = copy @model.wheels[index]
  seen = Seen.of(was.version)
  if slots == was.slots or @model.is_taken(slots, except: index) {
    expect @desk.di.send(Server.setup.move_slots(@ids[index], seen, slots, "Please")) fails e
      and e.kind is :invalid
    return
  }

  wheel = Wheel { ..was, slots, version: was.version + 1 }
  put_on_air(
    wheel,
    waiver => @desk.di.send(Server.setup.move_slots(@ids[index], seen, slots, waiver)),
  )
  @model.wheels[index] = wheel
}

fn Trial.propose(self, pick: Pick, adds: List<Text>, dropped: Picks) -> Waiting? {
  index = try @picked(pick)
  wheel = copy @model.wheels[index]
  drops = Set.of(dropped.map(place => wheel.titles[place % wheel.titles.size])).keys()
  change = Change { adds: adds.map(it => song(it)), drops: drops.map(it => song(it)) }
  sending = Server.proposals.send(
    Seen.of(Basis { versions: [wheel.version] }),
    [Part { category_id: @ids[index], change }],
    "Why not",
  )
  if wheel.changed(adds, drops) is none {
    expect @desk.sam.send(sending) fails e and e.kind is :invalid
    return none
  }

  Waiting { number: @desk.sam.send(sending), index, version: wheel.version, adds, drops }
}

fn Trial.approve(edit self, sent: Waiting) {
  (director, was) = (copy @desk.di, copy @model.wheels[sent.index])
  var review = director.send(Server.reviews.one(sent.number))
  if sent.version != was.version and not was.is_retired {
    expect review.outcome is :needs_refresh(_)
    expect director.send(Server.decisions.approve(Seen.of(review.projected), [
      Waiver { text: "Please" },
    ])) fails e and e.message.contains("fresh projection")
    director.send(Server.decisions.refresh(sent.number))
    review = director.send(Server.reviews.one(sent.number))
  }

  seen = Seen.of(review.projected)
  wheel = (if was.is_retired { none } else { was.changed(sent.adds, sent.drops) }) else {
    expect review.outcome is :unfit(_)
    expect director.send(Server.decisions.approve(seen, [Waiver { text: "Please" }])) fails e
      and e.kind is :invalid
    return
  }

  expect review.outcome is :projection([sides])
    and sides.after.songs.map(it => it.title) == wheel.titles
  expect review.summary.taken.first()?.text() == @refusal_of(sent.adds, except: sent.index)

  // It goes back to wait, since its song may yet be freed.
  if @refusal_of(sent.adds, except: sent.index) is some(refusal) {
    expect director.send(Server.decisions.approve(seen, [Waiver { text: "Please" }])) fails e
      and e.message == refusal
    @waiting.push(Waiting { ..sent, version: was.version })
    return
  }

  put_on_air(wheel, waiver => director.send(Server.decisions.approve(seen, [
    Waiver { text: waiver },
  ])))
  @model.wheels[sent.index] = wheel
}

// That's every day which has begun, and the next two.
fn Trial.compare_logs(self) {
  var model = copy @model
  model.begin_day()
  model.begin_day()
  for index, spins in model.logs {
    entries = @desk.sam.send(Server.log.of_day(march(index + 1))).entries
    expect entries.map(it => Spin { hour: it.hour, minute: it.minute, title: it.song.title })
      == spins
    expect Set.of(entries.map(it => (it.song, it.category_id))).size
      == Set.of(entries.map(it => it.song)).size
  }
}

fn try_steps(steps: [Step]) {
  play(() => {
    var trial = Trial()
    for step in steps {
      trial.take_step(step)
      trial.compare_logs()
    }
  })
}

type Steps = List<Step> where it.size <= 20

test "the station plays what the model does, whatever is done to it" (steps: Steps) {
  set_time_limit(5m)
  try_steps(steps)
}

test "it does so in a busy week that has every kind of step" {
  try_steps([
    :set_up(:dawn, 0),
    :set_up(:breakfast, 3),
    :set_up(:noon, 3),
    :propose(0, 1, [3]),
    :propose(0, 0, [3, 4]),
    :propose(1, 1, []),
    :propose(1, 0, [0, 1]),
    :wait_a_day,
    :move_station(:west),
    :change_at_once(0, 2, [0]),
    :approve_oldest,
    :approve_oldest,
    :move_slots(1, :breakfast),
    :retire(2),
    :move_slots(1, :breakfast),
    :wait_six_hours,
    :wait_a_day,
    :crash,
    :retire(1),
    :approve_oldest,
    :set_up(:noon, 2),
    :move_station(:east),
    :move_slots(0, :evening),
    :change_at_once(0, 0, [3, 4, 5]),
    :wait_a_day,
    :move_station(:greenwich),
    :change_at_once(1, 3, [1]),
    :wait_a_day,
  ])
}

test "it does so as songs move between categories, and the date is set back" {
  try_steps([
    :set_up_reusing(:dawn, Reused { pick: 0 }),  // Power has E.
    :set_up(:noon, 0),
    :propose_reusing(1, Reused { pick: 4 }),
    :approve_oldest,
    :wait_a_day,
    :move_station(:east),
    :wait_six_hours,
    :change_at_once(0, 0, [4]),
    :move_station(:west),
    :approve_oldest,
    :propose_reusing(0, Reused { pick: 0 }),
    :approve_oldest,
    :retire(1),
    :approve_oldest,
    :set_up_reusing(:dawn, Reused { pick: 4 }),
    :wait_a_day,
  ])
}
