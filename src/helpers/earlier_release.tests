// Saves rows that an earlier release allowed, and that this one's rules would refuse.
import time { Date }
import server/members
import server/rules
import server/saved_state
import server/scenarios { wait }
import server/store
import ../../share/change { Change }
import ../../share/rotation { Order, Rotation, march }
import ../../share/slots { Minutes, Slots, all_hours }
import ../../share/words { Name }
import ../account { signed_in }
import ../main { play_after }
import ../people
import ../state {
  Category, Event, ProposalV1, Station, Status, Step, UserName, Version, store_options,
}
import ./studio { Studio, lineups }

// The tables that it had, with no rules.
pub data EarlierState {
  names: store.Table<Text, UserName> = store.Table(),
  former_names: store.Table<(Text, Text), UserName> = store.Table(),
  station: Station = Station {},
  categories: store.Table<Text, Category> = store.Table(),
  versions: store.Table<(Text, Int), Version> = store.Table(),
  last_start: Date? = none,
  proposals: store.Table<Int, ProposalV1> = store.Table(),
  events: store.Table<(Int, Int), Event> = store.Table(),
}

pub EarlierState is store.Tables

pub EarlierState is saved_state.Stored {
  keeps_members = true
  keeps_jobs = true

  fn rules(_before: EarlierState, _after: EarlierState, edit _tx: saved_state.Tx) {}
}

const earlier = saved_state.Database<EarlierState>.new()

// Runs a scene on a server that starts with these rows. Each of `accounts` is what a presenter is
// called by `signed_in`, and their name. They're there before `save` is called.
pub fn play_after_earlier(
  accounts: [(Str, UserName)] = [],
  save: pure fn(edit EarlierState),
  scene: fn(),
) {
  play_after(() => write_store(accounts, save), scene)
}

fn write_store(accounts: [(Str, UserName)], save: pure fn(edit EarlierState)) {
  with saved_state.Store = earlier.open_in("data", store_options) {
    for (login, name) in accounts {
      password = members.hash_password("a-password", earlier)
      earlier.change(rules.no_caller(), (db, tx) => {
        member = members.add_account(edit tx, "{login}@example.com", password, earlier)
        db.names.insert(member.id, name)
      })
    }

    earlier.change(rules.no_caller(), (db, _) => save(edit db))
    earlier.close()
  }
}

// The category plays all day from March 2, and its name is its id.
pub fn EarlierState.set_up(edit self, name: Name, minutes: Minutes, order: Order) {
  rotation = Rotation { slots: Slots { hours: all_hours, minutes }, songs: order, starts: march(2) }
  @categories.insert(name, Category { name, color: :blue, version: 1 })
  @versions.insert((name, 1), Version {
    rotation,
    cause: :set_up,
    waiver: none,
    director_id: "",
    at: Moment.epoch(),
  })

  @last_start = march(2)
}

pub fn EarlierState.id_of(self, name: Str) -> Text {
  @names.all().keys().first_where(id => @names.get(id) == name) else panic("no such account")
}

// Sam proposed it. If there's a `last` step, Di took it.
pub fn EarlierState.save_proposal(
  edit self,
  category_id: Str,
  change: Change,
  status: Status,
  last: Step?,
) {
  (number, author_id) = (@proposals.size() + 1, @id_of("sam"))
  @proposals.insert(number, ProposalV1 {
    category_id,
    author_id,
    change,
    reason: "For {category_id}",
    projected_on: 1,
    status,
  })

  sent = Event {
    step: :proposed,
    text: "For {category_id}",
    user_id: author_id,
    at: Moment.epoch(),
  }

  @events.insert((number, 1), sent)
  if last is some(step) {
    @events.insert((number, 2), Event { ..sent, step, text: none, user_id: @id_of("di") })
  }
}

// It's March 2, and an earlier release saved the four categories, and then these rows.
pub fn play_saved_studio(save_more: pure fn(edit EarlierState), scene: fn(Studio)) {
  play_after_earlier(
    accounts: [("di", "di"), ("sam", "sam")],
    db => {
      for it in lineups {
        db.set_up(it.name, it.slots.minutes, it.songs())
        _ = db.versions.update((it.name, 1), first => first.rotation.slots = it.slots)
      }

      save_more(edit db)
    },
    () => {
      admin = signed_in("admin")
      for person in admin.send(Server.people.list()) {
        if person.name == "di" { admin.send(Server.people.set_role(person.id, :director)) }
        if person.name == "sam" { admin.send(Server.people.set_role(person.id, :scheduler)) }
      }

      wait(24h)
      scene(Studio(signed_in("di"), signed_in("sam")))
    },
  )
}
