// What schedulers and directors read about proposals.
import time { Date }
import server/backend { Now, User }
import ../share/batches { max_changed_songs, max_changes, max_events, max_open_changes }
import ../share/change { Change }
import ../share/holders { Taken }
import ../share/repeats { Verdict }
import ../share/rotation { Rotation }
import ../share/songs { Song }
import ./account
import ./decisions { Projected }
import ./history
import ./setup { Label }
import ./state { Move, Planner, Proposal, State, Status, Step, planner, planner_if_any }

// `verdict` is on the category as the change left it, or would leave it now. It's none if the
// change has been withdrawn, or no longer fits. `taken` has the added songs that hold it up,
// because other categories have them.
pub data Summary {
  key number: Int,
  category_id: Text,
  category: Label,
  author: Text,
  is_mine: Bool,
  change: Change,
  status: Status,
  is_stale: Bool,
  verdict: Verdict?,
  updated: Moment,
  taken: List<Taken> = [],
}

// The songs that have to be free before it can be approved.
fn Summary.wanted(self) -> List<Song> {
  if @status is :waiting | :returned and @verdict is not none { @change.adds } else { [] }
}

pub type Summaries = List<Summary>
  where it.size <= max_changes
    and it.sum(summary => summary.change.size()) <= max_changed_songs
    and it.count(summary => summary.status is :waiting | :returned) <= max_open_changes

// `left_out` counts the changes that come after these, and didn't fit.
pub data Batch { summaries: Summaries = [], left_out: Int = 0 }

pub type Outcome =
  | withdrawn
  | needs_refresh(List<history.Entry>)  // It has the changes that came first.
  | unfit(Text)
  | projection(Sides)

pub data Sides { before: Rotation, after: Rotation }

pub data Event { step: Step, text: Text?, name: Text, at: Moment }
pub type Events = List<Event> where it.size <= max_events

// `moves` has what this person may do now, and `waiver` is the one that it was approved with.
// `earlier_events` counts those that come before `events`.
pub data Review {
  summary: Summary,
  reason: Text,
  projected: Projected,
  outcome: Outcome,
  waiver: Text?,
  events: Events,
  earlier_events: Int,
  moves: List<Move>,
}

// Its history ends at the line `through`, or else at the latest.
export query one(user: User, db: State, now: Now, number: Int, through: Size? = none) -> Review {
  claim if succeeds {
    db.saved_proposal(number) is some(proposal)
      and result.projected == decisions.projected(number, proposal, result.projected.starts)
      and result.summary.category_id == proposal.category_id
  }

  // Whenever it could be approved, it's shown with the rotation that `projected` stands for.
  claim if succeeds and decisions.is_ready(db, number) {
    result.outcome is :projection(sides)
      and db.rotation(result.summary.category_id, result.projected.version) == sides.before
      and decisions.stands_for(db, result.projected, result.summary.category_id, sides.after)
  }

  reader = planner(user.id, user.role)
  proposal = db.proposal(reader, number)
  (id, starts) = (proposal.category_id, db.next_start(now))
  var summary = summarize(db, reader, number, proposal, starts)
  summary.taken = db.taken(summary.wanted(), except_id: id)
  var moves = Move.all.filter(move => reader.refusal(proposal, move) is none)
  if db.category(id).ends is not none { moves.retain(move => move is :withdraw | :send_back) }
  last_line = min(through else Int.max_value(), db.event_count(reader, number))
  earlier_events = max(0, last_line - max_events)
  Review {
    summary,
    reason: proposal.reason,
    projected: decisions.projected(number, proposal, starts),
    outcome: if summary.is_stale and moves.has(:refresh) {
      :needs_refresh(history.entries_after(db, reader, id, proposal.projected_on))
    } else {
      outcome_of(db, proposal, starts)
    },
    waiver: if proposal.status is :approved {
      db.version(id, proposal.projected_on + 1).waiver
    } else {
      none
    },
    events: List.filled_by(last_line - earlier_events, index => {
      event = db.event(reader, number, earlier_events + index + 1)
      Event {
        step: event.step,
        text: event.text,
        name: account.name_of(db, event.user_id),
        at: event.at,
      }
    }),
    earlier_events,
    moves,
  }
}

// Gives the newest first, beginning with the number `through` if there is one.
export query all(user: User, db: State, now: Now, through: Int? = none) -> Batch {
  reader = planner(user.id, user.role)
  numbers = db.numbers_where(reader, _ => true).filter(number => number <= (through else number))
  batch_of(db, reader, numbers.reversed(), now)
}

// Gives the oldest first, for one category or for all. A presenter's screens ask too, and get none.
export query open(user: User, db: State, now: Now, category_id: Text? = none) -> Batch {
  reader = planner_if_any(user.id, user.role) else return Batch {}
  numbers = db.numbers_where(reader, proposal => {
    reader.follows(proposal) and (category_id is none or category_id == proposal.category_id)
  })

  batch_of(db, reader, numbers, now)
}

// Every screen waits for this, so it only counts.
export query to_do(user: User, db: State) -> Int {
  reader = planner_if_any(user.id, user.role) else return 0
  db.numbers_where(reader, proposal => reader.has_to_act_on(proposal)).size
}

// Takes as many as fit.
fn batch_of(db: State, reader: Planner, numbers: [Int], now: Moment) -> Batch {
  starts = db.next_start(now)
  var summaries = List<Summary>(), songs = 0, open_changes = 0
  for number in numbers {
    summary = summarize(db, reader, number, db.proposal(reader, number), starts)
    songs += summary.change.size()
    if summary.status is :waiting | :returned { open_changes += 1 }
    if summaries.size == max_changes
        or songs > max_changed_songs
        or open_changes > max_open_changes {
      break
    }

    summaries.push(summary)
  }

  // This reads every category's songs, so it's done once for the whole batch, if at all.
  if summaries.any(summary => not summary.wanted().is_empty()) {
    found = db.song_holders()
    for edit summary in summaries {
      summary.taken = found.taken(summary.wanted(), except_id: summary.category_id)
    }
  }

  Batch { left_out: numbers.size - summaries.size, summaries }
}

fn summarize(db: State, reader: Planner, number: Int, proposal: Proposal, starts: Date) -> Summary {
  category = db.category(proposal.category_id)
  last_event = db.event(reader, number, db.event_count(reader, number))
  Summary {
    number,
    category_id: proposal.category_id,
    category: Label { name: category.name, color: category.color },
    author: account.name_of(db, proposal.author_id),
    is_mine: proposal.author_id == reader.id,
    change: proposal.change,
    status: proposal.status,
    is_stale: proposal.status is :waiting
      and category.ends is none
      and proposal.projected_on != category.version,
    verdict: if outcome_of(db, proposal, starts) is :projection(sides) {
      repeats.verdict_on(sides.after)
    } else {
      none
    },
    updated: last_event.at,
  }
}

// An approved change is shown as it was approved, and an open one on the category as it is now.
fn outcome_of(db: State, proposal: Proposal, starts: Date) -> Outcome {
  id = proposal.category_id
  if proposal.status is :withdrawn { return :withdrawn }
  if proposal.status is :approved {
    before = db.version(id, proposal.projected_on).rotation
    return :projection(Sides { before, after: db.version(id, proposal.projected_on + 1).rotation })
  }

  category = db.category(id)
  if category.ends is not none { return :unfit("{category.name} has been retired.") }
  before = db.version(id, category.version).rotation
  if proposal.change.problem(before.songs) is some(problem) { return :unfit(problem) }
  after = proposal.change.applied_to(before, starts) else panic("a change that fits applies")
  :projection(Sides { before, after })
}
