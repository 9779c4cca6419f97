// What schedulers and directors read about proposals.
import time { Date }
import server/backend { Now, User }
import ../share/batches { max_changed_songs, max_changes, max_events }
import ../share/change { Change }
import ../share/repeats { Verdict }
import ../share/rotation { Rotation }
import ./account
import ./decisions { Projected }
import ./history
import ./setup { Label }
import ./state { Move, Planner, Proposal, State, Status, Step, planner, planner_if_any }

// `verdict` is on the category as the change left it, or would leave it now. It's none if the
// change has been withdrawn, or no longer fits.
pub data Summary {
  key number: Int,
  category_id: Text,
  category: Label,
  author: Text,
  is_mine: Bool,
  change: Change,
  status: Status,
  is_stale: Bool,
  verdict: Verdict?,
  updated: Moment,
}

pub type Summaries = List<Summary>
  where it.size <= max_changes and it.sum(summary => summary.change.size()) <= max_changed_songs

pub type Outcome =
  | withdrawn
  | needs_refresh(List<history.Entry>)  // It has the changes that came first.
  | unfit(Text)
  | projection(Sides)

pub data Sides { before: Rotation, after: Rotation }

pub data Event { step: Step, text: Text?, name: Text, at: Moment }
pub type Events = List<Event> where it.size <= max_events

// `moves` has what this person may do now, and `waiver` is the one that it was approved with.
pub data Review {
  summary: Summary,
  reason: Text,
  projected: Projected,
  outcome: Outcome,
  waiver: Text?,
  events: Events,
  moves: List<Move>,
}

export query one(user: User, db: State, now: Now, number: Int) -> Review {
  claim if succeeds {
    db.saved_proposal(number) is some(proposal)
      and result.projected == decisions.projected(number, proposal, result.projected.starts)
      and result.summary.category_id == proposal.category_id
  }

  // Whenever it could be approved, it's shown with the rotation that `projected` stands for.
  claim if succeeds and decisions.is_ready(db, number) {
    result.outcome is :projection(sides)
      and db.rotation(result.summary.category_id, result.projected.version) == sides.before
      and decisions.stands_for(db, result.projected, result.summary.category_id, sides.after)
  }

  reader = planner(user.id, user.role)
  proposal = db.proposal(reader, number)
  (id, starts) = (proposal.category_id, db.next_start(now))
  summary = summarize(db, reader, number, proposal, starts)
  var moves = Move.all.filter(move => reader.refusal(proposal, move) is none)
  if db.category(id).ends is not none { moves.retain(move => move is :withdraw | :send_back) }
  Review {
    summary,
    reason: proposal.reason,
    projected: decisions.projected(number, proposal, starts),
    outcome: if summary.is_stale and moves.has(:refresh) {
      :needs_refresh(history.entries_after(db, reader, id, proposal.projected_on))
    } else {
      outcome_of(db, proposal, starts)
    },
    waiver: if proposal.status is :approved {
      db.version(id, proposal.projected_on + 1).waiver
    } else {
      none
    },
    events: db.events_of(reader, number).map(event => Event {
      step: event.step,
      text: event.text,
      name: account.name_of(db, event.user_id),
      at: event.at,
    }),
    moves,
  }
}

// Gives the newest first.
export query all(user: User, db: State, now: Now) -> Summaries {
  reader = planner(user.id, user.role)
  summarize_each(db, reader, db.proposal_numbers(reader).reversed(), now)
}

// Gives the oldest first. Every screen asks for these, so a presenter just gets none.
export query open(user: User, db: State, now: Now) -> Summaries {
  reader = planner_if_any(user.id, user.role) else return []
  summarize_each(db, reader, db.open_numbers(reader), now)
}

fn summarize_each(db: State, reader: Planner, numbers: [Int], now: Moment) -> Summaries {
  starts = db.next_start(now)
  numbers.map(number => summarize(db, reader, number, db.proposal(reader, number), starts))
}

fn summarize(db: State, reader: Planner, number: Int, proposal: Proposal, starts: Date) -> Summary {
  category = db.category(proposal.category_id)
  last_event = db.events_of(reader, number).last() else panic("a proposal begins with an event")
  Summary {
    number,
    category_id: proposal.category_id,
    category: Label { name: category.name, color: category.color },
    author: account.name_of(db, proposal.author_id),
    is_mine: proposal.author_id == reader.id,
    change: proposal.change,
    status: proposal.status,
    is_stale: proposal.status is :waiting
      and category.ends is none
      and proposal.projected_on != category.version,
    verdict: if outcome_of(db, proposal, starts) is :projection(sides) {
      repeats.verdict_on(sides.after)
    } else {
      none
    },
    updated: last_event.at,
  }
}

// An approved change is shown as it was approved, and an open one on the category as it is now.
fn outcome_of(db: State, proposal: Proposal, starts: Date) -> Outcome {
  id = proposal.category_id
  if proposal.status is :withdrawn { return :withdrawn }
  if proposal.status is :approved {
    before = db.version(id, proposal.projected_on).rotation
    return :projection(Sides { before, after: db.version(id, proposal.projected_on + 1).rotation })
  }

  category = db.category(id)
  if category.ends is not none { return :unfit("{category.name} has been retired.") }
  before = db.version(id, category.version).rotation
  if proposal.change.problem(before.songs) is some(problem) { return :unfit(problem) }
  after = proposal.change.applied_to(before, starts) else panic("a change that fits applies")
  :projection(Sides { before, after })
}
