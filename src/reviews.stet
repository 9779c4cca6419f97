// What schedulers and directors read about proposals.
import json { Json }
import time { Date }
import server/backend { Now, User }
import ../share/batches { max_changed_songs, max_changes, max_events, max_open_changes }
import ../share/holders { Taken }
import ../share/parts { Part, Parts, additions_and_drops, retired_text }
import ../share/repeats { Verdict }
import ../share/rotation { Rotation }
import ./account
import ./decisions { Projected }
import ./history
import ./setup { Label, label_of }
import ./state { Planner, Proposal, ProposalAction, State, Status, Step, planner, planner_if_any }

// `labels` has the parts' categories, by id. `verdict` is the worst of theirs, as the change left
// them or would leave them now. It's none if the change has been withdrawn, or no longer fits.
// `taken` has the added songs that hold it up, because other categories would still have them.
pub data Summary {
  key number: Int,
  parts: Parts,
  labels: Map<Text, Label>,
  author: Text,
  is_mine: Bool,
  status: Status,
  is_stale: Bool,
  verdict: Verdict?,
  updated: Moment,
  taken: List<Taken> = [],
}

// Whether it has songs that have to be free before it can be approved.
fn Summary.wants_songs(self) -> Bool {
  @status is :waiting | :returned
    and @verdict is not none
    and @parts.any(part => not part.change.adds.is_empty())
}

pub type Summaries = List<Summary>
  where it.sum(summary => summary.parts.size) <= max_changes
    and it.sum(summary => additions_and_drops(summary.parts)) <= max_changed_songs
    and it.sum(summary => if summary.status is :waiting | :returned {
      summary.parts.size
    } else {
      0
    }) <= max_open_changes

// `left_out` counts the changes that come after these, and didn't fit.
pub data Batch { summaries: Summaries = [], left_out: Int = 0 }

pub type Outcome =
  | withdrawn
  | needs_refresh(List<Overtaken>)
  | unfit(Text)
  | projection(List<Sides>)  // It has one for each part.

// A category that has changed since the projection was drawn, and the changes that came first.
pub data Overtaken { key category_id: Text, entries: List<history.Entry> }

// `waiver` is the one that the category was approved with.
pub data Sides { key category_id: Text, before: Rotation, after: Rotation, waiver: Text? = none }

pub data Event { step: Step, text: Text?, name: Text, at: Moment }
pub type Events = List<Event> where it.size <= max_events

// `may` has what this person may do now. `earlier_events` counts those that come before `events`.
pub data Review {
  summary: Summary,
  reason: Text,
  projected: Projected,
  outcome: Outcome,
  events: Events,
  earlier_events: Int,
  may: List<ProposalAction>,
}

// A page that was opened before an upgrade is refused if a name in its reply changes.
Review is Json { may as "moves" }

// Its history ends at the line `through`, or else at the latest.
export query one(user: User, db: State, now: Now, number: Int, through: Size? = none) -> Review {
  claim if succeeds {
    db.saved_proposal(number) is some(proposal)
      and result.projected == decisions.projected(number, proposal, result.projected.starts)
      and result.summary.parts == proposal.parts
  }

  // Whenever it could be approved, it's shown with the rotations that `projected` stands for.
  claim if succeeds and decisions.is_ready(db, number) {
    db.saved_proposal(number) is some(proposal)
      and result.outcome is :projection(shown)
      and shows_all(db, shown, proposal, result.projected.starts)
  }

  reader = planner(user.id, user.role)
  (proposal, starts) = (db.proposal(reader, number), db.next_start(now))
  outcome = outcome_of(db, proposal, starts)
  var summary = summarize(db, reader, number, proposal, outcome)
  if summary.wants_songs() { summary.taken = db.song_holders().holding_up(proposal.parts) }
  may = ProposalAction.all.filter(action => reader.refusal(db, proposal, action) is none)
  last_line = min(through else Int.max_value(), db.event_count(reader, number))
  earlier_events = max(0, last_line - max_events)
  Review {
    summary,
    reason: proposal.reason,
    projected: decisions.projected(number, proposal, starts),
    outcome: if summary.is_stale and may.has(:refresh) {
      :needs_refresh(overtaken(db, reader, proposal))
    } else {
      outcome
    },
    events: List.filled_by(last_line - earlier_events, index => {
      event = db.event(reader, number, earlier_events + index + 1)
      Event {
        step: event.step,
        text: event.text,
        name: account.name_of(db, event.user_id),
        at: event.at,
      }
    }),
    earlier_events,
    may,
  }
}

spec fn shows_all(db: State, shown: [Sides], proposal: Proposal, starts: Date) -> Bool {
  shown.size == proposal.parts.size and every i, part in proposal.parts {
    shows(db, shown[i], part, proposal.projected_on[i], starts)
  }
}

spec fn shows(db: State, sides: Sides, part: Part, version: Int, starts: Date) -> Bool {
  sides.category_id == part.category_id
    and db.rotation(part.category_id, version) == sides.before
    and decisions.made_by(db, part, version, starts) == sides.after
}

fn overtaken(db: State, reader: Planner, proposal: Proposal) -> List<Overtaken> {
  var found = List<Overtaken>()
  for i, part in proposal.parts {
    entries = history.entries_after(db, reader, part.category_id, proposal.projected_on[i])
    if not entries.is_empty() {
      found.push(Overtaken { category_id: part.category_id, entries })
    }
  }

  found
}

// Gives the newest first, beginning with the number `through` if there is one.
export query all(user: User, db: State, now: Now, through: Int? = none) -> Batch {
  reader = planner(user.id, user.role)
  numbers = db.numbers_where(reader, _ => true).filter(number => number <= (through else number))
  batch_of(db, reader, numbers.reversed(), now)
}

// Gives the oldest first, for one category or for all. A presenter's screens ask too, and get none.
export query open(user: User, db: State, now: Now, category_id: Text? = none) -> Batch {
  reader = planner_if_any(user.id, user.role) else return Batch {}
  numbers = db.numbers_where(reader, proposal => {
    reader.follows(proposal)
      and (category_id is none or proposal.parts.any(part => category_id == part.category_id))
  })

  batch_of(db, reader, numbers, now)
}

// Every screen waits for this, so it only counts.
export query to_do(user: User, db: State) -> Int {
  reader = planner_if_any(user.id, user.role) else return 0
  db.numbers_where(reader, proposal => reader.has_to_act_on(proposal)).size
}

// Takes as many as fit.
fn batch_of(db: State, reader: Planner, numbers: [Int], now: Moment) -> Batch {
  starts = db.next_start(now)
  var summaries = List<Summary>(), parts = 0, songs = 0, open_parts = 0
  for number in numbers {
    proposal = db.proposal(reader, number)
    summary = summarize(db, reader, number, proposal, outcome_of(db, proposal, starts))
    parts += summary.parts.size
    songs += additions_and_drops(summary.parts)
    if summary.status is :waiting | :returned { open_parts += summary.parts.size }
    if parts > max_changes or songs > max_changed_songs or open_parts > max_open_changes { break }
    summaries.push(summary)
  }

  // This reads every category's songs, so it's done once for the whole batch, if at all.
  if summaries.any(summary => summary.wants_songs()) {
    found = db.song_holders()
    for edit summary in summaries {
      if summary.wants_songs() { summary.taken = found.holding_up(summary.parts) }
    }
  }

  Batch { left_out: numbers.size - summaries.size, summaries }
}

fn summarize(
  db: State,
  reader: Planner,
  number: Int,
  proposal: Proposal,
  outcome: Outcome,
) -> Summary {
  last_event = db.event(reader, number, db.event_count(reader, number))
  Summary {
    number,
    parts: proposal.parts,
    labels: Map.of(
      proposal.parts,
      part => (part.category_id, label_of(db.category(part.category_id))),
    ),
    author: account.name_of(db, proposal.author_id),
    is_mine: proposal.author_id == reader.id,
    status: proposal.status,
    is_stale: proposal.status is :waiting
      and not proposal.parts.any(part => db.is_retired(part))
      and proposal.projected_on != db.versions_to_change(proposal.parts),
    verdict: if outcome is :projection(shown) {
      shown.map(sides => repeats.verdict_on(sides.after)).max_by(verdict => Int(verdict))
    } else {
      none
    },
    updated: last_event.at,
  }
}

// An approved change is shown as it was approved, and an open one on its categories as they are
// now.
fn outcome_of(db: State, proposal: Proposal, starts: Date) -> Outcome {
  claim if succeeds and decisions.is_current(db, proposal) {
    result is :projection(shown) and shows_all(db, shown, proposal, starts)
  }

  if proposal.status is :withdrawn { return :withdrawn }
  if proposal.status is :approved {
    return :projection(List.filled_by(proposal.parts.size, i => {
      as_approved(db, proposal.parts[i].category_id, proposal.projected_on[i])
    }))
  }

  if db.first_retired(proposal.parts) is some(name) { return :unfit(retired_text(name)) }
  var shown = List<Sides>()
  for done, part in proposal.parts {
    invariant shown.size == done
    invariant if decisions.is_current(db, proposal) {
      every i in 0..done {
        shows(db, shown[i], proposal.parts[i], proposal.projected_on[i], starts)
      }
    }

    category = db.category(part.category_id)
    before = db.latest_rotation(part.category_id, category)
    match part.effect_on(category.name, before, starts) {
      :projected(after) => shown.push(Sides { category_id: part.category_id, before, after })
      :unfit(problem) => return :unfit(problem)
    }
  }

  :projection(shown)
}

fn as_approved(db: State, category_id: Str, projected_on: Int) -> Sides {
  (was, made) = (db.version(category_id, projected_on), db.version(category_id, projected_on + 1))
  Sides { category_id, before: was.rotation, after: made.rotation, waiver: made.waiver }
}
