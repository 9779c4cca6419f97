// What a scheduler does: proposes a change, revises it or withdraws it. Directors can comment too.
import calls { Seen }
import server/backend { Tx, User }
import ../share/change { Change }
import ../share/words { Note }
import ./state { Proposal, State, permit, planner }

// What a scheduler was working from: a version of the category, and a revision of their proposal,
// which is 0 for a new one.
pub data Basis { version: Int, revision: Int = 0 }

const moved_on =
  "The category or this proposal has just changed. Check the projection, and send it again."

// Returns the proposal's number.
export mutation send(
  _user: User,
  edit db: State,
  edit tx: Tx,
  category_id: Text,
  seen: Seen<Basis>,
  change: Change,
  reason: Note,
) -> Int {
  permit(tx.role, :propose)
  version = db.category_to_change(category_id).version
  seen.check_unchanged(Basis { version }, moved_on)
  check_fits(db, category_id, version, change)
  db.add_proposal(tx, Proposal {
    category_id,
    author_id: tx.user_id,
    change,
    reason,
    projected_on: version,
  })
}

// Sends a proposal again, whether it was returned or is still waiting.
export mutation revise(
  _user: User,
  edit db: State,
  edit tx: Tx,
  number: Int,
  seen: Seen<Basis>,
  change: Change,
  reason: Note,
) {
  saved = db.proposal_for(tx, number, :revise)
  version = db.category_to_change(saved.category_id).version
  seen.check_unchanged(Basis { version, revision: saved.revision }, moved_on)
  check_fits(db, saved.category_id, version, change)
  revision = saved.revision + 1
  db.put_proposal(number, Proposal {
    ..saved,
    change,
    reason,
    revision,
    status: :waiting,
    projected_on: version,
  })

  db.record(tx, number, :revised, reason)
}

export mutation withdraw(
  _user: User,
  edit db: State,
  edit tx: Tx,
  number: Int,
  seen_revision: Seen<Int>,
) {
  saved = db.proposal_for(tx, number, :withdraw)
  seen_revision.check_unchanged(saved.revision)
  db.put_proposal(number, Proposal { ..saved, status: :withdrawn })
  db.record(tx, number, :withdrawn)
}

export mutation comment(_user: User, edit db: State, edit tx: Tx, number: Int, text: Note) {
  _ = db.proposal(planner(tx.user_id, tx.role), number)
  db.record(tx, number, :commented, text)
}

pub fn check_fits(db: State, category_id: Str, version: Int, change: Change) {
  order = db.version(category_id, version).rotation.songs
  if change.problem(order) is some(problem) { fail calls.invalid(problem) }
}
