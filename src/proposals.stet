// What a scheduler does: proposes a change, revises it or withdraws it. Directors can comment too.
import calls { Seen }
import server/backend { Tx, User }
import ../share/parts { Part, Parts, double_addition }
import ../share/words { Note }
import ./state { Proposal, State, permit, planner }

// What a scheduler was working from: a version of each part's category, and a revision of their
// proposal, which is 0 for a new one.
pub data Basis { versions: List<Int>, revision: Int = 0 }

const moved_on =
  "A category or this proposal has just changed. Check the projection, and send it again."

// Returns the proposal's number.
export mutation send(
  _user: User,
  edit db: State,
  edit tx: Tx,
  seen: Seen<Basis>,
  parts: Parts,
  reason: Note,
) -> Int {
  permit(tx.role, :propose)
  versions = db.versions_to_change(parts)
  seen.check_unchanged(Basis { versions }, moved_on)
  check_can_be_sent(db, parts)
  db.add_proposal(tx, Proposal { author_id: tx.user_id, parts, reason, projected_on: versions })
}

// Sends a proposal again, whether it was returned or is still waiting.
export mutation revise(
  _user: User,
  edit db: State,
  edit tx: Tx,
  number: Int,
  seen: Seen<Basis>,
  parts: Parts,
  reason: Note,
) {
  saved = db.proposal_for(tx, number, :revise)
  versions = db.versions_to_change(parts)
  seen.check_unchanged(Basis { versions, revision: saved.revision }, moved_on)
  check_can_be_sent(db, parts)
  revision = saved.revision + 1
  db.put_proposal(number, Proposal {
    ..saved,
    parts,
    reason,
    revision,
    status: :waiting,
    projected_on: versions,
  })

  db.record(tx, number, :revised, reason)
}

export mutation withdraw(
  _user: User,
  edit db: State,
  edit tx: Tx,
  number: Int,
  seen_revision: Seen<Int>,
) {
  saved = db.proposal_for(tx, number, :withdraw)
  seen_revision.check_unchanged(saved.revision)
  db.put_proposal(number, Proposal { ..saved, status: :withdrawn })
  db.record(tx, number, :withdrawn)
}

export mutation comment(_user: User, edit db: State, edit tx: Tx, number: Int, text: Note) {
  _ = db.proposal(planner(tx.user_id, tx.role), number)
  db.record(tx, number, :commented, text)
}

fn check_can_be_sent(db: State, parts: [Part]) {
  for part in parts {
    category = db.category(part.category_id)
    order = db.latest_rotation(part.category_id, category).songs
    if part.problem(category.name, order) is some(problem) { fail calls.invalid(problem) }
  }

  if double_addition(parts) is some(problem) { fail calls.invalid(problem) }
}
