// What a director does with a proposal: asks for a fresh projection, approves it or returns it.
import calls { Seen }
import time { Date }
import server/backend { Tx, User }
import ../share/rotation { Rotation }
import ../share/words { Note }
import ./proposals
import ./publishing { Update }
import ./state { Proposal, State }

// All that a projection is drawn from. A director approves one of these, and not just a number, so
// what goes on air is what they saw.
pub data Projected { number: Int, revision: Int, version: Int, starts: Date }

pub fn projected(number: Int, proposal: Proposal, starts: Date) -> Projected {
  Projected { number, revision: proposal.revision, version: proposal.projected_on, starts }
}

// Whether a proposal is open, was projected on its category as it is now, and still fits that.
pub spec fn is_ready(db: State, number: Int) -> Bool {
  db.saved_proposal(number) is some(proposal)
    and proposal.status is :waiting | :returned
    and db.categories.row(proposal.category_id) is some(category)
    and category.ends is none
    and category.version == proposal.projected_on
    and db.rotation(proposal.category_id, category.version) is some(current)
    and proposal.change.fits(current.songs)
}

// Whether `seen` names a proposal as it is now, and `after` is what that makes of the category
// `id`.
pub spec fn stands_for(db: State, seen: Projected, id: Text, after: Rotation) -> Bool {
  db.saved_proposal(seen.number) is some(proposal)
    and seen == projected(seen.number, proposal, after.starts)
    and proposal.category_id == id
    and db.rotation(id, seen.version) is some(before)
    and proposal.change.applied_to(before, seen.starts) == after
}

// Draws the proposal's projection from the category as it is now.
export mutation refresh(_user: User, edit db: State, edit tx: Tx, number: Int) {
  saved = db.proposal_for(tx, number, :refresh)
  version = db.category_to_change(saved.category_id).version
  if saved.projected_on == version { return }
  db.put_proposal(number, Proposal { ..saved, projected_on: version })
  db.record(tx, number, :refreshed)
}

export mutation approve(
  _user: User,
  edit db: State,
  edit tx: Tx,
  seen: Seen<Projected>,
  waiver: Note?,
) {
  // What goes on air is what `seen` stands for.
  claim if succeeds and (old db).is_valid() {
    is_ready(old db, seen.value.number)
      and (old db).saved_proposal(seen.value.number) is some(proposal)
      and db.on_air(proposal.category_id, seen.value.starts) is some(after)
      and stands_for(old db, seen.value, proposal.category_id, after)
  }

  number = seen.value.number
  saved = db.proposal_for(tx, number, :approve)
  (id, category) = (saved.category_id, db.category_to_change(saved.category_id))
  if saved.projected_on != category.version {
    fail calls.invalid(
      "Another change to {category.name} was approved first. See a fresh projection before you approve this one."
    )
  }

  starts = db.next_start(tx.now)
  seen.check_unchanged(
    projected(number, saved, starts),
    "The projection has changed since you saw it. Look at the new one, and then decide.",
  )
  proposals.check_fits(db, id, category.version, saved.change)
  current = db.version(id, category.version).rotation
  rotation = saved.change.applied_to(current, starts) else panic("a change that fits applies")
  publishing.publish(edit db, tx, [Update { id, category, rotation, waiver }], :proposal(number))
  db.put_proposal(number, Proposal { ..saved, status: :approved })
  db.record(tx, number, :approved)
}

export mutation send_back(
  _user: User,
  edit db: State,
  edit tx: Tx,
  number: Int,
  seen_revision: Seen<Int>,
  note: Note,
) {
  saved = db.proposal_for(tx, number, :send_back)
  seen_revision.check_unchanged(
    saved.revision,
    "This change has just been revised. Look at it again, and then decide.",
  )
  db.put_proposal(number, Proposal { ..saved, status: :returned })
  db.record(tx, number, :returned, note)
}
