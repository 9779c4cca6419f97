// Proves that what a director approves is what they were shown. Nothing calls this.
import calls { Seen }
import server/backend { Now, Tx, User }
import ../share/words { Note }
import ./decisions
import ./reviews
import ./state { State }

// Someone opens a proposal, any number of changes are saved, and then what they were sent is
// approved. Either that's refused, or they were shown a projection, and its very rotation is on air
// from the day that it said.
pub fn what_was_shown_goes_on_air(
  user: User,
  earlier: State,
  opened_at: Now,
  number: Int,
  through: Size?,
  edit db: State,
  edit tx: Tx,
  waiver: Note?,
) -> ProofOnly<Bool> fails nothing {
  proved require earlier.projects_on_saved_versions() and db.comes_after(earlier) and db.is_valid()
  claim result

  review = reviews.one(user, earlier, opened_at, number, through) catch _ {
    return proof_only(true)
  }

  spec before = db
  decisions.approve(user, edit db, edit tx, Seen.of(review.projected), waiver) catch _ {
    return proof_only(true)
  }

  prove before.saved_proposal(number)?.category_id == review.summary.category_id
  prove before.saved_proposal(number)?.change == earlier.saved_proposal(number)?.change
  prove decisions.is_ready(earlier, number)
  proof_only(
    review.outcome is :projection(sides)
      and db.on_air(review.summary.category_id, sides.after.starts) == sides.after
  )
}
