// Proves that what a director approves is what they were shown. Nothing calls this.
import calls { Seen }
import server/backend { Now, Tx, User }
import ./decisions { Waiver }
import ./reviews
import ./state { State }

// Someone opens a proposal, any number of changes are saved, and then what they were sent is
// approved. Either that's refused, or they were shown a projection of each of its categories, and
// those very rotations are on air from the one day that they all said.
pub fn what_was_shown_goes_on_air(
  user: User,
  earlier: State,
  opened_at: Now,
  number: Int,
  through: Size?,
  edit db: State,
  edit tx: Tx,
  waivers: List<Waiver>,
) -> ProofOnly<Bool> fails nothing {
  proved require earlier.projects_on_saved_versions() and db.comes_after(earlier) and db.is_valid()
  claim result

  review = reviews.one(user, earlier, opened_at, number, through) catch _ {
    return proof_only(true)
  }

  spec before = db
  decisions.approve(user, edit db, edit tx, Seen.of(review.projected), waivers) catch _ {
    return proof_only(true)
  }

  prove before.saved_proposal(number)?.parts == earlier.saved_proposal(number)?.parts
  prove if before.saved_proposal(number) is some(proposal) {
    every i, part in proposal.parts {
      decisions.is_part_ready(earlier, part, proposal.projected_on[i])
    }
  }

  prove decisions.is_ready(earlier, number)
  proof_only(
    review.outcome is :projection(shown)
      and before.saved_proposal(number) is some(proposal)
      and shown.size == proposal.parts.size
      and every i,
    sides in shown {
      sides.category_id == proposal.parts[i].category_id
        and sides.after.starts == review.projected.starts
        and db.on_air(sides.category_id, sides.after.starts) == sides.after
    },
  )
}
