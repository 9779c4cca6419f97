// What a director does with a proposal: asks for a fresh projection, approves it or returns it.
import calls { Seen }
import time { Date }
import server/backend { Tx, User }
import ../share/parts { Part, SongMove, moves_in }
import ../share/rotation { Rotation }
import ../share/words { Note }
import ./publishing { Update }
import ./state {
  Proposal, State, adds_only_free_songs, free_songs_are_gained, gains_only_free_songs,
  is_on_air_whole, is_step,
}

// All that a projection is drawn from. A director approves one of these, and not just a number, so
// what goes on air is what they saw.
pub data Projected { number: Int, revision: Int, versions: List<Int>, starts: Date }

pub fn projected(number: Int, proposal: Proposal, starts: Date) -> Projected {
  Projected { number, revision: proposal.revision, versions: proposal.projected_on, starts }
}

// Whether a proposal is open, was projected on its categories as they are now, and still fits them.
pub spec fn is_ready(db: State, number: Int) -> Bool {
  db.saved_proposal(number) is some(proposal) and is_current(db, proposal)
}

pub spec fn is_current(db: State, proposal: Proposal) -> Bool {
  proposal.status is :waiting | :returned
    and every i, part in proposal.parts { is_part_ready(db, part, proposal.projected_on[i]) }
}

pub spec fn is_part_ready(db: State, part: Part, version: Int) -> Bool {
  db.categories.row(part.category_id) is some(category)
    and category.ends is none
    and category.version == version
    and if db.rotation(part.category_id, version) is some(current) {
      part.change.fits(current.songs)
    }
}

// What a part makes of a version of its category.
pub spec fn made_by(db: State, part: Part, version: Int, starts: Date) -> Rotation? {
  part.change.applied_to(try db.rotation(part.category_id, version), starts)
}

// Draws the proposal's projection from its categories as they are now.
export mutation refresh(_user: User, edit db: State, edit tx: Tx, number: Int) {
  saved = db.proposal_for(tx, number, :refresh)
  versions = db.versions_to_change(saved.parts)
  if saved.projected_on == versions { return }
  db.put_proposal(number, Proposal { ..saved, projected_on: versions })
  db.record(tx, number, :refreshed)
}

pub data Waiver { text: Note? }

// `waivers` go with the proposal's parts in turn. Their order is fixed by the revision in `seen`.
export mutation approve(
  _user: User,
  edit db: State,
  edit tx: Tx,
  seen: Seen<Projected>,
  waivers: List<Waiver>,
) {
  // `seen` names the proposal as it is, and what that stands for goes on air in every category.
  claim if succeeds and (old db).is_valid() {
    is_ready(old db, seen.value.number)
      and (old db).saved_proposal(seen.value.number) is some(proposal)
      and seen.value == projected(seen.value.number, proposal, seen.value.starts)
      and every i, part in proposal.parts {
        db.on_air(part.category_id, seen.value.starts) is some(after)
          and made_by(old db, part, proposal.projected_on[i], seen.value.starts) == after
      }
  }

  // Each category gets its next version, and any waiver there is the one that was written for it.
  claim if succeeds {
    (old db).saved_proposal(seen.value.number) is some(proposal)
      and is_on_air_whole(old db, db, seen.value.number, proposal)
      and every i, part in proposal.parts {
        db.versions.row((part.category_id, proposal.projected_on[i] + 1)) is some(added)
          and (added.waiver is none or added.waiver == waivers.get(i)?.text)
      }
  }

  // No other category gets one.
  claim if succeeds {
    (old db).saved_proposal(seen.value.number) is some(proposal) and every key: (Text, Int) {
      identical(db.versions.row(key), (old db).versions.row(key))
        or (db.versions.row(key) is some(added)
          and added.cause == :proposal(seen.value.number)
          and any part in proposal.parts {
            part.category_id == key.0 and makes(old db, part, added.rotation)
          })
    }
  }

  // Every new version is this director's, with a waiver if it repeats, and starts on the next day.
  claim if succeeds {
    db.last_start == (old db).next_start((old tx).now) and every key: (Text, Int) {
      identical(db.versions.row(key), (old db).versions.row(key))
        or (db.versions.row(key) is some(added)
          and publishing.is_allowed(old db, db, old tx, key.0, added))
    }
  }

  // No song joins a category while another has it.
  claim if succeeds {
    adds_only_free_songs(old db, db) and gains_only_free_songs(old db, db)
  }

  // `State.rules` needs this, and the search for its proof there only sometimes succeeds.
  claim if succeeds {
    every id: Text { is_step(old db, db, id) }
  }

  number = seen.value.number
  saved = db.proposal_for(tx, number, :approve)
  versions = db.versions_to_change(saved.parts)
  for i, part in saved.parts {
    invariant every j in 0..i { saved.projected_on[j] == versions[j] }

    if saved.projected_on[i] != versions[i] {
      fail calls.invalid(
        "Another change to {db.category(part.category_id).name} was approved first. See a fresh projection before you approve this one."
      )
    }
  }

  starts = db.next_start(tx.now)
  seen.check_unchanged(
    projected(number, saved, starts),
    "The projection has changed since you saw it. Look at the new one, and then decide.",
  )
  moves = moves_in(saved.parts)
  var updates = List<Update>()
  for i, part in saved.parts {
    invariant updates.size == i
    invariant every j in 0..i {
      is_update_for(db, updates[j], saved.parts[j], starts)
        and updates[j].waiver == waivers.get(j)?.text
    }

    updates.push(update_for(db, part, starts, waivers.get(i)?.text, moves))
  }

  prove is_current(db, saved)
  db.put_proposal(number, Proposal { ..saved, status: :approved })
  db.record(tx, number, :approved)
  publishing.publish(edit db, tx, updates, :proposal(number))
  prove adds_only_free_songs(old db, db)
  proof free_songs_are_gained(old db, db)
}

fn update_for(db: State, part: Part, starts: Date, waiver: Note?, moves: [SongMove]) -> Update {
  claim if succeeds {
    is_update_for(db, result, part, starts) and result.waiver == waiver
  }

  (id, category) = (part.category_id, db.category(part.category_id))
  rotation = match part.effect_on(category.name, db.latest_rotation(id, category), starts) {
    :projected(after) => after
    :unfit(problem) => fail calls.invalid(problem)
  }

  Update {
    id,
    category,
    rotation,
    waiver,
    moves: moves.filter(move => move.from == id or move.to == id),
  }
}

spec fn is_update_for(db: State, update: Update, part: Part, starts: Date) -> Bool {
  update.id == part.category_id
    and db.categories.row(update.id) == update.category
    and update.rotation.starts == starts
    and makes(db, part, update.rotation)
}

// Whether a part fits its category's latest version, and turns that into this rotation.
spec fn makes(db: State, part: Part, rotation: Rotation) -> Bool {
  db.categories.row(part.category_id) is some(category)
    and db.rotation(part.category_id, category.version) is some(current)
    and part.change.fits(current.songs)
    and part.change.applied_to(current, rotation.starts) == rotation
}

export mutation send_back(
  _user: User,
  edit db: State,
  edit tx: Tx,
  number: Int,
  seen_revision: Seen<Int>,
  note: Note,
) {
  saved = db.proposal_for(tx, number, :send_back)
  seen_revision.check_unchanged(
    saved.revision,
    "This change has just been revised. Look at it again, and then decide.",
  )
  db.put_proposal(number, Proposal { ..saved, status: :returned })
  db.record(tx, number, :returned, note)
}
