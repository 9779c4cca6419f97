// The conditions that `State.rules` puts on every change. Each compares the State before it with
// the State after it.
part of state

fn is_director(tx: saved_state.Tx) -> Bool { tx.role >= Role.director.rank() }

// ## Names

fn names_are_free(before: State, after: State) -> Bool {
  after.names.all_changes(before.names, (id, old_name, new_name) => {
    name = new_name else return true
    if old_name is some(was) and words.key(was) == words.key(name) { return true }
    after.is_name_free(name, except_id: id)
  })
}

// An account's names are forgotten only when it goes, as a withdrawn invitation does.
fn names_are_remembered(before: State, after: State) -> Bool {
  after.names.all_changes(before.names, (id, old_name, new_name) => {
    (some(was), some(name)) = (old_name, new_name) else return true
    words.key(was) == words.key(name) or after.former_names.has((was, id))
  })
    and after.former_names.all_changes(before.former_names, ((_, id), _, kept) => {
      kept is not none or not after.names.has(id)
    })
}

// ## Categories

fn leaves_station_alone(before: State, after: State) -> Bool {
  after.station == before.station
    and after.last_start == before.last_start
    and after.categories.all_changes(before.categories, (_, _, _) => false)
    and after.versions.all_changes(before.versions, (_, _, _) => false)
}

fn repeats_are_waived(before: State, after: State, tx: saved_state.Tx) -> Bool {
  after.versions.all_changes(before.versions, (_, _, added) => {
    version = added else return true
    is_repeating = repeats.repeats_daily(version.rotation.slots, version.rotation.songs.size)
    is_waived = version.waiver is some(waiver) and is_legible(waiver)
    version.director_id == tx.user_id and (is_waived or not is_repeating)
  })
}

// Nothing is removed, a version is never edited, and a category always points at its newest.
fn versions_are_in_turn(before: State, after: State) -> Bool {
  after.versions.all_changes(before.versions, ((id, number), old_version, _) => {
    old_version is none
      and number - 1 == (before.categories.get(id)?.version else 0)
      and after.categories.get(id)?.version == number
  })
    and after.categories.all_changes(before.categories, (id, old_category, new_category) => {
      category = new_category else return false
      key = (id, category.version)
      old_category?.version == category.version
        or (after.versions.has(key) and not before.versions.has(key))
    })
}

// So a day's plays can't change once that day has begun, and changes take effect in the order in
// which they were made.
fn changes_start_after_today(before: State, after: State, today: Date) -> Bool {
  if before.last_start is some(last)
      and (after.last_start is none or (after.last_start else last) < last) {
    return false
  }

  after.versions.all_new_values(
    before.versions,
    version => version.rotation.starts,
    day => is_open_day(before, after, day, today),
  )
    and after.categories.all_changes(before.categories, (_, _, category) => {
      ends = category?.ends else return true
      is_open_day(before, after, ends, today)
    })
}

fn is_open_day(before: State, after: State, day: Date, today: Date) -> Bool {
  day > today and day >= (before.last_start else day) and after.last_start == day
}

// `songs_change_as_approved` has what the version that brings it back may play.
fn retired_only_come_back(before: State, after: State) -> Bool {
  after.categories.all_changes(before.categories, (id, old_category, new_category) => {
    (some(was), some(category)) = (old_category, new_category) else return true
    stopped = was.ends else return true
    category.version != was.version
      and category == Category { ..was, version: category.version, ends: none }
      and after.versions.get((id, category.version))?.cause == :brought_back(stopped)
  })
}

// A station that has never had a category has no plays to keep.
fn no_day_is_reopened(before: State, after: State, today: Date) -> Bool {
  after.station.zone == before.station.zone
    or before.last_start is none
    or (after.last_start is some(last) and last > today)
}

fn slots_are_unshared(before: State, after: State) -> Bool {
  after.versions.all_changes(before.versions, ((id, _), _, added) => {
    version = added else return true
    after.slot_owner(version.rotation.slots, except_id: id) is none
  })
}

// New slots and coming back leave the songs as they were, and those were tested when they were
// saved.
fn songs_are_distinct(before: State, after: State) -> Bool {
  after.versions.all_changes(before.versions, ((id, _), _, added) => {
    order = added?.rotation.songs else return true
    is_as_it_was = before.categories.get(id) is some(category)
      and before.versions.get((id, category.version))?.rotation.songs == order
    is_as_it_was or songs.first_duplicate(order) is none
  })
}

// An earlier release let a song into two categories, so only those that join one are tested.
// Finding the holders reads every category's songs, so it's done once, if at all.
fn songs_are_unshared(before: State, after: State) -> Bool {
  claim if adds_only_free_songs(before, after) { result }

  none_joins = after.versions.all_changes(before.versions, ((id, _), _, added) => {
    order = added?.rotation.songs else return true
    before.new_to(id, order).is_empty()
  })

  if none_joins { return true }
  found = after.song_holders()
  after.versions.all_changes(before.versions, ((id, _), _, added) => {
    order = added?.rotation.songs else return true
    found.taken(before.new_to(id, order), except_id: id).is_empty()
  })
}

// A version is never edited, and an old one may have two spellings that now count as one song. So
// this is all that can be asked of every row.
fn has_no_copies(before: State, after: State) -> Bool {
  after.versions.all_new_values(
    before.versions,
    version => version.rotation.songs,
    order => Set.of(order).size == order.size,
  )
}

// ## Proposals

fn authors_act_alone(before: State, after: State, tx: saved_state.Tx) -> Bool {
  is_scheduler = roles.with_rank(tx.role) is :scheduler
  after.proposals.all_changes(before.proposals, (_, old_proposal, new_proposal) => {
    proposal = new_proposal else return false
    is_author = proposal.author_id == tx.user_id
    was = old_proposal else return is_author and is_scheduler and proposal.status is :waiting
    if proposal.author_id != was.author_id { return false }
    is_rewritten = proposal.parts != was.parts or proposal.reason != was.reason
    if is_rewritten or proposal.revision != was.revision {
      is_next_revision = proposal.revision - 1 == was.revision and proposal.status is :waiting
      return is_author and is_scheduler and is_next_revision
    }

    is_author or proposal.status is not :withdrawn
  })
}

fn closed_is_final(before: State, after: State) -> Bool {
  after.proposals.all_old_rows(before.proposals, was => was.status is :waiting | :returned)
}

// Short of revising it, only a director can decide on a proposal or redraw its projection.
fn directors_decide(before: State, after: State, tx: saved_state.Tx) -> Bool {
  after.proposals.all_changes(before.proposals, (_, old_proposal, new_proposal) => {
    (some(was), some(proposal)) = (old_proposal, new_proposal) else return true
    if proposal.revision != was.revision or proposal.status is :withdrawn { return true }
    is_director(tx)
      and was.status is :waiting
      and (proposal.status is not :approved or was.author_id != tx.user_id)
  })
}

// The projection has to have been fresh already, so one change can't both redraw and approve it.
// What's approved goes on air in the same change, in all of its categories, and on one day.
fn approvals_are_fresh(before: State, after: State) -> Bool {
  after.proposals.all_changes(before.proposals, (number, old_proposal, proposal) => {
    if proposal?.status != some(:approved) { return true }
    was = old_proposal else return false
    went_on_air(before, after, number, was)
  })
}

fn went_on_air(before: State, after: State, number: Int, was: Proposal) -> Bool {
  claim result == is_on_air_whole(before, after, number, was)

  every i, part in was.parts {
    before.categories.get(part.category_id)?.version == was.projected_on[i]
      and after.categories.get(part.category_id) is some(category)
      and category.version != was.projected_on[i]
      and after.versions.get((part.category_id, category.version)) is some(added)
      and added.cause == :proposal(number)
      and after.last_start == added.rotation.starts
  }
}

fn songs_change_as_approved(before: State, after: State) -> Bool {
  after.versions.all_changes(before.versions, ((id, _), _, added) => {
    Version { rotation, cause, .. } = added else return true
    category = before.categories.get(id) else return cause is :set_up
    previous = before.versions.get((id, category.version))?.rotation else return false
    match cause {
      :set_up => false
      :new_slots => rotation == with_slots(previous, rotation.slots, rotation.starts)
      :brought_back(stopped) =>
        category.ends == stopped and rotation == resumed(previous, stopped, rotation.starts)
      :proposal(approved) => {
        was = before.proposals.get(approved) else return false
        was.status is :waiting
          and after.proposals.get(approved)?.status == some(:approved)
          and was.parts.any(part => {
            part.category_id == id
              and part.change.problem(previous.songs) is none
              and part.change.applied_to(previous, rotation.starts) == rotation
          })
      }
    }
  })
}

fn steps_are_recorded(before: State, after: State, tx: saved_state.Tx) -> Bool {
  after.proposals.all_changes(before.proposals, (number, _, _) => {
    after.events.count_under(number) > before.events.count_under(number)
  })
    and after.events.all_changes(before.events, (_, old_event, event) => {
      old_event is none and event?.user_id == tx.user_id
    })
}

// ## What people write

// Text that was saved before these rules may break them, so only what's new is tested. A proposal's
// reason is in its history too.
fn new_text_is_legible(before: State, after: State) -> Bool {
  all_new_names(before, after, name => is_legible(name))
    and after.events.all_new_values(
      before.events,
      event => event.text,
      text => if text is some(written) { is_legible(written) } else { true },
    )
}

// That includes titles and artists. A later version's songs come from proposals.
fn all_new_names(before: State, after: State, is_good: fn(Str) -> Bool) -> Bool {
  (after.station.name == before.station.name or is_good(after.station.name))
    and after.names.all_new_values(before.names, name => name, name => is_good(name))
    and after.categories.all_new_values(before.categories, it => it.name, name => is_good(name))
    and after.proposals.all_new_values(
      before.proposals,
      proposal => proposal.parts.flat_map(part => part.change.adds),
      added => added.all(song => is_good(song.title) and is_good(song.artist)),
    )
    and after.versions.all_changes(before.versions, (_, _, added) => {
      version = added else return true
      version.cause is not :set_up
        or version.rotation.songs.all(song => is_good(song.title) and is_good(song.artist))
    })
}
