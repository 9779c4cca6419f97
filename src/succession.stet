// How a State is related to any later one, as far as an approval depends on that. `State.rules` has
// every mutation prove one link of the chain. None of this runs.
part of state

pub spec fn State.saved_proposal(self, number: Int) -> Proposal? { @proposals.row(number) }

pub spec fn State.comes_after(self, earlier: State) -> Bool {
  (every id: Text { @has_kept_category(earlier, id) })
    and every number: Int { @has_kept_proposal(earlier, number) }
}

// A category keeps its versions, and comes out of retirement only with a new one.
spec fn State.has_kept_category(self, earlier: State, id: Text) -> Bool {
  was = earlier.categories.row(id) else return true
  @categories.row(id) is some(category)
    and category.version >= was.version
    and (was.ends is none or category.ends is not none or category.version > was.version)
    and every number: Int {
      if earlier.rotation(id, number) is some(kept) { @rotation(id, number) == kept }
    }
}

// A revision always stands for the same changes, and a proposal that's closed isn't opened again.
spec fn State.has_kept_proposal(self, earlier: State, number: Int) -> Bool {
  was = earlier.proposals.row(number) else return true
  @proposals.row(number) is some(proposal)
    and proposal.revision >= was.revision
    and (if proposal.revision == was.revision { proposal.parts == was.parts })
    and (if was.status is :approved | :withdrawn { proposal.status == was.status })
}

pub proof fn links_make_a_chain(first: State, second: State, third: State) {
  claim first.comes_after(first)
  claim if second.comes_after(first) and third.comes_after(second) { third.comes_after(first) }
}

// No proposal is projected on a version that its category hasn't reached.
pub spec fn State.projects_on_saved_versions(self) -> Bool {
  every number: Int {
    if @proposals.row(number) is some(proposal) {
      every i, part in proposal.parts {
        @categories.row(part.category_id) is some(category)
          and proposal.projected_on[i] <= category.version
      }
    }
  }
}

pub proof fn new_state_projects_nothing() { claim State {}.projects_on_saved_versions() }
