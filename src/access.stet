// Who may see and do what. Exports ask here, and don't test the caller themselves. Everyone who has
// been invited may read the categories. The proposals are in private tables, so these functions are
// the only way to them.
part of state

pub type Action = see_proposals | propose | decide | run_station

pub table may(role: Role, action: Action) -> Bool {
  :scheduler | :see_proposals or :propose                => true
  :director  | :see_proposals or :decide or :run_station => true
  _          | _                                         => false
}

table refusal(action: Action) -> Str {
  :see_proposals => "Only schedulers and program directors can see proposed changes."
  :propose       => "Only a scheduler can propose a change."
  :decide        => "Only a program director can decide on a change."
  :run_station   => "Only a program director can change how the station is set up."
}

pub fn permit(rank: Int, action: Action) {
  if not may(roles.with_rank(rank), action) { fail calls.forbidden(refusal(action)) }
}

// ## Proposals

// Someone who may see proposals. Only this module can make one, so a query can't skip the check.
pub check Planner { pub readonly id: Text, role: Role }

pub fn planner(user_id: Str, rank: Int) -> Planner {
  permit(rank, :see_proposals)
  Planner { id: user_id, role: roles.with_rank(rank) }
}

// For what everyone may read, but a planner sees more of.
pub fn planner_if_any(user_id: Str, rank: Int) -> Planner? {
  role = roles.with_rank(rank)
  if may(role, :see_proposals) { Planner { id: user_id, role } } else { none }
}

// Whether two States are the same, apart from their proposals and the histories of those.
pub spec fn State.differs_only_in_proposals(self, other: State) -> Bool {
  identical(self, State { ..other, proposals: @proposals, events: @events })
}

pub fn State.proposal(self, _planner: Planner, number: Int) -> Proposal {
  @proposals.get(number) else fail calls.not_found("There's no such change.")
}

// This copies no proposal, since any of them may be large.
pub fn State.numbers_where(self, _planner: Planner, is_wanted: fn(Proposal) -> Bool) -> List<Int> {
  @proposals.all().keys().filter(number => @proposals.read(number, it => is_wanted(it)) == true)
}

// Whether it's waiting, or has been returned to this person.
pub fn Planner.follows(self, proposal: Proposal) -> Bool {
  proposal.status is :waiting or (proposal.status is :returned and proposal.author_id == @id)
}

// A director has to decide on what's waiting, and a scheduler to deal with what's returned.
pub fn Planner.has_to_act_on(self, proposal: Proposal) -> Bool {
  @follows(proposal) and (proposal.status is :returned or may(@role, :decide))
}

pub fn State.event_count(self, _planner: Planner, number: Int) -> Size {
  @events.count_under(number)
}

pub fn State.event(self, _planner: Planner, number: Int, line: Int) -> Event {
  @events.get((number, line)) else panic("a history's lines are numbered from 1 up")
}

// What a person can do to a proposal.
pub type ProposalAction = revise | withdraw | refresh | approve | send_back

// Says why this person can't do that now, or gives none if they can. The page asks this too, so
// it offers only what the server would allow.
pub fn Planner.refusal(
  self,
  db: State,
  proposal: Proposal,
  action: ProposalAction,
) -> calls.CallError? {
  is_author = proposal.author_id == @id
  forbidden = role_refusal(action, @role, is_author) else status_refusal(action, proposal.status)
  if forbidden is some(reason) { return calls.forbidden(reason) }
  calls.invalid(retired_text(try retired_in_the_way(db, proposal.parts, action)))
}

// A revision can leave a retired category out, so it only needs one that's still playing.
fn retired_in_the_way(db: State, parts: [Part], action: ProposalAction) -> Name? {
  match action {
    :withdraw | :send_back => none
    :revise if parts.any(part => not db.is_retired(part)) => none
    :revise | :refresh | :approve => db.first_retired(parts)
  }
}

// The first row that matches wins.
table role_refusal(action: ProposalAction, role: Role, is_author: Bool) -> Str? {
  :revise or :withdraw | _          | false => "Only the person who proposed a change can do that."
  :withdraw            | _          | true  => none
  :revise              | :scheduler | true  => none
  :revise              | _          | true  => refusal(:propose)
  :approve             | :director  | true  => "You can't approve your own change."
  _                    | :director  | _     => none
  _                    | _          | _     => refusal(:decide)
}

table status_refusal(action: ProposalAction, status: Status) -> Str? {
  _                    | :waiting   => none
  :revise or :withdraw | :returned  => none
  _                    | :returned  => "This change has been returned to its scheduler."
  _                    | :approved  => "This change has already been approved."
  _                    | :withdrawn => "This change has been withdrawn."
}

pub fn State.proposal_for(
  self,
  tx: saved_state.Tx,
  number: Int,
  action: ProposalAction,
) -> Proposal {
  caller = planner(tx.user_id, tx.role)
  proposal = @proposal(caller, number)
  if caller.refusal(self, proposal, action) is some(refused) { fail refused }
  proposal
}

// Returns the new proposal's number.
pub fn State.add_proposal(edit self, tx: saved_state.Tx, proposal: Proposal) -> Int {
  number = @proposals.size() + 1
  @proposals.insert(number, proposal)
  @record(tx, number, :proposed, proposal.reason)
  number
}

pub fn State.put_proposal(edit self, number: Int, proposal: Proposal) {
  @proposals.put(number, proposal)
}

pub fn State.record(edit self, tx: saved_state.Tx, number: Int, step: Step, text: Note? = none) {
  event = Event { step, text, user_id: tx.user_id, at: tx.now }
  @events.insert((number, @events.count_under(number) + 1), event)
}
