// Who may do what. Exports ask here, and don't test the caller themselves. Everyone who has been
// invited may read the categories.
import calls
import ./roles { Role }
import ./state { Category, State }

pub type Action = see_proposals | propose | decide | run_station

pub table may(role: Role, action: Action) -> Bool {
  :scheduler | :see_proposals or :propose                => true
  :director  | :see_proposals or :decide or :run_station => true
  _          | _                                         => false
}

table refusal(action: Action) -> Str {
  :see_proposals => "Only schedulers and program directors can see proposed changes."
  :propose       => "Only a scheduler can propose a change."
  :decide        => "Only a program director can decide on a change."
  :run_station   => "Only a program director can change how the station is set up."
}

pub fn permit(rank: Int, action: Action) {
  if not may(roles.with_rank(rank), action) { fail calls.forbidden(refusal(action)) }
}

pub fn category(db: State, id: Str) -> Category {
  db.categories.get(id) else fail calls.not_found("There's no such category.")
}
