// Who may do what. Exports ask here, and don't test the caller themselves. Everyone who has been
// invited may read the categories.
import ./roles { Role }

pub type Action = see_proposals | propose | decide | run_station

pub table may(role: Role, action: Action) -> Bool {
  :scheduler | :see_proposals or :propose                => true
  :director  | :see_proposals or :decide or :run_station => true
  _          | _                                         => false
}
