// Each account has one role, which is saved as its rank (`user.role`). A higher rank doesn't
// include a lower one, so access.stet says what each may do.

pub table Role | title: Str {
  presenter    | "Presenter"
  scheduler    | "Scheduler"
  director     | "Program director"
}

// The gap is for roles that are added later, since a saved rank can't change its meaning.
pub table Role.rank(self) -> Int {
  :presenter => 0
  :scheduler => 1
  :director  => 5
}

pub fn with_rank(rank: Int) -> Role {
  if rank >= Role.director.rank() { return :director }
  if rank >= Role.scheduler.rank() { :scheduler } else { :presenter }
}
