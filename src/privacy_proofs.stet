// Proves that nothing a presenter can read depends on the proposals. Nothing calls this.
import calls { CallError }
import error
import time { Date }
import server/backend { Now, User }
import ./account
import ./categories
import ./history
import ./log
import ./reviews
import ./roles { Role }
import ./state { State }
import ./station

// Everything that a presenter can ask, and that reads the State. Add a case for each new query.
pub type Query =
  | me
  | station
  | categories
  | category(Text)
  | history(Text)
  | log(Date?)
  | spreadsheet(Date)
  | review(Int, through: Size?)
  | all_reviews(through: Int?)
  | open_reviews(category_id: Text?)
  | to_do

pub fn presenters_cannot_tell(
  user: User,
  db: State,
  other: State,
  now: Now,
  query: Query,
) -> ProofOnly<Bool> fails nothing {
  proved require user.role < Role.scheduler.rank() and db.differs_only_in_proposals(other)
  claim result

  match query {
    :me => agree(db, other, it => account.me(user, it))
    :station => agree(db, other, it => station.about(user, it, now))
    :categories => agree(db, other, it => categories.list(user, it))
    :category(id) => agree(db, other, it => categories.one(user, it, id))
    :history(id) => agree(db, other, it => history.of_category(user, it, id))
    :log(day) => agree(db, other, it => log.of_day(user, it, now, day))
    :spreadsheet(day) => agree(db, other, it => log.sheet_for(it, day))
    :review(number, through) => agree(db, other, it => reviews.one(user, it, now, number, through))
    :all_reviews(through) => agree(db, other, it => reviews.all(user, it, now, through))
    :open_reviews(id) => agree(db, other, it => reviews.open(user, it, now, id))
    :to_do => agree(db, other, it => reviews.to_do(user, it))
  }
}

type Reply<T> = sent(T) | refused(CallError) | failed(error.Error)

// A refusal could give a secret away too, so that's compared as well.
fn reply<T>(db: State, ask: fn(State) -> T fails CallError | error.Error) -> Reply<T> {
  answer = ask(db) catch failure {
    return match failure {
      CallError(refusal) => :refused(refusal)
      error.Error(problem) => :failed(problem)
    }
  }

  :sent(answer)
}

fn agree<T>(
  db: State,
  other: State,
  ask: fn(State) -> T fails CallError | error.Error,
) -> ProofOnly<Bool> {
  (one, two) = (reply(db, ask), reply(other, ask))
  proof_only(identical(one, two))
}
