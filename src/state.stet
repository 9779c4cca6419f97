// What the server saves. Rows are held in memory, and each change is synced to a log on disk before
// the reply is sent.
import time { Date }
import tzdata
import server/members
import server/saved_state
import server/store
import ../share/words { Name }
import ./roles { Role }

pub type UserName = Text
  where not it.is_blank() and it.char_count() <= 100, "Enter a name of up to 100 characters."

pub data Station { name: Name = "Your station", zone: Text = "UTC" }

pub data Category { name: Name }

pub type State {
  // By user id. Show these to others, and not email addresses.
  pub names: store.Table<Text, UserName> = store.Table(),
  pub station: Station = Station {},
  pub categories: store.Table<Text, Category> = store.Table(),  // by id
}

pub State is store.Tables

pub fn State.today(self, now: Moment) -> Date {
  zone = tzdata.load(@station.zone) else panic("a zone is looked up before it's saved")
  zone.to_local(now).date
}

// The day on which a change goes on air, if it's made now.
pub fn State.next_start(self, now: Moment) -> Date {
  @today(now).plus_days(1) else panic("the calendar has run out")
}

pub const database = saved_state.Database<State>.new()

// Users sign in with an email address that they've shown is theirs. Their session is in a cookie.
pub const store_options: saved_state.Options = saved_state.Options {
  members: members.Options {
    token_transport: :cookie,
    names: :confirmed_emails,
    top_role: Role.director.rank(),  // so that a director who leaves can be removed by another
  },
}

pub State is saved_state.Stored {
  keeps_members = true
  keeps_jobs = true
  staff_role = Role.director.rank()  // The lowest rank for an export that takes `Staff`.

  // This runs after every change, whichever mutation made it. If a rule is broken, nothing is
  // saved.
  fn rules(before: State, after: State, edit tx: saved_state.Tx) {
    State { names, station, categories } = after
    is_director = tx.role >= Role.director.rank()

    only_own_name = names.all_changes(before.names, (member_id, _, _) => member_id == tx.user_id)
    tx.guard_rule("only a director can set someone else's name", only_own_name or is_director)

    is_unchanged =
      station == before.station and categories.all_changes(before.categories, (_, _, _) => false)
    tx.guard_rule("only a director changes the station or a category", is_unchanged or is_director)
  }
}
