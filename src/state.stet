// What the server saves. Rows are held in memory, and each change is synced to a log on disk before
// the reply is sent. rules.stet spells out what every change has to keep to.
part access
part calendar
part lookups
part naming
part occupancy
part on_air
part on_air_proofs
part rules
part succession

import calls
import time { Date }
import tzdata
import zone
import server/members
import server/saved_state
import server/store
import ../share/change { Change }
import ../share/colors { Color }
import ../share/handover { goes_on_from, resumed, resumes, with_slots }
import ../share/holders { Holder, Holders, Taken }
import ../share/parts { Part, Parts, SongMove, retired_text }
import ../share/repeats
import ../share/rotation { Rotation, keeps_order }
import ../share/slots { Slots }
import ../share/songs { Song }
import ../share/words { Name, Note, is_legible }
import ./roles { Role }

pub type UserName = Text
  where not it.is_blank() and it.char_count() <= 100, "Enter a name of up to 100 characters."

pub data Station { name: Name = "Your station", zone: Text = "UTC" }

// `version` is the number of its latest Version. While it's retired, `ends` is the first day on
// which it doesn't play.
pub data Category { name: Name, color: Color, version: Int, ends: Date? = none }

// `stopped` is what the category's `ends` was, so the days that it missed stay as they were.
pub type Cause = set_up | new_slots | proposal(Int) | brought_back(stopped: Date)

// A category's songs and slots, from the day that the rotation starts until a later one takes over.
// `moves` has the songs that came from another category, or went to one. They're kept here so that
// a presenter can read them without reading the proposal.
pub data Version {
  rotation: Rotation,
  cause: Cause,
  waiver: Note?,
  director_id: Text,
  at: Moment,
  moves: List<SongMove> = [],
}

pub type Status = waiting | returned | approved | withdrawn

// For each part, `projected_on` has the version of its category that the projection is drawn from.
// `revision` goes up each time that its author sends it again.
pub data Proposal {
  author_id: Text,
  parts: Parts,
  reason: Note,
  projected_on: List<Int>,
  revision: Int = 1,
  status: Status = :waiting,
} where projected_on.size == parts.size

pub Proposal is store.Row {
  version = 2

  fn upgrade(take old: ProposalV1) -> Proposal {
    Proposal {
      author_id: old.author_id,
      parts: [Part { category_id: old.category_id, change: old.change }],
      reason: old.reason,
      projected_on: [old.projected_on],
      revision: old.revision,
      status: old.status,
    }
  }
}

// As it was saved while a proposal had one category.
pub data ProposalV1 {
  category_id: Text,
  author_id: Text,
  change: Change,
  reason: Note,
  projected_on: Int,
  revision: Int = 1,
  status: Status = :waiting,
}

pub ProposalV1 is store.Row

pub type Step = proposed | revised | withdrawn | refreshed | approved | returned | commented

// A line in a proposal's history.
pub data Event { step: Step, text: Note?, user_id: Text, at: Moment }

pub type State {
  // By user id. Show these to others, and not email addresses.
  pub names: store.Table<Text, UserName> = store.Table(),

  // The names that people have given up, by name and user id. An earlier release put the name in
  // lower case there, so find one by the index.
  pub former_names: store.Table<(Text, Text), UserName, store.InMemory, NameIndexes> =
    store.Table(),
  pub station: Station = Station {},
  pub categories: store.Table<Text, Category> = store.Table(),      // by id
  pub versions: store.Table<(Text, Int), Version> = store.Table(),  // by category, from 1 up

  // The day on which the latest change to a category or to the station takes effect. No later
  // change starts before it. It's none until the first category is set up.
  pub last_start: Date? = none,

  // These tell what the station may play next, so they're private to access.stet.
  proposals: store.Table<Int, Proposal> = store.Table(),   // by number, from 1 up
  events: store.Table<(Int, Int), Event> = store.Table(),  // by proposal, from 1 up
}

pub State is store.Tables

pub const database = saved_state.Database<State>.new()

// Users sign in with an email address that they've shown is theirs. Their session is in a cookie.
pub const store_options: saved_state.Options = saved_state.Options {
  members: members.Options {
    token_transport: :cookie,
    names: :confirmed_emails,
    top_role: Role.director.rank(),  // so that a director who leaves can be removed by another
  },
}

pub State is saved_state.Stored {
  keeps_members = true
  keeps_jobs = true
  staff_role = Role.director.rank()  // The lowest rank for an export that takes `Staff`.

  // This runs after every change, whichever mutation made it. If a rule is broken, nothing is
  // saved. Those that say `keeps_rule` are also proved for every mutation.
  fn rules(before: State, after: State, edit tx: saved_state.Tx) {
    // A new table won't compile until it's listed here, as a reminder to give it a rule.
    State {
      names,
      former_names: _,
      station: _,
      categories: _,
      versions: _,
      last_start: _,
      proposals: _,
      events: _,
    } = after

    own_name = names.all_changes(before.names, (id, _, _) => id == tx.user_id)
    tx.guard_rule("only a director can set someone else's name", own_name or is_director(tx))

    kept_names = tx.keeps_rule("nobody takes another's name", names_are_free(before, after))
    proved require kept_names

    kept_former =
      tx.keeps_rule("a name that's given up is remembered", names_are_remembered(before, after))
    proved require kept_former

    kept_setup = tx.keeps_rule(
      "only a director changes the station or a category",
      is_director(tx) or leaves_station_alone(before, after),
    )
    proved require kept_setup

    kept_waivers =
      tx.keeps_rule("daily repeats have a director's waiver", repeats_are_waived(before, after, tx))
    proved require kept_waivers

    kept_history =
      tx.keeps_rule("versions are only added, in turn", versions_are_in_turn(before, after))
    proved require kept_history

    today = before.today(tx.now)
    kept_past =
      tx.keeps_rule("a change starts after today", changes_start_after_today(before, after, today))
    proved require kept_past

    kept_retired = tx.keeps_rule(
      "a retired category stays as it is, or comes back as it was",
      retired_only_come_back(before, after),
    )
    proved require kept_retired

    kept_days =
      tx.keeps_rule("a new time zone reopens no day", no_day_is_reopened(before, after, today))
    proved require kept_days

    kept_slots = tx.keeps_rule("no two categories share a slot", slots_are_unshared(before, after))
    proved require kept_slots

    kept_authors = tx.keeps_rule(
      "only its author writes or withdraws a proposal",
      authors_act_alone(before, after, tx),
    )
    proved require kept_authors

    kept_final =
      tx.keeps_rule("an approved or withdrawn proposal is final", closed_is_final(before, after))
    proved require kept_final

    kept_deciders = tx.keeps_rule(
      "only a director decides, and not on their own change",
      directors_decide(before, after, tx),
    )
    proved require kept_deciders

    kept_fresh =
      tx.keeps_rule("an approval rests on a fresh projection", approvals_are_fresh(before, after))
    proved require kept_fresh

    kept_approvals =
      tx.keeps_rule("songs change only as approved", songs_change_as_approved(before, after))
    proved require kept_approvals

    kept_record =
      tx.keeps_rule("every step is on the record", steps_are_recorded(before, after, tx))
    proved require kept_record

    kept_songs = tx.keeps_rule("no category has a song twice", songs_are_distinct(before, after))
    proved require kept_songs

    kept_apart = tx.keeps_rule("no song joins a second category", songs_are_unshared(before, after))
    proved require kept_apart

    tx.guard_rule(
      "new text is legible",
      new_text_is_legible(before, after),
      message: "Something that you've entered looks blank. Write it so that people can read it.",
    )

    tx.guard_rule(
      "no new name has a direction override",
      all_new_names(before, after, name => not words.has_override(name)),
      message: "A name, title or artist can't have a hidden character that sets the direction of its letters. Type it again.",
    )

    // These are proved and never run. Only the tests that break a rule on purpose can skip them.
    if not tx.skips_proof {
      proved require every id: Text { is_step(before, after, id) }
      proved require gains_only_free_songs(before, after)
      proved require spares_the_past(before, after, today)
      proved require after.comes_after(before)
      proved require if before.projects_on_saved_versions() { after.projects_on_saved_versions() }
    }
  }

  // These are also tested on the rows that another release saved, before this one starts on them.
  fn invariants(before: State, after: State, edit checks: saved_state.Checks) {
    checks.guard_rule("no category has two exact copies of a song", has_no_copies(before, after))
  }
}
