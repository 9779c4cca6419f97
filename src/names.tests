// A name stays with one account.
import calls { CallError, Edit }
import tasks
import test_tabs { css }
import server/scenarios { TestClient, checkpoint, consistently, kill, start }
import ../share/songs { Typed, Word, spelled }
import ./account { UserName, signed_in }
import ./helpers/earlier_release { play_after_earlier }
import ./helpers/names { in_use, invite_as, name_of, rename }
import ./helpers/studio { open_small_studio }
import ./history
import ./main { play }
import ./people { invited }

with scenarios

test "a director can't pass their waiver off as a colleague's" {
  play(() => {
    (studio, _) = (open_small_studio(), invited("dee", :director))
    studio.approve(studio.propose([("Power", "+X")]), ["Launch week"])
    expect rename(studio.di, "dee") fails e and e.message == in_use
    expect studio.sam.send(Server.history.of_category(studio.ids["Power"]))[0].director == "di"
  })
}

test "a name stays its owner's after they give it up, and they can go back to it" {
  play(() => {
    ((di, _), (dee, dee_id)) = (invited("di", :director), invited("dee", :director))
    rename(dee, "Dee")
    for name in ["Dee", " DEE "] { expect rename(di, name) fails e and e.message == in_use }
    rename(dee, "Dee Smith")
    expect rename(di, "Dee") fails e and e.message == in_use
    expect invite_as("Dee") fails e and e.message == in_use
    rename(dee, "Dee")
    expect (name_of(di), name_of(dee)) == ("di", "Dee")

    di.send(Server.people.set_disabled(dee_id, true))
    for name in ["Dee", "Dee Smith"] { expect rename(di, name) fails e and e.message == in_use }
  })
}

test "an invitation holds each name that it's had until it's withdrawn, and a refused one isn't sent" {
  play(() => {
    (admin, (di, _), since) = (signed_in("admin"), invited("di"), checkpoint())
    expect invite_as("Di") fails e and e.message == in_use
    expect consistently(20s, () => since.outgoing_calls("MAIL new@example.com").is_empty())

    for name in ["Flo", "Flo", "Florence"] { invite_as(name, "flo@example.com") }
    for name in ["Flo", "Florence"] { expect rename(di, name) fails e and e.message == in_use }
    admin.send(Server.people.withdraw((listed_as(admin, :flo) else panic("not listed")).id))
    rename(di, "Flo")
    invite_as("Florence")
  })
}

test "the longest names are remembered too" {
  play(() => {
    ((di, _), (dee, _)) = (invited("di"), invited("dee"))
    longest: UserName = each("\u{1d160}", "ΐ", "\u{fdfa}").repeat(100)
    rename(dee, longest)
    rename(dee, "Dee")
    expect rename(di, longest) fails e and e.message == in_use
  })
}

test "of two people and an invitation that take a name at once, only one gets it" {
  play(() => {
    people_here = [invited("di").0, invited("dee").0, signed_in("admin")]
    simulate(only: [], () => {
      replies = tasks.map_index(3, i => match i {
        0 => people_here[i].post_call(Server.account.rename(Edit.of("di", "Jo")))
        1 => people_here[i].post_call(Server.account.rename(Edit.of("dee", "Jo")))
        else => people_here[i].post_call(Server.people.invite("Jo", "jo@example.com", :presenter))
      })

      expect replies.count(reply => reply.contains(in_use)) == 2
      expect people_here[2].send(Server.people.list()).count(it => it.name == "Jo") == 1
    })
  })
}

test "a director who's added at a start gets in, under a name that's free" {
  play(() => {
    rename(signed_in("admin"), "Dana")
    invite_as("ADMIN  2")
    start(["ADMIN_EMAIL=rescue@example.com"])
    me = signed_in("rescue").send(Server.account.me())
    expect me.name == "Admin 3" and me.role is :director
  })
}

test "people who shared a name under an earlier release keep it, until they give it up" {
  play_after_earlier(
    accounts: [("di", "Dee"), ("dee", "Dee")],
    _ => {},
    () => {
      (di, dee) = (signed_in("di"), signed_in("dee"))
      rename(di, "Dee")
      rename(dee, "DEE")
      expect (name_of(di), name_of(dee)) == ("Dee", "DEE")
      expect invite_as("Dee") fails e and e.message == in_use

      rename(di, "Di")
      expect rename(di, "Dee") fails e and e.message == in_use
      rename(dee, "Dee")
    },
  )
}

test "a name that's in use is refused under Account and under People" with test_tabs {
  play(() => {
    (tab, _) = (invited("di", :director).0.open_tab("/account"), invited("dee"))
    tab.type("Your name", "Dee")
    tab.click("Save name")
    expect tab.is_visible(in_use) and tab.value("Your name") == "Dee"

    tab.visit("/people")
    tab.type("Their name", "Dee")
    tab.type("Their email", "new@example.com")
    tab.click("Invite")
    expect tab.is_visible(in_use) and tab.count(css("tbody tr")) == 3
  })
}

// The first two have accounts, and the other two can only be invited.
table Someone | email: Str {
  di          | "di@example.com"
  dee         | "dee@example.com"
  flo         | "flo@example.com"
  gus         | "gus@example.com"
}

type Step = take_name(Someone, Word, Typed) | withdraw(Someone) | crash
type Steps = List<Step> where it.size <= 12

fn listed_as(admin: TestClient, someone: Someone) -> people.Person? {
  admin.send(Server.people.list()).first_where(it => it.email == someone.email)
}

fn give_name(admin: TestClient, someone: Someone, name: UserName) fails CallError {
  if someone is :di | :dee { return rename(signed_in(someone.name), name) }
  admin.send(Server.people.invite(name, someone.email, :presenter))
}

// Each word is a name, which belongs to the first who takes it.
test "a name is refused just when it's someone else's, however it's typed" (steps: Steps) {
  set_time_limit(2m)
  play(() => {
    (admin, _, _) = (signed_in("admin"), invited("di"), invited("dee"))
    var owners = Map<Word, Someone>()
    for step in steps {
      match step {
        :take_name(someone, word, typed) => {
          (name, was) = (spelled(word, typed), listed_as(admin, someone))
          if owners.get_or_insert(word, someone) == someone {
            give_name(admin, someone, name)
            expect listed_as(admin, someone)?.name == name
          } else {
            expect give_name(admin, someone, name) fails e and e.message == in_use
            expect listed_as(admin, someone) == was
          }
        }
        :withdraw(someone) => if listed_as(admin, someone) is some(person) {
          withdrawing = Server.people.withdraw(person.id)
          if someone is :di | :dee {
            expect admin.send(withdrawing) fails _
          } else {
            admin.send(withdrawing)
            owners.retain((_, owner) => owner != someone)
          }
        }
        :crash => {
          kill()
          start([])
        }
      }
    }
  })
}
