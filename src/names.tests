// A name stays with one account.
import calls { CallError, Edit }
import server/scenarios { TestClient, kill, start }
import ../share/songs { Typed, Word, spelled }
import ./account { UserName, signed_in }
import ./decisions { approval }
import ./history
import ./main { play }
import ./people { invited }
import ./proposals { open_desk }

with scenarios

const in_use = "Someone else has that name, or has had it."

fn name_of(person: TestClient) -> UserName { person.send(Server.account.me()).name }

fn rename(person: TestClient, name: UserName) {
  _ = person.send(Server.account.rename(Edit.of(name_of(person), name)))
}

test "a director can't pass their waiver off as a colleague's" {
  play(() => {
    (desk, _) = (open_desk(), invited("dee", :director))
    desk.di.send(approval(desk.propose("X"), waiver: "Launch week"))
    expect rename(desk.di, "dee") fails e and e.message == in_use
    expect desk.sam.send(Server.history.of_category(desk.power))[0].director == "di"
  })
}

// The first two have accounts, and the other two can only be invited.
table Someone | email: Str {
  di          | "di@example.com"
  dee         | "dee@example.com"
  flo         | "flo@example.com"
  gus         | "gus@example.com"
}

type Step = take_name(Someone, Word, Typed) | withdraw(Someone) | crash
type Steps = List<Step> where it.size <= 12

fn listed_as(admin: TestClient, someone: Someone) -> people.Person? {
  admin.send(Server.people.list()).first_where(it => it.email == someone.email)
}

fn give_name(admin: TestClient, someone: Someone, name: UserName) fails CallError {
  if someone is :di | :dee { return rename(signed_in(someone.name), name) }
  admin.send(Server.people.invite(name, someone.email, :presenter))
}

// Each word is a name, which belongs to the first who takes it.
test "a name is refused just when it's someone else's, however it's typed" (steps: Steps) {
  set_time_limit(2m)
  play(() => {
    (admin, _, _) = (signed_in("admin"), invited("di"), invited("dee"))
    var owners = Map<Word, Someone>()
    for step in steps {
      match step {
        :take_name(someone, word, typed) => {
          (name, was) = (spelled(word, typed), listed_as(admin, someone))
          if owners.get_or_insert(word, someone) == someone {
            give_name(admin, someone, name)
            expect listed_as(admin, someone)?.name == name
          } else {
            expect give_name(admin, someone, name) fails e and e.message == in_use
            expect listed_as(admin, someone) == was
          }
        }
        :withdraw(someone) => if listed_as(admin, someone) is some(person) {
          withdrawing = Server.people.withdraw(person.id)
          if someone is :di | :dee {
            expect admin.send(withdrawing) fails _
          } else {
            admin.send(withdrawing)
            owners.retain((_, owner) => owner != someone)
          }
        }
        :crash => {
          kill()
          start([])
        }
      }
    }
  })
}
