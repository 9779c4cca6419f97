// A name stays with one account.
import calls { Edit }
import server/scenarios { TestClient }
import ./account { UserName }
import ./decisions { approval }
import ./history
import ./main { play }
import ./people { invited }
import ./proposals { open_desk }

with scenarios

const in_use = "Someone else has that name, or has had it."

fn name_of(person: TestClient) -> UserName { person.send(Server.account.me()).name }

fn rename(person: TestClient, name: UserName) {
  _ = person.send(Server.account.rename(Edit.of(name_of(person), name)))
}

test "a director can't pass their waiver off as a colleague's" {
  play(() => {
    (desk, _) = (open_desk(), invited("dee", :director))
    desk.di.send(approval(desk.propose("X"), waiver: "Launch week"))
    expect rename(desk.di, "dee") fails e and e.message == in_use
    expect desk.sam.send(Server.history.of_category(desk.power))[0].director == "di"
  })
}
