// Giving people names in a scene, and the refusals that a name can get.
import calls { Edit }
import server/scenarios { TestClient }
import ../account { UserName, signed_in }
import ../people

with scenarios

pub const in_use = "Someone else has that name, or has had it."

pub const drawn_backwards = "A name, title or artist can't have a hidden character that sets the direction of its letters. Type it again."

pub fn name_of(person: TestClient) -> UserName { person.send(Server.account.me()).name }

pub fn rename(person: TestClient, name: UserName) {
  _ = person.send(Server.account.rename(Edit.of(name_of(person), name)))
}

pub fn invite_as(name: UserName, email: Str = "new@example.com") {
  signed_in("admin").send(Server.people.invite(name, email, :presenter))
}
