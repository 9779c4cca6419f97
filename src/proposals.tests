import server/scenarios { TestClient, kill, start }
import ../share/change { change_of }
import ./account { joined, signed_in }
import ./main { play }
import ./people { invited }
import ./setup { add_category }
import ./categories

with scenarios

// Di directs, Sam schedules, and Power has ABCDE in 48 slots a day.
pub data Desk { di: TestClient, sam: TestClient, power: Text }

pub fn open_desk() -> Desk {
  (di, sam) = (invited("di", :director).0, invited("sam", :scheduler).0)
  power = add_category(di)
  Desk { di, sam, power }
}

pub fn Desk.version(self) -> Int { @sam.send(Server.categories.one(@power)).version }

// Sam proposes a change to Power.
pub fn Desk.propose(self, adds: Str = "", drops: Str = "") -> Int {
  seen = Seen.of(Basis { version: @version() })
  @sam.send(Server.proposals.send(@power, seen, change_of(adds, drops), "It tested well"))
}

pub fn Desk.revise(self, number: Int, adds: Str = "", drops: Str = "", revision: Int = 1) {
  seen = Seen.of(Basis { version: @version(), revision })
  @sam.send(Server.proposals.revise(number, seen, change_of(adds, drops), "Second try"))
}

test "only a scheduler proposes, and a proposal changes nothing on air" {
  play(() => {
    desk = open_desk()
    sending =
      Server.proposals.send(desk.power, Seen.of(Basis { version: 1 }), change_of("X"), "Why not")
    for other in [copy desk.di, joined("pat")] {
      expect other.send(sending) fails e and e.message == "Only a scheduler can propose a change."
    }

    expect desk.sam.send(sending) == 1 and desk.propose(drops: "A") == 2
    expect desk.version() == 1
  })
}

test "a change that doesn't fit is refused, whether it's new or revised" {
  play(() => {
    desk = open_desk()
    expect desk.propose() fails e and e.message == "Add or drop at least one song."
    expect desk.propose(drops: "ABCDE") fails e and e.message.contains("with no song")
    expect desk.revise(desk.propose("X"), adds: "A") fails e and e.message.contains("already in")
  })
}

test "only its author revises or withdraws a proposal, and not from a screen that's behind" {
  play(() => {
    desk = open_desk()
    (number, (sue, _)) = (desk.propose("X"), invited("sue", :scheduler))
    revising = Server.proposals.revise(
      number,
      Seen.of(Basis { version: 1, revision: 1 }),
      change_of("Y"),
      "Mine",
    )
    for other in [copy desk.di, sue] {
      expect other.send(revising) fails e and e.kind is :forbidden
      expect other.send(Server.proposals.withdraw(number, Seen.of(1))) fails e
        and e.kind is :forbidden
    }

    desk.sam.send(revising)
    expect desk.revise(number, "Z") fails e and e.code == "changed_elsewhere"
    expect desk.sam.send(Server.proposals.withdraw(number, Seen.of(1))) fails e
      and e.code == "changed_elsewhere"
    desk.sam.send(Server.proposals.withdraw(number, Seen.of(2)))
    expect desk.revise(number, "Z", revision: 2) fails e
      and e.message == "This change has been withdrawn."
  })
}

test "a proposal is saved once, even if it's sent again after the server is killed" {
  play(() => {
    desk = open_desk()
    same_call = desk.sam.with_header("idempotency-key", "k1")
    sending =
      Server.proposals.send(desk.power, Seen.of(Basis { version: 1 }), change_of("X"), "New")
    expect same_call.send(sending) == 1
    kill()
    start([])
    expect same_call.send(sending) == 1 and desk.propose("Y") == 2
  })
}
