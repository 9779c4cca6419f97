// One proposal changes several categories, and is approved whole.
import calls { Seen }
import tasks
import server/scenarios
import ./decisions
import ./helpers/studio { Plan, all_day, chain, exchange, lineups, lopsided, open_studio }
import ./main { play }
import ./people { invited }
import ./proposals
import ./reviews
import ./setup

with scenarios

test "two categories exchange songs at the next midnight" {
  play(() => {
    studio = open_studio()
    today = studio.log(2)
    studio.approve(studio.propose(exchange))
    expect studio.log(2) == today
    expect studio.first_plays("C10 P4 P5 C11") == "00:00 00:10 00:30 00:40"
  })
}

test "a chain of moves is returned whole, or approved whole" {
  play(() => {
    studio = open_studio()
    (number, tomorrow) = (studio.propose(chain), studio.log(3))
    studio.di.send(Server.decisions.send_back(number, Seen.of(1), "Next week"))
    expect studio.log(3) == tomorrow
    studio.revise(number, chain)
    studio.approve(number)
    expect studio.first_plays("C1 N1 P1 Fresh R1") == "01:00 02:10 06:50 09:20 never"
  })
}

test "each category that's left with daily repeats needs its own waiver" {
  play(() => {
    studio = open_studio()
    (number, tomorrow) = (studio.propose(lopsided), studio.log(3))
    expect studio.review(number).summary.verdict == some(:daily)
    expect studio.approve(number, ["Spare", "Six is fine", "Spare", each(none, "\u{200b}")]) fails e
      and e.message.starts_with("Songs in Current would repeat")
    expect studio.approve(number, ["Spare", none, "Spare", "So is twelve"]) fails e
      and e.message.starts_with("Songs in Power would repeat")
    expect studio.log(3) == tomorrow and studio.review(number).summary.status is :waiting

    studio.approve(number, ["Spare", "Six is fine", none, "So is twelve"])
    expect lineups.map(it => studio.waivers_in_history(it.name).join(""))
      == ["Six is fine", "So is twelve", "", ""]
  })
}

test "a change to some other category needs no fresh projection" {
  play(() => {
    studio = open_studio()
    approving = studio.approval(studio.propose(exchange))
    studio.approve(studio.propose([("New", "+X -N1")]))
    studio.di.send(approving)
    expect studio.has("Power", "C10") and studio.has("Current", "P4")
  })
}

test "a change to any of its own categories needs one, even if it's only new slots" {
  play(() => {
    studio = open_studio()
    number = studio.propose(exchange)
    approving = studio.approval(number)
    if each(true, false) {
      studio.approve(studio.propose([("Current", "+X -C2")]))
    } else {
      later = all_day([15, 45])
      studio.di.send(Server.setup.move_slots(studio.ids["Current"], Seen.of(1), later, none))
    }

    expect studio.approve(number) fails e and e.message.starts_with("Another change to Current ")
    studio.di.send(Server.decisions.refresh(number))
    expect studio.di.send(approving) fails e and e.code == "changed_elsewhere"
    studio.approve(number)
    expect studio.has("Power", "C10") and studio.has("Current", "P4")
  })
}

test "if one part no longer fits, none of it goes on air" {
  play(() => {
    studio = open_studio()
    number = studio.propose(exchange)
    studio.approve(studio.propose([("Current", "+X -C10")]))
    studio.di.send(Server.decisions.refresh(number))
    expect studio.approve(number) fails e
      and e.message == "Current: “C10” by The Band isn't in the category, so it can't be dropped."
    expect studio.has("Power", "P4") and not studio.has("Power", "C10")
  })
}

test "a proposal can't be sent if it adds a song twice, or if any part doesn't fit" {
  play(() => {
    studio = open_studio()
    twice: Plan = [("Power", "+Fresh"), ("Current", "+FRESH")]
    emptying: Plan = [("Current", "+P1 +P2 +P3 +P4 +P5"), ("Power", "-P1 -P2 -P3 -P4 -P5")]
    number = studio.propose(exchange)
    for (plan, refusal) in [
      (twice, "“FRESH” by The Band is added to two categories, but a song belongs to one at most."),
      (emptying, "Power: That would leave the category's slots with no song."),
    ] {
      expect studio.propose(plan) fails e and e.message == refusal
      expect studio.revise(number, plan) fails e and e.message == refusal
    }
  })
}

test "a song that another category would still have holds it up, until a revision drops it" {
  play(() => {
    studio = open_studio()
    number = studio.propose(exchange + [("New", "+R1")])
    expect studio.approve(number) fails e and e.message == "“R1” by The Band is in Recurrent."
    expect studio.review(number).summary.taken.map(it => it.song.title) == ["R1"]
    expect studio.has("Power", "P4")
    studio.revise(number, exchange + [("New", "+R1"), ("Recurrent", "-R1")])
    studio.approve(number)
    expect studio.has("New", "R1") and not studio.has("Recurrent", "R1")
  })
}

test "a retired category holds it up, until a revision leaves that out" {
  play(() => {
    studio = open_studio()
    number = studio.propose(chain)
    studio.retire("Recurrent")
    expect studio.approve(number) fails e and e.message == "Recurrent has been retired."
    expect studio.revise(number, chain) fails e and e.message == "Recurrent has been retired."
    studio.revise(number, chain[..3])
    studio.approve(number)
    expect studio.first_plays("C1 P1") == "01:00 never"
  })
}

test "if all its categories are retired, it can only be returned or withdrawn" {
  play(() => {
    studio = open_studio()
    number = studio.propose(exchange)
    studio.retire("Current")
    expect studio.sam.send(Server.reviews.one(number)).may == [:revise, :withdraw]
    expect studio.review(number).may == [:send_back]
    studio.retire("Power")
    expect studio.sam.send(Server.reviews.one(number)).may == [:withdraw]
    expect studio.revise(number, [("New", "+X")]) fails e and e.message == "Power has been retired."
    studio.di.send(Server.decisions.send_back(number, Seen.of(1), "They've gone"))
    studio.sam.send(Server.proposals.withdraw(number, Seen.of(1)))
  })
}

test "a retirement is the reason for a refusal only if nothing else forbids it" {
  play(() => {
    studio = open_studio()
    number = studio.propose(exchange)
    for name in ["Current", "Power"] { studio.retire(name) }
    for call in [studio.approval(number), Server.decisions.refresh(number)] {
      expect studio.di.send(call) fails e
        and (e.kind, e.message) == (:invalid, "Power has been retired.")
      expect studio.sam.send(call) fails e and e.kind is :forbidden
    }

    expect studio.revise(number, [("New", "+X")]) fails e and e.kind is :invalid
    studio.sam.send(Server.proposals.withdraw(number, Seen.of(1)))
    expect studio.approve(number) fails e and e.message == "This change has been withdrawn."
  })
}

test "of two proposals that share a category and are approved at once, one goes through whole" {
  play(() => {
    studio = open_studio()
    numbers =
      [exchange, [("Recurrent", "+C1 -R1"), ("Current", "+R1 -C1")]].map(it => studio.propose(it))
    approvals = numbers.map(number => studio.approval(number))
    directors = [copy studio.di, invited("al", :director).0]
    simulate(only: [], () => {
      replies = tasks.map_index(2, i => directors[i].post_call(approvals[i]))
      (first, second) = (replies[0].status() < 300, replies[1].status() < 300)
      expect first != second
      expect studio.review(numbers[if first { 1 } else { 0 }]).outcome is :needs_refresh([_])
      expect studio.has("Power", "C10") == first and studio.has("Current", "P4") == first
      expect studio.has("Recurrent", "C1") == second and studio.has("Current", "R1") == second
    })
  })
}

test "if the server stops during an approval, both songs have moved or neither has" {
  play(() => {
    studio = open_studio()
    number = studio.propose(exchange)
    approving = studio.approval(number)
    _ = simulate(() => studio.di.post_call(approving))
    status = studio.review(number).summary.status
    expect status is :approved | :waiting
    expect studio.first_plays("C10 P4")
      == if status is :approved { "00:00 00:10" } else { "00:10 00:00" }
  })
}
