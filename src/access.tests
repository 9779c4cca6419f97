import calls { Seen }
import server/access_test { Customer }
import server/scenarios { Reply, TestClient, anonymous }
import server/two_worlds
import ../share/parts { part }
import ../share/rotation { lettered, march }
import ../share/slots { Minutes, Slots }
import ./account { joined, signed_in }
import ./decisions
import ./helpers/studio { Studio, add_category, all_day, open_small_studio }
import ./main { play }
import ./people { invited }
import ./proposals { Basis }
import ./setup { Comeback }

// This fails if a user can see or change what's another's, or use what isn't for their role. It
// finds each export by itself. What the station is meant to share is listed here.
test "each route keeps users apart" with scenarios {
  set_time_limit(5m)
  access_test.run(play, set_up_users, [
    :shared("/_calls/account/join"),
    :shared("/_calls/reset/*"),
    :shared_input("POST /_calls/proposals/send", "category_id"),
    :shared("/_calls/categories/*"),
    :shared("/_calls/history/*"),
    :shared("/_calls/proposals/comment"),
    :shared("/_calls/reviews/*"),
    :shared("/_calls/log/*"),
    :shared("/log/*"),
    :shared("/_calls/station/*"),
  ])
}

// The test above lets a `:shared` route send anything. This one plays a scene twice, changing only
// a secret, and fails if any route then sends an outsider something different.
test "only a director can tell what a member's email address is" with scenarios {
  set_time_limit(5m)
  two_worlds.run(play, worlds => {
    (admin, (bo, _)) = (signed_in("admin"), invited("bo"))
    _ = worlds.secretly_either(
      owner: admin,
      outsiders: [bo, anonymous()],
      () => admin.post_call(Server.people.invite("Ann", "ann@example.com", :presenter)),
      () => admin.post_call(Server.people.invite("Ann", "amy@example.com", :presenter)),
    )
    try_by_hand(bo)
  })
}

// All that can be done with a proposal, short of approving it.
type Secret = sending | revising | commenting | refreshing | returning | withdrawing

fn do_secretly(studio: Studio, secret: Secret, number: Int) -> Reply {
  match secret {
    :sending => studio.sam.post_call(
      Server.proposals.send(
        Seen.of(Basis { versions: [2] }),
        [part(studio.ids["Power"], "Q")],
        "Secret",
      )
    )
    :revising => studio.sam.post_call(
      Server.proposals.revise(
        number,
        Seen.of(Basis { versions: [2], revision: 1 }),
        [part(studio.ids["Power"], "Q")],
        "Secret",
      )
    )
    :commenting => studio.sam.post_call(Server.proposals.comment(number, "Secret"))
    :refreshing => studio.di.post_call(Server.decisions.refresh(number))
    :returning => studio.di.post_call(Server.decisions.send_back(number, Seen.of(1), "Secret"))
    :withdrawing => studio.sam.post_call(Server.proposals.withdraw(number, Seen.of(1)))
  }
}

test "a presenter can't tell what has been proposed, or what has become of it" with scenarios {
  set_time_limit(10m)
  secret = each(Secret.all)
  two_worlds.run(play, worlds => {
    (studio, pat) = (open_small_studio(), joined("pat"))
    overtaken = studio.propose([("Power", "+W")])
    studio.approve(studio.propose([("Power", "+X +Y")]))
    _ = worlds.secretly(
      owner: studio.sam,
      outsiders: [pat, anonymous()],
      () => do_secretly(studio, secret, overtaken),
    )

    // A presenter sees what these do, and their numbers and ids mustn't count what came between.
    studio.approve(studio.propose([("Power", "+Z -A")]), versions: [2])
    _ = add_category(studio.di, "Gold", lettered("FGHIJ"), all_day([15]))
    try_by_hand(pat)
  })
}

// The tests above can't make up valid slots or parts, so an outsider sends these calls in the
// scene.
fn try_by_hand(outsider: TestClient) {
  expect add_category(outsider) fails _
  expect outsider.send(
    Server.setup.move_slots("any", Seen.of(1), Slots { hours: [6], minutes: [0] }, none)
  ) fails _

  seen = Seen.of(Basis { versions: [2], revision: 1 })
  expect outsider.send(Server.proposals.send(seen, [part("any", "Q")], "Mine")) fails _
  for number in 1..=4 {
    expect outsider.send(Server.proposals.revise(number, seen, [part("any", "Q")], "Mine")) fails _
  }
}

// Each list names what a role may use, so that a route that's added later is refused too.
const not_for_presenters = """
  /_calls/* except /_calls/session /_calls/sign_out /_calls/account/* /_calls/reset/*
  /_calls/categories/* /_calls/history/* /_calls/log/* /_calls/station/about /_calls/station/zones
  /_calls/reviews/open /_calls/reviews/to_do
  """

const not_for_schedulers = "{not_for_presenters} /_calls/proposals/* /_calls/reviews/*"

// This is called for each of two schedulers, on one server. If the test can't make an export work,
// it prints a line to add here, and a release waits for that.
fn set_up_users(name: Str) -> Customer {
  (presenter, signed_out, admin) =
    (joined("on-air-{name}"), joined("old-{name}"), signed_in("admin"))
  expect signed_out.post("/_calls/sign_out", "").status() == 204
  ((scheduler, _), (leaver, leaver_id)) =
    (invited(name, :scheduler), invited("left-{name}", :director))

  is_first = name == access_test.names[0]
  minutes: Minutes = if is_first { [0, 30] } else { [5, 35] }
  (letters, added) = if is_first { ("ABCDE", "+X +Y") } else { ("FGHIJ", "+S +T") }
  power = add_category(admin, "Power {name}", lettered(letters), all_day(minutes))
  studio = Studio { di: admin, sam: scheduler, ids: Map.of([power], id => (Text("Power"), id)) }
  (approved, returned) = (studio.propose([("Power", added)]), studio.propose([("Power", "+Z")]))
  studio.approve(approved)
  admin.send(Server.decisions.refresh(returned))
  admin.send(Server.decisions.send_back(returned, Seen.of(1), "Not yet, {name}"))
  studio.revise(returned, [("Power", "+V +W")])
  scheduler.send(Server.proposals.withdraw(studio.propose([("Power", "+Z")]), Seen.of(1)))
  admin.send(
    Server.setup.move_slots(power, Seen.of(2), Slots { hours: [6, 7, 8, 9, 10], minutes }, none)
  )

  old = add_category(admin, "Old {name}", lettered("KLMNO"), all_day([55]))
  admin.send(Server.setup.retire(old, Seen.of(1)))
  admin.send(Server.setup.bring_back(old, Seen.of(Comeback { version: 1, starts: march(2) }), none))
  admin.send(Server.setup.retire(old, Seen.of(2)))

  Customer {
    people: [copy scheduler],
    staff: [copy admin],
    staff_only: ["/_calls/people/*", "/_calls/decisions/*", "/_calls/setup/*"],
    refused: [
      (signed_out, "/_calls/account/me"),
      (presenter, not_for_presenters),
      (scheduler, not_for_schedulers),
    ],
    leavers: [(leaver, admin.new_call(Server.people.set_disabled(leaver_id, true)))],
  }
}
