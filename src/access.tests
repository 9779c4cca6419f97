import server/access_test { Customer }
import server/scenarios { anonymous }
import server/two_worlds
import ./account { joined, signed_in }
import ./main { play }
import ./people { invited }

// This fails if a user can see or change what's another's, or use what isn't for their role. It
// finds each export by itself. What the station is meant to share is listed here.
test "each route keeps users apart" with scenarios {
  set_time_limit(5m)
  access_test.run(play, set_up_users, [
    :shared("/_calls/account/join"),
    :shared("/_calls/reset/*"),
    :shared("/_calls/categories/*"),
    :shared("/_calls/setup/*"),
    :shared("/_calls/station/*"),
  ])
}

// The test above lets a `:shared` route send anything. This one plays a scene twice, changing only
// a secret, and fails if any route then sends an outsider something different.
test "only a director can tell what a member's email address is" with scenarios {
  set_time_limit(5m)
  two_worlds.run(play, worlds => {
    (admin, (bo, _)) = (signed_in("admin"), invited("bo"))
    _ = worlds.secretly_either(
      owner: admin,
      outsiders: [bo, anonymous()],
      () => admin.post_call(Server.people.invite("Ann", "ann@example.com", :presenter)),
      () => admin.post_call(Server.people.invite("Ann", "amy@example.com", :presenter)),
    )
  })
}

// Each list names what a role may use, so that a route that's added later is refused too.
const not_for_schedulers = """
  /_calls/* except /_calls/session /_calls/sign_out /_calls/account/* /_calls/reset/* /_calls/categories/*
  /_calls/station/about /_calls/station/zones /_calls/proposals/*
  """

// This is called for each of two users, on one server. If the test can't make an export work, it
// prints a line to add here, and a release waits for that.
fn set_up_users(name: Str) -> Customer {
  (user, signed_out, admin) = (joined(name), joined("old-{name}"), signed_in("admin"))
  expect signed_out.post("/_calls/sign_out", "").status() == 204
  ((scheduler, _), (leaver, leaver_id)) =
    (invited("scheduler-{name}", :scheduler), invited("left-{name}", :director))
  Customer {
    people: [user],
    staff: [copy admin],
    staff_only: ["/_calls/people/*"],
    refused: [(signed_out, "/_calls/account/me"), (scheduler, not_for_schedulers)],
    leavers: [(leaver, admin.new_call(Server.people.set_disabled(leaver_id, true)))],
  }
}
