import server/access_test { Customer }
import server/scenarios { anonymous }
import server/two_worlds
import ./account { joined, signed_in }
import ./main { play }
import ./people { invited }

with scenarios

// This fails if a member can see or change what's another's, or use what's only for the clerk. It
// finds each export by itself.
test "each route keeps members apart" {
  set_time_limit(5m)
  access_test.run(play, set_up_users, [
    :shared("/_calls/account/join"),
    :shared("/_calls/reset/*"),
    :shared("/_calls/topics/list"),
    :shared("/_calls/board/roster"),
    :shared("/_calls/board/directory"),
  ])
}

// The test above lets a `:shared` route send anything. This one plays a scene twice, changing only
// a secret, and fails if any route then sends an outsider something different.
test "only the clerk can tell what a member's email address is" {
  set_time_limit(5m)
  two_worlds.run(play, worlds => {
    (clerk, (bo, _)) = (signed_in("clerk"), invited("bo"))
    _ = worlds.secretly_either(
      owner: clerk,
      outsiders: [bo, anonymous()],
      () => clerk.post_call(Server.people.invite("Ann", "ann@example.com")),
      () => clerk.post_call(Server.people.invite("Ann", "amy@example.com")),
    )
  })
}

// This lists what someone may use while they wait, so a route that's added later is refused too.
const closed_while_waiting = """
  /_calls/* except /_calls/account/* /_calls/reset/* /_calls/session /_calls/sign_out
  """

// This is called for each of two members, on one server.
fn set_up_users(name: Str) -> Customer {
  ((member, _), waiting, clerk) = (invited(name), joined("new-{name}"), signed_in("clerk"))
  (signed_out, _) = invited("old-{name}")
  expect signed_out.post("/_calls/sign_out", "").status() == 204
  (leaver, leaver_id) = invited("left-{name}")
  clerk.send(Server.people.set_disabled(leaver_id, true))
  Customer {
    people: [member],
    staff: [copy clerk],
    staff_only: ["/_calls/people/*", "/_calls/topics/add", "/_calls/board/set"],
    refused: [
      (signed_out, "/_calls/account/me"),
      (waiting, closed_while_waiting),
      (leaver, closed_while_waiting),
    ],
  }
}
