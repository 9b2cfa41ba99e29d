import calls { Edit, Seen }
import server/access_test { Customer }
import server/scenarios { TestClient, anonymous }
import server/two_worlds
import ./account
import ./board
import ./changes
import ./entering
import ./main { play }
import ./oversight
import ./people
import ./reports
import ./requests
import ./state { Attendees }
import ./topics
import ./helpers/accounts { change_email, invited, joined, signed_in }
import ./helpers/book { enter_as_shown, own_meetings, seat, titled }
import ./helpers/town { Town, plan_in, town }

with scenarios

// This fails if a member can see or change what's another's, or use what's only for the clerk. It
// finds each export by itself.
test "each route keeps members apart" {
  set_time_limit(5m)
  access_test.run(play_with_a_board, set_up_users, [
    :shared("/_calls/account/join"),
    :shared("/_calls/reset/*"),
    :shared("/_calls/topics/list"),
    :shared("/_calls/topics/one"),
    :shared("/_calls/board/roster"),
    :shared("/_calls/board/directory"),

    // Any member may ask to meet any other, on any topic.
    :shared_input("POST /_calls/requests/send", "attendees"),
    :shared_input("POST /_calls/requests/send", "topic_id"),
    :shared_input("POST /_calls/reports/send", "attendees"),
    :shared_input("POST /_calls/reports/send", "topic_id"),
  ])
}

// The test above lets a `:shared` route send anything. This one plays a scene twice, changing only
// a secret, and fails if any route then sends an outsider something different.
test "only the clerk can tell what a member's email address is" {
  set_time_limit(5m)
  two_worlds.run(play, worlds => {
    here = town()
    pat = here.join("Pat")
    _ = worlds.secretly_either(
      owner: here.clerk,
      outsiders: [pat, anonymous()],
      () => here.clerk.post_call(Server.people.invite("Sam", "sam@example.com")),
      () => here.clerk.post_call(Server.people.invite("Sam", "sal@example.com")),
    )
    for code in [none, some(Text("k7qm-2x9d-ht4b"))] {
      _ = pat.post_call(Server.account.change_email("sam@example.com", "a-password", code))
    }

    try_calls(here, pat)
  })
}

// A request is left out, since a refusal is meant to tell its sender that there's a chain.
test "nothing else tells an outsider of a meeting, a report or a refused request" {
  set_time_limit(5m)
  two_worlds.run(
    play,
    worlds => {
      here = town()
      (ann, pat) = (here.join("Ann"), here.join("Pat"))
      _ = worlds.secretly(owner: ann, outsiders: [pat, anonymous()], () => {
        _ = here.ask(ann, "Ann Bob Cy")
        _ = here.report(ann, "Ann Rae")
        ann.post_call(Server.requests.send(here.buses, here.group("Ann Bob Quinn"), plan_in(25)))
      })

      try_calls(here, pat)
    },
    except: ["POST /_calls/requests/send"],
  )
}

// Both worlds have one chain with the same people, so here even a request has to get the same
// reply.
test "a refused request doesn't tell its sender who has met whom, or when or where" {
  set_time_limit(5m)
  two_worlds.run(play, worlds => {
    here = town()
    (ann, pat) = (here.join("Ann"), here.join("Pat"))
    here.book("Bob Quinn")
    _ = worlds.secretly_either(
      owner: ann,
      outsiders: [pat, anonymous()],
      () => ann.post_call(Server.requests.send(here.buses, here.group("Ann Bob"), plan_in(25))),
      () => ann.post_call(
        Server.requests.send(here.buses, here.group("Ann Quinn"), plan_in(48, place: "Gym"))
      ),
    )
    expect here.ask(pat, "Pat Cy Quinn") is :would_be_majority
    try_calls(here, pat)
  })
}

// Sends the calls whose arguments have to agree, which two_worlds can't make up.
fn try_calls(here: Town, pat: TestClient) {
  _ = here.ask(pat, "Pat Di")

  // This would be a majority with some of the secret meetings.
  report_id = here.report(pat, "Pat Cy Quinn")

  // A mistaken request is refused before any chain is looked at, so it has nothing to tell.
  _ = pat.post_call(Server.requests.send("nothing", here.group("Pat Bob"), plan_in(25)))
  _ = pat.post_call(Server.requests.send(here.buses, here.group("Ann Bob"), plan_in(25)))
  _ = pat.post_call(Server.requests.send(here.buses, here.group("Pat Bob"), plan_in(-1)))
  _ = pat.post_call(
    Server.requests.send(here.buses, here.group("Pat Bob") + ["nobody"], plan_in(25))
  )

  for outsider in [copy pat, anonymous()] {
    _ = outsider.post_call(Server.oversight.preview(here.buses, here.group("Pat Ann")))
    _ = outsider.post_call(Server.oversight.warnings(here.group("Ann Bob")))
    _ = outsider.post_call(Server.entering.effect(here.buses, report_id))
  }

  _ = pat.post_call(Server.board.set([], Edit.of([], here.group("Pat Ann"))))
}

// This lists what someone may use while they wait, so a route that's added later is refused too.
const closed_while_waiting = """
  /_calls/* except /_calls/account/* /_calls/reset/* /_calls/session /_calls/sign_out
  """

fn play_with_a_board(scene: fn()) {
  play(() => {
    seat(signed_in("clerk"), ["clerk"])
    scene()
  })
}

// This is called for each of two members, on one server.
fn set_up_users(name: Str) -> Customer {
  ((member, member_id), waiting, clerk) = (invited(name), joined("new-{name}"), signed_in("clerk"))
  (signed_out, friend_id) = invited("old-{name}")
  expect signed_out.post("/_calls/sign_out", "").status() == 204
  (leaver, leaver_id) = invited("left-{name}")
  clerk.send(Server.people.set_disabled(leaver_id, true))

  use_meetings(clerk, member, [member_id, friend_id], name)
  change_email(member, "moved-{name}")

  Customer {
    people: [member],
    staff: [copy clerk],
    staff_only: [
      "/_calls/people/*", "/_calls/oversight/*", "/_calls/topics/add", "/_calls/topics/update",
      "/_calls/topics/close", "/_calls/topics/closing_effect", "/_calls/board/set",
      "/_calls/causes/*", "/_calls/reports/dismiss", "/_calls/entering/*",
    ],
    refused: [
      (signed_out, "/_calls/account/me"),
      (waiting, closed_while_waiting),
      (leaver, closed_while_waiting),
    ],
  }
}

// Sends one of each request about meetings, for the test to copy.
fn use_meetings(clerk: TestClient, member: TestClient, attendees: Attendees, name: Str) {
  topic_id = clerk.send(Server.topics.add(titled("Topic of {name}")))
  place: Text = "Home of {name}"
  for (asker, hours) in [(copy member, 96), (copy member, 72), (copy clerk, 48)] {
    _ = asker.send(Server.requests.send(topic_id, attendees, plan_in(hours, place: place)))
  }

  bookings = own_meetings(member).map(it => copy it.booking)
  member.send(Server.changes.cancel(Seen.of(bookings[1])))
  _ = member.send(Server.changes.put_back(Seen.of(bookings[1])))
  member.send(Server.changes.cancel(Seen.of(bookings[1])))
  later = Edit.of(bookings[2].plan, plan_in(99, place: place))
  _ = member.send(Server.changes.move(topic_id, bookings[2].id, later))
  member.send(Server.changes.bow_out(Seen.of(bookings[0])))
  for hours in [-24, -48, -72] {
    member.send(Server.reports.send(topic_id, attendees, plan_in(hours, place: place)))
  }

  ids = member.send(Server.reports.list()).map(it => copy it.id)
  clerk.send(Server.reports.dismiss(topic_id, ids[0], "Not so, {name}"))
  enter_as_shown(clerk, topic_id, ids[1])
}
