import calls { Edit, Seen }
import tasks
import time
import server/scenarios { kill, start, wait }
import ./changes
import ./main { play }
import ./oversight
import ./requests
import ./state { Plan }
import ./helpers/book { first_booking, own_meetings }
import ./helpers/mailbag { watch_mail }
import ./helpers/town { next_week, plan_in, town }

with scenarios

test "a parent can't fill the book, or a board member's mailbox" {
  set_time_limit(2m)
  is_moving = each(false, true)
  play(() => {
    here = town()
    pat = here.join("Pat")
    mail = watch_mail()
    _ = here.ask(pat, "Pat Ann")
    for hours in 25..175 {
      if is_moving {
        booking = first_booking(pat)
        later = Edit.of(booking.plan, plan_in(hours))
        _ = pat.post_call(Server.changes.move(here.buses, booking.id, later))
      } else {
        _ = pat.post_call(Server.requests.send(here.buses, here.group("Pat Ann"), plan_in(hours)))
      }
    }

    wait(1m)
    mails = mail.to("ann").size
    booked = here.clerk.send(Server.oversight.book()).size
    expect (mails, booked) == (100, if is_moving { 1 } else { 100 })
  })
}

test "a board member's busiest day fits, and at the limit they can still get out of a meeting" {
  set_time_limit(2m)
  play(() => {
    here = town()
    (ann, pat) = (here.join("Ann"), here.join("Pat"))
    for hours in 48..98 { expect here.ask(ann, "Ann Quinn", hours: hours) is :accepted }
    for meeting in own_meetings(ann) {
      plan = meeting.booking.plan
      elsewhere = Edit.of(plan, Plan { ..plan, place: "Gym" })
      _ = ann.send(Server.changes.move(here.buses, meeting.booking.id, elsewhere))
    }

    // The limit outlasts a restart, and its answer doesn't say whether there would be a majority.
    kill()
    start([])
    for names in ["Ann Rae", "Ann Bob Cy"] {
      expect here.ask(ann, names) fails e and e.message.contains("Wait a day, or ask the clerk.")
    }

    ann.send(Server.changes.cancel(Seen.of(first_booking(ann))))
    expect here.ask(pat, "Pat Ann") is :accepted
    ann.send(Server.changes.bow_out(Seen.of(first_booking(ann))))
    here.book("Ann Rae")
    wait(24h)
    expect here.ask(ann, "Ann Rae") is :accepted
  })
}

test "refusals count too, and requests that arrive together can't pass the limit" {
  set_time_limit(2m)
  play(() => {
    here = town()
    pat = here.join("Pat")
    for _ in 0..98 { expect here.ask(pat, "Pat Ann Bob Cy") is :would_be_majority }
    request = Server.requests.send(here.buses, here.group("Pat Ann"), plan_in(25))
    statuses = tasks.map_index(5, _ => pat.post_call(request).status())
    expect statuses.sorted() == [200, 200, 400, 400, 400]
  })
}

const over_the_limit =
  "You can send 100 requests, changes and reports a day. Wait a day, or ask the clerk."

test "a save that changes nothing mails nobody, but counts" {
  set_time_limit(2m)
  play(() => {
    here = town()
    pat = here.join("Pat")
    expect here.ask(pat, "Pat Ann", hours: next_week) is :accepted
    wait(1m)
    (booking, mail) = (first_booking(pat), watch_mail())
    same_plan = Server.changes.move(here.buses, booking.id, Edit.of(booking.plan, booking.plan))
    for _ in 0..99 { expect pat.send(same_plan) == booking.plan }
    wait(1m)
    expect mail.all().is_empty()

    expect pat.send(same_plan) fails e and e.message == over_the_limit
    expect here.ask(pat, "Pat Ann", hours: next_week) fails e and e.message == over_the_limit
    pat.send(Server.changes.cancel(Seen.of(booking)))
    expect own_meetings(pat).map(it => it.status) == [:canceled]
  })
}

test "the day ends at midnight UTC" {
  set_time_limit(2m)
  play(() => {
    here = town()
    pat = here.join("Pat")
    midnight = time.parse("2027-03-02T00:00:00Z") else never
    wait(midnight - 2m - Clock.now())
    for _ in 0..100 {
      expect here.ask(pat, "Pat Ann", hours: next_week) is :accepted
    }

    expect here.ask(pat, "Pat Ann", hours: next_week) fails e and e.message == over_the_limit
    wait(midnight + 1m - Clock.now())
    expect here.ask(pat, "Pat Ann", hours: next_week) is :accepted
  })
}
