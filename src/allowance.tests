import calls { Edit }
import server/scenarios { checkpoint, wait }
import ./changes { first_booking }
import ./main { play }
import ./town { plan_in, town }
import ./requests
import ./oversight

with scenarios

test "a parent can't fill the book, or a board member's mailbox" {
  set_time_limit(2m)
  is_moving = each(false, true)
  play(() => {
    here = town()
    pat = here.join("Pat")
    since = checkpoint()
    _ = here.ask(pat, "Pat Ann")
    for hours in 25..175 {
      if is_moving {
        booking = first_booking(pat)
        later = Edit.of(booking.plan, plan_in(hours))
        _ = pat.post_call(Server.changes.move(here.buses, booking.id, later))
      } else {
        _ = pat.post_call(Server.requests.send(here.buses, here.group("Pat Ann"), plan_in(hours)))
      }
    }

    wait(1m)
    mails = since.outgoing_calls("MAIL ann@example.com").size
    booked = here.clerk.send(Server.oversight.book()).size
    expect (mails, booked) == (100, if is_moving { 1 } else { 100 })
  })
}
