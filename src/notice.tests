// Anyone but the clerk has to give 24 hours' notice.
import calls { Edit, Seen }
import server/scenarios { wait }
import ./changes { first_booking }
import ./main { play }
import ./meetings { own_meetings }
import ./requests
import ./state { Plan }
import ./town { town }

with scenarios

fn plan_after(time: Duration) -> Plan {
  Plan { starts: Clock.now() + time, place: "Library", purpose: "" }
}

test "a parent can't tie up board members before they can bow out" {
  is_moving = each(false, true)
  play(() => {
    here = town()
    (rae, ann) = (here.join("Rae"), here.join("Ann"))
    if is_moving {
      _ = here.ask(rae, "Rae Ann Bob", hours: 48)
      booking = first_booking(rae)
      _ = rae.post_call(
        Server.changes.move(here.buses, booking.id, Edit.of(booking.plan, plan_after(1s)))
      )
    } else {
      _ = rae.post_call(Server.requests.send(here.buses, here.group("Rae Ann Bob"), plan_after(1s)))
    }

    wait(23h)
    for meeting in own_meetings(ann) {
      _ = ann.post_call(Server.changes.bow_out(Seen.of(meeting.booking)))
    }

    expect here.ask(ann, "Ann Cy") is :booked
  })
}
