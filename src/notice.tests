// Anyone but the clerk has to give 24 hours' notice.
import calls { Edit, Seen }
import test_tabs { css }
import server/saved_state
import server/scenarios { TestClient, becomes_true, wait }
import ./answers { Answer }
import ./changes
import ./checks
import ./main { play }
import ./meetings { Booking }
import ./oversight
import ./requests
import ./roles { Role }
import ./state { Plan }
import ./helpers/book { first_booking, own_meetings }
import ./helpers/mailbag { watch_mail }
import ./helpers/screens { fill_in }
import ./helpers/town { Town, town }

with scenarios

fn plan_after(time: Duration) -> Plan {
  Plan { starts: Clock.now() + time, place: "Library", purpose: "" }
}

test "a parent can't tie up board members before they can bow out" {
  is_moving = each(false, true)
  play(() => {
    here = town()
    (rae, ann) = (here.join("Rae"), here.join("Ann"))
    if is_moving {
      _ = here.ask(rae, "Rae Ann Bob", hours: 48)
      booking = first_booking(rae)
      _ = rae.post_call(
        Server.changes.move(here.buses, booking.id, Edit.of(booking.plan, plan_after(1s)))
      )
    } else {
      _ = rae.post_call(Server.requests.send(here.buses, here.group("Rae Ann Bob"), plan_after(1s)))
    }

    wait(23h)
    for meeting in own_meetings(ann) {
      _ = ann.post_call(Server.changes.bow_out(Seen.of(meeting.booking)))
    }

    expect here.ask(ann, "Ann Cy") is :accepted
  })
}

const too_soon = "Give 24 hours' notice, or ask the clerk, who can book it sooner."

fn ask_in(here: Town, asker: TestClient, names: Str, time: Duration) -> Answer {
  asker.send(Server.requests.send(here.buses, here.group(names), plan_after(time)))
}

test "a request at short notice leaves no trace, majority or not, but the clerk can book it" {
  set_time_limit(2m)
  play(() => {
    here = town()
    rae = here.join("Rae")
    wait(1m)
    mail = watch_mail()

    // These would use up the day's limit, if they counted.
    for _ in 0..50 {
      for names in ["Rae Ann Bob", "Rae Ann Bob Cy"] {
        expect ask_in(here, rae, names, 23h + 59m) fails e and e.message == too_soon
      }
    }

    wait(1m)
    expect mail.all().is_empty() and own_meetings(rae).is_empty()
    expect here.clerk.send(Server.oversight.refusals(here.buses)).is_empty()
    expect ask_in(here, rae, "Rae Ann Bob", 24h + 1s) is :accepted
    expect ask_in(here, here.clerk, "Rae Ann Bob", 1m) is :accepted
  })
}

// A scene can't say in which millisecond a request will arrive.
test "exactly 24 hours is enough" {
  tx = saved_state.fake_tx("rae", Moment.epoch(), Role.member.rank())
  expect checks.check_notice(tx, tx.now + 24h - 1ms) fails e and e.message == too_soon
  checks.check_notice(tx, tx.now + 24h)
}

fn move_by(mover: TestClient, booking: Booking, shift: Duration) {
  moved = Plan { ..booking.plan, starts: booking.plan.starts + shift }
  _ = mover.send(Server.changes.move(booking.topic_id, booking.id, Edit.of(booking.plan, moved)))
}

test "a member can't bring a meeting forward to less than 24 hours away, but the clerk can"
    with test_tabs {
  play(() => {
    here = town()
    rae = here.join("Rae")
    _ = here.ask(rae, "Rae Ann Bob", hours: 48)
    move_by(rae, first_booking(rae), -23h)
    expect move_by(rae, first_booking(rae), -2h) fails e and e.message == too_soon

    // The form shows whole minutes, and mustn't round this one's start down.
    wait(23h)
    tab = rae.open_tab("/meetings")
    tab.click("Change")
    tab.type("Where", "Gym")
    tab.click("Save")
    expect tab.texts(css(".facts span")) == ["Tue, Mar 2, 2027, 10:00 AM", "Gym"]

    move_by(rae, first_booking(rae), 1h)
    expect becomes_true(5s, () => tab.is_visible("Tue, Mar 2, 2027, 11:00 AM"))
    tab.click("Change")
    tab.type("When", "2027-03-02T10:59")
    tab.click("Save")
    expect tab.has_text(css("dialog"), too_soon)
    move_by(here.clerk, first_booking(rae), -1m)
  })
}

test "the request form says how much notice to give" with test_tabs {
  play(() => {
    tab = town().join("Rae").open_tab("/request")
    expect tab.is_visible("Anyone but the clerk must give 24 hours' notice.")
    fill_in(tab, :request, "Who else will attend?", ["Ann", "Bob"])
    tab.type("When", "2027-03-02T08:59")
    tab.click("Send the request")
    expect tab.has_text(css("form"), too_soon)
  })
}
