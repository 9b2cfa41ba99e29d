import test_tabs { css }
import server/scenarios { becomes_true, wait }
import ./main { play }
import ./requests
import ./helpers/accounts { id_of }
import ./helpers/book { close_topic, first_booking, own_meetings, seat }
import ./helpers/town { Town, next_week, plan_in, town }

with scenarios

fn moving(booking: Booking, plan: Plan) -> calls.ExportCall<Plan> {
  Server.changes.move(booking.topic_id, booking.id, Edit.of(booking.plan, plan))
}

test "canceling a meeting frees its chain" with test_tabs {
  play(() => {
    here = town()
    ann = here.join("Ann")
    _ = here.ask(ann, "Ann Bob Pat")
    expect here.ask(here.clerk, "Cy Pat") is :would_be_majority

    tab = ann.open_tab("/meetings")
    tab.click("Cancel meeting")
    tab.click("Keep it")
    expect own_meetings(ann)[0].status is :upcoming
    tab.click("Cancel meeting")
    tab.click("Yes, cancel it")
    expect tab.texts(css("#earlier .history")) == ["Requested by Ann. Canceled by Ann."]
    expect not tab.is_visible("Change")
    here.book("Cy Pat")
  })
}

test "a guest who bows out stops counting, and the others still do" with test_tabs {
  play(() => {
    here = town()
    (pat, bob) = (here.join("Pat"), here.join("Bob"))
    _ = here.ask(pat, "Pat Ann Bob")
    (host, guest) = (pat.open_tab("/meetings"), bob.open_tab("/meetings"))
    expect not guest.is_visible("Cancel meeting") and not host.is_visible("I can't attend")
    guest.click("I can't attend")
    guest.click("Bow out")
    expect own_meetings(bob).is_empty()
    expect becomes_true(5s, () => host.is_visible("Requested by Pat. Bob bowed out."))
    expect here.ask(pat, "Pat Cy") is :accepted
    expect here.ask(pat, "Pat Bob") is :would_be_majority
  })
}

test "bowing out of a meeting of two cancels it" {
  play(() => {
    here = town()
    ann = here.join("Ann")
    here.book("Ann Pat")
    ann.send(Server.changes.bow_out(Seen.of(first_booking(ann))))
    expect own_meetings(ann)[0].canceled_by == "Ann"
    expect here.clerk.send(Server.changes.cancel(Seen.of(first_booking(ann)))) fails e
      and e.message == "This meeting has been canceled."
  })
}

test "whoever requested a meeting moves it, but not into the past" with test_tabs {
  play(() => {
    here = town()
    pat = here.join("Pat")
    _ = here.ask(pat, "Pat Ann")
    tab = pat.open_tab("/meetings")
    tab.click("Change")
    tab.type("When", "2027-02-20T10:00")
    tab.click("Save")
    expect tab.has_text(css("dialog"), "That time has already passed.")
    tab.type("When", "2027-03-10T10:00")
    tab.type("Where", "Gym")
    tab.click("Save")
    expect tab.texts(css(".facts span")) == ["Wed, Mar 10, 2027, 10:00 AM", "Gym"]
  })
}

test "the server refuses whatever the page doesn't offer" {
  play(() => {
    here = town()
    (pat, ann, rae) = (here.join("Pat"), here.join("Ann"), here.join("Rae"))
    _ = here.ask(pat, "Pat Ann Quinn")
    booking = first_booking(pat)
    (canceling, leaving) =
      (Server.changes.cancel(Seen.of(booking)), Server.changes.bow_out(Seen.of(booking)))

    only_its_host = "Only whoever requested a meeting, or the clerk, can change or cancel it."
    expect ann.send(canceling) fails e and e.message == only_its_host
    expect ann.send(moving(booking, plan_in(5))) fails e and e.message == only_its_host
    expect pat.send(leaving) fails e and e.message.contains("so cancel it instead")
    expect here.clerk.send(leaving) fails e and e.message == "You aren't in this meeting."
    expect rae.send(each(canceling, leaving)) fails e and e.kind is :not_found
    here.clerk.send(canceling)
  })
}

test "nobody can cancel, move or leave a meeting once it has begun" {
  play(() => {
    here = town()
    ann = here.join("Ann")
    here.book("Ann Bob Pat", hours: 1)
    booking = first_booking(ann)
    wait(1h)
    expect here.clerk.send(Server.changes.cancel(Seen.of(booking))) fails e
      and e.message.contains("has begun")
    expect here.clerk.send(moving(booking, plan_in(5))) fails e and e.message.contains("has begun")
    expect ann.send(Server.changes.bow_out(Seen.of(booking))) fails e
      and e.message.contains("has begun")
    expect not own_meetings(ann)[0].may_bow_out and not own_meetings(here.clerk)[0].may_manage
  })
}

test "a decision from an old screen is refused" {
  play(() => {
    here = town()
    (ann, bob) = (here.join("Ann"), here.join("Bob"))
    here.book("Ann Bob Pat")
    as_it_was = first_booking(ann)

    // Ann was told that the others would meet without her, which is no longer so.
    bob.send(Server.changes.bow_out(Seen.of(as_it_was)))
    expect ann.send(Server.changes.bow_out(Seen.of(as_it_was))) fails e
      and e.code == "changed_elsewhere"

    _ = here.clerk.send(moving(as_it_was, plan_in(5)))
    expect here.clerk.send(moving(as_it_was, plan_in(6))) fails e and e.code == "changed_elsewhere"
    expect here.clerk.send(Server.changes.cancel(Seen.of(as_it_was))) fails e
      and e.code == "changed_elsewhere"
  })
}

test "the clerk's change to a meeting isn't lost when someone books an earlier one" with test_tabs {
  play(() => {
    here = town()
    here.book("Ann Pat", hours: 48)
    tab = here.clerk.open_tab("/topics/{here.buses}")
    tab.click("1 meeting")
    tab.click("Change")
    tab.type("Where", "Gym")
    here.book("Ann Quinn", hours: 2)
    wait(5s)
    expect tab.is_visible("Change the meeting")
    tab.click("Save")
    expect own_meetings(here.clerk).map(it => copy it.booking.plan.place) == ["Library", "Gym"]
  })
}

type Reshaping = starts_earlier | joins_another | splits | loses_its_first | is_reordered

// One chain is Ann and Quinn, Quinn and Pat, and Pat and Rae. The other is Bob and the clerk.
fn reshape(here: Town, how: Reshaping) {
  bookings = own_meetings(here.clerk).map(it => copy it.booking)
  match how {
    :starts_earlier => here.book("Ann Quinn", hours: 2)
    :joins_another => here.book("Bob Rae", hours: 96)
    :splits => here.clerk.send(Server.changes.cancel(Seen.of(bookings[2])))
    :loses_its_first => here.clerk.send(Server.changes.cancel(Seen.of(bookings[1])))
    :is_reordered => _ = here.clerk.send(moving(bookings[1], plan_in(60)))
  }
}

test "a change that's being typed outlasts whatever happens to its chain" with test_tabs {
  how = Reshaping.all[each(0..Reshaping.all.size)]
  play(() => {
    here = town()
    with_clerk: Attendees = [id_of(here.clerk, "bob"), id_of(here.clerk, "clerk")]
    _ = here.clerk.send(Server.requests.send(here.buses, with_clerk, plan_in(1)))
    here.book("Ann Quinn", hours: 24)
    here.book("Quinn Pat", hours: 48)
    here.book("Pat Rae", hours: 72)

    tab = here.clerk.open_tab("/topics/{here.buses}")
    tab.click("3 meetings")
    tab.click(css(".meeting:nth-child(3) button", text: "Change"))
    tab.type("Where", "Gym")
    reshape(here, how)
    wait(5s)
    expect tab.is_visible("Change the meeting")
    tab.click("Save")
    in_the_gym = own_meetings(here.clerk).filter(it => it.booking.plan.place == "Gym")
    expect in_the_gym.map(it => copy it.booking.attendees) == [here.group("Pat Rae")]
  })
}

test "a meeting that's canceled and on a closed topic gives each change its own reason" {
  play(() => {
    here = town()
    pat = here.join("Pat")
    expect here.ask(pat, "Pat Ann", hours: next_week) is :accepted
    booking = first_booking(pat)
    pat.send(Server.changes.cancel(Seen.of(booking)))
    close_topic(here.clerk, here.buses)

    is_canceled = "This meeting has been canceled."
    expect pat.send(moving(booking, plan_in(24 * 8))) fails e and e.message == is_canceled
    expect pat.send(Server.changes.cancel(Seen.of(booking))) fails e and e.message == is_canceled
    for has_no_board in [false, true] {
      if has_no_board { seat(here.clerk, []) }
      expect pat.send(Server.changes.put_back(Seen.of(booking))) fails e
        and e.message == "The clerk has closed this topic."
    }
  })
}
