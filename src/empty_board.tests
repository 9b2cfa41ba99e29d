// While the board is empty nothing is a majority, so nothing may be added to a chain.
import calls { Edit, Seen }
import test_tabs { css }
import server/scenarios { stored_rows, wait }
import ./changes
import ./main { play }
import ./oversight
import ./reports
import ./state { Plan }
import ./topics
import ./helpers/book { first_booking, own_meetings, reports_for, seat }
import ./helpers/mailbag { watch_mail }
import ./helpers/screens { begin_entering, effect_on }
import ./helpers/town { Town, next_week, town }

with scenarios

const list_it_first = "The board has to be listed first."

// This confirms no warning, so it fails if there is one.
fn list_the_same_five(here: Town) { seat(here.clerk, ["ann", "bob", "cy", "di", "ed"]) }

test "nobody puts a meeting back until the board is listed again" with test_tabs {
  play(() => {
    here = town()
    pat = here.join("Pat")
    expect here.ask(pat, "Pat Ann Bob", hours: next_week) is :accepted
    first = Seen.of(first_booking(pat))
    pat.send(Server.changes.cancel(first))
    expect here.ask(pat, "Pat Cy", hours: next_week + 1) is :accepted
    seat(here.clerk, [])
    wait(1m)
    (mail, tallies) = (watch_mail(), stored_rows("tallies"))
    for client in [copy pat, copy here.clerk] {
      expect client.send(Server.changes.put_back(first)) fails e
        and e.message.starts_with(list_it_first)
    }

    tab = pat.open_tab("/meetings")
    tab.click("Put it back")
    expect tab.has_text(css("body"), list_it_first)
    wait(1m)
    expect mail.all().is_empty()
    expect tallies.size == 1 and stored_rows("tallies") == tallies
    expect here.clerk.send(Server.oversight.refusals(here.buses)).is_empty()

    list_the_same_five(here)
    expect pat.send(Server.topics.one(here.buses)).public_only_since is none
    expect pat.send(Server.changes.put_back(first)) is :would_be_majority
    pat.send(Server.changes.cancel(Seen.of(own_meetings(pat)[1].booking)))
    expect pat.send(Server.changes.put_back(first)) is :accepted
  })
}

test "nor is a report entered, even from a confirmation that was open" with test_tabs {
  play(() => {
    here = town()
    _ = here.report(here.clerk, "Ann Bob Cy")
    tab = begin_entering(here)
    seat(here.clerk, [])
    wait(1m)
    mail = watch_mail()
    tab.click("Confirm and enter")
    expect tab.has_text(css("dialog"), list_it_first)
    tab.click("Go back")
    tab.click("Enter")
    expect tab.has_text(css("body"), list_it_first) and tab.count(css("dialog")) == 0
    wait(1m)
    expect mail.all().is_empty()
    expect reports_for(here.clerk) == ["Ann Bob Cy waiting"]

    list_the_same_five(here)
    wait(5s)
    tab.click("Enter")
    expect effect_on(tab)[0] == "This is a breach by Ann, Bob, and Cy."
    tab.click("Confirm and enter")
    expect tab.texts(css("#earlier .badge")) == ["Entered as a breach"]
  })
}

test "nor is a request or a report taken, but what's in the book can be changed or dismissed" {
  play(() => {
    here = town()
    (pat, ann) = (here.join("Pat"), here.join("Ann"))
    expect here.ask(pat, "Pat Ann Bob", hours: next_week) is :accepted
    report_id = here.report(pat, "Pat Cy")
    seat(here.clerk, [])
    no_requests = "No meetings can be requested until the clerk has listed the board."
    expect here.ask(pat, "Pat Quinn", hours: next_week) fails e and e.message == no_requests
    expect here.report(pat, "Pat Quinn") fails e and e.message == no_requests

    booking = first_booking(pat)
    to_the_gym = Edit.of(booking.plan, Plan { ..booking.plan, place: "Gym" })
    _ = pat.send(Server.changes.move(here.buses, booking.id, to_the_gym))
    ann.send(Server.changes.bow_out(Seen.of(first_booking(ann))))
    here.clerk.send(Server.reports.dismiss(here.buses, report_id, "Not so"))
    pat.send(Server.changes.cancel(Seen.of(first_booking(pat))))
    [meeting] = own_meetings(pat) else panic("Pat has one meeting")
    expect meeting.booking.plan.place == "Gym" and meeting.bowed_out == ["Ann"]
    expect meeting.status is :canceled and reports_for(pat) == ["Cy Pat dismissed"]
    expect pat.send(Server.changes.put_back(Seen.of(meeting.booking))) fails e
      and e.message == "{list_it_first} Until then, no meeting can be put back, or report entered."
  })
}
