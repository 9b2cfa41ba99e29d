import calls { Seen }
import test_tabs { css }
import server/scenarios { wait }
import ./changes
import ./main { play }
import ./people
import ./helpers/accounts { id_of }
import ./helpers/book { first_booking, own_meetings }
import ./helpers/screens { fill_in, pick }
import ./helpers/town { town }

with scenarios

test "a parent requests a meeting, and just the people in it see it" with test_tabs {
  play(() => {
    here = town()
    tab = here.join("Pat").open_tab("/meetings")
    expect tab.is_visible("You have no meetings coming up.")
    tab.click("Request a meeting")
    fill_in(tab, :request, "Who else will attend?", ["Quinn", "Ann"])
    expect tab.has_text(css(".head-count"), "1 of 5 board members.")
    tab.click("Send the request")
    expect tab.address() == "/meetings"

    ann = here.join("Ann").open_tab("/meetings")
    expect ann.texts(css("#upcoming h3")) == ["Bus routes"]
    expect ann.texts(css(".people li")) == ["Ann Board", "Pat", "Quinn"]
    expect ann.texts(css(".facts span")) == ["Tue, Mar 2, 2027, 4:30 PM", "Library"]
    expect ann.texts(css(".history")) == ["Requested by Pat."]
    expect own_meetings(here.join("Bob")).is_empty()
  })
}

test "a refusal says why without naming anyone, and keeps the form for another try" with test_tabs {
  play(() => {
    here = town()
    here.book("Ann Bob Quinn")
    tab = here.join("Cy").open_tab("/request")
    fill_in(tab, :request, "Who else will attend?", ["Quinn"])
    expect tab.has_text(css(".head-count"), "1 of 5 board members.")
    tab.click("Send the request")
    expect tab.has_text(css(".alert"), "a majority of the board (3 or more of 5)")
    expect not tab.has_text(css("main"), "Ann")

    tab.click(css(".chip-remove"))
    expect tab.count(css(".alert")) == 0
    pick(tab, "Who else will attend?", ["Rae"])
    tab.click("Send the request")
    expect tab.texts(css(".people li")) == ["Cy Board", "Rae"]
  })
}

test "the form explains a meeting of one, a majority and a time that has passed" with test_tabs {
  play(() => {
    tab = town().join("Ann").open_tab("/request")
    fill_in(tab, :request, "Who else will attend?", [])
    tab.click("Send the request")
    expect tab.has_text(css("form"), "A meeting needs from 2 to 6 people.")

    pick(tab, "Who else will attend?", ["Bob", "Cy"])
    expect tab.has_text(css(".head-count"), "3 of 5 board members. That's a majority")
    tab.type("When", "2027-02-27T16:30")
    tab.click("Send the request")
    expect tab.has_text(css("form"), "That time has already passed.")
  })
}

test "a meeting is booked once, whatever the network does" with test_tabs {
  play(() => {
    pat = town().join("Pat")
    tab = pat.open_tab("/request")
    fill_in(tab, :request, "Who else will attend?", ["Ann"])
    tab.set_network(each(:lost_request(1), :lost_reply(1), :repeat(5s)))
    tab.click("Send the request")
    wait(45s)
    expect own_meetings(pat).size == 1 and tab.address() == "/meetings"
  })
}

test "meetings to come are listed soonest first, and past ones latest first" with test_tabs {
  play(() => {
    here = town()
    for (guest, hours) in [("Ann", 48), ("Bob", 1), ("Quinn", 24), ("Rae", 2)] {
      here.book("Pat {guest}", hours: hours)
    }

    wait(3h)
    tab = here.join("Pat").open_tab("/meetings")
    expect tab.texts(css("#upcoming .people li")) == ["Pat", "Quinn", "Ann Board", "Pat"]
    expect tab.texts(css("#earlier .people li")) == ["Pat", "Rae", "Bob Board", "Pat"]
    expect tab.texts(css(".meeting .badge")) == ["Upcoming", "Upcoming", "Held", "Held"]
  })
}

test "a former clerk can't see or change the meetings that they booked for others" {
  play(() => {
    here = town()
    ann = here.join("Ann")
    _ = here.ask(here.clerk, "Ann Rae")
    here.clerk.send(Server.people.set_clerk(id_of(here.clerk, "ann"), true))
    _ = here.ask(ann, "Bob Pat", hours: 1)
    for_others = first_booking(ann)

    here.clerk.send(Server.people.set_clerk(id_of(here.clerk, "ann"), false))
    expect own_meetings(ann).map(it => copy it.booking.attendees) == [here.group("Ann Rae")]
    expect ann.send(Server.changes.cancel(Seen.of(for_others))) fails e and e.kind is :not_found
    here.clerk.send(Server.changes.cancel(Seen.of(for_others)))
  })
}

test "a meeting that begins just as its topic is closed was held, and any later one is called off" {
  closed_at = Clock.now()
  closing = state.Closing { at: closed_at, outcome: "", board: [] }
  topic = Topic { title: "Bus routes", summary: "", opened_at: closed_at, closing }
  (delay, status) = each((-1ms, Status.held), (0ms, Status.held), (1ms, Status.called_off))
  plan = Plan { starts: closed_at + delay, place: "Library", purpose: "" }
  expect status_of(Meeting { attendees: ["ann", "pat"], plan }, topic, closed_at + 1h) == status
}

test "the same goes for a topic that becomes public only, whenever it's closed afterward" {
  since = Clock.now()
  closing = each(none, some(state.Closing { at: since + 1h, outcome: "", board: [] }))
  public_only = state.PublicOnly { since, board: [] }
  topic = Topic { title: "Bus routes", summary: "", opened_at: since, closing, public_only }
  (delay, status) = each((0ms, Status.held), (1ms, Status.called_off))
  plan = Plan { starts: since + delay, place: "Library", purpose: "" }
  expect status_of(Meeting { attendees: ["ann", "pat"], plan }, topic, since + 2h) == status
}

test "a guest who is disabled while the form is open isn't left out of the request" with test_tabs {
  play(() => {
    here = town()
    pat = here.join("Pat")
    tab = pat.open_tab("/request")
    fill_in(tab, :request, "Who else will attend?", ["Ann", "Bob", "Cy"])
    here.clerk.send(Server.people.set_disabled(id_of(here.clerk, "cy"), true))
    wait(5s)
    tab.click("Send the request")
    expect own_meetings(pat).is_empty()
    expect tab.has_text(css("form"), "Cy doesn't have an active account.")

    tab.click("Remove: Cy")
    tab.click("Send the request")
    expect tab.texts(css(".people li")) == ["Ann Board", "Bob Board", "Pat"]
  })
}
