import test_tabs { css }
import server/scenarios { anonymous, wait }
import ./changes
import ./main { play }
import ./requests
import ./helpers/accounts { invited, joined, signed_in }
import ./helpers/book { close_topic, first_booking, own_meetings, titled }
import ./helpers/screens { fill_in }
import ./helpers/town { plan_in, town }

with scenarios

test "the clerk adds topics, and a member sees the newest first" with test_tabs {
  play(() => {
    tab = signed_in("clerk").open_tab("/")
    for title in ["Bus routes", "School lunches"] {
      tab.click("Add a topic")
      tab.type("Title", title)
      tab.click("Add topic")
    }

    ann = invited("ann").0.open_tab("/")
    expect ann.texts(css("main h3")) == ["School lunches", "Bus routes"]
    expect not ann.is_visible("Add a topic")
  })
}

test "only the clerk can add a topic, and only those who have been let in can read them" {
  play(() => {
    (ann, _) = invited("ann")
    expect ann.send(Server.topics.add(titled("Bus routes"))) fails e
      and e.message == "Only the clerk can add or edit a topic."
    expect joined("mal").send(Server.topics.list()) fails e
      and e.message == "The clerk hasn't let you in yet."
    expect anonymous().send(Server.topics.list()) fails e and e.kind is :signed_out
  })
}

test "a topic can't be listed again in another case, or with other spacing" {
  play(() => {
    clerk = signed_in("clerk")
    _ = clerk.send(Server.topics.add(titled("Bus routes")))
    again: Title = each(" BUS  routes", "Bus\u{a0}routes", "Bus routes\u{200b}", "Busroutes")
    expect clerk.send(Server.topics.add(titled(again))) fails e
      and e.message == "There's already an open topic with that title."
  })
}

test "the clerk edits a topic, but not into another's title" with test_tabs {
  play(() => {
    tab = town().clerk.open_tab("/")
    tab.click("Bus routes")
    tab.click("Edit")
    tab.type("Title", "School lunches")
    tab.click("Save")
    expect tab.has_text(css("dialog"), "There's already an open topic with that title.")
    tab.type("Title", "Bus routes")
    tab.type("Summary (optional)", "Two routes would merge.")
    tab.click("Save")
    expect tab.texts(css(".prose")) == ["Two routes would merge."]
  })
}

test "only the clerk can edit or close a topic" with test_tabs {
  play(() => {
    here = town()
    ann = here.join("Ann")
    tab = ann.open_tab("/topics/{here.buses}")
    expect not tab.is_visible("Close topic") and not tab.is_visible("Edit")

    effect = here.clerk.send(Server.topics.closing_effect(here.buses))
    expect ann.send(Server.topics.close(Seen.of(effect), "")) fails e
      and e.message == "Only the clerk can close a topic."
    expect ann.send(Server.topics.closing_effect(here.buses)) fails e and e.kind is :forbidden
    change = Edit.of(titled("Bus routes"), titled("Vans"))
    expect ann.send(Server.topics.update(here.buses, change)) fails e and e.kind is :forbidden
  })
}

test "closing a topic calls off what's to come, and keeps what was held" with test_tabs {
  play(() => {
    here = town()
    ann = here.join("Ann")
    for hours in [1, 24, 48] { here.book("Ann Bob", hours: hours) }
    wait(2h)
    tab = here.clerk.open_tab("/topics/{here.buses}")
    tab.click("Close topic")
    expect tab.is_visible("2 upcoming meetings will be called off.")
    tab.type("How it was settled (optional)", "Approved 4–1.")
    tab.click("Close it for good")
    expect tab.has_text(css(".alert"), "closed this topic on March 1, 2027. Approved 4–1.")
    expect not tab.is_visible("Request a meeting")

    wait(72h)
    expect own_meetings(ann).map(it => it.status) == [:held, :called_off, :called_off]
    home = ann.open_tab("/")
    expect home.texts(css("#open h3")) == ["School lunches"]
    expect home.texts(css("#closed a")) == ["Bus routes"]
    home.click("Request a meeting")
    expect home.texts(css("select option")) == ["Choose a topic", "School lunches"]
  })
}

test "a closed topic takes nothing more, and a new one with its title starts afresh" {
  play(() => {
    here = town()
    here.book("Ann Bob")
    close_topic(here.clerk, here.buses)

    closed = "The clerk has closed this topic."
    expect here.ask(here.clerk, "Di Pat") fails e and e.message == closed
    expect close_topic(here.clerk, here.buses) fails e and e.message == closed
    expect here.clerk.send(Server.changes.cancel(Seen.of(first_booking(here.clerk)))) fails e
      and e.message == closed
    change = Edit.of(titled("Bus routes"), titled("Vans"))
    expect here.clerk.send(Server.topics.update(here.buses, change)) fails e and e.message == closed

    again = here.clerk.send(Server.topics.add(titled("Bus routes")))
    expect here.clerk.send(Server.requests.send(again, here.group("Bob Cy"), plan_in(1)))
      is :accepted
  })
}

test "a topic isn't closed if a meeting has been booked since the clerk looked" {
  play(() => {
    here = town()
    effect = here.clerk.send(Server.topics.closing_effect(here.buses))
    here.book("Ann Bob")
    expect here.clerk.send(Server.topics.close(Seen.of(effect), "")) fails e
      and e.code == "changed_elsewhere"
  })
}

test "a request that's overtaken by its topic's closing is told so" with test_tabs {
  play(() => {
    here = town()
    pat = here.join("Pat")
    tab = pat.open_tab("/request")
    fill_in(tab, :request, "Who else will attend?", ["Ann"])
    tab.set_network(:late_request(2s))
    tab.click("Send the request")
    close_topic(here.clerk, here.buses)
    wait(10s)
    expect tab.has_text(css("body"), "The clerk has closed this topic.")
      and own_meetings(pat).is_empty()
  })
}

test "a member's card for a topic says where they stand on it" with test_tabs {
  play(() => {
    here = town()
    for hours in [1, 2] { here.book("Pat Ann", hours: hours) }
    here.book("Quinn Ann", hours: 50)
    wait(3h)
    expect here.join("Pat").open_tab("/").texts(css(".standing"))
      == ["You have no meetings on this", "You've had 2 meetings on this"]
    expect here.join("Ann").open_tab("/").texts(css(".standing"))[1]
      == "Your next meeting is on Mar 3"
  })
}
