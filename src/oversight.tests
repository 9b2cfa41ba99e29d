import calls { Seen }
import test_tabs { BrowserTab, css }
import server/scenarios { becomes_true, wait }
import ./changes
import ./main { play }
import ./requests
import ./helpers/book { close_topic, own_meetings, seat }
import ./helpers/screens { pick }
import ./helpers/town { Town, plan_in, town }

with scenarios

// By now, Ann has met Pat, and Pat will meet Bob and then Ann again. Cy will meet Quinn. A meeting
// that would have joined Rae to Cy was canceled.
fn busy_town() -> Town {
  here = town()
  here.book("Cy Quinn", hours: 72)
  here.book("Cy Rae", hours: 200)
  here.book("Pat Bob", hours: 24)
  here.book("Ann Pat", hours: 1)
  here.book("Ann Pat", hours: 48)
  latest = copy own_meetings(here.clerk)[4].booking
  here.clerk.send(Server.changes.cancel(Seen.of(latest)))
  wait(2h)
  here
}

const first = ".chain:nth-of-type(1)"

// Reads a diagram's lines back from its coordinates, as in "Ann – Mar 1".
fn lines_in(tab: BrowserTab, card: Str) -> List<Text> {
  var labels = Map<Text, Text>(), lines = List<Text>()
  for (shape, text) in [("node", ".name"), ("ticket", "text")] {
    for i in 1..=tab.count(css("{card} g")) {
      group = "{card} g.{shape}:nth-of-type({i})"
      if tab.count(css(group)) == 0 { continue }
      labels[tab.attribute(css(group), "transform") else never] =
        tab.texts(css("{group} {text}"))[0]
    }
  }

  for i in 1..=tab.count(css("{card} .line")) {
    path = tab.attribute(css("{card} .line:nth-of-type({i})"), "d") else never
    parts = path.words().list()
    (from, to) = ("translate({parts[1]} {parts[2]})", "translate({parts.last_items(2).join(" ")})")
    lines.push("{labels.get(from) else "nothing"} – {labels.get(to) else "nothing"}")
  }

  lines
}

test "the clerk sees each chain, with each board member counted once" with test_tabs {
  play(() => {
    here = busy_town()
    tab = here.clerk.open_tab("/topics/{here.buses}")
    expect tab.texts(css(".chain > .row h3")) == ["Ann and Bob", "Cy"]
    expect tab.texts(css(".chain .count")) == ["2 of 5", "1 of 5"]
    expect tab.texts(css(".chain .room")) == ["At the limit", "Room for 1 more"]
    expect tab.texts(css(".chain summary")) == ["3 meetings", "1 meeting"]
    expect tab.count(css("{first} .seat.taken")) == 2
    expect tab.texts(css(".unlinked")) == ["In no chain: Di and Ed."]
  })
}

test "a diagram joins each meeting to just the people in it" with test_tabs {
  play(() => {
    here = busy_town()
    tab = here.clerk.open_tab("/topics/{here.buses}")
    expect lines_in(tab, first).join(", ")
      == "Ann – Mar 1, Pat – Mar 1, Bob – Mar 2, Pat – Mar 2, Ann – Mar 3, Pat – Mar 3"
    expect tab.texts(css("{first} .on-board .name")) == ["Ann", "Bob"]
    expect tab.texts(css("{first} .ticket.held")) == ["Mar 1"]
    expect tab.attribute(css("{first} svg[role=img]"), "aria-label")
      == "Mar 1: Ann and Pat. Mar 2: Bob and Pat. Mar 3: Ann and Pat."
  })
}

test "a long chain turns into rows, and still joins each meeting to its people" with test_tabs {
  play(() => {
    here = town()
    line = ["Ann", "Pat", "Quinn", "Rae", "Bob"]
    for i in 0..4 { here.book("{line[i]} {line[i + 1]}", hours: 24 * (i + 1)) }
    tab = here.clerk.open_tab("/topics/{here.buses}")
    expect tab.attribute(css("{first} svg[role=img]"), "viewBox") == "0 0 768 92"
    tab.resize(390, 800)
    expect tab.attribute(css("{first} svg[role=img]"), "viewBox") == "0 0 368 276"
    expect lines_in(tab, first).join(", ")
      == "Ann – Mar 2, Pat – Mar 2, Pat – Mar 3, Quinn – Mar 3, Quinn – Mar 4, Rae – Mar 4, Bob – Mar 5, Rae – Mar 5"
  })
}

test "two chains become one on the clerk's screen when a meeting links them" with test_tabs {
  play(() => {
    here = town()
    tab = here.clerk.open_tab("/topics/{here.buses}")
    expect tab.is_visible("No private meetings count on this topic.")
    here.book("Ann Pat")
    here.book("Bob Quinn")
    expect becomes_true(5s, () => tab.texts(css(".chain > .row h3")) == ["Ann", "Bob"])
    here.book("Pat Quinn")
    expect becomes_true(5s, () => tab.texts(css(".chain > .row h3")) == ["Ann and Bob"])
  })
}

test "the clerk's list of topics shows each one's fullest chain" with test_tabs {
  play(() => {
    tab = busy_town().clerk.open_tab("/")
    expect tab.texts(css("#open h3")) == ["School lunches", "Bus routes"]
    expect tab.texts(css(".standing p"))
      == ["No private meetings yet", "4 meetings in 2 chains. The fullest has 2 of 5."]
    expect tab.texts(css(".standing .room")) == ["Room for 2 more", "At the limit"]
  })
}

test "a closed topic keeps the chains that were held, and the board that it had" with test_tabs {
  play(() => {
    here = busy_town()
    close_topic(here.clerk, here.buses)
    seat(here.clerk, ["pat", "quinn", "rae"])
    tab = here.clerk.open_tab("/topics/{here.buses}")
    expect tab.texts(css(".chain > .row h3")) == ["Ann"]
    expect tab.texts(css(".chain .count")) == ["1 of 5"]
    expect lines_in(tab, first) == ["Ann – Mar 1", "Pat – Mar 1"]
  })
}

test "a board member sees their own meetings on a topic, and no chains" with test_tabs {
  play(() => {
    here = busy_town()
    bob = here.join("Bob")
    _ = bob.send(Server.requests.send(here.lunches, here.group("Bob Rae"), plan_in(25)))
    tab = bob.open_tab("/topics/{here.buses}")
    expect tab.texts(css(".people li")) == ["Bob Board", "Pat"] and tab.count(css(".chain")) == 0
    expect bob.send(Server.oversight.chains(here.buses)) fails e
      and e.message == "Only the clerk can see other people's meetings."
    expect bob.send(Server.oversight.refusals(here.buses)) fails e and e.kind is :forbidden
    expect bob.send(Server.oversight.preview(here.buses, here.group("Bob Cy"))) fails e
      and e.kind is :forbidden
    expect bob.send(Server.oversight.warnings(here.group("Ann Bob"))) fails e
      and e.kind is :forbidden
    expect bob.send(Server.oversight.book()) fails e and e.kind is :forbidden
    expect bob.send(Server.oversight.standings()) fails e and e.kind is :forbidden
  })
}

test "the clerk sees each refused request once, and the chain that it would form" with test_tabs {
  play(() => {
    here = busy_town()
    (pat, di) = (here.join("Pat"), here.join("Di"))
    _ = here.ask(pat, "Pat Quinn")
    _ = here.ask(di, "Di Ann")
    wait(1m)
    _ = here.ask(pat, "Quinn Pat")

    tab = here.clerk.open_tab("/")
    expect tab.texts(css(".refused")) == ["2 refused"]
    tab.click("Bus routes")
    expect tab.texts(css("#refusals .people li")) == ["Pat", "Quinn", "Ann Board", "Di Board"]
    expect tab.texts(css("#refusals small"))[0] == "Requested by Pat, Mar 1, 2027, 11:01 AM"
    tab.click(css("#refusals > li:first-child > button"))
    expect tab.texts(css(".preview p"))
      == ["Its chain would hold 3 of 5 board members, which is a majority: Ann, Bob, and Cy."]
    expect lines_in(tab, ".preview").last_items(4)
      == ["Cy – Mar 4", "Quinn – Mar 4", "Pat – This one", "Quinn – This one"]
  })
}

test "the clerk's request form shows what a meeting would link before it's sent" with test_tabs {
  play(() => {
    here = busy_town()
    tab = here.clerk.open_tab("/request?topic={here.buses}")
    pick(tab, "Who will attend?", ["Quinn", "Di"])
    expect tab.texts(css(".preview p")) == ["Its chain would hold 2 of 5 board members: Cy and Di."]
    expect tab.count(css(".ticket.proposed")) == 1
    pick(tab, "Who will attend?", ["Ed"])
    expect tab.count(css(".ticket.refused")) == 1
    expect here.clerk.send(Server.oversight.refusals(here.buses)).is_empty()
  })
}

test "the meeting book lists everyone's meetings, and the clerk can cancel one" with test_tabs {
  play(() => {
    here = busy_town()
    rae = here.join("Rae")
    _ = rae.send(Server.requests.send(here.lunches, here.group("Rae Ed"), plan_in(300)))
    tab = here.clerk.open_tab("/meetings")
    expect tab.texts(css("td:nth-child(3)"))
      == ["Ed, Rae", "Cy, Rae", "Cy, Quinn", "Ann, Pat", "Bob, Pat", "Ann, Pat"]
    expect tab.texts(css("td:nth-child(5)"))
      == ["Upcoming", "Canceled", "Upcoming", "Upcoming", "Upcoming", "Held"]
    expect tab.texts(css("td:nth-child(2)"))[..2] == ["School lunches", "Bus routes"]

    tab.click("Mar 13, 2027, 11:00 PM")
    tab.click("Cancel meeting")
    tab.click("Yes, cancel it")
    expect own_meetings(rae)[1].canceled_by == "Board Clerk"
  })
}
