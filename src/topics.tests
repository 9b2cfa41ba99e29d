import test_tabs { css }
import server/scenarios { anonymous }
import ./account { joined, signed_in }
import ./main { play }
import ./people { invited }

with scenarios

pub fn titled(title: Title) -> Details { Details { title, summary: "" } }

test "the clerk adds topics, and a member sees the newest first" with test_tabs {
  play(() => {
    tab = signed_in("clerk").open_tab("/")
    for title in ["Bus routes", "School lunches"] {
      tab.type("Title", title)
      tab.click("Add topic")
    }

    ann = invited("ann").0.open_tab("/")
    expect ann.texts(css("main h3")) == ["School lunches", "Bus routes"]
    expect not ann.is_visible("Add topic")
  })
}

test "only the clerk can add a topic, and only those who have been let in can read them" {
  play(() => {
    (ann, _) = invited("ann")
    expect ann.send(Server.topics.add(titled("Bus routes"))) fails e
      and e.message == "Only the clerk can add or edit a topic."
    expect joined("mal").send(Server.topics.list()) fails e
      and e.message == "The clerk hasn't let you in yet."
    expect anonymous().send(Server.topics.list()) fails e and e.kind is :signed_out
  })
}

test "a topic can't be listed twice, however it's typed" {
  play(() => {
    clerk = signed_in("clerk")
    _ = clerk.send(Server.topics.add(titled("Bus routes")))
    expect clerk.send(Server.topics.add(titled(" BUS  routes"))) fails e
      and e.message == "There's already an open topic with that title."
  })
}
