// Changes of board that would turn a chain into a majority.
import calls { Edit, Seen }
import test_tabs { BrowserTab, css }
import server/scenarios { kill, start, wait }
import ./answers { Answer }
import ./causes
import ./changes
import ./main { play }
import ./requests
import ./topics
import ./helpers/book { close_topic, first_booking, reports_for, seat, titled }
import ./helpers/mailbag { watch_mail }
import ./helpers/screens { fill_in, look_again, put_pat_in_eds_place }
import ./helpers/town { Town, next_week, plan_in, town }

with scenarios

// On buses, Cy, Di and Pat have met, and Ann and Quinn will next week.
fn before_the_election() -> Town {
  here = town()
  here.book("Cy Di Pat", hours: 1)
  here.book("Ann Quinn", hours: next_week)
  wait(2h)
  here
}

fn begin_the_election(here: Town) -> BrowserTab {
  tab = here.clerk.open_tab("/board")
  put_pat_in_eds_place(tab)
  tab
}

fn ask_about_lunch(here: Town, names: Str) -> Answer {
  here.clerk.send(Server.requests.send(here.lunches, here.group(names), plan_in(next_week)))
}

fn warnings_in(tab: BrowserTab) -> List<Text> {
  tab.texts(css("#warnings strong, #warnings small"))
}

const about_buses: List<Text> = [
  "Bus routes",
  "The majority: Cy, Di, and Pat.",
  "1 meeting would be called off.",
]

test "the clerk confirms an election, and the other topics go by the new board" with test_tabs {
  play(() => {
    here = before_the_election()
    mail = watch_mail()
    tab = begin_the_election(here)
    expect warnings_in(tab) == about_buses and not tab.is_visible(look_again)
    tab.click("Go back")
    expect (here.seated(), here.statuses()) == ("Ann Bob Cy Di Ed", [:held, :upcoming])

    tab.click("Save the board")
    tab.click("Confirm and save")
    expect tab.texts(css("main h3")) == ["Ann", "Bob", "Cy", "Di", "Pat"]
    expect here.statuses() == [:held, :called_off]
    wait(1m)
    expect mail.all().size == 2
    for name in ["ann", "quinn"] {
      expect mail.first_lines_to(name) == [
        "One of your meetings has been called off. Its topic may now only be discussed in public.",
      ]
    }

    expect ask_about_lunch(here, "Pat Ann Bob") is :would_be_majority
    expect ask_about_lunch(here, "Pat Ann") is :accepted
  })
}

test "the clerk can go back, cancel the meeting that's in the way, and save with no warning"
    with test_tabs {
  play(() => {
    here = town()
    _ = ask_about_lunch(here, "Cy Di Pat")
    tab = begin_the_election(here)
    expect warnings_in(tab) == ["School lunches"] + about_buses[1..]
    tab.click("Go back")
    here.clerk.send(Server.changes.cancel(Seen.of(first_booking(here.clerk))))
    tab.click("Save the board")
    expect here.seated() == "Ann Bob Cy Di Pat"
    expect ask_about_lunch(here, "Pat Ann") is :accepted
  })
}

test "a request that arrives while the clerk reads the warning is added to it" with test_tabs {
  play(() => {
    here = before_the_election()
    (pat, tab) = (here.join("Pat"), begin_the_election(here))
    request = Server.requests.send(here.lunches, here.group("Pat Ann Bob"), plan_in(next_week))
    expect pat.send(request) is :accepted
    wait(5s)
    tab.click("Confirm and save")
    expect (here.seated(), here.statuses()) == ("Ann Bob Cy Di Ed", [:held, :upcoming, :upcoming])
    expect tab.is_visible(look_again)
    expect warnings_in(tab)
      == about_buses
        + ["School lunches", "The majority: Ann, Bob, and Pat.", "1 meeting would be called off."]

    tab.click("Confirm and save")
    expect (here.seated(), here.statuses())
      == ("Ann Bob Cy Di Pat", [:held, :called_off, :called_off])
    tab.click("Topics")
    expect tab.texts(css(".standing p"))[0] == "No private meetings were held"
  })
}

test "nothing is saved if anything else that the warning says has changed" with test_tabs {
  what = each("grows", "begins", "closes")
  play(() => {
    here = town()
    here.book("Cy Di Pat", hours: 1)
    tab = begin_the_election(here)
    expect warnings_in(tab) == about_buses
    now_shown: List<Text> = match what {
      "grows" => {
        here.book("Pat Rae")
        [about_buses[0], about_buses[1], "2 meetings would be called off."]
      }
      "begins" => {
        wait(1h)
        [about_buses[0], about_buses[1], "0 meetings would be called off."]
      }
      else => {
        close_topic(here.clerk, here.buses)
        []
      }
    }

    tab.click("Confirm and save")
    expect (here.seated(), warnings_in(tab)) == ("Ann Bob Cy Di Ed", now_shown)
    tab.click("Confirm and save")
    expect here.seated() == "Ann Bob Cy Di Pat"
  })
}

test "the warning says how many reports would lapse, even one that has just come" with test_tabs {
  play(() => {
    here = before_the_election()
    _ = here.report(here.clerk, "Ed Rae")
    tab = begin_the_election(here)
    expect warnings_in(tab) == about_buses + ["1 report would lapse."]
    _ = here.report(here.clerk, "Bob Rae")
    tab.click("Confirm and save")
    expect tab.is_visible(look_again)
    expect warnings_in(tab) == about_buses + ["2 reports would lapse."]
    tab.click("Confirm and save")
    expect reports_for(here.clerk) == ["Ed Rae lapsed", "Bob Rae lapsed"]
    expect here.clerk.send(Server.topics.closing_effect(here.buses)).lapsing == 0
  })
}

test "confirming doesn't undo a board that another clerk has saved meanwhile" with test_tabs {
  play(() => {
    here = before_the_election()
    tab = begin_the_election(here)
    seat(here.clerk, ["ann", "bob", "cy", "di", "rae"])
    wait(5s)
    tab.click("Confirm and save")
    expect (here.seated(), here.statuses()) == ("Ann Bob Cy Di Rae", [:held, :upcoming])
    expect tab.count(css("dialog")) == 0
  })
}

test "a confirmation whose reply is lost is saved once" with test_tabs {
  play(() => {
    here = before_the_election()
    (tab, mail) = (begin_the_election(here), watch_mail())
    tab.set_network(each(:lost_request(1), :lost_reply(1), :repeat(5s)))
    tab.click("Confirm and save")
    wait(45s)
    expect tab.is_visible("Change the board") and here.seated() == "Ann Bob Cy Di Pat"
    expect mail.all().size == 2
  })
}

// ## Afterward

fn after_the_election() -> Town {
  here = before_the_election()
  tab = begin_the_election(here)
  tab.click("Confirm and save")
  tab.close()
  here
}

// Each chain's board members, and their count.
fn chains_in(tab: BrowserTab) -> List<Text> { tab.texts(css(".chain > .row h3, .chain .count")) }

const only_in_public = "This topic may now only be discussed in public."

test "a member sees that a topic is public only and since when, but not who met" with test_tabs {
  play(() => {
    here = after_the_election()
    kill()
    start([])
    wait(24h * 14, jumps: 2)
    tab = here.join("Quinn").open_tab("/")
    expect tab.texts(css("#open h3, .public-only"))
      == ["School lunches", "Bus routes", "Public only since Mar 1, 2027"]

    tab.click("Bus routes")
    expect tab.texts(css(".public-only strong")) == ["Public only since March 1, 2027."]
    expect not tab.is_visible("Request a meeting")
    expect tab.texts(css(".people li")) == ["Ann Board", "Quinn"]
      and not tab.has_text(css("main"), "Cy")
    expect tab.texts(css(".history"))
      == ["Requested by Board Clerk. The topic became public only before it began."]
  })
}

test "it takes no request, and keeps its title and its old board, until it's closed"
    with test_tabs {
  play(() => {
    here = after_the_election()
    kill()
    start([])
    wait(24h * 14, jumps: 2)
    expect here.ask(here.clerk, "Ann Quinn") fails e and e.message == only_in_public
    expect here.clerk.send(Server.topics.add(titled("Bus routes"))) fails e
      and e.message == "There's already an open topic with that title."

    tab = here.clerk.open_tab("/topics/{here.buses}")
    expect chains_in(tab) == ["Cy and Di", "2 of 5"] and tab.count(css(".room")) == 0
    expect tab.texts(css(".node .name")) == ["Cy", "Di", "Pat"]
    mail = watch_mail()
    tab.click("Close topic")
    tab.click("Close it for good")
    expect tab.has_text(css("main"), "The clerk closed this topic on March 15, 2027.")
    expect chains_in(tab) == ["Cy and Di", "2 of 5"] and here.statuses() == [:held, :called_off]
    wait(1m)
    expect mail.all().is_empty()

    again = here.clerk.send(Server.topics.add(titled("Bus routes")))
    expect here.clerk.send(Server.requests.send(again, here.group("Ann Quinn"), plan_in(1)))
      is :accepted
  })
}

test "the clerk alone sees who made the majority, though its meetings were called off"
    with test_tabs {
  play(() => {
    here = town()
    here.book("Ann Pat")
    here.clerk.send(Server.changes.cancel(Seen.of(first_booking(here.clerk))))
    here.book("Cy Pat", hours: 1)
    here.book("Di Pat", hours: next_week)
    wait(2h)
    tab = begin_the_election(here)
    tab.click("Confirm and save")
    tab.click("Topics")
    expect tab.texts(css(".standing p"))[1] == "1 meeting in 1 chain. The fullest has 1 of 5."
    expect tab.texts(css(".majority")) == ["The majority: Cy, Di, and Pat."]

    seat(here.clerk, ["ann", "bob", "quinn"])
    close_topic(here.clerk, here.buses)
    tab.visit("/topics/{here.buses}")
    expect tab.has_text(
      css("#cause"),
      "The majority: Cy, Di, and Pat. That was 3 of the new board's 5",
    )

    quinn = here.join("Quinn")
    expect quinn.open_tab("/topics/{here.buses}").count(css("#cause")) == 0
    expect quinn.send(Server.causes.of_topic(here.buses)) fails e and e.kind is :forbidden
  })
}

test "it can't be retitled, but its summary can be edited" with test_tabs {
  play(() => {
    here = after_the_election()
    change = Edit.of(titled("Bus routes"), titled(each("Vans", "BUS ROUTES")))
    expect here.clerk.send(Server.topics.update(here.buses, change)) fails e
      and e.message == "A topic that's public only keeps its title."

    tab = here.clerk.open_tab("/topics/{here.buses}")
    tab.click("Edit")
    expect tab.attribute("Title", "readonly") is not none
    tab.type("Summary (optional)", "On the April agenda.")
    tab.click("Save")
    expect tab.texts(css("h1, .prose")) == ["Bus routes", "On the April agenda."]
  })
}

test "a form that was open says that its topic has become public only" with test_tabs {
  play(() => {
    here = before_the_election()
    tab = here.join("Rae").open_tab("/request")
    fill_in(tab, :request, "Who else will attend?", ["Bob"])
    begin_the_election(here).click("Confirm and save")
    wait(5s)
    expect tab.has_text(css("aside"), "Public only since March 1, 2027.")
    tab.click("Send the request")
    expect tab.has_text(css("form"), only_in_public)
  })
}

test "no later board lifts it, or changes the board that it's counted against" with test_tabs {
  play(() => {
    here = town()
    here.book("Ann Bob", hours: 1)
    wait(2h)
    tab = here.clerk.open_tab("/board")
    tab.click("Change the board")
    for name in ["Di", "Ed"] { tab.click("Remove: {name}") }
    tab.click("Save the board")
    expect warnings_in(tab)
      == ["Bus routes", "The majority: Ann and Bob.", "0 meetings would be called off."]
    tab.click("Confirm and save")
    tab.click("Topics")
    expect tab.texts(css(".standing p"))[1] == "1 meeting in 1 chain. The fullest has 2 of 5."
    expect tab.texts(css(".standing .room")) == ["Room for 1 more"]

    seat(here.clerk, each(["ann", "bob", "cy", "di", "ed"].list(), ["ann", "bob"].list()))
    expect here.ask(here.clerk, "Di Pat") fails e and e.message == only_in_public
    tab.visit("/topics/{here.buses}")
    expect chains_in(tab) == ["Ann and Bob", "2 of 5"]
  })
}
