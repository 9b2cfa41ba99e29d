// Breaches. elections.tests has the other cause.
import calls { Edit }
import test_tabs { BrowserTab, css }
import server/scenarios { kill, start, wait }
import ./main { play }
import ./helpers/book { close_topic, enter_as_shown, reports_for, seat, titled }
import ./helpers/mailbag { entered_mail, watch_mail }
import ./helpers/screens { begin_entering, effect_on, put_pat_in_eds_place }
import ./helpers/town { Town, next_week, plan_in, town, town_where_met }

with scenarios

// Pat has met Ann and Bob, Di and Quinn will meet next week, and two reports are waiting.
fn before_the_breach() -> Town {
  here = town_where_met(["Pat Ann", "Pat Bob"])
  here.book("Di Quinn", hours: next_week)
  for names in ["Cy Pat", "Ed Rae"] { _ = here.report(here.clerk, names) }
  here
}

fn after_the_breach() -> Town {
  here = before_the_breach()
  enter_as_shown(here.clerk, here.buses, here.clerk.send(Server.reports.list())[0].id)
  here
}

fn breach_on(tab: BrowserTab) -> List<Text> {
  tab.texts(css("#cause strong, #cause .on-board .name, #cause .badge"))
}

test "a report of a breach gets the same reply as any other" {
  play(() => {
    here = town_where_met(["Pat Ann", "Pat Bob"])
    replies = ["Bob", "Cy"].map(name => {
      report = Server.reports.send(here.buses, here.group("{name} Pat"), plan_in(-24))
      reply = here.join(name).post_call(report)
      (reply.status(), copy reply.body)
    })

    expect replies[0] == replies[1] and reports_for(here.clerk).size == 2
  })
}

test "the clerk confirms a breach, which makes the topic public only" with test_tabs {
  play(() => {
    here = before_the_breach()
    wait(1m)
    (tab, mail) = (begin_entering(here), watch_mail())
    expect effect_on(tab) == [
      "This is a breach by Ann, Bob, and Cy.",
      "1 other report would lapse.",
      "1 meeting would be called off:",
      "Di and Quinn Mar 8, 2027, 11:00 AM",
    ]
    tab.click("Go back")
    expect here.statuses() == [:held, :held, :upcoming]
    expect reports_for(here.clerk) == ["Cy Pat waiting", "Ed Rae waiting"]

    tab.click(css("#waiting > li:first-child button", text: "Enter"))
    tab.click("Confirm and enter")
    expect tab.texts(css(".badge")) == ["Lapsed", "Entered as a breach"]
    expect here.statuses() == [:held, :held, :called_off]
    expect here.chains() == ["Ann Bob Pat: 2"]
    wait(1m)
    called_off =
      "One of your meetings has been called off. Its topic may now only be discussed in public."
    expect ["di", "quinn", "cy", "pat"].flat_map(name => mail.first_lines_to(name))
      == [called_off, called_off, entered_mail, entered_mail]
    expect mail.all().size == 4
  })
}

test "the topic then takes no request, report or new title" {
  play(() => {
    here = after_the_breach()
    in_public = "This topic may now only be discussed in public."
    expect here.ask(here.clerk, "Di Rae") fails e and e.message == in_public
    expect here.report(here.clerk, "Di Rae") fails e and e.message == in_public
    change = Edit.of(titled("Bus routes"), titled("Vans"))
    expect here.clerk.send(Server.topics.update(here.buses, change)) fails e
      and e.message == "A topic that's public only keeps its title."
  })
}

test "the clerk alone sees the breach, even after an election and a closing" with test_tabs {
  play(() => {
    here = after_the_breach()
    seat(here.clerk, ["ann", "bob", "quinn", "di", "ed"])
    wait(24h * 14, jumps: 2)
    close_topic(here.clerk, here.buses)
    kill()
    start([])

    tab = here.clerk.open_tab("/topics/{here.buses}")
    expect breach_on(tab)
      == ["The majority: Ann, Bob, and Cy.", "Ann", "Bob", "Cy", "Entered as a breach"]
    expect tab.attribute(css("#cause svg[role=img]"), "aria-label")
      == "Mar 1: Ann and Pat. Mar 1: Bob and Pat. Feb 28, the breach: Cy and Pat."
    expect tab.texts(css(".chain > .row h3, .chain .count")) == ["Ann and Bob", "2 of 5"]

    cy = here.join("Cy")
    page = cy.open_tab("/topics/{here.buses}")
    expect page.texts(css(".public-only")) == [
      "Public only since March 1, 2027. An unbooked conversation brought a majority of the board into one chain on this topic.",
    ]
    expect page.count(css("#cause")) == 0 and not page.has_text(css("main"), "Pat")
    page.click("Reports")
    expect page.texts(css(".badge")) == ["Entered"]
    expect cy.send(Server.causes.of_topic(here.buses)) fails e and e.kind is :forbidden
  })
}

test "a report goes by the board of the day that it's entered" with test_tabs {
  play(() => {
    here = town()
    _ = here.report(here.clerk, "Cy Di Pat")
    seat(here.clerk, ["ann", "bob", "cy", "di", "pat"])
    tab = begin_entering(here)
    expect effect_on(tab)[0] == "This is a breach by Cy, Di, and Pat."
    tab.click("Confirm and enter")
    tab.click("Bus routes")
    expect breach_on(tab)[..4] == ["The majority: Cy, Di, and Pat.", "Cy", "Di", "Pat"]
    expect tab.is_visible("No private meetings count on this topic.")
    tab.click("Topics")
    expect tab.texts(css(".standing p"))
      == ["No private meetings yet", "No meetings besides the breach"]
  })
}

test "if it's entered before the election, it's the election that makes the majority"
    with test_tabs {
  play(() => {
    here = town()
    enter_as_shown(here.clerk, here.buses, here.report(here.clerk, "Cy Di Pat"))
    expect here.chains() == ["Cy Di Pat: 2"] and here.statuses() == [:held]
    tab = here.clerk.open_tab("/board")
    put_pat_in_eds_place(tab)
    tab.click("Confirm and save")

    tab.visit("/topics/{here.buses}")
    expect breach_on(tab) == ["The majority: Cy, Di, and Pat."]
    quinn = here.join("Quinn").open_tab("/topics/{here.buses}")
    expect quinn.has_text(css(".public-only"), "The board changed")
    expect not ["Cy", "Di", "Pat"].any(name => quinn.has_text(css("main"), name))
  })
}
