import calls { Edit, Seen }
import test_tabs { css }
import server/scenarios { wait }
import ./changes
import ./main { play }
import ./meetings
import ./people
import ./topics
import ./helpers/accounts { id_of }
import ./helpers/book { close_topic, first_booking, reports_for }
import ./helpers/mailbag { watch_mail }
import ./helpers/screens { fill_in }
import ./helpers/town { next_week, plan_in, town }

with scenarios

test "only the clerk and the people in a report see it, and are mailed a bare link" {
  play(() => {
    here = town()
    (ann, bob, pat) = (here.join("Ann"), here.join("Bob"), here.join("Pat"))
    wait(1m)
    mail = watch_mail()
    _ = here.report(bob, "Bob Pat")
    for viewer in [bob, pat, copy here.clerk] { expect reports_for(viewer) == ["Bob Pat waiting"] }
    expect reports_for(ann).is_empty() and ann.send(Server.reports.waiting()) == 0

    wait(1m)
    expect mail.all().size == 2
    for name in ["pat", "clerk"] {
      expect mail.to(name)[0].lines == [
        "A conversation has been reported. It's waiting for the clerk.",
        "",
        "https://app.example/reports",
      ]
    }
  })
}

test "a report is turned down for its time, its people or its topic" {
  play(() => {
    here = town()
    bob = here.join("Bob")
    soon = Plan { ..plan_in(0), starts: Clock.now() + 1m }
    expect bob.send(Server.reports.send(here.buses, here.group("Bob Pat"), soon)) fails e
      and e.message == "That time hasn't come yet, so request a meeting instead."
    expect here.report(bob, "Bob Pat", hours_ago: 24 * 367) fails e
      and e.message == "Choose a time in the past year."
    expect here.report(bob, "Ann Pat") fails e
      and e.message == "You can only report a conversation that you were in."

    here.clerk.send(Server.people.set_disabled(id_of(here.clerk, "rae"), true))
    expect here.report(bob, "Bob Rae") fails e
      and e.message == "Rae doesn't have an active account."
    expect reports_for(here.clerk).is_empty()

    _ = here.report(bob, "Bob Pat", hours_ago: 24 * 366 - 1)
    close_topic(here.clerk, here.buses)
    expect here.report(bob, "Bob Pat") fails e and e.message == "The clerk has closed this topic."
    expect reports_for(bob) == ["Bob Pat lapsed"]
  })
}

test "its time can be this very moment, or exactly 366 days ago" {
  now = Clock.now()
  expect check_in_the_past_year(each(now, now - 24h * 366), now) succeeds
  expect check_in_the_past_year(each(now + 1ms, now - 24h * 366 - 1ms), now) fails _
}

test "requests, moves and reports share the day's limit" {
  set_time_limit(2m)
  play(() => {
    here = town()
    bob = here.join("Bob")
    for _ in 0..49 {
      expect here.ask(bob, "Bob Pat") is :accepted
      bob.send(Server.reports.send(here.buses, here.group("Bob Pat"), plan_in(-1)))
    }

    booking = first_booking(bob)
    _ = bob.send(Server.changes.move(here.buses, booking.id, Edit.of(booking.plan, plan_in(50))))
    _ = here.report(bob, "Bob Pat")
    expect here.report(bob, "Bob Pat") fails e and e.message.contains("Wait a day")
    expect here.ask(bob, "Bob Pat") fails e and e.message.contains("Wait a day")
    wait(24h)
    _ = here.report(bob, "Bob Pat")
  })
}

test "someone who is in a report can't have their invitation deleted" {
  play(() => {
    here = town()
    _ = here.report(here.clerk, "Ann Pat")
    expect here.clerk.send(Server.people.withdraw(id_of(here.clerk, "pat"))) fails e
      and e.message.contains("disable them instead")
  })
}

test "a former clerk can't see what they reported for others" {
  play(() => {
    here = town()
    ann = here.join("Ann")
    here.clerk.send(Server.people.set_clerk(id_of(here.clerk, "ann"), true))
    for names in ["Bob Pat", "Ann Rae"] { _ = here.report(ann, names) }
    here.clerk.send(Server.people.set_clerk(id_of(here.clerk, "ann"), false))
    expect reports_for(ann) == ["Ann Rae waiting"]
  })
}

// ## On the page

test "a member reports a call, and the clerk's first screen counts it" with test_tabs {
  play(() => {
    here = town()
    tab = here.join("Bob").open_tab("/reports")
    expect tab.is_visible("No reports are waiting.")
    tab.click("Report a conversation")
    fill_in(tab, :report, "Who else was there?", ["Pat"])
    tab.set_network(each(:ok, :lost_reply(1), :repeat(5s)))
    tab.click("Send the report")
    wait(45s)
    expect tab.address() == "/reports"

    pat = here.join("Pat").open_tab("/reports")
    expect pat.texts(css("#waiting h3, #waiting .badge, .facts span, .people li"))
      == ["Bus routes", "Waiting", "Sun, Feb 28, 2027, 4:30 PM", "By phone", "Bob Board", "Pat"]
    expect pat.texts(css(".history"))
      == ["Reported by Bob on Mar 1, 2027. It doesn't count unless the clerk enters it."]

    desk = here.clerk.open_tab("/")
    expect desk.texts(css(".alert")) == ["1 report is waiting for you to enter or dismiss."]
    close_topic(here.clerk, here.buses)
    wait(5s)
    expect desk.count(css(".alert")) == 0 and pat.texts(css("#earlier .badge")) == ["Lapsed"]
  })
}

test "the form says nothing of a majority, and explains a time that hasn't come" with test_tabs {
  play(() => {
    here = town()
    tab = here.join("Cy").open_tab("/topics/{here.buses}")
    tab.click("Report a conversation")
    fill_in(tab, :report, "Who else was there?", ["Ann", "Bob"])
    tab.type("When", "2027-03-02T16:30")
    tab.click("Send the report")
    expect tab.has_text(css("form"), "That time hasn't come yet")
    expect not tab.screen().contains("majority")
  })
}

test "a waiting report counts for nothing, and its people see why it was dismissed" with test_tabs {
  play(() => {
    here = town()
    (ann, bob, rae) = (here.join("Ann"), here.join("Bob"), here.join("Rae"))
    id = here.report(rae, "Rae Ann Bob")
    expect here.ask(ann, "Ann Cy", hours: next_week) is :accepted
    expect rae.open_tab("/reports").count(css(".actions")) == 0
    expect rae.send(Server.reports.dismiss(here.buses, id, "Oops")) fails e
      and e.message == "Only the clerk can enter or dismiss a report."

    wait(1m)
    (tab, mail) = (here.clerk.open_tab("/reports"), watch_mail())
    tab.click("Dismiss")
    tab.type("Reason", " ")
    tab.click("Dismiss it for good")
    expect tab.has_text(css("dialog"), "Give a reason")
    tab.type("Reason", "Ann and Bob were away")
    tab.click("Dismiss it for good")
    for viewer in [rae, copy ann, bob] {
      expect viewer.open_tab("/reports").texts(css(".badge, .history")) == [
        "Dismissed",
        "Reported by Rae on Mar 1, 2027. Dismissed by Board Clerk on Mar 1, 2027: “Ann and Bob were away”",
      ]
    }

    wait(1m)
    expect mail.all().size == 3
    expect mail.first_lines_to("rae")
      == ["A report has been dismissed. The clerk has given a reason."]
    expect here.clerk.send(Server.reports.dismiss(here.buses, id, "Again")) fails e
      and e.message == "This report has already been entered or dismissed."
    expect ann.send(Server.meetings.mine()).map(it => it.status) == [:upcoming]
  })
}

test "the clerk is told how many reports would lapse before closing a topic" with test_tabs {
  play(() => {
    here = town()
    dismissed = here.report(here.clerk, "Ann Pat")
    here.clerk.send(Server.reports.dismiss(here.buses, dismissed, "Not so"))
    here.clerk.send(Server.reports.send(here.lunches, here.group("Di Ed"), plan_in(-1)))
    earlier = here.clerk.send(Server.topics.closing_effect(here.buses))
    id = here.report(here.clerk, "Bob Pat")
    expect here.clerk.send(Server.topics.close(Seen.of(earlier), "")) fails e
      and e.code == "changed_elsewhere"

    tab = here.clerk.open_tab("/topics/{here.buses}")
    tab.click("Close topic")
    expect tab.is_visible("1 waiting report will lapse.")
    tab.click("Close it for good")
    expect reports_for(here.clerk) == ["Ann Pat dismissed", "Di Ed waiting", "Bob Pat lapsed"]
    expect here.clerk.send(Server.reports.dismiss(here.buses, id, "Too late")) fails e
      and e.message == "This report has lapsed, since its topic takes no more meetings."
  })
}

test "someone who is made a clerk while they fill in the form is still in their report"
    with test_tabs {
  play(() => {
    here = town()
    tab = here.join("Pat").open_tab("/report")
    fill_in(tab, :report, "Who else was there?", ["Ann"])
    here.clerk.send(Server.people.set_clerk(id_of(here.clerk, "pat"), true))
    wait(5s)
    expect tab.is_visible("People")
    tab.click("Send the report")
    expect reports_for(here.clerk) == ["Ann Pat waiting"]
  })
}

test "a form whose topic is closed saves nothing, and keeps the rest for another topic"
    with test_tabs {
  play(() => {
    here = town()
    tab = here.join("Pat").open_tab("/report")
    fill_in(tab, :report, "Who else was there?", ["Ann"])
    close_topic(here.clerk, here.buses)
    wait(5s)
    tab.click("Send the report")
    expect reports_for(here.clerk).is_empty()

    tab.type("Topic", "School lunches")
    tab.click("Send the report")
    expect reports_for(here.clerk) == ["Ann Pat waiting"]
    saved = here.clerk.send(Server.reports.list())[0]
    expect saved.topic == "School lunches" and saved.plan.place == "By phone"
  })
}
