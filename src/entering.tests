import calls { Edit, Seen }
import tasks
import test_tabs { css }
import server/scenarios { kill, start, wait }
import ./changes
import ./main { play }
import ./oversight
import ./people
import ./helpers/accounts { id_of }
import ./helpers/book { enter_as_shown, first_booking, own_meetings, reports_for, spelled }
import ./helpers/mailbag { entered_mail, watch_mail }
import ./helpers/screens { begin_entering, effect_on, look_again }
import ./helpers/town { Town, next_week, plan_in, town, town_where_met }

with scenarios

// Who makes a breach, if anyone does, and who is in each meeting that would be called off.
fn effect_in(here: Town, id: Str) -> (Text, List<Text>) {
  shown = here.clerk.send(Server.entering.effect(here.buses, id))
  (spelled(shown.breach_by else []), shown.called_off.map(it => spelled(it.people)))
}

test "an entered call counts like any held meeting, and can't be changed" {
  play(() => {
    here = town_where_met(["Ann Pat"])
    (bob, cy) = (here.join("Bob"), here.join("Cy"))
    id = here.report(bob, "Bob Pat")
    expect here.chains() == ["Ann Pat: 1"] and effect_in(here, id) == ("", [])
    enter_as_shown(here.clerk, here.buses, id)
    expect here.chains() == ["Ann Bob Pat: 2"] and reports_for(bob) == ["Bob Pat entered"]

    call = first_booking(bob)
    later = Edit.of(call.plan, plan_in(48))
    for client in [bob, copy here.clerk] {
      expect client.send(Server.changes.cancel(Seen.of(call))) fails e
        and e.message.contains("has begun")
      expect client.send(Server.changes.move(here.buses, id, later)) fails e
        and e.message.contains("has begun")
    }

    kill()
    start([])
    expect here.ask(cy, "Cy Pat") is :would_be_majority
  })
}

test "upcoming meetings are taken in the order that they were booked, and called off for good" {
  play(() => {
    here = town_where_met(["Ann Pat"])
    (quinn, rae) = (here.join("Quinn"), here.join("Rae"))
    expect here.ask(quinn, "Quinn Bob", hours: 24 * 9) is :accepted
    expect here.ask(rae, "Rae Cy", hours: 24 * 3) is :accepted
    here.book("Di Ed", hours: 24 * 4)
    id = here.report(here.clerk, "Pat Quinn Rae")
    expect effect_in(here, id) == ("", ["Cy Rae"])

    wait(1m)
    (mail, displaced) = (watch_mail(), first_booking(rae))
    enter_as_shown(here.clerk, here.buses, id)
    wait(1m)
    called_off = "One of your meetings has been called off. Please don't hold it."
    expect mail.first_lines_to("cy") == [called_off]
    expect mail.first_lines_to("rae") == [called_off, entered_mail]
    expect mail.all().size == 5  // with Pat's and Quinn's
    expect here.chains() == ["Ann Bob Pat Quinn Rae: 2", "Di Ed: 2"]

    quinn.send(Server.changes.cancel(Seen.of(own_meetings(quinn)[1].booking)))
    expect rae.send(Server.changes.cancel(Seen.of(displaced))) fails e
      and e.message == "This meeting was called off."
    wait(24h * 5)
    expect own_meetings(rae).map(it => it.status) == [:held, :called_off]
    expect here.chains() == ["Ann Pat Quinn Rae: 1", "Di Ed: 2"]
    expect here.ask(rae, "Rae Cy") is :accepted
  })
}

test "a meeting that's called off doesn't count against a later one, and nobody is mailed twice" {
  play(() => {
    here = town_where_met(["Ann Pat"])
    for names in ["Quinn Cy Rae", "Rae Cy", "Quinn Cy"] { here.book(names) }
    id = here.report(here.clerk, "Bob Pat Quinn")
    expect effect_in(here, id) == ("", ["Cy Quinn Rae", "Cy Quinn"])
    wait(1m)
    mail = watch_mail()
    enter_as_shown(here.clerk, here.buses, id)
    wait(1m)
    expect mail.to("cy").size == 1
    expect here.chains() == ["Ann Bob Pat Quinn: 2", "Cy Rae: 1"]
  })
}

test "a member can't enter a report or see what that would do, and nor is a dismissed one entered" {
  play(() => {
    here = town()
    bob = here.join("Bob")
    id = here.report(bob, "Bob Pat")
    digest = here.clerk.send(Server.entering.effect(here.buses, id)).digest
    refusal = "Only the clerk can enter or dismiss a report."
    expect bob.send(Server.entering.effect(here.buses, id)) fails e and e.message == refusal
    expect bob.send(Server.entering.enter(here.buses, id, digest)) fails e and e.message == refusal

    here.clerk.send(Server.reports.dismiss(here.buses, id, "Not so"))
    expect here.clerk.send(Server.entering.enter(here.buses, id, digest)) fails e
      and e.message == "This report has already been entered or dismissed."
    expect here.chains().is_empty()
  })
}

test "a report is entered though its sender has since been disabled" {
  play(() => {
    here = town()
    id = here.report(here.join("Bob"), "Bob Pat")
    here.clerk.send(Server.people.set_disabled(id_of(here.clerk, "bob"), true))
    enter_as_shown(here.clerk, here.buses, id)
    expect here.chains() == ["Bob Pat: 1"]
  })
}

test "of two entries that two clerks confirm at once, just one is saved" {
  is_same_report = each(false, true)
  play(() => {
    here = town_where_met(["Ann Pat"])
    clerks = [copy here.clerk, here.join("Rae")]
    here.clerk.send(Server.people.set_clerk(id_of(here.clerk, "rae"), true))
    ids = ["Bob Pat", "Cy Pat"].map(names => here.report(here.clerk, names))
    expect ids.all(id => effect_in(here, id) == ("", []))
    digests = ids.map(id => here.clerk.send(Server.entering.effect(here.buses, id)).digest)
    statuses = simulate(only: [], () => tasks.map_index(2, i => {
      which = if is_same_report { 0 } else { i }
      clerks[i].post_call(Server.entering.enter(here.buses, ids[which], digests[which])).status()
    }))

    expect statuses.sorted() == [200, 400] and here.clerk.send(Server.oversight.book()).size == 2
    [left] = here.clerk.send(Server.reports.list()).filter(it => it.status is :waiting) else {
      panic("one still waits")
    }

    expect effect_in(here, left.id) == ("Ann Bob Cy", [])
  })
}

// ## On the page

const harmless = "It would become a held meeting."

test "the clerk enters a call, and its card and the diagram mark it as late" with test_tabs {
  play(() => {
    here = town_where_met(["Ann Pat"])
    bob = here.join("Bob")
    _ = here.report(bob, "Bob Pat")
    tab = begin_entering(here)
    expect effect_on(tab) == [harmless, "No meeting would be called off."]
    tab.click("Go back")
    expect reports_for(bob) == ["Bob Pat waiting"]

    tab.click("Enter")
    tab.set_network(each(:ok, :lost_reply(1), :repeat(5s)))
    tab.click("Confirm and enter")
    wait(45s)
    expect tab.texts(css("#earlier .history"))
      == ["Reported by Bob on Mar 1, 2027. Entered by Board Clerk on Mar 1, 2027."]
    tab.click("Bus routes")
    expect tab.texts(css(".chain .count, .chain summary")) == ["2 of 5", "2 meetings"]
    expect tab.texts(css(".chain .ticket.late text")) == ["Feb 28", "entered late"]
    expect tab.attribute(css(".chain svg[role=img]"), "aria-label")
      == "Feb 28, entered late: Bob and Pat. Mar 1: Ann and Pat."

    card = bob.open_tab("/meetings")
    expect card.texts(css(".badge, .history"))
      == ["Held, entered late", "Reported by Bob. Entered by Board Clerk on Mar 1, 2027, 11:00 AM."]
    expect card.count(css(".actions")) == 0
  })
}

test "nothing is saved if what an entry would do has changed, and it's shown again" with test_tabs {
  play(() => {
    here = town_where_met(["Ann Pat"])
    (bob, cy) = (here.join("Bob"), here.join("Cy"))
    _ = here.report(bob, "Bob Pat")
    tab = begin_entering(here)
    expect here.ask(cy, "Cy Pat", hours: next_week) is :accepted
    wait(5s)
    expect not tab.is_visible(look_again)
    tab.click("Confirm and enter")
    expect tab.is_visible(look_again) and reports_for(bob) == ["Bob Pat waiting"]
    expect effect_on(tab)
      == [harmless, "1 meeting would be called off:", "Cy and Pat Mar 8, 2027, 11:00 AM"]

    tab.click("Confirm and enter")
    expect cy.open_tab("/meetings").texts(css(".badge, .history")) == [
      "Called off",
      "Requested by Cy. It would have made a majority, given a conversation that was entered late.",
    ]
  })
}

test "if that meeting begins while the clerk looks, it's shown again as a breach" with test_tabs {
  play(() => {
    here = town_where_met(["Ann Pat"])
    _ = here.report(here.clerk, "Bob Pat")
    here.book("Cy Pat", hours: 1)
    tab = begin_entering(here)
    expect effect_on(tab)[..2] == [harmless, "1 meeting would be called off:"]
    wait(1h)
    tab.click("Confirm and enter")
    expect tab.is_visible(look_again) and reports_for(here.clerk) == ["Bob Pat waiting"]
    expect effect_on(tab)
      == ["This is a breach by Ann, Bob, and Cy.", "No meeting would be called off."]
  })
}
