// A form that picks people has to save just those whom it shows, whatever is typed in it, and
// whatever the clerk does to anyone's account while it's open.
import calls { Edit }
import test_tabs { BrowserTab, css }
import server/scenarios { wait }
import ./board { pick }
import ./main { play }
import ./meetings { fill_request, own_meetings }
import ./people
import ./reports { fill_report, reports_for }
import ./town { Town, town }
import ./oversight

with scenarios

type Upset = disable_rae | withdraw_rae | rename_rae | appoint_pat | demote_pat

fn upset(here: Town, what: Upset) {
  (pat, rae) = (here.group("Pat Rae")[0], here.group("Pat Rae")[1])
  match what {
    :disable_rae => here.clerk.send(Server.people.set_disabled(rae, true))
    :withdraw_rae => here.clerk.send(Server.people.withdraw(rae))
    :rename_rae => _ = here.clerk.send(Server.people.rename(rae, Edit.of("Rae", "Rae Lee")))
    :appoint_pat => here.clerk.send(Server.people.set_clerk(pat, true))
    :demote_pat => here.clerk.send(Server.people.set_clerk(pat, false))
  }

  wait(5s)
}

test "a request books just the people who were picked, or nobody" with test_tabs {
  (is_clerk, what) = (each(false, true), Upset.all[each(0..Upset.all.size)])
  play(() => {
    here = town()
    pat = here.join("Pat")
    if is_clerk { upset(here, :appoint_pat) }
    tab = pat.open_tab("/request")
    field = if is_clerk { "Who will attend?" } else { "Who else will attend?" }
    fill_request(tab, field, ["Ann", "Bob", "Rae"])
    upset(here, what)
    expect tab.count(css(".chip-remove")) == 3

    tab.click("Send the request")
    wanted = here.group(if is_clerk { "Ann Bob Rae" } else { "Ann Bob Rae Pat" })
    is_refused = what is :disable_rae | :withdraw_rae or (is_clerk and what is :demote_pat)
    booked = here.clerk.send(Server.oversight.book()).map(it => copy it.booking.attendees)
    expect booked == if is_refused { [] } else { [wanted] }
  })
}

test "the board's form shows everyone that it would save" with test_tabs {
  what = Upset.all[each(0..Upset.all.size)]
  play(() => {
    here = town()
    tab = here.clerk.open_tab("/board")
    tab.click("Change the board")
    pick(tab, "Board members", ["Rae"])
    upset(here, what)
    expect tab.is_visible("A majority would be 4 of 6.")
    expect tab.count(css(".chip-remove")) == 6
  })
}

// ## Names that are typed, but not picked

const guests = "Who else will attend?"

fn says_not_picked(tab: BrowserTab, typed: Str) -> Bool {
  tab.has_text(css("main form"), "“{typed}” hasn't been picked.")
}

fn board_of(here: Town) -> List<Text> {
  here.clerk.send(Server.board.roster()).members.map(it => copy it.name)
}

test "a request waits until a typed name is picked or cleared" with test_tabs {
  is_picked = each(true, false)
  play(() => {
    here = town()
    here.book("Bob Cy", hours: 24 * 7)
    pat = here.join("Pat")
    tab = pat.open_tab("/request")
    pick(tab, guests, ["Ann"])
    tab.type(guests, "Bob")
    tab.press("tab")
    fill_request(tab, guests, [])
    tab.click("Send the request")
    expect own_meetings(pat).is_empty()
    expect here.clerk.send(Server.oversight.refusals(here.buses)).is_empty()
    expect says_not_picked(tab, "Bob") and tab.is_visible("Remove: Ann")
    expect ["Topic", guests, "When", "Where"].map(field => tab.value(field))
      == [here.buses, "Bob", "2027-03-02T16:30", "Library"]

    if is_picked { pick(tab, guests, ["Bob"]) } else { tab.type(guests, "") }
    tab.click("Send the request")
    booked = own_meetings(pat).map(it => copy it.booking.attendees)
    expect booked == if is_picked { [] } else { [here.group("Ann Pat")] }
    expect tab.is_visible("This meeting can't be held in private.") == is_picked
  })
}

test "Enter books nothing while the field names someone who has no account" with test_tabs {
  play(() => {
    pat = town().join("Pat")
    tab = pat.open_tab("/request")
    fill_request(tab, guests, ["Ann"])
    tab.type(guests, "Robert")
    tab.press("enter")
    expect own_meetings(pat).is_empty() and says_not_picked(tab, "Robert")
  })
}

test "a report isn't saved without someone whose name is typed" with test_tabs {
  play(() => {
    here = town()
    tab = here.join("Pat").open_tab("/report")
    fill_report(tab, "Who else was there?", ["Ann", "Bob"])
    tab.type("Who else was there?", "Cy")
    tab.press("tab")
    tab.click("Send the report")
    expect reports_for(here.clerk).is_empty() and says_not_picked(tab, "Cy")
  })
}

test "nor is the board" with test_tabs {
  play(() => {
    here = town()
    tab = here.clerk.open_tab("/board")
    tab.click("Change the board")
    tab.click("Remove: Ed")
    tab.type("Board members", "Rae")
    tab.press("tab")
    tab.click("Save the board")
    expect board_of(here) == ["Ann", "Bob", "Cy", "Di", "Ed"] and says_not_picked(tab, "Rae")

    pick(tab, "Board members", ["Rae"])
    tab.click("Save the board")
    expect board_of(here) == ["Ann", "Bob", "Cy", "Di", "Rae"]
  })
}
