// A form that picks people has to keep just those who were picked, whatever the clerk does to
// anyone's account while it's open.
import calls { Edit }
import test_tabs { css }
import server/scenarios { wait }
import ./board { pick }
import ./main { play }
import ./meetings { fill_request }
import ./people
import ./town { Town, town }
import ./oversight

with scenarios

type Upset = disable_rae | withdraw_rae | rename_rae | appoint_pat | demote_pat

fn upset(here: Town, what: Upset) {
  (pat, rae) = (here.group("Pat Rae")[0], here.group("Pat Rae")[1])
  match what {
    :disable_rae => here.clerk.send(Server.people.set_disabled(rae, true))
    :withdraw_rae => here.clerk.send(Server.people.withdraw(rae))
    :rename_rae => _ = here.clerk.send(Server.people.rename(rae, Edit.of("Rae", "Rae Lee")))
    :appoint_pat => here.clerk.send(Server.people.set_clerk(pat, true))
    :demote_pat => here.clerk.send(Server.people.set_clerk(pat, false))
  }

  wait(5s)
}

test "a request books just the people who were picked, or nobody" with test_tabs {
  (is_clerk, what) = (each(false, true), Upset.all[each(0..Upset.all.size)])
  play(() => {
    here = town()
    pat = here.join("Pat")
    if is_clerk { upset(here, :appoint_pat) }
    tab = pat.open_tab("/request")
    field = if is_clerk { "Who will attend?" } else { "Who else will attend?" }
    fill_request(tab, field, ["Ann", "Bob", "Rae"])
    upset(here, what)
    expect tab.count(css(".chip-remove")) == 3

    tab.click("Send the request")
    wanted = here.group(if is_clerk { "Ann Bob Rae" } else { "Ann Bob Rae Pat" })
    is_refused = what is :disable_rae | :withdraw_rae or (is_clerk and what is :demote_pat)
    booked = here.clerk.send(Server.oversight.book()).map(it => copy it.booking.attendees)
    expect booked == if is_refused { [] } else { [wanted] }
  })
}

test "the board's form shows everyone that it would save" with test_tabs {
  what = Upset.all[each(0..Upset.all.size)]
  play(() => {
    here = town()
    tab = here.clerk.open_tab("/board")
    tab.click("Change the board")
    pick(tab, "Board members", ["Rae"])
    upset(here, what)
    expect tab.is_visible("A majority would be 4 of 6.")
    expect tab.count(css(".chip-remove")) == 6
  })
}
