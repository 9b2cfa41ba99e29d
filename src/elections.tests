// Changes of board that would turn a chain into a majority.
import test_tabs { BrowserTab }
import server/scenarios { wait }
import ./board { pick }
import ./main { play }
import ./requests { Answer }
import ./town { Town, plan_in, town }

with scenarios

// On buses, Cy, Di and Pat have met, and Ann and Quinn will next week.
fn before_the_election() -> Town {
  here = town()
  here.book("Cy Di Pat", hours: 1)
  here.book("Ann Quinn", hours: 24 * 7)
  wait(2h)
  here
}

fn put_pat_in_eds_place(here: Town) -> BrowserTab {
  tab = here.clerk.open_tab("/board")
  tab.click("Change the board")
  tab.click("Remove: Ed")
  pick(tab, "Board members", ["Pat"])
  tab.click("Save the board")
  tab
}

fn ask_about_lunch(here: Town, names: Str) -> Answer {
  here.clerk.send(Server.requests.send(here.lunches, here.group(names), plan_in(24 * 7)))
}

test "after an election, the other topics go by the new board" with test_tabs {
  play(() => {
    here = before_the_election()
    tab = put_pat_in_eds_place(here)
    if tab.is_visible("Confirm and save") { tab.click("Confirm and save") }
    expect ask_about_lunch(here, "Pat Ann Bob") is :would_be_majority
    expect ask_about_lunch(here, "Pat Ann") is :booked
  })
}
