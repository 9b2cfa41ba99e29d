// Changes of board that would turn a chain into a majority.
import calls { Seen }
import test_tabs { BrowserTab, css }
import server/scenarios { checkpoint, last_as_reply, wait }
import ./board { pick, seat }
import ./changes { first_booking }
import ./main { play }
import ./meetings { Status }
import ./oversight
import ./requests { Answer }
import ./topics { close_topic }
import ./town { Town, plan_in, town }

with scenarios

// On buses, Cy, Di and Pat have met, and Ann and Quinn will next week.
fn before_the_election() -> Town {
  here = town()
  here.book("Cy Di Pat", hours: 1)
  here.book("Ann Quinn", hours: 24 * 7)
  wait(2h)
  here
}

fn put_pat_in_eds_place(here: Town) -> BrowserTab {
  tab = here.clerk.open_tab("/board")
  tab.click("Change the board")
  tab.click("Remove: Ed")
  pick(tab, "Board members", ["Pat"])
  tab.click("Save the board")
  tab
}

fn ask_about_lunch(here: Town, names: Str) -> Answer {
  here.clerk.send(Server.requests.send(here.lunches, here.group(names), plan_in(24 * 7)))
}

fn warnings_in(tab: BrowserTab) -> List<Text> {
  tab.texts(css("#warnings strong, #warnings small"))
}

const about_buses: List<Text> = [
  "Bus routes",
  "The majority: Cy, Di, and Pat.",
  "1 meeting would be called off.",
]

fn seated(here: Town) -> Text {
  here.clerk.send(Server.board.roster()).members.map(it => copy it.name).join(" ")
}

fn statuses(here: Town) -> List<Status> {
  here.clerk.send(Server.oversight.book()).map(it => it.status)
}

test "the clerk confirms an election, and the other topics go by the new board" with test_tabs {
  play(() => {
    here = before_the_election()
    since = checkpoint()
    tab = put_pat_in_eds_place(here)
    expect warnings_in(tab) == about_buses and not tab.is_visible(look_again)
    tab.click("Go back")
    expect (seated(here), statuses(here)) == ("Ann Bob Cy Di Ed", [:held, :upcoming])

    tab.click("Save the board")
    tab.click("Confirm and save")
    expect tab.texts(css("main h3")) == ["Ann", "Bob", "Cy", "Di", "Pat"]
    expect statuses(here) == [:held, :called_off]
    wait(1m)
    expect since.outgoing_calls("MAIL").size == 2
    for name in ["ann", "quinn"] {
      expect last_as_reply(since.outgoing_calls("MAIL {name}@example.com")).body.lines()[0]
        == "One of your meetings has been called off. Its topic may now only be discussed in public."
    }

    expect ask_about_lunch(here, "Pat Ann Bob") is :would_be_majority
    expect ask_about_lunch(here, "Pat Ann") is :booked
  })
}

test "the clerk can go back, cancel the meeting that's in the way, and save with no warning"
    with test_tabs {
  play(() => {
    here = town()
    _ = ask_about_lunch(here, "Cy Di Pat")
    tab = put_pat_in_eds_place(here)
    expect warnings_in(tab) == ["School lunches"] + about_buses[1..]
    tab.click("Go back")
    here.clerk.send(Server.changes.cancel(Seen.of(first_booking(here.clerk))))
    tab.click("Save the board")
    expect seated(here) == "Ann Bob Cy Di Pat"
    expect ask_about_lunch(here, "Pat Ann") is :booked
  })
}

const look_again = "Something has changed, so nothing was saved. Look again."

test "a request that arrives while the clerk reads the warning is added to it" with test_tabs {
  play(() => {
    here = before_the_election()
    (pat, tab) = (here.join("Pat"), put_pat_in_eds_place(here))
    request = Server.requests.send(here.lunches, here.group("Pat Ann Bob"), plan_in(24 * 7))
    expect pat.send(request) is :booked
    wait(5s)
    tab.click("Confirm and save")
    expect (seated(here), statuses(here)) == ("Ann Bob Cy Di Ed", [:held, :upcoming, :upcoming])
    expect tab.is_visible(look_again)
    expect warnings_in(tab)
      == about_buses
        + ["School lunches", "The majority: Ann, Bob, and Pat.", "1 meeting would be called off."]

    tab.click("Confirm and save")
    expect (seated(here), statuses(here))
      == ("Ann Bob Cy Di Pat", [:held, :called_off, :called_off])
  })
}

test "nothing is saved if anything else that the warning says has changed" with test_tabs {
  what = each("grows", "begins", "closes")
  play(() => {
    here = town()
    here.book("Cy Di Pat", hours: 1)
    tab = put_pat_in_eds_place(here)
    expect warnings_in(tab) == about_buses
    now_shown: List<Text> = match what {
      "grows" => {
        here.book("Pat Rae")
        [about_buses[0], about_buses[1], "2 meetings would be called off."]
      }
      "begins" => {
        wait(1h)
        [about_buses[0], about_buses[1], "0 meetings would be called off."]
      }
      else => {
        close_topic(here.clerk, here.buses)
        []
      }
    }

    tab.click("Confirm and save")
    expect (seated(here), warnings_in(tab)) == ("Ann Bob Cy Di Ed", now_shown)
    tab.click("Confirm and save")
    expect seated(here) == "Ann Bob Cy Di Pat"
  })
}

test "confirming doesn't undo a board that another clerk has saved meanwhile" with test_tabs {
  play(() => {
    here = before_the_election()
    tab = put_pat_in_eds_place(here)
    seat(here.clerk, ["ann", "bob", "cy", "di", "rae"])
    wait(5s)
    tab.click("Confirm and save")
    expect (seated(here), statuses(here)) == ("Ann Bob Cy Di Rae", [:held, :upcoming])
    expect tab.count(css("dialog")) == 0
  })
}

test "a confirmation whose reply is lost is saved once" with test_tabs {
  play(() => {
    here = before_the_election()
    (tab, since) = (put_pat_in_eds_place(here), checkpoint())
    tab.set_network(each(:lost_request(1), :lost_reply(1), :repeat(5s)))
    tab.click("Confirm and save")
    wait(45s)
    expect tab.is_visible("Change the board") and seated(here) == "Ann Bob Cy Di Pat"
    expect since.outgoing_calls("MAIL").size == 2
  })
}
