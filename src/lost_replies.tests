// When every reply to a change is lost, the page can't tell whether it was saved.
import test_server
import test_tabs { BrowserTab, css }
import server/scenarios { checkpoint, wait }
import ./entering { mail_for }
import ./main { play }
import ./meetings { own_meetings }
import ./town { town }

with scenarios

// The page can still read meanwhile.
fn lose_the_replies(tab: BrowserTab, steps: fn()) {
  tab.set_network(:lost_reply(test_server.every_time))
  steps()
  wait(1m)
  tab.set_network(:ok)
}

fn cancel_in(tab: BrowserTab) {
  tab.click("Cancel meeting")
  tab.click("Yes, cancel it")
}

test "a meeting is canceled again at the first try, after its first cancellation's replies were lost"
    with test_tabs {
  play(() => {
    here = town()
    pat = here.join("Pat")
    expect here.ask(pat, "Pat Ann", hours: 24 * 7) is :booked
    wait(1m)
    (tab, since) = (pat.open_tab("/meetings"), checkpoint())
    lose_the_replies(tab, () => cancel_in(tab))
    expect tab.texts(css(".meeting .badge")) == ["Canceled"] and mail_for("ann", since).size == 1

    tab.click("Put it back")
    cancel_in(tab)
    expect own_meetings(pat)[0].status is :canceled
    expect tab.texts(css(".meeting .badge")) == ["Canceled"]
    wait(1m)
    expect since.outgoing_calls("MAIL ann@example.com").map(it => it.header("subject")) == [
      "One of your meetings has been canceled",
      "One of your meetings has been put back",
      "One of your meetings has been canceled",
    ]
  })
}
