// Changing one's email address.
import test_tabs { BrowserTab }
import server/scenarios { checkpoint, wait }
import ./account { mailed_code, signed_in }
import ./board { seat }
import ./main { play }
import ./people { id_of, invited }
import ./requests
import ./town { plan_in, town }

with scenarios

fn ask_for_code(tab: BrowserTab, email: Str, password: Str = "a-password") {
  tab.type("New email", email)
  tab.type("Your password", password)
  tab.click("Send a code")
}

fn enter_code(tab: BrowserTab, code: Str) {
  tab.type("Code", code)
  tab.click("Change email")
}

test "a board member who needs a new address keeps her chains" with test_tabs {
  play(() => {
    here = town()
    here.book("Ann Bob", hours: 1)
    wait(2h)
    (tab, since) = (here.join("Ann").open_tab("/account"), checkpoint())
    if tab.is_visible("New email") {
      ask_for_code(tab, "ann.lee@example.com")
      enter_code(tab, mailed_code("ann.lee", since))
    } else {
      _ = invited("ann.lee")
      seat(here.clerk, ["ann.lee", "bob", "cy", "di", "ed"])
    }

    with_cy = [id_of(here.clerk, "ann.lee"), id_of(here.clerk, "cy")].list()
    request = Server.requests.send(here.buses, with_cy, plan_in(24 * 7))
    expect signed_in("ann.lee").send(request) is :would_be_majority
  })
}
