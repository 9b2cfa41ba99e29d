// The example in README.md, step by step. Change the two together.
import test_tabs { BrowserTab, css, open_tab }
import server/scenarios { wait }
import ./main { play }
import ./helpers/screens { fill_in, pick, sign_in_by_form }

fn request_with_pat(tab: BrowserTab, name: Str) {
  tab.click("Topics")
  tab.click("Bus routes")
  tab.click("Request a meeting")
  fill_in(tab, :request, "Who will attend?", [name, "Pat"])
  tab.click("Send the request")
}

test "a new clerk gets to a booked meeting, a refused one and a diagram" with scenarios, test_tabs {
  play(() => {
    tab = open_tab("/")
    sign_in_by_form(tab, "clerk", "a-password")

    tab.click("People")
    for name in ["Ann", "Bob", "Cy", "Pat"] {
      tab.click("Invite someone")
      tab.type("Their name", name)
      tab.type("Their email", "{name.lower_ascii()}@example.org")
      tab.click("Invite")
    }

    tab.click("Board")
    tab.click("Change the board")
    pick(tab, "Board members", ["Ann", "Bob", "Cy"])
    expect tab.is_visible("A majority would be 2 of 3.")
    tab.click("Save the board")

    tab.click("Topics")
    tab.click("Add a topic")
    tab.type("Title", "Bus routes")
    tab.click("Add topic")

    request_with_pat(tab, "Ann")
    expect tab.is_visible("The meeting is booked.")
    request_with_pat(tab, "Bob")
    expect tab.is_visible("This meeting can't be held in private.")

    tab.click("Topics")
    tab.click("Bus routes")
    expect tab.texts(css(".chain .count, .chain .room")) == ["1 of 3", "At the limit"]
    expect tab.attribute(css(".chain svg[role=img]"), "aria-label") == "Mar 2: Ann and Pat."
    wait(30s)  // for the toasts to go, which a test outruns
    tab.click("Show the chain")
    expect tab.texts(css(".preview p"))
      == ["Its chain would hold 2 of 3 board members, which is a majority: Ann and Bob."]
  })
}
