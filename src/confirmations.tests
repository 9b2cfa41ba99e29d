// What the clerk can see of a confirmation without scrolling. These run in Chromium.
import calls { Edit }
import test_tabs { BrowserTab, css }
import server/scenarios { wait }
import ./main { play }
import ./people
import ./requests
import ./state { Plan }
import ./topics
import ./helpers/book { reports_for, titled }
import ./helpers/screens { look_again, put_pat_in_eds_place }
import ./helpers/town { Town, next_week, plan_in, town, town_where_met }

with scenarios

table Device | width: Int | height: Int {
  laptop     | 1366       | 768
  phone      | 375        | 667
}

fn open_on(here: Town, device: Device, address: Str) -> BrowserTab {
  tab = here.clerk.open_tab(address)
  tab.resize(device.width, device.height)
  tab
}

// A dialog is never taller than the window, and scrolls what doesn't fit.
fn is_in_sight(tab: BrowserTab, target: Str) -> Bool {
  (frame, box) = (tab.bounding_box(css("dialog")), tab.bounding_box(target))
  frame.y <= box.y and box.y + box.height <= frame.y + frame.height
}

// The heading is in sight, and so is the whole of each paragraph that has these words.
fn shows(tab: BrowserTab, sayings: [Str]) -> Bool {
  is_in_sight(tab, css("dialog h2"))
    and sayings.all(words => is_in_sight(tab, css("dialog p", showing: words)))
}

fn scroll_to_the_foot(tab: BrowserTab) { tab.scroll_by(css("dialog"), 0.0, 100_000.0) }

fn book_cy_and_pat(here: Town, count: Int) {
  for i in 0..count { here.book("Cy Pat", hours: next_week + i) }
}

// Each has a meeting of Ann, Bob and Pat.
fn add_topics(here: Town, titles: [Text]) {
  for title in titles {
    id = here.clerk.send(Server.topics.add(titled(title)))
    request = Server.requests.send(id, here.group("Ann Bob Pat"), plan_in(next_week))
    expect here.clerk.send(request) is :accepted
  }
}

const breach = "This is a breach by Ann, Bob, and Cy."

test "a breach that calls off ten meetings opens at its warning" with test_tabs {
  device = each(Device.laptop, Device.phone)
  play(() => {
    here = town_where_met(["Cy Pat"])
    book_cy_and_pat(here, 10)
    _ = here.report(here.clerk, "Ann Bob Pat")
    tab = open_on(here, device, "/reports")
    tab.click("Enter")
    expect shows(tab, [breach]) and tab.count(css("#effect li")) == 10
    scroll_to_the_foot(tab)
    expect is_in_sight(tab, css("#effect li:last-child")) and is_in_sight(tab, "Confirm and enter")
  })
}

test "so does a board that makes nine topics public only" with test_tabs {
  device = each(Device.laptop, Device.phone)
  play(() => {
    here = town()
    add_topics(here, List.filled_by(9, i => "Topic {i}"))
    tab = open_on(here, device, "/board")
    put_pat_in_eds_place(tab)
    expect shows(tab, ["would become public only"]) and tab.count(css("#warnings li")) == 9
  })
}

test "a press at the foot brings into sight that it has become a breach" with test_tabs {
  device = each(Device.laptop, Device.phone)
  play(() => {
    here = town()
    book_cy_and_pat(here, 12)
    soon = Plan { ..plan_in(0), starts: Clock.now() + 1m }
    expect here.clerk.send(Server.requests.send(here.buses, here.group("Cy Pat"), soon))
      is :accepted
    _ = here.report(here.clerk, "Ann Bob Pat")
    tab = open_on(here, device, "/reports")
    tab.click("Enter")
    expect tab.has_text(css("dialog"), "It would become a held meeting.")
    scroll_to_the_foot(tab)
    wait(2m)
    tab.click("Confirm and enter")
    expect reports_for(here.clerk) == ["Ann Bob Pat waiting"] and shows(tab, [look_again, breach])
  })
}

// ## Every confirmation

// Each is of something that can't be undone.
table Confirmation | warning: Str               | button: Str {
  entry            | "This is a breach by"      | "Confirm and enter"
  election         | "would become public only" | "Confirm and save"
  closing          | "It can't be reopened."    | "Close it for good"
  dismissal        | "It can't be entered"      | "Dismiss it for good"
}

type Bulk = short | long_lists | long_lists_and_names

// A name or a title of the most characters that are allowed.
fn longest(start: Str) -> Text { "{start}{" Wolfeschlegel".repeat(8)}".first_bytes(100) }

// The waiting report is a breach, and a board with Pat on it would have a majority on the buses.
fn town_of(bulk: Bulk) -> Town {
  here = town_where_met(["Cy Di Pat"])
  rows = if bulk is :short { 1 } else { 20 }
  book_cy_and_pat(here, rows)
  add_topics(here, List.filled_by(rows, i => "Topic {i}"))
  _ = here.report(here.clerk, "Ann Bob Cy Pat Quinn Rae")
  if bulk is :long_lists_and_names {
    for name in ["Ann", "Bob", "Cy", "Di", "Quinn", "Rae"] {
      id = here.ids.get(name) else never
      _ = here.clerk.send(Server.people.rename(id, Edit.of(name, longest(name))))
    }

    retitling = Edit.of(titled("Bus routes"), titled(longest("Bus routes")))
    _ = here.clerk.send(Server.topics.update(here.buses, retitling))
  }

  here
}

fn open(here: Town, device: Device, confirmation: Confirmation) -> BrowserTab {
  address: Text = match confirmation {
    :entry | :dismissal => "/reports"
    :election => "/board"
    :closing => "/topics/{here.buses}"
  }

  tab = open_on(here, device, address)
  match confirmation {
    :entry => tab.click("Enter")
    :election => put_pat_in_eds_place(tab)
    :closing => tab.click("Close topic")
    :dismissal => tab.click("Dismiss")
  }

  tab
}

fn check_press_is_explained(tab: BrowserTab, confirmation: Confirmation, reason: Str) {
  scroll_to_the_foot(tab)
  tab.click(confirmation.button)
  wait(40s)
  expect shows(tab, [confirmation.warning])
  expect is_in_sight(tab, css("dialog [role=alert]", showing: reason))
}

test "a confirmation's warning is in sight as it opens, and after each press that saves nothing"
    with test_tabs {
  set_time_limit(5m)
  confirmation = Confirmation.all[each(0..Confirmation.all.size)]
  (bulk, device) = (Bulk.all[each(0..Bulk.all.size)], each(Device.laptop, Device.phone))
  play(() => {
    here = town_of(bulk)
    tab = open(here, device, confirmation)
    expect shows(tab, [confirmation.warning])

    // A field grows with what's typed in it.
    if confirmation is :closing | :dismissal {
      tab.paste(css("dialog textarea"), "A line.\n".repeat(if bulk is :short { 1 } else { 20 }))
    }

    // The same reason comes into sight a second time too.
    if confirmation is not :dismissal {
      for _ in 0..2 {
        book_cy_and_pat(here, 1)
        wait(5s)
        check_press_is_explained(tab, confirmation, "changed")
      }
    }

    tab.set_network(:offline)
    check_press_is_explained(tab, confirmation, "The server can't be reached.")
  })
}

test "a confirmation that's opened afresh doesn't give the last one's reason" with test_tabs {
  confirmation = each(Confirmation.entry, Confirmation.election)
  play(() => {
    here = town_of(:short)
    tab = open(here, :laptop, confirmation)
    book_cy_and_pat(here, 1)
    wait(5s)
    tab.click(confirmation.button)
    expect tab.is_visible(look_again)
    tab.click("Go back")
    tab.click(if confirmation is :entry { "Enter" } else { "Save the board" })
    expect tab.is_visible(confirmation.button) and not tab.is_visible(look_again)
  })
}
