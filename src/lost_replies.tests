// When every reply to a change is lost, the page can't tell whether it was saved.
import calls { Edit, Seen }
import test_server
import test_tabs { BrowserTab, css, role }
import server/scenarios { stored_rows, wait }
import ./changes
import ./main { play }
import ./oversight
import ./people
import ./state { Plan }
import ./topics
import ./helpers/accounts { id_of, joined }
import ./helpers/book { close_topic, first_booking, own_meetings, seat, titled }
import ./helpers/mailbag { watch_mail }
import ./helpers/screens { fill_in }
import ./helpers/town { Town, next_week, town }

with scenarios

// The page can still read meanwhile.
fn lose_the_replies(tab: BrowserTab, steps: fn()) {
  tab.set_network(:lost_reply(test_server.every_time))
  steps()
  wait(1m)
  tab.set_network(:ok)
}

fn cancel_in(tab: BrowserTab) {
  tab.click("Cancel meeting")
  tab.click("Yes, cancel it")
}

test "a meeting is canceled again at the first try, after its first cancellation's replies were lost"
    with test_tabs {
  play(() => {
    here = town()
    pat = here.join("Pat")
    expect here.ask(pat, "Pat Ann", hours: next_week) is :accepted
    wait(1m)
    (tab, mail) = (pat.open_tab("/meetings"), watch_mail())
    lose_the_replies(tab, () => cancel_in(tab))
    expect tab.texts(css(".meeting .badge")) == ["Canceled"] and mail.to("ann").size == 1

    tab.click("Put it back")
    cancel_in(tab)
    expect own_meetings(pat)[0].status is :canceled
    expect tab.texts(css(".meeting .badge")) == ["Canceled"]
    wait(1m)
    expect mail.subjects_to("ann") == [
      "One of your meetings has been canceled",
      "One of your meetings has been put back",
      "One of your meetings has been canceled",
    ]
  })
}

test "a put-back that's pressed again on the same card counts once toward the day's limit"
    with test_tabs {
  play(() => {
    here = town()
    pat = here.join("Pat")
    expect here.ask(pat, "Pat Ann Bob", hours: next_week) is :accepted
    pat.send(Server.changes.cancel(Seen.of(first_booking(pat))))
    here.book("Pat Cy")
    tab = pat.open_tab("/meetings")
    lose_the_replies(tab, () => tab.click("Put it back"))
    tallies = stored_rows("tallies")
    tab.click("Put it back")
    expect tab.has_text(css(".meeting .alert"), "This meeting stays canceled.")
    expect tallies.size == 1 and stored_rows("tallies") == tallies
  })
}

fn send_rae_a_link(tab: BrowserTab) {
  tab.click("Actions for Rae")
  tab.click("Send a new link")
}

test "each press in the People menu is a new change, though it passes no Occasion" with test_tabs {
  play(() => {
    tab = town().clerk.open_tab("/people")
    wait(1m)
    mail = watch_mail()
    lose_the_replies(tab, () => send_rae_a_link(tab))
    expect mail.to("rae").size == 1
    send_rae_a_link(tab)
    wait(1m)
    expect mail.to("rae").size == 2
  })
}

fn request_ann(tab: BrowserTab) {
  tab.click("Request a meeting")
  fill_in(tab, :request, "Who else will attend?", ["Ann"])
  tab.click("Send the request")
}

test "so is the same request on a later visit to its form" with test_tabs {
  play(() => {
    here = town()
    tab = here.join("Pat").open_tab("/meetings")
    lose_the_replies(tab, () => request_ann(tab))
    tab.click("Meetings")
    cancel_in(tab)
    request_ann(tab)
    expect here.statuses() == [:canceled, :upcoming]
  })
}

// ## Every change that can be undone, and then made again

type Change =
  | cancel
  | put_back
  | move
  | seat
  | add_topic
  | retitle
  | invite
  | turn_away
  | rename
  | disable
  | appoint

// Pat has a meeting with Ann, and Sam has asked to join.
fn town_for(change: Change) -> Town {
  (here, _) = (town(), joined("sam"))
  here.book("Pat Ann", hours: next_week)
  if change is :put_back { undo(here, change) }
  here
}

fn screen_for(here: Town, change: Change) -> BrowserTab {
  address: Text = match change {
    :cancel | :put_back | :move => "/meetings"
    :seat => "/board"
    :add_topic => "/"
    :retitle => "/topics/{here.buses}"
    :invite | :turn_away | :rename | :disable | :appoint => "/people"
  }

  tab = here.clerk.open_tab(address)
  if address == "/meetings" { tab.click("Mar 8, 2027, 9:00 AM") }
  tab
}

// The buttons that send a change's form, and that close it.
table buttons_of(change: Change) -> (Str, Str)? {
  :move               => ("Save", "Leave it as it is")
  :seat               => ("Save the board", "Cancel")
  :add_topic          => ("Add topic", "Cancel")
  :retitle or :rename => ("Save", "Cancel")
  :invite             => ("Invite", "Cancel")
  else                => none
}

fn make(tab: BrowserTab, change: Change) {
  if change is :rename | :disable | :appoint { tab.click("Actions for Rae") }
  match change {
    :cancel => cancel_in(tab)
    :put_back => tab.click("Put it back")
    :move => {
      tab.click("Change")
      tab.type("Where", "Gym")
    }
    :seat => {
      tab.click("Change the board")
      tab.click("Remove: Ed")
    }
    :add_topic | :retitle => {
      tab.click(if change is :add_topic { "Add a topic" } else { "Edit" })
      tab.type("Title", "Vans")
    }
    :invite => {
      tab.click("Invite someone")
      tab.type("Their name", "Tom")
      tab.type("Their email", "tom@example.com")
    }
    :turn_away => tab.click("Turn away sam@example.com")
    :rename => {
      tab.click(role(:menuitem, "Rename"))
      tab.type("Name", "Rae Lee")
    }
    :disable => tab.click("Disable")
    :appoint => tab.click("Appoint as clerk")
  }

  if buttons_of(change) is some((send, _)) { tab.click(send) }
}

// This is done from somewhere else, so the tab only sees its result.
fn undo(here: Town, change: Change) {
  (clerk, booking) = (here.clerk, first_booking(here.clerk))
  match change {
    :cancel => _ = clerk.send(Server.changes.put_back(Seen.of(booking)))
    :put_back => clerk.send(Server.changes.cancel(Seen.of(booking)))
    :move => {
      back = Edit.of(booking.plan, Plan { ..booking.plan, place: "Library" })
      _ = clerk.send(Server.changes.move(here.buses, booking.id, back))
    }
    :seat => seat(clerk, ["ann", "bob", "cy", "di", "ed"])
    :add_topic => close_topic(clerk, clerk.send(Server.topics.list())[0].id)
    :retitle => {
      back = Edit.of(titled("Vans"), titled("Bus routes"))
      _ = clerk.send(Server.topics.update(here.buses, back))
    }
    :invite => clerk.send(Server.people.withdraw(id_of(clerk, "tom")))
    :turn_away => clerk.send(Server.people.set_disabled(id_of(clerk, "sam"), false))
    :rename => _ = clerk.send(Server.people.rename(id_of(clerk, "rae"), Edit.of("Rae Lee", "Rae")))
    :disable => clerk.send(Server.people.set_disabled(id_of(clerk, "rae"), false))
    :appoint => clerk.send(Server.people.set_clerk(id_of(clerk, "rae"), false))
  }
}

// All that those changes touch.
fn how_things_stand(here: Town) -> List<Text> {
  book = here.clerk.send(Server.oversight.book())
  open_topics = here.clerk.send(Server.topics.list()).filter(it => it.closed is none)
  accounts = here.clerk.send(Server.people.list())
  book.map(it => "{it.status.name} in the {it.booking.plan.place}")
    + open_topics.map(it => Text(it.details.title))
    + accounts.map(it => "{it.name} {it.role.name} {it.status.name} {it.is_on_board}")
}

test "a change whose replies were lost can be undone, and then takes effect again" with test_tabs {
  set_time_limit(5m)
  change = Change.all[each(0..Change.all.size)]
  play(() => {
    here = town_for(change)
    (tab, before) = (screen_for(here, change), how_things_stand(here))
    lose_the_replies(tab, () => make(tab, change))
    after = how_things_stand(here)
    if buttons_of(change) is some((_, close)) { tab.click(close) }
    undo(here, change)
    wait(5s)
    expect after != before and how_things_stand(here) == before

    make(tab, change)
    expect how_things_stand(here) == after
  })
}

test "but a form that's sent again after they were lost is saved only once" with test_tabs {
  set_time_limit(5m)
  forms = Change.all.filter(it => buttons_of(it) is not none)
  change = forms[each(0..forms.size)]
  play(() => {
    here = town_for(change)
    tab = screen_for(here, change)
    lose_the_replies(tab, () => make(tab, change))
    (after, mail) = (how_things_stand(here), watch_mail())
    tab.click((buttons_of(change) else never).0)
    wait(1m)
    expect how_things_stand(here) == after and mail.all().is_empty()
  })
}
