// Putting back a canceled meeting.
import calls { Edit, Seen }
import tasks
import test_tabs { css }
import server/scenarios { TestClient, kill, start, wait }
import ./answers { Answer }
import ./changes
import ./entering
import ./main { play }
import ./meetings { Booking }
import ./oversight
import ./people
import ./requests
import ./state { Plan }
import ./helpers/accounts { id_of }
import ./helpers/book { close_topic, enter_as_shown, first_booking, own_meetings }
import ./helpers/mailbag { watch_mail }
import ./helpers/town { Town, next_week, plan_in, town, town_where_met }

with scenarios

const not_yours = "Only the clerk, or whoever requested a meeting and canceled it, can put it back."
const put_back_mail = "One of your meetings has been put back. If you can't attend, bow out before it begins, or it will count."

fn cancel(client: TestClient, booking: Booking) {
  client.send(Server.changes.cancel(Seen.of(booking)))
}

fn putting_back(booking: Booking) -> calls.ExportCall<Answer> {
  Server.changes.put_back(Seen.of(booking))
}

fn why_not(client: TestClient, booking: Booking) -> Text {
  answer = client.send(putting_back(booking)) catch error { return error.message }
  panic("it was answered with {answer.name}")
}

// Pat books a meeting with Ann, and cancels it.
fn canceled_by(here: Town, pat: TestClient, hours: Int = next_week) -> Booking {
  plan = Plan { ..plan_in(hours), purpose: "The late bus" }
  expect pat.send(Server.requests.send(here.buses, here.group("Pat Ann"), plan)) is :accepted
  booking = first_booking(pat)
  cancel(pat, booking)
  booking
}

// The status of each meeting in the clerk's book, and whether the clerk may put it back.
fn book_of(here: Town) -> List<(meetings.Status, Bool)> {
  here.clerk.send(Server.oversight.book()).map(it => (it.status, it.may_put_back))
}

test "whoever canceled their own meeting puts the same one back, as often as they like" {
  play(() => {
    here = town()
    (pat, ann) = (here.join("Pat"), here.join("Ann"))
    booking = canceled_by(here, pat)
    expect own_meetings(pat)[0].may_put_back and not own_meetings(ann)[0].may_put_back
    expect why_not(ann, booking) == not_yours
    wait(1m)
    mail = watch_mail()
    expect pat.send(putting_back(booking)) is :accepted
    wait(1m)
    expect mail.all().size == 1 and mail.first_lines_to("ann") == [put_back_mail]
    [_, "", link, ..] = mail.to("ann")[0].lines else { panic("a mail has a link") }

    expect link.ends_with("/meetings")
    kill()
    start([])
    expect here.chains() == ["Ann Pat: 1"]
    for member in [copy pat, ann] {
      expect own_meetings(member).map(it => (copy it.booking, it.status, copy it.put_back?.by))
        == [(booking, :upcoming, "Pat")]
    }

    later = Edit.of(booking.plan, plan_in(2 * next_week))
    _ = pat.send(Server.changes.move(here.buses, booking.id, later))
    cancel(pat, first_booking(pat))
    expect pat.send(putting_back(booking)) fails e and e.code == "changed_elsewhere"
    expect pat.send(putting_back(first_booking(pat))) is :accepted
    expect book_of(here) == [(:upcoming, false)]
  })
}

test "only the clerk puts back what the clerk canceled, and whoever bowed out stays out" {
  play(() => {
    here = town()
    [pat, ann, quinn, rae] = ["Pat", "Ann", "Quinn", "Rae"].map(name => here.join(name)) else never
    _ = here.ask(pat, "Pat Ann Quinn", hours: next_week)
    quinn.send(Server.changes.bow_out(Seen.of(first_booking(quinn))))
    booking = first_booking(pat)
    cancel(here.clerk, booking)
    for member in [copy pat, copy ann] {
      expect not own_meetings(member)[0].may_put_back and why_not(member, booking) == not_yours
    }

    for outsider in [copy quinn, copy rae] {
      expect outsider.send(putting_back(booking)) fails e and e.kind is :not_found
      expect why_not(outsider, booking) == why_not(outsider, Booking { ..booking, id: "nothing" })
    }

    expect book_of(here) == [(:canceled, true)]
    wait(1m)
    mail = watch_mail()
    expect here.clerk.send(putting_back(booking)) is :accepted
    wait(1m)
    expect mail.all().size == 2
    expect mail.first_lines_to("pat") == [put_back_mail]
      and mail.first_lines_to("ann") == [put_back_mail]
    shown = own_meetings(pat)[0]
    expect shown.booking.attendees == here.group("Pat Ann") and shown.bowed_out == ["Quinn"]
    expect shown.requested_by == "Pat" and shown.put_back?.by == "Board Clerk" and shown.may_manage
    expect own_meetings(quinn).is_empty()
  })
}

test "a meeting of two that its guest ended stays canceled, even if the guest is a clerk" {
  is_clerk = each(false, true)
  play(() => {
    here = town()
    (pat, ann) = (here.join("Pat"), here.join("Ann"))
    if is_clerk {
      here.clerk.send(Server.people.set_clerk(id_of(here.clerk, "ann"), true))
    }

    _ = here.ask(pat, "Pat Ann", hours: next_week)
    booking = first_booking(pat)
    ann.send(Server.changes.bow_out(Seen.of(booking)))
    for client in [pat, ann, copy here.clerk] {
      expect why_not(client, booking) == "A guest ended this meeting of two, so it stays canceled."
      expect not own_meetings(client).any(it => it.may_put_back)
    }

    expect book_of(here) == [(:canceled, false)]
  })
}

type Obstacle = its_time | closing | public_only | disabled

table reason_for(obstacle: Obstacle) -> Str {
  :its_time    => "This meeting's time has come, so it stays canceled."
  :closing     => "The clerk has closed this topic."
  :public_only => "This topic may now only be discussed in public."
  :disabled    => "Ann doesn't have an active account."
}

test "nobody puts it back once it's too late, or while someone in it is disabled" {
  obstacle = Obstacle.all[each(0..Obstacle.all.size)]
  play(() => {
    here = town()
    (pat, _) = (here.join("Pat"), here.join("Ann"))
    (booking, ann_id) = (canceled_by(here, pat), id_of(here.clerk, "ann"))
    match obstacle {
      :its_time => wait(booking.plan.starts - Clock.now(), jumps: 2)
      :closing => close_topic(here.clerk, here.buses)
      :public_only => enter_as_shown(here.clerk, here.buses, here.report(here.clerk, "Bob Cy Di"))
      :disabled => here.clerk.send(Server.people.set_disabled(ann_id, true))
    }

    wait(1m)
    mail = watch_mail()
    expect why_not(pat, booking) == reason_for(obstacle)
    expect why_not(here.clerk, booking) == reason_for(obstacle)
    wait(1m)
    expect mail.all().is_empty() and book_of(here) == [(:canceled, obstacle is :disabled)]
    if obstacle is :disabled {
      here.clerk.send(Server.people.set_disabled(ann_id, false))
      expect pat.send(putting_back(booking)) is :accepted
    }
  })
}

test "putting back counts toward a member's limit for the day, but the clerk has none" {
  set_time_limit(2m)
  play(() => {
    here = town()
    pat = here.join("Pat")
    booking = canceled_by(here, pat)
    for _ in 0..98 { expect here.ask(pat, "Pat Ann Bob Cy") is :would_be_majority }
    expect pat.send(putting_back(booking)) is :accepted
    cancel(pat, booking)
    wait(1m)
    mail = watch_mail()
    expect why_not(pat, booking).contains("Wait a day, or ask the clerk.")
    wait(1m)
    expect mail.all().is_empty()
    expect here.clerk.send(putting_back(booking)) is :accepted
  })
}

test "if its requester and the clerk put it back at once, it's put back once" {
  play(() => {
    here = town()
    clients = [here.join("Pat"), copy here.clerk]
    booking = canceled_by(here, clients[0])
    wait(1m)
    mail = watch_mail()
    statuses = simulate(
      only: [],
      () => tasks.map_index(2, i => clients[i].post_call(putting_back(booking)).status()),
    )
    wait(1m)
    expect statuses.sorted() == [200, 400] and mail.first_lines_to("ann") == [put_back_mail]
    expect book_of(here) == [(:upcoming, false)]
    expect why_not(clients[0], booking) == "This meeting isn't canceled."
  })
}

test "it keeps its place in the order of booking, and one that's called off stays so" {
  play(() => {
    here = town_where_met(["Ann Pat"])
    (quinn, rae) = (here.join("Quinn"), here.join("Rae"))
    expect here.ask(quinn, "Quinn Bob", hours: next_week) is :accepted
    expect here.ask(rae, "Rae Cy", hours: next_week) is :accepted
    (quinns, raes) = (first_booking(quinn), first_booking(rae))
    cancel(quinn, quinns)
    expect quinn.send(putting_back(quinns)) is :accepted

    id = here.report(here.clerk, "Pat Quinn Rae")
    expect here.clerk.send(Server.entering.effect(here.buses, id)).called_off.map(it => copy it.id)
      == [raes.id]
    enter_as_shown(here.clerk, here.buses, id)
    cancel(quinn, quinns)
    for client in [rae, copy here.clerk] {
      expect why_not(client, raes) == "This meeting was called off."
    }

    expect book_of(here)
      == [(:held, false), (:held, false), (:canceled, true), (:called_off, false)]
  })
}

// ## Majorities and notice, as for a request

test "a meeting that would now make a majority stays canceled, and the clerk sees the refusal" {
  play(() => {
    here = town()
    pat = here.join("Pat")
    booking = canceled_by(here, pat)
    shown = own_meetings(pat)
    here.book("Ann Bob")
    here.book("Cy Pat", hours: 2 * next_week)
    expect own_meetings(pat)[0] == shown[0]

    wait(1m)
    mail = watch_mail()
    expect pat.send(putting_back(booking)) is :would_be_majority
    expect here.clerk.send(putting_back(booking)) is :would_be_majority
    wait(1m)
    expect mail.all().is_empty() and own_meetings(pat)[0] == shown[0]
    refusals = here.clerk.send(Server.oversight.refusals(here.buses))
    expect refusals.map(it => (copy it.requested_by, copy it.attendees)).sorted()
      == [("Board Clerk", booking.attendees), ("Pat", booking.attendees)]

    cancel(here.clerk, own_meetings(pat)[1].booking)
    expect pat.send(putting_back(booking)) is :accepted
  })
}

test "a member can't keep trying, to watch the chains" {
  set_time_limit(2m)
  play(() => {
    here = town()
    pat = here.join("Pat")
    booking = canceled_by(here, pat)
    for names in ["Ann Bob", "Cy Pat"] { here.book(names, hours: 2 * next_week) }
    for _ in 0..99 { expect pat.send(putting_back(booking)) is :would_be_majority }
    expect why_not(pat, booking).contains("Wait a day, or ask the clerk.")
  })
}

test "a parent can't put a meeting back before its guests can bow out, but the clerk can" {
  play(() => {
    here = town()
    pat = here.join("Pat")
    booking = canceled_by(here, pat, hours: 25)
    wait(59m)
    expect pat.send(putting_back(booking)) is :accepted
    cancel(pat, booking)
    wait(2m)
    expect why_not(pat, booking)
      == "This meeting is less than 24 hours away, so only the clerk can put it back."
    expect here.clerk.send(putting_back(booking)) is :accepted
  })
}

// ## On the page

test "the button puts a meeting back once, and its card says who last did and when" with test_tabs {
  play(() => {
    here = town()
    (pat, ann) = (here.join("Pat"), here.join("Ann"))
    booking = canceled_by(here, pat)
    (host, guest) = (pat.open_tab("/meetings"), ann.open_tab("/meetings"))
    expect guest.is_visible("Canceled") and not guest.is_visible("Put it back")
    wait(1m)
    mail = watch_mail()
    host.set_network(each(:ok, :lost_reply(1), :repeat(5s)))
    host.click("Put it back")
    wait(1m)
    expect mail.all().size == 1
    for tab in [copy host, copy guest] {
      expect tab.texts(css(".meeting .badge, .facts span, .purpose, .history")) == [
        "Upcoming",
        "Mon, Mar 8, 2027, 9:00 AM",
        "Library",
        "The late bus",
        "Requested by Pat. Put back by Pat on Mar 1, 2027, 9:01 AM.",
      ]
      expect not tab.is_visible("Put it back")
    }

    cancel(here.clerk, booking)
    wait(1h)
    expect host.texts(css("#earlier .history"))
      == ["Requested by Pat. Put back by Pat on Mar 1, 2027, 9:01 AM. Canceled by Board Clerk."]
    expect not host.is_visible("Put it back")
    book = here.clerk.open_tab("/meetings")
    book.click("Mar 8, 2027, 9:00 AM")
    book.click("Put it back")
    expect book.texts(css("dialog .badge, dialog .history"))
      == ["Upcoming", "Requested by Pat. Put back by Board Clerk on Mar 1, 2027, 10:02 AM."]
  })
}

test "the page says why a meeting stays canceled" with test_tabs {
  is_clerk = each(false, true)
  play(() => {
    here = town()
    (pat, _) = (here.join("Pat"), here.join("Ann"))
    _ = canceled_by(here, pat)
    for names in ["Ann Bob", "Cy Pat"] { here.book(names, hours: 2 * next_week) }
    tab = (if is_clerk { copy here.clerk } else { pat }).open_tab("/meetings")
    if is_clerk { tab.click("Mar 8, 2027, 9:00 AM") }
    tab.click("Put it back")
    expect tab.texts(css(".meeting .alert")) == [
      "This meeting stays canceled. It would now bring a majority of the board into one chain of meetings on this topic. The clerk can see this request.",
    ]

    here.clerk.send(Server.people.set_disabled(id_of(here.clerk, "ann"), true))
    tab.click("Put it back")
    expect tab.is_visible(reason_for(:disabled)) and tab.count(css(".meeting .alert")) == 0
    expect book_of(here)[0] == (:canceled, true)
  })
}
