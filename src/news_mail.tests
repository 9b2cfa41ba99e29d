import calls { Edit, Seen }
import server/scenarios { wait }
import ./changes
import ./main { play }
import ./people
import ./state { Plan }
import ./helpers/accounts { id_of, joined }
import ./helpers/book { close_topic, first_booking }
import ./helpers/mailbag { watch_mail }
import ./helpers/town { next_week, plan_in, town }

with scenarios

// Everyone who is mailed because of `act`, and the first sentence that they get.
fn who_is_told(act: fn()) -> List<Text> {
  wait(30s)
  mail = watch_mail()
  act()
  wait(30s)
  mail.all().map(it => "{it.mailbox}: {it.lines[0].cut('.').0}").sorted()
}

test "the others in a meeting are told when it's booked, moved and canceled" {
  play(() => {
    here = town()
    pat = here.join("Pat")
    expect who_is_told(() => _ = here.ask(pat, "Pat Ann"))
      == ["ann: You've been named in a meeting"]

    booking = first_booking(pat)
    move = Server.changes.move(here.buses, booking.id, Edit.of(booking.plan, plan_in(50)))
    expect who_is_told(() => _ = pat.send(move)) == ["ann: One of your meetings has changed"]
    expect who_is_told(() => here.clerk.send(Server.changes.cancel(Seen.of(first_booking(pat)))))
      == [
        "ann: One of your meetings has been canceled",
        "pat: One of your meetings has been canceled",
      ]
  })
}

test "bowing out only sends mail if it cancels the meeting" {
  play(() => {
    here = town()
    (ann, bob) = (here.join("Ann"), here.join("Bob"))
    here.book("Ann Bob Pat")
    expect who_is_told(() => ann.send(Server.changes.bow_out(Seen.of(first_booking(ann)))))
      .is_empty()
    expect who_is_told(() => bob.send(Server.changes.bow_out(Seen.of(first_booking(bob)))))
      == ["pat: One of your meetings has been canceled"]
  })
}

test "closing a topic tells just those whose meetings are called off" {
  play(() => {
    here = town()
    here.book("Ann Quinn", hours: 1)
    here.book("Bob Quinn")
    wait(2h)
    expect who_is_told(() => close_topic(here.clerk, here.buses)) == [
      "bob: One of your meetings has been called off",
      "quinn: One of your meetings has been called off",
    ]
  })
}

test "a refused request mails nobody, and a newcomer hears when they're let in" {
  play(() => {
    (here, _) = (town(), joined("sam"))
    expect who_is_told(() => _ = here.ask(here.clerk, "Ann Bob Cy")).is_empty()
    expect who_is_told(() => here.clerk.send(Server.people.let_in(id_of(here.clerk, "sam"))))
      == ["sam: The clerk has let you in"]
  })
}

test "a disabled guest still counts, but isn't told of a move, even once they're enabled again" {
  play(() => {
    here = town()
    (pat, _) = (here.join("Pat"), here.join("Bob"))
    expect here.ask(pat, "Pat Ann Bob", hours: next_week) is :accepted
    (booking, bob_id) = (first_booking(pat), id_of(here.clerk, "bob"))
    here.clerk.send(Server.people.set_disabled(bob_id, true))
    in_the_gym = Plan { ..booking.plan, place: "Gym" }
    move = Server.changes.move(here.buses, booking.id, Edit.of(booking.plan, in_the_gym))
    expect who_is_told(() => _ = pat.send(move)) == ["ann: One of your meetings has changed"]
    expect first_booking(pat).plan == in_the_gym
    expect here.ask(pat, "Pat Cy", hours: next_week) is :would_be_majority
    expect who_is_told(() => {
      here.clerk.send(Server.people.set_disabled(bob_id, false))
      wait(1h)
    }).is_empty()
  })
}
