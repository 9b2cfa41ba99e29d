import tasks
import server/scenarios { anonymous, kill, start, wait }
import ./main { play }
import ./people
import ./helpers/accounts { id_of, joined }
import ./helpers/book { seat }
import ./helpers/town { plan_in, town }

with scenarios

test "a request is refused if it would link a majority, even through parents" {
  play(() => {
    here = town()
    pat = here.join("Pat")
    here.book("Ann Bob Quinn")
    here.book("Cy Rae")
    expect here.ask(pat, "Pat Quinn") is :accepted
    expect here.ask(pat, "Pat Rae") is :would_be_majority
    expect here.ask(pat, "Pat Di") is :would_be_majority
    expect here.ask(pat, "Pat Ann Bob") is :accepted
  })
}

test "one meeting can't hold a majority, and a refused one links nobody" {
  play(() => {
    here = town()
    expect here.ask(here.clerk, "Ann Bob Cy") is :would_be_majority
    here.book("Ann Di")
    here.book("Bob Cy")
  })
}

test "chains on different topics don't link" {
  play(() => {
    here = town()
    here.book("Ann Bob")
    about_lunch = Server.requests.send(here.lunches, here.group("Bob Cy"), plan_in(24))
    expect here.clerk.send(about_lunch) is :accepted
  })
}

test "a meeting still counts once it's past, and after a restart" {
  play(() => {
    here = town()
    here.book("Ann Bob", hours: 1)
    wait(3h)
    kill()
    start([])
    expect here.ask(here.clerk, "Bob Cy") is :would_be_majority
  })
}

test "of several requests that arrive together, just those that fit are booked" {
  set_time_limit(2m)
  play(() => {
    here = town()
    names: [Str] = ["Ann", "Bob", "Cy", "Di"]
    askers = names.map(name => here.join(name))
    simulate(only: [], () => {
      answers = tasks.map_index(names.size, i => here.ask(askers[i], "{names[i]} Pat"))
      expect answers.count(answer => answer is :accepted) == 2
    })
  })
}

test "a request that was answered as booked survives a crash or a failing disk" {
  set_time_limit(2m)
  play(() => {
    here = town()
    same_call = here.clerk.with_header("idempotency-key", "first")
    request = Server.requests.send(here.buses, here.group("Ann Bob"), plan_in(24))
    _ = simulate(() => same_call.post_call(request))
    expect same_call.send(request) is :accepted
    expect here.ask(here.clerk, "Bob Cy") is :would_be_majority
  })
}

test "a mistaken request is told what's wrong" {
  play(() => {
    here = town()
    pat = here.join("Pat")
    expect here.ask(pat, "Ann Quinn") fails e
      and e.message == "You have to be in a meeting that you request."
    expect here.ask(pat, "Pat Ann", hours: 0) fails e
      and e.message == "That time has already passed."
    expect here.ask(pat, "Pat Ann", hours: 24 * 367) fails e
      and e.message == "Choose a time in the next year."
    expect pat.send(Server.requests.send("nothing", here.group("Pat Ann"), plan_in(1))) fails e
      and e.message == "There's no such topic."

    here.clerk.send(Server.people.set_disabled(id_of(here.clerk, "rae"), true))
    expect here.ask(pat, "Pat Rae") fails e and e.message == "Rae doesn't have an active account."
    seat(here.clerk, [])
    expect here.ask(pat, "Pat Ann") fails e
      and e.message.contains("until the clerk has listed the board")
  })
}

test "a meeting has from two to six different people" {
  expect Attendees.of(each(["a"], ["a", "a"], ["a", "b", "c", "d", "e", "f", "g"])) is none
  expect Attendees.of(each(["a", "b"], ["a", "b", "c", "d", "e", "f"])) is not none
}

test "a stranger can't request a meeting, or be named in one" {
  play(() => {
    (here, mal) = (town(), joined("mal"))
    with_mal: Attendees = [id_of(here.clerk, "mal"), id_of(here.clerk, "ann")]
    request = Server.requests.send(here.buses, with_mal, plan_in(1))
    expect mal.send(request) fails e and e.kind is :forbidden
    expect anonymous().send(request) fails e and e.kind is :signed_out
    expect here.clerk.send(request) fails e
      and e.message == "Someone you chose doesn't have an active account."
  })
}

test "a board that makes a chain a majority isn't saved unless the clerk confirms it" {
  play(() => {
    here = town()
    here.book("Ann Bob Pat")
    for board in [["ann", "bob", "cy"].list(), ["ann", "bob", "cy", "di", "pat"].list()] {
      expect seat(here.clerk, board) fails e and e.code == "unconfirmed"
    }

    // Ann no longer counts once she has left, but she still links her meetings.
    seat(here.clerk, ["bob", "cy", "di", "ed", "rae"])
    here.book("Ann Cy")
    expect here.ask(here.clerk, "Ann Di") is :would_be_majority
  })
}
