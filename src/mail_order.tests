// Mail has no date or details, so its order is all that its reader has to go by.
import calls { Seen }
import server/scenarios {
  Behavior, Checkpoint, PeerResponse, TestClient, checkpoint, kill, set_peer, set_peer_behavior,
  start, wait,
}
import ./changes { first_booking }
import ./main { play }
import ./meetings { own_meetings }
import ./town { Town, town }

with scenarios

const canceled = "One of your meetings has been canceled"
const put_back = "One of your meetings has been put back"

// Pat has booked a meeting with Ann and Bob, and they've been told.
fn town_with_a_meeting() -> (Town, TestClient) {
  here = town()
  pat = here.join("Pat")
  expect here.ask(pat, "Pat Ann Bob", hours: 24 * 30) is :booked
  wait(1m)
  (here, pat)
}

// Cancels the meeting or puts it back, and returns the subject of the mail about that.
fn switch(pat: TestClient) -> Text {
  seen = Seen.of(first_booking(pat))
  if own_meetings(pat)[0].status is :upcoming {
    pat.send(Server.changes.cancel(seen))
    return canceled
  }

  expect pat.send(Server.changes.put_back(seen)) is :booked
  put_back
}

fn answer_ann_with(code: Int) {
  behavior = Behavior { response: :status(code), path: "ann@example.com" }
  set_peer_behavior("smtp", behavior, optional: true)
}

fn mend_the_relay() { set_peer("smtp", :ok) }

fn subjects_for(name: Str, since: Checkpoint) -> List<Text> {
  since.outgoing_calls("MAIL {name}@example.com").map(it => it.header("subject"))
}

test "a mail that's put off still comes before the next, and holds up nobody else's" {
  (begins_canceled, restarts) = (each(false, true), each(false, true))
  play(() => {
    (_, pat) = town_with_a_meeting()
    if begins_canceled { _ = switch(pat) }
    wait(1m)
    since = checkpoint()
    answer_ann_with(451)
    first = switch(pat)
    wait(1s)
    expect subjects_for("ann", since).is_empty() and subjects_for("bob", since) == [first]
    mend_the_relay()
    wait(9s)
    if restarts {
      kill()
      start([])
    }

    second = switch(pat)
    wait(1s)
    expect subjects_for("bob", since) == [first, second]
    wait(10m)
    expect subjects_for("ann", since) == [first, second]
  })
}

test "a mail that's refused for good is dropped, and holds up nothing" {
  play(() => {
    (_, pat) = town_with_a_meeting()
    since = checkpoint()
    answer_ann_with(552)
    _ = switch(pat)
    wait(10s)
    mend_the_relay()
    _ = switch(pat)
    wait(1s)
    expect subjects_for("ann", since) == [put_back]
    wait(10m)
    expect subjects_for("ann", since) == [put_back]
  })
}
