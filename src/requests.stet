// Requesting a meeting. A request is tested and booked in one change, and changes take effect one
// at a time, so of two that arrive together the second is tested against the first.
import calls
import codec
import sha256
import server/backend { Tx }
import server/private_rows { Private }
import ../share/limits { most_days_ahead }
import ./access
import ./news_mail
import ./people
import ./state { Meeting, Plan, Refusal, State }
import ./topics

pub type Attendees = state.Attendees

// A majority is an answer and not a failure, since a failure would save nothing for the clerk.
pub type Answer = booked | would_be_majority

export mutation send(
  edit db: State,
  edit tx: Tx,
  topic_id: Text,
  attendees: Attendees,
  plan: Plan,
) -> Answer {
  access.actor(tx).check_may_request(attendees)
  check_takes_meetings(db, topic_id)
  people.check_available(db, tx, attendees)
  check_start(plan.starts, tx.now)

  if db.would_reach_majority(topic_id, attendees) {
    record_refusal(edit db, tx, topic_id, attendees)
    return :would_be_majority
  }

  db.meetings.insert((topic_id, tx.new_id()), Private(tx.user_id, Meeting { attendees, plan }))
  news_mail.tell(edit tx, attendees, :booked)
  :booked
}

fn check_takes_meetings(db: State, topic_id: Str) {
  _ = topics.find_open(db, topic_id)

  // Until then, board members would be taken for parents, and nothing would be refused.
  if db.board.is_empty() {
    fail calls.invalid("No meetings can be requested until the clerk has listed the board.")
  }
}

pub fn check_start(starts: Moment, now: Moment) {
  if starts <= now {
    fail calls.invalid("That time has already passed.", field: "starts")
  }

  if starts > now + 24h * most_days_ahead {
    fail calls.invalid("Choose a time in the next year.", field: "starts")
  }
}

// The key depends only on who asked for what, so asking again replaces the earlier refusal.
fn record_refusal(edit db: State, tx: Tx, topic_id: Str, attendees: Attendees) {
  request = codec.hex(sha256.sha256("{tx.user_id} {attendees.sorted().join(" ")}"))
  db.refusals.put((topic_id, request), Private(tx.user_id, Refusal { attendees, at: tx.now }))
}
