// Requesting a meeting. A request is tested and booked in one change, and changes take effect one
// at a time, so of two that arrive together the second is tested against the first.
import calls
import codec
import sha256
import server/backend { Tx }
import server/private_rows { Private }
import ../share/limits { hours_of_notice, most_days_ahead }
import ./access
import ./daily_limit
import ./news_mail
import ./people
import ./roles { Role }
import ./state { Meeting, Plan, Refusal, State }
import ./topics

pub type Attendees = state.Attendees

// A majority is an answer and not a failure, since a failure would save nothing for the clerk.
// Putting a meeting back is answered in the same way.
pub type Answer = booked | would_be_majority

export mutation send(
  edit db: State,
  edit tx: Tx,
  topic_id: Text,
  attendees: Attendees,
  plan: Plan,
) -> Answer {
  // Every request that's in order gets an answer, and is only turned down for a real majority.
  claim succeeds == is_in_order(old db, old tx, topic_id, attendees, plan)
  claim if succeeds {
    (result is :would_be_majority) == (old db).would_have_majority_chain(topic_id, attendees)
  }

  // "Booked" means that this meeting was added to this topic, and nothing else in the book changed.
  claim if succeeds and result is :booked {
    identical(db, State { ..old db, meetings: db.meetings, tallies: db.tallies, outbox: db.outbox })
      and any id: Text {
        (old db).meetings.row((topic_id, id)) is none
          and db.meetings.differs_only_at((old db).meetings, (topic_id, id))
          and db.meetings.row((topic_id, id))
            == some(Private(old tx.user_id, Meeting { attendees, plan }))
      }
  }

  // One that's turned down books nothing, and is kept for the clerk.
  claim if succeeds and result is :would_be_majority {
    identical(db, State { ..old db, refusals: db.refusals, tallies: db.tallies }) and any id: Text {
      db.refusals.differs_only_at((old db).refusals, (topic_id, id))
        and db.refusals.row((topic_id, id))
          == some(Private(old tx.user_id, Refusal { attendees, at: old tx.now }))
    }
  }

  access.actor(tx).check_may_request(attendees)
  check_takes_meetings(db, topic_id)
  people.check_available(db, tx, attendees)
  check_start(plan.starts, tx.now)
  check_notice(tx, plan.starts)
  daily_limit.count(edit db, tx)

  if db.would_reach_majority(topic_id, attendees) {
    record_refusal(edit db, tx, topic_id, attendees)
    return :would_be_majority
  }

  db.meetings.insert((topic_id, tx.new_id()), Private(tx.user_id, Meeting { attendees, plan }))
  news_mail.tell(edit db.outbox, edit tx, attendees, :booked)
  :booked
}

// All that NOTES.md asks of a request, apart from not making a majority.
spec fn is_in_order(db: State, tx: Tx, topic_id: Text, attendees: [Text], plan: Plan) -> Bool {
  tx.role >= Role.member.rank()
    and (attendees.has(tx.user_id) or tx.role >= Role.clerk.rank())
    and db.takes_meetings(topic_id)
    and db.board.size > 0
    and (every id in attendees { people.can_be_named(tx, id) })
    and is_in_the_next_year(plan.starts, tx.now)
    and has_notice(tx, plan.starts)
    and daily_limit.is_under_the_limit(db, tx)
}

pub spec fn has_notice(tx: Tx, starts: Moment) -> Bool {
  tx.role >= Role.clerk.rank() or starts >= tx.now + 24h
}

pub spec fn is_in_the_next_year(starts: Moment, now: Moment) -> Bool {
  now < starts <= now + 24h * 366
}

pub fn check_takes_meetings(db: State, topic_id: Str) {
  topics.check_takes_meetings(db, topic_id)

  // Until then, board members would be taken for parents, and nothing would be refused.
  if db.board.is_empty() {
    fail calls.invalid("No meetings can be requested until the clerk has listed the board.")
  }
}

pub fn check_start(starts: Moment, now: Moment) {
  if starts <= now {
    fail calls.invalid("That time has already passed.", field: "starts")
  }

  if starts > now + 24h * most_days_ahead {
    fail calls.invalid("Choose a time in the next year.", field: "starts")
  }
}

pub fn is_too_soon(tx: Tx, starts: Moment) -> Bool {
  starts < tx.now + 1h * hours_of_notice and not access.actor(tx).is_clerk
}

pub fn check_notice(tx: Tx, starts: Moment) {
  if is_too_soon(tx, starts) {
    fail calls.invalid(
      "Give {hours_of_notice} hours' notice, or ask the clerk, who can book it sooner.",
      field: "starts",
    )
  }
}

// The key depends only on who asked for what, so asking again replaces the earlier refusal.
pub fn record_refusal(edit db: State, tx: Tx, topic_id: Str, attendees: Attendees) {
  request = codec.hex(sha256.sha256("{tx.user_id} {attendees.sorted().join(" ")}"))
  db.refusals.put((topic_id, request), Private(tx.user_id, Refusal { attendees, at: tx.now }))
}
