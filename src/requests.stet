// Requesting a meeting. A request is tested and booked in one change, and changes take effect one
// at a time, so of two that arrive together the second is tested against the first.
import server/backend { Tx }
import server/private_rows { Private }
import ./access
import ./answers { Answer }
import ./checks {
  check_board_is_listed, check_in_the_next_year, check_people_are_available,
  check_topic_takes_meetings,
}
import ./daily_limit
import ./news_mail
import ./roles { Role }
import ./state { Meeting, Plan, Refusal, State }

pub type Attendees = state.Attendees

export mutation send(
  edit db: State,
  edit tx: Tx,
  topic_id: Text,
  attendees: Attendees,
  plan: Plan,
) -> Answer {
  // Every request that's in order gets an answer, and is only turned down for a real majority.
  claim succeeds == is_in_order(old db, old tx, topic_id, attendees, plan)
  claim if succeeds {
    (result is :would_be_majority) == (old db).would_have_majority_chain(topic_id, attendees)
  }

  // One that's accepted adds this meeting to this topic, and changes nothing else in the book.
  claim if succeeds and result is :accepted {
    identical(db, State { ..old db, meetings: db.meetings, tallies: db.tallies, outbox: db.outbox })
      and any id: Text {
        (old db).meetings.row((topic_id, id)) is none
          and db.meetings.differs_only_at((old db).meetings, (topic_id, id))
          and db.meetings.row((topic_id, id))
            == some(Private(old tx.user_id, Meeting { attendees, plan }))
      }
  }

  // One that's turned down books nothing, and is kept for the clerk.
  claim if succeeds and result is :would_be_majority {
    identical(db, State { ..old db, refusals: db.refusals, tallies: db.tallies }) and any id: Text {
      db.refusals.differs_only_at((old db).refusals, (topic_id, id))
        and db.refusals.row((topic_id, id))
          == some(Private(old tx.user_id, Refusal { attendees, at: old tx.now }))
    }
  }

  access.actor(tx).check_may_request(attendees)
  check_topic_takes_meetings(db, topic_id)
  check_board_is_listed(db, :request)
  check_people_are_available(db, tx, attendees)
  check_in_the_next_year(plan.starts, tx.now)
  answer = answers.decide(edit db, tx, topic_id, attendees, plan.starts)
  if answer is :would_be_majority { return answer }

  db.meetings.insert((topic_id, tx.new_id()), Private(tx.user_id, Meeting { attendees, plan }))
  news_mail.tell(edit db.outbox, edit tx, attendees, :booked)
  answer
}

// All that README.md asks of a request, apart from not making a majority.
spec fn is_in_order(db: State, tx: Tx, topic_id: Text, attendees: [Text], plan: Plan) -> Bool {
  tx.role >= Role.member.rank()
    and (attendees.has(tx.user_id) or tx.role >= Role.clerk.rank())
    and db.takes_meetings(topic_id)
    and db.board.size > 0
    and (every id in attendees { checks.can_be_named(tx, id) })
    and checks.is_in_the_next_year(plan.starts, tx.now)
    and checks.has_notice(tx, plan.starts)
    and daily_limit.is_under_the_limit(db, tx)
}
