// The clerk enters a report. What that does is worked out and saved in one change, so of two
// changes that arrive together the second is tested against the first.
import calls
import codec
import json { Json }
import sha256
import server/backend { Now, Tx, User }
import server/private_rows { Private }
import ./access
import ./access { Viewer, VisibleMeeting, VisibleReport }
import ./board { Person }
import ./causes
import ./checks { check_board_is_listed }
import ./news_mail
import ./reports
import ./roles { Role }
import ./state { Consequence, LateEntry, Meeting, Report, State }
import ./topics

pub data CalledOff { key id: Text, starts: Moment, people: List<Person> }

CalledOff is Json

// What the clerk is shown before entering a report. `lapsing` other reports would lapse.
pub data Effect {
  breach_by: List<Person>?,
  called_off: List<CalledOff>,
  lapsing: Int,
  digest: Text,
}

// The clerk confirms a digest, since thousands of meetings wouldn't fit in a request.
pub fn Effect.new(breach_by: List<Person>?, called_off: List<CalledOff>, lapsing: Int) -> Effect {
  digest = codec.hex(sha256.sha256(json.encode((breach_by, called_off, lapsing))))
  Effect { breach_by, called_off, lapsing, digest }
}

export query effect(user: User, db: State, now: Now, topic_id: Text, id: Text) -> Effect {
  claim if succeeds {
    user.role >= Role.clerk.rank()
      and db.board.size > 0
      and (result.breach_by is not none) == is_breach_at(db, (topic_id, id), now)
  }

  viewer = access.viewer(user)
  waiting = reports.find_waiting(db, viewer, topic_id, id)
  check_board_is_listed(db, :entry)
  effect_of(db, viewer, waiting, db.consequence_of(topic_id, waiting.report.attendees, now), now)
}

fn effect_of(
  db: State,
  viewer: Viewer,
  waiting: VisibleReport,
  consequence: Consequence,
  now: Moment,
) -> Effect {
  claim if succeeds { (result.breach_by is not none) == (consequence is :breach) }

  called_off = called_off_by(db, viewer, waiting.topic_id, consequence, now).map(it => CalledOff {
    id: it.id,
    starts: it.meeting.plan.starts,
    people: board.persons(db, db.board, it.meeting.attendees),
  })

  if consequence is not :breach { return Effect(none, called_off, 0) }
  majority = causes.breach_of(db, viewer, waiting, now).people.filter(person => person.is_on_board)
  Effect(majority, called_off, reports.waiting_on(db, viewer, waiting.topic_id) - 1)
}

// In the order that they were booked.
fn called_off_by(
  db: State,
  viewer: Viewer,
  topic_id: Str,
  consequence: Consequence,
  now: Moment,
) -> List<VisibleMeeting> {
  upcoming = topics.upcoming_on(db, viewer, topic_id, now)
  :displaces(ids) = consequence else return upcoming
  displaced = Set.of(ids)
  upcoming.filter(it => displaced.has(it.id))
}

// `confirmed` is the digest of the Effect that the clerk was shown.
export mutation enter(edit db: State, edit tx: Tx, topic_id: Text, id: Text, confirmed: Text) {
  spec key = (topic_id, id)
  claim if succeeds {
    old tx.role >= Role.clerk.rank()
      and (old db).board.size > 0
      and reports.is_waiting(old db, key)
      and reports.is_decided(old db, db, old tx, key, :entered)
  }

  // A breach makes just its topic public only, and changes no meeting.
  claim if succeeds and is_breach_at(old db, key, old tx.now) {
    identical(db, State { ..old db, reports: db.reports, topics: db.topics, outbox: db.outbox })
      and every other: Text {
        db.topics.row(other)
          == if other == topic_id {
            topics.as_public_only(old db, other, old tx.now, :breach(id))
          } else {
            (old db).topics.row(other)
          }
      }
  }

  // Anything else becomes a meeting, and changes no topic.
  claim if succeeds and not is_breach_at(old db, key, old tx.now) {
    identical(db, State { ..old db, reports: db.reports, meetings: db.meetings, outbox: db.outbox })
      and (old db).meetings.row(key) is none
      and db.meetings.row(key) == as_meeting(old db, old tx, key)
      and not db.has_majority_chain(db.board, topic_id)
  }

  // No other meeting changes, unless it hasn't begun and would make a majority with those that
  // stand.
  claim every other: (Text, Text) {
    if succeeds and other != key and db.meetings.row(other) != (old db).meetings.row(other) {
      other.0 == topic_id
        and (old db).is_upcoming(other, old tx.now)
        and (old db).meetings.row(other) is some(was)
        and db.meetings.row(other)
          == some(Private(was.owner, Meeting { ..state.contents(was), displaced_by: id }))
        and db.would_have_majority_chain(topic_id, state.contents(was).attendees)
    }
  }

  claim if succeeds and (old db).is_valid() { db.is_valid() }

  viewer = access.actor(tx)
  waiting = reports.find_waiting(db, viewer, topic_id, id)
  check_board_is_listed(db, :entry)
  consequence = db.consequence_of(topic_id, waiting.report.attendees, tx.now)
  effect = effect_of(db, viewer, waiting, consequence, tx.now)
  if effect.digest != confirmed {
    fail calls.invalid("Confirm what entering this report would do.").with_code("unconfirmed")
  }

  match consequence {
    :breach => topics.make_public_only(edit db, edit tx, [topic_id], :breach(id))
    :displaces(ids) => {
      let_down = effect.called_off.flat_map(meeting => meeting.people.map(it => copy it.id))
      news_mail.tell(edit db.outbox, edit tx, Set.of(let_down).keys(), :displaced)
      Report { attendees, plan, .. } = waiting.report
      entered_late = LateEntry { by: tx.user_id, at: tx.now }
      meeting = Private(waiting.reporter_id, Meeting { attendees, plan, entered_late })
      db.enter_late((topic_id, id), meeting, ids)
    }
  }

  prove waiting.is_saved_in(db)
  reports.decide(edit db, tx, waiting, :entered)
  news_mail.tell_with_clerks(edit db.outbox, edit tx, waiting.report.attendees, :entered)
}

spec fn is_breach_at(db: State, key: (Text, Text), now: Moment) -> Bool {
  db.reports.row(key) is some(stored) and db.is_breach(key.0, state.contents(stored).attendees, now)
}

spec fn as_meeting(db: State, tx: Tx, key: (Text, Text)) -> Private<Meeting>? {
  stored = try db.reports.row(key)
  Report { attendees, plan, .. } = state.contents(stored)
  entered_late = LateEntry { by: tx.user_id, at: tx.now }
  Private(stored.owner, Meeting { attendees, plan, entered_late })
}
