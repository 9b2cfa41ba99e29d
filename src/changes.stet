// Moving, canceling, bowing out of or putting back a meeting whose time is still ahead. Only
// putting one back can lengthen a chain, so that's tested for a majority as a request is.
import calls { Edit, Seen }
import server/backend { Tx }
import server/private_rows { Private }
import ../share/limits { fewest_people }
import ../share/occasion { Occasion }
import ./access
import ./access { MeetingAction, VisibleMeeting }
import ./answers { Answer }
import ./checks {
  check_board_is_listed, check_in_the_next_year, check_notice, check_people_are_available,
  check_topic_takes_meetings,
}
import ./daily_limit
import ./meetings { Booking }
import ./news_mail
import ./roles { Role }
import ./state { Attendees, Meeting, Plan, PutBack, Refusal, State }

export mutation move(
  edit db: State,
  edit tx: Tx,
  topic_id: Text,
  id: Text,
  change: Edit<Plan>,
  _occasion: Occasion = "",
) -> Plan {
  spec key = (topic_id, id)
  claim succeeds
    == (may_change(old db, old tx, key, :manage)
      and meeting_at(old db, key) is some(was)
      and change.over(was.plan) returns plan
      and checks.is_in_the_next_year(plan.starts, old tx.now)
      and (plan.starts >= was.plan.starts or checks.has_notice(old tx, plan.starts))
      and daily_limit.is_under_the_limit(old db, old tx))

  claim if succeeds {
    meeting_at(old db, key) is some(was)
      and change.over(was.plan) == result
      and is_only_change(old db, State { ..db, tallies: (old db).tallies }, key, Meeting {
        ..was,
        plan: result,
      })
  }

  var visible = find_changeable(db, tx, topic_id, id, :manage)
  plan = change.over(visible.meeting.plan)
  check_in_the_next_year(plan.starts, tx.now)
  if plan.starts < visible.meeting.plan.starts { check_notice(tx, plan.starts) }
  if plan != visible.meeting.plan {
    news_mail.tell(edit db.outbox, edit tx, visible.meeting.attendees, :moved)
  }

  visible.meeting.plan = plan
  save(edit db, visible)
  daily_limit.count(edit db, tx)
  plan
}

export mutation cancel(edit db: State, edit tx: Tx, seen: Seen<Booking>, _occasion: Occasion = "") {
  spec key = (seen.value.topic_id, seen.value.id)
  claim succeeds == (may_change(old db, old tx, key, :manage) and is_current(old db, seen.value))
  claim if succeeds {
    meeting_at(old db, key) is some(was)
      and is_only_change(old db, db, key, Meeting { ..was, canceled_by: old tx.user_id })
  }

  var visible = find_changeable(db, tx, seen.value.topic_id, seen.value.id, :manage)
  seen.check_unchanged(Booking(visible))
  visible.meeting.canceled_by = tx.user_id
  news_mail.tell(edit db.outbox, edit tx, visible.meeting.attendees, :canceled)
  save(edit db, visible)
}

export mutation bow_out(edit db: State, edit tx: Tx, seen: Seen<Booking>) {
  spec key = (seen.value.topic_id, seen.value.id)
  claim succeeds == (may_change(old db, old tx, key, :bow_out) and is_current(old db, seen.value))
  claim if succeeds {
    meeting_at(old db, key) is some(was)
      and meeting_at(db, key) is some(now)
      and is_only_change(old db, db, key, now)
      and has_left(was, now, old tx.user_id)
  }

  var visible = find_changeable(db, tx, seen.value.topic_id, seen.value.id, :bow_out)
  seen.check_unchanged(Booking(visible))
  spec as_it_was = visible.meeting
  prove meeting_at(db, key) == some(as_it_was)
  if visible.meeting.attendees.size == fewest_people {
    visible.meeting.canceled_by = tx.user_id
    news_mail.tell(edit db.outbox, edit tx, visible.meeting.attendees, :canceled)
  } else {
    staying = visible.meeting.attendees.filter(id => id != tx.user_id)
    visible.meeting.attendees = Attendees.of(staying) else panic("at least two are left")
    visible.meeting.bowed_out.push(tx.user_id)
  }

  prove has_left(as_it_was, visible.meeting, tx.user_id)
  save(edit db, visible)
}

export mutation put_back(
  edit db: State,
  edit tx: Tx,
  seen: Seen<Booking>,
  _occasion: Occasion = "",
) -> Answer {
  spec key = (seen.value.topic_id, seen.value.id)
  claim succeeds
    == (may_change(old db, old tx, key, :put_back)
      and (old db).board.size > 0
      and is_current(old db, seen.value)
      and (every id in seen.value.attendees { checks.can_be_named(old tx, id) })
      and checks.has_notice(old tx, seen.value.plan.starts)
      and daily_limit.is_under_the_limit(old db, old tx))

  claim if succeeds {
    (result is :would_be_majority)
      == (old db).would_have_majority_chain(key.0, seen.value.attendees)
  }

  // It's the same meeting under the same key, so no other changes and there's no second one.
  claim if succeeds and result is :accepted {
    meeting_at(old db, key) is some(was)
      and db.meetings.row(key)?.owner == (old db).meetings.row(key)?.owner
      and is_only_change(old db, State { ..db, tallies: (old db).tallies }, key, Meeting {
        ..was,
        canceled_by: none,
        put_back: PutBack { by: old tx.user_id, at: old tx.now },
      })
  }

  // One that's turned down stays canceled, and the refusal is kept for the clerk.
  claim if succeeds and result is :would_be_majority {
    identical(db, State { ..old db, refusals: db.refusals, tallies: db.tallies })
      and meeting_at(old db, key) is some(was)
      and any id: Text {
        db.refusals.row((key.0, id))
          == some(Private(old tx.user_id, Refusal { attendees: was.attendees, at: old tx.now }))
      }
  }

  var visible = find_changeable(db, tx, seen.value.topic_id, seen.value.id, :put_back)
  check_board_is_listed(db, :put_back)
  seen.check_unchanged(Booking(visible))
  Meeting { attendees, plan, .. } = visible.meeting
  check_people_are_available(db, tx, attendees)
  answer = answers.decide(edit db, tx, visible.topic_id, attendees, plan.starts, is_put_back: true)
  if answer is :would_be_majority { return answer }

  visible.meeting.canceled_by = none
  visible.meeting.put_back = PutBack { by: tx.user_id, at: tx.now }
  news_mail.tell(edit db.outbox, edit tx, visible.meeting.attendees, :put_back)
  db.meetings.put((visible.topic_id, visible.id), Private(visible.requester_id, visible.meeting))
  answer
}

// Returns a meeting that the user may do this to, if it isn't too late. It has to be canceled to be
// put back, and upcoming for anything else.
fn find_changeable(
  db: State,
  tx: Tx,
  topic_id: Str,
  id: Str,
  action: MeetingAction,
) -> VisibleMeeting {
  claim succeeds == may_change(db, tx, (topic_id, id), action)
  claim if succeeds {
    result.topic_id == topic_id and result.id == id and result.is_saved_in(db)
  }

  visible = access.actor(tx).meeting_for(db, topic_id, id, action)
  (is_canceled, is_put_back) = (visible.meeting.canceled_by is not none, action is :put_back)
  if is_canceled and not is_put_back { fail calls.invalid("This meeting has been canceled.") }
  if visible.meeting.displaced_by is not none { fail calls.invalid("This meeting was called off.") }
  check_topic_takes_meetings(db, topic_id)
  if is_put_back and not is_canceled { fail calls.invalid("This meeting isn't canceled.") }
  if visible.meeting.plan.starts <= tx.now { fail calls.invalid(too_late_to(action)) }
  visible
}

table too_late_to(action: MeetingAction) -> Str {
  :put_back           => "This meeting's time has come, so it stays canceled."
  :manage or :bow_out => "This meeting has begun, so it stays in the book until the topic is closed."
}

fn save(edit db: State, visible: VisibleMeeting) {
  proved require db.has_all_of((visible.topic_id, visible.id), visible.meeting.attendees)
  claim if (old db).is_valid() { db.is_valid() }
  claim is_only_change(old db, db, (visible.topic_id, visible.id), visible.meeting)

  db.amend((visible.topic_id, visible.id), Private(visible.requester_id, visible.meeting))
}

// ## What the claims above mean

spec fn may_change(db: State, tx: Tx, key: (Text, Text), action: MeetingAction) -> Bool {
  stored = db.meetings.row(key) else return false
  meeting = state.contents(stored)
  (attends, is_requester) = (meeting.attendees.has(tx.user_id), stored.owner == tx.user_id)
  has_the_right = match action {
    :manage => tx.role >= Role.clerk.rank() or (attends and is_requester)
    :bow_out => attends and not is_requester
    :put_back => meeting.canceled_by is some(canceler)
      and (tx.role >= Role.clerk.rank() or (attends and is_requester and canceler == tx.user_id))
      and not (meeting.attendees.size == 2
        and meeting.attendees.has(canceler)
        and canceler != stored.owner)
  }

  tx.role >= Role.member.rank()
    and has_the_right
    and db.takes_meetings(key.0)
    and meeting.displaced_by is none
    and (meeting.canceled_by is none or action is :put_back)
    and meeting.plan.starts > tx.now
}

spec fn meeting_at(db: State, key: (Text, Text)) -> Meeting? {
  state.contents(try db.meetings.row(key))
}

// The meeting still has the people and the plan that were on the screen.
spec fn is_current(db: State, seen: Booking) -> Bool {
  meeting_at(db, (seen.topic_id, seen.id)) is some(saved)
    and saved.attendees == seen.attendees
    and saved.plan == seen.plan
}

spec fn is_only_change(before: State, after: State, key: (Text, Text), amended: Meeting) -> Bool {
  meeting_at(after, key) == some(amended)
    and after.meetings.differs_only_at(before.meetings, key)
    and identical(after, State { ..before, meetings: after.meetings, outbox: after.outbox })
}

spec fn has_left(was: Meeting, now: Meeting, guest_id: Text) -> Bool {
  if was.attendees.size == 2 { return now == Meeting { ..was, canceled_by: guest_id } }
  now.attendees == was.attendees.filter(id => id != guest_id)
    and now.bowed_out == was.bowed_out + [guest_id]
    and now.plan == was.plan
    and now.canceled_by is none
}
