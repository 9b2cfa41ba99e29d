// Meetings as they're shown: a member's own, and all of them for the clerk.
import server/backend { Now, User }
import ./access
import ./access { Viewer, VisibleMeeting }
import ./account
import ./board { Person }
import ./state { Meeting, State, Topic }

pub type Plan = state.Plan

// A meeting is called off if its topic becomes public only or is closed before it begins, or if an
// entry displaces it.
pub type Status = upcoming | held | canceled | called_off

// What someone's decision to cancel, bow out or put it back depends on.
pub data Booking { key id: Text, topic_id: Text, plan: Plan, attendees: List<Text> }

// Who did something to a meeting, by name, and when.
pub data Stamp { by: Text, at: Moment }

// If it was entered late, `requested_by` is who reported it.
pub data ListedMeeting {
  booking: Booking,
  topic: Text,
  is_public_only: Bool,
  status: Status,
  people: List<Person>,
  requested_by: Text,
  canceled_by: Text?,
  bowed_out: List<Text>,
  entered_late: Stamp?,
  put_back: Stamp?,
  is_displaced: Bool,
  may_manage: Bool,
  may_bow_out: Bool,
  may_put_back: Bool,
}

pub fn status_of(meeting: Meeting, topic: Topic, now: Moment) -> Status {
  if meeting.canceled_by is not none { return :canceled }
  if meeting.displaced_by is not none { return :called_off }
  if topic.public_only is some(it) and it.since < meeting.plan.starts { return :called_off }
  if topic.closing is some(closing) and closing.at < meeting.plan.starts { return :called_off }
  if meeting.plan.starts <= now { :held } else { :upcoming }
}

pub fn Booking.new(visible: VisibleMeeting) -> Booking {
  VisibleMeeting { id, topic_id, meeting, .. } = visible
  Booking { id, topic_id, plan: meeting.plan, attendees: meeting.attendees }
}

pub spec fn ListedMeeting.shows(self, visible: VisibleMeeting, db: State, now: Moment) -> Bool {
  @booking.attendees == visible.meeting.attendees
    and db.topics.row(visible.topic_id) is some(topic)
    and @status == status_of(visible.meeting, topic, now)
}

// Returns them in order of their start.
pub fn listed(
  db: State,
  viewer: Viewer,
  found: [VisibleMeeting],
  now: Moment,
) -> List<ListedMeeting> {
  claim every shown in result {
    any visible in found { shown.shows(visible, db, now) }
  }

  claim every visible in found {
    any shown in result { shown.shows(visible, db, now) }
  }

  found.map(visible => describe(db, viewer, visible, now)).sorted_by(it => it.booking.plan.starts)
}

fn describe(db: State, viewer: Viewer, visible: VisibleMeeting, now: Moment) -> ListedMeeting {
  claim result.shows(visible, db, now)

  meeting = visible.meeting
  topic = db.topics.get(visible.topic_id) else panic("a meeting's topic exists")
  status = status_of(meeting, topic, now)
  ListedMeeting {
    booking: Booking(visible),
    topic: topic.title,
    is_public_only: topic.public_only is not none,
    status,
    people: board.persons(db, db.board_for(topic), meeting.attendees),
    requested_by: account.name_of(db, visible.requester_id),
    canceled_by: meeting.canceled_by.map(id => Text(account.name_of(db, id))),
    bowed_out: meeting.bowed_out.map(id => Text(account.name_of(db, id))),
    entered_late: meeting.entered_late.map(it => Stamp {
      by: account.name_of(db, it.by),
      at: it.at,
    }),
    put_back: meeting.put_back.map(it => Stamp { by: account.name_of(db, it.by), at: it.at }),
    is_displaced: meeting.displaced_by is not none,
    may_manage: status is :upcoming and viewer.objection(visible, :manage) is none,
    may_bow_out: status is :upcoming and viewer.objection(visible, :bow_out) is none,

    // This mustn't depend on the chains, or a member could watch them through the button.
    may_put_back: status is :canceled
      and meeting.plan.starts > now
      and db.takes_meetings(visible.topic_id)
      and viewer.objection(visible, :put_back) is none,
  }
}

// The meetings that the user attends, and for a clerk those that they booked for others.
export query mine(user: User, db: State, now: Now) -> List<ListedMeeting> {
  viewer = access.viewer(user)
  listed(db, viewer, viewer.own_meetings(db), now)
}
