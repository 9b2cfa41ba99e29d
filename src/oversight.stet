// What only the clerk sees: each topic's chains, how near they are to a majority, and the requests
// that were refused.
part true_picture

import server/backend { Now, User }
import ./access
import ./access { Viewer }
import ./account
import ./board { Person }
import ./causes
import ./chain { Chain, Group }
import ./meetings { ListedMeeting }
import ./reports
import ./state { Attendees, Board, State }
import ./topics

// Every meeting on every topic.
export query book(user: User, db: State, now: Now) -> List<ListedMeeting> {
  viewer = access.viewer(user)
  viewer.permit(:see_everything)
  meetings.listed(
    db,
    viewer,
    db.topics.all().keys().flat_map(id => viewer.meetings_on(db, id)),
    now,
  )
}

// `meetings` are in order of their start.
pub data ShownChain { people: List<Person>, meetings: List<ListedMeeting>, board_members: Int }

// The fullest chain comes first. `unlinked` are the board members who are in none.
pub data TopicChains { board_size: Size, chains: List<ShownChain>, unlinked: List<Person> }

export query chains(user: User, db: State, now: Now, topic_id: Text) -> TopicChains {
  claim if succeeds and db.takes_meetings(topic_id) { result.is_true_of(db, topic_id) }

  viewer = access.viewer(user)
  viewer.permit(:see_everything)
  chains_on(db, viewer, topic_id, now)
}

fn chains_on(db: State, viewer: Viewer, topic_id: Str, now: Moment) -> TopicChains {
  claim if succeeds and viewer.is_clerk and db.takes_meetings(topic_id) {
    result.is_true_of(db, topic_id)
  }

  claim if succeeds {
    every it in result.chains { it.board_members <= result.chains[0].board_members }
  }

  seats = db.board_for(topics.find(db, topic_id))
  counted = counted_meetings(db, viewer, topic_id, now)
  groups = groups_of(counted)
  found = chain.chains_in(groups)
  spec is_as_ruled = viewer.is_clerk and db.takes_meetings(topic_id)
  prove if is_as_ruled {
    every group: Group { groups.has(group) == db.counts(topic_id, group) }
  }

  prove every it in found {
    if is_as_ruled { shown(db, seats, it, counted).is_true_of(db, topic_id) }
  } by {
    prove db.is_chain_on(topic_id, it.groups)
    prove every id: Text {
      shown(db, seats, it, counted).has(id) == chain.is_in(it.groups, id)
    }
  }

  TopicChains {
    board_size: seats.size,
    chains: found.map(it => shown(db, seats, it, counted)).sorted_by(it => -it.board_members),
    unlinked: board.persons(db, seats, seats.filter(id => not found.any(it => it.has(id)))),
  }
}

fn counted_meetings(db: State, viewer: Viewer, topic_id: Str, now: Moment) -> List<ListedMeeting> {
  // This goes by each meeting's status, and finds the very meetings that the rule counts.
  claim if viewer.is_clerk and db.takes_meetings(topic_id) {
    every group: Group {
      (any meeting in result { meeting.booking.attendees == group }) == db.counts(topic_id, group)
    }
  }

  visible = viewer.meetings_on(db, topic_id)
  prove every it in visible {
    if it.meeting.stands() { db.counts(topic_id, it.meeting.attendees) }
  }

  all = meetings.listed(db, viewer, visible, now)
  prove every meeting in all {
    if meeting.status is :upcoming | :held { db.counts(topic_id, meeting.booking.attendees) }
  }

  all.filter(meeting => meeting.status is :upcoming | :held)
}

pub fn groups_of(listed: [ListedMeeting]) -> List<Group> {
  listed.map(meeting => meeting.booking.attendees)
}

pub fn shown(db: State, seats: [Text], found: Chain, counted: [ListedMeeting]) -> ShownChain {
  claim every id: Text { result.has(id) == found.has(id) }
  claim result.is_counted_by(seats)
  claim every group: Group {
    result.has_meeting(group)
      == (found.touches(group) and any meeting in counted { meeting.booking.attendees == group })
  }

  ShownChain {
    people: board.persons(db, seats, found.everyone()),
    meetings: counted.filter(meeting => found.touches(meeting.booking.attendees)),
    board_members: found.count_from(seats),
  }
}

// `fullest` is the most board members in any one chain. `majority` is who made it public only.
pub data Standing {
  topic_id: Text,
  board_size: Size,
  chains: Int,
  meetings: Int,
  fullest: Int,
  refusals: Int,
  majority: List<Person>,
}

// There's one for each open topic.
export query standings(user: User, db: State, now: Now) -> List<Standing> {
  claim if succeeds {
    every it in result {
      if db.takes_meetings(it.topic_id) { is_fullest(db, it.topic_id, it.fullest) }
    }
  }

  claim every topic_id: Text {
    if succeeds {
      db.is_open(topic_id) == any it in result { it.topic_id == topic_id }
    }
  }

  viewer = access.viewer(user)
  viewer.permit(:see_everything)
  db.topics.all().keys().filter(id => db.is_open(id)).map(id => standing(db, viewer, id, now))
}

fn standing(db: State, viewer: Viewer, topic_id: Str, now: Moment) -> Standing {
  claim if succeeds { result.topic_id == topic_id }
  claim if succeeds and viewer.is_clerk and db.takes_meetings(topic_id) {
    is_fullest(db, topic_id, result.fullest)
  }

  picture = chains_on(db, viewer, topic_id, now)
  found = picture.chains
  prove every other: List<Group> {
    if viewer.is_clerk and db.takes_meetings(topic_id) and db.is_chain_on(topic_id, other) {
      board_members_in(db, other) <= (found.first()?.board_members else 0)
    }
  } by {
    is_within_one_shown(db, topic_id, picture, other)
  }

  Standing {
    topic_id,
    board_size: picture.board_size,
    chains: found.size,
    meetings: found.sum(it => Int(it.meetings.size)),
    fullest: found.first()?.board_members else 0,
    refusals: db.refusals.count_under(topic_id),
    majority: causes.cause_of(db, viewer, topic_id)?.majority else [],
  }
}

// `chain` has the meetings that a new one would link to, and the new one's people.
pub data Preview { board_size: Size, chain: ShownChain, is_majority: Bool }

// Members don't get this, since they could use it to map everyone's meetings and leave no trace.
export query preview(
  user: User,
  db: State,
  now: Now,
  topic_id: Text,
  attendees: Attendees,
) -> Preview {
  // `send` claims the same of its answer, so a request that follows gets what this predicts.
  claim if succeeds and db.is_valid() and db.takes_meetings(topic_id) {
    result.is_majority == db.would_have_majority_chain(topic_id, attendees)
  }

  viewer = access.viewer(user)
  viewer.permit(:see_everything)
  seats = db.board_for(topics.find(db, topic_id))
  counted = counted_meetings(db, viewer, topic_id, now)
  groups = groups_of(counted)
  found = chain.chain_from(attendees, groups)
  proof chain.only_its_own_chain_matters(seats, groups, attendees, found)
  prove if db.takes_meetings(topic_id) {
    every group: Group { groups.has(group) == db.counts(topic_id, group) }
  }

  prove if db.takes_meetings(topic_id) and db.is_valid() {
    not chain.has_majority_chain(seats, groups)
  }

  prove if db.takes_meetings(topic_id) {
    chain.has_majority_chain(seats, groups + [attendees])
      == db.would_have_majority_chain(topic_id, attendees)
  }

  Preview {
    board_size: seats.size,
    chain: shown(db, seats, found, counted),
    is_majority: found.is_majority_of(seats),
  }
}

// A topic that a new board would make public only. `upcoming` meetings would be called off, and
// `lapsing` reports would lapse.
pub data Warning {
  key topic_id: Text,
  title: Text,
  majority: List<Person>,
  upcoming: Int,
  lapsing: Int,
}

// What the clerk has to confirm, to save this board.
export query warnings(user: User, db: State, now: Now, seats: Board) -> List<Warning> {
  warnings_for(db, access.viewer(user), seats, now)
}

pub fn warnings_for(db: State, viewer: Viewer, seats: [Text], now: Moment) -> List<Warning> {
  claim succeeds == viewer.is_clerk
  claim every id: Text {
    if succeeds {
      (any it in result { it.topic_id == id })
        == (db.takes_meetings(id) and db.has_majority_chain(seats, id))
    }
  }

  viewer.permit(:see_everything)
  db.topics_with_majority(seats).map(id => warning(db, viewer, seats, id, now))
}

fn warning(db: State, viewer: Viewer, seats: [Text], topic_id: Str, now: Moment) -> Warning {
  topic = db.topics.get(topic_id) else panic("a topic that has a majority exists")
  counted = counted_meetings(db, viewer, topic_id, now)
  Warning {
    topic_id,
    title: topic.title,
    majority: board.persons(db, seats, chain.majority_among(seats, groups_of(counted))),
    upcoming: counted.count(meeting => meeting.status is :upcoming),
    lapsing: reports.waiting_on(db, viewer, topic_id),
  }
}

pub data ShownRefusal {
  key id: Text,
  attendees: Attendees,
  people: List<Person>,
  requested_by: Text,
  at: Moment,
}

// The latest comes first.
export query refusals(user: User, db: State, topic_id: Text) -> List<ShownRefusal> {
  viewer = access.viewer(user)
  viewer.permit(:see_everything)
  seats = db.board_for(topics.find(db, topic_id))
  all = db.refusals.all().under(topic_id).to_list().map(((key, stored)) => {
    refusal = viewer.open_refusal(stored)
    ShownRefusal {
      id: key.1,
      attendees: refusal.attendees,
      people: board.persons(db, seats, refusal.attendees),
      requested_by: account.name_of(db, stored.owner),
      at: refusal.at,
    }
  })

  all.sorted_by(refusal => refusal.at).reversed()
}
