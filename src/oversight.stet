// What only the clerk sees: each topic's chains, how near they are to a majority, and the requests
// that were refused.
import server/backend { Now, User }
import ./access
import ./access { Viewer }
import ./account
import ./board { Person }
import ./chain { Chain }
import ./meetings { ListedMeeting }
import ./state { Attendees, State }
import ./topics

// Every meeting on every topic.
export query book(user: User, db: State, now: Now) -> List<ListedMeeting> {
  viewer = access.viewer(user)
  viewer.permit(:see_everything)
  meetings.listed(
    db,
    viewer,
    db.topics.all().keys().flat_map(id => viewer.meetings_on(db, id)),
    now,
  )
}

// `meetings` are in order of their start.
pub data ShownChain { people: List<Person>, meetings: List<ListedMeeting>, board_members: Int }

// The fullest chain comes first. `unlinked` are the board members who are in none.
pub data TopicChains { board_size: Size, chains: List<ShownChain>, unlinked: List<Person> }

export query chains(user: User, db: State, now: Now, topic_id: Text) -> TopicChains {
  viewer = access.viewer(user)
  viewer.permit(:see_everything)
  chains_on(db, viewer, topic_id, now)
}

fn chains_on(db: State, viewer: Viewer, topic_id: Str, now: Moment) -> TopicChains {
  seats = db.board_for(topics.find(db, topic_id))
  counted = counted_meetings(db, viewer, topic_id, now)
  found = chain.chains_in(groups_of(counted))
  TopicChains {
    board_size: seats.size,
    chains: found.map(it => shown(db, seats, it, counted)).sorted_by(it => -it.board_members),
    unlinked: board.persons(db, seats, seats.filter(id => not found.any(it => it.has(id)))),
  }
}

fn counted_meetings(db: State, viewer: Viewer, topic_id: Str, now: Moment) -> List<ListedMeeting> {
  all = meetings.listed(db, viewer, viewer.meetings_on(db, topic_id), now)
  all.filter(meeting => meeting.status is :upcoming | :held)
}

fn groups_of(listed: [ListedMeeting]) -> List<chain.Group> {
  listed.map(meeting => meeting.booking.attendees)
}

fn shown(db: State, seats: [Text], found: Chain, counted: [ListedMeeting]) -> ShownChain {
  ShownChain {
    people: board.persons(db, seats, found.everyone()),
    meetings: counted.filter(meeting => found.touches(meeting.booking.attendees)),
    board_members: found.count_from(seats),
  }
}

// `fullest` is the most board members in any one chain.
pub data Standing { topic_id: Text, chains: Int, meetings: Int, fullest: Int, refusals: Int }

// There's one for each open topic.
export query standings(user: User, db: State, now: Now) -> List<Standing> {
  viewer = access.viewer(user)
  viewer.permit(:see_everything)
  db.topics.all().keys().filter(id => db.is_open(id)).map(topic_id => {
    found = chains_on(db, viewer, topic_id, now).chains
    Standing {
      topic_id,
      chains: found.size,
      meetings: found.sum(it => Int(it.meetings.size)),
      fullest: found.first()?.board_members else 0,
      refusals: db.refusals.count_under(topic_id),
    }
  })
}

// `chain` has the meetings that a new one would link to, and the new one's people.
pub data Preview { board_size: Size, chain: ShownChain, is_majority: Bool }

// Members don't get this, since they could use it to map everyone's meetings and leave no trace.
export query preview(
  user: User,
  db: State,
  now: Now,
  topic_id: Text,
  attendees: Attendees,
) -> Preview {
  viewer = access.viewer(user)
  viewer.permit(:see_everything)
  seats = db.board_for(topics.find(db, topic_id))
  counted = counted_meetings(db, viewer, topic_id, now)
  found = chain.chain_from(attendees, groups_of(counted))
  Preview {
    board_size: seats.size,
    chain: shown(db, seats, found, counted),
    is_majority: found.is_majority_of(seats),
  }
}

pub data ShownRefusal {
  key id: Text,
  attendees: Attendees,
  people: List<Person>,
  requested_by: Text,
  at: Moment,
}

// The latest comes first.
export query refusals(user: User, db: State, topic_id: Text) -> List<ShownRefusal> {
  viewer = access.viewer(user)
  viewer.permit(:see_everything)
  seats = db.board_for(topics.find(db, topic_id))
  all = db.refusals.all().under(topic_id).to_list().map(((key, stored)) => {
    refusal = viewer.open_refusal(stored)
    ShownRefusal {
      id: key.1,
      attendees: refusal.attendees,
      people: board.persons(db, seats, refusal.attendees),
      requested_by: account.name_of(db, stored.owner),
      at: refusal.at,
    }
  })

  all.sorted_by(refusal => refusal.at).reversed()
}
