// Why a topic is public only, and who made its majority. Only the clerk sees this.
import server/backend { User }
import ./access
import ./access { Filed, Viewer }
import ./board { Person }
import ./chain
import ./meetings
import ./oversight { ShownChain }
import ./state { State }
import ./topics

pub data ShownCause { majority: List<Person>, board_size: Size }

// This is none unless the topic is public only, and its cause was kept.
export query of_topic(user: User, db: State, topic_id: Text) -> ShownCause? {
  cause_of(db, access.viewer(user), topic_id)
}

pub fn cause_of(db: State, viewer: Viewer, topic_id: Str) -> ShownCause? {
  claim if succeeds { viewer.is_clerk }

  viewer.permit(:see_everything)
  public_only = try topics.find(db, topic_id).public_only
  some(:election(seats)) = public_only.cause else return none

  // The meetings that it called off counted toward that majority, though they're in no chain now.
  counted = viewer.meetings_on(db, topic_id).filter(entry => entry.meeting.stands())
  majority = chain.majority_among(seats, counted.map(entry => entry.meeting.attendees))
  ShownCause { majority: board.persons(db, seats, majority), board_size: seats.size }
}

// The chain that a reported conversation forms with the meetings that had begun by `then`.
pub fn breach_of(db: State, viewer: Viewer, filed: Filed, then: Moment) -> ShownChain {
  listed = meetings.listed(db, viewer, viewer.meetings_on(db, filed.topic_id), then)
  held = listed.filter(meeting => meeting.status is :held)
  found = chain.chain_from(filed.report.attendees, oversight.groups_of(held))
  oversight.shown(db, db.board_for(topics.find(db, filed.topic_id)), found, held)
}
