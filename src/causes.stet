// Why a topic is public only, and who made its majority. Only the clerk sees this.
import server/backend { User }
import ./access
import ./access { Viewer, VisibleReport }
import ./board { Person }
import ./chain
import ./meetings
import ./oversight { ShownChain }
import ./reports { ListedReport }
import ./state { State }
import ./topics

// `chain` has the held meetings that the conversation linked, and its own people.
pub data Breach { report: ListedReport, chain: ShownChain }

// If there's no `breach`, the cause was an election.
pub data ShownCause { majority: List<Person>, board_size: Size, breach: Breach? }

// This is none unless the topic is public only, and its cause was kept.
export query of_topic(user: User, db: State, topic_id: Text) -> ShownCause? {
  cause_of(db, access.viewer(user), topic_id)
}

pub fn cause_of(db: State, viewer: Viewer, topic_id: Str) -> ShownCause? {
  claim if succeeds { viewer.is_clerk }

  viewer.permit(:see_everything)
  public_only = try topics.find(db, topic_id).public_only
  match try public_only.cause {
    :election(seats) => {
      // The meetings that it called off counted toward the majority, though they're in no chain
      // now.
      counted = viewer.meetings_on(db, topic_id).filter(it => it.meeting.stands())
      ids = chain.majority_among(seats, counted.map(it => it.meeting.attendees))
      ShownCause { majority: board.persons(db, seats, ids), board_size: seats.size, breach: none }
    }
    :breach(report_id) => {
      visible = viewer.report_for(db, topic_id, report_id)
      found = breach_of(db, viewer, visible, public_only.since)
      ShownCause {
        majority: found.people.filter(person => person.is_on_board),
        board_size: public_only.board.size,
        breach: Breach { report: reports.describe(db, viewer, visible), chain: found },
      }
    }
  }
}

// The chain that a reported conversation forms with the meetings that had begun by `then`.
pub fn breach_of(db: State, viewer: Viewer, visible: VisibleReport, then: Moment) -> ShownChain {
  listed = meetings.listed(db, viewer, viewer.meetings_on(db, visible.topic_id), then)
  held = listed.filter(meeting => meeting.status is :held)
  found = chain.chain_from(visible.report.attendees, oversight.groups_of(held))
  oversight.shown(db, db.board_for(topics.find(db, visible.topic_id)), found, held)
}
