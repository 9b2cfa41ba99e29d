// The rule that the app is for, in terms of what's saved: no chain on an open topic holds a
// majority of the board. chain.stet says what a chain is.
part of state

// Every meeting counts unless it was canceled, whether it's past or still to come.
fn counted(stored: Private<Meeting>?) -> Group? {
  meeting = opened(try stored)
  if meeting.canceled_by is none { copy meeting.attendees } else { none }
}

spec fn State.counts(self, topic_id: Text, group: Group) -> Bool {
  any key: (Text, Text) {
    key.0 == topic_id and counted(@meetings.row(key)) == some(group)
  }
}

spec fn State.has_majority_chain(self, board: [Text], topic_id: Text) -> Bool {
  any groups: List<Group> {
    (every group in groups { @counts(topic_id, group) })
      and chain.is_chain(groups)
      and chain.is_a_majority(board, groups)
  }
}

spec fn State.keeps_out_majorities(self, board: [Text]) -> Bool {
  every topic_id: Text {
    if @is_open(topic_id) { not @has_majority_chain(board, topic_id) }
  }
}

spec fn State.has_no_stray_meetings(self) -> Bool {
  every key: (Text, Text) {
    if @meetings.row(key) is not none { @topics.row(key.0) is not none }
  }
}

spec fn State.is_valid(self) -> Bool { @keeps_out_majorities(@board) and @has_no_stray_meetings() }

pub proof fn new_state_is_valid() { claim State {}.is_valid() }

pub fn State.is_open(self, topic_id: Str) -> Bool {
  @topics.get(topic_id) is some(topic) and topic.closing is none
}

// The people in each of a topic's meetings that count.
fn State.groups_on(self, topic_id: Str) -> List<Group> {
  claim every group: Group { result.has(group) == @counts(topic_id, group) }

  keys = @meetings.all().under(topic_id).keys()
  prove every key: (Text, Text) {
    keys.has(key) == (key.0 == topic_id and @meetings.row(key) is not none)
  }

  keys.filter_map(key => counted(@meetings.get(key)))
}

fn State.reaches_majority(self, board: [Text], topic_id: Str) -> Bool {
  claim result == @has_majority_chain(board, topic_id)

  chain.reaches_majority(board, @groups_on(topic_id))
}

// The open topics on which some chain would hold a majority, if this were the board.
pub fn State.topics_with_majority(self, board: [Text]) -> List<Text> {
  claim result.is_empty() == @keeps_out_majorities(board)

  @topics.all().keys().filter(id => @is_open(id) and @reaches_majority(board, id))
}

// Whether some chain on the topic would hold a majority, if these people met as well.
pub fn State.would_reach_majority(self, topic_id: Str, newcomers: Group) -> Bool {
  claim result == any groups: List<Group> {
    (every group in groups { group == newcomers or @counts(topic_id, group) })
      and chain.is_chain(groups)
      and chain.is_a_majority(@board, groups)
  }

  chain.reaches_majority(@board, @groups_on(topic_id) + [newcomers])
}
