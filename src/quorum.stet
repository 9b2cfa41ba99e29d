// The rule that the app is for, in terms of what's saved: no chain on a topic that takes
// meetings holds a majority of the board. chain.stet says what a chain is.
part of state

// ## The rule

// Every meeting counts unless it was canceled or an entry called it off, whether it's past or still
// to come.
fn counted(stored: Private<Meeting>?) -> Group? {
  // The rule and the code both call this, so only this claim would notice a mistake in it.
  claim if stored is some(row)
      and opened(row).canceled_by is none
      and opened(row).displaced_by is none {
    result == some(opened(row).attendees)
  } else {
    result is none
  }

  meeting = opened(try stored)
  if meeting.stands() { copy meeting.attendees } else { none }
}

pub spec fn State.counts(self, topic_id: Text, group: Group) -> Bool {
  any key: (Text, Text) {
    key.0 == topic_id and counted(@meetings.row(key)) == some(group)
  }
}

pub spec fn State.is_chain_on(self, topic_id: Text, groups: [Group]) -> Bool {
  chain.is_chain(groups) and every group in groups { @counts(topic_id, group) }
}

spec fn State.is_majority_chain(self, board: [Text], topic_id: Text, groups: [Group]) -> Bool {
  @is_chain_on(topic_id, groups) and chain.is_a_majority(board, groups)
}

pub spec fn State.has_majority_chain(self, board: [Text], topic_id: Text) -> Bool {
  any groups: List<Group> { @is_majority_chain(board, topic_id, groups) }
}

// Some chain on the topic would hold a majority, if these people met as well.
pub spec fn State.would_have_majority_chain(self, topic_id: Text, newcomers: Group) -> Bool {
  any groups: List<Group> {
    (every group in groups { group == newcomers or @counts(topic_id, group) })
      and chain.is_chain(groups)
      and chain.is_a_majority(@board, groups)
  }
}

pub spec fn State.keeps_out_majorities(self, board: [Text]) -> Bool {
  every topic_id: Text {
    if @takes_meetings(topic_id) { not @has_majority_chain(board, topic_id) }
  }
}

spec fn State.has_no_stray_meetings(self) -> Bool {
  every key: (Text, Text) {
    if @meetings.row(key) is not none { @topics.row(key.0) is not none }
  }
}

pub spec fn State.is_valid(self) -> Bool {
  @keeps_out_majorities(@board) and @has_no_stray_meetings()
}

pub proof fn new_state_is_valid() { claim State {}.is_valid() }

pub fn State.is_open(self, topic_id: Str) -> Bool {
  claim result == (@topics.row(topic_id) is not none and @topics.row(topic_id)?.closing is none)

  @topics.get(topic_id) is some(topic) and topic.closing is none
}

pub fn State.takes_meetings(self, topic_id: Str) -> Bool {
  // If this were false by mistake, the rule would say nothing of that topic.
  claim result == (@is_open(topic_id) and @topics.row(topic_id)?.public_only is none)

  @topics.get(topic_id) is some(topic) and topic.closing is none and topic.public_only is none
}

// ## Testing for a majority

// In the order that the meetings were booked.
fn State.keys_on(self, topic_id: Str) -> List<(Text, Text)> {
  claim every key: (Text, Text) {
    result.has(key) == (key.0 == topic_id and @meetings.row(key) is not none)
  }

  claim every i in 0..result.size {
    every j in 0..i { result[i] != result[j] }
  }

  @meetings.all().under(topic_id).keys()
}

// The people in each of a topic's meetings that count.
fn State.groups_on(self, topic_id: Str) -> List<Group> {
  claim every group: Group { result.has(group) == @counts(topic_id, group) }

  @keys_on(topic_id).filter_map(key => counted(@meetings.get(key)))
}

fn State.reaches_majority(self, board: [Text], topic_id: Str) -> Bool {
  claim result == @has_majority_chain(board, topic_id)

  chain.reaches_majority(board, @groups_on(topic_id))
}

// The topics that take meetings, and where a chain would hold a majority if this were the board.
pub fn State.topics_with_majority(self, board: [Text]) -> List<Text> {
  claim result.is_empty() == @keeps_out_majorities(board)
  claim every id: Text {
    result.has(id) == (@takes_meetings(id) and @has_majority_chain(board, id))
  }

  @topics.all().keys().filter(id => @takes_meetings(id) and @reaches_majority(board, id))
}

pub fn State.would_reach_majority(self, topic_id: Str, newcomers: Group) -> Bool {
  claim result == @would_have_majority_chain(topic_id, newcomers)

  chain.reaches_majority(@board, @groups_on(topic_id) + [newcomers])
}

// ## Changing a meeting

// The meeting that's saved under this key counts, and has each of these people in it.
pub spec fn State.has_all_of(self, key: (Text, Text), people: Group) -> Bool {
  @meetings.row(key) is some(stored)
    and contents(stored).stands()
    and every person in people { contents(stored).attendees.has(person) }
}

// Saves a change to a meeting. If it has gained nobody, no chain can have become a majority.
pub fn State.amend(edit self, key: (Text, Text), amended: Private<Meeting>) {
  claim if (old self).is_valid() and (old self).has_all_of(key, contents(amended).attendees) {
    @is_valid()
  }

  spec before = self
  @meetings.put(key, amended)
  proof fewer_people_link_no_more(before, self, key)
}

proof fn fewer_people_link_no_more(before: State, after: State, key: (Text, Text)) {
  require after.meetings.differs_only_at(before.meetings, key)
  claim every topic_id: Text {
    if gained_nobody(before, after, key) and after.has_majority_chain(after.board, topic_id) {
      before.has_majority_chain(after.board, topic_id)
    }
  }

  prove every topic_id: Text {
    every groups: List<Group> {
      if gained_nobody(before, after, key)
          and after.is_majority_chain(after.board, topic_id, groups) {
        before.has_majority_chain(after.board, topic_id)
      }
    }
  } by {
    was_a_chain_before(before, after, key, topic_id, groups)
  }
}

spec fn gained_nobody(before: State, after: State, key: (Text, Text)) -> Bool {
  if counted(after.meetings.row(key)) is some(fewer) {
    counted(before.meetings.row(key)) is some(more) and every person in fewer { more.has(person) }
  }
}

// A chain that has the amended meeting is still a chain with the earlier one in its place.
proof fn was_a_chain_before(
  before: State,
  after: State,
  key: (Text, Text),
  topic_id: Text,
  groups: List<Group>,
) {
  require after.meetings.differs_only_at(before.meetings, key), gained_nobody(before, after, key)
  require after.is_majority_chain(after.board, topic_id, groups), groups.size <= Size.max_items()
  claim before.has_majority_chain(after.board, topic_id)

  amended = if key.0 == topic_id { counted(after.meetings.row(key)) } else { none }
  original = counted(before.meetings.row(key)) else []
  earlier = groups.map(group => if amended == some(group) { original } else { group })
  prove every group in groups { amended == some(group) or before.counts(topic_id, group) }
  prove every i in 0..groups.size { before.counts(topic_id, earlier[i]) }
  chain.survives_more_people(after.board, groups, earlier)
  prove before.is_majority_chain(after.board, topic_id, earlier)
}
