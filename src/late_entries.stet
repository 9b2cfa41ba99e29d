// What entering a report does to a topic's meetings, in terms of what's saved.
part of state

// ## What an entry has to do

// The people in a meeting that counts and has begun.
fn held(stored: Private<Meeting>?, now: Moment) -> Group? {
  claim result
    == if stored is some(row) and opened(row).plan.starts <= now { counted(stored) } else { none }

  if opened(try stored).plan.starts <= now { counted(stored) } else { none }
}

spec fn State.has_held(self, topic_id: Text, group: Group, now: Moment) -> Bool {
  any key: (Text, Text) {
    key.0 == topic_id and held(@meetings.row(key), now) == some(group)
  }
}

// With the meetings that have begun, a conversation of these people makes a majority.
pub spec fn State.is_breach(self, topic_id: Text, people: Group, now: Moment) -> Bool {
  any groups: List<Group> {
    (every group in groups { group == people or @has_held(topic_id, group, now) })
      and chain.is_chain(groups)
      and chain.is_a_majority(@board, groups)
  }
}

pub spec fn State.is_upcoming(self, key: (Text, Text), now: Moment) -> Bool {
  @meetings.row(key) is some(stored)
    and opened(stored).stands()
    and opened(stored).plan.starts > now
}

spec fn State.counts_without(self, topic_id: Text, displaced: [Text], group: Group) -> Bool {
  any id: Text {
    not displaced.has(id) and counted(@meetings.row((topic_id, id))) == some(group)
  }
}

// A chain would hold a majority, if the `displaced` meetings were called off and the `added` held.
spec fn State.has_majority_if(self, topic_id: Text, displaced: [Text], added: [Group]) -> Bool {
  any groups: List<Group> {
    (every group in groups {
      added.has(group) or @counts_without(topic_id, displaced, group)
    })
      and chain.is_chain(groups)
      and chain.is_a_majority(@board, groups)
  }
}

// Calling off these meetings makes room for a conversation, and none of them could have stayed.
pub spec fn State.makes_room(self, topic_id: Text, displaced: [Text], people: Group) -> Bool {
  not @has_majority_if(topic_id, displaced, [people]) and every id in displaced {
    counted(@meetings.row((topic_id, id))) is some(group)
      and @has_majority_if(topic_id, displaced, [people, group])
  }
}

// ## Working it out

fn State.held_on(self, topic_id: Str, now: Moment) -> List<Group> {
  claim every group: Group { result.has(group) == @has_held(topic_id, group, now) }

  @keys_on(topic_id).filter_map(key => held(@meetings.get(key), now))
}

fn State.breaches(self, topic_id: Str, people: Group, now: Moment) -> Bool {
  claim result == @is_breach(topic_id, people, now)

  chain.reaches_majority(@board, @held_on(topic_id, now) + [people])
}

// `displaces` has the ids of the meetings that would be called off.
pub type Consequence = breach | displaces(List<Text>)

pub fn State.consequence_of(self, topic_id: Str, people: Group, now: Moment) -> Consequence {
  claim (result is :breach) == @is_breach(topic_id, people, now)
  claim if result is :displaces(ids) {
    @makes_room(topic_id, ids, people) and every id in ids { @is_upcoming((topic_id, id), now) }
  }

  begun = @held_on(topic_id, now) + [people]
  if @breaches(topic_id, people, now) { return :breach }
  var kept = Chains(begun), displaced = List<Text>()

  // Each is tested against the held meetings, and those that were booked before it and kept.
  keys = @keys_on(topic_id).filter(key => @is_still_to_come(key, now))
  for done, key in keys {
    invariant not chain.has_majority_chain(@board, kept.meetings)
    invariant every group in begun { kept.meetings.has(group) }
    invariant every group in kept.meetings {
      begun.has(group) or any i in 0..done {
        not displaced.has(keys[i].1) and counted(@meetings.row(keys[i])) == some(group)
      }
    }

    invariant every i in 0..done {
      displaced.has(keys[i].1)
        or (counted(@meetings.row(keys[i])) is some(group) and kept.meetings.has(group))
    }

    invariant every id in displaced {
      (any i in 0..done { keys[i].1 == id })
        and counted(@meetings.row((topic_id, id))) is some(group)
        and chain.has_majority_chain(@board, kept.meetings + [group])
    }

    group = counted(@meetings.get(key)) else never
    if kept.would_reach_majority(@board, group) { displaced.push(key.1) } else { kept.add(group) }
  }

  // What was kept is just what would count afterward.
  prove every id in displaced { @is_upcoming((topic_id, id), now) }
  prove every key: (Text, Text) {
    if key.0 == topic_id and held(@meetings.row(key), now) is some(group) {
      not displaced.has(key.1) and @counts_without(topic_id, displaced, group)
    }
  }

  prove every i in 0..keys.size {
    if not displaced.has(keys[i].1) and counted(@meetings.row(keys[i])) is some(group) {
      @counts_without(topic_id, displaced, group)
    }
  }

  proof leaves_just_these(self, topic_id, displaced, people, kept.meetings)
  :displaces(displaced)
}

fn State.is_still_to_come(self, key: (Text, Text), now: Moment) -> Bool {
  claim result == @is_upcoming(key, now)

  @meetings.get(key) is some(stored)
    and opened(stored).stands()
    and opened(stored).plan.starts > now
}

// Adds the meeting under its report's key, and calls off the topic's meetings that have these ids.
pub fn State.enter_late(edit self, key: (Text, Text), late: Private<Meeting>, displaced: [Text]) {
  proved require opened(late).stands() and @makes_room(key.0, displaced, opened(late).attendees)
  claim (old self).is_entered_as(self, key, late, displaced)
  claim not @has_majority_chain(@board, key.0)
  claim every id in displaced {
    (old self).meetings.row((key.0, id)) is some(stored)
      and @would_have_majority_chain(key.0, opened(stored).attendees)
  }

  claim if (old self).is_valid() and @topics.row(key.0) is not none { @is_valid() }

  spec before = self
  for done, id in displaced {
    invariant every other: (Text, Text) {
      @meetings.row(other) == before.row_after(key, displaced[..done], other)
    }

    stored = @meetings.get((key.0, id)) else panic("a displaced meeting exists")
    called_off = Meeting { ..opened(stored), displaced_by: key.1 }
    @meetings.put((key.0, id), Private(stored.owner, called_off))
  }

  @meetings.insert(key, late)
  proof counts_what_was_kept(before, self, key, late, displaced)
}

spec fn State.row_after(
  self,
  key: (Text, Text),
  displaced: [Text],
  other: (Text, Text),
) -> Private<Meeting>? {
  stored = try @meetings.row(other)
  if other.0 == key.0 and displaced.has(other.1) {
    Private(stored.owner, Meeting { ..opened(stored), displaced_by: key.1 })
  } else {
    stored
  }
}

// `after` has the late meeting, the displaced ones are called off, and nothing else has changed.
pub spec fn State.is_entered_as(
  self,
  after: State,
  key: (Text, Text),
  late: Private<Meeting>,
  displaced: [Text],
) -> Bool {
  identical(after, State { ..self, meetings: after.meetings })
    and @meetings.row(key) is none
    and after.meetings.row(key) == some(late)
    and every other: (Text, Text) {
      other == key or after.meetings.row(other) == @row_after(key, displaced, other)
    }
}

// ## Lemmas

proof fn leaves_just_these(
  db: State,
  topic_id: Text,
  displaced: [Text],
  people: Group,
  kept: [Group],
) {
  require every group: Group {
    kept.has(group) == (group == people or db.counts_without(topic_id, displaced, group))
  }

  claim db.has_majority_if(topic_id, displaced, [people])
    == chain.has_majority_chain(db.board, kept)
  claim every group: Group {
    db.has_majority_if(topic_id, displaced, [people, group])
      == chain.has_majority_chain(db.board, kept + [group])
  }
}

proof fn counts_what_was_kept(
  before: State,
  after: State,
  key: (Text, Text),
  late: Private<Meeting>,
  displaced: [Text],
) {
  spec people = opened(late).attendees

  require before.is_entered_as(after, key, late, displaced), opened(late).stands()

  claim after.has_majority_chain(after.board, key.0)
    == before.has_majority_if(key.0, displaced, [people])
  claim every group: Group {
    after.would_have_majority_chain(key.0, group)
      == before.has_majority_if(key.0, displaced, [people, group])
  }

  claim every topic_id: Text {
    if topic_id != key.0 and after.has_majority_chain(after.board, topic_id) {
      before.has_majority_chain(after.board, topic_id)
    }
  }

  prove every id: Text {
    id == key.1
      or counted(after.meetings.row((key.0, id)))
        == if displaced.has(id) { none } else { counted(before.meetings.row((key.0, id))) }
  }

  prove every group: Group {
    after.counts(key.0, group)
      == (group == people or before.counts_without(key.0, displaced, group))
  }

  prove every topic_id: Text {
    every group: Group {
      if topic_id != key.0 and after.counts(topic_id, group) { before.counts(topic_id, group) }
    }
  }
}
