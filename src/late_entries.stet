// What entering a report does to a topic's meetings, in terms of what's saved.
part of state

// ## What the ticket says

// The people in a meeting that counts and has begun.
fn held(stored: Private<Meeting>?, now: Moment) -> Group? {
  claim result
    == if stored is some(row) and opened(row).plan.starts <= now { counted(stored) } else { none }

  if opened(try stored).plan.starts <= now { counted(stored) } else { none }
}

spec fn State.has_held(self, topic_id: Text, group: Group, now: Moment) -> Bool {
  any key: (Text, Text) {
    key.0 == topic_id and held(@meetings.row(key), now) == some(group)
  }
}

// With the meetings that have begun, a conversation of these people makes a majority.
pub spec fn State.is_breach(self, topic_id: Text, people: Group, now: Moment) -> Bool {
  any groups: List<Group> {
    (every group in groups { group == people or @has_held(topic_id, group, now) })
      and chain.is_chain(groups)
      and chain.is_a_majority(@board, groups)
  }
}

// ## Working it out

fn State.held_on(self, topic_id: Str, now: Moment) -> List<Group> {
  claim every group: Group { result.has(group) == @has_held(topic_id, group, now) }

  @meetings.all().under(topic_id).keys().filter_map(key => held(@meetings.get(key), now))
}

fn State.breaches(self, topic_id: Str, people: Group, now: Moment) -> Bool {
  claim result == @is_breach(topic_id, people, now)

  chain.reaches_majority(@board, @held_on(topic_id, now) + [people])
}

// `displaces` has the ids of the meetings that would be called off.
pub type Consequence = breach | displaces(List<Text>)

pub fn State.consequence_of(self, topic_id: Str, people: Group, now: Moment) -> Consequence {
  claim (result is :breach) == @is_breach(topic_id, people, now)

  if @breaches(topic_id, people, now) { return :breach }
  var kept = Chains(@held_on(topic_id, now) + [people]), displaced = List<Text>()

  // Ids sort in the order that their meetings were booked.
  for key in @meetings.all().under(topic_id).keys() {
    stored = @meetings.get(key)
    group = counted(stored) else continue
    if held(stored, now) is not none { continue }
    if kept.would_reach_majority(@board, group) { displaced.push(key.1) } else { kept.add(group) }
  }

  :displaces(displaced)
}

// Adds the meeting under its report's key, and calls off the topic's meetings that have these ids.
pub fn State.enter_late(edit self, key: (Text, Text), late: Private<Meeting>, displaced: [Text]) {
  for id in displaced {
    stored = @meetings.get((key.0, id)) else panic("a displaced meeting exists")
    called_off = Meeting { ..opened(stored), displaced_by: key.1 }
    @meetings.put((key.0, id), Private(stored.owner, called_off))
  }

  @meetings.insert(key, late)
}

// ## For the rules

// The report that this change enters under this key, if there is one.
fn entered_at(before: State, after: State, key: (Text, Text)) -> Private<Report>? {
  (was, now) = (try before.reports.get(key), try after.reports.get(key))
  if opened(was).decision is none and opened(now).decision?.verdict == some(:entered) {
    now
  } else {
    none
  }
}

// This change enters a report, and adds just that conversation as a meeting under the same key.
fn is_entered_late(before: State, after: State, key: (Text, Text)) -> Bool {
  stored = entered_at(before, after, key) else return false
  Report { attendees, plan, decision, .. } = opened(stored)
  entered_late = decision.map(it => LateEntry { by: it.by, at: it.at })
  not before.meetings.has(key)
    and after.meetings.get(key)
      == some(Private(stored.owner, Meeting { attendees, plan, entered_late }))
}

// Each meeting that this change called off would make a majority with those that stand.
fn displaces_only_majorities(before: State, after: State, topic_id: Str) -> Bool {
  standing = Chains(after.groups_on(topic_id))
  after.meetings.all_changes(before.meetings, (key, _, now) => {
    key.0 != topic_id
      or (now is some(stored)
        and (opened(stored).displaced_by is none
          or standing.would_reach_majority(after.board, opened(stored).attendees)))
  })
}
