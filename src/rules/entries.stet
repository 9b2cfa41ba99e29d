// The rules on what entering a report does to meetings.
part of state

fn an_entry_counts(before: State, after: State, edit tx: saved_state.Tx) {
  holds = after.reports.all_changes(before.reports, (key, _, _) => {
    entered_at(before, after, key) is none
      or after.topics.get(key.0)?.public_only?.cause == some(:breach(key.1))
      or (is_entered_late(before, after, key) and displaces_only_majorities(before, after, key.0))
  })

  kept = tx.keeps_rule(
    "an entry is a breach, or adds its meeting and calls off only those that make a majority",
    holds,
  )
  proved require kept
}

// Each meeting that this change called off would make a majority with those that stand.
fn displaces_only_majorities(before: State, after: State, topic_id: Str) -> Bool {
  // This lets the rule be proved of an entry.
  claim if not after.has_majority_chain(after.board, topic_id) and every key: (Text, Text) {
    if key.0 == topic_id and after.meetings.row(key) != before.meetings.row(key) {
      after.meetings.row(key) is some(stored)
        and (opened(stored).displaced_by is none
          or after.would_have_majority_chain(topic_id, opened(stored).attendees))
    }
  } {
    result
  }

  groups = after.groups_on(topic_id)
  prove every group: Group {
    chain.has_majority_chain(after.board, groups + [group])
      == after.would_have_majority_chain(topic_id, group)
  }

  standing = Chains(groups)
  after.meetings.all_changes(before.meetings, (key, _, now) => {
    key.0 != topic_id
      or (now is some(stored)
        and (opened(stored).displaced_by is none
          or standing.would_reach_majority(after.board, opened(stored).attendees)))
  })
}

fn only_an_entry_marks_a_meeting(before: State, after: State, edit tx: saved_state.Tx) {
  holds = after.meetings.all_changes(before.meetings, (key, was, now) => {
    has_true_marks(before, after, key, was, now)
  })

  kept = tx.keeps_rule("only an entry marks a meeting as late or displaced", holds)
  proved require kept
}

fn has_true_marks(
  before: State,
  after: State,
  key: (Text, Text),
  was: Private<Meeting>?,
  now: Private<Meeting>?,
) -> Bool {
  later = opened(now else return false)
  stored = was
    else return is_entered_late(before, after, key)
      or (later.entered_late is none and later.displaced_by is none)

  report_id = later.displaced_by else return later.entered_late == opened(stored).entered_late
  later == Meeting { ..opened(stored), displaced_by: report_id }
    and is_entered_late(before, after, (key.0, report_id))
}

// ## Telling that a change is an entry

// The report that this change enters under this key, if there is one.
fn entered_at(before: State, after: State, key: (Text, Text)) -> Private<Report>? {
  (was, now) = (try before.reports.get(key), try after.reports.get(key))
  if opened(was).decision is none and opened(now).decision?.verdict == some(:entered) {
    now
  } else {
    none
  }
}

// This change enters a report, and adds just that conversation as a meeting under the same key.
fn is_entered_late(before: State, after: State, key: (Text, Text)) -> Bool {
  stored = entered_at(before, after, key) else return false
  Report { attendees, plan, decision, .. } = opened(stored)
  entered_late = decision.map(it => LateEntry { by: it.by, at: it.at })
  not before.meetings.has(key)
    and after.meetings.get(key)
      == some(Private(stored.owner, Meeting { attendees, plan, entered_late }))
}
