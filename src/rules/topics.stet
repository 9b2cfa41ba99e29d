// The rules on topics, and on the board.
part of state

fn only_the_clerk_keeps_topics(before: State, after: State, edit tx: saved_state.Tx) {
  holds = after.topics.all_changes(before.topics, (_, _, _) => is_by_clerk(tx))

  kept = tx.keeps_rule("only the clerk adds, edits or closes a topic", holds)
  proved require kept
}

fn only_the_clerk_changes_the_board(before: State, after: State, edit tx: saved_state.Tx) {
  holds = is_by_clerk(tx) or after.board == before.board

  kept = tx.keeps_rule("only the clerk changes the board", holds)
  proved require kept
}

fn a_closed_topic_is_fixed(before: State, after: State, edit tx: saved_state.Tx) {
  holds = after.topics.all_changes(before.topics, (_, was, now) => {
    now is not none and was?.closing is none
  })

  kept = tx.keeps_rule("a topic isn't removed, and a closed one isn't changed", holds)
  proved require kept
}

fn a_topics_record_is_true(before: State, after: State, edit tx: saved_state.Tx) {
  holds = after.topics.all_changes(before.topics, (_, was, now) => {
    has_true_record(was, now, before.board, tx.now)
  })

  kept = tx.keeps_rule("a topic's record has its real dates and board", holds)
  proved require kept
}

// A closing's date decides which meetings were called off, and its board who counts in the rest.
fn has_true_record(was: Topic?, now: Topic?, board: [Text], time: Moment) -> Bool {
  topic = now else return false
  if topic.opened_at != (was?.opened_at else time) { return false }
  closing = topic.closing else return true
  closing.at == time and closing.board == board
}

fn public_only_takes_a_majority(before: State, after: State, edit tx: saved_state.Tx) {
  holds = after.topics.all_changes(before.topics, (id, was, now) => {
    now?.public_only == was?.public_only
      or (before.takes_meetings(id)
        and now?.public_only is some(public_only)
        and public_only.since == tx.now
        and public_only.board == before.board
        and is_real_cause(before, after, id, public_only.cause, tx.now))
  })

  kept = tx.keeps_rule("a topic is only made public only by a real majority, and stays so", holds)
  proved require kept
}

// The old board had no majority, so an election can only pass this if the board has changed.
fn is_real_cause(before: State, after: State, topic_id: Str, cause: Cause?, time: Moment) -> Bool {
  match cause {
    none => false
    some(:election(new_board)) =>
      new_board == after.board and before.reaches_majority(new_board, topic_id)
    some(:breach(report_id)) => entered_at(before, after, (topic_id, report_id)) is some(stored)
      and before.breaches(topic_id, opened(stored).attendees, time)
  }
}

// Otherwise a new topic could take its title, and its meetings would go on under that.
fn public_only_fixes_the_title(before: State, after: State, edit tx: saved_state.Tx) {
  holds = after.topics.all_changes(before.topics, (_, was, now) => {
    now?.public_only is none or now?.title == was?.title
  })

  kept = tx.keeps_rule("a topic that's public only keeps its title", holds)
  proved require kept
}
