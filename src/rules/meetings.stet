// The rules on meetings. entries.stet has those on what entering a report does to them.
part of state

// Only a topic that takes meetings is tested for a majority, so the change that closes one or makes
// it public only can't book on it.
fn meetings_need_their_topic(before: State, after: State, edit tx: saved_state.Tx) {
  holds = after.meetings.all_changes(before.meetings, (key, _, _) => {
    before.takes_meetings(key.0) and after.takes_meetings(key.0)
  })

  kept = tx.keeps_rule("meetings only change while their topic takes them", holds)
  proved require kept
}

// Nothing is a majority of an empty board, so the test for one would let any meeting in.
fn meetings_need_a_board(before: State, after: State, edit tx: saved_state.Tx) {
  has_a_board = not before.board.is_empty() and not after.board.is_empty()
  holds = has_a_board
    or after.meetings.all_changes(before.meetings, (_, was, _) => counted(was) is not none)

  kept = tx.keeps_rule("while the board is empty, no meeting is booked, put back or entered", holds)
  proved require kept
}

fn the_past_is_fixed(before: State, after: State, edit tx: saved_state.Tx) {
  holds = after.meetings.all_changes(before.meetings, (key, was, now) => {
    is_only_ahead(was, now, tx.now) or is_entered_late(before, after, key)
  })

  kept = tx.keeps_rule("the past is never changed, and only an entry adds to it", holds)
  proved require kept
}

// A meeting is never removed, and it has to be in the future both before and after a change.
fn is_only_ahead(was: Private<Meeting>?, now: Private<Meeting>?, time: Moment) -> Bool {
  if was is some(earlier) and opened(earlier).plan.starts <= time { return false }
  now is some(later) and opened(later).plan.starts > time
}

fn members_give_notice(before: State, after: State, edit tx: saved_state.Tx) {
  holds = after.meetings.all_changes(before.meetings, (_, was, now) => {
    is_by_clerk(tx) or gives_notice(was, now, tx.now)
  })

  kept = tx.keeps_rule(
    "only the clerk books a meeting, puts one back or brings one forward at short notice",
    holds,
  )
  proved require kept
}

// Nobody can bow out of a canceled meeting, so the notice that it once had doesn't count.
fn gives_notice(was: Private<Meeting>?, now: Private<Meeting>?, time: Moment) -> Bool {
  starts = opened(now else return false).plan.starts
  starts >= time + 1h * hours_of_notice
    or (was is some(earlier) and opened(earlier).stands() and starts >= opened(earlier).plan.starts)
}

fn a_change_takes_the_right(before: State, after: State, edit tx: saved_state.Tx) {
  holds = after.meetings.all_changes(before.meetings, (key, was, now) => {
    (is_by_member(tx) and is_within_rights(was, now, tx.user_id, is_by_clerk(tx)))
      or is_entered_late(before, after, key)
  })

  kept = tx.keeps_rule("nobody makes or changes someone else's meeting", holds)
  proved require kept
}

// Who may book, move, cancel or put back a meeting. `keeps_its_people` says who may leave one.
fn is_within_rights(
  was: Private<Meeting>?,
  now: Private<Meeting>?,
  user_id: Str,
  is_clerk: Bool,
) -> Bool {
  saved = now else return false
  later = opened(saved)
  stored = was
    else return saved.owner == user_id
      and (is_clerk or later.attendees.has(user_id))
      and later.canceled_by is none

  earlier = opened(stored)
  attends = earlier.attendees.has(user_id)
  may_manage = is_clerk or (attends and stored.owner == user_id)

  // A guest cancels a meeting by bowing out of it, if that would leave one person.
  may_cancel = may_manage or (attends and earlier.attendees.size == fewest_people)

  is_ended_by_guest = earlier.attendees.size == fewest_people
    and earlier.attendees.any(id => id != stored.owner and earlier.canceled_by == id)
  may_put_back =
    may_manage and (is_clerk or earlier.canceled_by == user_id) and not is_ended_by_guest

  saved.owner == stored.owner
    and (later.plan == earlier.plan or may_manage)
    and (later.canceled_by == earlier.canceled_by
      or (later.canceled_by == user_id and may_cancel)
      or (later.canceled_by is none and may_put_back))
}

fn a_meeting_thats_off_is_only_put_back(before: State, after: State, edit tx: saved_state.Tx) {
  holds = after.meetings.all_changes(before.meetings, (_, was, now) => {
    if is_off(was) {
      is_only_put_back(was, now, tx.user_id, tx.now)
    } else {
      last_put_back(now) == last_put_back(was)
    }
  })

  kept = tx.keeps_rule(
    "a meeting that's off only changes by being put back, and the record of that is true",
    holds,
  )
  proved require kept
}

fn is_off(stored: Private<Meeting>?) -> Bool { stored is some(row) and not opened(row).stands() }

// A canceled meeting stands again, says who put it back and when, and is otherwise as it was.
fn is_only_put_back(
  was: Private<Meeting>?,
  now: Private<Meeting>?,
  user_id: Str,
  time: Moment,
) -> Bool {
  (some(earlier), some(later)) = (was, now) else return false
  put_back = PutBack { by: user_id, at: time }
  opened(later).stands()
    and opened(later) == Meeting { ..opened(earlier), canceled_by: none, put_back }
}

fn last_put_back(stored: Private<Meeting>?) -> PutBack? { opened(try stored).put_back }

fn only_a_guest_leaves(before: State, after: State, edit tx: saved_state.Tx) {
  holds = after.meetings.all_changes(before.meetings, (_, was, now) => {
    keeps_its_people(was, now, tx.user_id)
  })

  kept = tx.keeps_rule("nobody joins a meeting, and only a guest leaves one", holds)
  proved require kept
}

// A meeting's people only change when a guest takes themselves out, and that goes on record.
fn keeps_its_people(was: Private<Meeting>?, now: Private<Meeting>?, user_id: Str) -> Bool {
  later = opened(now else return false)
  stored = was else return later.bowed_out.is_empty()
  earlier = opened(stored)
  if later.bowed_out == earlier.bowed_out { return later.attendees == earlier.attendees }

  user_id != stored.owner
    and earlier.attendees.has(user_id)
    and later.attendees == earlier.attendees.filter(id => id != user_id)
    and later.bowed_out == earlier.bowed_out + [Text(user_id)]
}
