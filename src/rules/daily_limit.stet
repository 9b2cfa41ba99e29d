// The rules on how much a member may send in a day.
part of state

fn what_a_member_sends_is_counted(before: State, after: State, edit tx: saved_state.Tx) {
  is_free = after.meetings.all_changes(before.meetings, (_, was, now) => is_free_change(was, now))
    and after.refusals.all_changes(before.refusals, (_, _, _) => false)
    and after.reports.all_changes(before.reports, (_, _, _) => false)
  next = next_tally(before, tx)
  is_counted = after.tallies.get(tx.user_id) == some(next) and next.count <= most_sent_a_day
  holds = is_by_clerk(tx) or is_free or is_counted

  kept = tx.keeps_rule(
    "a member's requests, moves, put-backs and reports count toward their limit for the day",
    holds,
  )
  proved require kept
}

// Canceling and bowing out are free, so that nobody is kept in a meeting.
fn is_free_change(was: Private<Meeting>?, now: Private<Meeting>?) -> Bool {
  (some(earlier), some(later)) = (was, now) else return false
  opened(earlier).stands() and opened(later).plan == opened(earlier).plan
}

fn a_tally_only_goes_up(before: State, after: State, edit tx: saved_state.Tx) {
  holds = after.tallies.all_changes(before.tallies, (id, _, now) => {
    id == tx.user_id and now == some(next_tally(before, tx))
  })

  kept = tx.keeps_rule("a tally only goes up, by its own member's doing", holds)
  proved require kept
}

fn next_tally(before: State, tx: saved_state.Tx) -> Tally {
  Tally { day: time.date(tx.now), count: before.sent_today(tx.user_id, tx.now) + 1 }
}
