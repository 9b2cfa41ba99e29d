// The rules on sending and deciding reports.
part of state

fn reports_need_their_topic(before: State, after: State, edit tx: saved_state.Tx) {
  holds = after.reports.all_changes(before.reports, (key, _, _) => before.takes_meetings(key.0))

  kept = tx.keeps_rule("reports only change while their topic takes meetings", holds)
  proved require kept
}

fn a_report_is_its_senders(before: State, after: State, edit tx: saved_state.Tx) {
  holds = after.reports.all_changes(before.reports, (_, was, now) => {
    was is not none or (is_by_member(tx) and may_report(now, tx.user_id, is_by_clerk(tx), tx.now))
  })

  kept = tx.keeps_rule("a report is of the past, and in its sender's name", holds)
  proved require kept
}

fn may_report(now: Private<Report>?, user_id: Str, is_clerk: Bool, time: Moment) -> Bool {
  saved = now else return false
  report = opened(saved)
  saved.owner == user_id
    and (is_clerk or report.attendees.has(user_id))
    and report.plan.starts <= time
    and report.at == time
    and report.decision is none
}

fn a_report_is_decided_once(before: State, after: State, edit tx: saved_state.Tx) {
  holds = after.reports.all_changes(before.reports, (_, was, now) => {
    was is none or (is_by_clerk(tx) and is_only_decided(was, now, tx.user_id, tx.now))
  })

  kept = tx.keeps_rule("a report only changes when the clerk decides it, once", holds)
  proved require kept
}

fn is_only_decided(
  was: Private<Report>?,
  now: Private<Report>?,
  user_id: Str,
  time: Moment,
) -> Bool {
  (some(earlier), some(later)) = (was, now) else return false
  later.owner == earlier.owner
    and opened(earlier) == Report { ..opened(later), decision: none }
    and opened(later).decision is some(decision)
    and decision.by == user_id
    and decision.at == time
}
