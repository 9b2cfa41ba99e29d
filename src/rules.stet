// The rules that every change has to follow, whichever mutation, job or sign-up made it. If one is
// broken, nothing is saved. `stet prove` shows that no code breaks those with a `proved require`.
part of state

pub State is saved_state.Stored {
  keeps_members = true
  keeps_jobs = true
  staff_role = Role.clerk.rank()

  fn rules(before: State, after: State, edit tx: saved_state.Tx) {
    // A new table won't compile until it's listed here.
    State { names, board, topics, meetings, refusals, reports, tallies, outbox: _ } = after
    is_clerk = tx.role >= Role.clerk.rank()

    only_own_name = names.all_changes(before.names, (id, _, _) => id == tx.user_id or is_clerk)
    kept_names = tx.keeps_rule("only the clerk can set someone else's name", only_own_name)
    proved require kept_names

    clerk_keeps_topics = topics.all_changes(before.topics, (_, _, _) => is_clerk)
    kept_topics = tx.keeps_rule("only the clerk adds, edits or closes a topic", clerk_keeps_topics)
    proved require kept_topics

    kept_board =
      tx.keeps_rule("only the clerk changes the board", is_clerk or board == before.board)
    proved require kept_board

    stays_closed = topics.all_changes(before.topics, (_, was, now) => {
      now is not none and was?.closing is none
    })

    kept_closed =
      tx.keeps_rule("a topic isn't removed, and a closed one isn't changed", stays_closed)
    proved require kept_closed

    true_records = topics.all_changes(before.topics, (_, was, now) => {
      has_true_record(was, now, before.board, tx.now)
    })

    kept_records = tx.keeps_rule("a topic's record has its real dates and board", true_records)
    proved require kept_records

    only_for_a_majority = topics.all_changes(before.topics, (id, was, now) => {
      now?.public_only == was?.public_only
        or (before.takes_meetings(id)
          and now?.public_only is some(public_only)
          and public_only.since == tx.now
          and public_only.board == before.board
          and is_real_cause(before, after, id, public_only.cause, tx.now))
    })

    kept_public = tx.keeps_rule(
      "a topic is only made public only by a real majority, and stays so",
      only_for_a_majority,
    )
    proved require kept_public

    // Otherwise a new topic could take its title, and its meetings would go on under that.
    same_title = topics.all_changes(before.topics, (_, was, now) => {
      now?.public_only is none or now?.title == was?.title
    })

    kept_title = tx.keeps_rule("a topic that's public only keeps its title", same_title)
    proved require kept_title

    // Only a topic that takes meetings is tested for a majority, so the change that closes one or
    // makes it public only can't book on it.
    on_open_topics = meetings.all_changes(before.meetings, (key, _, _) => {
      before.takes_meetings(key.0) and after.takes_meetings(key.0)
    })

    kept_open = tx.keeps_rule("meetings only change while their topic takes them", on_open_topics)
    proved require kept_open

    // Nothing is a majority of an empty board, so the test for one would let any meeting in.
    has_a_board = not before.board.is_empty() and not board.is_empty()
    counted_before = meetings.all_changes(before.meetings, (_, was, _) => counted(was) is not none)
    kept_unlisted = tx.keeps_rule(
      "while the board is empty, no meeting is booked, put back or entered",
      has_a_board or counted_before,
    )
    proved require kept_unlisted

    only_ahead = meetings.all_changes(before.meetings, (key, was, now) => {
      is_only_ahead(was, now, tx.now) or is_entered_late(before, after, key)
    })

    kept_past = tx.keeps_rule("the past is never changed, and only an entry adds to it", only_ahead)
    proved require kept_past

    with_notice = meetings.all_changes(
      before.meetings,
      (_, was, now) => is_clerk or gives_notice(was, now, tx.now),
    )
    kept_notice = tx.keeps_rule(
      "only the clerk books a meeting, puts one back or brings one forward at short notice",
      with_notice,
    )
    proved require kept_notice

    by_right = meetings.all_changes(before.meetings, (key, was, now) => {
      (tx.role >= Role.member.rank() and may_change(was, now, tx.user_id, is_clerk))
        or is_entered_late(before, after, key)
    })

    kept_rights = tx.keeps_rule("nobody makes or changes someone else's meeting", by_right)
    proved require kept_rights

    stays_off = meetings.all_changes(before.meetings, (_, was, now) => {
      if is_off(was) {
        is_only_put_back(was, now, tx.user_id, tx.now)
      } else {
        last_put_back(now) == last_put_back(was)
      }
    })

    kept_canceled = tx.keeps_rule(
      "a meeting that's off only changes by being put back, and the record of that is true",
      stays_off,
    )
    proved require kept_canceled

    same_people = meetings.all_changes(before.meetings, (_, was, now) => {
      keeps_its_people(was, now, tx.user_id)
    })

    kept_people = tx.keeps_rule("nobody joins a meeting, and only a guest leaves one", same_people)
    proved require kept_people

    own_refusals = refusals.all_changes(before.refusals, (_, _, now) => now?.owner == tx.user_id)
    kept_refusals =
      tx.keeps_rule("a refusal is in the name of whoever asked, and isn't removed", own_refusals)
    proved require kept_refusals

    // This is only guarded, since a proof would have to know that two keys' hashes can't collide.
    only_repeats = refusals.all_changes(before.refusals, (_, was, now) => {
      was is none or (was is some(earlier) and now is some(later) and is_repeat(earlier, later))
    })

    tx.guard_rule("a refusal is only replaced by a repeat of its request", only_repeats)

    while_taken = reports.all_changes(before.reports, (key, _, _) => before.takes_meetings(key.0))
    kept_lapsed = tx.keeps_rule("reports only change while their topic takes meetings", while_taken)
    proved require kept_lapsed

    own_reports = reports.all_changes(before.reports, (_, was, now) => {
      was is not none
        or (tx.role >= Role.member.rank() and may_report(now, tx.user_id, is_clerk, tx.now))
    })

    kept_reporter = tx.keeps_rule("a report is of the past, and in its sender's name", own_reports)
    proved require kept_reporter

    as_sent = reports.all_changes(before.reports, (_, was, now) => {
      was is none or (is_clerk and is_only_decided(was, now, tx.user_id, tx.now))
    })

    kept_reports = tx.keeps_rule("a report only changes when the clerk decides it, once", as_sent)
    proved require kept_reports

    all_count = reports.all_changes(before.reports, (key, _, _) => {
      entered_at(before, after, key) is none
        or topics.get(key.0)?.public_only?.cause == some(:breach(key.1))
        or (is_entered_late(before, after, key) and displaces_only_majorities(before, after, key.0))
    })

    kept_entries = tx.keeps_rule(
      "an entry is a breach, or adds its meeting and calls off only those that make a majority",
      all_count,
    )
    proved require kept_entries

    only_entries = meetings.all_changes(before.meetings, (key, was, now) => {
      has_true_marks(before, after, key, was, now)
    })

    kept_marks = tx.keeps_rule("only an entry marks a meeting as late or displaced", only_entries)
    proved require kept_marks

    // Canceling and bowing out are free, so that nobody is kept in a meeting.
    is_free = meetings.all_changes(before.meetings, (_, was, now) => is_free_change(was, now))
      and refusals.all_changes(before.refusals, (_, _, _) => false)
      and reports.all_changes(before.reports, (_, _, _) => false)
    next = Tally { day: time.date(tx.now), count: before.sent_today(tx.user_id, tx.now) + 1 }
    is_counted = tallies.get(tx.user_id) == some(next) and next.count <= most_requests_a_day
    kept_limit = tx.keeps_rule(
      "a member's requests, moves, put-backs and reports count toward their limit for the day",
      is_clerk or is_free or is_counted,
    )
    proved require kept_limit

    only_counts_up =
      tallies.all_changes(before.tallies, (id, _, now) => id == tx.user_id and now == some(next))
    kept_tallies = tx.keeps_rule("a tally only goes up, by its own member's doing", only_counts_up)
    proved require kept_tallies

    // No change brings a majority into a chain. `invariants` tests that too, as the server runs.
    if not tx.skips_proof {
      proved require if before.is_valid() { after.is_valid() }
    }
  }

  // These are also tested on the rows that a new release starts with.
  fn invariants(before: State, after: State, edit checks: saved_state.Checks) {
    has_topic = after.meetings.all_changes(before.meetings, (key, _, _) => after.topics.has(key.0))
    checks.guard_rule("a meeting's topic exists", has_topic)

    // Sending a mail is a change too, and needn't go through every meeting.
    has_same_chains = after.board == before.board
      and after.topics.all_changes(before.topics, (_, _, _) => false)
      and after.meetings.all_changes(before.meetings, (_, _, _) => false)
    no_majority = has_same_chains or after.topics_with_majority(after.board).is_empty()
    checks.guard_rule("no chain on a topic that takes meetings holds a majority", no_majority)

    // Any rows that pass those two tests are valid, so no release starts on others. `is_valid`
    // implies `has_topic`, but with an empty cache the prover only finds this proof if it's named.
    proved require if before.is_valid() and checks.have_passed() { has_topic and after.is_valid() }
  }
}

// A closing's date decides which meetings were called off, and its board who counts in the rest.
fn has_true_record(was: Topic?, now: Topic?, board: [Text], time: Moment) -> Bool {
  topic = now else return false
  if topic.opened_at != (was?.opened_at else time) { return false }
  closing = topic.closing else return true
  closing.at == time and closing.board == board
}

// The old board had no majority, so an election can only pass this if the board has changed.
fn is_real_cause(before: State, after: State, topic_id: Str, cause: Cause?, time: Moment) -> Bool {
  match cause {
    none => false
    some(:election(new_board)) =>
      new_board == after.board and before.reaches_majority(new_board, topic_id)
    some(:breach(report_id)) => entered_at(before, after, (topic_id, report_id)) is some(stored)
      and before.breaches(topic_id, opened(stored).attendees, time)
  }
}

// A meeting is never removed, and it has to be in the future both before and after a change.
fn is_only_ahead(was: Private<Meeting>?, now: Private<Meeting>?, time: Moment) -> Bool {
  if was is some(earlier) and opened(earlier).plan.starts <= time { return false }
  now is some(later) and opened(later).plan.starts > time
}

// Nobody can bow out of a canceled meeting, so the notice that it once had doesn't count.
fn gives_notice(was: Private<Meeting>?, now: Private<Meeting>?, time: Moment) -> Bool {
  starts = opened(now else return false).plan.starts
  starts >= time + 1h * hours_of_notice
    or (was is some(earlier) and opened(earlier).stands() and starts >= opened(earlier).plan.starts)
}

fn is_repeat(earlier: Private<Refusal>, later: Private<Refusal>) -> Bool {
  later.owner == earlier.owner
    and opened(later).attendees.sorted() == opened(earlier).attendees.sorted()
}

fn is_free_change(was: Private<Meeting>?, now: Private<Meeting>?) -> Bool {
  (some(earlier), some(later)) = (was, now) else return false
  opened(earlier).stands() and opened(later).plan == opened(earlier).plan
}

fn is_off(stored: Private<Meeting>?) -> Bool { stored is some(row) and not opened(row).stands() }

// A canceled meeting stands again, says who put it back and when, and is otherwise as it was.
fn is_only_put_back(
  was: Private<Meeting>?,
  now: Private<Meeting>?,
  user_id: Str,
  time: Moment,
) -> Bool {
  (some(earlier), some(later)) = (was, now) else return false
  put_back = PutBack { by: user_id, at: time }
  opened(later).stands()
    and opened(later) == Meeting { ..opened(earlier), canceled_by: none, put_back }
}

fn last_put_back(stored: Private<Meeting>?) -> PutBack? { opened(try stored).put_back }

// Who may book, move, cancel or put back a meeting. `keeps_its_people` says who may leave one.
fn may_change(
  was: Private<Meeting>?,
  now: Private<Meeting>?,
  user_id: Str,
  is_clerk: Bool,
) -> Bool {
  saved = now else return false
  later = opened(saved)
  stored = was
    else return saved.owner == user_id
      and (is_clerk or later.attendees.has(user_id))
      and later.canceled_by is none

  earlier = opened(stored)
  attends = earlier.attendees.has(user_id)
  may_manage = is_clerk or (attends and stored.owner == user_id)

  // A guest cancels a meeting by bowing out of it, if that would leave one person.
  may_cancel = may_manage or (attends and earlier.attendees.size == fewest_people)

  is_ended_by_guest = earlier.attendees.size == fewest_people
    and earlier.attendees.any(id => id != stored.owner and earlier.canceled_by == id)
  may_put_back =
    may_manage and (is_clerk or earlier.canceled_by == user_id) and not is_ended_by_guest

  saved.owner == stored.owner
    and (later.plan == earlier.plan or may_manage)
    and (later.canceled_by == earlier.canceled_by
      or (later.canceled_by == user_id and may_cancel)
      or (later.canceled_by is none and may_put_back))
}

// A meeting's people only change when a guest takes themselves out, and that goes on record.
fn keeps_its_people(was: Private<Meeting>?, now: Private<Meeting>?, user_id: Str) -> Bool {
  later = opened(now else return false)
  stored = was else return later.bowed_out.is_empty()
  earlier = opened(stored)
  if later.bowed_out == earlier.bowed_out { return later.attendees == earlier.attendees }

  user_id != stored.owner
    and earlier.attendees.has(user_id)
    and later.attendees == earlier.attendees.filter(id => id != user_id)
    and later.bowed_out == earlier.bowed_out + [Text(user_id)]
}

// ## Reports

fn may_report(now: Private<Report>?, user_id: Str, is_clerk: Bool, time: Moment) -> Bool {
  saved = now else return false
  report = opened(saved)
  saved.owner == user_id
    and (is_clerk or report.attendees.has(user_id))
    and report.plan.starts <= time
    and report.at == time
    and report.decision is none
}

fn is_only_decided(
  was: Private<Report>?,
  now: Private<Report>?,
  user_id: Str,
  time: Moment,
) -> Bool {
  (some(earlier), some(later)) = (was, now) else return false
  later.owner == earlier.owner
    and opened(earlier) == Report { ..opened(later), decision: none }
    and opened(later).decision is some(decision)
    and decision.by == user_id
    and decision.at == time
}

fn has_true_marks(
  before: State,
  after: State,
  key: (Text, Text),
  was: Private<Meeting>?,
  now: Private<Meeting>?,
) -> Bool {
  later = opened(now else return false)
  stored = was
    else return is_entered_late(before, after, key)
      or (later.entered_late is none and later.displaced_by is none)

  report_id = later.displaced_by else return later.entered_late == opened(stored).entered_late
  later == Meeting { ..opened(stored), displaced_by: report_id }
    and is_entered_late(before, after, (key.0, report_id))
}
