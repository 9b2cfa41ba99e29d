// The rules that every change has to follow, whichever mutation, job or sign-up made it. If one is
// broken, nothing is saved. Each is a function, and rules/ has a file of them for each subject.
// `stet prove` shows that no code breaks those with a `proved require`. Call each straight from
// `rules`, since a function in between would have to prove it of any two States at all.
part of state

pub State is saved_state.Stored {
  keeps_members = true
  keeps_jobs = true
  staff_role = Role.clerk.rank()

  fn rules(before: State, after: State, edit tx: saved_state.Tx) {
    // A new table won't compile until it's listed here, so that its rules aren't forgotten.
    State {
      names: _,
      board: _,
      topics: _,
      meetings: _,
      refusals: _,
      reports: _,
      tallies: _,
      outbox: _,
    } = after

    only_the_clerk_renames_others(before, after, edit tx)

    // rules/topics.stet
    only_the_clerk_keeps_topics(before, after, edit tx)
    only_the_clerk_changes_the_board(before, after, edit tx)
    a_closed_topic_is_fixed(before, after, edit tx)
    a_topics_record_is_true(before, after, edit tx)
    public_only_takes_a_majority(before, after, edit tx)
    public_only_fixes_the_title(before, after, edit tx)

    // rules/meetings.stet
    meetings_need_their_topic(before, after, edit tx)
    meetings_need_a_board(before, after, edit tx)
    the_past_is_fixed(before, after, edit tx)
    members_give_notice(before, after, edit tx)
    a_change_takes_the_right(before, after, edit tx)
    a_meeting_thats_off_is_only_put_back(before, after, edit tx)
    only_a_guest_leaves(before, after, edit tx)

    // rules/refusals.stet
    a_refusal_is_its_askers(before, after, edit tx)
    only_a_repeat_replaces_a_refusal(before, after, edit tx)

    // rules/reports.stet
    reports_need_their_topic(before, after, edit tx)
    a_report_is_its_senders(before, after, edit tx)
    a_report_is_decided_once(before, after, edit tx)

    // rules/entries.stet
    an_entry_counts(before, after, edit tx)
    only_an_entry_marks_a_meeting(before, after, edit tx)

    // rules/daily_limit.stet
    what_a_member_sends_is_counted(before, after, edit tx)
    a_tally_only_goes_up(before, after, edit tx)

    // No change brings a majority into a chain. `invariants` tests that too, as the server runs.
    if not tx.skips_proof {
      proved require if before.is_valid() { after.is_valid() }
    }
  }

  // These are also tested on the rows that a new release starts with.
  fn invariants(before: State, after: State, edit checks: saved_state.Checks) {
    has_topic = after.meetings.all_changes(before.meetings, (key, _, _) => after.topics.has(key.0))
    checks.guard_rule("a meeting's topic exists", has_topic)

    // Sending a mail is a change too, and needn't go through every meeting.
    has_same_chains = after.board == before.board
      and after.topics.all_changes(before.topics, (_, _, _) => false)
      and after.meetings.all_changes(before.meetings, (_, _, _) => false)
    no_majority = has_same_chains or after.topics_with_majority(after.board).is_empty()
    checks.guard_rule("no chain on a topic that takes meetings holds a majority", no_majority)

    // Any rows that pass those two tests are valid, so no release starts on others. `is_valid`
    // implies `has_topic`, but with an empty cache the prover only finds this proof if it's named.
    proved require if before.is_valid() and checks.have_passed() { has_topic and after.is_valid() }
  }
}

fn only_the_clerk_renames_others(before: State, after: State, edit tx: saved_state.Tx) {
  holds = after.names.all_changes(before.names, (id, _, _) => id == tx.user_id or is_by_clerk(tx))

  kept = tx.keeps_rule("only the clerk can set someone else's name", holds)
  proved require kept
}

fn is_by_clerk(tx: saved_state.Tx) -> Bool { tx.role >= Role.clerk.rank() }

// A clerk is a member too.
fn is_by_member(tx: saved_state.Tx) -> Bool { tx.role >= Role.member.rank() }
