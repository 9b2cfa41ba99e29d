// The rules on the requests that were refused as a majority.
part of state

fn a_refusal_is_its_askers(before: State, after: State, edit tx: saved_state.Tx) {
  holds = after.refusals.all_changes(before.refusals, (_, _, now) => now?.owner == tx.user_id)

  kept = tx.keeps_rule("a refusal is in the name of whoever asked, and isn't removed", holds)
  proved require kept
}

// This is only guarded, since a proof would have to know that two keys' hashes can't collide.
fn only_a_repeat_replaces_a_refusal(before: State, after: State, edit tx: saved_state.Tx) {
  holds = after.refusals.all_changes(before.refusals, (_, was, now) => {
    was is none or (was is some(earlier) and now is some(later) and is_repeat(earlier, later))
  })

  tx.guard_rule("a refusal is only replaced by a repeat of its request", holds)
}

fn is_repeat(earlier: Private<Refusal>, later: Private<Refusal>) -> Bool {
  later.owner == earlier.owner
    and opened(later).attendees.sorted() == opened(earlier).attendees.sorted()
}
