// The rules that every change has to follow, whichever mutation, job or sign-up made it. If one is
// broken, nothing is saved. `stet prove` shows that no code breaks those with a `proved require`.
part of state

pub State is saved_state.Stored {
  keeps_members = true
  keeps_jobs = true
  staff_role = Role.clerk.rank()

  fn rules(before: State, after: State, edit tx: saved_state.Tx) {
    // A new table won't compile until it's listed here.
    State { names, topics } = after
    is_clerk = tx.role >= Role.clerk.rank()

    only_own_name = names.all_changes(before.names, (id, _, _) => id == tx.user_id or is_clerk)
    tx.guard_rule("only the clerk can set someone else's name", only_own_name)

    clerk_keeps_topics = topics.all_changes(before.topics, (_, _, _) => is_clerk)
    kept_topics = tx.keeps_rule("only the clerk adds, edits or closes a topic", clerk_keeps_topics)
    proved require kept_topics
  }
}
