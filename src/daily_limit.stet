// How much a member may send in a day. Meetings, refusals and reports are never removed, so without
// a limit one member could fill the book, and other people's mailboxes.
import calls
import time
import server/backend { Tx }
import ../share/limits { most_sent_a_day }
import ./access
import ./roles { Role }
import ./state { State, Tally }

// Counts one request, move, put-back or report, or fails if the sender has reached the limit.
pub fn count(edit db: State, tx: Tx) {
  if access.actor(tx).is_clerk { return }
  sent = db.sent_today(tx.user_id, tx.now)
  if sent >= most_sent_a_day {
    fail calls.invalid(
      "You can send {most_sent_a_day} requests, changes and reports a day. Wait a day, or ask the clerk."
    )
  }

  db.tallies.put(tx.user_id, Tally { day: time.date(tx.now), count: sent + 1 })
}

pub spec fn is_under_the_limit(db: State, tx: Tx) -> Bool {
  tx.role >= Role.clerk.rank() or db.sent_today(tx.user_id, tx.now) < 100
}
