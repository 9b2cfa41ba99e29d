// The last steps of a request or a put-back, which are a member's only ways to lengthen a chain.
import codec
import json { Json }
import sha256
import server/backend { Tx }
import server/private_rows { Private }
import ./checks { check_notice }
import ./daily_limit
import ./state { Attendees, Refusal, State }

// A majority is an answer and not a failure, since a failure would save nothing for the clerk.
pub type Answer = accepted | would_be_majority

// Scripts and open pages know `accepted` as "booked", and so do the replies that are saved in case
// a call is repeated.
pub Answer is Json { accepted as "booked" }

// Says whether these people may meet, and if so the caller saves their meeting. Call this after
// every other check, so that nobody learns of a majority without that being counted toward their
// limit and saved for the clerk.
pub fn decide(
  edit db: State,
  tx: Tx,
  topic_id: Str,
  attendees: Attendees,
  starts: Moment,
  is_put_back: Bool = false,
) -> Answer {
  check_notice(tx, starts, is_put_back: is_put_back)
  daily_limit.count(edit db, tx)
  if not db.would_reach_majority(topic_id, attendees) { return :accepted }
  record_refusal(edit db, tx, topic_id, attendees)
  :would_be_majority
}

// The key depends only on who asked for what, so asking again replaces the earlier refusal.
fn record_refusal(edit db: State, tx: Tx, topic_id: Str, attendees: Attendees) {
  request = codec.hex(sha256.sha256("{tx.user_id} {attendees.sorted().join(" ")}"))
  db.refusals.put((topic_id, request), Private(tx.user_id, Refusal { attendees, at: tx.now }))
}
