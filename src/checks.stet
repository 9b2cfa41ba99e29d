// What a change is checked for before it's saved, and the words that its sender gets if it's turned
// down. access.stet checks who may make it, and daily_limit.stet how many they've made.
import calls
import server/backend { Tx }
import ../share/limits { hours_of_notice, most_days_ago, most_days_ahead }
import ./access
import ./account
import ./people
import ./roles { Role }
import ./state { State }
import ./topics

pub fn check_topic_takes_meetings(db: State, id: Str) {
  claim succeeds == db.takes_meetings(id)

  if topics.find_open(db, id).public_only is not none {
    fail calls.invalid("This topic may now only be discussed in public.")
  }
}

// What can lengthen a chain, or lead to that.
pub type Attempt = request | report | put_back | entry

// Nothing is a majority of an empty board, so no test for one means anything until it's listed.
pub fn check_board_is_listed(db: State, attempt: Attempt) {
  if db.board.is_empty() { fail calls.invalid(without_a_board(attempt)) }
}

table without_a_board(attempt: Attempt) -> Str {
  :request or :report => "No meetings can be requested until the clerk has listed the board."
  :put_back or :entry => "The board has to be listed first. Until then, no meeting can be put back, or report entered."
}

pub fn check_people_are_available(db: State, tx: Tx, ids: [Text]) {
  claim succeeds == every id in ids { can_be_named(tx, id) }

  for id in ids {
    member = tx.members.get(id)
    if member is some(found) and people.is_available(found) { continue }
    is_known = member is some(found) and roles.with_rank(found.role) is not :waiting
    name = if is_known { account.name_of(db, id) } else { "Someone you chose" }
    fail calls.invalid("{name} doesn't have an active account.")
  }
}

pub fn check_in_the_next_year(starts: Moment, now: Moment) {
  if starts <= now {
    fail calls.invalid("That time has already passed.", field: "starts")
  }

  if starts > now + 24h * most_days_ahead {
    fail calls.invalid("Choose a time in the next year.", field: "starts")
  }
}

pub fn check_in_the_past_year(starts: Moment, now: Moment) {
  if starts > now {
    fail calls.invalid("That time hasn't come yet, so request a meeting instead.", field: "starts")
  }

  if starts < now - 24h * most_days_ago {
    fail calls.invalid("Choose a time in the past year.", field: "starts")
  }
}

// A put-back has no field for its time, and no other time can be chosen.
pub fn check_notice(tx: Tx, starts: Moment, is_put_back: Bool = false) {
  if starts >= tx.now + 1h * hours_of_notice or access.actor(tx).is_clerk { return }
  if is_put_back {
    fail calls.invalid(
      "This meeting is less than {hours_of_notice} hours away, so only the clerk can put it back."
    )
  }

  fail calls.invalid(
    "Give {hours_of_notice} hours' notice, or ask the clerk, who can book it sooner.",
    field: "starts",
  )
}

// ## For the claims

// These say the same again in their own terms, so that a slip in a check or a limit is caught.

pub spec fn can_be_named(tx: Tx, id: Text) -> Bool {
  tx.members.get(id) is some(member) and not member.disabled and member.role >= Role.member.rank()
}

pub spec fn is_in_the_next_year(starts: Moment, now: Moment) -> Bool {
  now < starts <= now + 24h * 366
}

pub spec fn has_notice(tx: Tx, starts: Moment) -> Bool {
  tx.role >= Role.clerk.rank() or starts >= tx.now + 24h
}
