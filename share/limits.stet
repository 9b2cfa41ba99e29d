// The limits on a meeting, which the page explains and the server enforces.
pub const fewest_people = 2
pub const most_people = 6
pub const most_days_ahead = 366
pub const most_days_ago = 366  // for a report

// Anyone but the clerk has to give this much, so that the people they name have time to bow out.
pub const hours_of_notice = 24

// How many requests, moves, put-backs and reports a member may send in a day. Each saves a row or
// sends mail.
pub const most_sent_a_day = 100

// The fewest board members that are a majority.
pub fn majority_of(board_size: Size) -> Int {
  claim 2 * result > board_size and 2 * (result - 1) <= board_size

  board_size / 2 + 1
}

pub fn has_no_repeats(ids: [Text]) -> Bool {
  // Someone who was listed twice on the board would count twice in a chain.
  claim result == every i in 0..ids.size {
    every j in 0..i { ids[i] != ids[j] }
  }

  Set.of(ids).size == ids.size
}
