// Who may see and do what. Queries and mutations ask these functions, and don't test the user
// themselves.
import calls
import server/backend { Tx, User }
import ./roles { Role }

// Someone who has been let in. Only this module can make one.
pub check Viewer { pub readonly id: Text, pub readonly is_clerk: Bool }

pub fn viewer(user: User) -> Viewer { viewer_with(user.id, user.role) }

// Whoever a change is made for. The rules know them by the Tx, so a mutation has to as well.
pub fn actor(tx: Tx) -> Viewer { viewer_with(tx.user_id, tx.role) }

fn viewer_with(id: Str, rank: Int) -> Viewer {
  claim succeeds == (rank >= Role.member.rank())
  claim if succeeds {
    result.id == id and result.is_clerk == (rank >= Role.clerk.rank())
  }

  role = roles.with_rank(rank)
  if role is :waiting {
    fail calls.forbidden("The clerk hasn't let you in yet.").with_code("waiting")
  }

  Viewer { id, is_clerk: role is :clerk }
}

// What only the clerk may do.
pub table Duty | refusal: Str {
  keep_topics  | "Only the clerk can add or edit a topic."
  change_board | "Only the clerk can change the board."
}

pub fn Viewer.permit(self, duty: Duty) {
  claim succeeds == @is_clerk

  if not @is_clerk { fail calls.forbidden(duty.refusal) }
}

// The clerk takes requests from people who phone or write in, so needn't be in the meeting.
pub fn Viewer.check_may_request(self, attendees: [Text]) {
  if not (@is_clerk or attendees.has(@id)) {
    fail calls.forbidden("You have to be in a meeting that you request.")
  }
}
