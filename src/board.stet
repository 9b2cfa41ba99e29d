// Who sits on the board, and who else can be named in a meeting.
import calls { Edit }
import json { Json }
import server/backend { Tx, User }
import ../share/occasion { Occasion }
import ./access
import ./account
import ./checks { check_people_are_available }
import ./oversight { Warning }
import ./people
import ./roles { Role }
import ./state { Board, database, State }
import ./topics

pub data Person { key id: Text, name: Text, is_on_board: Bool }

pub Person is Json

// `board` is the one to go by, since a closed topic keeps the board that it had.
pub fn person(db: State, board: [Text], id: Str) -> Person {
  Person { id, name: account.name_of(db, id), is_on_board: board.has(id) }
}

// The board comes first, and then everyone else, each in order of name.
pub fn persons(db: State, board: [Text], ids: [Text]) -> List<Person> {
  claim every id: Text {
    ids.has(id) == any it in result { it.id == id }
  }

  claim every it in result { it.is_on_board == board.has(it.id) }

  ids.map(id => person(db, board, id)).sorted_by(it => (not it.is_on_board, it.name.lower_ascii()))
}

pub data Roster { seats: Board, members: List<Person> }

export query roster(user: User, db: State) -> Roster {
  _ = access.viewer(user)
  Roster { seats: db.board, members: persons(db, db.board, db.board) }
}

// Everyone who can be named in a meeting or seated on the board.
export query directory(user: User) -> List<Person> {
  _ = access.viewer(user)
  db = database.state()
  available = database.members().list().items.filter(people.is_available)
  persons(db, db.board, available.map(member => copy member.id))
}

// The whole board is saved at once, so that an election never passes through a smaller one.
// `confirmed` is what the clerk was warned of.
export mutation set(
  edit db: State,
  edit tx: Tx,
  confirmed: List<Warning>,
  change: Edit<Board>,
  _occasion: Occasion = "",
) -> Board {
  // The clerk's board is only refused for an old screen or an inactive newcomer, and never for a
  // chain that they've been warned of.
  claim succeeds
    == (old tx.role >= Role.clerk.rank()
      and change.over(old db.board) returns wanted
      and (every id in wanted { (old db.board).has(id) or checks.can_be_named(old tx, id) })
      and oversight.warnings_for(old db, access.actor(old tx), wanted, old tx.now) == confirmed)

  claim if succeeds {
    result == change.over(old db.board)
      and identical(db, State { ..old db, board: result, topics: db.topics, outbox: db.outbox })
  }

  // Just the topics where a chain would hold a majority become public only.
  claim every id: Text {
    if succeeds {
      db.topics.row(id)
        == if (old db).takes_meetings(id) and (old db).has_majority_chain(result, id) {
          topics.as_public_only(old db, id, old tx.now, :election(result))
        } else {
          (old db).topics.row(id)
        }
    }
  }

  viewer = access.actor(tx)
  viewer.permit(:change_board)
  board = change.over(db.board)
  check_people_are_available(db, tx, board.filter(id => not db.board.has(id)))
  if oversight.warnings_for(db, viewer, board, tx.now) != confirmed {
    fail calls.invalid("Confirm which topics would become public only.").with_code("unconfirmed")
  }

  warned_of = confirmed.map(warning => copy warning.topic_id)
  prove every id: Text {
    warned_of.has(id) == (db.takes_meetings(id) and db.has_majority_chain(board, id))
  }

  topics.make_public_only(edit db, edit tx, warned_of, :election(board))
  db.board = board
  board
}
