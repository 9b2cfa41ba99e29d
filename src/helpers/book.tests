// Changing and reading the meeting book, by the calls that the page would make.
import calls { Edit, Seen }
import server/scenarios { TestClient }
import ../board { Person }
import ../entering
import ../meetings { Booking, ListedMeeting }
import ../reports
import ../state { Title }
import ../topics { Details }
import ./accounts { id_of }

// Seats just these people, who have accounts.
pub fn seat(clerk: TestClient, names: [Str]) {
  seats = clerk.send(Server.board.roster()).seats
  _ = clerk.send(Server.board.set([], Edit.of(seats, names.map(name => id_of(clerk, name)))))
}

pub fn titled(title: Title) -> Details { Details { title, summary: "" } }

pub fn close_topic(clerk: TestClient, id: Str) {
  clerk.send(Server.topics.close(Seen.of(clerk.send(Server.topics.closing_effect(id))), ""))
}

pub fn enter_as_shown(clerk: TestClient, topic_id: Str, id: Str) {
  shown = clerk.send(Server.entering.effect(topic_id, id))
  clerk.send(Server.entering.enter(topic_id, id, shown.digest))
}

pub fn own_meetings(member: TestClient) -> List<ListedMeeting> {
  member.send(Server.meetings.mine())
}

pub fn first_booking(member: TestClient) -> Booking { copy own_meetings(member)[0].booking }

// Each report that someone sees, as in "Bob Pat waiting".
pub fn reports_for(viewer: TestClient) -> List<Text> {
  viewer.send(Server.reports.list()).map(it => "{spelled(it.people)} {it.status.name}")
}

// Their names, as in "Ann Pat".
pub fn spelled(people: [Person]) -> Text { people.map(it => copy it.name).join(" ") }
