// The town that most scenes are set in. Its board is Ann, Bob, Cy, Di and Ed, so three are a
// majority, and Pat, Quinn and Rae are parents.
import server/scenarios { TestClient, anonymous, wait }
import ../answers { Answer }
import ../board
import ../meetings { Status }
import ../oversight
import ../people
import ../reports
import ../requests
import ../reset
import ../state { Attendees, Plan }
import ../topics
import ./accounts { signed_in }
import ./book { seat, spelled, titled }
import ./mailbag { watch_mail }

pub data Town { clerk: TestClient, ids: Map<Text, Text>, buses: Text, lunches: Text }

// Everyone has been invited. `Town.join` accepts for them.
pub fn town() -> Town {
  clerk = signed_in("clerk")
  for name in ["Ann", "Bob", "Cy", "Di", "Ed", "Pat", "Quinn", "Rae"] {
    clerk.send(Server.people.invite(name, "{name.lower_ascii()}@example.com"))
  }

  seat(clerk, ["ann", "bob", "cy", "di", "ed"])
  ids = Map.of(clerk.send(Server.board.directory()), it => (copy it.name, copy it.id))
  buses = clerk.send(Server.topics.add(titled("Bus routes")))
  lunches = clerk.send(Server.topics.add(titled("School lunches")))
  Town { clerk, ids, buses, lunches }
}

// These people have met about the buses.
pub fn town_where_met(meetings: [Str]) -> Town {
  here = town()
  for names in meetings { here.book(names, hours: 1) }
  wait(2h)
  here
}

pub fn Town.join(self, name: Str) -> TestClient {
  wait(1s)  // so that no earlier mail is taken for the new link
  mail = watch_mail()
  @clerk.send(Server.people.invite(name, "{name.lower_ascii()}@example.com"))
  anonymous().send(Server.reset.set_password(mail.code_for(name), "a-password"))
  signed_in(name.lower_ascii())
}

// Takes names with spaces between them, as in "Ann Pat".
pub fn Town.group(self, names: Str) -> Attendees {
  names.words().list().map(name => copy (@ids.get(name) else panic("nobody is called that")))
}

pub const next_week = 24 * 7  // in hours

// A plan for this many hours from now.
pub fn plan_in(hours: Int, place: Str = "Library") -> Plan {
  Plan { starts: Clock.now() + 1h * hours, place, purpose: "" }
}

// Sends a request about the buses.
pub fn Town.ask(self, asker: TestClient, names: Str, hours: Int = 25) -> Answer {
  asker.send(Server.requests.send(@buses, @group(names), plan_in(hours)))
}

// Has the clerk book a meeting about the buses.
pub fn Town.book(self, names: Str, hours: Int = 24) {
  expect @ask(@clerk, names, hours: hours) is :accepted
}

// Reports a conversation about the buses, and returns the report's id.
pub fn Town.report(self, reporter: TestClient, names: Str, hours_ago: Int = 24) -> Text {
  reporter.send(Server.reports.send(@buses, @group(names), plan_in(-hours_ago, place: "By phone")))
  (reporter.send(Server.reports.list()).last() else never).id
}

// ## As the clerk sees it

// Who is on the board, as in "Ann Bob Cy".
pub fn Town.seated(self) -> Text { spelled(@clerk.send(Server.board.roster()).members) }

// The status of every meeting, in order of their start.
pub fn Town.statuses(self) -> List<Status> {
  @clerk.send(Server.oversight.book()).map(it => it.status)
}

// The chains on buses, as in "Ann Bob Pat: 2".
pub fn Town.chains(self) -> List<Text> {
  found = @clerk.send(Server.oversight.chains(@buses)).chains
  found.map(it => "{spelled(it.people)}: {it.board_members}").sorted()
}
