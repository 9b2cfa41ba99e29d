// Plays generated histories against the real server and against a slow model that shares no code
// with it. Every answer and every chain that the clerk is shown has to agree.
import calls { Seen }
import server/scenarios { wait }
import ./account { signed_in }
import ./board { seat }
import ./changes
import ./main { play }
import ./oversight
import ./town { Town, town }

const everyone: [Str] = ["Ann", "Bob", "Cy", "Di", "Ed", "Pat", "Quinn", "Rae"]

type Who = Int where 0 <= it < 8

type Step =
  | request(Who, Who)
  | request_three(Who, Who, Who)
  | cancel(u8)
  | toggle_seat(Who)
  | let_a_day_pass

data Booked { people: List<Int>, day: Int, is_canceled: Bool = false }
data Model { board: List<Int> = [0, 1, 2, 3, 4], booked: List<Booked> = [], today: Int = 0 }

// How many board members are in each chain, largest first. This merges any two groups that overlap.
fn Model.counts(self) -> List<Int> {
  var merged = List<Set<Int>>()
  for meeting in @booked {
    if meeting.is_canceled { continue }
    var group = Set.of(meeting.people)
    for other in merged {
      if meeting.people.any(person => other.has(person)) { group.add_all(other) }
    }

    merged.retain(other => not other.has_any(group))
    merged.push(group)
  }

  merged.map(group => group.count(person => @board.has(person))).sorted().reversed()
}

fn Model.is_lawful(self) -> Bool { @counts().all(count => count <= @board.size - count) }

fn Model.request(edit self, here: Town, named: [Int]) {
  people = Set.of(named).keys()
  if people.size < 2 { return }
  answer = here.ask(here.clerk, people.map(who => Text(everyone[who])).join(" "), hours: 12)
  @booked.push(Booked { people, day: @today })
  expect (answer is :booked) == @is_lawful()
  if not @is_lawful() { _ = @booked.pop() }
}

fn Model.cancel(edit self, here: Town, choice: Int) {
  if @booked.is_empty() { return }
  position = choice % @booked.size
  seen = Seen.of(here.clerk.send(Server.oversight.book())[position].booking)
  is_allowed = @booked[position].day == @today and not @booked[position].is_canceled
  expect (here.clerk.send(Server.changes.cancel(seen)) fails _) != is_allowed
  if is_allowed { @booked[position].is_canceled = true }
}

fn Model.toggle_seat(edit self, here: Town, who: Int) {
  board = if @board.has(who) { @board.filter(other => other != who) } else { @board + [who] }
  if board.is_empty() { return }
  is_allowed = Model { ..self, board: copy board }.is_lawful()
  names = board.map(member => everyone[member].lower_ascii())
  expect (seat(here.clerk, names.map(name => name[..])) fails _) != is_allowed
  if is_allowed { @board = board }
}

test "the server agrees with a slow model" (steps: List<Step>) with scenarios {
  set_time_limit(5m)
  play(() => {
    var here = town(), model = Model {}
    for step in steps {
      match step {
        :request(one, other) => model.request(here, [one, other])
        :request_three(one, other, third) => model.request(here, [one, other, third])
        :cancel(choice) => model.cancel(here, choice)
        :toggle_seat(who) => model.toggle_seat(here, who)
        :let_a_day_pass => {
          wait(13h)
          here.clerk = signed_in("clerk")  // A session ends after 30 days.
          model.today += 1
        }
      }

      chains = here.clerk.send(Server.oversight.chains(here.buses)).chains
      expect chains.map(chain => chain.board_members) == model.counts()
    }
  })
}
