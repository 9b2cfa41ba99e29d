// Sends actions that conflict at the same time. Their answers, and all that's shown afterward, have
// to be what the slow model gives for those actions in some order.
import tasks
import server/scenarios { wait }
import ./main { play }
import ./mirror { Mirror }
import ./model { Action, Booked, Model, Outcome, Warned, first_clerk, up_to }

with scenarios

const ann = 0
const bob = 1
const cy = 2
const di = 3
const ed = 4
const pat = 5
const quinn = 6
const rae = 7

// Each race starts with these two chains. Three of the five on the board are a majority.
fn pats_meeting() -> Booked {
  Booked { topic: 0, requester: pat, people: [pat, ann], hour: 25 }
}

fn quinns_meeting() -> Booked {
  Booked { topic: 0, requester: quinn, people: [quinn, bob, rae], hour: 25 }
}

// Pat has canceled this one.
fn eds_meeting() -> Booked {
  Booked { topic: 0, requester: pat, people: [pat, ed], hour: 25 }
}

// Three reports are waiting too. The first would displace Pat's meeting, the second is harmless
// unless the first has been entered, and the third is a breach.
fn opening() -> List<(Int, Action)> {
  reports: List<List<Int>> = [[pat, cy, di], [di, ed], [cy, di, ed]]
  requests = [pats_meeting(), quinns_meeting(), eds_meeting()].map(meeting => {
    (meeting.requester, Action.request(meeting.topic, meeting.people, meeting.hour))
  })

  requests
    + [(pat, Action.change(2, eds_meeting(), :cancel))]
    + reports.map(people => (first_clerk, Action.report(0, people, -1)))
}

fn opening_model() -> Model {
  var model = Model {}
  for (by, action) in opening() { _ = model.apply(by, action) }
  model
}

fn entry_of(report: Int) -> Action { :enter(report, opening_model().foresee(report)) }

// This makes Quinn's meeting a majority.
fn election() -> Action {
  warned = Warned { topic: 0, majority: [bob, quinn, rae], upcoming: 2, lapsing: 3 }
  :seat([0, 1, 2, 3, 4], [ann, bob, cy, quinn, rae], [warned])
}

// Each is allowed if it comes first, but for `add_two`, which needs a cancellation to come before.
type Racer =
  | join_the_chains
  | add_to_pats
  | add_to_quinns
  | add_two
  | shrink_the_board
  | empty_the_board
  | seat_pat
  | confirm_an_election
  | cancel_pats
  | cancel_quinns
  | move_quinns
  | rae_bows_out
  | bob_bows_out
  | pat_puts_back
  | clerk_puts_back
  | enter_pats_report
  | enter_dis_report
  | enter_a_breach
  | dismiss_pats_report
  | report
  | close

table action_of(racer: Racer) -> (Int, Action) {
  :join_the_chains     => (pat, :request(0, [pat, quinn], 48))
  :add_to_pats         => (pat, :request(0, [pat, di], 48))
  :add_to_quinns       => (rae, :request(0, [rae, cy], 48))
  :add_two             => (pat, :request(0, [pat, cy, di], 48))
  :shrink_the_board    => (first_clerk, :seat([0, 1, 2, 3, 4], [ann, bob, di], []))
  :empty_the_board     => (first_clerk, :seat([0, 1, 2, 3, 4], [], []))
  :seat_pat            => (first_clerk, :seat([0, 1, 2, 3, 4], [ann, bob, cy, di, pat], []))
  :confirm_an_election => (first_clerk, election())
  :cancel_pats         => (pat, :change(0, pats_meeting(), :cancel))
  :cancel_quinns       => (first_clerk, :change(1, quinns_meeting(), :cancel))
  :move_quinns         => (quinn, :change(1, quinns_meeting(), :move(30)))
  :rae_bows_out        => (rae, :change(1, quinns_meeting(), :bow_out))
  :bob_bows_out        => (bob, :change(1, quinns_meeting(), :bow_out))
  :pat_puts_back       => (pat, :put_back(2, eds_meeting()))
  :clerk_puts_back     => (first_clerk, :put_back(2, eds_meeting()))
  :enter_pats_report   => (first_clerk, entry_of(0))
  :enter_dis_report    => (first_clerk, entry_of(1))
  :enter_a_breach      => (first_clerk, entry_of(2))
  :dismiss_pats_report => (first_clerk, :dismiss(0))
  :report              => (rae, :report(0, [rae, cy], -1))
  :close               => (first_clerk, :close(0, 2, 3))
}

fn set_up(racers: [Racer]) -> (Mirror, Model) {
  var server = Mirror()
  for racer in racers { server.sign_in(action_of(racer).0) }
  for (by, action) in opening() {
    server.sign_in(by)
    if action is :change(_, _, _) { _ = server.look() }  // to learn the meeting's id
    expect server.perform(by, action) is :done
  }

  _ = server.look()
  (server, opening_model())
}

// What the model ends as, for each order of the racers in which they get these answers.
fn endings(model: Model, answered: [(Racer, Outcome)]) -> List<Model> {
  if answered.is_empty() { return [model] }
  var found = List<Model>()
  for i, (racer, outcome) in answered {
    (by, action) = action_of(racer)
    var next = copy model
    if next.apply(by, action) == outcome {
      found.append(endings(next, answered[..i] + answered[i + 1..]))
    }
  }

  found
}

// Each racer sets off after its own delay.
fn race(server: Mirror, lineup: [(Racer, Delay)]) -> List<(Racer, Outcome)> {
  tasks.map(lineup, ((racer, delay)) => {
    if delay > 0 { wait(1ms * delay) }
    (by, action) = action_of(racer)
    (racer, server.perform(by, action))
  })
}

fn check_some_order_explains(edit server: Mirror, model: Model, answered: [(Racer, Outcome)]) {
  shown = server.look()
  possible = endings(model, answered)
  expect not possible.is_empty()
  expect possible.map(ending => server.picture_of(ending)).has(shown)
}

// In milliseconds. A call takes a few, so racers meet at each stage of one.
type Delay = Int where 0 <= it <= 8
type Lineup = List<(Racer, Delay)> where 2 <= it.size <= 5

test "any two actions that are sent together end as they would one after the other" {
  set_time_limit(5m)
  first = each(0..Racer.all.size)
  racers = [Racer.all[first], Racer.all[each(first..Racer.all.size)]]
  play(() => {
    var (server, model) = set_up(racers)
    answered = simulate(only: [], () => race(server, racers.map(racer => (racer, 0))))
    check_some_order_explains(edit server, model, answered)
  })
}

// Each input also has the server's tasks run in another order.
test "so do several, however they overlap" (lineup: Lineup) {
  set_time_limit(5m)
  play(() => {
    var (server, model) = set_up(lineup.map(it => it.0))
    check_some_order_explains(edit server, model, race(server, lineup))
  })
}
