// Plays generated histories against the real server and the slow model, as the clerk and as
// members. Every answer has to agree, and so does all that's shown after each step.
import random
import server/scenarios { kill, start }
import ./main { play }
import ./mirror { Mirror }
import ./model { Action, Booked, Change, Foreseen, Model, first_clerk, up_to }

with scenarios

type Who = Int where 0 <= it <= first_clerk
type Hours = Int where 0 <= it <= 13
type Ahead = Int where 0 <= it <= 37
type Behind = Int where -30 <= it <= 1
type Guests = List<Who> where it.size <= 4

// Who acts on a meeting. If it were just anyone, nearly every step would be refused.
type Part = requester | guest | other(Who)

// A u8 chooses a topic, a meeting or a report, counting back from the newest. A `Who?` is the
// clerk if none.
type Step =
  | request(by: Who, attends: Bool, guests: Guests, topic: u8, ahead: Ahead)
  | move(Part, meeting: u8, ahead: Ahead)
  | cancel(Part, meeting: u8)
  | bow_out(Part, meeting: u8)
  | put_back(Part, meeting: u8)
  | report(by: Who, attends: Bool, guests: Guests, topic: u8, ahead: Behind)
  | enter(by: Who?, report: u8, confirms: Bool)
  | dismiss(by: Who?, report: u8)
  | toggle_seat(by: Who?, Who, confirms: Bool)
  | empty_or_refill_board
  | close(by: Who?, topic: u8)
  | add_topic(by: Who?)
  | toggle_clerk(Who)
  | change_address(Who)
  | let_time_pass(Hours)
  | restart

fn recent(count: Int, choice: Int) -> Int { count - 1 - choice % count }

fn people_of(by: Int, attends: Bool, guests: Guests) -> List<Int>? {
  var people = Set<Int>()
  if attends { people.add(by) }
  for guest in guests { people.add(guest) }
  if people.size < 2 { none } else { people.keys() }
}

// Those that take meetings count as the newest, so that their chains fill up.
fn recent_topic(model: Model, choice: Int) -> Int {
  topics = up_to(model.topics.size).sorted_by(it => model.ending(it) is none)
  topics[recent(topics.size, choice)]
}

// Those that are waiting count as the newest.
fn recent_report(model: Model, choice: Int) -> Int? {
  reports = up_to(model.reports.size).sorted_by(i => model.fate_of(model.reports[i]) == "waiting")
  if reports.is_empty() { none } else { reports[recent(reports.size, choice)] }
}

// Those that are canceled count as the newest.
fn recent_canceled(model: Model, choice: Int) -> Int? {
  booked = up_to(model.booked.size).sorted_by(i => model.booked[i].canceled_by is not none)
  if booked.is_empty() { none } else { booked[recent(booked.size, choice)] }
}

// Returns who does what, or none if the step means nothing here.
fn action_for(model: Model, step: Step) -> (Int, Action)? {
  match step {
    :request(by, attends, guests, topic, ahead) => {
      people = try people_of(by, attends, guests)
      (by, :request(recent_topic(model, topic), people, model.now + ahead))
    }
    :report(by, attends, guests, topic, ahead) => {
      people = try people_of(by, attends, guests)
      (by, :report(recent_topic(model, topic), people, model.now + ahead))
    }
    :enter(by, choice, confirms) => {
      position = try recent_report(model, choice)
      harmless = Foreseen { breach_by: none, called_off: [], lapsing: 0 }
      (
        by else first_clerk,
        :enter(position, if confirms { model.foresee(position) } else { harmless }),
      )
    }
    :dismiss(by, choice) => (by else first_clerk, :dismiss(try recent_report(model, choice)))
    :move(part, meeting, ahead) => changing(model, part, meeting, :move(model.now + ahead))
    :cancel(part, meeting) => changing(model, part, meeting, :cancel)
    :bow_out(part, meeting) => changing(model, part, meeting, :bow_out)
    :put_back(part, choice) => {
      position = try recent_canceled(model, choice)
      meeting = model.booked[position]
      (player_of(part, meeting), :put_back(position, meeting))
    }
    :toggle_seat(by, who, confirms) => {
      others = model.board.filter(other => other != who)
      board = if model.board.has(who) { others } else { others + [Int(who)] }
      (
        by else first_clerk,
        :seat(model.board, board, if confirms { model.warnings(board) } else { [] }),
      )
    }
    :empty_or_refill_board => {
      board = if model.board.is_empty() { up_to(5) } else { [] }
      (first_clerk, :seat(model.board, board, model.warnings(board)))
    }
    :close(by, choice) => {
      topic = recent(model.topics.size, choice)
      (by else first_clerk, :close(topic, model.upcoming_on(topic), model.waiting_on(topic)))
    }
    :add_topic(by) => (by else first_clerk, :add_topic)
    :toggle_clerk(who) if who != first_clerk =>
      (first_clerk, :set_clerk(who, not model.clerks.has(who)))
    else => none
  }
}

fn changing(model: Model, part: Part, choice: Int, change: Change) -> (Int, Action)? {
  if model.booked.is_empty() { return none }
  position = recent(model.booked.size, choice)
  meeting = model.booked[position]
  (player_of(part, meeting), :change(position, meeting, change))
}

fn player_of(part: Part, meeting: Booked) -> Int {
  match part {
    :requester => meeting.requester
    :guest => meeting.people.last_where(who => who != meeting.requester) else never
    :other(who) => who
  }
}

// Returns each kind of action that was tried, with how it ended, as in "cancel refused".
fn play_history(steps: [Step]) -> Set<Text> {
  var server = Mirror(), model = Model {}, tried = Set<Text>()
  for number, step in steps {
    var viewer = first_clerk
    if step is :let_time_pass(hours) and hours > 0 {
      model.now += hours
      server.wait_until(model.now)
    } else if step is :change_address(who) and who != first_clerk {
      server.change_address(who, "moved{number}")
      viewer = who
    } else if step is :restart {
      kill()
      start([])
    } else {
      (by, action) = action_for(model, step) else continue
      server.sign_in(by)
      if action is :set_clerk(who, _) { server.sign_in(who) }
      if action is :seat(_, board, _) { server.check_warnings(model, board) }
      if action is :enter(position, _) and model.may_be_entered(position) {
        server.check_effect(model, position)
      }

      outcome = model.apply(by, action)
      if action is :request(topic, people, _) and outcome is not :refused {
        expect server.previews_majority(topic, people) == (outcome is :majority)
      }

      expect (action, server.perform(by, action)) == (action, outcome)
      tried.add("{kind_of(action)} {outcome.name}")
      viewer = if action is :set_clerk(who, _) { who } else { by }
    }

    shown = server.look()
    expect shown == server.picture_of(model)
    server.check_own_meetings(model, viewer)
    server.check_own_reports(model, viewer)
  }

  tried
}

table kind_of(action: Action) -> Str {
  :request(_, _, _)                              => "request"
  :change(_, _, :move(_))                        => "move"
  :change(_, _, :cancel)                         => "cancel"
  :change(_, _, :bow_out)                        => "bow_out"
  :put_back(_, _)                                => "put_back"
  :seat(_, _, [])                                => "seat"
  :seat(_, _, _)                                 => "confirm"
  :report(_, _, _)                               => "report"
  :enter(_, Foreseen { breach_by: some(_), .. }) => "breach"
  :enter(_, Foreseen { called_off: [], .. })     => "enter"
  :enter(_, _)                                   => "displace"
  :dismiss(_)                                    => "dismiss"
  :close(_, _, _)                                => "close"
  :add_topic                                     => "add_topic"
  :set_clerk(_, _)                               => "set_clerk"
}

test "the server agrees with a slow model" (steps: List<Step>) {
  set_time_limit(5m)
  play(() => { _ = play_history(steps) })
}

// Generated lists are mostly short, and spread thinly over the kinds of step. Here most steps book
// or change a recent meeting, so chains fill up and are broken again.
fn busy_history(seed: u64, length: Int) -> List<Step> {
  var dice = random.new(seed)
  List.filled_by(length, _ => {
    (who, other, third) = (Who(dice.below(9)), Who(dice.below(9)), Who(dice.below(9)))
    (choice, is_usual) = (u8(dice.below(3)), dice.below(4) > 0)
    ahead = Ahead(if dice.below(6) > 0 { 25 + dice.below(8) } else { dice.below(25) })
    (by, part): (Who?, Part) = if is_usual { (none, :requester) } else { (who, :other(who)) }
    match dice.below(41) {
      0..=5 => :request(who, is_usual, [other], choice / 2, ahead)
      6..=9 => :request(who, is_usual, [other, third], choice / 2, ahead)
      10 => :request(first_clerk, false, [other, third], choice, ahead)
      11 | 12 => :move(part, choice, ahead)
      13 | 14 => :cancel(part, choice)
      15..=17 => :bow_out(if is_usual { :guest } else { part }, choice)
      18 | 19 => :toggle_seat(by, other, choice > 0)
      20 => :close(by, choice)
      21 => :add_topic(by)
      22 => :toggle_clerk(other)
      23 | 24 => :let_time_pass(Hours(1 + 6 * choice))
      25 => :change_address(who)
      26 | 27 => :report(who, is_usual, [other], choice / 2, Behind(1 - dice.below(12)))
      28 | 29 => :report(who, is_usual, [other, third], choice / 2, Behind(1 - dice.below(12)))
      30..=32 => :enter(by, choice / 2, choice != 1)
      33 => :dismiss(by, choice)
      34 | 35 => :cancel(part, 0)
      36..=38 => :put_back(part, choice)
      39 => :put_back(:other(first_clerk), choice)
      else => :restart
    }
  })
}

test "it agrees over busy histories" (seed: u64) {
  set_time_limit(5m)
  play(() => { _ = play_history(busy_history(seed, 80)) })
}

// This also shows that the test above isn't passing because every step is refused or skipped.
test "it agrees over a long history, in which each action is both accepted and refused" {
  set_time_limit(5m)
  play(() => {
    // The dice happen never to have a member add a topic.
    tried = play_history([Step.add_topic(5)] + busy_history(8, 400))
    expect tried.has("request majority") and tried.has("confirm done")
    expect tried.has("displace done") and tried.has("breach done")
    kinds: [Str] = [
      "request", "move", "cancel", "bow_out", "report", "enter", "dismiss", "seat", "close",
      "add_topic", "put_back",
    ]
    for kind in kinds {
      expect tried.has("{kind} done") and tried.has("{kind} refused")
    }
  })
}

test "it agrees when a chain has filled up since a meeting was canceled" {
  steps: List<Step> = [
    :request(5, true, [0], 0, 30),
    :cancel(:requester, 0),
    :request(5, true, [1, 2], 0, 30),
    :put_back(:requester, 0),
    :bow_out(:guest, 0),
    :put_back(:requester, 0),
  ]
  play(() => {
    tried = play_history(steps)
    expect tried.has("put_back majority") and tried.has("put_back done")
  })
}

test "it agrees whatever is tried while the board is empty" (seed: u64) {
  set_time_limit(5m)
  steps = busy_history(seed, 50).filter(step => step is not :toggle_seat(_, _, _))
  (before, during) = (steps[..steps.size / 2], steps[steps.size / 2..])
  play(() => {
    _ = play_history(before + [Step.empty_or_refill_board] + during + [Step.empty_or_refill_board])
  })
}

test "it agrees when a member sends more than a day's requests" {
  set_time_limit(5m)
  one_day = List.filled(101, Step.request(5, true, [0, 1, 2], 0, 25))
  late_evening: List<Step> = [:let_time_pass(13), :let_time_pass(1), one_day[0]]
  play(() => {
    tried = play_history(one_day + late_evening + [:let_time_pass(1), one_day[0]])
    expect tried.has("request majority") and tried.has("request refused")
  })
}
