// A slow model of the meeting book, written from NOTES.md. It shares no code with the server, and
// knows people, topics and meetings by number. mirror.tests compares the two.

pub const everyone: [Str] = ["Ann", "Bob", "Cy", "Di", "Ed", "Pat", "Quinn", "Rae", "Board Clerk"]
pub const first_clerk = 8

pub data Booked {
  topic: Int,
  requester: Int,
  people: List<Int>,
  hour: Int,
  canceled_by: Int? = none,
  is_ended_by_guest: Bool = false,
  is_displaced: Bool = false,
  put_back_by: Int? = none,
}

pub type Fate = waiting | dismissed | entered | breach

// The meeting's `requester` is who reported it.
pub data Reported { meeting: Booked, fate: Fate = :waiting }

// What the clerk is shown before entering a report. Each meeting has its position, its hour, and
// its people with whether they're on the board.
pub data Foreseen {
  breach_by: List<Int>?,
  called_off: List<(Int, Int, List<(Int, Bool)>)>,
  lapsing: Int,
}

// When a topic was closed or became public only, and the board that it had until then.
pub data Ending { hour: Int, board: List<Int> }

// What the clerk is shown of a topic that a new board would make public only.
pub data Warned { topic: Int, majority: List<Int>, upcoming: Int, lapsing: Int }

// `now` is in whole hours from the start of the scene.
pub data Model {
  board: List<Int> = [0, 1, 2, 3, 4],
  clerks: List<Int> = [first_clerk],
  topics: List<Ending?> = [none, none],  // each one's closing
  public_only: Map<Int, Ending> = Map(),
  majorities: Map<Int, List<Int>> = Map(),  // who made each of those public only
  booked: List<Booked> = [],
  reports: List<Reported> = [],
  refused: List<(Int, Int, List<Int>)> = [],  // the topic, who asked, and for whom
  sent: List<(Int, Int)> = [],  // who sent each request, move, put-back or report, and on which day
  now: Int = 0,
}

pub type Change = move(hour: Int) | cancel | bow_out

// `seen` is what was on the screen, which may be out of date by the time that an action arrives.
pub type Action =
  | request(topic: Int, people: List<Int>, hour: Int)
  | change(position: Int, seen: Booked, change: Change)
  | put_back(position: Int, seen: Booked)
  | seat(seen: List<Int>, board: List<Int>, confirmed: List<Warned>)
  | report(topic: Int, people: List<Int>, hour: Int)
  | enter(position: Int, seen: Foreseen)
  | dismiss(position: Int)
  | close(topic: Int, upcoming: Int, lapsing: Int)
  | add_topic
  | set_clerk(who: Int, is_clerk: Bool)

pub type Outcome = done | majority | refused

pub fn up_to(count: Size) -> List<Int> { List.filled_by(count, i => Int(i)) }

// Whichever came first, if the topic takes no more meetings.
pub fn Model.ending(self, topic: Int) -> Ending? {
  if @public_only.get(topic) is some(ending) { copy ending } else { @topics[topic] }
}

pub fn Model.status(self, meeting: Booked) -> Str {
  if meeting.canceled_by is not none { return "canceled" }
  if meeting.is_displaced { return "called_off" }
  if @ending(meeting.topic) is some(ending) and meeting.hour > ending.hour { return "called_off" }
  if meeting.hour > @now { "upcoming" } else { "held" }
}

pub fn Model.upcoming_on(self, topic: Int) -> Int {
  @booked.count(it => it.topic == topic and @status(it) == "upcoming")
}

pub fn Model.fate_of(self, report: Reported) -> Str {
  has_lapsed = report.fate is :waiting and @ending(report.meeting.topic) is not none
  if has_lapsed { "lapsed" } else { report.fate.name }
}

pub fn Model.waiting_on(self, topic: Int) -> Int {
  @reports.count(it => it.meeting.topic == topic and @fate_of(it) == "waiting")
}

// Those that were booked, and then those that were entered late.
pub fn Model.meetings(self) -> List<Booked> {
  @booked + @reports.filter(it => it.fate is :entered).map(it => copy it.meeting)
}

pub fn Model.counted_on(self, topic: Int) -> List<Booked> {
  @meetings().filter(it => it.topic == topic and @status(it) is "upcoming" | "held")
}

pub fn Model.chains(self, topic: Int) -> List<List<Int>> { chains_of(@counted_on(topic)) }

// The people in each chain. This merges any two groups that overlap.
fn chains_of(meetings: [Booked]) -> List<List<Int>> {
  var merged = List<Set<Int>>()
  for meeting in meetings {
    var group = Set.of(meeting.people)
    for other in merged {
      if meeting.people.any(person => other.has(person)) { group.add_all(other) }
    }

    merged.retain(other => not other.has_any(group))
    merged.push(group)
  }

  merged.map(group => group.keys().sorted())
}

pub fn Model.seats_on(self, topic: Int) -> List<Int> { @ending(topic)?.board else @board }

// How many board members are in each chain, largest first.
pub fn Model.counts(self, topic: Int) -> List<Int> {
  @chains(topic).map(group => group.count(who => @seats_on(topic).has(who))).sorted().reversed()
}

fn Model.is_lawful(self) -> Bool {
  up_to(@topics.size).all(topic => {
    @counts(topic).all(count => count <= @seats_on(topic).size - count)
  })
}

pub fn Model.warnings(self, board: [Int]) -> List<Warned> {
  var found = List<Warned>()
  for topic in 0..@topics.size {
    if @ending(topic) is not none { continue }
    for people in @chains(topic) {
      majority = people.filter(who => board.has(who))
      if majority.size > board.size - majority.size {
        found.push(Warned {
          topic,
          majority,
          upcoming: @upcoming_on(topic),
          lapsing: @waiting_on(topic),
        })
      }
    }
  }

  found
}

fn Model.majority_in(self, meetings: [Booked]) -> List<Int>? {
  chains_of(meetings)
    .map(people => people.filter(who => @board.has(who)))
    .first_where(members => members.size > @board.size - members.size)
}

pub fn Model.may_be_entered(self, position: Int) -> Bool {
  @fate_of(@reports[position]) == "waiting" and not @board.is_empty()
}

pub fn Model.foresee(self, position: Int) -> Foreseen {
  talk = @reports[position].meeting
  var kept = @counted_on(talk.topic).filter(it => it.hour <= @now) + [talk]
  breach_by = @majority_in(kept)
  var called_off = List<(Int, Int, List<(Int, Bool)>)>()
  for i, meeting in @booked {
    if meeting.topic != talk.topic or @status(meeting) != "upcoming" { continue }
    if @majority_in(kept + [meeting]) is none {
      kept.push(meeting)
    } else {
      called_off.push((i, meeting.hour, meeting.people.map(who => (who, @board.has(who)))))
    }
  }

  lapsing = if breach_by is none { 0 } else { @waiting_on(talk.topic) - 1 }
  Foreseen { breach_by, called_off, lapsing }
}

pub fn Model.apply(edit self, by: Int, action: Action) -> Outcome {
  is_limited = not @clerks.has(by)
    and action is :request(_, _, _) | :report(_, _, _) | :change(_, _, :move(_)) | :put_back(_, _)
  today = (9 + @now) / 24  // A scene starts at 09:00.
  if is_limited and @sent.count(it => it == (by, today)) == 100 { return :refused }
  outcome = @attempt(by, action)
  if is_limited and outcome is not :refused { @sent.push((by, today)) }
  outcome
}

fn Model.attempt(edit self, by: Int, action: Action) -> Outcome {
  if action is :request(topic, people, hour) {
    return @request(Booked { topic, requester: by, people, hour })
  }

  if action is :put_back(position, seen) { return @put_back(by, position, seen) }
  is_clerk = @clerks.has(by)
  var next = copy self
  is_allowed = match action {
    :request(_, _, _) | :put_back(_, _) => false
    :change(position, seen, change) => next.change(by, position, seen, change)
    :seat(seen, board, confirmed) => {
      next.board = board
      for warned in confirmed {
        next.public_only[warned.topic] = Ending { hour: @now, board: @board }
        next.majorities[warned.topic] = warned.majority
      }

      is_clerk and seen == @board and confirmed == @warnings(board)
    }
    :report(topic, people, hour) => {
      next.reports.push(Reported { meeting: Booked { topic, requester: by, people, hour } })
      is_open = @ending(topic) is none and not @board.is_empty()
      (is_clerk or people.has(by)) and is_open and @now - 366 * 24 < hour <= @now
    }
    :enter(position, seen) => {
      next.enter(position)
      is_clerk and @may_be_entered(position) and seen == @foresee(position)
    }
    :dismiss(position) => {
      next.reports[position].fate = :dismissed
      is_clerk and @fate_of(@reports[position]) == "waiting"
    }
    :close(topic, upcoming, lapsing) => {
      next.topics[topic] = Ending { hour: @now, board: @board }
      is_clerk
        and @topics[topic] is none
        and (upcoming, lapsing) == (@upcoming_on(topic), @waiting_on(topic))
    }
    :add_topic => {
      next.topics.push(none)
      is_clerk
    }
    :set_clerk(who, becomes_clerk) => {
      next.clerks = @clerks.filter(other => other != who)
      if becomes_clerk { next.clerks.push(who) }
      is_clerk
    }
  }

  if not is_allowed { return :refused }
  self = next
  :done
}

fn Model.enter(edit self, position: Int) {
  (foreseen, topic) = (@foresee(position), copy @reports[position].meeting.topic)
  if foreseen.breach_by is some(majority) {
    @reports[position].fate = :breach
    @public_only[topic] = Ending { hour: @now, board: @board }
    @majorities[topic] = majority
  } else {
    @reports[position].fate = :entered
    for (i, _, _) in foreseen.called_off { @booked[i].is_displaced = true }
  }
}

fn Model.is_bookable(self, hour: Int) -> Bool { @now < hour <= @now + 366 * 24 }

// The real clock is always a little past `now`, so 24 hours on from that is just too soon.
fn Model.has_notice(self, by: Int, hour: Int) -> Bool { @clerks.has(by) or hour > @now + 24 }

fn Model.request(edit self, wanted: Booked) -> Outcome {
  may_ask = wanted.people.has(wanted.requester) or @clerks.has(wanted.requester)
  is_open = @ending(wanted.topic) is none and not @board.is_empty()
  if not (may_ask and is_open and @is_bookable(wanted.hour)) { return :refused }
  if not @has_notice(wanted.requester, wanted.hour) { return :refused }
  @booked.push(wanted)
  if @is_lawful() { return :done }

  _ = @booked.pop()
  @refuse(wanted.requester, wanted)
}

fn Model.refuse(edit self, by: Int, wanted: Booked) -> Outcome {
  refusal = (wanted.topic, by, wanted.people.sorted())
  if not @refused.has(refusal) { @refused.push(refusal) }
  :majority
}

pub fn Model.offers_put_back(self, who: Int, meeting: Booked) -> Bool {
  canceler = meeting.canceled_by else return false
  is_own = meeting.requester == who and canceler == who and meeting.people.has(who)
  (is_own or @clerks.has(who))
    and not meeting.is_ended_by_guest
    and meeting.hour > @now
    and @ending(meeting.topic) is none
}

fn Model.put_back(edit self, by: Int, position: Int, seen: Booked) -> Outcome {
  was = copy @booked[position]
  if not (@offers_put_back(by, was) and @has_notice(by, was.hour)) { return :refused }
  if @board.is_empty() or seen.hour != was.hour or seen.people != was.people { return :refused }
  @booked[position] = Booked { ..was, canceled_by: none, put_back_by: by }
  if @is_lawful() { return :done }

  @booked[position] = was
  @refuse(by, was)
}

// Returns whether the change is allowed. If it isn't, this model is no use afterward.
fn Model.change(edit self, by: Int, position: Int, seen: Booked, change: Change) -> Bool {
  was = copy @booked[position]
  if @status(was) != "upcoming" or seen.hour != was.hour { return false }
  may_manage = @clerks.has(by) or (was.requester == by and was.people.has(by))
  is_guest = was.people.has(by) and was.requester != by
  match change {
    :move(hour) => {
      @booked[position].hour = hour
      may_manage and @is_bookable(hour) and (hour >= was.hour or @has_notice(by, hour))
    }
    :cancel => {
      @booked[position].canceled_by = by
      @booked[position].is_ended_by_guest = is_guest and was.people.size == 2
      may_manage and seen.people == was.people
    }
    :bow_out => {
      if was.people.size == 2 {
        @booked[position].canceled_by = by
        @booked[position].is_ended_by_guest = true
      } else {
        @booked[position].people.retain(who => who != by)
      }

      is_guest and seen.people == was.people
    }
  }
}
