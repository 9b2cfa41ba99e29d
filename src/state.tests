// These tests break each rule on purpose. The mutations never do, so nothing else would notice if
// a rule were weakened or removed.

fn day(number: Int) -> Moment { Moment.epoch() + 24h * number }

fn buses() -> Topic {
  Topic { title: "Bus routes", summary: "", opened_at: day(0) }
}

const five: Board = ["ann", "bo", "cy", "di", "ed"]

fn closed(topic: Topic, on: Int = 10, board: [Text] = five) -> Topic {
  Topic { ..topic, closing: Closing { at: day(on), outcome: "", board } }
}

fn meeting_of(attendees: Attendees, on: Int = 20) -> Meeting {
  Meeting { attendees, plan: Plan { starts: day(on), place: "Library", purpose: "" } }
}

fn canceled(meeting: Meeting, person: Str) -> Meeting { Meeting { ..meeting, canceled_by: person } }

fn without(meeting: Meeting, person: Str) -> Meeting {
  attendees: Attendees = meeting.attendees.filter(id => id != person)
  Meeting { ..meeting, attendees, bowed_out: [person] }
}

fn next_meeting() -> Meeting { meeting_of(["pat", "bo", "quinn"]) }

fn pair() -> Meeting { meeting_of(["rae", "sam"]) }

// It's day 10, and three of the five on the board are a majority. On buses, Ann has met Pat, who is
// a parent, and Pat has asked to meet Bo and Quinn. Rae and Sam have two meetings: one that Tom
// booked while he was a clerk, and one that Rae canceled. The budget is closed.
fn sample_state() -> State {
  var sample = State { board: five }
  sample.topics.insert("buses", buses())
  sample.topics.insert("budget", closed(buses(), on: 5))
  sample.meetings.insert(("buses", "past"), Private("ann", meeting_of(["ann", "pat"], on: 5)))
  sample.meetings.insert(("buses", "next"), Private("pat", next_meeting()))
  sample.meetings.insert(("buses", "pair"), Private("tom", pair()))
  sample.meetings.insert(("buses", "off"), Private("rae", canceled(pair(), "rae")))
  sample
}

fn tally(count: Int, on: Int = 10) -> Tally { Tally { day: time.date(day(on)), count } }

// Returns whether the rules let `user_id` make this edit, as their first request of the day.
fn is_allowed(user_id: Str, make_edit: fn(edit State)) -> Bool {
  is_allowed_from(sample_state(), user_id, current => {
    current.tallies.put(user_id, tally(1))
    make_edit(edit current)
  })
}

fn is_allowed_from(before: State, user_id: Str, make_edit: fn(edit State)) -> Bool {
  role = Role.from_name(user_id) else :member
  var after = copy before, tx = saved_state.fake_tx(user_id, day(10), role.rank())
  make_edit(edit after)
  saved_state.run_rules(before, after, edit tx)
  tx.broken_rule is none
}

fn may_save(user_id: Str, id: Str, owner: Str, meeting: Meeting, topic: Str = "buses") -> Bool {
  is_allowed(user_id, current => current.meetings.put((topic, id), Private(owner, copy meeting)))
}

test "only the clerk can set someone else's name" {
  expect is_allowed(each("ann", "clerk"), current => current.names.put("ann", "Ann"))
  expect not is_allowed("bo", current => current.names.put("ann", "Ann"))
}

test "only the clerk adds, edits or closes a topic" {
  (id, was) = each(("buses", buses()), ("lunch", Topic { ..buses(), opened_at: day(10) }))
  topic = each(Topic { ..was, title: "Vans" }, closed(was))
  expect is_allowed("clerk", current => current.topics.put(id, topic))
  expect not is_allowed("ann", current => current.topics.put(id, topic))
}

test "a topic isn't removed or reopened" {
  expect not is_allowed("clerk", current => current.topics.remove(each("buses", "budget")))
  expect not is_allowed("clerk", current => current.topics.put("budget", buses()))
}

test "a topic is closed with today's date and board, and keeps the date that it was opened" {
  untrue = each(
    closed(buses(), on: 4),
    closed(buses(), on: 11),
    closed(buses(), board: ["ann", "bo", "cy"]),
    Topic { ..buses(), opened_at: day(10) },
  )
  expect not is_allowed("clerk", current => current.topics.put("buses", untrue))
  expect not is_allowed("clerk", current => current.topics.put("lunch", buses()))
}

test "the change that closes a topic can't slip in a meeting, or the board that it leaves" {
  expect not is_allowed("clerk", current => {
    current.meetings.put(("buses", "new"), Private("clerk", meeting_of(["cy", "quinn"])))
    current.topics.put("buses", closed(buses()))
  })

  expect not is_allowed("clerk", current => {
    current.board = ["ann", "bo", "cy"]
    current.topics.put("buses", closed(buses(), board: current.board))
  })
}

test "the change that adds a topic can't book on it" {
  expect not is_allowed("clerk", current => {
    current.topics.put("lunch", Topic { ..buses(), opened_at: day(10) })
    current.meetings.put(("lunch", "new"), Private("clerk", meeting_of(["cy", "quinn"])))
  })
}

test "only the clerk changes the board" {
  larger: Board = ["ann", "bo", "cy", "di", "ed", "flo"]
  expect is_allowed("clerk", current => { current.board = larger })
  expect not is_allowed("ann", current => { current.board = larger })
}

test "no meeting or change of board brings a majority into a chain" {
  expect may_save("cy", "new", "cy", meeting_of(["cy", "di"]))
  expect not may_save("cy", "new", "cy", meeting_of(["cy", "quinn"]))
  expect not is_allowed("clerk", current => { current.board = ["ann", "bo", "cy"] })
  expect not is_allowed("clerk", current => { current.board = ["ann", "bo", "pat", "di", "ed"] })
}

test "a meeting needs an open topic" {
  expect not may_save("cy", "new", "cy", meeting_of(["cy", "di"]), topic: each("budget", "nothing"))
}

test "the past is never changed, or added to without a report" {
  past = meeting_of(["ann", "pat"], on: 5)
  expect not may_save(
    "clerk",
    "past",
    "ann",
    each(canceled(past, "clerk"), meeting_of(["ann", "pat"])),
  )
  expect not may_save("ann", "new", "ann", meeting_of(["ann", "pat"], on: each(5, 10)))
  expect not is_allowed(
    "clerk",
    current => current.meetings.remove(("buses", each("past", "next"))),
  )
}

fn starting(meeting: Meeting, ahead: Duration) -> Meeting {
  Meeting { ..meeting, plan: Plan { ..meeting.plan, starts: day(10) + ahead } }
}

test "only the clerk books a meeting, or brings one forward, to less than 24 hours away" {
  (user_id, ahead) = (each("pat", "clerk"), each(1ms, 24h - 1ms, 24h))
  (id, owner) = each(("new", user_id), ("next", "pat"))
  expect may_save(user_id, id, owner, starting(next_meeting(), ahead))
    == (user_id == "clerk" or ahead == 24h)
}

test "a member can put off a meeting that's nearer than that, but not bring it forward" {
  var before = sample_state()
  before.meetings.put(("buses", "next"), Private("pat", starting(next_meeting(), 2h)))
  ahead = each(2h - 1ms, 2h, 3h)
  is_moved = is_allowed_from(before, "pat", current => {
    current.tallies.put("pat", tally(1))
    current.meetings.put(("buses", "next"), Private("pat", starting(next_meeting(), ahead)))
  })

  expect is_moved == (ahead >= 2h)
}

test "a member only requests meetings in their own name, and attends them" {
  expect not may_save("di", "new", "cy", meeting_of(["cy", "di"]))
  expect not may_save("ed", "new", "ed", meeting_of(["cy", "di"]))
  expect not may_save("waiting", "new", "waiting", meeting_of(["waiting", "di"]))
  expect may_save("clerk", "new", "clerk", meeting_of(["cy", "di"]))
}

test "only its requester or the clerk moves or cancels a meeting" {
  user_id = each("pat", "clerk", "bo", "cy")
  as_booked = next_meeting()
  changed = each(meeting_of(as_booked.attendees, on: 21), canceled(as_booked, user_id))
  expect may_save(user_id, "next", "pat", changed) == (user_id is "pat" | "clerk")
  expect not may_save(user_id, "next", "quinn", as_booked)
}

test "a former clerk can't move or cancel a meeting that they booked for others" {
  changed = each(meeting_of(pair().attendees, on: 21), canceled(pair(), "tom"))
  expect not may_save("tom", "pair", "tom", changed)
}

test "a meeting is canceled in the name of whoever canceled it, and not as it's booked" {
  expect not may_save(each("pat", "clerk"), "next", "pat", canceled(next_meeting(), "bo"))
  expect not may_save("rae", "new", "rae", canceled(pair(), "rae"))
}

test "a canceled meeting isn't changed, or brought back with no record" {
  moved = canceled(meeting_of(pair().attendees, on: 21), "rae")
  expect not may_save(each("rae", "clerk"), "off", "rae", each(pair(), moved))
}

test "a guest can take themselves out of a meeting, but nobody else" {
  left = without(next_meeting(), "bo")
  expect may_save("bo", "next", "pat", left)
  expect not may_save(each("quinn", "cy", "pat", "clerk"), "next", "pat", left)
  swapped = Meeting { ..left, attendees: ["pat", "quinn", "rae"] }
  expect not may_save("bo", "next", "pat", swapped)
}

test "a guest cancels a meeting of two, but doesn't move it" {
  expect may_save("sam", "pair", "tom", canceled(pair(), "sam"))
  expect not may_save("cy", "pair", "tom", canceled(pair(), "cy"))
  expect not may_save("sam", "pair", "tom", meeting_of(pair().attendees, on: 21))
}

test "nobody is added to a meeting, and its requester doesn't leave it" {
  larger = meeting_of(["pat", "bo", "quinn", "rae"])
  expect not may_save(each("pat", "clerk", "bo", "rae"), "next", "pat", larger)
  expect not may_save("pat", "next", "pat", without(next_meeting(), "pat"))
}

test "a meeting's record of who bowed out is true" {
  left = without(next_meeting(), "bo")
  expect not may_save("bo", "next", "pat", Meeting { ..left, bowed_out: each([], ["quinn"]) })
  expect not may_save("pat", "next", "pat", Meeting { ..next_meeting(), bowed_out: ["cy"] })
  expect not may_save("cy", "next", "pat", Meeting { ..next_meeting(), bowed_out: ["cy"] })
  expect not may_save("rae", "new", "rae", Meeting { ..pair(), bowed_out: ["cy"] })
}

test "a refusal is in the name of whoever asked" {
  refusal = Private("ann", Refusal { attendees: ["ann", "cy"], at: day(10) })
  expect is_allowed("ann", current => current.refusals.put(("buses", "1"), refusal))
  expect not is_allowed("bo", current => current.refusals.put(("buses", "1"), refusal))
}

test "a refusal isn't removed, or replaced by that of another request" {
  var before = sample_state()
  key = ("buses", "1")
  before.refusals.put(key, Private("ann", Refusal { attendees: ["ann", "cy"], at: day(9) }))
  (user_id, attendees, is_fine): (Str, Attendees, Bool) =
    each(("ann", ["cy", "ann"], true), ("ann", ["ann", "di"], false), ("cy", ["ann", "cy"], false))

  is_replaced = is_allowed_from(before, user_id, current => {
    current.tallies.put(user_id, tally(1))
    current.refusals.put(key, Private(user_id, Refusal { attendees, at: day(10) }))
  })

  expect is_replaced == is_fine
  expect not is_allowed_from(before, "clerk", current => current.refusals.remove(key))
}

// ## Putting a meeting back

fn restored(meeting: Meeting, by: Str, on: Int = 10) -> Meeting {
  Meeting { ..meeting, canceled_by: none, put_back: PutBack { by, at: day(on) } }
}

fn may_put_back(user_id: Str, owner: Str, was: Meeting, topic: Str = "buses") -> Bool {
  var before = sample_state()
  before.meetings.put((topic, "off"), Private(owner, copy was))
  is_allowed_from(before, user_id, current => {
    current.tallies.put(user_id, tally(1))
    current.meetings.put((topic, "off"), Private(owner, restored(was, user_id)))
  })
}

test "only the clerk, or the requester who canceled it, puts a meeting back" {
  (user_id, canceler) = (each("pat", "clerk", "bo", "cy"), each("pat", "clerk", "bo"))
  expect may_put_back(user_id, "pat", canceled(next_meeting(), canceler))
    == (user_id == "clerk" or (user_id == "pat" and canceler == "pat"))
}

test "a former clerk can't put back a meeting that they booked for others, but the clerk can" {
  user_id = each("tom", "clerk")
  expect may_put_back(user_id, "tom", canceled(pair(), "tom")) == (user_id == "clerk")
}

test "nobody puts back a meeting that its only guest ended, or that was called off" {
  off = each(canceled(pair(), "sam"), displaced(pair()))
  expect not may_put_back(each("rae", "sam", "clerk"), each("rae", "clerk"), off)
}

test "a meeting isn't put back in the past, on a closed topic, or to make a majority" {
  user_id = each("rae", "clerk")
  off = canceled(pair(), "rae")
  expect may_put_back(user_id, "rae", off)
  expect not may_put_back(user_id, "rae", starting(off, 0s))
  expect not may_put_back(user_id, "rae", off, topic: "budget")
  expect not may_put_back(user_id, "rae", canceled(meeting_of(["rae", "cy", "pat"]), "rae"))
}

test "only the clerk puts back a meeting that's less than 24 hours away" {
  (user_id, ahead) = (each("rae", "clerk"), each(1ms, 24h - 1ms, 24h))
  expect may_put_back(user_id, "rae", starting(canceled(pair(), "rae"), ahead))
    == (user_id == "clerk" or ahead == 24h)
}

test "a meeting is put back as it was, with a true record that nothing else changes" {
  expect may_save("rae", "off", "rae", restored(pair(), "rae"))
  untrue = each(
    restored(pair(), "clerk"),
    restored(pair(), "rae", on: 9),
    restored(meeting_of(pair().attendees, on: 21), "rae"),
    canceled(restored(pair(), "rae"), "rae"),
  )
  expect not may_save("rae", "off", "rae", untrue)
  expect not may_save("pat", each("next", "new"), "pat", restored(next_meeting(), "pat"))

  var before = sample_state()
  key = ("buses", "off")
  before.meetings.put(key, Private("rae", restored(pair(), "rae", on: 9)))
  expect not is_allowed_from(
    before,
    "clerk",
    current => current.meetings.put(key, Private("rae", pair())),
  )
}

test "a member's putting back counts toward their limit" {
  back = Private("rae", restored(pair(), "rae"))
  expect not is_allowed_from(
    sample_state(),
    "rae",
    current => current.meetings.put(("buses", "off"), back),
  )
}

// ## Topics that are public only

// On buses, this makes a majority of Ann, Bo and Pat.
const with_pat: Board = ["ann", "bo", "pat", "di", "ed"]

fn made_public(
  topic: Topic,
  on: Int = 10,
  board: [Text] = five,
  cause: Cause? = :election(with_pat),
) -> Topic {
  Topic { ..topic, public_only: PublicOnly { since: day(on), board, cause } }
}

fn elect(edit current: State, board: Board, topic: Topic) {
  current.board = board
  current.topics.put("buses", topic)
}

test "only the clerk's change of board makes a topic public only, and only for a majority" {
  public = made_public(buses())
  expect is_allowed("clerk", current => elect(edit current, with_pat, public))
  expect not is_allowed("ann", current => elect(edit current, with_pat, public))
  harmless: Board = each(five, ["ann", "bo", "cy", "di"], [])
  needless = made_public(buses(), cause: :election(harmless))
  expect not is_allowed("clerk", current => elect(edit current, harmless, needless))
}

test "a majority on one topic doesn't make another public only" {
  var before = sample_state()
  before.topics.insert("lunch", buses())
  id = each("lunch", "new")
  expect not is_allowed_from(before, "clerk", current => {
    elect(edit current, with_pat, made_public(buses()))
    opened_at = day(if id == "new" { 10 } else { 0 })
    current.topics.put(id, made_public(Topic { ..buses(), opened_at }))
  })
}

test "a topic becomes public only with today's date and both boards, and with no new meeting" {
  untrue = each(
    made_public(buses(), on: each(9, 11)),
    made_public(buses(), board: with_pat),
    made_public(buses(), cause: each(none, some(Cause.election(five)))),
  )
  expect not is_allowed("clerk", current => elect(edit current, with_pat, untrue))
  expect not is_allowed("clerk", current => {
    elect(edit current, with_pat, made_public(buses()))
    current.meetings.put(("buses", "new"), Private("clerk", meeting_of(["cy", "di"])))
  })
}

test "a topic stays public only as it was, and its meetings don't change or grow in number" {
  var before = sample_state()
  public = made_public(buses(), on: 9)
  elect(edit before, with_pat, public)
  expect is_allowed_from(before, "clerk", current => elect(edit current, five, public))
  ended = closed(public, board: with_pat)
  expect is_allowed_from(before, "clerk", current => current.topics.put("buses", ended))

  altered = each(buses(), closed(buses(), board: with_pat), made_public(buses(), board: with_pat))
  expect not is_allowed_from(before, "clerk", current => elect(edit current, five, altered))
  (id, row) = each(
    ("new", Private("clerk", meeting_of(["cy", "di"]))),
    ("next", Private("pat", canceled(next_meeting(), "clerk"))),
  )
  expect not is_allowed_from(before, "clerk", current => current.meetings.put(("buses", id), row))
}

test "a topic that's public only keeps its title, from the change that makes it so" {
  public = made_public(buses())
  retitled = Topic { ..public, title: "Vans" }
  expect not is_allowed("clerk", current => elect(edit current, with_pat, retitled))

  var before = sample_state()
  elect(edit before, with_pat, public)
  expect not is_allowed_from(before, "clerk", current => current.topics.put("buses", retitled))
  summarized = Topic { ..public, summary: "On the April agenda." }
  expect is_allowed_from(before, "clerk", current => current.topics.put("buses", summarized))
}

// ## Reports

fn report_of(attendees: Attendees, on: Int = 9) -> Report {
  Report { attendees, plan: meeting_of(attendees, on: on).plan, at: day(10) }
}

fn may_file(user_id: Str, owner: Str, report: Report, topic: Str = "buses") -> Bool {
  is_allowed(user_id, current => current.reports.put((topic, "new"), Private(owner, copy report)))
}

test "a member only reports their own conversations, in their own name" {
  call = report_of(["cy", "pat"])
  expect may_file("cy", "cy", call) and may_file("clerk", "clerk", call)
  expect not may_file(each("pat", "clerk"), "cy", call)
  expect not may_file("di", "di", call)
  expect not may_file("waiting", "waiting", report_of(["waiting", "pat"]))
}

test "a report is of the past, has today's date, and needs a topic that takes meetings" {
  expect may_file("cy", "cy", report_of(["cy", "pat"], on: 10))
  expect not may_file("cy", "cy", report_of(["cy", "pat"], on: 11))
  expect not may_file("cy", "cy", Report { ..report_of(["cy", "pat"]), at: day(9) })
  expect not may_file("cy", "cy", report_of(["cy", "pat"]), topic: each("budget", "nothing"))
}

const call_key: (Text, Text) = ("buses", "call")

// The first of these people has reported their conversation.
fn with_report(attendees: Attendees) -> State {
  var sample = sample_state()
  sample.reports.insert(call_key, Private(attendees[0], report_of(attendees)))
  sample
}

test "a report isn't edited or removed" {
  before = with_report(["cy", "di"])
  edited = each(Private("cy", report_of(["cy", "ed"])), Private("clerk", report_of(["cy", "di"])))
  expect not is_allowed_from(before, "clerk", current => current.reports.put(call_key, edited))
  expect not is_allowed_from(before, "clerk", current => current.reports.remove(call_key))
}

fn decided(report: Report, verdict: Verdict, by: Str = "clerk", on: Int = 10) -> Report {
  Report { ..report, decision: Decision { by, at: day(on), verdict } }
}

fn may_decide(before: State, user_id: Str, report: Report) -> Bool {
  is_allowed_from(before, user_id, current => {
    current.tallies.put(user_id, tally(1))
    current.reports.put(call_key, Private("cy", copy report))
  })
}

test "only the clerk decides a report, in their own name and on today's date" {
  (before, call) = (with_report(["cy", "di"]), report_of(["cy", "di"]))
  expect may_decide(before, "clerk", decided(call, :dismissed("No")))
  expect not may_decide(before, "cy", decided(call, :dismissed("No"), by: each("cy", "clerk")))
  untrue = each(
    decided(call, :dismissed("No"), by: "cy"),
    decided(call, :dismissed("No"), on: 9),
    decided(report_of(["cy", "ed"]), :dismissed("No")),
  )
  expect not may_decide(before, "clerk", untrue)
  expect not may_file("clerk", "clerk", decided(call, :dismissed("No")))
}

test "a report is decided once, and not after it has lapsed" {
  var before = with_report(["cy", "di"])
  call = report_of(["cy", "di"])
  if each(true, false) {
    before.reports.put(call_key, Private("cy", decided(call, :dismissed("Not so"))))
    expect not may_decide(before, "clerk", call)
  } else {
    before.topics.put("buses", each(closed(buses()), made_public(buses())))
  }

  expect not may_decide(before, "clerk", decided(call, :dismissed("No")))
}

// ## Entries

fn late(attendees: Attendees, by: Str = "clerk") -> Meeting {
  Meeting { ..meeting_of(attendees, on: 9), entered_late: LateEntry { by, at: day(10) } }
}

fn displaced(meeting: Meeting, by: Str = "call") -> Meeting {
  Meeting { ..meeting, displaced_by: by }
}

// The clerk enters a report of these people, and makes this edit in the same change.
fn may_enter(attendees: Attendees, make_edit: fn(edit State)) -> Bool {
  is_allowed_from(with_report(attendees), "clerk", current => {
    current.reports.put(call_key, Private(attendees[0], decided(report_of(attendees), :entered)))
    make_edit(edit current)
  })
}

test "an entry adds just the meeting that was reported, and says who entered it" {
  pair_of: Attendees = ["cy", "di"]
  expect may_enter(pair_of, current => current.meetings.put(call_key, Private("cy", late(pair_of))))
  expect not may_enter(pair_of, _ => {})
  untrue = each(
    Private("clerk", late(pair_of)),
    Private("cy", late(["cy", "ed"])),
    Private("cy", late(pair_of, by: "cy")),
    Private("cy", meeting_of(pair_of, on: 9)),
  )
  expect not may_enter(pair_of, current => current.meetings.put(call_key, untrue))
  expect not may_enter(pair_of, current => {
    for id in ["call", "twice"] {
      current.meetings.put(("buses", id), Private("cy", late(pair_of)))
    }
  })
}

test "a report adds no meeting unless the clerk enters it in that change" {
  (user_id, call) = (each("cy", "clerk"), report_of(["cy", "di"]))
  var before = with_report(call.attendees)
  if user_id == "clerk" and each(true, false) {
    before.reports.put(call_key, Private("cy", decided(call, each(:entered, :dismissed("No")))))
  }

  expect not is_allowed_from(before, user_id, current => {
    current.tallies.put(user_id, tally(1))
    if user_id == "cy" {
      current.reports.put(call_key, Private("cy", decided(call, :entered, by: "cy")))
    }

    current.meetings.put(call_key, Private("cy", late(call.attendees, by: user_id)))
  })
}

// With Cy's call to Pat, Pat's next meeting would bring in Bo as a third.
test "an entry calls off the meetings that would make a majority, and no others" {
  (id, row, is_needed) = each(
    ("next", Private("pat", displaced(next_meeting())), true),
    ("next", Private("pat", displaced(next_meeting(), by: "another")), false),
    ("next", Private("pat", next_meeting()), false),
    ("past", Private("ann", displaced(meeting_of(["ann", "pat"], on: 5))), false),
  )
  has_spare = each(false, true)
  is_saved = may_enter(["cy", "pat"], current => {
    current.meetings.put(call_key, Private("cy", late(["cy", "pat"])))
    current.meetings.put(("buses", id), row)
    if has_spare {
      current.meetings.put(("buses", "pair"), Private("tom", displaced(pair())))
    }
  })

  expect is_saved == (is_needed and not has_spare)
}

test "nothing else marks a meeting as late or displaced, and a displaced one stays so" {
  marked =
    each(displaced(pair()), Meeting { ..pair(), entered_late: late(["a", "b"]).entered_late })
  (id, owner) = each(("pair", "tom"), ("new", "clerk"))
  expect not may_save("clerk", id, owner, marked)

  var before = sample_state()
  before.meetings.put(("buses", "pair"), Private("tom", displaced(pair())))
  row = Private("tom", each(pair(), canceled(displaced(pair()), "clerk")))
  expect not is_allowed_from(
    before,
    "clerk",
    current => current.meetings.put(("buses", "pair"), row),
  )
}

test "only a real breach makes a topic public only, and it joins no chain" {
  public = made_public(buses(), cause: :breach("call"))
  three: Attendees = ["cy", "di", "pat"]
  expect may_enter(three, current => current.topics.put("buses", public))
  expect not is_allowed_from(
    with_report(three),
    "clerk",
    current => current.topics.put("buses", public),
  )
  expect not may_enter(three, current => {
    current.meetings.put(call_key, Private("cy", late(three)))
    if each(true, false) { current.topics.put("buses", public) }
  })

  // This only makes a majority with a meeting that hasn't begun.
  expect not may_enter(["cy", "pat"], current => current.topics.put("buses", public))
}

// ## An empty board

test "no meeting is booked, put back or entered unless there's a board before and after" {
  (was, now) = (each(copy five, Board([])), each(copy five, Board([])))
  var before = with_report(["cy", "di"])
  before.board = was
  how = each("book", "put back", "enter")
  is_added = is_allowed_from(before, "clerk", current => {
    current.board = now
    match how {
      "book" => current.meetings.put(("buses", "new"), Private("clerk", pair()))
      "put back" =>
        current.meetings.put(("buses", "off"), Private("rae", restored(pair(), "clerk")))
      else => {
        current.reports.put(call_key, Private("cy", decided(report_of(["cy", "di"]), :entered)))
        current.meetings.put(call_key, Private("cy", late(["cy", "di"])))
      }
    }
  })

  expect is_added == (was == five and now == five)
}

test "a meeting can still be moved, canceled or bowed out of while the board is empty" {
  (user_id, meeting) = each(
    ("pat", starting(next_meeting(), 48h)),
    ("pat", canceled(next_meeting(), "pat")),
    ("bo", without(next_meeting(), "bo")),
  )
  expect is_allowed_from(State { ..sample_state(), board: [] }, user_id, current => {
    current.tallies.put(user_id, tally(1))
    current.meetings.put(("buses", "next"), Private("pat", copy meeting))
  })
}

// ## The daily limit

// Pat has sent `earlier`, and their change leaves `later` as their tally.
fn may_count(earlier: Tally, later: Tally, make_edit: fn(edit State)) -> Bool {
  var before = sample_state()
  before.tallies.put("pat", earlier)
  is_allowed_from(before, "pat", current => {
    current.tallies.put("pat", later)
    make_edit(edit current)
  })
}

test "a booking, a move, a refusal or a report has to be counted, and only 100 are in a day" {
  (earlier, later, is_fine) = each(
    (tally(99), tally(100), true),
    (tally(100, on: 9), tally(1), true),
    (tally(5), tally(5), false),
    (tally(5), tally(1), false),
    (tally(100), tally(101), false),
    (tally(100), tally(1, on: 11), false),
  )

  moved = Private("pat", meeting_of(next_meeting().attendees, on: 21))
  id = each("new", "next")
  expect may_count(earlier, later, current => current.meetings.put(("buses", id), moved)) == is_fine
  refusal = Private("pat", Refusal { attendees: ["pat", "cy"], at: day(10) })
  expect may_count(earlier, later, current => current.refusals.put(("buses", "1"), refusal))
    == is_fine
  report = Private("pat", report_of(["pat", "cy"]))
  expect may_count(earlier, later, current => current.reports.put(call_key, report)) == is_fine
}

test "canceling is free, but nobody clears a tally or adds to another's" {
  called_off = Private("pat", canceled(next_meeting(), "pat"))
  expect may_count(
    tally(100),
    tally(100),
    current => current.meetings.put(("buses", "next"), called_off),
  )
  expect not may_count(tally(100), tally(100), current => current.tallies.remove("pat"))
  expect not is_allowed("pat", current => current.tallies.put("bo", tally(1)))
}

// ## Names and titles

test "no space, control character or default ignorable tells two names apart, wherever it is" {
  (start, end) = each(("", "Zoë Lee"), ("Zoe", "\u{308} Lee"), ("Zoë ", "Lee"), ("Zoë Lee", ""))
  for code in 0..=0x10ffff {
    letter = Char.of(u32(code)) else continue
    is_control = code < 0x20 or 0x7f <= code < 0xa0
    if is_control or "{letter}".is_blank() or unicode.is_default_ignorable(letter) {
      expect is_same_name("{start}{letter}{end}", "ZOË LEE")
    }
  }
}

test "any letter or digit that's added does tell them apart" (name: Text) {
  expect not is_same_name(name, name + each("e", "2", "李"))
}
