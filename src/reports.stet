// Reports of conversations that were never booked. Nothing here looks at a chain.
import calls
import server/backend { Tx, User }
import server/private_rows { Private }
import ./access
import ./access { Viewer, VisibleReport }
import ./account
import ./board { Person }
import ./checks {
  check_board_is_listed, check_in_the_past_year, check_people_are_available,
  check_topic_takes_meetings,
}
import ./daily_limit
import ./news_mail
import ./roles { Role }
import ./state { Attendees, Decision, Plan, Reason, Report, State, Verdict }

export mutation send(
  edit db: State,
  edit tx: Tx,
  topic_id: Text,
  attendees: Attendees,
  plan: Plan,
) {
  // No meeting has a say in whether it's accepted, so the reply can't hint at a majority.
  claim succeeds == is_in_order(old db, old tx, topic_id, attendees, plan)

  // It adds this report, and nothing else in the book changes.
  claim if succeeds {
    identical(db, State { ..old db, reports: db.reports, tallies: db.tallies, outbox: db.outbox })
      and any id: Text {
        (old db).reports.row((topic_id, id)) is none
          and db.reports.differs_only_at((old db).reports, (topic_id, id))
          and db.reports.row((topic_id, id))
            == some(Private(old tx.user_id, Report { attendees, plan, at: old tx.now }))
      }
  }

  access.actor(tx).check_may_report(attendees)
  check_topic_takes_meetings(db, topic_id)
  check_board_is_listed(db, :report)
  check_people_are_available(db, tx, attendees)
  check_in_the_past_year(plan.starts, tx.now)
  daily_limit.count(edit db, tx)

  report = Report { attendees, plan, at: tx.now }
  db.reports.insert((topic_id, tx.new_id()), Private(tx.user_id, report))
  news_mail.tell_with_clerks(edit db.outbox, edit tx, attendees, :reported)
}

// All that README.md asks of a report.
spec fn is_in_order(db: State, tx: Tx, topic_id: Text, attendees: [Text], plan: Plan) -> Bool {
  tx.role >= Role.member.rank()
    and (attendees.has(tx.user_id) or tx.role >= Role.clerk.rank())
    and db.takes_meetings(topic_id)
    and db.board.size > 0
    and (every id in attendees { checks.can_be_named(tx, id) })
    and tx.now - 24h * 366 <= plan.starts <= tx.now
    and daily_limit.is_under_the_limit(db, tx)
}

// ## Deciding

// A report never changes while it waits, so its id is all that a decision depends on.
export mutation dismiss(edit db: State, edit tx: Tx, topic_id: Text, id: Text, reason: Reason) {
  claim succeeds == (old tx.role >= Role.clerk.rank() and is_waiting(old db, (topic_id, id)))
  claim if succeeds {
    identical(db, State { ..old db, reports: db.reports, outbox: db.outbox })
      and is_decided(old db, db, old tx, (topic_id, id), :dismissed(reason))
  }

  visible = find_waiting(db, access.actor(tx), topic_id, id)
  decide(edit db, tx, visible, :dismissed(reason))
  news_mail.tell_with_clerks(edit db.outbox, edit tx, visible.report.attendees, :dismissed)
}

pub spec fn is_waiting(db: State, key: (Text, Text)) -> Bool {
  db.reports.row(key) is some(stored)
    and state.contents(stored).decision is none
    and db.takes_meetings(key.0)
}

// Just this report has changed, and only by being given this verdict.
pub spec fn is_decided(
  before: State,
  after: State,
  tx: Tx,
  key: (Text, Text),
  verdict: Verdict,
) -> Bool {
  decision = Decision { by: tx.user_id, at: tx.now, verdict }
  after.reports.differs_only_at(before.reports, key)
    and before.reports.row(key) is some(was)
    and after.reports.row(key) is some(now)
    and now.owner == was.owner
    and state.contents(now) == Report { ..state.contents(was), decision }
}

pub fn find_waiting(db: State, viewer: Viewer, topic_id: Str, id: Str) -> VisibleReport {
  claim succeeds == (viewer.is_clerk and is_waiting(db, (topic_id, id)))
  claim if succeeds {
    result.topic_id == topic_id and result.id == id and result.is_saved_in(db)
  }

  viewer.permit(:decide_report)
  visible = viewer.report_for(db, topic_id, id)
  if visible.report.decision is not none {
    fail calls.invalid("This report has already been entered or dismissed.")
  }

  if not db.takes_meetings(topic_id) {
    fail calls.invalid("This report has lapsed, since its topic takes no more meetings.")
  }

  visible
}

pub fn decide(edit db: State, tx: Tx, visible: VisibleReport, verdict: Verdict) {
  claim if visible.is_saved_in(old db) {
    is_decided(old db, db, tx, (visible.topic_id, visible.id), verdict)
  }

  decided = Report { ..visible.report, decision: Decision { by: tx.user_id, at: tx.now, verdict } }
  db.reports.put((visible.topic_id, visible.id), Private(visible.reporter_id, decided))
}

// How many reports would lapse if the topic stopped taking meetings.
pub fn waiting_on(db: State, viewer: Viewer, topic_id: Str) -> Int {
  viewer.reports_on(db, topic_id).count(visible => status_of(db, visible) is :waiting)
}

// ## As they're shown

// A report lapses if its topic stops taking meetings while it waits.
pub type Status = waiting | lapsed | dismissed | entered

pub data Decided { by: Text, at: Moment, reason: Text? }

pub data ListedReport {
  key id: Text,
  topic_id: Text,
  topic: Text,
  plan: Plan,
  people: List<Person>,
  reported_by: Text,
  reported_at: Moment,
  status: Status,
  is_breach: Bool,  // Only the clerk is told.
  decided: Decided?,
}

fn status_of(db: State, visible: VisibleReport) -> Status {
  match visible.report.decision?.verdict {
    some(:entered) => :entered
    some(:dismissed(_)) => :dismissed
    none => if db.takes_meetings(visible.topic_id) { :waiting } else { :lapsed }
  }
}

pub fn describe(db: State, viewer: Viewer, visible: VisibleReport) -> ListedReport {
  topic = db.topics.get(visible.topic_id) else panic("a report's topic exists")
  ListedReport {
    id: visible.id,
    topic_id: visible.topic_id,
    topic: topic.title,
    plan: visible.report.plan,
    people: board.persons(db, db.board_for(topic), visible.report.attendees),
    reported_by: account.name_of(db, visible.reporter_id),
    reported_at: visible.report.at,
    status: status_of(db, visible),
    is_breach: viewer.is_clerk and topic.public_only?.cause == some(:breach(visible.id)),
    decided: visible.report.decision.map(decision => Decided {
      by: account.name_of(db, decision.by),
      at: decision.at,
      reason: if decision.verdict is :dismissed(reason) { Text(reason) } else { none },
    }),
  }
}

// The reports that the user is in, or all of them for the clerk, in the order that they were sent.
export query list(user: User, db: State) -> List<ListedReport> {
  viewer = access.viewer(user)
  viewer.reports(db).map(visible => describe(db, viewer, visible)).sorted_by(it => it.id[..])
}

// How many of those are waiting.
export query waiting(user: User, db: State) -> Int {
  access.viewer(user).reports(db).count(visible => status_of(db, visible) is :waiting)
}
