// Who may see and do what. Queries and mutations ask these functions, and don't test the user
// themselves.
import calls
import server/backend { Tx, User }
import server/private_rows { Private }
import ../share/limits { fewest_people }
import ./roles { Role }
import ./state { Meeting, Refusal, Report, State }

// Someone who has been let in. Only this module can make one.
pub check Viewer { pub readonly id: Text, pub readonly is_clerk: Bool }

pub fn viewer(user: User) -> Viewer {
  // Every query trusts this, and `open_meeting` is only as private as its Viewer is true.
  claim succeeds == (user.role >= Role.member.rank())
  claim if succeeds {
    result.id == user.id and result.is_clerk == (user.role >= Role.clerk.rank())
  }

  viewer_with(user.id, user.role)
}

// Whoever a change is made for. The rules know them by the Tx, so a mutation has to as well.
pub fn actor(tx: Tx) -> Viewer { viewer_with(tx.user_id, tx.role) }

fn viewer_with(id: Str, rank: Int) -> Viewer {
  claim succeeds == (rank >= Role.member.rank())
  claim if succeeds {
    result.id == id and result.is_clerk == (rank >= Role.clerk.rank())
  }

  role = roles.with_rank(rank)
  if role is :waiting {
    fail calls.forbidden("The clerk hasn't let you in yet.").with_code("waiting")
  }

  Viewer { id, is_clerk: role is :clerk }
}

// What only the clerk may do.
pub table Duty   | refusal: Str {
  keep_topics    | "Only the clerk can add or edit a topic."
  close_topic    | "Only the clerk can close a topic."
  see_everything | "Only the clerk can see other people's meetings."
  change_board   | "Only the clerk can change the board."
  decide_report  | "Only the clerk can enter or dismiss a report."
}

pub fn Viewer.permit(self, duty: Duty) {
  claim succeeds == @is_clerk

  if not @is_clerk { fail calls.forbidden(duty.refusal) }
}

// ## Meetings

// A meeting that a viewer may see, and where it's saved.
pub data VisibleMeeting { topic_id: Text, id: Text, requester_id: Text, meeting: Meeting }

pub spec fn VisibleMeeting.is_saved_in(self, db: State) -> Bool {
  db.meetings.row((@topic_id, @id)) is some(stored)
    and stored.owner == @requester_id
    and state.contents(stored) == @meeting
}

// Every meeting that's shown comes through here. Having requested one isn't enough, or a former
// clerk would go on seeing those that they booked for others.
pub fn Viewer.open_meeting(self, key: (Text, Text), stored: Private<Meeting>) -> VisibleMeeting? {
  spec saved = state.contents(stored)
  claim if @is_clerk or saved.attendees.has(@id) {
    result == some(VisibleMeeting {
      topic_id: key.0,
      id: key.1,
      requester_id: stored.owner,
      meeting: saved,
    })
  } else {
    result is none
  }

  meeting = try stored.read(private_rows.read_as(stored.owner))
  if not (@is_clerk or meeting.attendees.has(@id)) { return none }
  VisibleMeeting { topic_id: key.0, id: key.1, requester_id: stored.owner, meeting }
}

pub fn Viewer.own_meetings(self, db: State) -> List<VisibleMeeting> {
  rows = db.meetings.all_with_key(it => it.person, @id).to_list()
  rows.filter_map(((key, stored)) => @open_meeting(key, stored))
}

// Those of a topic's meetings that the viewer may see, in the order that they were booked.
pub fn Viewer.meetings_on(self, db: State, topic_id: Str) -> List<VisibleMeeting> {
  claim every visible in result { visible.topic_id == topic_id and visible.is_saved_in(db) }
  claim every key: (Text, Text) {
    if @is_clerk and key.0 == topic_id and db.meetings.row(key) is not none {
      any visible in result { visible.id == key.1 }
    }
  }

  rows = db.meetings.all().under(topic_id).to_list()
  rows.filter_map(((key, stored)) => @open_meeting(key, stored))
}

// To manage a meeting is to move it or cancel it.
pub type MeetingAction = manage | bow_out | put_back

// Returns why the viewer may not do this, or none if they may. Lists ask this too, so the page
// offers only what the server would allow.
pub fn Viewer.objection(self, visible: VisibleMeeting, action: MeetingAction) -> Str? {
  meeting_rules(
    action,
    @is_clerk,
    visible.requester_id == @id,
    visible.meeting.attendees.has(@id),
    @canceler_of(visible),
  )
}

// Who canceled a meeting. A guest who ended a meeting of two is a `guest_of_two`, whoever is
// looking.
type Canceler = nobody | guest_of_two | viewer | another

fn Viewer.canceler_of(self, visible: VisibleMeeting) -> Canceler {
  id = visible.meeting.canceled_by else return :nobody
  is_guest = id != visible.requester_id and visible.meeting.attendees.has(id)
  if is_guest and visible.meeting.attendees.size == fewest_people { return :guest_of_two }
  if id == @id { :viewer } else { :another }
}

// The first row that matches wins.
table meeting_rules(
  action: MeetingAction,
  is_clerk: Bool,
  is_requester: Bool,
  attends: Bool,
  canceler: Canceler,
) -> Str? {
  :manage   | true | _    | _     | _                  => none
  :manage   | _    | true | _     | _                  => none
  :manage   | _    | _    | _     | _                  => "Only whoever requested a meeting, or the clerk, can change or cancel it."
  :bow_out  | _    | _    | false | _                  => "You aren't in this meeting."
  :bow_out  | _    | true | _     | _                  => "You requested this meeting, so cancel it instead."
  :bow_out  | _    | _    | _     | _                  => none
  :put_back | _    | _    | _     | :guest_of_two      => "A guest ended this meeting of two, so it stays canceled."
  :put_back | true | _    | _     | _                  => none
  :put_back | _    | true | _     | :viewer or :nobody => none
  :put_back | _    | _    | _     | _                  => "Only the clerk, or whoever requested a meeting and canceled it, can put it back."
}

// A meeting that the viewer may not see gets the same answer as one that doesn't exist.
pub fn Viewer.meeting_for(
  self,
  db: State,
  topic_id: Str,
  id: Str,
  action: MeetingAction,
) -> VisibleMeeting {
  missing = "There's no such meeting, or you're no longer in it."
  stored = db.meetings.get((topic_id, id)) else fail calls.not_found(missing)
  visible = @open_meeting((topic_id, id), stored) else fail calls.not_found(missing)
  if @objection(visible, action) is some(reason) { fail calls.forbidden(reason) }
  visible
}

// The clerk takes requests from people who phone or write in, so needn't be in the meeting.
pub fn Viewer.check_may_request(self, attendees: [Text]) {
  if not (@is_clerk or attendees.has(@id)) {
    fail calls.forbidden("You have to be in a meeting that you request.")
  }
}

pub fn Viewer.open_refusal(self, stored: Private<Refusal>) -> Refusal {
  claim if succeeds { @is_clerk }

  @permit(:see_everything)
  stored.read(private_rows.read_as(stored.owner)) else never
}

// ## Reports

// A report that a viewer may see, and where it's saved.
pub data VisibleReport { topic_id: Text, id: Text, reporter_id: Text, report: Report }

pub spec fn VisibleReport.is_saved_in(self, db: State) -> Bool {
  db.reports.row((@topic_id, @id)) is some(stored)
    and stored.owner == @reporter_id
    and state.contents(stored) == @report
}

// Every report that's shown comes through here. As with a meeting, having sent it isn't enough.
pub fn Viewer.open_report(self, key: (Text, Text), stored: Private<Report>) -> VisibleReport? {
  spec saved = state.contents(stored)
  claim if @is_clerk or saved.attendees.has(@id) {
    result == some(VisibleReport {
      topic_id: key.0,
      id: key.1,
      reporter_id: stored.owner,
      report: saved,
    })
  } else {
    result is none
  }

  report = try stored.read(private_rows.read_as(stored.owner))
  if not (@is_clerk or report.attendees.has(@id)) { return none }
  VisibleReport { topic_id: key.0, id: key.1, reporter_id: stored.owner, report }
}

pub fn Viewer.reports_on(self, db: State, topic_id: Str) -> List<VisibleReport> {
  db.reports.all()
    .under(topic_id)
    .to_list()
    .filter_map(((key, stored)) => @open_report(key, stored))
}

// Every report that the viewer may see.
pub fn Viewer.reports(self, db: State) -> List<VisibleReport> {
  rows = if @is_clerk {
    db.reports.all().to_list()
  } else {
    db.reports.all_with_key(it => it.person, @id).to_list()
  }

  rows.filter_map(((key, stored)) => @open_report(key, stored))
}

pub fn Viewer.report_for(self, db: State, topic_id: Str, id: Str) -> VisibleReport {
  missing = "There's no such report."
  stored = db.reports.get((topic_id, id)) else fail calls.not_found(missing)
  @open_report((topic_id, id), stored) else fail calls.not_found(missing)
}

pub fn Viewer.check_may_report(self, attendees: [Text]) {
  if not (@is_clerk or attendees.has(@id)) {
    fail calls.forbidden("You can only report a conversation that you were in.")
  }
}
