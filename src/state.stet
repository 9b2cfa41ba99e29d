// What the server saves. Rows are held in memory, and each change is synced to a log on disk before
// the reply is sent. rules.stet says how they may change.
part late_entries
part quorum
part rules
part rules/daily_limit
part rules/entries
part rules/meetings
part rules/refusals
part rules/reports
part rules/topics

import time
import unicode
import server/members
import server/private_rows { Private }
import server/saved_state
import server/store
import ../share/limits {
  fewest_people, has_no_repeats, hours_of_notice, most_people, most_sent_a_day,
}
import ./chain { Chains, Group }
import ./news_mail { Outbox }
import ./roles { Role }

// A form shows the message that follows each `where`.
pub type UserName = Text
  where not it.is_blank() and it.char_count() <= 100, "Enter a name of up to 100 characters."

pub type Title = Text
  where not it.is_blank() and it.char_count() <= 100, "Enter a title of up to 100 characters."

pub type Place = Text
  where not it.is_blank() and it.char_count() <= 100, "Say where, in up to 100 characters."

pub type Note = Text where it.char_count() <= 600, "Keep this to 600 characters."

pub type Reason = Text
  where not it.is_blank() and it.char_count() <= 600, "Give a reason, in up to 600 characters."

// Whether two names or titles are the same, but for case, spacing, control characters and those
// that Unicode says to ignore. Two that differ can still look alike, as README.md's limits say.
pub fn is_same_name(one: Str, other: Str) -> Bool { comparable(one) == comparable(other) }

fn comparable(name: Str) -> Text {
  unicode.name_key(unicode.split_where(name, is_ignored).join(""))
}

fn is_ignored(letter: Char) -> Bool {
  letter.is_space() or unicode.is_default_ignorable(letter) or unicode.category(letter) is :control
}

// People are known by their accounts' ids.
pub type Board = List<Text> where has_no_repeats(it), "Name each board member once."

pub type Attendees = List<Text>
  where fewest_people <= it.size <= most_people and has_no_repeats(it),
    "A meeting needs from 2 to 6 different people."

// This keeps the board of that day, so that a later election doesn't change the record.
pub data Closing { at: Moment, outcome: Note, board: List<Text> }

// A topic's meetings never change once it's public only, so its cause is enough to tell who made
// the majority. Only someone who can open those meetings can work that out.
pub type Cause = election(new_board: List<Text>) | breach(report_id: Text)

// `board` is the one that sat until then. Early releases didn't keep the `cause`, which was always
// an election.
pub data PublicOnly { since: Moment, board: List<Text>, cause: Cause? = none }

pub data Topic {
  title: Title,
  summary: Note,
  opened_at: Moment,
  closing: Closing? = none,
  public_only: PublicOnly? = none,
}

pub data Plan { starts: Moment, place: Place, purpose: Note }

// Which clerk entered a report as a meeting, and when.
pub data LateEntry { by: Text, at: Moment }

// Who last put a meeting back after it was canceled, and when.
pub data PutBack { by: Text, at: Moment }

pub data Meeting {
  attendees: Attendees,
  plan: Plan,
  bowed_out: List<Text> = [],
  canceled_by: Text? = none,
  entered_late: LateEntry? = none,
  displaced_by: Text? = none,  // the id of the report whose entry called it off
  put_back: PutBack? = none,
}

// Whether it counts in a chain, for as long as its topic takes meetings.
pub fn Meeting.stands(self) -> Bool { @canceled_by is none and @displaced_by is none }

// A request that would have made a majority.
pub data Refusal { attendees: Attendees, at: Moment }

// A breach is `entered` too. Its topic's Cause tells them apart, so its own people can't.
pub type Verdict = entered | dismissed(reason: Reason)

pub data Decision { by: Text, at: Moment, verdict: Verdict }

// A conversation that was never booked. `at` is when it was reported.
pub data Report { attendees: Attendees, plan: Plan, at: Moment, decision: Decision? = none }

// How many requests, moves, put-backs and reports a member sent on the last day that they sent any.
// Days are UTC's.
pub data Tally { day: time.Date, count: Int }

pub data MeetingIndexes { person: store.Index<Text> }

pub MeetingIndexes is store.Indexes<(Text, Text), Private<Meeting>> {
  fn add_keys(edit self, _key: (Text, Text), stored: Private<Meeting>) {
    attendees = copy stored.read_for_index(@person).attendees
    for id in attendees { @person.add(id) }
    if not attendees.has(stored.owner) { @person.add(stored.owner) }
  }
}

pub data ReportIndexes { person: store.Index<Text> }

pub ReportIndexes is store.Indexes<(Text, Text), Private<Report>> {
  fn add_keys(edit self, _key: (Text, Text), stored: Private<Report>) {
    attendees = copy stored.read_for_index(@person).attendees
    for id in attendees { @person.add(id) }
  }
}

pub type State {
  // By user id. Members are shown these, and not each other's email addresses.
  pub names: store.Table<Text, UserName> = store.Table(),
  pub board: Board = [],
  pub topics: store.Table<Text, Topic> = store.Table(),  // by id

  // By the topic's id and the meeting's. A meeting's owner is whoever requested it. One that was
  // entered late has its report's key and owner.
  pub meetings: store.Table<(Text, Text), Private<Meeting>, store.InMemory, MeetingIndexes> =
    store.Table(),

  // By the topic's id and a hash of the request. A refusal's owner is whoever asked.
  pub refusals: store.Table<(Text, Text), Private<Refusal>> = store.Table(),

  // By the topic's id and the report's. A report's owner is whoever sent it.
  pub reports: store.Table<(Text, Text), Private<Report>, store.InMemory, ReportIndexes> =
    store.Table(),

  pub tallies: store.Table<Text, Tally> = store.Table(),  // by user id
  pub outbox: Outbox = store.Table(),
}

pub fn State.sent_today(self, user_id: Str, now: Moment) -> Int {
  // The rule and the code both call this, so only this claim would notice a mistake in it.
  spec saved = @tallies.row(user_id)
  claim if saved?.day == time.date(now) { result == saved?.count } else { result == 0 }

  if @tallies.get(user_id) is some(tally) and tally.day == time.date(now) { tally.count } else { 0 }
}

// The board that counts for a topic.
pub fn State.board_for(self, topic: Topic) -> List<Text> {
  if topic.public_only is some(public_only) { return public_only.board }
  if topic.closing is some(closing) { closing.board } else { @board }
}

// The rules have to look inside every row. This is private, so that no query can.
fn opened<T>(stored: Private<T>) -> read T {
  from stored

  stored.read(private_rows.read_as(stored.owner)) else never
}

// For other modules' claims. It never runs, so it shows nobody anything.
pub spec fn contents<T>(stored: Private<T>) -> T { opened(stored) }

pub State is store.Tables

pub const database = saved_state.Database<State>.new()

// Users sign in with an email address that they've shown is theirs. Their session is in a cookie.
pub const store_options: saved_state.Options = saved_state.Options {
  members: members.Options {
    token_transport: :cookie,
    names: :confirmed_emails,
    top_role: Role.clerk.rank(),  // so that a clerk who leaves can be removed by the next one
  },
}
