// A meeting in a list.
import icons { Icon }
import locale
import ../../src/board { Person }
import ../../src/meetings { ListedMeeting, Plan, Status }
import ./meeting_actions { MeetingActions, MoveDialog }

pub fn label_of(meeting: ListedMeeting) -> Str {
  is_late = meeting.status is :held and meeting.entered_late is not none
  if is_late { "Held, entered late" } else { status_label(meeting.status) }
}

pub table status_label(status: Status) -> Str {
  :upcoming   => "Upcoming"
  :held       => "Held"
  :canceled   => "Canceled"
  :called_off => "Called off"
}

pub view MeetingList(meetings: [ListedMeeting], ...MeetingCards) {
  var moving_id: Text? = none

  <MeetingCards meetings={meetings} on.move={@moving_id = value} .../>
  if meetings.first_where(it => it.booking.id == @moving_id) is some(meeting) {
    <MoveDialog booking={meeting.booking} on.close={@moving_id = none}/>
  }
}

// `on.move` is given the id of a meeting whose Change button was pressed.
pub view MeetingCards(meetings: [ListedMeeting], on.move: Text, ...CardList) {
  <CardList ...>
    for meeting in meetings key meeting.booking.id {
      <Card
        topic_id={meeting.booking.topic_id}
        topic={meeting.topic}
        plan={meeting.booking.plan}
        people={meeting.people}
        status={label_of(meeting)}
        is_pending={meeting.status is :upcoming}
        is_struck={meeting.status is :canceled | :called_off}
        history={history(meeting)}
      >
        <MeetingActions meeting={meeting} on.move={on.move(meeting.booking.id)}/>
      </Card>
    }
  </CardList>
}

pub view CardList(children: view(), ...ul) {<ul class="meetings" ...>children()</ul>}

// A meeting or a report. Its children are its buttons.
pub view Card(
  topic_id: Str,
  topic: Str,
  plan: Plan,
  people: [Person],
  status: Str,
  is_pending: Bool,
  history: Str,
  children: view(),
  is_struck: Bool = false,
) {
  <li class="card meeting" class.pending={is_pending} class.struck={is_struck}>
    <div class="leaf" aria-hidden="true">
      <small>{locale.moment_date(plan.starts, :short_month)}</small>
      <b>{locale.local_date(plan.starts)?.day else 0}</b>
    </div>
    <div class="about">
      <div class="row">
        <h3><a href="/topics/{topic_id}">{topic}</a></h3>
        <span class="badge" class.primary={is_pending}>{status}</span>
      </div>
      <p class="facts">
        <span class="when"><Icon name={icons.clock}/>{when(plan.starts)}</span>
        <span class="where"><Icon name={icons.map_pin}/>{plan.place}</span>
      </p>
      <PeopleChips people={people}/>
      if not plan.purpose.is_blank() { <p class="purpose">{plan.purpose}</p> }
      <p class="history">{history}</p>
    </div>
    children()
  </li>
}

fn when(starts: Moment) -> Text {
  "{locale.moment_date(starts, :short_weekday)}, {locale.date_time(starts)}"
}

fn history(meeting: ListedMeeting) -> Text {
  if meeting.entered_late is some(entered) {
    return "Reported by {meeting.requested_by}. Entered by {entered.by} on {locale.date_time(entered.at)}."
  }

  var told = "Requested by {meeting.requested_by}."
  if not meeting.bowed_out.is_empty() { told += " {locale.list(meeting.bowed_out)} bowed out." }
  if meeting.put_back is some(last) {
    told += " Put back by {last.by} on {locale.date_time(last.at)}."
  }

  if meeting.canceled_by is some(name) { told += " Canceled by {name}." }
  if meeting.is_displaced {
    return "{told} It would have made a majority, given a conversation that was entered late."
  }

  ending = if meeting.is_public_only { "became public only" } else { "was closed" }
  if meeting.status is :called_off { told += " The topic {ending} before it began." }
  told
}

pub view PeopleChips(people: [Person]) {
  <ul class="people">
    for person in people {
      <li class.on-board={person.is_on_board}>
        {person.name}
        if person.is_on_board { " " <span class="board-tag">"Board"</span> }
      </li>
    }
  </ul>
}
