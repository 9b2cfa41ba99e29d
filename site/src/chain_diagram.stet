// A chain as a picture: people are circles, meetings are tickets, and a line joins each meeting to
// everyone in it.
import locale
import extra/zoomable { Zoomable }
import ../../src/board { Person }
import ../../src/meetings { ListedMeeting }
import ./chain_frame { Frame, Point, Route, name_width, ticket_width }
import ./chain_layout

pub table Stage | note: Str {
  held          | ""
  late          | "entered late"
  upcoming      | ""
  proposed      | ""
  refused       | ""
  breach        | "the breach"
}

// A meeting, as it's drawn. `attendees` are ids.
pub data Ticket { key id: Text, label: Text, stage: Stage, attendees: List<Text> }

pub fn Ticket.new(meeting: ListedMeeting) -> Ticket {
  held: Stage = if meeting.entered_late is none { :held } else { :late }
  Ticket {
    id: meeting.booking.id,
    label: locale.moment_date(meeting.booking.plan.starts, :month_and_day),
    stage: if meeting.status is :held { held } else { :upcoming },
    attendees: meeting.booking.attendees,
  }
}

// `widest` is about how many pixels it has on a large screen.
pub view ChainDiagram(people: [Person], tickets: [Ticket], widest: Int = 1090) {
  <Zoomable label="Diagram of the chain">
    <ChainPicture people={people} tickets={tickets} widest={widest} class="with-buttons"/>
  </Zoomable>
}

pub view ChainPicture(people: [Person], tickets: [Ticket], widest: Int = 1090, ...svg) {
  var window_width = Window.size().0
  live groups = tickets.map(
    ticket => ticket.attendees.filter_map(id => people.find_where(it => it.id == id)).sorted()
  )
  live layout = chain_layout.lay_out(people.size, @groups)
  live frame = Frame(@layout, min(widest, @window_width - 64))
  live size = @frame.size

  // A phone may be turned on its side.
  task follow_width {
    loop {
      await Window.wait_for(["resize"])
      @window_width = Window.size().0
    }
  }

  <svg
    viewBox="0 0 {@size.x} {@size.y}"
    width="{@size.x}"
    role="img"
    aria-label={in_words(people, tickets)}
    ...
  >
    for i, ticket in tickets {
      for attendee in @groups[i] {
        <Link
          route={@frame.route(@layout.people[attendee], @layout.meetings[i])}
          stage={ticket.stage}
        />
      }
    }
    for i, ticket in tickets {
      <TicketNode ticket={ticket} at={@frame.at(@layout.meetings[i])}/>
    }
    for i, person in people {
      <PersonNode person={person} at={@frame.at(@layout.people[i])}/>
    }
  </svg>
}

// What a screen reader says in place of the picture.
fn in_words(people: [Person], tickets: [Ticket]) -> Text {
  sentences = tickets.map(ticket => {
    names = people.filter(it => ticket.attendees.has(it.id)).map(it => copy it.name)
    note = if ticket.stage.note.is_empty() { "" } else { ", {ticket.stage.note}" }
    "{ticket.label}{note}: {locale.list(names)}."
  })

  sentences.join(" ")
}

view Link(route: Route, stage: Stage) {
  Route { from, from_bend, pull, to_bend, to } = route

  <path
    class="line {stage.name}"
    d="M {from.x} {from.y} H {from_bend} C {pull} {from.y} {pull} {to.y} {to_bend} {to.y} L {to.x} {to.y}"
  />
}

view TicketNode(ticket: Ticket, at: Point) {
  <g class="ticket {ticket.stage.name}" transform="translate({at.x} {at.y})">
    <rect x="{-ticket_width / 2.0}" y="-14" width="{ticket_width}" height="28" rx="6"/>
    <text>{ticket.label}</text>
    if not ticket.stage.note.is_empty() { <text class="note" y="-23">{ticket.stage.note}</text> }
  </g>
}

view PersonNode(person: Person, at: Point) {
  live lines = name_lines(person.name)

  <g class="node" class.on-board={person.is_on_board} transform="translate({at.x} {at.y})">
    <circle r="19"/>
    <text class="initials">
      {@lines.map(line => first_letters(line, 1)).join("").upper_ascii()}
    </text>
    for i, line in @lines key i {
      <text
        class="name"
        y="{31 + 14 * i}"
        textLength={if likely_width(line) > name_width { "{name_width}" }}
        lengthAdjust="spacingAndGlyphs"
      >
        {line}
      </text>
    }
  </g>
}

// The last word goes on a line of its own, and a line that wouldn't fit is cut short.
fn name_lines(name: Str) -> List<Text> {
  (given, family) = name.trim().cut_last(' ')
  lines: List<Text> = if family is some(last) { [given.trim(), last] } else { [given] }
  lines.map(line => if line.char_count() > 14 { "{first_letters(line, 13)}…" } else { line })
}

// In pixels. A line that's wider than its place is squeezed, so that no link runs through it.
fn likely_width(line: Str) -> F64 {
  var width = 0.0
  for letter in line.chars {
    width += match letter {
      'M' | 'W' | 'm' | 'w' | '\u{1100}'..='\u{10ffff}' => 12.0
      'A'..='Z' => 9.0
      else => 7.0
    }
  }

  width
}

fn first_letters(text: Str, count: Int) -> Text {
  var start = ""
  for letter in text.chars {
    if start.char_count() < count { start.push_char(letter) }
  }

  start
}

pub view Legend() {
  <ul class="legend" aria-label="Key to the diagrams">
    <li><svg viewBox="-8 -8 16 16" class="node on-board"><circle r="7"/></svg>"Board member"</li>
    <li><svg viewBox="-8 -8 16 16" class="node"><circle r="7"/></svg>"Anyone else"</li>
    for (stage, meaning) in [(Stage.held, "Held"), (:late, "Entered late"), (:upcoming, "Upcoming")]
        key stage {
      <li>
        <svg viewBox="0 0 22 16" class="ticket {stage.name}">
          <rect x="1" y="2" width="20" height="12" rx="3"/>
        </svg>
        {meaning}
      </li>
    }
  </ul>
}
