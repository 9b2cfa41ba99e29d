// A chain as a picture: people are circles, meetings are tickets, and a line joins each meeting to
// everyone in it.
import locale
import extra/zoomable { Zoomable }
import ../../src/board { Person }
import ../../src/meetings { ListedMeeting }
import ./chain_layout { Layout, Spot }

pub table Stage | note: Str {
  held          | ""
  late          | "entered late"
  upcoming      | ""
  proposed      | ""
  refused       | ""
  breach        | "the breach"
}

// A meeting, as it's drawn. `attendees` are ids.
pub data Ticket { key id: Text, label: Text, stage: Stage, attendees: List<Text> }

pub fn Ticket.new(meeting: ListedMeeting) -> Ticket {
  held: Stage = if meeting.entered_late is none { :held } else { :late }
  Ticket {
    id: meeting.booking.id,
    label: locale.moment_date(meeting.booking.plan.starts, :month_and_day),
    stage: if meeting.status is :held { held } else { :upcoming },
    attendees: meeting.booking.attendees,
  }
}

data Point { x: F64, y: F64 }

data Frame { layout: Layout, is_upright: Bool }

// A chain runs across, unless that would shrink it too much to read and it's narrower upright.
fn Frame.new(layout: Layout, room: Int) -> Frame {
  across = Frame { layout, is_upright: false }
  is_cramped = across.size().x > 1.3 * F64(room)
  Frame { layout, is_upright: is_cramped and layout.layers > layout.lanes }
}

fn Frame.size(self) -> Point {
  (layers, lanes) = (F64(@layout.layers), F64(@layout.lanes))
  if @is_upright {
    Point { x: 104.0 * lanes, y: 84.0 * layers + 16.0 }
  } else {
    Point { x: 108.0 * layers, y: 92.0 * lanes }
  }
}

fn Frame.at(self, spot: Spot) -> Point {
  (layer, size) = (F64(spot.layer), @size())
  if @is_upright {
    return Point { x: size.x / 2.0 + 104.0 * spot.lane, y: 30.0 + 84.0 * layer }
  }

  // Circles sit above the middle of their lanes, to leave room for the names under them.
  Point { x: 54.0 + 108.0 * layer, y: size.y / 2.0 - 16.0 + 92.0 * spot.lane }
}

// `widest` is about how many pixels it has on a large screen.
pub view ChainDiagram(people: [Person], tickets: [Ticket], widest: Int = 1090) {
  <Zoomable label="Diagram of the chain">
    <ChainPicture people={people} tickets={tickets} widest={widest} class="with-buttons"/>
  </Zoomable>
}

pub view ChainPicture(people: [Person], tickets: [Ticket], widest: Int = 1090, ...svg) {
  var window_width = Window.size().0
  live groups = tickets.map(
    ticket => ticket.attendees.filter_map(id => people.find_where(it => it.id == id)).sorted()
  )
  live frame = Frame(chain_layout.lay_out(people.size, @groups), min(widest, @window_width - 64))
  live size = @frame.size()

  <svg
    viewBox="0 0 {@size.x} {@size.y}"
    width="{@size.x}"
    role="img"
    aria-label={in_words(people, tickets)}
    ...
  >
    for i, ticket in tickets {
      for attendee in @groups[i] {
        <Link
          from={@frame.at(@frame.layout.people[attendee])}
          to={@frame.at(@frame.layout.meetings[i])}
          stage={ticket.stage}
          is_upright={@frame.is_upright}
        />
      }
    }
    for i, ticket in tickets {
      <TicketNode ticket={ticket} at={@frame.at(@frame.layout.meetings[i])}/>
    }
    for i, person in people {
      <PersonNode person={person} at={@frame.at(@frame.layout.people[i])}/>
    }
  </svg>
}

// What a screen reader says in place of the picture.
fn in_words(people: [Person], tickets: [Ticket]) -> Text {
  sentences = tickets.map(ticket => {
    names = people.filter(it => ticket.attendees.has(it.id)).map(it => copy it.name)
    note = if ticket.stage.note.is_empty() { "" } else { ", {ticket.stage.note}" }
    "{ticket.label}{note}: {locale.list(names)}."
  })

  sentences.join(" ")
}

view Link(from: Point, to: Point, stage: Stage, is_upright: Bool) {
  middle = Point { x: (from.x + to.x) / 2.0, y: (from.y + to.y) / 2.0 }
  (first, second) = if is_upright {
    (Point { x: from.x, y: middle.y }, Point { x: to.x, y: middle.y })
  } else {
    (Point { x: middle.x, y: from.y }, Point { x: middle.x, y: to.y })
  }

  <path
    class="line {stage.name}"
    d="M {from.x} {from.y} C {first.x} {first.y} {second.x} {second.y} {to.x} {to.y}"
  />
}

view TicketNode(ticket: Ticket, at: Point) {
  <g class="ticket {ticket.stage.name}" transform="translate({at.x} {at.y})">
    <rect x="-34" y="-14" width="68" height="28" rx="6"/>
    <text>{ticket.label}</text>
    if not ticket.stage.note.is_empty() { <text class="note" y="-23">{ticket.stage.note}</text> }
  </g>
}

view PersonNode(person: Person, at: Point) {
  live lines = name_lines(person.name)

  <g class="node" class.on-board={person.is_on_board} transform="translate({at.x} {at.y})">
    <circle r="19"/>
    <text class="initials">
      {@lines.map(line => first_letters(line, 1)).join("").upper_ascii()}
    </text>
    for i, line in @lines key i { <text class="name" y="{31 + 14 * i}">{line}</text> }
  </g>
}

// The last word goes on a line of its own, and a line that wouldn't fit is cut short.
fn name_lines(name: Str) -> List<Text> {
  (given, family) = name.trim().cut_last(' ')
  lines: List<Text> = if family is some(last) { [given.trim(), last] } else { [given] }
  lines.map(line => if line.char_count() > 14 { "{first_letters(line, 13)}…" } else { line })
}

fn first_letters(text: Str, count: Int) -> Text {
  var start = ""
  for letter in text.chars {
    if start.char_count() < count { start.push_char(letter) }
  }

  start
}

pub view Legend() {
  <ul class="legend" aria-label="Key to the diagrams">
    <li><svg viewBox="-8 -8 16 16" class="node on-board"><circle r="7"/></svg>"Board member"</li>
    <li><svg viewBox="-8 -8 16 16" class="node"><circle r="7"/></svg>"Anyone else"</li>
    for (stage, meaning) in [(Stage.held, "Held"), (:late, "Entered late"), (:upcoming, "Upcoming")]
        key stage {
      <li>
        <svg viewBox="0 0 22 16" class="ticket {stage.name}">
          <rect x="1" y="2" width="20" height="12" rx="3"/>
        </svg>
        {meaning}
      </li>
    }
  </ul>
}
