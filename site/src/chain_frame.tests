import ./chain_layout { lay_out }

fn in_a_line(count: Size) -> Layout {
  lay_out(count + 1, List.filled_by(count, i => [Int(i), i + 1].list()))
}

const phone = 326
const desktop = 1090

test "fourteen meetings in a line use the width, and fit on one screen" {
  expect Frame(in_a_line(14), desktop).size == Point { x: 1088.0, y: 276.0 }
  expect Frame(in_a_line(14), phone).size == Point { x: 368.0, y: 736.0 }
}

test "a short chain stays in one row" {
  expect Frame(in_a_line(1), phone).size == Point { x: 288.0, y: 92.0 }
  expect Frame(in_a_line(6), desktop).size == Point { x: 1088.0, y: 92.0 }
}

// Points all along a line.
fn points_on(route: Route) -> List<Point> {
  Route { from, from_bend, pull, to_bend, to } = route
  List.filled_by(41, i => F64(i) / 40.0).flat_map(t => {
    s = 1.0 - t
    (early, late) = (s * s * s, t * t * t)
    curve = Point {
      x: early * from_bend + 3.0 * s * t * pull + late * to_bend,
      y: from.y + (to.y - from.y) * (3.0 * s * t * t + late),
    }

    [
      Point { x: s * from.x + t * from_bend, y: from.y },
      curve,
      Point { x: s * to_bend + t * to.x, y: to.y },
    ]
  })
}

// These are where chain_diagram draws two lines of a name, and a ticket with its note.
fn is_on_name(point: Point, person: Point) -> Bool {
  (point.x - person.x).abs() < 45.9 and 22.0 < point.y - person.y < 54.0
}

fn is_on_ticket(point: Point, meeting: Point) -> Bool {
  (point.x - meeting.x).abs() < 33.9 and -30.0 < point.y - meeting.y < 14.0
}

// Each step is a meeting of someone who is already in the chain, and up to three who may be new.
type Steps = List<(u8, [u8; 3])> where it.size <= 20

test "no line leaves the picture, or runs through a name or another meeting" (steps: Steps) {
  var meetings: List<List<Int>> = [[0, 1]], people_count: Size = 2
  for (one, others) in steps {
    var people = Set.of([people_count - 1 - one % people_count])
    for other in others[..1 + one % 3] {
      guest = people_count - other % (people_count + 1)
      if guest == people_count { people_count += 1 }
      people.add(guest)
    }

    if people.size > 1 { meetings.push(people.keys()) }
  }

  laid = lay_out(people_count, meetings)
  frame = Frame(laid, each(phone, 640, desktop))
  (names, tickets) = (laid.people.map(it => frame.at(it)), laid.meetings.map(it => frame.at(it)))
  for i, attendees in meetings {
    for point in attendees.flat_map(
      it => points_on(frame.route(laid.people[it], laid.meetings[i]))
    ) {
      expect -0.1 < point.x < frame.size.x + 0.1 and 0.0 < point.y < frame.size.y
      expect not names.any(name => is_on_name(point, name))
      expect tickets.all(ticket => ticket == tickets[i] or not is_on_ticket(point, ticket))
    }
  }
}
