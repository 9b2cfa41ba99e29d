// Where to draw a chain's people and meetings. Each goes in a layer by its distance from one end of
// the chain, so layers of people and of meetings take turns, and no line has to pass through one.

// A lane is a place within a layer. Lanes are one apart, and each layer is centered on lane 0.
pub data Spot { layer: Int, lane: F64 }

// `people` and `meetings` are in the order that they were given.
pub data Layout { people: List<Spot>, meetings: List<Spot>, layers: Int, lanes: Int }

// Each meeting lists its people's positions, from 0 up to `people_count`. The meetings have to be
// one chain, in order of date, and have all of the people in them.
pub fn lay_out(people_count: Size, meetings: [List<Int>]) -> Layout {
  links = links_of(people_count, meetings)
  layers = layers_from(first_layer(links, people_count), links)
  var spots = List.filled(links.size, Spot { layer: 0, lane: 0.0 })
  for layer, nodes in layers {
    for place, node in nodes {
      spots[node] = Spot { layer, lane: F64(place) - F64(nodes.size - 1) / 2.0 }
    }
  }

  Layout {
    people: spots[..people_count].list(),
    meetings: spots[people_count..].list(),
    layers: layers.size,
    lanes: layers.map(nodes => Int(nodes.size)).max() else 0,
  }
}

// The people and then the meetings are numbered as nodes. This gives each node's neighbors.
fn links_of(people_count: Size, meetings: [List<Int>]) -> List<List<Int>> {
  var links = List.filled(people_count, List<Int>())
  for attendees in meetings {
    meeting = Int(links.size)
    for person in attendees { links[person].push(meeting) }
    links.push(copy attendees)
  }

  links
}

// Starting as far as possible from the latest meeting makes most chains read in order of date.
fn first_layer(links: [List<Int>], people_count: Size) -> List<Int> {
  by_distance = layers_from([links.size - 1], links).flatten()
  first_meeting =
    by_distance.last_where(node => node >= people_count) else panic("a chain has a meeting")
  attendees = links[first_meeting]

  // A meeting by itself has half of its people on each side.
  if links.size == people_count + 1 {
    return attendees.first_items(attendees.size.ceil_div(2)).list()
  }

  only_here = attendees.filter(person => links[person].size == 1)
  if only_here.is_empty() { [attendees[0]] } else { only_here }
}

// Each layer follows the order of the one before it, so that few lines cross.
fn layers_from(start: [Int], links: [List<Int>]) -> List<List<Int>> {
  var layers = List<List<Int>>(), seen = Set.of(start), layer = start.list()
  while not layer.is_empty() {
    next = layer.flat_map(node => links[node].filter(neighbor => seen.add(neighbor)))
    layers.push(replace(edit layer, next))
  }

  layers
}
