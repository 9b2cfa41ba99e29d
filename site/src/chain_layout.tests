fn layers(spots: [Spot]) -> List<Int> { spots.map(spot => spot.layer) }

test "a simple chain is a straight line, in order of date" {
  laid = lay_out(4, [[2, 3], [0, 3], [0, 1]])
  expect layers(laid.people) == [4, 6, 0, 2] and layers(laid.meetings) == [1, 3, 5]
  expect (laid.layers, laid.lanes) == (7, 1)
}

test "a meeting by itself is in the middle of its people" {
  laid = lay_out(3, [[0, 1, 2]])
  expect laid.people.map(spot => (spot.layer, spot.lane)) == [(0, -0.5), (0, 0.5), (2, 0.0)]
  expect laid.meetings == [Spot { layer: 1, lane: 0.0 }]
}

// Each step is a meeting between someone who is already in the chain, and someone who may be new.
test "nothing overlaps, and each line joins two layers that are side by side" (
  steps: List<(u8, u8)>,
) {
  var meetings: List<List<Int>> = [[0, 1]], people_count: Size = 2
  for (one, other) in steps {
    (known, guest) = (one % people_count, other % (people_count + 1))
    if known == guest { continue }
    if guest == people_count { people_count += 1 }
    meetings.push([known, guest])
  }

  laid = lay_out(people_count, meetings)
  spots = laid.people + laid.meetings
  for spot in spots {
    expect spots.count(other => other == spot) == 1
    expect spot.layer < laid.layers and spot.lane.abs() <= F64(laid.lanes - 1) / 2.0
  }

  for i, attendees in meetings {
    expect attendees.all(person => (laid.people[person].layer - laid.meetings[i].layer).abs() == 1)
  }
}
