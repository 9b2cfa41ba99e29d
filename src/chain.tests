// Capital letters are the board, and small ones are parents. "Ap pB" is two meetings.
fn groups(written: Str) -> List<Group> { written.words().list().map(people) }

fn people(letters: Str) -> Group { letters.bytes.map(letter => "{Char(letter)}") }

fn reaches(board: Str, meetings: Str) -> Bool { reaches_majority(people(board), groups(meetings)) }

expect [0, 1, 2, 3, 4, 5, 6, 7].map(size => majority_of(Size(size))) == [1, 1, 2, 2, 3, 3, 4, 4]

test "meetings link through board members and through parents" {
  expect reaches("ABCDE", "AB BC")
  expect reaches("ABCDE", "Ap Bp Cp")
  expect reaches("ABCDE", "ABp Cq pq")
  expect not reaches("ABCDE", "ABp CDq Er")
}

test "a board member counts once in a chain" { expect not reaches("ABCDE", "AB AB Ap Bp ABq") }

test "half of an even board isn't a majority" {
  expect not reaches("ABCDEF", "AB BC")
  expect reaches("ABCDEF", "AB BC CD")
}

test "the order of the meetings makes no difference" {
  expect reaches("ABC", each("Ap pq qr rB", "rB qr pq Ap", "Ap rB qr pq", "pq Ap rB qr"))
}

test "no meetings, or no board, make no majority" {
  expect not reaches("ABC", "")
  expect not reaches("", "pq qr")
}

type Person = Int where 0 <= it < 12

// A slow model. Everyone starts with a label of their own, and a meeting merges its people's.
fn labels_after(pairs: [(Person, Person)]) -> List<Int> {
  var labels = List.filled_by(12, person => person)
  for (one, other) in pairs {
    (kept, merged) = (copy labels[one], copy labels[other])
    labels = labels.map(label => if label == merged { kept } else { label })
  }

  labels
}

test "each person is in one chain, with just those who are linked to them" (
  pairs: List<(Person, Person)>,
) {
  chains = chains_in(pairs.map(((one, other)) => ["{one}", "{other}"]))
  labels = labels_after(pairs)
  for (person, _) in pairs {
    theirs = chains.filter(found => found.has("{person}"))
    expect theirs.size == 1
    for other in 0..12 {
      expect theirs[0].has("{other}") == (labels[other] == labels[person])
    }
  }
}

test "taking meetings one at a time finds the same majorities as starting afresh" (
  pairs: List<(Person, Person)>,
  board_size: Person,
) {
  board = List.filled_by(board_size, member => "{member}")
  var chains = Chains([])
  for (one, other) in pairs {
    group: Group = ["{one}", "{other}"]
    is_majority = reaches_majority(board, chains.meetings + [group])
    expect chains.would_reach_majority(board, group) == is_majority
    if not is_majority { chains.add(group) }
  }
}

test "a meeting that joins two chains counts both, and each board member once" {
  var chains = Chains(groups("Ap Bq Cr"))
  expect not chains.would_reach_majority(people("ABCDE"), people("pqAB"))
  chains.add(people("pq"))
  expect chains.would_reach_majority(people("ABCDE"), people(each("pr", "qC", "AD")))
  expect not chains.would_reach_majority(people("ABCDE"), people(each("rD", "ps")))
}
