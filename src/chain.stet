// How meetings link into chains, and when a chain is a majority of the board. Nothing here knows
// about topics, dates or the store. A meeting is just the ids of the people in it.
part growing_chains

import ../share/limits { majority_of }

pub type Group = List<Text>

// ## What the brief says
// These are never run. The code below is proved to agree with them.

spec fn share_a_person(one: Group, other: Group) -> Bool {
  any person in one { other.has(person) }
}

// Each meeting after the first shares a person with an earlier one.
pub spec fn is_chain(chain: [Group]) -> Bool {
  every i in 1..chain.size {
    any j in 0..i { share_a_person(chain[i], chain[j]) }
  }
}

pub spec fn is_in(chain: [Group], person: Text) -> Bool {
  any group in chain { group.has(person) }
}

// This goes through the board and not the meetings, so each board member counts once.
pub spec fn is_a_majority(board: [Text], chain: [Group]) -> Bool {
  2 * board.count(member => is_in(chain, member)) > board.size
}

pub spec fn is_made_from(meetings: [Group], chain: [Group]) -> Bool {
  every group in chain { meetings.has(group) }
}

// Some of these meetings, taken in some order, are a chain that has a majority in it.
pub spec fn has_majority_chain(board: [Text], meetings: [Group]) -> Bool {
  any chain: List<Group> {
    is_made_from(meetings, chain) and is_chain(chain) and is_a_majority(board, chain)
  }
}

// ## Finding chains

// A chain, and everyone in it.
pub type Chain { pub readonly groups: List<Group>, people: Set<Text> }
  claim is_chain(@groups)
  claim every person: Text { @people.has(person) == is_in(@groups, person) }

fn Chain.new(first: Group) -> Chain {
  claim result.groups == [first]

  Chain { groups: [first], people: Set.of(first) }
}

pub fn Chain.touches(self, group: Group) -> Bool { group.any(person => @people.has(person)) }

fn Chain.includes(self, group: Group) -> Bool { group.all(person => @people.has(person)) }

fn Chain.add(edit self, group: Group) {
  proved require @touches(group)
  claim @groups == old @groups + [group]

  @groups.push(group)
  @people.extend(group)
}

pub fn Chain.has(self, person: Str) -> Bool { @people.has(person) }

pub fn Chain.everyone(self) -> List<Text> { @people.keys() }

// How many of the board are in this chain.
pub fn Chain.count_from(self, board: [Text]) -> Int {
  claim result == board.count(member => is_in(@groups, member))

  board.count(member => @people.has(member))
}

pub fn Chain.is_majority_of(self, board: [Text]) -> Bool {
  claim result == is_a_majority(board, @groups)

  @count_from(board) >= majority_of(board.size)
}

// No more of these meetings link to the chain.
pub spec fn Chain.is_whole(self, meetings: [Group]) -> Bool {
  every group in meetings {
    if @touches(group) { @includes(group) }
  }
}

pub spec fn Chain.is_chain_from(self, first: Group, meetings: [Group]) -> Bool {
  @includes(first)
    and @is_whole(meetings)
    and every group in @groups { group == first or meetings.has(group) }
}

// Follows the links from `first` through `meetings` as far as they go.
pub fn chain_from(first: Group, meetings: [Group]) -> Chain {
  claim result.is_chain_from(first, meetings)

  var chain = Chain(first)
  loop {
    var has_grown = false
    for group in meetings {
      if chain.touches(group) and not chain.includes(group) {
        chain.add(group)
        has_grown = true
      }
    }

    if not has_grown { return chain }
  }
}

// Every chain that these meetings form, in the order of each one's first meeting.
pub fn chains_in(meetings: [Group]) -> List<Chain> {
  claim every found in result {
    is_made_from(meetings, found.groups) and found.is_whole(meetings)
  }

  claim every group in meetings {
    any found in result { found.includes(group) }
  }

  var chains = List<Chain>()
  for group in meetings {
    if not chains.any(found => found.includes(group)) { chains.push(chain_from(group, meetings)) }
  }

  chains
}

pub fn reaches_majority(board: [Text], meetings: [Group]) -> Bool {
  claim result == has_majority_chain(board, meetings)

  chains = chains_in(meetings)
  is_reached = chains.any(found => found.is_majority_of(board))
  prove every other: List<Group> {
    if not is_reached and is_made_from(meetings, other) and is_chain(other) {
      not is_a_majority(board, other)
    }
  } by {
    is_no_larger_than_one_found(board, meetings, chains, other)
  }

  is_reached
}

// The board members of the chain that holds a majority, if one does.
pub fn majority_among(board: [Text], meetings: [Group]) -> List<Text> {
  too_full = chains_in(meetings).filter(found => found.is_majority_of(board))
  board.filter(member => too_full.any(found => found.has(member)))
}

proof fn is_no_larger_than_one_found(
  board: [Text],
  meetings: [Group],
  chains: [Chain],
  other: [Group],
) {
  require is_made_from(meetings, other), is_chain(other)
  require every found in chains { found.is_whole(meetings) }
  require every group in meetings {
    any found in chains { found.includes(group) }
  }

  claim if is_a_majority(board, other) {
    any found in chains { is_a_majority(board, found.groups) }
  }

  if other.is_empty() { return }
  whole = chains.first_where(found => found.includes(other[0])) else never
  prove every i in 0..other.size { whole.includes(other[i]) }
  prove every member in board {
    if is_in(other, member) { is_in(whole.groups, member) }
  }

  prove is_a_majority(board, other) <= is_a_majority(board, whole.groups)
}

// If there's no majority yet, a new meeting can only make one in its own chain. So that chain is
// all that a preview has to look at.
pub proof fn only_its_own_chain_matters(
  board: [Text],
  meetings: [Group],
  added: Group,
  found: Chain,
) {
  require added.size > 0, found.is_chain_from(added, meetings)
  claim if not has_majority_chain(board, meetings) {
    is_a_majority(board, found.groups) == has_majority_chain(board, meetings + [added])
  }

  prove is_made_from(meetings + [added], found.groups)
  prove every other: List<Group> {
    if is_made_from(meetings + [added], other) and is_chain(other) and is_a_majority(board, other) {
      has_majority_chain(board, meetings) or is_a_majority(board, found.groups)
    }
  } by {
    if other.has(added) {
      is_within(found, other, added)
    } else {
      prove is_made_from(meetings, other)
    }
  }
}

// A chain that meets a whole one lies inside it.
proof fn is_within(found: Chain, other: [Group], common: Group) {
  require is_chain(other), found.is_whole(other), other.has(common), found.touches(common)
  claim every person: Text {
    if is_in(other, person) { is_in(found.groups, person) }
  }

  prove every i in 0..other.size { found.touches(other[i]) == found.touches(other[0]) }
}

// Adding people to a chain's meetings leaves it a chain, and leaves a majority a majority.
pub proof fn survives_more_people(board: [Text], fewer: [Group], more: [Group]) {
  require more.size == fewer.size
  require every i in 0..fewer.size {
    every person in fewer[i] { more[i].has(person) }
  }

  claim if is_chain(fewer) { is_chain(more) }
  claim if is_a_majority(board, fewer) { is_a_majority(board, more) }

  prove every member in board {
    if is_in(fewer, member) { is_in(more, member) }
  }
}
