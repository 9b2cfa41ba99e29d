// Taking meetings one at a time, as an entry does with those that are still to come.
part of chain

// The chains that some meetings form. Testing one more against these doesn't go through the
// meetings again, which matters when there are thousands to test.
pub type Chains { pub readonly meetings: List<Group>, all: List<Chain> }
  claim every found in @all {
    is_made_from(@meetings, found.groups) and found.is_whole(@meetings)
  }
  claim every group in @meetings {
    any found in @all { found.includes(group) }
  }

pub fn Chains.new(meetings: [Group]) -> Chains {
  claim result.meetings == meetings

  Chains { meetings, all: chains_in(meetings) }
}

pub fn Chains.would_reach_majority(self, board: [Text], group: Group) -> Bool {
  require @meetings.size < Size.max_items()
  claim if group.size > 0 and not has_majority_chain(board, @meetings) {
    result == has_majority_chain(board, @meetings + [group])
  }

  proof links_no_others(board, self, group, [group])
  prove every other: List<Group> {
    if group.size > 0 and is_made_from(@meetings + [group], other) and is_chain(other) {
      is_made_from(@meetings, other)
        or board.count(member => is_in(other, member)) <= @count_with(board, group)
    }
  } by {
    if other.has(group) { links_them_all(board, self, group, other) }
  }

  @count_with(board, group) >= majority_of(board.size)
}

fn Chains.count_with(self, board: [Text], group: Group) -> Int {
  board.count(member => @links(group, member))
}

// Whether the person would be in this group's chain.
fn Chains.links(self, group: Group, person: Text) -> Bool {
  group.has(person) or @all.any(found => found.has(person) and found.touches(group))
}

pub fn Chains.add(edit self, group: Group) {
  claim @meetings == old @meetings + [group]

  prove every found in @all {
    every other in @all {
      if found.touches(group) and other.includes(group) { found.includes(group) }
    }
  } by {
    takes_in(found, other, @meetings)
  }

  @meetings.push(group)
  if @all.any(found => found.includes(group)) { return }
  joined = chain_from(group, @meetings)
  prove every other in @all {
    if other.touches(group) { joined.has_all_of(other) }
  } by {
    takes_in(joined, other, @meetings)
  }

  @all.retain(found => not found.touches(group))
  @all.push(joined)
}

// ## Lemmas

spec fn Chain.has_all_of(self, other: Chain) -> Bool {
  every person: Text {
    if other.has(person) { @has(person) }
  }
}

// A whole chain takes in any other that shares a person with it.
proof fn takes_in(found: Chain, other: Chain, meetings: [Group]) {
  require is_made_from(meetings, other.groups), found.is_whole(meetings)
  claim every person: Text {
    if found.has(person) and other.has(person) { found.has_all_of(other) }
  }

  common = other.groups.first_where(group => found.touches(group)) else return
  is_within(found, other.groups, common)
}

// Any chain that has the group in it has only the people that `links` finds.
proof fn links_them_all(board: [Text], chains: Chains, group: Group, other: [Group]) {
  require is_made_from(chains.meetings + [group], other), is_chain(other)
  require other.has(group), group.size > 0
  claim board.count(member => is_in(other, member)) <= chains.count_with(board, group)

  prove every meeting in other {
    if meeting.any(person => chains.links(group, person)) {
      meeting.all(person => chains.links(group, person))
    }
  }

  prove every i in 0..other.size {
    other[i].any(person => chains.links(group, person))
      == other[0].any(person => chains.links(group, person))
  }
}

// A chain that has the group in it can be grown until it has everyone that `links` finds.
proof fn links_no_others(board: [Text], chains: Chains, group: Group, partial: List<Group>) {
  spec meetings = chains.meetings

  require is_made_from(meetings + [group], partial), is_chain(partial), partial.has(group)
  require partial.size + meetings.count(it => not partial.has(it)) <= Size.max_items()

  claim if 2 * chains.count_with(board, group) > board.size {
    has_majority_chain(board, meetings + [group])
  }

  decreases meetings.count(it => not partial.has(it))

  if meetings.first_where(it => not partial.has(it) and meets(partial, it)) is some(next) {
    grown = partial + [next]
    prove meetings.count(it => not grown.has(it)) < meetings.count(it => not partial.has(it))
    links_no_others(board, chains, group, grown)
    return
  }

  prove every found in chains.all {
    if found.touches(group) { is_made_from(partial, found.groups) }
  } by {
    has_all_or_none(partial, found.groups)
  }

  prove every member in board {
    if chains.links(group, member) { is_in(partial, member) }
  }

  prove chains.count_with(board, group) <= board.count(member => is_in(partial, member))
  prove partial.size <= Size.max_items()
  prove if 2 * chains.count_with(board, group) > board.size { is_a_majority(board, partial) }
}

proof fn has_all_or_none(grown: [Group], other: [Group]) {
  require is_chain(other)
  require every group in other {
    if meets(grown, group) { grown.has(group) }
  }

  claim every i in 0..other.size { meets(grown, other[i]) == meets(grown, other[0]) }
}

spec fn meets(chain: [Group], group: Group) -> Bool {
  any other in chain { share_a_person(group, other) }
}
