// What it means for the clerk's diagrams and standings to be true, in the terms of the rule itself.
// None of this runs. oversight.stet's claims use it.
part of oversight

spec fn ShownChain.has(self, id: Text) -> Bool {
  any person in @people { person.id == id }
}

spec fn ShownChain.has_meeting(self, group: Group) -> Bool {
  any meeting in @meetings { meeting.booking.attendees == group }
}

spec fn ShownChain.has_all_or_none_of(self, group: Group) -> Bool {
  if group.any(id => @has(id)) { group.all(id => @has(id)) }
}

spec fn ShownChain.is_counted_by(self, seats: [Text]) -> Bool {
  @board_members == seats.count(id => @has(id))
    and every person in @people { person.is_on_board == seats.has(person.id) }
}

// Its people are those of a real chain, and it has each meeting that any of them is in.
spec fn ShownChain.is_true_of(self, db: State, topic_id: Text) -> Bool {
  @is_counted_by(db.board)
    and (any groups: List<Group> {
      db.is_chain_on(topic_id, groups) and every id: Text { @has(id) == chain.is_in(groups, id) }
    })
    and every group: Group {
      @has_meeting(group) == (db.counts(topic_id, group) and group.any(id => @has(id)))
        and if db.counts(topic_id, group) { @has_all_or_none_of(group) }
    }
}

spec fn TopicChains.is_true_of(self, db: State, topic_id: Text) -> Bool {
  @board_size == db.board.size
    and (every it in @chains { it.is_true_of(db, topic_id) })
    and every group: Group {
      if db.counts(topic_id, group) {
        any it in @chains { group.all(id => it.has(id)) }
      }
    }
}

spec fn board_members_in(db: State, groups: [Group]) -> Int {
  db.board.count(id => chain.is_in(groups, id))
}

// Some chain on the topic has this many board members, and none has more.
spec fn is_fullest(db: State, topic_id: Text, count: Int) -> Bool {
  (any groups: List<Group> {
    db.is_chain_on(topic_id, groups) and board_members_in(db, groups) == count
  })
    and every groups: List<Group> {
      if db.is_chain_on(topic_id, groups) { board_members_in(db, groups) <= count }
    }
}

// ## Lemmas

proof fn is_within_one_shown(db: State, topic_id: Text, picture: TopicChains, other: [Group]) {
  require picture.is_true_of(db, topic_id), db.is_chain_on(topic_id, other)
  claim board_members_in(db, other) == 0
    or any it in picture.chains { board_members_in(db, other) <= it.board_members }

  if other.is_empty() { return }
  whole = picture.chains.first_where(it => other[0].all(id => it.has(id))) else never
  prove every group in other { whole.has_all_or_none_of(group) }
  stays_within(whole, other)
  prove every id in db.board {
    if chain.is_in(other, id) { whole.has(id) }
  }

  prove board_members_in(db, other) <= whole.board_members
}

proof fn stays_within(whole: ShownChain, other: [Group]) {
  require chain.is_chain(other), other.size > 0, other[0].all(id => whole.has(id))
  require every group in other { whole.has_all_or_none_of(group) }
  claim every i in 0..other.size { other[i].all(id => whole.has(id)) }
}
