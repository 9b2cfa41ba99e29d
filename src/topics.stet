// The list of topics, which the clerk keeps and every member can read.
import calls { Edit, Seen }
import server/backend { Now, Tx, User }
import ../share/occasion { Occasion }
import ./access
import ./access { Viewer, VisibleMeeting }
import ./meetings
import ./news_mail
import ./reports
import ./roles { Role }
import ./state { Cause, Closing, PublicOnly, State, Title, Topic }

pub type Note = state.Note

pub data Details { title: Title, summary: Note }
pub data Closed { at: Moment, outcome: Text }

pub data ListedTopic {
  key id: Text,
  details: Details,
  opened_at: Moment,
  public_only_since: Moment?,
  was_breached: Bool,
  closed: Closed?,
}

// What the clerk is told before closing a topic. `upcoming` meetings would be called off, and
// `lapsing` reports would lapse.
pub data ClosingEffect { id: Text, title: Text, upcoming: Int, lapsing: Int }

fn Details.new(topic: Topic) -> Details { Details { title: topic.title, summary: topic.summary } }

fn ListedTopic.new(id: Str, topic: Topic) -> ListedTopic {
  closed = topic.closing.map(closing => Closed { at: closing.at, outcome: closing.outcome })
  public_only_since = topic.public_only?.since
  was_breached = topic.public_only?.cause is some(:breach(_))
  ListedTopic {
    id,
    details: Details(topic),
    opened_at: topic.opened_at,
    public_only_since,
    was_breached,
    closed,
  }
}

// The newest comes first.
export query list(user: User, db: State) -> List<ListedTopic> {
  _ = access.viewer(user)
  db.topics.all().reversed().map(row => ListedTopic(row.key(), row.value()))
}

export query one(user: User, db: State, id: Text) -> ListedTopic {
  _ = access.viewer(user)
  ListedTopic(id, find(db, id))
}

export mutation add(
  edit db: State,
  edit tx: Tx,
  details: Details,
  _occasion: Occasion = "",
) -> Text {
  access.actor(tx).permit(:keep_topics)
  id = tx.new_id()
  check_title_is_free(db, id, details.title)
  db.topics.insert(id, Topic { title: details.title, summary: details.summary, opened_at: tx.now })
  id
}

export mutation update(
  edit db: State,
  edit tx: Tx,
  id: Text,
  change: Edit<Details>,
  _occasion: Occasion = "",
) -> Details {
  access.actor(tx).permit(:keep_topics)
  topic = find_open(db, id)
  details = change.over(Details(topic))
  if topic.public_only is not none and details.title != topic.title {
    fail calls.invalid("A topic that's public only keeps its title.", field: "title")
  }

  check_title_is_free(db, id, details.title)
  db.topics.put(id, Topic { ..topic, title: details.title, summary: details.summary })
  details
}

export query closing_effect(user: User, db: State, now: Now, id: Text) -> ClosingEffect {
  viewer = access.viewer(user)
  viewer.permit(:close_topic)
  effect_of_closing(db, viewer, id, now)
}

export mutation close(edit db: State, edit tx: Tx, seen: Seen<ClosingEffect>, outcome: Note) {
  claim if succeeds {
    (old db).is_open(seen.value.id)
      and not db.is_open(seen.value.id)
      and db.topics.differs_only_at((old db).topics, seen.value.id)
      and identical(db, State { ..old db, topics: db.topics, outbox: db.outbox })
  }

  (viewer, id) = (access.actor(tx), seen.value.id)
  viewer.permit(:close_topic)
  topic = find_open(db, id)
  seen.check_unchanged(effect_of_closing(db, viewer, id, tx.now))
  news_mail.tell(edit db.outbox, edit tx, still_to_meet(db, viewer, [id], tx.now), :called_off)
  db.topics.put(id, Topic { ..topic, closing: Closing { at: tx.now, outcome, board: db.board } })
}

// Call this before the board is changed, since these topics keep the old one.
pub fn make_public_only(edit db: State, edit tx: Tx, ids: [Text], cause: Cause) {
  claim succeeds
    == (old tx.role >= Role.member.rank()
      and every id in ids { (old db).topics.row(id) is not none })

  claim every id: Text {
    if succeeds {
      db.topics.row(id)
        == if ids.has(id) {
          as_public_only(old db, id, old tx.now, cause)
        } else {
          (old db).topics.row(id)
        }
    }
  }

  news_mail.tell(
    edit db.outbox,
    edit tx,
    still_to_meet(db, access.actor(tx), ids, tx.now),
    :public_only,
  )
  public_only = PublicOnly { since: tx.now, board: db.board, cause }
  spec before = db
  for done, id in ids {
    invariant identical(db, State { ..before, topics: db.topics })
    invariant every other: Text {
      db.topics.row(other)
        == if ids[..done].has(other) {
          as_public_only(before, other, tx.now, cause)
        } else {
          before.topics.row(other)
        }
    }

    db.topics.put(id, Topic { ..find(db, id), public_only })
  }
}

pub spec fn as_public_only(db: State, id: Text, now: Moment, cause: Cause) -> Topic? {
  Topic { ..try db.topics.row(id), public_only: PublicOnly { since: now, board: db.board, cause } }
}

// Everyone who is in an upcoming meeting on any of these topics.
fn still_to_meet(db: State, viewer: Viewer, ids: [Text], now: Moment) -> List<Text> {
  upcoming = ids.flat_map(id => upcoming_on(db, viewer, id, now))
  Set.of(upcoming.flat_map(it => it.meeting.attendees)).keys()
}

fn effect_of_closing(db: State, viewer: Viewer, id: Str, now: Moment) -> ClosingEffect {
  ClosingEffect {
    id,
    title: find(db, id).title,
    upcoming: upcoming_on(db, viewer, id, now).size,
    lapsing: reports.waiting_on(db, viewer, id),
  }
}

pub fn upcoming_on(db: State, viewer: Viewer, id: Str, now: Moment) -> List<VisibleMeeting> {
  topic = find(db, id)
  viewer.meetings_on(db, id).filter(it => meetings.status_of(it.meeting, topic, now) is :upcoming)
}

pub fn find(db: State, id: Str) -> Topic {
  db.topics.get(id) else fail calls.not_found("There's no such topic.")
}

pub fn find_open(db: State, id: Str) -> Topic {
  topic = find(db, id)
  if topic.closing is not none { fail calls.invalid("The clerk has closed this topic.") }
  topic
}

// If one matter were listed twice, a majority could meet half under each.
fn check_title_is_free(db: State, id: Str, title: Str) {
  for row in db.topics.all() {
    other = row.value()
    if row.key() != id and other.closing is none and state.is_same_name(other.title, title) {
      fail calls.invalid("There's already an open topic with that title.", field: "title")
    }
  }
}
