// The list of topics, which the clerk keeps and every member can read.
import calls
import server/backend { Tx, User }
import ./access
import ./state { Note, State, Title, Topic }

pub data Details { title: Title, summary: Note }
pub data ListedTopic { key id: Text, details: Details, opened_at: Moment }

fn ListedTopic.new(id: Str, topic: Topic) -> ListedTopic {
  details = Details { title: topic.title, summary: topic.summary }
  ListedTopic { id, details, opened_at: topic.opened_at }
}

// The newest comes first.
export query list(user: User, db: State) -> List<ListedTopic> {
  _ = access.viewer(user)
  db.topics.all().reversed().map(row => ListedTopic(row.key(), row.value()))
}

export mutation add(edit db: State, edit tx: Tx, details: Details) -> Text {
  access.actor(tx).permit(:keep_topics)
  check_title_is_free(db, details.title)
  id = tx.new_id()
  db.topics.insert(id, Topic { title: details.title, summary: details.summary, opened_at: tx.now })
  id
}

// If one matter were listed twice, a majority could meet half under each.
fn check_title_is_free(db: State, title: Str) {
  if db.topics.all().values().any(topic => state.is_same_name(topic.title, title)) {
    fail calls.invalid("There's already an open topic with that title.", field: "title")
  }
}
