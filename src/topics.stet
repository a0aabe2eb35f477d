// A topic is just the text that entries are filed under, so there's no list to maintain.
import server/backend { User }
import ./entries { Topic, name_key }
import ./state { State }

export query list(_user: User, db: State) -> List<Text> {
  in_use(db).values().map(topic => Text(topic)).sorted()
}

// Returns the topic as other entries spell it, so that "fractions " doesn't start a new one.
pub fn spelling(db: State, entry_id: Str, typed: Topic) -> Topic {
  in_use(db, leaving_out: entry_id).get(name_key(typed)) else (Topic.of(typed.trim()) else typed)
}

// By their keys.
fn in_use(db: State, leaving_out: Str = "") -> Map<Text, Topic> {
  var filed = db.questions.all().map(row => (row.key(), row.value().topic))
  filed.append(db.misunderstandings.all().map(row => (row.key(), row.value().description.topic)))
  var topics = Map<Text, Topic>()
  for (id, topic) in filed {
    if id != leaving_out { topics[name_key(topic)] = topic }
  }

  topics
}
