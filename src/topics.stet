// A topic is just the text that entries are filed under, so there's no list to maintain.
import server/backend { User }
import ./entries { Topic, name_key }
import ./state { State }

export query list(_user: User, db: State) -> List<Text> {
  var in_use = Map<Text, Text>()
  for row in db.questions.all() { note(edit in_use, row.value().topic) }
  for row in db.misunderstandings.all() { note(edit in_use, row.value().description.topic) }
  in_use.keys().sorted().map(key => copy in_use[key])
}

fn note(edit in_use: Map<Text, Text>, topic: Topic) {
  _ = in_use.get_or_insert(name_key(topic), topic)
}
