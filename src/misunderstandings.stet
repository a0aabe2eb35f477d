// The department's catalog of misunderstandings.
import calls
import fields
import server/backend { Tx, User }
import ./entries { Description, Misunderstanding }
import ./state { State }

pub data MisunderstandingRow { key id: Text, name: Text, topic: Text, method: Text }

pub MisunderstandingRow is fields.Fields

export query list(_user: User, db: State) -> List<MisunderstandingRow> {
  db.misunderstandings.all().map(row => {
    Description { name, topic, method, .. } = row.value().description
    MisunderstandingRow { id: row.key(), name, topic, method }
  })
}

export mutation add(_user: User, edit db: State, edit tx: Tx, description: Description) -> Text {
  id = tx.new_id()
  check_name_is_free(db, id, description.name)
  db.misunderstandings.insert(id, Misunderstanding { description })
  id
}

// Rankings and warnings show only the name, so two that share one couldn't be told apart.
fn check_name_is_free(db: State, id: Str, name: Str) {
  (holder_id, _) = db.misunderstandings.find(it => it.name, entries.name_key(name)) else return
  if holder_id != id {
    fail calls.invalid("The guide already has a misunderstanding with that name.", field: "name")
  }
}
