// The department's catalog of misunderstandings.
import calls { Edit, Seen }
import fields
import json { Json }
import server/backend { Now, Tx, User }
import ./access
import ./entries { Description, Misunderstanding, Status }
import ./recorded_answers
import ./reviews { Standing }
import ./state { State }
import ./topics

pub data MisunderstandingRow { key id: Text, name: Text, topic: Text, method: Text, status: Status }

pub MisunderstandingRow is fields.Fields

// All that a decision to delete one depends on.
pub data ShownMisunderstanding { id: Text, description: Description, wrong_answer_count: Int }

// A tab that stays open through an upgrade still goes by this name.
pub ShownMisunderstanding is Json { wrong_answer_count as "answer_count" }

pub data MisunderstandingPage { misunderstanding: ShownMisunderstanding, standing: Standing }

export query list(_user: User, db: State) -> List<MisunderstandingRow> {
  db.misunderstandings.all().map(row => {
    Misunderstanding { description, review } = row.value()
    Description { name, topic, method, .. } = description
    MisunderstandingRow { id: row.key(), name, topic, method, status: review.status }
  })
}

export query page(user: User, db: State, id: Text) -> MisunderstandingPage {
  saved = access.misunderstanding(db, user, id)
  MisunderstandingPage {
    misunderstanding: shown(db, id, saved),
    standing: reviews.standing(db, user, id, saved.review),
  }
}

fn shown(db: State, id: Str, saved: Misunderstanding) -> ShownMisunderstanding {
  wrong_answer_count = db.wrong_answers.count_by(it => it.misunderstanding, id)
  ShownMisunderstanding { id, description: saved.description, wrong_answer_count }
}

export mutation add(user: User, now: Now, edit db: State, edit tx: Tx, typed: Description) -> Text {
  id = tx.new_id()
  description = filed(db, id, typed)
  db.misunderstandings.insert(id, Misunderstanding {
    description,
    review: reviews.of_addition(user, now),
  })

  id
}

export mutation update(
  user: User,
  now: Now,
  edit db: State,
  id: Text,
  change: Edit<Description>,
) -> Description {
  saved = access.misunderstanding_to_change(db, user, id)
  description = filed(db, id, change.over(saved.description))
  if reviews.needs_saving(saved.review, is_changed: description != saved.description) {
    review = reviews.after_change(user, now, saved.review)
    db.misunderstandings.put(id, Misunderstanding { description, review })
  }

  description
}

export mutation delete(user: User, edit db: State, seen: Seen<ShownMisunderstanding>) {
  id = seen.value.id
  saved = access.misunderstanding_to_change(db, user, id)
  seen.check_unchanged(shown(db, id, saved))
  wrong_answer_ids = db.wrong_answers.all_with_key(it => it.misunderstanding, id).keys()
  recorded_answers.delete_all(edit db, user, :wrong, wrong_answer_ids)
  db.misunderstandings.remove(id)
  db.feedback.remove(id)
}

fn filed(db: State, id: Str, typed: Description) -> Description {
  check_name_is_free(db, id, typed.name)
  Description { ..typed, topic: topics.spelling(db, id, typed.topic) }
}

// Rankings and warnings show only the name, so two that share one couldn't be told apart.
fn check_name_is_free(db: State, id: Str, name: Str) {
  (holder_id, _) = db.misunderstandings.find(it => it.name, entries.name_key(name)) else return
  if holder_id != id {
    fail calls.invalid("The guide already has a misunderstanding with that name.", field: "name")
  }
}
