// Lets a head fill an empty guide with sample_data.stet, as their own entries.
import calls
import server/backend { Now, Staff, Tx, User }
import ../share/wording { Wording }
import ./access
import ./entries { Attempt, Description, Misunderstanding, Question, Review, Slot, WrongAnswer }
import ./reviews
import ./sample_data { Mistake, Sample, samples }
import ./state { State }

export query may_load(user: User, db: State) -> Bool { access.is_head(user) and is_empty(db) }

fn is_empty(db: State) -> Bool {
  db.questions.size() == 0 and db.misunderstandings.size() == 0
}

export mutation load(head: Staff, now: Now, edit db: State, edit tx: Tx) {
  if not is_empty(db) {
    fail calls.invalid("The starter set can only be loaded into an empty guide.")
  }

  review = reviews.of_addition(User.of_staff(head), now)
  var mistake_ids = List<Text>()
  for mistake in Mistake.all {
    mistake_ids.push(add_mistake(edit db, edit tx, mistake, review))
  }

  for sample in samples {
    _ = add_sample(edit db, edit tx, sample, mistake_ids, review)
  }
}

fn add_mistake(edit db: State, edit tx: Tx, mistake: Mistake, review: Review) -> Text {
  id = tx.new_id()
  description = Description {
    name: mistake.title,
    topic: mistake.topic,
    method: mistake.method,
    advice: mistake.advice,
  }

  db.misunderstandings.insert(id, Misunderstanding { description, review })
  id
}

fn add_sample(
  edit db: State,
  edit tx: Tx,
  sample: Sample,
  mistake_ids: [Text],
  review: Review,
) -> Text {
  Sample { topic, prompt, right_answer, matching, gives } = sample
  question_id = tx.new_id()
  db.questions.insert(question_id, Question {
    topic,
    wording: Wording { prompt, right_answer, matching },
    review,
  })

  for (mistake, answer, working) in gives {
    slot = Slot { question_id, version: 1, misunderstanding_id: mistake_ids[Int(mistake)] }
    db.wrong_answers.insert(tx.new_id(), WrongAnswer {
      slot,
      attempt: Attempt { answer, working },
      review,
    })
  }

  question_id
}
