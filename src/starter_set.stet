// Lets a head fill an empty guide with the samples, as their own entries.
import calls
import server/backend { Now, Staff, Tx, User }
import ../share/wording { Wording }
import ./access
import ./entries { Attempt, Misunderstanding, Question, Quiz, Review, Slot, WrongAnswer }
import ./sample_mistakes { Mistake, describe }
import ./sample_questions { Sample, sample_quizzes, samples }
import ./state { State }

export query may_load(user: User, db: State) -> Bool { access.is_head(user) and is_empty(db) }

fn is_empty(db: State) -> Bool {
  db.questions.size() == 0 and db.misunderstandings.size() == 0
}

export mutation load(_: Staff, now: Now, edit db: State, edit tx: Tx) {
  if not is_empty(db) {
    fail calls.invalid("The starter set can only be loaded into an empty guide.")
  }

  review = Review { author_id: tx.user_id, status: :approved, changed_at: now }
  var mistake_ids = List<Text>()
  for mistake in Mistake.all {
    mistake_ids.push(add_mistake(edit db, edit tx, mistake, review))
  }

  var ids_by_prompt = Map<Text, Text>()
  for sample in samples {
    ids_by_prompt[sample.prompt] = add_sample(edit db, edit tx, sample, mistake_ids, review)
  }

  for (title, prompts) in sample_quizzes {
    question_ids = prompts.map(prompt => copy ids_by_prompt[prompt])
    db.quizzes.insert(tx.new_id(), Quiz { title, question_ids, author_id: tx.user_id })
  }
}

fn add_mistake(edit db: State, edit tx: Tx, mistake: Mistake, review: Review) -> Text {
  id = tx.new_id()
  db.misunderstandings.insert(id, Misunderstanding { description: describe(mistake), review })
  id
}

fn add_sample(
  edit db: State,
  edit tx: Tx,
  sample: Sample,
  mistake_ids: [Text],
  review: Review,
) -> Text {
  Sample { topic, prompt, right_answer, matching, gives } = sample
  question_id = tx.new_id()
  db.questions.insert(question_id, Question {
    topic,
    wording: Wording { prompt, right_answer, matching },
    review,
  })

  for (mistake, answer, working) in gives {
    slot = Slot { question_id, version: 1, misunderstanding_id: mistake_ids[Int(mistake)] }
    db.wrong_answers.insert(tx.new_id(), WrongAnswer {
      slot,
      attempt: Attempt { answer, working },
      review,
    })
  }

  question_id
}
