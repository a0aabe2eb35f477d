// Picks out what counts. The page grades from this by itself, so no paper ever reaches the server.
import server/backend { User }
import ../share/guide { Guide, Prediction }
import ./entries { Description, Question, WrongAnswer }
import ./state { State }

export query whole_guide(_user: User, db: State) -> Guide {
  var misunderstandings = Map<Text, guide.Misunderstanding>()
  for row in db.misunderstandings.all() {
    saved = row.value()
    if saved.review.status is not :approved { continue }
    Description { name, method, advice, .. } = saved.description
    misunderstandings[row.key()] = guide.Misunderstanding { name, method, advice }
  }

  Guide { questions: questions(db), misunderstandings }
}

fn questions(db: State) -> List<guide.Question> {
  approved = db.questions.all().to_list().filter(((_, saved)) => saved.review.status is :approved)
  approved.map(((id, saved)) => guide.Question {
    id,
    version: saved.version(),
    topic: saved.topic,
    wording: saved.wording,
    predictions: counted(db, id, saved).map(prediction),
  })
}

// Returns the wrong answers that count for a question.
fn counted(db: State, id: Str, question: Question) -> List<WrongAnswer> {
  db.wrong_answers.all_with_key(it => it.question, id).values().filter(answer => {
    answer.review.status is :approved
      and not answer.slot.is_set_aside(question)
      and db.misunderstandings.get(answer.slot.misunderstanding_id)?.review.status == :approved
  })
}

fn prediction(saved: WrongAnswer) -> Prediction {
  Prediction {
    misunderstanding_id: saved.slot.misunderstanding_id,
    answer: saved.attempt.answer,
    working: saved.attempt.working,
  }
}
