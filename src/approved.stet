// Picks out what counts. The page grades from this by itself, so no paper ever reaches the server.
import server/backend { User }
import ../share/guide { Guide, Prediction }
import ./entries { Description, Question, RightAnswer, WrongAnswer }
import ./state { State }

export query whole_guide(_user: User, db: State) -> Guide {
  claim succeeds and result.questions == questions(db)

  // It has each approved misunderstanding, as it's described, and no other.
  claim succeeds and every id: Text {
    if db.misunderstandings.row(id) is some(entry) and entry.review.status is :approved {
      result.misunderstandings.get(id) is some(listed)
        and listed.name == entry.description.name
        and listed.method == entry.description.method
        and listed.advice == entry.description.advice
    } else {
      not result.misunderstandings.has(id)
    }
  }

  var misunderstandings = Map<Text, guide.Misunderstanding>()
  for row in db.misunderstandings.all() {
    saved = row.value()
    if saved.review.status is not :approved { continue }
    Description { name, method, advice, .. } = saved.description
    misunderstandings[row.key()] = guide.Misunderstanding { name, method, advice }
  }

  Guide { questions: questions(db), misunderstandings }
}

fn questions(db: State) -> List<guide.Question> {
  // Nothing that's waiting, sent back or set aside is given to grading.
  claim every listed in result {
    db.questions.row(listed.id) is some(saved)
      and saved.review.status is :approved
      and listed.wording == saved.wording
      and listed.version == saved.earlier.size + 1
      and listed.topic == saved.topic
      and listed.also_right == also_right(db, listed.id, saved)
      and every given in listed.predictions {
        any (_, answer) in db.wrong_answers.entries() {
          counts(db, answer, listed.id, saved)
            and given.misunderstanding_id == answer.slot.misunderstanding_id
            and given.answer == answer.attempt.answer
        }
      }
  }

  // And nothing else is kept from it.
  claim every (id, saved) in db.questions.entries() {
    if saved.review.status is :approved {
      any listed in result { listed.id == id }
    }
  }

  claim every listed in result {
    every (_, answer) in db.wrong_answers.entries() {
      if db.questions.row(listed.id) is some(saved) and counts(db, answer, listed.id, saved) {
        any given in listed.predictions {
          given.misunderstanding_id == answer.slot.misunderstanding_id
            and given.answer == answer.attempt.answer
        }
      }
    }
  }

  // No question comes twice, which would count its answer twice.
  claim every i, first in result {
    every j, second in result { i == j or first.id != second.id }
  }

  approved = db.questions.all().to_list().filter(((_, saved)) => saved.review.status is :approved)
  approved.map(((id, saved)) => guide.Question {
    id,
    version: saved.version(),
    topic: saved.topic,
    wording: saved.wording,
    also_right: also_right(db, id, saved),
    predictions: counted(db, id, saved).map(prediction),
  })
}

// Returns a question's other right answers that count.
pub fn also_right(db: State, id: Str, question: Question) -> List<Text> {
  // Each is approved, and is for the question as it is now.
  claim every answer in result {
    any (_, row) in db.right_answers.entries() {
      counts_as_right(row, id, question) and row.answer == answer
    }
  }

  // And none of those is left out.
  claim every (_, row) in db.right_answers.entries() {
    if counts_as_right(row, id, question) { result.has(row.answer) }
  }

  added = db.right_answers.all_with_key(it => it.question, id).values()
  counting = added.filter(it => it.review.status is :approved and not it.is_set_aside(question))
  prove every answer in counting {
    counts_as_right(answer, id, question)
      and any (_, row) in db.right_answers.entries() { row == answer }
  }

  counting.map(it => Text(it.answer))
}

// Only claims use this.
spec fn counts_as_right(answer: RightAnswer, question_id: Str, question: Question) -> Bool {
  answer.question_id == question_id
    and answer.version == question.earlier.size + 1
    and answer.review.status is :approved
}

// Returns the wrong answers that count for a question.
fn counted(db: State, id: Str, question: Question) -> List<WrongAnswer> {
  claim every answer in result {
    counts(db, answer, id, question)
      and any (_, row) in db.wrong_answers.entries() { row == answer }
  }

  claim every answer_id: Text {
    if db.wrong_answers.row(answer_id) is some(answer) and counts(db, answer, id, question) {
      result.has(answer)
    }
  }

  db.wrong_answers.all_with_key(it => it.question, id).values().filter(answer => {
    answer.review.status is :approved
      and not answer.slot.is_set_aside(question)
      and db.misunderstandings.get(answer.slot.misunderstanding_id)?.review.status == :approved
  })
}

// What it means for a wrong answer to count for a question. Only claims use this.
spec fn counts(db: State, answer: WrongAnswer, question_id: Str, question: Question) -> Bool {
  answer.slot.question_id == question_id
    and answer.slot.version == question.earlier.size + 1
    and answer.review.status is :approved
    and db.misunderstandings.row(answer.slot.misunderstanding_id)?.review.status == :approved
}

fn prediction(saved: WrongAnswer) -> Prediction {
  Prediction {
    misunderstanding_id: saved.slot.misunderstanding_id,
    answer: saved.attempt.answer,
    working: saved.attempt.working,
  }
}
