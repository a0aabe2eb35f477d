// Warns of each wrong answer as soon as it's recorded, without waiting for its approval.
import ../share/warnings { Concern, Rival }
import ./entries { Question, WrongAnswer }
import ./state { State }

// Returns the wrong answers to a question that count, or will once they're approved.
pub fn in_play(db: State, question_id: Str, question: Question) -> List<WrongAnswer> {
  recorded = db.wrong_answers.all_with_key(it => it.question, question_id).values()
  recorded.filter(it => not it.slot.is_set_aside(question) and it.review.status is not :sent_back)
}

// It's none if there's nothing to warn of, or if no wrong answer has this id.
pub fn about(db: State, id: Str) -> Concern? {
  answer = try db.wrong_answers.get(id)
  question = try db.questions.get(answer.slot.question_id)
  if answer.slot.is_set_aside(question) { return none }
  among(db, question, answer, in_play(db, answer.slot.question_id, question))
}

pub fn among(db: State, question: Question, answer: WrongAnswer, all: [WrongAnswer]) -> Concern? {
  rivals = all.filter(other => other.slot != answer.slot).map(other => Rival {
    name: db.misunderstandings.get(other.slot.misunderstanding_id)?.description.name else "",
    answer: other.attempt.answer,
  })

  warnings.concern(question.wording, answer.attempt.answer, rivals)
}
