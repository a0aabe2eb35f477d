// Warns of each wrong answer as soon as it's recorded, without waiting for its approval. But
// another right answer changes these warnings only once it counts.
import ../share/warnings { Concern, Rival }
import ./approved
import ./entries { Question, WrongAnswer }
import ./state { State }

// Returns the wrong answers to a question that count, or will once they're approved.
pub fn in_play(db: State, question_id: Str, question: Question) -> List<WrongAnswer> {
  claim every answer in result {
    is_in_play(answer, question_id, question)
      and any (_, row) in db.wrong_answers.entries() { row == answer }
  }

  claim every (_, row) in db.wrong_answers.entries() {
    if is_in_play(row, question_id, question) { result.has(row) }
  }

  recorded = db.wrong_answers.all_with_key(it => it.question, question_id).values()
  recorded.filter(it => not it.slot.is_set_aside(question) and it.review.status is not :sent_back)
}

// The warning on an entry's card in the queue. A question or a misunderstanding never has one.
pub fn on_card(db: State, id: Str) -> Concern? { about(db, id) else about_right(db, id) }

// It's none if there's nothing to warn of, or if no wrong answer has this id.
pub fn about(db: State, id: Str) -> Concern? {
  claim if db.wrong_answers.row(id) is some(saved)
      and db.questions.row(saved.slot.question_id) is some(asked)
      and saved.slot.version == asked.earlier.size + 1 {
    rights = approved.also_right(db, saved.slot.question_id, asked)
    (result is some(:gives_right_answer)) == is_lucky(asked, rights, saved)
      and (result is some(:same_as(_))) == any (_, other) in db.wrong_answers.entries() {
        is_in_play(other, saved.slot.question_id, asked) and clash(asked, rights, saved, other)
      }
  } else {
    result is none
  }

  answer = try db.wrong_answers.get(id)
  question = try db.questions.get(answer.slot.question_id)
  if answer.slot.is_set_aside(question) { return none }
  also_right = approved.also_right(db, answer.slot.question_id, question)
  among(db, question, also_right, answer, in_play(db, answer.slot.question_id, question))
}

pub fn among(
  db: State,
  question: Question,
  also_right: [Text],
  answer: WrongAnswer,
  all: [WrongAnswer],
) -> Concern? {
  claim (result is some(:gives_right_answer)) == is_lucky(question, also_right, answer)
  claim (result is some(:same_as(_)))
    == any other in all { clash(question, also_right, answer, other) }

  // It names each misunderstanding that gives the same wrong answer, and no other.
  claim if result is some(:same_as(names)) {
    every other in all {
      if clash(question, also_right, answer, other) { names.has(name_for(db, other)) }
    }
  }

  claim if result is some(:same_as(names)) {
    every name in names {
      any other in all {
        clash(question, also_right, answer, other) and name == name_for(db, other)
      }
    }
  }

  rivals = all.filter(other => other.slot != answer.slot).map(other => as_rival(db, other))

  prove every rival in rivals {
    any other in all {
      other.slot != answer.slot
        and rival.name == name_for(db, other)
        and rival.answer == other.attempt.answer
    }
  }

  warnings.concern(question.wording, also_right, answer.attempt.answer, rivals)
}

// The warning for another right answer. It's none if no misunderstanding gives that, or if no right
// answer has this id.
pub fn about_right(db: State, id: Str) -> Concern? {
  // It names just those that give it by an answer that's approved or waiting.
  claim if db.right_answers.row(id) is some(saved)
      and db.questions.row(saved.question_id) is some(asked)
      and saved.version == asked.earlier.size + 1 {
    every name: Text {
      warnings.names_giver(result, name) == any (_, other) in db.wrong_answers.entries() {
        is_in_play(other, saved.question_id, asked)
          and name == name_for(db, other)
          and warnings.are_one_answer(asked.wording, other.attempt.answer, saved.answer)
      }
    }
  } else {
    result is none
  }

  added = try db.right_answers.get(id)
  question = try db.questions.get(added.question_id)
  if added.is_set_aside(question) { return none }
  rivals = in_play(db, added.question_id, question).map(other => as_rival(db, other))
  warnings.concern_if_right(question.wording, added.answer, rivals)
}

fn as_rival(db: State, answer: WrongAnswer) -> Rival {
  Rival {
    name: db.misunderstandings.get(answer.slot.misunderstanding_id)?.description.name else "",
    answer: answer.attempt.answer,
  }
}

// ## What's warned of
// Only claims use these.

pub spec fn is_in_play(answer: WrongAnswer, question_id: Str, question: Question) -> Bool {
  answer.slot.question_id == question_id
    and answer.slot.version == question.earlier.size + 1
    and answer.review.status is :waiting | :approved
}

pub spec fn is_lucky(question: Question, also_right: [Text], answer: WrongAnswer) -> Bool {
  warnings.is_correct(question.wording, also_right, answer.attempt.answer)
}

pub spec fn clash(
  question: Question,
  also_right: [Text],
  answer: WrongAnswer,
  other: WrongAnswer,
) -> Bool {
  other.slot != answer.slot
    and not is_lucky(question, also_right, answer)
    and warnings.are_one_answer(question.wording, other.attempt.answer, answer.attempt.answer)
}

spec fn name_for(db: State, answer: WrongAnswer) -> Text {
  db.misunderstandings.row(answer.slot.misunderstanding_id)?.description.name else ""
}
