// The questions that teachers share.
import calls { Edit, Seen }
import fields
import json { Json }
import server/backend { Now, Tx, User }
import ../share/wording { Wording }
import ./access
import ./approved
import ./concerns
import ./entries { Question, Status, Topic, WrongAnswer }
import ./quizzes
import ./recorded_answers
import ./reviews { Standing }
import ./right_answers { ListedRightAnswer }
import ./state { State }
import ./topics
import ./wrong_answers { ListedWrongAnswer }

// What a question's form has.
pub data QuestionDetails { topic: Topic, wording: Wording }

// Which warnings a question has.
pub type Weakness = sound | lucky | clash | both

pub data QuestionRow {
  key id: Text,
  prompt: Text,
  right_answer: Text,
  topic: Text,
  status: Status,
  wrong_answer_count: Int,
  warning: Weakness,
}

pub QuestionRow is fields.Fields

// All that a decision to delete one depends on.
pub data ShownQuestion {
  id: Text,
  version: Int,
  details: QuestionDetails,
  wrong_answer_count: Int,
  right_answer_count: Int,
}

pub data QuestionPage {
  question: ShownQuestion,
  standing: Standing,
  wrong_answers: List<ListedWrongAnswer>,
  right_answers: List<ListedRightAnswer>,
  also_right: List<Text>,  // The other right answers that count.
}

// A tab that stays open through an upgrade still goes by these names.
pub QuestionRow is Json { wrong_answer_count as "answer_count" }
pub ShownQuestion is Json { wrong_answer_count as "answer_count" }
pub QuestionPage is Json { wrong_answers as "answers" }

export query list(_user: User, db: State) -> List<QuestionRow> {
  // Each question's warning is about its own answers that are in play.
  claim if succeeds {
    every listed in result {
      db.questions.row(listed.id) is some(question)
        and listed.warning == weakness(
          db,
          question,
          approved.also_right(db, listed.id, question),
          concerns.in_play(db, listed.id, question),
        )
    }
  }

  db.questions.all().map(row => {
    (id, saved) = (row.key(), row.value())
    answers = concerns.in_play(db, id, saved)
    QuestionRow {
      id,
      prompt: saved.wording.prompt,
      right_answer: saved.wording.right_answer,
      topic: saved.topic,
      status: saved.review.status,
      wrong_answer_count: answers.size,
      warning: weakness(db, saved, approved.also_right(db, id, saved), answers),
    }
  })
}

fn weakness(db: State, question: Question, also_right: [Text], answers: [WrongAnswer]) -> Weakness {
  claim (result is :lucky | :both)
    == any answer in answers { concerns.is_lucky(question, also_right, answer) }
  claim (result is :clash | :both) == any answer in answers {
    any other in answers { concerns.clash(question, also_right, answer, other) }
  }

  found = answers.filter_map(answer => concerns.among(db, question, also_right, answer, answers))
  match (found.has(:gives_right_answer), found.any(concern => concern is :same_as(_))) {
    (false, false) => :sound
    (true, false) => :lucky
    (false, true) => :clash
    (true, true) => :both
  }
}

export query page(user: User, db: State, id: Text) -> QuestionPage {
  // An answer is sent with this version, so it has to be that of the wording beside it.
  claim if succeeds {
    db.questions.row(id) is some(asked)
      and result.question.id == id
      and result.question.version == asked.earlier.size + 1
      and result.question.details.wording == asked.wording
      and result.also_right == approved.also_right(db, id, asked)
  }

  saved = access.question(db, user, id)
  QuestionPage {
    question: shown(db, id, saved),
    standing: reviews.standing(db, user, id, saved.review),
    wrong_answers: wrong_answers.for_question(db, user, id),
    right_answers: right_answers.for_question(db, user, id),
    also_right: approved.also_right(db, id, saved),
  }
}

pub fn details_of(saved: Question) -> QuestionDetails {
  QuestionDetails { topic: saved.topic, wording: saved.wording }
}

fn shown(db: State, id: Str, saved: Question) -> ShownQuestion {
  ShownQuestion {
    id,
    version: saved.version(),
    details: details_of(saved),
    wrong_answer_count: db.wrong_answers.count_by(it => it.question, id),
    right_answer_count: db.right_answers.count_by(it => it.question, id),
  }
}

export mutation add(
  user: User,
  now: Now,
  edit db: State,
  edit tx: Tx,
  details: QuestionDetails,
) -> Text {
  id = tx.new_id()
  QuestionDetails { topic, wording } = filed(db, id, details)
  db.questions.insert(id, Question { topic, wording, review: reviews.of_addition(user, now) })
  id
}

export mutation update(
  user: User,
  now: Now,
  edit db: State,
  id: Text,
  change: Edit<QuestionDetails>,
) -> QuestionDetails {
  // The wording that was typed is saved, so State.rules then gives a new one a new version.
  claim if succeeds {
    (old db).questions.row(id) is some(was)
      and change.over(details_of(was)) returns typed
      and db.questions.row(id)?.wording == typed.wording
  }

  var question = access.question_to_change(db, user, id)
  details = filed(db, id, change.over(details_of(question)))
  if reviews.needs_saving(question.review, is_changed: details != details_of(question)) {
    question.topic = details.topic
    question.reword(details.wording)
    question.review = reviews.after_change(user, now, question.review)
    db.questions.put(id, question)
  }

  details
}

fn filed(db: State, id: Str, typed: QuestionDetails) -> QuestionDetails {
  QuestionDetails { ..typed, topic: topics.spelling(db, id, typed.topic) }
}

export mutation delete(user: User, edit db: State, seen: Seen<ShownQuestion>) {
  id = seen.value.id
  saved = access.question_to_change(db, user, id)
  seen.check_unchanged(shown(db, id, saved))
  quizzes.check_unused(db, id)
  wrong_answer_ids = db.wrong_answers.all_with_key(it => it.question, id).keys()
  recorded_answers.delete_all(edit db, user, :wrong, wrong_answer_ids)
  right_answer_ids = db.right_answers.all_with_key(it => it.question, id).keys()
  recorded_answers.delete_all(edit db, user, :right, right_answer_ids)
  db.questions.remove(id)
  db.feedback.remove(id)
}
