// A question's other right answers, each of which is an entry of its own. recorded_answers.stet has
// what they share with the wrong answers.
import calls { Edit, Seen }
import server/backend { Now, Tx, User }
import ../share/invisible { visible }
import ../share/warnings
import ../share/wording { Answer, Wording }
import ./access
import ./account
import ./entries { Question, RightAnswer, most_answers }
import ./recorded_answers { Recorded }
import ./reviews { Standing }
import ./state { State }

// All that a decision to delete one depends on.
pub data ShownRightAnswer { id: Text, answer: Answer }

// `asked` is the question as it was when this was added.
pub data ListedRightAnswer {
  shown: ShownRightAnswer,
  version: Int,
  asked: Wording,
  is_set_aside: Bool,
  standing: Standing,
}

pub fn for_question(db: State, user: User, question_id: Str) -> List<ListedRightAnswer> {
  question = access.question(db, user, question_id)
  rows = db.right_answers.all_with_key(it => it.question, question_id).to_list()
  rows.map(((id, saved)) => ListedRightAnswer {
    shown: ShownRightAnswer { id, answer: saved.answer },
    version: saved.version,
    asked: question.wording_at(saved.version),
    is_set_aside: saved.is_set_aside(question),
    standing: reviews.standing(db, user, id, saved.review),
  })
}

// `version` is the one that the teacher was looking at, which may no longer be the question's.
export mutation add(
  user: User,
  now: Now,
  edit db: State,
  edit tx: Tx,
  question_id: Text,
  version: Int,
  answer: Answer,
) -> Recorded {
  spec latest = if (old db).questions.row(question_id) is some(asked) {
    asked.earlier.size + 1
  } else {
    0
  }

  // The answer is saved under the version that its sender saw, and nothing else is touched.
  claim if succeeds {
    any (new_id, saved) in db.right_answers.entries() {
      saved.question_id == question_id
        and saved.version == version
        and saved.answer == answer
        and (old db).right_answers.row(new_id) is none
        and db.right_answers.differs_only_at((old db).right_answers, new_id)
    }
  }

  claim leaves_the_questions(old db, db)

  // They're told that it's set aside just if the question has moved on.
  claim if succeeds { (result is :set_aside) == (version < latest) }

  // A late answer is always kept. One for the question as it is now is kept just if there's room.
  claim succeeds
    == (1 <= version < latest
      or (1 <= version == latest
        and (old db).questions.row(question_id) is some(current)
        and has_room(old db, question_id, current, answer, none)))

  question = access.question(db, user, question_id)
  recorded_answers.check_version(question, version)
  added = RightAnswer { question_id, version, answer, review: reviews.of_addition(user, now) }
  if not added.is_set_aside(question) { check_room(db, question_id, question, answer, none) }
  db.right_answers.insert(tx.new_id(), added)
  recorded_answers.outcome(question, version, added.review)
}

export mutation update(
  user: User,
  now: Now,
  edit db: State,
  id: Text,
  change: Edit<Answer>,
) -> Answer {
  claim leaves_the_questions(old db, db)

  // An edit, or handing one in again, needs room as a new answer does.
  claim if succeeds and not identical(db.right_answers, (old db).right_answers) {
    db.right_answers.row(id) is some(edited)
      and db.questions.row(edited.question_id) is some(asked)
      and has_room(old db, edited.question_id, asked, edited.answer, id)
  }

  saved = access.right_answer_to_change(db, user, id)
  question = access.question(db, user, saved.question_id)
  recorded_answers.check_is_current(question, saved.version)
  answer = change.over(saved.answer)
  if reviews.needs_saving(saved.review, is_changed: answer != saved.answer) {
    check_room(db, saved.question_id, question, answer, id)
    review = reviews.after_change(user, now, saved.review)
    db.right_answers.put(id, RightAnswer { ..saved, answer, review })
  }

  answer
}

export mutation delete(user: User, edit db: State, seen: Seen<ShownRightAnswer>) {
  claim leaves_the_questions(old db, db)

  id = seen.value.id
  saved = access.right_answer_to_change(db, user, id)
  seen.check_unchanged(ShownRightAnswer { id, answer: saved.answer })
  recorded_answers.remove(edit db, :right, id)
}

// `own_id` is that of the answer that's being edited, which isn't in its own way.
fn check_room(db: State, question_id: Text, question: Question, answer: Str, own_id: Text?) {
  claim succeeds == has_room(db, question_id, question, answer, own_id)

  wording = question.wording
  if wording.are_same(answer, wording.right_answer) {
    fail calls.invalid(
      visible("That's the same as the question's own answer, {wording.right_answer}.")
    )
  }

  group = (question_id, question.version())
  holders = db.right_answers.all_with_key(it => it.version, group).to_list()
  for (id, other) in holders {
    if id == own_id or not wording.are_same(other.answer, answer) { continue }
    prove not has_room(db, question_id, question, answer, own_id)
    author = account.name_of(db, other.review.author_id)
    fail calls.invalid(visible("{author} has already added {other.answer} as also right."))
  }

  if holders.any(((id, _)) => id == own_id) { return }
  if db.right_answers.count_by(it => it.version, group) >= most_answers {
    prove not has_room(db, question_id, question, answer, own_id)
    fail calls.invalid(
      "This question already has {most_answers} other right answers, which is the most that it can have."
    )
  }
}

// ## What the mutations do
// Only claims use these.

// No question is changed or taken out of grading, and no wrong answer is set aside.
spec fn leaves_the_questions(before: State, after: State) -> Bool {
  identical(after.questions, before.questions)
    and identical(after.wrong_answers, before.wrong_answers)
}

// It isn't the question's own answer, or another that has a place. And it has a place already, or
// fewer than 10 do.
spec fn has_room(
  db: State,
  question_id: Text,
  question: Question,
  answer: Str,
  own_id: Text?,
) -> Bool {
  version = question.version()
  not warnings.are_one_answer(question.wording, question.wording.right_answer, answer)
    and (db.right_answers.rows_with(it => it.version, (question_id, version)).size() < 10
      or any (id, own) in db.right_answers.entries() {
        id == own_id and has_place(own, question_id, version)
      })
    and every (id, other) in db.right_answers.entries() {
      id == own_id
        or not has_place(other, question_id, version)
        or not warnings.are_one_answer(question.wording, other.answer, answer)
    }
}

spec fn has_place(answer: RightAnswer, question_id: Str, version: Int) -> Bool {
  answer.question_id == question_id
    and answer.version == version
    and answer.review.status is not :sent_back
}
