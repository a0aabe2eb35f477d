// The four kinds of entry as the head sees them, so that one queue can hold them all.
import server/backend { User }
import ../share/wording { Answer, Wording }
import ./access
import ./entries { Attempt, Description, Review, RightAnswer, Status, WrongAnswer }
import ./questions { QuestionDetails }
import ./state { State }

// All that a decision to approve an entry depends on. `changed_at` shows a change that was undone.
pub data Submission { id: Text, content: Content, changed_at: Moment }

pub type Content =
  | question(QuestionDetails)
  | misunderstanding(Description)
  | wrong_answer(WorkedAnswer)
  | right_answer(AddedAnswer)

// A wrong answer, with what's needed to check it. `asked` is the question as it is now.
pub data WorkedAnswer {
  question_id: Text,
  asked: Wording,
  misunderstanding: Description,
  attempt: Attempt,
}

// The same for an answer that's also right.
pub data AddedAnswer { question_id: Text, asked: Wording, answer: Answer }

// Returns the entry with this id, whatever its kind. An answer that has been set aside is no
// longer up for approval, so that gives none too.
pub fn find(db: State, user: User, id: Str) -> (Submission, Review)? {
  if db.questions.get(id) is some(saved) {
    return reviewed(id, :question(questions.details_of(saved)), saved.review)
  }

  if db.misunderstandings.get(id) is some(saved) {
    return reviewed(id, :misunderstanding(saved.description), saved.review)
  }

  if db.right_answers.get(id) is some(saved) {
    return reviewed(id, :right_answer(try added(db, user, saved)), saved.review)
  }

  saved = try db.wrong_answers.get(id)
  reviewed(id, :wrong_answer(try worked(db, user, saved)), saved.review)
}

fn reviewed(id: Str, take content: Content, review: Review) -> (Submission, Review) {
  (Submission { id, content, changed_at: review.changed_at }, review)
}

fn worked(db: State, user: User, saved: WrongAnswer) -> WorkedAnswer? {
  question = access.question(db, user, saved.slot.question_id)
  if saved.slot.is_set_aside(question) { return none }
  WorkedAnswer {
    question_id: saved.slot.question_id,
    asked: question.wording,
    misunderstanding: access.misunderstanding(db, user, saved.slot.misunderstanding_id).description,
    attempt: saved.attempt,
  }
}

fn added(db: State, user: User, saved: RightAnswer) -> AddedAnswer? {
  question = access.question(db, user, saved.question_id)
  if saved.is_set_aside(question) { return none }
  AddedAnswer { question_id: saved.question_id, asked: question.wording, answer: saved.answer }
}

// Returns the entries that have this status, beginning with the one that has had it longest.
pub fn with_status(db: State, user: User, status: Status) -> List<(Submission, Review)> {
  var ids = List<Text>()
  for row in db.questions.all() {
    if row.value().review.status == status { ids.push(row.key()) }
  }

  for row in db.misunderstandings.all() {
    if row.value().review.status == status { ids.push(row.key()) }
  }

  for row in db.wrong_answers.all() {
    if row.value().review.status == status { ids.push(row.key()) }
  }

  for row in db.right_answers.all() {
    if row.value().review.status == status { ids.push(row.key()) }
  }

  ids.filter_map(id => find(db, user, id)).sorted_by(((_, review)) => review.changed_at)
}

pub fn set_status(edit db: State, submission: Submission, status: Status) {
  id = submission.id
  _ = match submission.content {
    :question(_) => db.questions.update(id, row => row.review.status = status)
    :misunderstanding(_) => db.misunderstandings.update(id, row => row.review.status = status)
    :wrong_answer(_) => db.wrong_answers.update(id, row => row.review.status = status)
    :right_answer(_) => db.right_answers.update(id, row => row.review.status = status)
  }
}
