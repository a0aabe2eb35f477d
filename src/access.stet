// Who may do what. Everyone in the department may read the whole guide, and a mutation gets the row
// that it changes from here.
import calls
import server/backend { User }
import server/private_rows
import ./entries { Misunderstanding, Question, Quiz, Review, RightAnswer, Status, WrongAnswer }
import ./roles
import ./state { State }

pub fn is_head(user: User) -> Bool { roles.is_head(user.role) }

// The screens ask this too, so they offer only what the server would allow.
pub fn may_change(user: User, author_id: Str) -> Bool { user.id == author_id or is_head(user) }

fn check_may_change(user: User, author_id: Str) {
  if not may_change(user, author_id) {
    fail calls.forbidden("Only its author or a department head can change that.")
  }
}

// ## Approval

// A head's own additions need nobody else's approval.
pub fn status_of_addition(user: User) -> Status {
  if is_head(user) { :approved } else { :waiting }
}

// A head who corrects an entry that's waiting still has to approve it.
pub fn status_after_change(user: User, before: Status) -> Status {
  if is_head(user) and before is :approved { :approved } else { :waiting }
}

pub fn is_in_queue(user: User, review: Review) -> Bool {
  review.author_id == user.id or (is_head(user) and review.status is :waiting)
}

// Returns why an entry was last sent back. This is the only way to read that.
pub fn feedback(db: State, user: User, entry_id: Str) -> Text? {
  claim if result is not none {
    db.feedback.row(entry_id)?.owner == user.id or user.role >= roles.Role.head.rank
  }

  stored = try db.feedback.get(entry_id)
  if stored.owner != user.id and not is_head(user) { return none }
  Text(try stored.read(private_rows.read_as(stored.owner)))
}

// ## Rows

pub fn misunderstanding(db: State, _user: User, id: Str) -> Misunderstanding {
  db.misunderstandings.get(id)
    else fail calls.not_found("That misunderstanding isn't in the guide any more.")
}

pub fn misunderstanding_to_change(db: State, user: User, id: Str) -> Misunderstanding {
  saved = misunderstanding(db, user, id)
  check_may_change(user, saved.review.author_id)
  saved
}

pub fn question(db: State, _user: User, id: Str) -> Question {
  db.questions.get(id) else fail calls.not_found("That question isn't in the guide any more.")
}

pub fn question_to_change(db: State, user: User, id: Str) -> Question {
  saved = question(db, user, id)
  check_may_change(user, saved.review.author_id)
  saved
}

pub fn wrong_answer_to_change(db: State, user: User, id: Str) -> WrongAnswer {
  saved = db.wrong_answers.get(id) else fail calls.not_found("That wrong answer has been deleted.")
  check_may_change(user, saved.review.author_id)
  saved
}

pub fn right_answer_to_change(db: State, user: User, id: Str) -> RightAnswer {
  saved = db.right_answers.get(id) else fail calls.not_found("That right answer has been deleted.")
  check_may_change(user, saved.review.author_id)
  saved
}

pub fn quiz(db: State, _user: User, id: Str) -> Quiz {
  db.quizzes.get(id) else fail calls.not_found("That quiz has been deleted.")
}

pub fn quiz_to_change(db: State, user: User, id: Str) -> Quiz {
  saved = quiz(db, user, id)
  check_may_change(user, saved.author_id)
  saved
}
