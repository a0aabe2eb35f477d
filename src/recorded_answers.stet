// What the server does alike for wrong answers and other right answers. Each is recorded for one
// version of its question, so a change to that sets them all aside without touching them.
import calls
import server/backend { User }
import ./access
import ./entries { Question, Review }
import ./state { State }

// What a new answer's sender is told.
pub type Recorded = approved | waiting | set_aside

pub fn outcome(question: Question, version: Int, review: Review) -> Recorded {
  if version != question.version() { return :set_aside }
  if review.status is :approved { :approved } else { :waiting }
}

// A new answer may be for any version that the question has had.
pub fn check_version(question: Question, version: Int) {
  if not 1 <= version <= question.version() {
    fail calls.invalid("The question has no such version. Reload the page and try again.")
  }
}

// An edit has to be for the latest.
pub fn check_is_current(question: Question, version: Int) {
  if version != question.version() {
    fail calls.invalid(
      "The question has changed, so this answer has been set aside. Check it against the new question."
    )
  }
}

// ## Deleting

pub table Kind | colleagues_deed: Str {
  wrong        | "recorded a wrong answer for this"
  right        | "added a right answer to this"
}

// For the answers of a question or a misunderstanding that's being deleted.
pub fn delete_all(edit db: State, user: User, kind: Kind, ids: [Text]) {
  for id in ids {
    review = review_of(db, kind, id) else continue
    if not access.may_change(user, review.author_id) {
      fail calls.forbidden(
        "A colleague has {kind.colleagues_deed}, so only a department head can delete it."
      )
    }

    remove(edit db, kind, id)
  }
}

fn review_of(db: State, kind: Kind, id: Str) -> Review? {
  match kind {
    :wrong => db.wrong_answers.get(id)?.review
    :right => db.right_answers.get(id)?.review
  }
}

pub fn remove(edit db: State, kind: Kind, id: Str) {
  match kind {
    :wrong => db.wrong_answers.remove(id)
    :right => db.right_answers.remove(id)
  }

  db.feedback.remove(id)
}
