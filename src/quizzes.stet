// A quiz is a teacher's choice of approved questions, in order. It adds nothing to the guide, so it
// needs no approval.
import calls { Edit, Seen }
import server/backend { Tx, User }
import ./access
import ./account
import ./entries { Quiz, QuizQuestions, Title }
import ./state { State }

// What a quiz's form has.
pub data QuizDetails { title: Title, question_ids: List<Text> = [] }

pub data ShownQuiz { id: Text, details: QuizDetails }
pub data ListedQuiz { quiz: ShownQuiz, author: Text, is_own: Bool, may_change: Bool }

// The user's own come first, and then the newest.
export query list(user: User, db: State) -> List<ListedQuiz> {
  newest_first = db.quizzes.all().reversed().to_list()
  newest_first.map(((id, saved)) => listed(db, user, id, saved)).sorted_by(it => not it.is_own)
}

export query one(user: User, db: State, id: Text) -> ListedQuiz {
  listed(db, user, id, access.quiz(db, user, id))
}

fn listed(db: State, user: User, id: Str, saved: Quiz) -> ListedQuiz {
  ListedQuiz {
    quiz: ShownQuiz { id, details: details_of(saved) },
    author: account.name_of(db, saved.author_id),
    is_own: saved.author_id == user.id,
    may_change: access.may_change(user, saved.author_id),
  }
}

fn details_of(saved: Quiz) -> QuizDetails {
  QuizDetails { title: saved.title, question_ids: saved.question_ids }
}

export mutation add(user: User, edit db: State, edit tx: Tx, details: QuizDetails) -> Text {
  id = tx.new_id()
  question_ids = checked(db, details.question_ids, already_on_it: [])
  db.quizzes.insert(id, Quiz { title: details.title, question_ids, author_id: user.id })
  id
}

export mutation update(
  user: User,
  edit db: State,
  id: Text,
  change: Edit<QuizDetails>,
) -> QuizDetails {
  saved = access.quiz_to_change(db, user, id)
  details = change.over(details_of(saved))
  question_ids = checked(db, details.question_ids, already_on_it: saved.question_ids)
  db.quizzes.put(id, Quiz { title: details.title, question_ids, author_id: saved.author_id })
  details
}

export mutation delete(user: User, edit db: State, seen: Seen<ShownQuiz>) {
  id = seen.value.id
  saved = access.quiz_to_change(db, user, id)
  seen.check_unchanged(ShownQuiz { id, details: details_of(saved) })
  db.quizzes.remove(id)
}

// A question that's waiting to be approved again may stay on a quiz, but can't be put on one.
fn checked(db: State, question_ids: List<Text>, already_on_it: [Text]) -> QuizQuestions {
  chosen = QuizQuestions.of(question_ids)
    else fail calls.invalid("Choose from 1 to 40 questions, each only once.")
  for id in chosen {
    if not already_on_it.has(id) and db.questions.get(id)?.review.status != :approved {
      fail calls.invalid(
        "One of those questions has been deleted, or is waiting for approval. Take it off the quiz."
      )
    }
  }

  chosen
}

// Taking a question off a quiz would put its numbers out of step with papers that are printed.
pub fn check_unused(db: State, question_id: Str) {
  quizzes = db.quizzes.all_with_key(it => it.question, question_id).limit(1).values()
  quiz = quizzes.first() else return
  author = account.name_of(db, quiz.author_id)
  fail calls.invalid(
    "This question is on {author}'s quiz “{quiz.title}”, so it can't be deleted until it's taken off."
  )
}
