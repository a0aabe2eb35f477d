// The answer that each misunderstanding gives to a question. Each is recorded for one version of
// the question, so a change to that sets them all aside without touching them.
import calls { Edit, Seen }
import server/backend { Now, Tx, User }
import ../share/warnings { Concern }
import ../share/wording { Wording }
import ./access
import ./account
import ./concerns
import ./entries { Attempt, Question, Slot, Status, WrongAnswer }
import ./reviews { Standing }
import ./state { State }

// All that a decision to delete one depends on.
pub data ShownAnswer { id: Text, attempt: Attempt }

// `asked` is the question as it was when this was recorded.
pub data ListedAnswer {
  shown: ShownAnswer,
  misunderstanding_id: Text,
  misunderstanding_name: Text,
  misunderstanding_status: Status,
  asked: Wording,
  is_set_aside: Bool,
  concern: Concern?,
  standing: Standing,
}

pub fn for_question(db: State, user: User, question_id: Str) -> List<ListedAnswer> {
  rows = db.wrong_answers.all_with_key(it => it.question, question_id).to_list()
  rows.map(((id, saved)) => listed(db, user, id, saved))
}

fn listed(db: State, user: User, id: Str, saved: WrongAnswer) -> ListedAnswer {
  question = access.question(db, user, saved.slot.question_id)
  misunderstanding = access.misunderstanding(db, user, saved.slot.misunderstanding_id)
  ListedAnswer {
    shown: ShownAnswer { id, attempt: saved.attempt },
    misunderstanding_id: saved.slot.misunderstanding_id,
    misunderstanding_name: misunderstanding.description.name,
    misunderstanding_status: misunderstanding.review.status,
    asked: question.earlier.get(saved.slot.version - 1) else question.wording,
    is_set_aside: saved.slot.is_set_aside(question),
    concern: concerns.about(db, id),
    standing: reviews.standing(db, user, id, saved.review),
  }
}

pub type Recorded = approved | waiting | set_aside

// `version` is the one that the teacher was looking at, which may no longer be the question's.
export mutation record(
  user: User,
  now: Now,
  edit db: State,
  edit tx: Tx,
  question_id: Text,
  version: Int,
  misunderstanding_id: Text,
  attempt: Attempt,
) -> Recorded {
  spec sent_for = Slot { question_id, version, misunderstanding_id }
  spec latest = if (old db).questions.row(question_id) is some(asked) {
    asked.earlier.size + 1
  } else {
    0
  }

  // The answer is saved under the version that its sender saw, and no other answer is touched.
  claim if succeeds {
    any (new_id, saved) in db.wrong_answers.entries() {
      saved.slot == sent_for
        and saved.attempt == attempt
        and (old db).wrong_answers.row(new_id) is none
        and db.wrong_answers.differs_only_at((old db).wrong_answers, new_id)
    }
  }

  // They're told that it's set aside just if the question has moved on.
  claim identical(db.questions, (old db).questions)
  claim if succeeds {
    version <= latest and (result is :set_aside) == (version < latest)
  }

  // A late answer is always kept. One for the question as it is now is kept just if it's the first.
  spec is_first = every (_, other) in (old db).wrong_answers.entries() {
    other.slot != sent_for or other.review.status is :sent_back
  }

  claim succeeds
    == ((old db).misunderstandings.row(misunderstanding_id) is not none
      and (1 <= version < latest or (1 <= version == latest and is_first)))

  question = access.question(db, user, question_id)
  _ = access.misunderstanding(db, user, misunderstanding_id)
  if not 1 <= version <= question.version() {
    fail calls.invalid("The question has no such version. Reload the page and try again.")
  }

  (id, slot) = (tx.new_id(), Slot { question_id, version, misunderstanding_id })
  if not slot.is_set_aside(question) { check_slot_is_free(db, id, slot) }
  review = reviews.of_addition(user, now)
  db.wrong_answers.insert(id, WrongAnswer { slot, attempt, review })
  if slot.is_set_aside(question) { return :set_aside }
  if review.status is :approved { :approved } else { :waiting }
}

export mutation update(
  user: User,
  now: Now,
  edit db: State,
  id: Text,
  change: Edit<Attempt>,
) -> Attempt {
  saved = access.wrong_answer_to_change(db, user, id)
  if saved.slot.is_set_aside(access.question(db, user, saved.slot.question_id)) {
    fail calls.invalid(
      "The question has changed, so this answer has been set aside. Check it against the new question."
    )
  }

  attempt = change.over(saved.attempt)
  if reviews.needs_saving(saved.review, is_changed: attempt != saved.attempt) {
    check_slot_is_free(db, id, saved.slot)
    review = reviews.after_change(user, now, saved.review)
    db.wrong_answers.put(id, WrongAnswer { slot: saved.slot, attempt, review })
  }

  attempt
}

export mutation delete(user: User, edit db: State, seen: Seen<ShownAnswer>) {
  id = seen.value.id
  saved = access.wrong_answer_to_change(db, user, id)
  seen.check_unchanged(ShownAnswer { id, attempt: saved.attempt })
  remove(edit db, id)
}

// For the wrong answers of a question or a misunderstanding that's being deleted.
pub fn delete_all(edit db: State, user: User, ids: [Text]) {
  for id in ids {
    saved = db.wrong_answers.get(id) else continue
    if not access.may_change(user, saved.review.author_id) {
      fail calls.forbidden(
        "A colleague has recorded a wrong answer for this, so only a department head can delete it."
      )
    }

    remove(edit db, id)
  }
}

fn remove(edit db: State, id: Str) {
  db.wrong_answers.remove(id)
  db.feedback.remove(id)
}

fn check_slot_is_free(db: State, id: Str, slot: Slot) {
  holders = db.wrong_answers.all_with_key(it => it.slot, slot.key()).to_list()
  (_, holder) = holders.first_where(((holder_id, _)) => holder_id != id) else return
  author = account.name_of(db, holder.review.author_id)
  fail calls.invalid(
    "{author} has already recorded {holder.attempt.answer} for that misunderstanding."
  )
}
