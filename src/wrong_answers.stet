// The answers that each misunderstanding gives to a question. recorded_answers.stet has what
// they share with the other right answers.
import calls { Edit, Seen }
import server/backend { Now, Tx, User }
import ../share/invisible { visible }
import ../share/warnings { Concern }
import ../share/wording { Wording }
import ./access
import ./account
import ./concerns
import ./entries { Attempt, Question, Slot, Status, WrongAnswer, most_answers }
import ./recorded_answers { Recorded }
import ./reviews { Standing }
import ./state { State }

// All that a decision to delete one depends on.
pub data ShownWrongAnswer { id: Text, attempt: Attempt }

// `asked` is the question as it was when this was recorded.
pub data ListedWrongAnswer {
  shown: ShownWrongAnswer,
  misunderstanding_id: Text,
  misunderstanding_name: Text,
  misunderstanding_status: Status,
  version: Int,
  asked: Wording,
  is_set_aside: Bool,
  concern: Concern?,
  standing: Standing,
}

pub fn for_question(db: State, user: User, question_id: Str) -> List<ListedWrongAnswer> {
  rows = db.wrong_answers.all_with_key(it => it.question, question_id).to_list()
  rows.map(((id, saved)) => listed(db, user, id, saved))
}

fn listed(db: State, user: User, id: Str, saved: WrongAnswer) -> ListedWrongAnswer {
  question = access.question(db, user, saved.slot.question_id)
  misunderstanding = access.misunderstanding(db, user, saved.slot.misunderstanding_id)
  ListedWrongAnswer {
    shown: ShownWrongAnswer { id, attempt: saved.attempt },
    misunderstanding_id: saved.slot.misunderstanding_id,
    misunderstanding_name: misunderstanding.description.name,
    misunderstanding_status: misunderstanding.review.status,
    version: saved.slot.version,
    asked: question.wording_at(saved.slot.version),
    is_set_aside: saved.slot.is_set_aside(question),
    concern: concerns.about(db, id),
    standing: reviews.standing(db, user, id, saved.review),
  }
}

// `version` is the one that the teacher was looking at, which may no longer be the question's.
export mutation record(
  user: User,
  now: Now,
  edit db: State,
  edit tx: Tx,
  question_id: Text,
  version: Int,
  misunderstanding_id: Text,
  attempt: Attempt,
) -> Recorded {
  spec sent_for = Slot { question_id, version, misunderstanding_id }
  spec latest = if (old db).questions.row(question_id) is some(asked) {
    asked.earlier.size + 1
  } else {
    0
  }

  // The answer is saved under the version that its sender saw, and no other answer is touched.
  claim if succeeds {
    any (new_id, saved) in db.wrong_answers.entries() {
      saved.slot == sent_for
        and saved.attempt == attempt
        and (old db).wrong_answers.row(new_id) is none
        and db.wrong_answers.differs_only_at((old db).wrong_answers, new_id)
    }
  }

  // They're told that it's set aside just if the question has moved on.
  claim identical(db.questions, (old db).questions)
  claim if succeeds {
    version <= latest and (result is :set_aside) == (version < latest)
  }

  // A late answer is always kept. One for the question as it is now is kept just if there's room.
  claim succeeds
    == ((old db).misunderstandings.row(misunderstanding_id) is not none
      and (1 <= version < latest
        or (1 <= version == latest
          and (old db).questions.row(question_id) is some(current)
          and has_room(old db, current, sent_for, attempt.answer, none))))

  question = access.question(db, user, question_id)
  _ = access.misunderstanding(db, user, misunderstanding_id)
  recorded_answers.check_version(question, version)
  slot = Slot { question_id, version, misunderstanding_id }
  if not slot.is_set_aside(question) { check_room(db, question, slot, attempt.answer, none) }
  review = reviews.of_addition(user, now)
  db.wrong_answers.insert(tx.new_id(), WrongAnswer { slot, attempt, review })
  recorded_answers.outcome(question, version, review)
}

export mutation update(
  user: User,
  now: Now,
  edit db: State,
  id: Text,
  change: Edit<Attempt>,
) -> Attempt {
  // An edit, or handing one in again, needs room as a new answer does.
  claim if succeeds and not identical(db.wrong_answers, (old db).wrong_answers) {
    db.wrong_answers.row(id) is some(edited)
      and db.questions.row(edited.slot.question_id) is some(asked)
      and has_room(old db, asked, edited.slot, edited.attempt.answer, id)
  }

  saved = access.wrong_answer_to_change(db, user, id)
  question = access.question(db, user, saved.slot.question_id)
  recorded_answers.check_is_current(question, saved.slot.version)
  attempt = change.over(saved.attempt)
  if reviews.needs_saving(saved.review, is_changed: attempt != saved.attempt) {
    check_room(db, question, saved.slot, attempt.answer, id)
    review = reviews.after_change(user, now, saved.review)
    db.wrong_answers.put(id, WrongAnswer { slot: saved.slot, attempt, review })
  }

  attempt
}

export mutation delete(user: User, edit db: State, seen: Seen<ShownWrongAnswer>) {
  id = seen.value.id
  saved = access.wrong_answer_to_change(db, user, id)
  seen.check_unchanged(ShownWrongAnswer { id, attempt: saved.attempt })
  recorded_answers.remove(edit db, :wrong, id)
}

// `own_id` is that of the answer that's being edited, which isn't in its own way.
fn check_room(db: State, question: Question, slot: Slot, answer: Str, own_id: Text?) {
  claim succeeds == has_room(db, question, slot, answer, own_id)

  holders = db.wrong_answers.all_with_key(it => it.slot, slot.key()).to_list()
  for (id, other) in holders {
    if id == own_id or not question.wording.are_same(other.attempt.answer, answer) { continue }
    author = account.name_of(db, other.review.author_id)
    fail calls.invalid(
      visible("{author} has already recorded {other.attempt.answer} for that misunderstanding.")
    )
  }

  if holders.any(((id, _)) => id == own_id) { return }
  if db.wrong_answers.count_by(it => it.slot, slot.key()) >= most_answers {
    fail calls.invalid(
      "That misunderstanding already has {most_answers} answers to this question, which is the most that it can have."
    )
  }
}

// No other answer that has a place in this slot is the same, and this one has a place already or
// fewer than 10 do. Only claims use these two.
spec fn has_room(db: State, question: Question, slot: Slot, answer: Str, own_id: Text?) -> Bool {
  (db.wrong_answers.rows_with(it => it.slot, slot.key()).size() < 10
      or any (id, own) in db.wrong_answers.entries() { id == own_id and has_place(own, slot) })
    and every (id, other) in db.wrong_answers.entries() {
      id == own_id
        or not has_place(other, slot)
        or not warnings.are_one_answer(question.wording, other.attempt.answer, answer)
    }
}

spec fn has_place(answer: WrongAnswer, slot: Slot) -> Bool {
  answer.slot == slot and answer.review.status is not :sent_back
}
