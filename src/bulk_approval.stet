// "Approve all", which approves the entries that have no warning in one change.
import calls { Seen }
import server/backend { Staff, User }
import ../share/warnings
import ./approvals { is_as_shown, review_of }
import ./approved
import ./concerns
import ./state { State }
import ./submissions { Submission }

// `seen` has the entries that the head was asked about. Any that has come in since stays waiting.
export mutation approve(head: Staff, edit db: State, seen: Seen<List<Submission>>) {
  // Each was waiting and as the head saw it, and is now approved and still as they saw it.
  claim if succeeds {
    every shown in seen.value {
      is_as_shown(old db, shown)
        and is_as_shown(db, shown)
        and review_of(old db, shown)?.status == :waiting
        and review_of(db, shown)?.status == :approved
    }
  }

  // No other entry changes.
  claim every id: Text {
    if every shown in seen.value { shown.id != id } { is_untouched(old db, db, id) }
  }

  // Whatever list is sent, nothing that has a warning is approved.
  claim every id: Text {
    if is_lucky_or_shared(old db, id) or is_given_by_a_method(old db, id) {
      is_untouched(old db, db, id)
    }
  }

  current = seen.value.filter_map(shown => approvable(db, User.of_staff(head), shown.id))
  seen.check_unchanged(
    current,
    message: "Some of these have changed since you saw them, so none was approved. Look again.",
  )
  prove every shown in current { is_ready(db, shown) }
  set_approved(edit db, current)
}

fn set_approved(edit db: State, chosen: [Submission]) {
  proved require every shown in chosen { is_as_shown(db, shown) }

  claim every shown in chosen {
    is_as_shown(db, shown) and review_of(db, shown)?.status == :approved
  }

  claim every id: Text {
    if every shown in chosen { shown.id != id } { is_untouched(old db, db, id) }
  }

  for done, submission in chosen {
    invariant every shown in chosen { is_as_shown(db, shown) }
    invariant every shown in chosen[..done] { review_of(db, shown)?.status == :approved }

    submissions.set_status(edit db, submission, :approved)
  }
}

// It's none unless the entry is waiting and has no warning. A colleague's answer can give it one
// without changing it, so the page's word isn't taken for that.
fn approvable(db: State, user: User, id: Str) -> Submission? {
  claim if succeeds and result is some(found) { found.id == id and is_ready(db, found) }

  (submission, review) = try submissions.find(db, user, id)
  if review.status is not :waiting or concerns.on_card(db, id) is not none { return none }
  submission
}

// ## What's approved and what's left alone
// Only claims use these.

spec fn is_ready(db: State, shown: Submission) -> Bool {
  is_as_shown(db, shown)
    and review_of(db, shown)?.status == :waiting
    and not is_lucky_or_shared(db, shown.id)
    and not is_given_by_a_method(db, shown.id)
}

spec fn is_untouched(before: State, after: State, id: Str) -> Bool {
  after.questions.row(id) == before.questions.row(id)
    and after.misunderstandings.row(id) == before.misunderstandings.row(id)
    and after.wrong_answers.row(id) == before.wrong_answers.row(id)
    and after.right_answers.row(id) == before.right_answers.row(id)
}

// It's a wrong answer that's right, or that another method gives too.
spec fn is_lucky_or_shared(db: State, id: Str) -> Bool {
  saved = db.wrong_answers.row(id) else return false
  asked = db.questions.row(saved.slot.question_id) else return false
  rights = approved.also_right(db, saved.slot.question_id, asked)
  saved.slot.version == asked.earlier.size + 1
    and (concerns.is_lucky(asked, rights, saved) or any (_, other) in db.wrong_answers.entries() {
      concerns.is_in_play(other, saved.slot.question_id, asked)
        and concerns.clash(asked, rights, saved, other)
    })
}

// It's another right answer, and a method gives it.
spec fn is_given_by_a_method(db: State, id: Str) -> Bool {
  saved = db.right_answers.row(id) else return false
  asked = db.questions.row(saved.question_id) else return false
  saved.version == asked.earlier.size + 1 and any (_, other) in db.wrong_answers.entries() {
    concerns.is_in_play(other, saved.question_id, asked)
      and warnings.are_one_answer(asked.wording, other.attempt.answer, saved.answer)
  }
}
