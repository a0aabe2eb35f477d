// The head's queue, and each teacher's view of what they've handed in.
import calls { Seen }
import server/backend { Staff, User }
import server/private_rows { Private }
import ../share/answers
import ../share/warnings { Concern }
import ./access
import ./concerns
import ./entries { Feedback, Review, Status }
import ./reviews { Standing }
import ./state { State }
import ./submissions { Submission }

pub data QueueItem { submission: Submission, standing: Standing, concern: Concern? }

// A head gets everyone's entries that are waiting. Otherwise these are just the user's own.
pub data Queue { may_decide: Bool, waiting: List<QueueItem>, sent_back: List<QueueItem> }

export query queue(user: User, db: State) -> Queue {
  Queue {
    may_decide: access.is_head(user),
    waiting: items(db, user, :waiting),
    sent_back: items(db, user, :sent_back),
  }
}

// How many entries the user has to act on.
export query to_do_count(user: User, db: State) -> Int {
  // Every screen waits for this, and comparing a question's many answers can take seconds.
  claim never uses answers.key

  to_decide = if access.is_head(user) { queued(db, user, :waiting).size } else { 0 }
  to_decide + queued(db, user, :sent_back).size
}

fn queued(db: State, user: User, status: Status) -> List<(Submission, Review)> {
  submissions.with_status(db, user, status)
    .filter(((_, review)) => access.is_in_queue(user, review))
}

fn items(db: State, user: User, status: Status) -> List<QueueItem> {
  queued(db, user, status).map(((submission, review)) => {
    QueueItem {
      submission,
      standing: reviews.standing(db, user, submission.id, review),
      concern: concerns.on_card(db, submission.id),
    }
  })
}

export mutation approve(head: Staff, edit db: State, seen: Seen<Submission>) {
  // A head approves just what was on their screen, and nothing else changes.
  claim if succeeds { is_decision(old db, db, seen.value, :approved) }

  _ = check_is_waiting(db, User.of_staff(head), seen)
  submissions.set_status(edit db, seen.value, :approved)
}

export mutation send_back(head: Staff, edit db: State, seen: Seen<Submission>, reason: Feedback) {
  claim if succeeds { is_decision(old db, db, seen.value, :sent_back) }

  // The reason is addressed to the entry's author.
  claim if succeeds {
    review_of(db, seen.value) is some(decided)
      and db.feedback.row(seen.value.id)?.owner == decided.author_id
  }

  review = check_is_waiting(db, User.of_staff(head), seen)
  submissions.set_status(edit db, seen.value, :sent_back)
  db.feedback.put(seen.value.id, Private(review.author_id, reason))
}

fn check_is_waiting(db: State, user: User, seen: Seen<Submission>) -> Review {
  (submission, review) = submissions.find(db, user, seen.value.id)
    else fail calls.not_found("That has been deleted, or set aside because its question changed.")

  match review.status {
    :approved => fail calls.invalid("That has already been approved.")
    :sent_back => fail calls.invalid("That has already been sent back.")
    :waiting => seen.check_unchanged(submission)
  }

  review
}

// ## What a decision does
// Only claims use these.

// The entry was waiting, and as it was shown. It now has this status, and no other entry has
// changed.
spec fn is_decision(before: State, after: State, shown: Submission, status: Status) -> Bool {
  is_as_shown(before, shown)
    and is_as_shown(after, shown)
    and review_of(before, shown)?.status == :waiting
    and review_of(after, shown)?.status == status
    and (if shown.content is :question(_) {
      after.questions.differs_only_at(before.questions, shown.id)
    } else {
      identical(after.questions, before.questions)
    })
    and (if shown.content is :misunderstanding(_) {
      after.misunderstandings.differs_only_at(before.misunderstandings, shown.id)
    } else {
      identical(after.misunderstandings, before.misunderstandings)
    })
    and (if shown.content is :wrong_answer(_) {
      after.wrong_answers.differs_only_at(before.wrong_answers, shown.id)
    } else {
      identical(after.wrong_answers, before.wrong_answers)
    })
    and (if shown.content is :right_answer(_) {
      after.right_answers.differs_only_at(before.right_answers, shown.id)
    } else {
      identical(after.right_answers, before.right_answers)
    })
}

pub spec fn is_as_shown(db: State, shown: Submission) -> Bool {
  match shown.content {
    :question(details) => db.questions.row(shown.id) is some(saved)
      and saved.topic == details.topic
      and saved.wording == details.wording
    :misunderstanding(description) => db.misunderstandings.row(shown.id)?.description == description
    :wrong_answer(worked) => db.wrong_answers.row(shown.id) is some(saved)
      and saved.attempt == worked.attempt
      and db.misunderstandings.row(saved.slot.misunderstanding_id)?.description
        == worked.misunderstanding
      and db.questions.row(saved.slot.question_id) is some(question)
      and question.wording == worked.asked
      and saved.slot.version == question.earlier.size + 1
    :right_answer(added) => db.right_answers.row(shown.id) is some(saved)
      and saved.answer == added.answer
      and db.questions.row(saved.question_id) is some(question)
      and question.wording == added.asked
      and saved.version == question.earlier.size + 1
  }
}

pub spec fn review_of(db: State, shown: Submission) -> Review? {
  match shown.content {
    :question(_) => db.questions.row(shown.id)?.review
    :misunderstanding(_) => db.misunderstandings.row(shown.id)?.review
    :wrong_answer(_) => db.wrong_answers.row(shown.id)?.review
    :right_answer(_) => db.right_answers.row(shown.id)?.review
  }
}
