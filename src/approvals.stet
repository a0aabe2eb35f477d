// The head's queue, and each teacher's view of what they've handed in.
import calls { Seen }
import server/backend { Staff, User }
import server/private_rows { Private }
import ../share/warnings { Concern }
import ./access
import ./concerns
import ./entries { Feedback, Review, Status }
import ./reviews { Standing }
import ./state { State }
import ./submissions { Submission }

pub data QueueItem { submission: Submission, standing: Standing, concern: Concern? }

// A head gets everyone's entries that are waiting. Otherwise these are just the user's own.
pub data Queue { may_decide: Bool, waiting: List<QueueItem>, sent_back: List<QueueItem> }

export query queue(user: User, db: State) -> Queue {
  Queue {
    may_decide: access.is_head(user),
    waiting: items(db, user, :waiting),
    sent_back: items(db, user, :sent_back),
  }
}

// How many entries the user has to act on.
export query to_do_count(user: User, db: State) -> Int {
  to_decide = if access.is_head(user) { items(db, user, :waiting).size } else { 0 }
  to_decide + items(db, user, :sent_back).size
}

fn items(db: State, user: User, status: Status) -> List<QueueItem> {
  submissions.with_status(db, user, status)
    .filter(((_, review)) => access.is_in_queue(user, review))
    .map(((submission, review)) => {
      QueueItem {
        submission,
        standing: reviews.standing(db, user, submission.id, review),
        concern: concerns.about(db, submission.id),
      }
    })
}

export mutation approve(head: Staff, edit db: State, seen: Seen<Submission>) {
  _ = check_is_waiting(db, User.of_staff(head), seen)
  submissions.set_status(edit db, seen.value.id, :approved)
}

export mutation send_back(head: Staff, edit db: State, seen: Seen<Submission>, reason: Feedback) {
  review = check_is_waiting(db, User.of_staff(head), seen)
  submissions.set_status(edit db, seen.value.id, :sent_back)
  db.feedback.put(seen.value.id, Private(review.author_id, reason))
}

fn check_is_waiting(db: State, user: User, seen: Seen<Submission>) -> Review {
  (submission, review) = submissions.find(db, user, seen.value.id)
    else fail calls.not_found("That has been deleted, or set aside because its question changed.")

  match review.status {
    :approved => fail calls.invalid("That has already been approved.")
    :sent_back => fail calls.invalid("That has already been sent back.")
    :waiting => seen.check_unchanged(submission)
  }

  review
}
