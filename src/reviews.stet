// Where an entry stands with the head, for each kind of entry alike.
import server/backend { User }
import ./access
import ./account
import ./entries { Review, Status }
import ./state { State }

// What a screen shows of a Review.
pub data Standing {
  status: Status,
  author: Text,
  changed_at: Moment,
  may_change: Bool,
  feedback: Text?,
}

pub fn standing(db: State, user: User, entry_id: Str, review: Review) -> Standing {
  Standing {
    status: review.status,
    author: account.name_of(db, review.author_id),
    changed_at: review.changed_at,
    may_change: access.may_change(user, review.author_id),
    feedback: if review.status is :sent_back { access.feedback(db, user, entry_id) } else { none },
  }
}

pub fn of_addition(user: User, now: Moment) -> Review {
  Review { author_id: user.id, status: access.status_of_addition(user), changed_at: now }
}

pub fn after_change(user: User, now: Moment, review: Review) -> Review {
  Review { ..review, status: access.status_after_change(user, review.status), changed_at: now }
}

// Saving a form as it was mustn't take an entry out of grading. But one that was sent back can be
// handed in again unchanged.
pub fn needs_saving(review: Review, is_changed: Bool) -> Bool {
  is_changed or review.status is :sent_back
}
