// "Approve all", which approves the entries that have no warning in one change.
import calls { Seen }
import server/backend { Staff, User }
import ./concerns
import ./state { State }
import ./submissions { Submission }

// `seen` has the entries that the head was asked about. Any that has come in since stays waiting.
export mutation approve(head: Staff, edit db: State, seen: Seen<List<Submission>>) {
  current = seen.value.filter_map(shown => approvable(db, User.of_staff(head), shown.id))
  seen.check_unchanged(
    current,
    message: "Some of these have changed since you saw them, so none was approved. Look again.",
  )
  for submission in current { submissions.set_status(edit db, submission, :approved) }
}

// It's none unless the entry is waiting and has no warning. A colleague's answer can give it one
// without changing it, so the page's word isn't taken for that.
fn approvable(db: State, user: User, id: Str) -> Submission? {
  (submission, review) = try submissions.find(db, user, id)
  if review.status is not :waiting or concerns.on_card(db, id) is not none { return none }
  submission
}
