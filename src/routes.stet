// The server's routes.
import server/backend
import server/http
import ./account
import ./account_mail
import ./approvals
import ./approved
import ./bulk_approval
import ./misunderstandings
import ./people
import ./questions
import ./quizzes
import ./reset
import ./right_answers
import ./starter_set
import ./state { database }
import ./topics
import ./wrong_answers

// To keep one user from filling the server, add `calls_per_tenant` (`stet doc OVERLOAD`).
pub fn config() -> http.Config {
  http.Config {
    logged_params: ["id"],  // The log shows each mutation's id, so it mustn't be a secret.
  }
}

// A file's add_routes serves its queries and mutations.
pub fn add(edit router: backend.Router) {
  account.add_routes(edit router)
  approvals.add_routes(edit router)
  approved.add_routes(edit router)
  misunderstandings.add_routes(edit router)
  people.add_routes(edit router)
  questions.add_routes(edit router)
  quizzes.add_routes(edit router)
  reset.add_routes(edit router)
  right_answers.add_routes(edit router)
  starter_set.add_routes(edit router)
  topics.add_routes(edit router)
  wrong_answers.add_routes(edit router)

  // This is sent the whole queue back, and 1,000 long entries would be over the usual 2 MB.
  router.with(http.Options { max_body: 64 << 20 }, group => bulk_approval.add_routes(edit group))
  backend.add_sign_out(edit router, database)
  router.background(() => account_mail.send_links(database))
}

// Says who sent each request.
pub fn identify(request: backend.Credentials) -> backend.Identity {
  backend.identify(request, database.members())
}
