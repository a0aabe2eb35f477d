import calls { Edit, Seen }
import server/access_test { Customer }
import server/request_search
import server/scenarios { TestClient, anonymous }
import server/two_worlds
import ./approvals
import ./entries { Attempt }
import ./main { play }
import ./people
import ./questions
import ./starter_set
import ./wrong_answers
import ./helpers/decisions { approve_all_call, send_back_call, waiting }
import ./helpers/users { invited, joined, signed_in }
import ./helpers/writing {
  add_misunderstanding, add_question, add_quiz, add_right_call, change_right_answer,
  delete_right_call, page_of, record_call,
}

// This fails if a user can see or change what's another's, or use what's only for staff. It finds
// each export by itself, and the list has those that the whole department shares.
test "each route keeps users apart" with scenarios {
  set_time_limit(5m)
  access_test.run(play, set_up_users, [
    :shared("/_calls/reset/*"),
    :shared("/_calls/approved/whole_guide"),
    :shared("/_calls/misunderstandings/*"),
    :shared("/_calls/questions/*"),
    :shared("/_calls/quizzes/*"),
    :shared("/_calls/right_answers/*"),
    :shared("/_calls/starter_set/may_load"),
    :shared("/_calls/topics/list"),
    :shared("/_calls/wrong_answers/*"),
  ])
}

// The test above lets a `:shared` route send anything. This one plays a scene twice, changing only
// a secret, and fails if any route then sends an outsider something different. Copy it for each
// thing that your app hides, such as a private title or a bid.
test "only a head can tell what a teacher's email address is" with scenarios {
  set_time_limit(5m)
  two_worlds.run(play, worlds => {
    (admin, (bo, _)) = (signed_in("admin"), invited("bo"))
    _ = worlds.secretly_either(
      owner: admin,
      outsiders: [bo, anonymous()],
      () => admin.post_call(Server.people.invite("Ann", "ann@example.com", :teacher)),
      () => admin.post_call(Server.people.invite("Ann", "amy@example.com", :teacher)),
    )
    try_the_rest(admin, bo)
  })
}

test "a colleague can't tell why an entry was sent back" with scenarios {
  set_time_limit(5m)
  two_worlds.run(play, worlds => {
    (head, ann, bo) = (signed_in("admin"), joined("ann"), joined("bo"))
    _ = add_question(ann, "1/2 + 1/3", "6/5")
    submission = copy waiting(head)[0]
    _ = worlds.secretly_either(
      owner: head,
      outsiders: [bo, anonymous()],
      () => head.post_call(send_back_call(submission, "It's upside down.")),
      () => head.post_call(send_back_call(submission, "We have this one.")),
    )
    try_the_rest(head, bo)
  })
}

// This can't make a head's decision succeed, so mixed_changes.tests mixes those with other changes.
test "no request breaks a rule or gets a 500" (seed: request_search.Seed) with scenarios {
  set_time_limit(5m)
  request_search.run(play, seed, set_up_users, except: [
    "POST /_calls/reset/set_password",  // It needs a mailed code.
    "POST /_calls/starter_set/load",    // It needs an empty guide.
  ])
}

// `two_worlds` makes up every other call by itself.
fn try_the_rest(head: TestClient, outsider: TestClient) {
  question_id = add_question(head, "1 + 1", "2")
  _ = add_quiz(outsider, "Monday", [question_id])
  expect add_quiz(anonymous(), "Monday", [question_id]) fails e and e.kind is :signed_out
  for client in [copy outsider, anonymous()] {
    expect client.send(Server.starter_set.load()) fails _
    expect client.send(approve_all_call(waiting(head))) fails _
  }
}

// This is called for each of two users, on one server. If the test can't make an export work, it
// prints a line to add here, and a release waits for that.
fn set_up_users(name: Str) -> Customer {
  (teacher, head) = (joined(name), signed_in("admin"))
  (leaver, leaver_id) = invited("left-{name}", :head)
  head.send(Server.people.set_disabled(leaver_id, true))
  write_entries(name, teacher, head)
  Customer {
    people: [teacher],
    staff: [head],
    staff_only: [
      "/_calls/people/*", "/_calls/approvals/approve", "/_calls/approvals/send_back",
      "/_calls/bulk_approval/approve", "/_calls/starter_set/load",
    ],
    refused: [(leaver, only_for_the_department), (anonymous(), only_for_the_department)],
  }
}

// Gives the tests a row of each kind, and an example of each call that they can't make up.
fn write_entries(name: Str, teacher: TestClient, head: TestClient) {
  _ = add_question(teacher, "How tall is {name}?", "2 m")
  head.send(send_back_call(waiting(teacher)[0], "Ask {name}."))

  question_id = add_question(head, "{name} + 1", "2")
  _ = add_quiz(teacher, "{name}'s quiz", [question_id])
  _ = teacher.send(record_call(question_id, add_misunderstanding(teacher, "{name}'s way"), "3"))
  shown = copy page_of(teacher, question_id).wrong_answers[0].shown
  change = Edit.of(shown.attempt, Attempt { answer: "4" })
  _ = teacher.send(Server.wrong_answers.update(shown.id, change))

  teacher.send(
    Server.wrong_answers.delete(Seen.of(page_of(teacher, question_id).wrong_answers[0].shown))
  )
  _ = teacher.send(
    record_call(question_id, add_misunderstanding(teacher, "{name}'s other way"), "5")
  )
  head.send(Server.approvals.approve(Seen.of(waiting(teacher)[0])))

  for answer in ["two", "II"] { _ = teacher.send(add_right_call(question_id, answer)) }
  change_right_answer(teacher, question_id, 0, "deux")
  teacher.send(delete_right_call(teacher, question_id, 1))

  extra_id = add_question(teacher, "{name} + 3", "4")
  head.send(approve_all_call(waiting(teacher).filter(it => it.id == extra_id)))

  spare = page_of(teacher, add_question(teacher, "{name} + 2", "3")).question
  teacher.send(Server.questions.delete(Seen.of(spare)))
}

const only_for_the_department = """
  /_calls/* except /_calls/account/sign_in /_calls/reset/* /_calls/session /_calls/sign_out
  """
