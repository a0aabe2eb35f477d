// A head's decisions among every kind of change to entries and quizzes, by two teachers and the
// head, in any order. A change that broke one of the server's rules would get a 500. The search in
// access.tests can't make a decision succeed, since it can't replay the time in a Submission.
import calls { Edit, Seen }
import random
import server/scenarios { Reply, TestClient }
import ../share/wording { Wording }
import ./approvals
import ./entries { Attempt }
import ./main { play }
import ./misunderstandings
import ./questions { QuestionDetails, QuestionPage }
import ./quizzes { QuizDetails }
import ./right_answers
import ./submissions { Submission }
import ./wrong_answers
import ./helpers/decisions { approve_all_call, approve_call, send_back_call, waiting }
import ./helpers/users { joined, signed_in }
import ./helpers/writing {
  add_misunderstanding, add_question, add_quiz, add_right_call, description, page_of, record_call,
}

with scenarios

type Who = ann | bo | head
type Kind = question | misunderstanding | wrong_answer | right_answer | quiz
type Verb = add | change | save_unchanged | delete
type Decision = approve | send_back | approve_all

// `at` picks a row, and `to` what's typed. `which` picks a second thing, such as a new answer's
// misunderstanding. If it's awry, a new answer is for the version before, and any other change may
// pick a colleague's row or one that's set aside.
data Change { who: Who, verb: Verb, kind: Kind, at: u8, which: u8, to: u8, is_awry: Bool }
type Step = decide(Decision, at: u8) | change(Change)
type Steps = List<Step> where it.size <= 30

fn picked<T: Copy>(items: [T], choice: u8) -> T? { copy items.get(choice % max(items.size, 1)) }

// Unless a change is awry, it goes to a row that's open to it.
fn target<T: Copy>(rows: [T], change: Change, is_open: fn(T) -> Bool) -> T? {
  picked(rows.filter(row => change.is_awry or is_open(row)), change.at)
}

fn question_pages(user: TestClient) -> List<QuestionPage> {
  user.send(Server.questions.list()).map(row => page_of(user, row.id))
}

// ## Sending a change
// Each of these gives none if there's nothing of its kind to pick.

// `author` is that of what was changed, and is none for an addition.
data Sent { reply: Reply, author: Text? = none }

fn send_question(user: TestClient, change: Change) -> Sent? {
  if change.verb is :add {
    wording = Wording { prompt: "Question {change.to}", right_answer: "0" }
    return Sent {
      reply: user.post_call(Server.questions.add(QuestionDetails { topic: "Sums", wording })),
    }
  }

  page = try target(question_pages(user), change, it => it.standing.may_change)
  var now = copy page.question.details
  if change.verb is :change {
    match change.which % 4 {
      0 => now.wording.prompt = "Version {page.question.version + 1}"
      1 => now.wording.right_answer = "{change.to % 24}"
      2 => now.wording.matching = if now.wording.matching is :by_value {
        :as_written
      } else {
        :by_value
      }
      else => now.topic = "Topic {change.to % 3}"
    }
  }

  reply = if change.verb is :delete {
    user.post_call(Server.questions.delete(Seen.of(page.question)))
  } else {
    user.post_call(Server.questions.update(page.question.id, Edit.of(page.question.details, now)))
  }

  Sent { reply, author: page.standing.author }
}

fn send_misunderstanding(user: TestClient, change: Change) -> Sent? {
  typed = description("Method {change.to % 24}")
  if change.verb is :add {
    return Sent { reply: user.post_call(Server.misunderstandings.add(typed)) }
  }

  rows = user.send(Server.misunderstandings.list())
  pages = rows.map(row => user.send(Server.misunderstandings.page(row.id)))
  page = try target(pages, change, it => it.standing.may_change)
  (id, was) = (page.misunderstanding.id, page.misunderstanding.description)
  reply = match change.verb {
    :delete => user.post_call(Server.misunderstandings.delete(Seen.of(page.misunderstanding)))
    :change => user.post_call(Server.misunderstandings.update(id, Edit.of(was, typed)))
    else => user.post_call(Server.misunderstandings.update(id, Edit.of(was, was)))
  }

  Sent { reply, author: page.standing.author }
}

// The question that a new answer is for, and the version that it's sent with.
fn question_to_answer(user: TestClient, change: Change) -> (Text, Int)? {
  question = page_of(user, (try picked(user.send(Server.questions.list()), change.at)).id).question
  (question.id, if change.is_awry { max(question.version - 1, 1) } else { question.version })
}

fn send_wrong_answer(user: TestClient, change: Change) -> Sent? {
  typed = "{change.to % 24}"
  if change.verb is :add {
    (id, version) = try question_to_answer(user, change)
    method = try picked(user.send(Server.misunderstandings.list()), change.which)
    return Sent { reply: user.post_call(record_call(id, method.id, typed, version: version)) }
  }

  all = question_pages(user).flat_map(page => copy page.wrong_answers)
  answer = try target(all, change, it => it.standing.may_change and not it.is_set_aside)
  (id, was) = (answer.shown.id, answer.shown.attempt)
  reply = match change.verb {
    :delete => user.post_call(Server.wrong_answers.delete(Seen.of(answer.shown)))
    :change =>
      user.post_call(Server.wrong_answers.update(id, Edit.of(was, Attempt { answer: typed })))
    else => user.post_call(Server.wrong_answers.update(id, Edit.of(was, was)))
  }

  Sent { reply, author: answer.standing.author }
}

fn send_right_answer(user: TestClient, change: Change) -> Sent? {
  typed = "{change.to % 24}"
  if change.verb is :add {
    (id, version) = try question_to_answer(user, change)
    return Sent { reply: user.post_call(add_right_call(id, typed, version: version)) }
  }

  all = question_pages(user).flat_map(page => copy page.right_answers)
  answer = try target(all, change, it => it.standing.may_change and not it.is_set_aside)
  (id, was) = (answer.shown.id, answer.shown.answer)
  reply = match change.verb {
    :delete => user.post_call(Server.right_answers.delete(Seen.of(answer.shown)))
    :change => user.post_call(Server.right_answers.update(id, Edit.of(was, typed)))
    else => user.post_call(Server.right_answers.update(id, Edit.of(was, was)))
  }

  Sent { reply, author: answer.standing.author }
}

fn send_quiz(user: TestClient, change: Change) -> Sent? {
  question = try picked(user.send(Server.questions.list()), change.which)
  typed = QuizDetails { title: "Quiz {change.to}", question_ids: [question.id] }
  if change.verb is :add {
    return Sent { reply: user.post_call(Server.quizzes.add(typed)) }
  }

  listed = try target(user.send(Server.quizzes.list()), change, it => it.may_change)
  (id, was) = (listed.quiz.id, listed.quiz.details)

  // A change either adds the question, or puts it in place of the others.
  kept = if change.to % 2 == 0 { copy was.question_ids } else { [] }
  now = QuizDetails { ..typed, question_ids: kept + typed.question_ids }
  reply = match change.verb {
    :delete => user.post_call(Server.quizzes.delete(Seen.of(listed.quiz)))
    :change => user.post_call(Server.quizzes.update(id, Edit.of(was, now)))
    else => user.post_call(Server.quizzes.update(id, Edit.of(was, was)))
  }

  Sent { reply, author: listed.author }
}

// ## Taking steps

// Whether anything can stand in the way of an author or a head, such as a repeat or a full group.
table may_be_refused(verb: Verb, kind: Kind) -> Bool {
  :delete         | :question or :misunderstanding => true
  :delete         | _                              => false
  _               | :question                      => false
  :save_unchanged | :misunderstanding or :quiz     => false
  _               | _                              => true
}

// In the order of `Who.all`.
fn sign_everyone_in() -> List<TestClient> { [joined("ann"), joined("bo"), signed_in("admin")] }

// Returns whether it was accepted.
fn make_change(people: [TestClient], change: Change) -> Bool {
  user = people[Int(change.who)]
  sent = match change.kind {
    :question => send_question(user, change)
    :misunderstanding => send_misunderstanding(user, change)
    :wrong_answer => send_wrong_answer(user, change)
    :right_answer => send_right_answer(user, change)
    :quiz => send_quiz(user, change)
  }

  Sent { reply, author } = sent else return false
  if author is some(name) and name != change.who.name and change.who is not :head {
    expect reply.status() == 403 and reply.contains("Only its author")
  } else if reply.status() != 200 {
    expect may_be_refused(change.verb, change.kind)
    takes_a_colleagues = change.verb is :delete and reply.contains("A colleague has")
    expect reply.status() == if takes_a_colleagues and change.who is not :head { 403 } else { 400 }
  }

  reply.status() == 200
}

// Returns the entries that were decided, which have to be just those that leave the queue.
fn decide(head: TestClient, decision: Decision, at: u8) -> List<Submission> {
  cards = head.send(Server.approvals.queue()).waiting
  all = cards.map(it => copy it.submission)
  chosen = if decision is :approve_all {
    cards.filter(it => it.concern is none).map(it => copy it.submission)
  } else {
    [picked(all, at) else return []]
  }

  head.send(match decision {
    :approve => approve_call(chosen[0])
    :send_back => send_back_call(chosen[0], "No.")
    :approve_all => approve_all_call(chosen)
  })

  expect waiting(head) == all.filter(it => not chosen.has(it))
  chosen
}

fn kind_of(submission: Submission) -> Kind {
  match submission.content {
    :question(_) => :question
    :misunderstanding(_) => :misunderstanding
    :wrong_answer(_) => :wrong_answer
    :right_answer(_) => :right_answer
  }
}

// Returns what worked, such as "bo delete quiz" or "send_back question".
fn take_steps(people: [TestClient], steps: [Step]) -> List<Text> {
  var worked = List<Text>()
  for step in steps {
    match step {
      :decide(decision, at) => for entry in decide(people[Int(Who.head)], decision, at) {
        worked.push("{decision.name} {kind_of(entry).name}")
      }
      :change(change) => if make_change(people, change) {
        worked.push("{change.who.name} {change.verb.name} {change.kind.name}")
      }
    }
  }

  worked
}

// ## The tests

// Each teacher gets a question and a misunderstanding with an answer of each kind, which all wait,
// and a quiz. Bo's wrong answer is for Ann's misunderstanding.
fn start_guide(people: [TestClient]) {
  [ann, bo, head] = people else panic("three people")
  (approved, hers) = (add_question(head, "The head's", "0"), add_misunderstanding(ann, "Ann's"))
  _ = add_misunderstanding(bo, "Bo's")
  for teacher in [copy ann, copy bo] {
    id = add_question(teacher, "{teacher.name}'s", "0")
    _ = teacher.send(record_call(id, hers, "1"))
    _ = teacher.send(add_right_call(id, "2"))
    _ = add_quiz(teacher, "{teacher.name}'s", [approved])
  }
}

test "a fair decision is always accepted, and no change before or after it breaks a rule" (
  steps: Steps,
) {
  set_time_limit(2m)
  play(() => {
    people = sign_everyone_in()
    start_guide(people)
    _ = take_steps(people, steps)
  })
}

// Makes every change Ann's, to her one question's wording or its answers.
fn on_one_question(step: Step) -> Step {
  :change(drawn) = step else return step
  var change = Change { ..drawn, who: :ann }
  match drawn.kind {
    :question => (change.verb, change.which) = (:change, 0)
    :misunderstanding => change.kind = :wrong_answer
    :quiz => change.kind = :right_answer
    else => {}
  }

  :change(change)
}

test "the same goes for a question whose groups start full" (steps: Steps) {
  set_time_limit(2m)
  play(() => {
    people = sign_everyone_in()
    ann = people[Int(Who.ann)]
    (id, method) = (add_question(ann, "Version 1", "0"), add_misunderstanding(ann, "A"))
    for answer in 1..=10 {
      _ = ann.send(record_call(id, method, "{answer}"))
      _ = ann.send(add_right_call(id, "{answer + 9}"))
    }

    _ = take_steps(people, steps.map(on_one_question))
  })
}

fn any_byte(edit rng: random.Rng) -> u8 { u8(rng.below(256)) }

// Every change and decision once, in an order and with picks that the seed gives.
fn shuffled_round(edit rng: random.Rng) -> List<Step> {
  var steps = List<Step>()
  for kind in Kind.all {
    for decision in Decision.all { steps.push(:decide(decision, any_byte(edit rng))) }
    for who in Who.all {
      for verb in Verb.all {
        (at, which, to) = (any_byte(edit rng), any_byte(edit rng), any_byte(edit rng))
        is_awry = rng.below(4) == 0
        steps.push(:change(Change { who, verb, kind, at, which, to, is_awry }))
      }
    }
  }

  rng.shuffle(edit steps)
  steps
}

// In the words of `take_steps`. A quiz needs no decision.
fn all_that_can_work() -> List<Text> {
  Kind.all.flat_map(kind => {
    changes = Who.all.flat_map(who => Verb.all.map(verb => "{who.name} {verb.name} {kind.name}"))
    if kind is :quiz { changes } else { changes + Decision.all.map(it => "{it.name} {kind.name}") }
  })
}

// The tests above would pass if their steps were all refused, or had nothing to pick.
test "in a long run, each decision works on each kind of entry, and each change for each person" {
  set_time_limit(5m)
  var rng = random.new(each(1..=3)), steps = List<Step>()
  for _ in 0..16 { steps.append(shuffled_round(edit rng)) }
  play(() => {
    people = sign_everyone_in()
    start_guide(people)
    worked = take_steps(people, steps)
    expect all_that_can_work().filter(it => not worked.has(it)) == []
  })
}
