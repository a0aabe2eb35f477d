// These tests break each rule in `State.rules` on purpose. The mutations never do, so nothing else
// would notice if a rule were weakened or removed. The same works for a rule that you add.
import ../share/wording { Wording }

const head = Role.head.rank

// Ann has an approved entry of each kind, and an answer of each kind that was set aside while it
// waited.
fn sample_state() -> State {
  var sample = State {}
  sample.misunderstandings.insert("across", misunderstanding("Adds across", by("ann", :approved)))
  sample.questions.insert("sum", question("Fractions", by("ann", :approved)))
  sample.misunderstandings.insert("keeps", misunderstanding("Keeps one", by("ann", :approved)))
  sample.questions.insert("half", question("Fractions", by("ann", :approved)))
  sample.wrong_answers.insert("2/5", wrong_answer("keeps", "2/5", by("ann", :approved)))
  sample.questions.insert("quizzed", question("Fractions", by("ann", :approved)))
  sample.quizzes.insert("monday", quiz("ann", "quizzed"))
  sample.questions.insert("reworded", reworded_question())
  sample.wrong_answers.insert("set aside", set_aside_answer())
  sample.questions.insert("worded", question("Fractions", by("ann", :approved)))
  sample.right_answers.insert("words", right_answer("five sixths", by("ann", :approved)))
  sample.right_answers.insert("set aside", set_aside_right_answer())
  sample
}

fn by(author_id: Str, status: entries.Status) -> entries.Review {
  entries.Review { author_id, status, changed_at: Moment.epoch() }
}

fn misunderstanding(name: Str, review: entries.Review) -> Misunderstanding {
  description = entries.Description { name, topic: "Fractions", method: "Something." }
  Misunderstanding { description, review }
}

fn question(topic: Str, review: entries.Review) -> Question {
  Question { topic, wording: Wording { prompt: "1/2 + 1/3", right_answer: "5/6" }, review }
}

fn wrong_answer(misunderstanding_id: Str, answer: Str, review: entries.Review) -> WrongAnswer {
  slot = entries.Slot { question_id: "half", version: 1, misunderstanding_id }
  WrongAnswer { slot, attempt: entries.Attempt { answer }, review }
}

fn reworded_question() -> Question {
  var row = question("Fractions", by("ann", :approved))
  row.reword(Wording { prompt: "1/2 + 1/4", right_answer: "3/4" })
  row
}

fn set_aside_answer() -> WrongAnswer {
  var row = wrong_answer("keeps", "2/5", by("ann", :waiting))
  row.slot.question_id = "reworded"
  row
}

fn right_answer(answer: Str, review: entries.Review) -> RightAnswer {
  RightAnswer { question_id: "worded", version: 1, answer, review }
}

fn set_aside_right_answer() -> RightAnswer {
  RightAnswer { ..right_answer("five sixths", by("ann", :waiting)), question_id: "reworded" }
}

// Returns whether the rules let `user_id` make this edit to the sample.
fn is_allowed(user_id: Str, role: Int = 0, make_edit: fn(edit State)) -> Bool {
  before = sample_state()
  var after = copy before, tx = saved_state.fake_tx(user_id, Moment.epoch(), role)
  make_edit(edit after)
  saved_state.run_rules(before, after, edit tx)
  tx.broken_rule is none
}

type Kind = misunderstanding | question | wrong_answer | right_answer

fn add(edit db: State, kind: Kind, review: entries.Review) {
  match kind {
    :misunderstanding => db.misunderstandings.put("new", misunderstanding("New", review))
    :question => db.questions.put("new", question("New", review))
    :wrong_answer => db.wrong_answers.put("new", wrong_answer("across", "1", review))
    :right_answer => db.right_answers.put("new", right_answer("1", review))
  }
}

fn change(edit db: State, kind: Kind, review: entries.Review) {
  match kind {
    :misunderstanding => db.misunderstandings.put("across", misunderstanding("Changed", review))
    :question => db.questions.put("sum", question("Changed", review))
    :wrong_answer => db.wrong_answers.put("2/5", wrong_answer("keeps", "2", review))
    :right_answer => db.right_answers.put("words", right_answer("2", review))
  }
}

fn remove(edit db: State, kind: Kind) {
  match kind {
    :misunderstanding => db.misunderstandings.remove("across")
    :question => db.questions.remove("sum")
    :wrong_answer => db.wrong_answers.remove("2/5")
    :right_answer => db.right_answers.remove("words")
  }
}

test "only a head can set someone else's name" {
  expect is_allowed("ann", db => db.names.put("ann", "Ann"))
  expect not is_allowed("bo", db => db.names.put("ann", "Ann"))
  expect is_allowed("bo", head, db => db.names.put("ann", "Ann"))
}

test "an entry stays its author's, and only they or a head can change it" (kind: Kind) {
  expect is_allowed("bo", db => add(edit db, kind, by("bo", :waiting)))
  expect not is_allowed("bo", each(0, head), db => add(edit db, kind, by("ann", :waiting)))

  expect is_allowed("ann", db => change(edit db, kind, by("ann", :waiting)))
  expect is_allowed("bo", head, db => change(edit db, kind, by("ann", :waiting)))
  expect not is_allowed("bo", db => change(edit db, kind, by("ann", :waiting)))
  expect not is_allowed("bo", each(0, head), db => change(edit db, kind, by("bo", :waiting)))

  expect is_allowed("ann", db => remove(edit db, kind))
  expect is_allowed("bo", head, db => remove(edit db, kind))
  expect not is_allowed("bo", db => remove(edit db, kind))
}

test "whatever a teacher adds or changes waits for a head" (kind: Kind) {
  expect not is_allowed("ann", db => add(edit db, kind, by("ann", :approved)))
  expect not is_allowed("ann", db => change(edit db, kind, by("ann", :approved)))
  expect is_allowed("bo", head, db => add(edit db, kind, by("bo", :approved)))
  expect is_allowed("bo", head, db => change(edit db, kind, by("ann", :approved)))
}

fn may_edit_question(change: fn(edit Question)) -> Bool {
  is_allowed("bo", head, db => { _ = db.questions.update("sum", change) })
}

test "a question that's changed gets a new version" {
  other = Wording { prompt: "1/2 + 1/4", right_answer: "3/4" }
  expect may_edit_question(row => row.reword(other))
  expect not may_edit_question(row => row.wording.prompt = "1/2 + 1/4")
  expect not may_edit_question(row => row.wording.right_answer = "3/4")
  expect not may_edit_question(row => row.wording.matching = :as_written)
  expect not may_edit_question(row => row.earlier.push(other))
}

test "a wrong answer stays with the version that it was recorded for" {
  expect not is_allowed("bo", head, db => {
    _ = db.questions.update("half", row => row.reword(Wording {
      prompt: "1 + 1",
      right_answer: "2",
    }))

    _ = db.wrong_answers.update("2/5", row => row.slot.version = 2)
  })
}

test "a wrong answer that has been set aside can't be edited or approved, but can be deleted" {
  var row = set_aside_answer()
  if each(true, false) { row.attempt.answer = "2/6" } else { row.review.status = :approved }
  expect not is_allowed("bo", head, db => db.wrong_answers.put("set aside", row))
  expect is_allowed("ann", db => db.wrong_answers.remove("set aside"))
}

test "a wrong answer is for a misunderstanding and a version that exist" {
  var row = wrong_answer("across", "1", by("bo", :approved))
  match each(0, 1, 2) {
    0 => row.slot.version = 2
    1 => row.slot.question_id = "gone"
    else => row.slot.misunderstanding_id = "gone"
  }

  expect not is_allowed("bo", head, db => db.wrong_answers.put("new", row))
}

// Returns whether a head may add this many copies of a row.
fn may_add(count: Int, row: WrongAnswer) -> Bool {
  is_allowed("bo", head, db => {
    for i in 0..count { db.wrong_answers.put("new {i}", row) }
  })
}

test "a misunderstanding has at most 10 answers to a question as it is now" {
  another = wrong_answer("keeps", "1", by("bo", each(:waiting, :approved)))
  expect may_add(9, another) and not may_add(10, another)
  expect may_add(11, wrong_answer("keeps", "1", by("bo", :sent_back)))
  expect may_add(11, WrongAnswer { ..set_aside_answer(), review: by("bo", :waiting) })
}

test "a right answer stays with its version, and can only be deleted once that's set aside" {
  var row = set_aside_right_answer()
  match each(0..4) {
    0 => row.answer = "three quarters"
    1 => row.review.status = :approved
    2 => row.version = 2
    else => row.question_id = "sum"
  }

  expect not is_allowed("bo", head, db => db.right_answers.put("set aside", row))
  expect not is_allowed("bo", head, db => {
    _ = db.right_answers.update("words", it => it.question_id = "sum")
  })

  expect not is_allowed("bo", head, db => {
    _ = db.questions.update("worded", it => it.reword(Wording {
      prompt: "1 + 1",
      right_answer: "2",
    }))

    _ = db.right_answers.update("words", it => it.version = 2)
  })

  expect is_allowed("ann", db => db.right_answers.remove("set aside"))
}

fn may_add_right(count: Int, row: RightAnswer) -> Bool {
  is_allowed("bo", head, db => {
    for i in 0..count { db.right_answers.put("new {i}", row) }
  })
}

test "a right answer is for a version that exists, which has at most 10 while it's the latest" {
  another = right_answer("1", by("bo", each(:waiting, :approved)))
  expect may_add_right(9, another) and not may_add_right(10, another)
  expect may_add_right(11, right_answer("1", by("bo", :sent_back)))
  expect may_add_right(11, RightAnswer { ..another, question_id: "reworded" })
  expect not may_add_right(1, RightAnswer { ..another, version: each(0, 2) })
  expect not may_add_right(1, RightAnswer { ..another, question_id: "gone" })
}

test "what's deleted takes its answers with it" {
  expect not is_allowed("ann", db => db.questions.remove("worded"))
  expect not is_allowed("ann", db => db.questions.remove("half"))
  expect not is_allowed("ann", db => db.misunderstandings.remove("keeps"))
}

test "only a head writes feedback" {
  expect is_allowed("bo", head, db => db.feedback.put("sum", Private("ann", "Too easy.")))
  expect not is_allowed("bo", db => db.feedback.put("sum", Private("ann", "Too easy.")))
}

fn quiz(author_id: Str, question_id: Str) -> Quiz {
  Quiz { title: "Monday", question_ids: [question_id], author_id }
}

test "a quiz is its author's, as an entry is" {
  expect is_allowed("bo", db => db.quizzes.put("new", quiz("bo", "sum")))
  expect not is_allowed("bo", db => db.quizzes.put("new", quiz("ann", "sum")))
  expect not is_allowed("bo", db => db.quizzes.put("monday", quiz("ann", "sum")))
  expect not is_allowed("bo", db => db.quizzes.remove("monday"))
}

test "a quiz's questions exist" {
  expect not is_allowed("bo", db => db.quizzes.put("new", quiz("bo", "gone")))
  expect not is_allowed("ann", db => db.questions.remove("quizzed"))
}
