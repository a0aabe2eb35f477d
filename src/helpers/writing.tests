// Adds, changes and reads entries and quizzes by calling the server. A helper whose name ends in
// `_call` only makes the call, for a client to send. `at` is an answer's position on its screen.
import calls { Edit, ExportCall, Seen }
import server/scenarios { TestClient }
import ../../share/wording { Answer, Wording }
import ../approved
import ../entries { Attempt, Description }
import ../misunderstandings
import ../questions { QuestionDetails, QuestionPage }
import ../quizzes { QuizDetails }
import ../recorded_answers { Recorded }
import ../right_answers
import ../wrong_answers

pub fn add_question(teacher: TestClient, prompt: Str, right_answer: Str) -> Text {
  wording = Wording { prompt, right_answer }
  teacher.send(Server.questions.add(QuestionDetails { topic: "Fractions", wording }))
}

pub fn change_question(teacher: TestClient, id: Str, change: fn(edit QuestionDetails)) {
  was = page_of(teacher, id).question.details
  var now = copy was
  change(edit now)
  _ = teacher.send(Server.questions.update(id, Edit.of(was, now)))
}

pub fn page_of(teacher: TestClient, id: Str) -> QuestionPage {
  teacher.send(Server.questions.page(id))
}

// Returns the id of an approved question.
pub fn question_id_of(teacher: TestClient, prompt: Str) -> Text {
  questions = teacher.send(Server.approved.whole_guide()).questions
  questions.first_where(question => question.wording.prompt == prompt)?.id else panic("not listed")
}

pub fn description(name: Str) -> Description {
  Description { name, topic: "Fractions", method: "How a student works it out." }
}

pub fn add_misunderstanding(teacher: TestClient, name: Str) -> Text {
  teacher.send(Server.misunderstandings.add(description(name)))
}

pub fn record_call(
  question_id: Str,
  misunderstanding_id: Str,
  answer: Str,
  version: Int = 1,
) -> ExportCall<Recorded> {
  Server.wrong_answers.record(question_id, version, misunderstanding_id, Attempt { answer })
}

pub fn record_answers(
  teacher: TestClient,
  question_id: Str,
  misunderstanding_id: Str,
  answers: [Str],
) {
  for answer in answers {
    _ = teacher.send(record_call(question_id, misunderstanding_id, answer))
  }
}

pub fn change_wrong_answer(teacher: TestClient, question_id: Str, at: Int, answer: Str) {
  shown = copy page_of(teacher, question_id).wrong_answers[at].shown
  _ = teacher.send(Server.wrong_answers.update(shown.id, Edit.of(shown.attempt, Attempt {
    answer,
  })))
}

pub fn add_right_call(question_id: Str, answer: Str, version: Int = 1) -> ExportCall<Recorded> {
  Server.right_answers.add(question_id, version, answer)
}

pub fn change_right_answer(teacher: TestClient, question_id: Str, at: Int, answer: Answer) {
  shown = copy page_of(teacher, question_id).right_answers[at].shown
  _ = teacher.send(Server.right_answers.update(shown.id, Edit.of(shown.answer, answer)))
}

pub fn delete_right_call(teacher: TestClient, question_id: Str, at: Int) -> ExportCall<()> {
  Server.right_answers.delete(Seen.of(page_of(teacher, question_id).right_answers[at].shown))
}

pub fn add_quiz(teacher: TestClient, title: Str, question_ids: List<Text>) -> Text {
  teacher.send(Server.quizzes.add(QuizDetails { title, question_ids }))
}
