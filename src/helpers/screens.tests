// Works the page in a tab, as a person would.
import test_tabs { BrowserTab, css }

pub fn sign_in_by_form(tab: BrowserTab, name: Str, password: Str) {
  tab.type("Email", "{name}@example.com")
  tab.type("Password", password)
  tab.click("Sign in")
}

pub fn fill_in_wrong_answer(tab: BrowserTab, misunderstanding: Str, answer: Str) {
  tab.click("Record a wrong answer")
  tab.type(css("#misunderstanding"), misunderstanding)
  tab.type("The answer that it gives", answer)
}

pub fn fill_in_right_answer(tab: BrowserTab, answer: Str) {
  tab.click("Add a right answer")
  tab.type(css("dialog input"), answer)
}

// Presses "Approve all", and returns what it asks.
pub fn press_approve_all(queue: BrowserTab) -> List<Text> {
  queue.click("Approve all")
  queue.texts(css("dialog h2, dialog p"))
}

pub fn confirm_approve_all(queue: BrowserTab) {
  queue.click("Approve all")
  queue.click(css("dialog button.primary"))
}

pub fn warning_counts(tab: BrowserTab) -> List<Text> {
  tab.visit("/warnings")
  tab.texts(css("[role=tab]"))
}

// ## Grading

pub fn type_paper(tab: BrowserTab, answers: [Str]) {
  for i, answer in answers { tab.type("Answer {i + 1}", answer) }
}

// What the grading screen makes of a paper.
pub data Graded {
  marks: List<Text>,  // "right", "wrong" or "blank", for each of its questions.
  names: List<Text>,  // The misunderstandings that are ranked, in order.
  marks_and_names: List<Text>,
  ranking: List<Text>,  // The names, with their places and the answers that they fit.
}

// Types these over the first answers of the paper that's open.
pub fn grade(tab: BrowserTab, answers: [Str]) -> Graded {
  type_paper(tab, answers)
  (marks, names) = (tab.texts(css(".verdict")), tab.texts(css(".findings h3")))
  ranking = tab.texts(css(".score, .findings h3, .fit"))
  Graded { marks, names, marks_and_names: marks + names, ranking }
}

// Loads a blank paper first, with the guide as it is now.
pub fn grade_afresh(tab: BrowserTab, answers: [Str], topic: Str = "Fractions") -> Graded {
  tab.visit("/grade?topic={topic}")
  grade(tab, answers)
}

// Returns the mark that each of these gets in turn, as the answer to a topic's only question.
pub fn mark_each(tab: BrowserTab, tries: [Str], topic: Str = "Fractions") -> List<Text> {
  _ = grade_afresh(tab, [], topic: topic)
  tries.map(answer => grade(tab, [answer]).marks.join(" "))
}
