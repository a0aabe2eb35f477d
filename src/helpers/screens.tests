// Works the page in a tab, as a person would.
import test_tabs { BrowserTab, css }

pub fn sign_in_by_form(tab: BrowserTab, name: Str, password: Str) {
  tab.type("Email", "{name}@example.com")
  tab.type("Password", password)
  tab.click("Sign in")
}

pub fn fill_in_wrong_answer(tab: BrowserTab, misunderstanding: Str, answer: Str) {
  tab.click("Record a wrong answer")
  tab.type(css("#misunderstanding"), misunderstanding)
  tab.type("The answer that it gives", answer)
}

pub fn fill_in_right_answer(tab: BrowserTab, answer: Str) {
  tab.click("Add a right answer")
  tab.type(css("dialog input"), answer)
}

// Presses "Approve all", and returns what it asks.
pub fn press_approve_all(queue: BrowserTab) -> List<Text> {
  queue.click("Approve all")
  queue.texts(css("dialog h2, dialog p"))
}

pub fn confirm_approve_all(queue: BrowserTab) {
  queue.click("Approve all")
  queue.click(css("dialog button.primary"))
}

pub fn warning_counts(tab: BrowserTab) -> List<Text> {
  tab.visit("/warnings")
  tab.texts(css("[role=tab]"))
}

pub fn type_paper(tab: BrowserTab, answers: [Str]) {
  for i, answer in answers { tab.type("Answer {i + 1}", answer) }
}

// Returns the mark that each of these gets, as the answer to a topic's only question.
pub fn marks(tab: BrowserTab, answers: [Str], topic: Str = "Fractions") -> List<Text> {
  tab.visit("/grade?topic={topic}")
  answers.map(answer => {
    tab.type("Answer 1", answer)
    tab.texts(css(".verdict")).join(" ")
  })
}

// Types a paper on a fresh screen, and returns the misunderstandings that are ranked and what's
// said of them.
pub fn ranked(tab: BrowserTab, answers: [Str]) -> List<Text> {
  tab.visit("/grade?topic=Fractions")
  type_paper(tab, answers)
  tab.texts(css(".score, .findings h3, .fit"))
}
