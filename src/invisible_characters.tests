// Questions and answers that have invisible characters in them. The server saves them as they're
// sent, as it always has, so these are also entries that are already in a guide.
import test_tabs { BrowserTab, css }
import server/scenarios
import ./entries { Attempt }
import ./main { play }
import ./wrong_answers
import ./helpers/decisions { approve_each_singly }
import ./helpers/screens { mark_each }
import ./helpers/users { joined, signed_in }
import ./helpers/writing {
  add_misunderstanding, add_question, add_quiz, add_right_call, change_question, page_of,
  record_answers,
}

with scenarios, test_tabs

test "a key that's graded as 21 is shown as 21" {
  play(() => {
    (head, ann) = (signed_in("admin"), joined("ann"))
    id = add_question(ann, "Half of 24", "\u{202e}21")
    tab = head.open_tab("/approvals")
    expect tab.texts(css(".answer")) == ["21"]
    tab.click("Approve Half of 24")
    for address in ["/questions", "/questions/{id}"] {
      tab.visit(address)
      expect tab.texts(css(".answer")) == ["21"]
    }

    expect mark_each(tab, ["21", "12"]) == ["right", "wrong"]
      and tab.texts(css(".key .math")) == ["21"]
  })
}

test "so is a wrong answer, and one that's also right" {
  play(() => {
    (head, ann) = (signed_in("admin"), joined("ann"))
    id = add_question(head, "Half of 24", "12")
    record_answers(ann, id, add_misunderstanding(head, "A"), ["\u{202e}21"])
    _ = ann.send(add_right_call(id, "\u{200f}13 - 1"))
    expect head.open_tab("/approvals").texts(css(".answer")) == ["12", "21", "12", "13 - 1"]
    expect head.open_tab("/questions/{id}").texts(css(".answer")) == ["12", "13 - 1", "21"]
  })
}

// ## Wherever a question or an answer is shown

// All of Unicode's direction controls, and one more that Chromium lays out from the right.
const turning = "\u{61c}\u{200e}\u{200f}\u{202a}\u{202b}\u{202c}\u{202d}\u{202e}\u{2066}\u{2067}\u{2068}\u{2069}\u{70f}"

fn turned(text: Str) -> Text { "{turning}{text}" }

// The screen's text, labels and fields, and its title.
fn expect_in_order(tab: BrowserTab, text: Str) {
  shown = "{tab.title()}\n{tab.screen()}"
  expect shown.lines().filter(line => line.chars.any(c => turning.contains("{c}"))) == []
  expect shown.contains(text)
}

// Has answers that are set aside, approved and waiting, with each warning. Returns the ids of the
// question and of a misunderstanding.
fn fill_guide() -> (Text, Text) {
  (head, ann) = (signed_in("admin"), joined("ann"))
  methods = ["A", "B", "C"].map(name => add_misunderstanding(head, name))
  id = add_question(ann, turned("Halve 22"), turned("11"))
  record_answers(ann, id, methods[0], [turned("44")])
  _ = ann.send(add_right_call(id, turned("eleven")))
  change_question(ann, id, details => {
    details.wording.prompt = turned("Halve 24")
    details.wording.right_answer = turned("12")
  })

  other = add_question(ann, turned("Halve 26"), turned("13"))
  for i, method in methods {
    attempt = Attempt { answer: turned(if i < 2 { "48" } else { "12" }), working: turned("2 × 24") }
    _ = ann.send(Server.wrong_answers.record(id, 2, method, attempt))
    record_answers(ann, other, method, [turned("{50 + i}")])
  }

  _ = ann.send(add_right_call(id, turned("twelve"), version: 2))
  approve_each_singly(head)
  _ = ann.send(Server.wrong_answers.record(id, 2, methods[0], Attempt { answer: turned("22") }))
  _ = ann.send(add_right_call(id, turned("a dozen"), version: 2))
  _ = add_question(ann, turned("Halve 28"), turned("14"))
  (id, methods[0])
}

test "no screen has a character that could turn a question or an answer round" {
  play(() => {
    (id, method) = fill_guide()
    head = signed_in("admin")
    quiz = add_quiz(head, "Monday", [id])
    tab = head.open_tab("/")
    for address in [
      Text("/"), "/questions", "/questions/{id}", "/misunderstandings/{method}", "/warnings",
      "/warnings?show=lucky", "/approvals", "/quizzes/{quiz}", "/quizzes/{quiz}/edit",
      "/grade/{quiz}", "/grade?topic=Fractions",
    ] {
      tab.visit(address)
      expect_in_order(tab, "Halve 24")
    }

    tab.paste("Answer 1", turned("48"))
    expect_in_order(tab, "To tell them apart")
    expect tab.value("Answer 1") == "48"

    tab.visit("/quizzes/new")
    tab.type("Add a question", "Halve")
    expect_in_order(tab, "Halve 26")

    tab.visit("/quizzes/{quiz}")
    tab.set_printing(true)
    expect tab.texts(css("main")) == ["Monday 1 Halve 24"]
  })
}

test "nor has any dialog, its fields or its refusals" {
  play(() => {
    (id, _) = fill_guide()
    tab = signed_in("admin").open_tab("/approvals")
    for title in ["Halve 28", "22 for A", "a dozen as also right"] {
      tab.click("Send back {title}")
      expect_in_order(tab, "Send back “{title}”")
      tab.click("Cancel")
    }

    tab.visit("/questions/{id}")
    for (button, answer) in [
      ("Edit", "12"),
      ("Edit 48 for A", "48"),
      ("Edit twelve as also right", "twelve"),
      ("Check 44 for A again", "44"),
      ("Check eleven as also right again", "eleven"),
    ] {
      tab.click(button)
      expect_in_order(tab, `: "` + answer + `"`)
      tab.click("Cancel")
    }

    for (answer, refusal) in [("12", "own answer, 12."), ("twelve", "already added twelve")] {
      tab.click("Add a right answer")
      tab.paste(css("dialog input"), turned(answer))
      expect_in_order(tab, `: "` + answer + `"`)
      tab.click("Add")
      expect_in_order(tab, refusal)
      tab.click("Cancel")
    }

    tab.click("Record a wrong answer")
    tab.type("Misunderstanding", "B")
    tab.click(css("[role=option]", text: "B"))
    tab.paste("The answer that it gives", turned("48"))
    tab.paste("How it gets there (optional)", turned("24 + 24"))
    tab.click("Record")
    expect_in_order(tab, "already recorded 48")
    tab.click("Cancel")

    tab.visit("/questions")
    tab.click("Add a question")
    tab.paste(css("dialog textarea"), turned("Halve 42"))
    tab.paste(css("dialog label input[required]"), turned("21"))
    expect_in_order(tab, `<Right answer: "21"`)
  })
}

// Pastes an answer and its working, and returns what's saved once this button has been pressed.
fn paste_attempt(tab: BrowserTab, question_id: Str, number: Int, button: Str) -> Attempt {
  tab.paste("The answer that it gives", "\u{202e}{2 * number}")
  tab.paste("How it gets there (optional)", "{number}\u{200b} * 2")
  tab.click(button)
  copy page_of(signed_in("admin"), question_id).wrong_answers[0].shown.attempt
}

test "what's pasted in a form for an answer is saved without them" {
  play(() => {
    head = signed_in("admin")
    (id, _) = (add_question(head, "Solve 2x = 10", "5"), add_misunderstanding(head, "A"))
    tab = head.open_tab("/questions/{id}")
    tab.click("Record a wrong answer")
    tab.type(css("#misunderstanding"), "A")
    expect paste_attempt(tab, id, 10, "Record") == Attempt { answer: "20", working: "10 * 2" }

    tab.click("Edit 20 for A")
    for field in ["The answer that it gives", "How it gets there (optional)"] {
      tab.type(field, "")
    }

    expect paste_attempt(tab, id, 11, "Save") == Attempt { answer: "22", working: "11 * 2" }

    tab.click("Add a right answer")
    tab.paste(css("dialog input"), "\u{202e}fi\u{200b}ve")
    tab.click("Add")
    expect page_of(head, id).also_right == ["five"]
  })
}

test "an answer that's checked again is saved without them, even if nothing is typed" {
  play(() => {
    head = signed_in("admin")
    id = add_question(head, "Solve 2x = 10", "5")
    was = Attempt { answer: turned("20"), working: turned("10 * 2") }
    _ = head.send(Server.wrong_answers.record(id, 1, add_misunderstanding(head, "A"), was))
    _ = head.send(add_right_call(id, turned("five")))
    change_question(head, id, details => details.wording.prompt = "Solve 10 = 2x")
    tab = head.open_tab("/questions/{id}")
    tab.click("Check 20 for A again")
    tab.click("Record")
    tab.click("Check five as also right again")
    tab.click("Add")
    page = page_of(head, id)
    expect page.wrong_answers[1].shown.attempt == Attempt { answer: "20", working: "10 * 2" }
    expect page.also_right == ["five"]
  })
}

test "showing such a question in its form doesn't change it, so refiling keeps its answers" {
  play(() => {
    (id, _) = fill_guide()
    head = signed_in("admin")
    tab = head.open_tab("/questions/{id}")
    tab.click("Edit")
    tab.type(css("#topic"), "Halves")
    tab.click("Save")
    question = page_of(head, id).question
    expect question.details.topic == "Halves" and question.version == 2
  })
}

test "a key that's only invisible characters gets a tick, though an empty box doesn't" {
  play(() => {
    head = signed_in("admin")
    _ = add_question(head, "Why?", "\u{202e}")
    tab = head.open_tab("/grade?topic=Fractions")
    expect tab.texts(css(".verdict")) == ["blank"]
    tab.paste("Answer 1", "\u{202e}")
    expect tab.texts(css(".verdict")) == ["right"]
  })
}
