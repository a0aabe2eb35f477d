// A misunderstanding that has several answers to a question, on each screen that uses them.
import test_tabs { BrowserTab, css }
import server/scenarios { TestClient }
import ./main { play }
import ./helpers/decisions { approve_each_singly }
import ./helpers/screens { fill_in_wrong_answer, grade_afresh, warning_counts }
import ./helpers/users { joined, signed_in }
import ./helpers/writing {
  add_misunderstanding, add_question, add_quiz, add_right_call, record_answers,
}

with scenarios, test_tabs

fn report(tab: BrowserTab, quiz_id: Str) -> List<Text> {
  tab.visit("/quizzes/{quiz_id}")
  tab.texts(css(".caught, .problem .caution, aside .success"))
}

test "a colleague's second form of a wrong answer is explained too, once it's approved" {
  play(() => {
    (head, ann, bo) = (signed_in("admin"), joined("ann"), joined("bo"))
    name = "Reads roots off the brackets"
    (id, reads) =
      (add_question(head, "Solve x^2 - x - 6 = 0", "3, -2"), add_misunderstanding(head, name))
    record_answers(ann, id, reads, ["-3, 2"])
    approve_each_singly(head)
    (tab, paper) = (bo.open_tab("/questions/{id}"), ann.open_tab("/"))
    fill_in_wrong_answer(tab, name, "2, -3")
    tab.click("Record")
    explained: List<Text> = ["1 Explains 1 of 1 wrong answer", name, "Fits answer 1."]
    expect grade_afresh(paper, ["-3, 2"]).ranking == explained
      and grade_afresh(paper, ["2, -3"]).ranking.is_empty()

    approve_each_singly(head)
    expect grade_afresh(paper, ["-3, 2"]).ranking == explained
      and grade_afresh(paper, ["2, -3"]).ranking == explained
    expect warning_counts(paper) == ["Same wrong answer (0)", "Right by luck (0)"]
    tab.reload()
    expect tab.texts(css(".current .answer")) == ["-3, 2", "2, -3"]
      and tab.count(css(".caution")) == 0

    refusal = "ann has already recorded -3, 2 for that misunderstanding."
    fill_in_wrong_answer(tab, name, "−3,2")
    tab.click("Record")
    expect tab.has_text(css("dialog"), refusal)
    tab.click("Cancel")
    tab.click("Edit 2, -3 for {name}")
    tab.type("The answer that it gives", "−3,2")
    tab.click("Save")
    expect tab.has_text(css("dialog"), refusal)
  })
}

data Pair { first: Text, second: Text, a: Text }

// Both have the right answer 0.
fn add_pair(head: TestClient) -> Pair {
  (first, second) = (add_question(head, "First", "0"), add_question(head, "Second", "0"))
  (a, b) = (add_misunderstanding(head, "A"), add_misunderstanding(head, "B"))
  record_answers(head, first, a, ["1", "2", "3"])
  record_answers(head, first, b, ["3"])
  record_answers(head, second, a, ["8", "9"])
  record_answers(head, second, b, ["7"])
  Pair { first, second, a }
}

const tie: List<Text> = [
  "1 Explains 1 of 1 wrong answer Tied",
  "A",
  "Fits answer 1.",
  "B",
  "Fits answer 1.",
]

test "any of a misunderstanding's answers explains, and any that's shared is a clash" {
  play(() => {
    head = signed_in("admin")
    Pair { first, second, a } = add_pair(head)
    tab = head.open_tab("/")
    expect grade_afresh(tab, ["3", "7"]).ranking == [
      "1 Explains 2 of 2 wrong answers", "B", "Fits answers 1 and 2.",
      "2 Explains 1 of 2 wrong answers", "A", "Fits answer 1, but not answer 2.",
    ]
    expect grade_afresh(tab, ["2", "9"]).ranking
      == ["1 Explains 2 of 2 wrong answers", "A", "Fits answers 1 and 2."]
    expect grade_afresh(tab, ["3", ""]).ranking == tie
    expect tab.texts(css(".suggestion p")) == ["To tell them apart, ask Second"]
    expect tab.texts(css(".suggestion li")) == ["8 9 A", "7 B"]

    expect warning_counts(tab) == ["Same wrong answer (1)", "Right by luck (0)"]
    expect tab.texts(css(".card > .gives")) == ["3 A 3 B"]
    expect report(tab, add_quiz(head, "First", [first]))
      == ["It catches 2 misunderstandings.", "It can't tell A from B."]
    expect report(tab, add_quiz(head, "Both", [first, second])) == [
      "It catches 2 misunderstandings.",
      "No recorded mistake slips through it, and it can tell them all apart.",
    ]
    expect tab.texts(css(".quiz .gives li")) == ["1 2 3 A", "3 B", "8 9 A", "7 B"]

    tab.visit("/misunderstandings/{a}")
    expect tab.texts(css(".answers .answer")) == ["1", "2", "3", "8", "9"]
    expect tab.texts(css("li:has(.caution) .answer, .caution"))
      == ["3", "The question can't tell this from “B”."]
  })
}

test "one right answer makes a misunderstanding lucky, though its wrong ones still explain" {
  play(() => {
    head = signed_in("admin")
    Pair { first, second, a } = add_pair(head)
    record_answers(head, second, a, ["0"])
    tab = head.open_tab("/")
    expect grade_afresh(tab, ["", "9"]).ranking
      == ["1 Explains 1 of 1 wrong answer", "A", "Fits answer 2."]
    expect grade_afresh(tab, ["", "0"]).ranking.is_empty()
    expect grade_afresh(tab, ["3", ""]).ranking == tie
    expect tab.texts(css(".suggestion"))
      == ["No other question in the guide is sure to tell them apart yet."]
    expect report(tab, add_quiz(head, "Both", [first, second]))
      == ["It catches 2 misunderstandings.", "It can't tell A from B."]
    expect report(tab, add_quiz(head, "Second", [second]))
      == ["It catches 1 misunderstanding.", "It misses A, which gives the right answer here."]

    expect warning_counts(tab) == ["Same wrong answer (1)", "Right by luck (1)"]
    tab.click("Right by luck (1)")
    expect tab.texts(css(".card > *")) == [
      "Second",
      "A student who does this may still get it right.",
      "8 9 0 A",
      "To catch it, ask First",
    ]
    expect tab.texts(css(".answer.right")) == ["0"]

    _ = head.send(add_right_call(second, "8"))
    expect warning_counts(tab) == ["Same wrong answer (1)", "Right by luck (1)"]
    tab.click("Right by luck (1)")
    expect tab.texts(css(".answer.right")) == ["8", "0"]
    expect grade_afresh(tab, ["", "8"]).ranking.is_empty()
      and not grade_afresh(tab, ["", "9"]).ranking.is_empty()
  })
}

test "a question isn't suggested, and doesn't catch, once a method's answer to it is also right" {
  play(() => {
    head = signed_in("admin")
    Pair { first, second, .. } = add_pair(head)
    _ = head.send(add_right_call(second, "7"))
    tab = head.open_tab("/")
    expect grade_afresh(tab, ["3", "7"]).ranking[0] == tie[0]
      and grade_afresh(tab, ["3", ""]).ranking == tie
    expect tab.has_text(css(".suggestion"), "No other question")
    expect report(tab, add_quiz(head, "Both", [first, second]))
      == ["It catches 2 misunderstandings.", "It can't tell A from B."]
    expect report(tab, add_quiz(head, "Second", [second]))
      == ["It catches 1 misunderstanding.", "It misses B, which gives the right answer here."]
  })
}

test "two methods that share two wrong answers get a card for each" {
  play(() => {
    head = signed_in("admin")
    Pair { second, a, .. } = add_pair(head)
    other = add_misunderstanding(head, "C")
    record_answers(head, second, other, ["9.0", "0", "16/2"])
    record_answers(head, second, a, ["0"])
    tab = head.open_tab("/")
    expect warning_counts(tab) == ["Same wrong answer (3)", "Right by luck (2)"]
    expect tab.texts(css(".card > .gives")) == ["3 A 3 B", "8 A 16/2 C", "9 A 9.0 C"]
  })
}
