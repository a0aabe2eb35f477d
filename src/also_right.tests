// Other right answers, through the page.
import test_tabs { BrowserTab, css }
import server/scenarios { becomes_true, wait }
import ./main { play }
import ./helpers/decisions { approve_each_singly, send_back_call, waiting }
import ./helpers/guides { add_answered_question }
import ./helpers/screens {
  fill_in_right_answer, fill_in_wrong_answer, grade_afresh, mark_each, warning_counts,
}
import ./helpers/users { joined, signed_in }
import ./helpers/writing {
  add_misunderstanding, add_question, add_quiz, add_right_call, change_question, record_answers,
  record_call,
}

with scenarios, test_tabs

test "another right answer gets a tick while it's approved, and is its author's" {
  play(() => {
    (head, ann, bo) = (signed_in("admin"), joined("ann"), joined("bo"))
    id = add_question(bo, "Factor x^2 + 3x + 2", "(x + 1)(x + 2)")
    record_answers(bo, id, add_misunderstanding(bo, "A"), ["(x + 3)(x + 2)"])
    approve_each_singly(head)
    (hers, paper) = (ann.open_tab("/questions/{id}"), bo.open_tab("/"))
    fill_in_right_answer(hers, "(x + 2)(x + 1)")
    hers.click("Add")
    expect hers.texts(css(".also-right .badge")) == ["Waiting"]
    expect hers.texts(css(".answer.right")) == ["(x + 1)(x + 2)"]
    expect mark_each(paper, ["(x+2)(x+1)"]) == ["wrong"]
      and grade_afresh(paper, ["(x+3)(x+2)"]).ranking.has("A")

    head.open_tab("/approvals").click("Approve (x + 2)(x + 1) as also right")
    expect mark_each(paper, ["(x+2)(x+1)", "(x+1)(x+2)"]) == ["right", "right"]
    his = bo.open_tab("/questions/{id}")
    expect his.texts(css(".answer-key .answer")) == ["(x + 1)(x + 2)", "(x + 2)(x + 1)"]
    expect his.count(css(".also-right li")) == 1 and his.count(css(".also-right li button")) == 0
    his.click("Delete")
    expect his.is_visible(
      "That also deletes the 1 wrong answer and 1 other right answer recorded for it."
    )
    his.click("Delete it")
    expect his.has_text(css("body"), "so only a department head can delete it")

    hers.reload()
    hers.click("Edit (x + 2)(x + 1) as also right")
    expect hers.has_text(css("dialog"), "until a head approves it again")
    hers.type(css("dialog input"), "(2 + x)(1 + x)")
    hers.click("Save")
    expect mark_each(paper, ["(x+2)(x+1)", "(2+x)(1+x)", "(x+1)(x+2)"])
      == ["wrong", "wrong", "right"]
    approve_each_singly(head)
    expect mark_each(paper, ["(x+2)(x+1)", "(2+x)(1+x)"]) == ["wrong", "right"]
  })
}

test "the key has each right answer that counts, and the students' copy has none" {
  play(() => {
    (head, ann) = (signed_in("admin"), joined("ann"))
    id = add_question(head, "Factor", "(x + 1)(x + 2)")
    _ = head.send(add_right_call(id, "set aside"))
    change_question(head, id, details => details.wording.prompt = "Factor x^2 + 3x + 2")
    _ = head.send(add_right_call(id, "(x + 2)(x + 1)", version: 2))
    _ = ann.send(add_right_call(id, "waiting", version: 2))
    quiz_id = add_quiz(ann, "Monday", [id])
    both = "(x + 1)(x + 2) or (x + 2)(x + 1)"
    tab = ann.open_tab("/questions/{id}")
    expect tab.texts(css(".answer-key .chips")) == [both]
    for address in [Text("/grade?topic=Fractions"), "/grade/{quiz_id}"] {
      tab.visit(address)
      expect tab.texts(css(".key")) == ["Right answer {both}"]
    }

    tab.visit("/quizzes/{quiz_id}")
    expect tab.texts(css(".prompt .chips")) == [both]
    tab.set_printing(true)
    expect tab.texts(css("main")) == ["Monday 1 Factor x^2 + 3x + 2"]
  })
}

// The warnings on the list of questions, on the question's screen and on Warnings.
fn all_warnings(tab: BrowserTab, id: Str) -> List<Text> {
  tab.visit("/questions")
  listed = tab.texts(css("tbody .badges"))
  tab.visit("/questions/{id}")
  listed + tab.texts(css(".current .caution, .current .right")) + warning_counts(tab)
}

const lucky = "This method gives the right answer, so the question can't catch it."

fn given_by(names: Str) -> List<Text> {
  ["This is given by {names}, which the question can't catch if it's right."]
}

test "a right answer that two methods give is warned of, and makes them lucky only while it counts" {
  play(() => {
    (head, ann) = (signed_in("admin"), joined("ann"))
    id = add_answered_question(head, "Half of x", "x/2", [("A", "0.5x"), ("B", "1/2x")])
    (tab, other) = (ann.open_tab("/questions/{id}"), ann.open_tab("/"))
    at_first: List<Text> = [
      "Same wrong answer",
      "The question can't tell this from “B”.",
      "The question can't tell this from “A”.",
      "Same wrong answer (1)",
      "Right by luck (0)",
    ]
    expect all_warnings(other, id) == at_first

    fill_in_right_answer(tab, "0.5x")
    expect tab.texts(css("dialog .caution")) == given_by("“A” and “B”")
    tab.click("Add")
    expect head.open_tab("/approvals").texts(css(".caution")) == given_by("“A” and “B”")
    expect all_warnings(other, id) == at_first

    approve_each_singly(head)
    expect all_warnings(other, id) == [
      "Right by luck",
      "0.5x",
      lucky,
      "1/2x",
      lucky,
      "Same wrong answer (0)",
      "Right by luck (2)",
    ]
    expect mark_each(other, ["1/2x"]) == ["right"]
      and other.has_text(css("aside"), "Nothing to explain.")

    tab.click("Delete 0.5x as also right")
    tab.click("Delete it")
    expect all_warnings(other, id) == at_first and mark_each(other, ["1/2x"]) == ["wrong"]
  })
}

test "the methods that are named are those whose answer is approved or waiting, on an edit too" {
  play(() => {
    (head, ann) = (signed_in("admin"), joined("ann"))
    id = add_answered_question(head, "1 + 1", "2", [("Set aside", "7")])
    change_question(head, id, details => details.wording.prompt = "1 plus 1")
    for (teacher, name) in [
      (copy ann, "Sent back"),
      (copy ann, "Waiting"),
      (copy head, "Approved"),
    ] {
      _ = teacher.send(record_call(id, add_misunderstanding(head, name), "7", version: 2))
    }

    head.send(send_back_call(waiting(head)[0], "No."))
    tab = ann.open_tab("/questions/{id}")
    fill_in_right_answer(tab, "two")
    expect tab.count(css("dialog .caution")) == 0
    tab.click("Add")
    tab.click("Edit two as also right")
    tab.type(css("dialog input"), "7.0")
    expect tab.texts(css("dialog .caution")) == given_by("“Waiting” and “Approved”")
    tab.click("Save")
    expect tab.texts(css(".also-right .caution")) == given_by("“Waiting” and “Approved”")
    expect head.open_tab("/approvals").texts(css("li:last-child .caution"))
      == given_by("“Waiting” and “Approved”")
  })
}

test "a method's answer that's also right is lucky as it's typed, in the queue and on its screen" {
  play(() => {
    (head, ann) = (signed_in("admin"), joined("ann"))
    (id, method) = (add_question(head, "1 + 1", "2"), add_misunderstanding(head, "A"))
    _ = head.send(add_right_call(id, "two"))
    _ = ann.send(add_right_call(id, "II"))
    tab = ann.open_tab("/questions/{id}")
    fill_in_wrong_answer(tab, "A", "II")
    expect tab.count(css("dialog .caution")) == 0
    tab.type("The answer that it gives", "Two")
    expect tab.texts(css("dialog .caution")) == [lucky]
    tab.click("Record")
    queue = head.open_tab("/approvals")
    expect queue.texts(css("li:has(.caution) :is(.right, .caution)")) == ["2", "Two", lucky]
    approve_each_singly(head)
    tab.visit("/misunderstandings/{method}")
    expect tab.texts(css(".right, .caution")) == ["Two", lucky]
  })
}

test "rewording a question sets aside its other right answers, and any that's sent late" {
  play(() => {
    (head, ann, bo) = (signed_in("admin"), joined("ann"), joined("bo"))
    (id, paper) = (add_question(head, "Solve 2y + 3 = 15", "6"), ann.open_tab("/"))
    _ = head.send(add_right_call(id, "y = 6"))
    change_question(head, id, details => details.topic = "Algebra")
    expect mark_each(paper, ["y = 6"], topic: "Algebra") == ["right"]

    (his, heads) = (bo.open_tab("/questions/{id}"), head.open_tab("/questions/{id}"))
    fill_in_right_answer(his, "six")
    heads.click("Edit")
    heads.type("Question", "Solve 2y + 3 = 17")
    heads.type("Right answer", "7")
    expect heads.has_text(css("dialog"), "Saving this sets aside its 1 other right answer.")
    heads.click("Save")
    expect mark_each(paper, ["y = 6"], topic: "Algebra") == ["wrong"]

    expect becomes_true(15s, () => his.is_visible("Show the new question"))
    his.click("Add")
    expect his.has_text(css("body"), "so your answer was set aside") and waiting(head).is_empty()
    expect his.texts(css(".set-aside .answer")) == ["six", "y = 6"]
      and his.count(css(".also-right li")) == 0

    change_question(head, id, details => {
      details.wording.prompt = "Solve 2y + 3 = 15"
      details.wording.right_answer = "6"
    })

    expect mark_each(paper, ["y = 6", "six", "6"], topic: "Algebra") == ["wrong", "wrong", "right"]
    hers = ann.open_tab("/questions/{id}")
    hers.click("Check y = 6 as also right again")
    hers.click("Add")
    expect hers.texts(css(".set-aside li:has(.badge) .answer")) == ["y = 6"]
    expect hers.is_visible("Check six as also right again")
    expect mark_each(paper, ["y = 6"], topic: "Algebra") == ["wrong"]
    approve_each_singly(head)
    expect mark_each(paper, ["y = 6", "six"], topic: "Algebra") == ["right", "wrong"]
  })
}

test "a teacher reads why a right answer is refused or sent back, and hands it in again" {
  play(() => {
    (head, ann) = (signed_in("admin"), joined("ann"))
    tab = ann.open_tab("/questions/{add_question(head, "1/2 of 1/2", "1/4")}")
    fill_in_right_answer(tab, "0.25")
    tab.click("Add")
    expect tab.has_text(css("dialog"), "That's the same as the question's own answer, 1/4.")
    tab.type(css("dialog input"), "a quarter")
    tab.set_network(each(:ok, :lost_reply(1), :repeat(5s)))
    tab.click("Add")
    wait(45s)
    expect tab.texts(css(".also-right .answer")) == ["a quarter"] and tab.count(css("dialog")) == 0

    head.send(send_back_call(waiting(head)[0], "Use digits."))
    tab.visit("/approvals")
    tab.click("Open it to edit")
    expect tab.is_visible("Sent back: Use digits.")
    tab.click("Edit a quarter as also right")
    tab.click("Save")
    expect tab.texts(css(".also-right .badge")) == ["Waiting"]
  })
}
