// What wrong answers and "Also right" have in common on a question's screen: their marks and
// buttons, Delete, a question that changes under a form, and the list of those that are set aside.
import test_tabs { BrowserTab, css }
import server/scenarios { TestClient, becomes_true, wait }
import ./main { play }
import ./helpers/decisions { send_back_call, waiting }
import ./helpers/users { joined, signed_in }
import ./helpers/writing {
  add_misunderstanding, add_question, add_right_call, change_question, change_right_answer,
  change_wrong_answer, record_answers,
}

with scenarios, test_tabs

// Returns the ids of "Solve 2x = 10" and of the misunderstanding A.
fn add_equation_and_a(head: TestClient) -> (Text, Text) {
  (add_question(head, "Solve 2x = 10", "5"), add_misunderstanding(head, "A"))
}

fn change_equation(head: TestClient, id: Str) {
  change_question(head, id, details => {
    details.wording.prompt = "Solve 2x = 12"
    details.wording.right_answer = "6"
  })
}

test "Delete is stopped once by a change to the answer, of either kind" {
  play(() => {
    (head, ann) = (signed_in("admin"), joined("ann"))
    (id, a) = add_equation_and_a(head)
    record_answers(ann, id, a, ["8"])
    _ = ann.send(add_right_call(id, "five"))
    tab = head.open_tab("/questions/{id}")
    change_wrong_answer(ann, id, 0, "20")
    change_right_answer(ann, id, 0, "V")
    wait(15s)
    for (list, title, asks) in [
      (".current", "20 for A", "Delete this wrong answer?"),
      (".also-right", "V as also right", "Delete this right answer?"),
    ] {
      for is_stopped in [true, false] {
        tab.click("Delete {title}")
        expect tab.texts(css("dialog h2")) == [Text(asks)]
        tab.click("Delete it")
        expect tab.has_text(css("body"), "has changed since") == is_stopped
        expect tab.count(css("{list} li")) == if is_stopped { 1 } else { 0 }
      }
    }
  })
}

test "a teacher who moves on to the new question adds her right answer to that one" {
  play(() => {
    head = signed_in("admin")
    (id, _) = add_equation_and_a(head)
    tab = joined("ann").open_tab("/questions/{id}")
    tab.click("Add a right answer")
    tab.type(css("dialog input"), "five")
    change_equation(head, id)
    expect becomes_true(15s, () => tab.is_visible("Show the new question"))
    tab.click("Show the new question")
    expect tab.texts(css(".asked")) == ["Solve 2x = 12 6"] and tab.value(css("dialog input")) == ""

    tab.type(css("dialog input"), "six")
    tab.click("Add")
    expect tab.texts(css(".also-right :is(.answer, .badge)")) == ["six", "Waiting"]
    expect tab.count(css(".set-aside")) == 0
  })
}

test "everyone sees why an answer doesn't count, but only its author has the reason and buttons" {
  play(() => {
    (head, ann, bo) = (signed_in("admin"), joined("ann"), joined("bo"))
    (id, a) = add_equation_and_a(head)
    record_answers(head, id, add_misunderstanding(ann, "B"), ["20"])
    record_answers(ann, id, a, ["8"])
    head.send(send_back_call(waiting(head)[1], "Show the working."))

    (hers, his) = (ann.open_tab("/questions/{id}"), bo.open_tab("/questions/{id}"))
    marked: List<Text> = ["20", "Its misunderstanding isn't approved", "8", "Sent back"]
    expect hers.texts(css(".current :is(.answer, .badge)")) == marked
    expect hers.texts(css(".current .prose")) == ["Sent back: Show the working."]
    expect hers.count(css(".current li button")) == 2
    expect hers.is_visible("Edit 8 for A") and hers.is_visible("Delete 8 for A")
    expect his.texts(css(".current :is(.answer, .badge)")) == marked
    expect his.count(css(".current .prose, .current li button")) == 0
  })
}

fn check_again_as(tab: BrowserTab, was: Str, now: Str) {
  tab.click("Check {was} as also right again")
  tab.type(css("dialog input"), now)
  tab.click("Add")
}

test "answers of both kinds are set aside in one list, and each is replaced within its own group" {
  play(() => {
    head = signed_in("admin")
    (id, a) = add_equation_and_a(head)
    for (wrong, right) in [("8", "five"), ("20", "V")] {
      record_answers(head, id, a, [wrong])
      _ = head.send(add_right_call(id, right))
    }

    change_equation(head, id)
    tab = head.open_tab("/questions/{id}")
    expect tab.texts(css(".set-aside .answer")) == ["V", "five", "20", "8"]
    check_again_as(tab, "five", "six")
    expect tab.count(css(".set-aside .badge")) == 0
    check_again_as(tab, "V", "VI")
    expect tab.texts(css(".set-aside li:has(.badge) :is(.answer, .badge, button.small)"))
      == ["V", "Replaced", "Check again", "five", "Replaced", "Check again"]

    for title in ["V as also right", "8 for A"] {
      tab.click("Delete {title}")
      tab.click("Delete it")
    }

    expect tab.texts(css(".set-aside .answer")) == ["five", "20"]
    expect tab.texts(css(".also-right .answer")) == ["six", "VI"]
  })
}
