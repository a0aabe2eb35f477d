// The warnings, as the page shows them.
import test_tabs { BrowserTab, css }
import server/scenarios { becomes_true }
import ../share/calculator { jumbles }
import ./main { play }
import ./helpers/decisions { send_back_call, waiting }
import ./helpers/guides {
  add_answered_question, add_question_per_pattern, head_with_starter_set, method_names,
}
import ./helpers/screens { fill_in_wrong_answer }
import ./helpers/users { joined, signed_in }
import ./helpers/writing { add_misunderstanding, change_question, question_id_of, record_call }

with scenarios, test_tabs

test "each shared wrong answer is listed, with a question that tells its methods apart" {
  play(() => {
    tab = head_with_starter_set().open_tab("/warnings")
    expect tab.texts(css("[role=tab]")) == ["Same wrong answer (3)", "Right by luck (5)"]
    expect tab.texts(css("h3")) == ["1/2 + 1/4", "2/3 + 1/6", "2 + 3 × 4"]
    expect tab.texts(css(".card:first-child > .gives a"))
      == ["Changes only the denominators", "Keeps the larger denominator"]
    expect tab.texts(css(".card:first-child .answer")) == ["2/4", "2/4", "2/6", "2/3"]
    expect tab.texts(css(".suggestion p")) == [
      "To tell them apart, ask 1/2 + 1/3",
      "To tell them apart, ask 1/2 + 1/3",
      "No other question in the guide is sure to tell them apart yet.",
    ]
  })
}

test "each method that's right by luck is listed, with a question that catches it" {
  play(() => {
    tab = head_with_starter_set().open_tab("/warnings")
    tab.click("Right by luck (5)")
    expect tab.texts(css("h3")) == ["2/7 + 3/7", "2/7 + 3/7", "Simplify 16/64", "10 − 3 + 2", "2^4"]
    tab.type("Topic", "Powers")
    expect tab.texts(css("[role=tab]")) == ["Same wrong answer (0)", "Right by luck (1)"]
    expect tab.texts(css(".gives a")) == ["Swaps base and exponent"]
    expect tab.texts(css(".suggestion p")) == ["To catch it, ask 3^2"]
  })
}

test "a question can have both warnings, and three methods can share an answer" {
  play(() => {
    head = signed_in("admin")
    _ = add_answered_question(head, "1 + 1", "2", [
      ("A", "11"), ("Lucky", "2.0"), ("B", "11"), ("Alone", "1"), ("C", "11"),
    ])
    expect head.open_tab("/questions").texts(css("tbody .badges .badge"))
      == ["Same wrong answer", "Right by luck"]

    tab = head.open_tab("/warnings")
    expect tab.texts(css(".card > .gives a")) == ["A", "B", "C"]
    tab.click("Right by luck (1)")
    expect tab.texts(css(".card > .gives a")) == ["Lucky"]
  })
}

test "a question that has two shared wrong answers gets a card for each" {
  play(() => {
    head = signed_in("admin")
    _ = add_answered_question(head, "1/2 + 1/4", "3/4", [
      ("A", "2/6"), ("B", "1/3"), ("C", "2/4"), ("D", "0.5"),
    ])
    tab = head.open_tab("/warnings")
    expect tab.texts(css("[role=tab]")) == ["Same wrong answer (2)", "Right by luck (0)"]
    expect tab.texts(css(".card > .gives")) == ["2/6 A 1/3 B", "2/4 C 0.5 D"]
  })
}

// Each card's question, and what each of its methods gives.
fn cards(tab: BrowserTab) -> List<Text> {
  (prompts, gives) = (tab.texts(css(".card h3")), tab.texts(css(".card > .gives")))
  List.filled_by(prompts.size, at => "{prompts[at]}: {gives[at]}").sorted()
}

test "every shared wrong answer and every lucky one has a card, however the methods answer" {
  set_time_limit(2m)
  play(() => {
    head = signed_in("admin")
    patterns = jumbles(["0", "1", "2"], 4) + ["123321", "1201201"]
    _ = add_question_per_pattern(head, patterns)
    var shared = List<Text>(), lucky = List<Text>()
    for pattern in patterns {
      for answer in "0123".bytes {
        var lines = List<Text>()
        for at, given in pattern.bytes {
          if given == answer { lines.push("{Char(given)} {method_names[at]}") }
        }

        if answer == '0' {
          lucky.append(lines.map(line => "Q{pattern}: {line}"))
        } else if lines.size > 1 {
          shared.push("Q{pattern}: {lines.join(" ")}")
        }
      }
    }

    tab = head.open_tab("/warnings")
    expect cards(tab) == shared.sorted() and tab.is_visible("Same wrong answer ({shared.size})")
    tab.type("Topic", "Fractions")
    expect cards(tab) == shared.sorted()
    tab.click("Right by luck ({lucky.size})")
    expect cards(tab) == lucky.sorted()
  })
}

test "as she types, a teacher is warned of an answer that's waiting, but not one that's out of play" {
  play(() => {
    (head, ann) = (signed_in("admin"), joined("ann"))
    id = add_answered_question(head, "1 + 1", "2", [("Set aside", "7")])
    change_question(head, id, details => details.wording.prompt = "1 plus 1")
    for name in ["Sent back", "Waiting"] {
      _ = ann.send(record_call(id, add_misunderstanding(head, name), "7", version: 2))
    }

    head.send(send_back_call(waiting(head)[0], "No."))
    tab = ann.open_tab("/questions/{id}")
    fill_in_wrong_answer(tab, "Sent back", "7")
    expect tab.texts(css("dialog .caution")) == ["The question can't tell this from “Waiting”."]
  })
}

test "the list stays marked as one topic's, however that topic loses its questions" {
  play(() => {
    head = head_with_starter_set()
    tab = head.open_tab("/warnings?topic=Powers")
    for prompt in ["2^4", "3^2"] {
      change_question(head, question_id_of(head, prompt), details => details.topic = "Indices")
    }

    if each(true, false) { tab.reload() }
    expect becomes_true(15s, () => tab.is_visible("Right by luck (0)"))
    expect tab.value("Topic") == "Powers"
    tab.type("Topic", "All topics")
    expect tab.is_visible("Right by luck (5)")
  })
}

test "an empty guide has no warnings" {
  play(() => {
    tab = joined("ann").open_tab("/warnings")
    expect tab.is_visible("No two methods give the same wrong answer to a question.")
  })
}

test "a teacher is warned as she types, and so is the head who approves it" {
  play(() => {
    (head, ann) = (head_with_starter_set(), joined("ann"))
    _ = add_misunderstanding(head, "Guesses")
    tab = ann.open_tab("/questions/{question_id_of(ann, "1/2 + 1/3")}")
    fill_in_wrong_answer(tab, "Guesses", "9")
    expect tab.count(css(".caution")) == 0
    tab.type("The answer that it gives", "10/12")
    expect tab.texts(css(".caution"))
      == ["This method gives the right answer, so the question can't catch it."]

    tab.type("The answer that it gives", "0.4")
    same_as_across = "The question can't tell this from “Adds across”."
    expect tab.texts(css(".caution")) == [same_as_across]
    tab.click("Record")
    expect tab.texts(css(".caution"))
      == ["The question can't tell this from “Guesses”.", same_as_across]
    expect head.open_tab("/approvals").texts(css(".caution")) == [same_as_across]

    head.send(send_back_call(waiting(head)[0], "That isn't a method."))
    expect ann.open_tab(tab.address()).texts(css(".caution")) == [same_as_across]
  })
}

test "the list of questions has each one's count of wrong answers, and its warnings" {
  play(() => {
    head = head_with_starter_set()
    change_question(
      head,
      question_id_of(head, "2/3 + 1/6"),
      details => details.wording.prompt = "2/3 + 1/9",
    )
    tab = head.open_tab("/questions")
    tab.type(css("input[type=search]"), "Fractions")
    expect tab.texts(css("tbody td:nth-child(4)")) == ["3", "0", "3", "2", "1", "3", "1"]
    expect tab.texts(css("tbody td:nth-child(5)"))
      == ["Same wrong answer", "", "Right by luck", "", "Right by luck", "", ""]
  })
}

test "a misunderstanding's screen has the answer that it gives to each question" {
  play(() => {
    tab = head_with_starter_set().open_tab("/misunderstandings")
    tab.click("Keeps the larger denominator")
    expect tab.texts(css(".answers a")) == ["1/2 + 1/4", "2/3 + 1/6", "2/7 + 3/7", "1/2 + 1/3"]
    expect tab.texts(css(".answers .answer")) == ["2/4", "3/6", "5/7", "2/3"]
    expect tab.texts(css(".answers .answer.right")) == ["5/7"] and tab.count(css(".caution")) == 3
  })
}
