// Answers that are written in other ways, on each screen that compares them.
import test_tabs { BrowserTab, css }
import server/scenarios { TestClient }
import ./main { play }
import ./helpers/decisions { approve_each_singly }
import ./helpers/guides { add_answered_question }
import ./helpers/screens { fill_in_wrong_answer, grade }
import ./helpers/users { joined, signed_in }
import ./helpers/writing { add_misunderstanding, add_question, add_quiz, record_call }

with scenarios, test_tabs

fn add_slope_question(head: TestClient) -> Text {
  gives: [(Str, Str)] = [("Run over rise", "-4/3"), ("Mixes the order", "3/4")]
  add_answered_question(head, "Slope through (1, 5) and (5, 2)", "-3/4", gives)
}

fn open_paper(teacher: TestClient) -> BrowserTab { teacher.open_tab("/grade?topic=Fractions") }

test "a slope is marked and explained by its value, wherever its minus is" {
  play(() => {
    head = signed_in("admin")
    _ = add_slope_question(head)
    tab = open_paper(head)
    for answer in ["3/-4", "6/−8", "-(3/4)", "(-3)/4", "3/(-4)", "(-0.75)"] {
      expect grade(tab, [answer]).marks_and_names == ["right"]
        and tab.has_text(css("aside"), "Nothing to explain.")
    }

    expect grade(tab, ["4/-3"]).marks_and_names == ["wrong", "Run over rise"]
    expect grade(tab, ["-3/-4"]).marks_and_names == ["wrong", "Mixes the order"]
    expect grade(tab, ["3/-0"]).marks_and_names == ["wrong"]
    expect tab.has_text(css(".unexplained"), "Nothing in the guide explains answer 1.")
  })
}

test "a method that gives the right slope in another form is lucky, and is never ranked" {
  play(() => {
    (head, ann) = (signed_in("admin"), joined("ann"))
    slope = add_slope_question(head)
    _ = add_misunderstanding(head, "Takes the smaller y from the larger")
    tab = ann.open_tab("/questions/{slope}")
    fill_in_wrong_answer(tab, "Takes the smaller y from the larger", "3/-4")
    lucky = "This method gives the right answer, so the question can't catch it."
    expect tab.texts(css(".caution")) == [lucky]
    tab.click("Record")
    expect head.open_tab("/approvals").texts(css(".caution")) == [lucky]

    approve_each_singly(head)
    tab.visit("/warnings")
    expect tab.texts(css("[role=tab]")) == ["Same wrong answer (0)", "Right by luck (1)"]
    expect grade(open_paper(ann), ["3/-4"]).marks_and_names == ["right"]
    tab.visit("/quizzes/{add_quiz(ann, "Monday", [slope])}")
    expect tab.texts(css(".problem p")) == [
      "It misses Takes the smaller y from the larger, which gives the right answer here.",
      "No question in the guide fixes that yet.",
    ]
  })
}

test "methods that give one wrong slope in two forms are warned of, and tied" {
  play(() => {
    head = signed_in("admin")
    slope = add_slope_question(head)
    _ = head.send(record_call(slope, add_misunderstanding(head, "Counts backwards"), "-3/-4"))
    tab = head.open_tab("/warnings")
    expect tab.texts(css("[role=tab]")) == ["Same wrong answer (1)", "Right by luck (0)"]
    expect tab.texts(css(".gives a")).sorted() == ["Counts backwards", "Mixes the order"]
    expect tab.has_text(css(".suggestion"), "No other question")

    paper = open_paper(head)
    expect grade(paper, ["0.75"]).marks_and_names
      == ["wrong", "Counts backwards", "Mixes the order"]
    expect paper.texts(css(".place")) == ["1"] and paper.is_visible("Tied")
  })
}

test "a quantity is marked and explained by its value" {
  play(() => {
    head = signed_in("admin")
    _ = add_answered_question(head, "Double 3/4 cup", "1.5 cups", [("Doubles both", "6/8 cups")])
    tab = open_paper(head)
    for answer in ["1 1/2 cups", "1½ cups", "3/2 cups"] {
      expect grade(tab, [answer]).marks_and_names == ["right"]
    }

    for answer in ["11/2 cups", "1 1/2 pints"] {
      expect grade(tab, [answer]).marks_and_names == ["wrong"]
    }

    expect grade(tab, ["0.75 cups"]).marks_and_names == ["wrong", "Doubles both"]
  })
}

test "a dash isn't right for -1, and an empty form doesn't warn that it gives 1" {
  play(() => {
    head = signed_in("admin")
    _ = add_answered_question(head, "2 - 3", "-1", [("Takes the smaller from the larger", "1")])
    tab = open_paper(head)
    expect grade(tab, ["-"]).marks_and_names == ["wrong"]
    tab.visit("/questions/{add_question(head, "3 - 2", "1")}")
    tab.click("Record a wrong answer")
    expect tab.is_visible("The answer that it gives") and tab.count(css(".caution")) == 0
  })
}

test "a line's equation is marked and explained side by side" {
  play(() => {
    head = signed_in("admin")
    gives: [(Str, Str)] = [("Swaps slope and intercept", "y = 1/2 + 3x")]
    _ = add_answered_question(head, "The line through (0, 3) and (2, 4)", "y = 0.5x + 3", gives)
    tab = open_paper(head)
    for answer in ["y = 3 + 0.5x", "y = 1/2x + 3", "y = 3 + (1/2)x"] {
      expect grade(tab, [answer]).marks_and_names == ["right"]
    }

    expect grade(tab, ["y = 3x + 0.5"]).marks_and_names == ["wrong", "Swaps slope and intercept"]
    for answer in ["y = 1/(2x) + 3", "x = 0.5y + 3"] {
      expect grade(tab, [answer]).marks_and_names == ["wrong"]
    }
  })
}

test "an inequality is marked by its sign and its value" {
  play(() => {
    head = signed_in("admin")
    _ = add_answered_question(head, "Solve -2x < 1", "x > -1/2", [("Keeps the sign", "x < 1/-2")])
    tab = open_paper(head)
    for answer in ["x > -0.5", "x > 1/-2"] {
      expect grade(tab, [answer]).marks_and_names == ["right"]
    }

    expect grade(tab, ["x < -0.5"]).marks_and_names == ["wrong", "Keeps the sign"]
    expect grade(tab, ["x ≥ -0.5"]).marks_and_names == ["wrong"]
  })
}

test "both roots, typed without ±, aren't held against the student" {
  play(() => {
    head = signed_in("admin")
    _ = add_answered_question(head, "Solve x^2 - 2x = 11", "1 ± 2√3", [
      ("Keeps one root", "1 - 2√3"),
    ])
    _ = add_answered_question(head, "Solve 4x^2 = 1", "x = ±1/2", [])
    tab = open_paper(head)
    expect grade(tab, ["1 +- 2√3"]).marks_and_names == ["right", "blank"]
    expect grade(tab, ["1 + -2√3"]).marks_and_names == ["wrong", "blank", "Keeps one root"]
    tab.type("Answer 2", each("+-1/2", "+/-1/2", "±0.5"))
    expect grade(tab, ["1 +/- 2sqrt3"]).marks_and_names == ["right", "right"]
  })
}

fn add_roots_question(head: TestClient) -> Text {
  add_answered_question(head, "Solve x^2 - 4x + 13 = 0", "2 ± 3i", [("Keeps one root", "2 - 3i")])
}

test "+- is marked as both roots, and + - as one" {
  play(() => {
    head = signed_in("admin")
    _ = add_roots_question(head)
    tab = open_paper(head)
    for answer in ["2 +- 3i", "2+-3i", "2 +− 3i", "2 +/- 3i", "x = 2 +- 3i"] {
      expect grade(tab, [answer]).marks_and_names == ["right"]
        and tab.has_text(css("aside"), "Nothing to explain.")
    }

    for answer in ["2 + -3i", "2 - 3i"] {
      expect grade(tab, [answer]).marks_and_names == ["wrong", "Keeps one root"]
    }
  })
}

test "a method that gives both roots with +- is lucky, and isn't confused with keeping one" {
  play(() => {
    (head, ann) = (signed_in("admin"), joined("ann"))
    roots = add_roots_question(head)
    _ = add_misunderstanding(head, "Swaps the signs")
    tab = ann.open_tab("/questions/{roots}")
    fill_in_wrong_answer(tab, "Swaps the signs", "2 +- 3i")
    lucky = "This method gives the right answer, so the question can't catch it."
    expect tab.texts(css(".caution")) == [lucky]
    tab.click("Record")
    expect head.open_tab("/approvals").texts(css(".caution")) == [lucky]

    approve_each_singly(head)
    tab.visit("/warnings")
    expect tab.texts(css("[role=tab]")) == ["Same wrong answer (0)", "Right by luck (1)"]
  })
}

test "a right answer that was pasted from a document is the same as one that's typed" {
  play(() => {
    head = signed_in("admin")
    pasted = each("2𝑥 − 6", "2x \u{2011} 6", "2x - 6\u{200b}")
    _ = add_answered_question(head, "Expand 2(x - 3)", pasted, [("Doubles each digit", "2x - 6")])
    expect grade(open_paper(head), ["2x - 6"]).marks_and_names == ["right"]
    expect head.open_tab("/warnings").is_visible("Right by luck (1)")
  })
}

test "a decimal that repeats too few digits is wrong, and its method isn't lucky" {
  play(() => {
    head = signed_in("admin")
    id = add_answered_question(head, "Work out 10 ÷ 11", "0.90 repeating", [("A", "0.9 repeating")])
    tab = open_paper(head)
    expect grade(tab, ["0.9 repeating"]).marks_and_names == ["wrong", "A"]
    expect grade(tab, [".90 Repeating"]).marks_and_names == ["right"]
    tab.visit("/questions/{id}")
    expect tab.texts(css(".current .answer")) == ["0.9 repeating"]
      and tab.count(css(".caution")) == 0
  })
}

test "a right answer in a math font fits in the box whole, and gets a tick" {
  play(() => {
    head = signed_in("admin")
    key = each("𝑥² + 2𝑥𝑦 + 𝑦² + 2𝑥𝑧 + 2𝑦𝑧 + 𝑧² + 2𝑥𝑤 + 2𝑦𝑤 + 2𝑧𝑤 + 𝑤²", "𝑥".repeat(60))
    _ = add_answered_question(head, "Expand (x + y + z + w)^2", key, [])
    tab = open_paper(head)
    tab.paste("Answer 1", key)
    expect tab.value("Answer 1") == key and tab.texts(css(".verdict")) == ["right"]
  })
}

// Characters of one to four bytes, and a mark that goes on the one before it.
const characters: [Str] = ["7", "x", "²", "ℝ", "𝑥", "𝟕", "\u{305}"]

test "any answer that a question can have fits in the box whole, and gets a tick" (
  choices: List<u8>,
) {
  drawn = choices.map(choice => characters[choice % characters.size])
  key = (drawn + List.filled(60, "𝑥"[..]))[..60].join("")
  play(() => {
    head = signed_in("admin")
    _ = add_answered_question(head, "Why?", key, [])
    tab = open_paper(head)
    tab.paste("Answer 1", key)
    expect tab.value("Answer 1") == key and tab.texts(css(".verdict")) == ["right"]

    // Nor is an answer that only begins with the key cut down to it.
    tab.visit("/grade?topic=Fractions")
    tab.paste("Answer 1", "{key}2")
    expect tab.texts(css(".verdict")) == ["wrong"]
  })
}
