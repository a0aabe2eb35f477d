// That there's room to grade and to read a warning, measured in a real browser.
import test_tabs { BrowserTab, css }
import server/scenarios
import ./main { play }
import ./helpers/guides { head_with_starter_set }
import ./helpers/screens { type_paper }
import ./helpers/users { joined, signed_in }
import ./helpers/writing {
  add_misunderstanding, add_question, add_quiz, add_right_call, record_answers,
}

with scenarios, test_tabs

const word_problem = "A train leaves the station at 9 am and travels 240 km in 3 hours without stopping. What is its average speed?"

test "at 1280 wide, an answer of 24 characters shows whole, in its box and as a key" {
  set_time_limit(2m)
  play(() => {
    head = signed_in("admin")
    long: [Str] = ["2x^3 + 5x^2 - 22x + 15", "(x + 10)(x + 20)(x + 30)", "WWWWWWWWWWWWMMMMMMMMMMMM"]
    _ = add_question(head, "x", "x")
    for answer in long {
      _ = head.send(add_right_call(add_question(head, word_problem, answer), "{answer[1..]}y"))
    }

    tab = head.open_tab("/grade?topic=Fractions")
    tab.resize(1280, 800)
    for i, answer in long { tab.type("Answer {i + 2}", answer) }
    expect not tab.overflows_horizontally(css("html, .paper li, .paper input"))

    one_line = tab.bounding_boxes(css(".form"))[0].height
    expect tab.count(css(".form")) == 7
    expect tab.bounding_boxes(css(".form")).all(box => box.height < 1.5 * one_line)

    // Its 21 words take no more than three lines.
    expect tab.bounding_boxes(css(".prompt")).all(box => box.height < 3.5 * one_line)
  })
}

// Each row's key starts at the same place, level with its answer box, and ends before their column.
fn expect_keys_in_line(tab: BrowserTab, row_count: Int) {
  (keys, boxes) = (tab.bounding_boxes(css(".key")), tab.bounding_boxes(css(".paper input")))
  column = tab.bounding_box(css(".headings span", text: "They wrote")).x
  expect keys.size == row_count and boxes.size == row_count
  for i, key in keys {
    expect key.x == keys[0].x and key.x + key.width <= column and boxes[i].x == column
    expect (key.y - boxes[i].y).abs() < boxes[i].height / 2.0
  }

  expect not tab.overflows_horizontally(css("html, .paper li, .key, .paper input"))
}

test "at 1280 wide, the key is in one place on every row, and never under what they wrote" {
  set_time_limit(2m)
  play(() => {
    head = head_with_starter_set()
    tab = head.open_tab("/grade?topic=Fractions")
    tab.resize(1280, 800)
    expect tab.count(css(".key small")) == 2
    expect_keys_in_line(tab, 7)

    cubic = "2x^3 + 5x^2 - 22x + 15"
    factor = add_question(head, "Factor x^2 + 3x + 2", "(x + 1)(x + 2)")
    _ = head.send(add_right_call(factor, "(x + 2)(x + 1)"))
    story = add_question(head, "{word_problem} Give km/h.", "80")
    ids = [factor, story, add_question(head, "Expand (x - 1)(2x - 3)(x + 5)", cubic)]
    tab.visit("/grade/{add_quiz(head, "Mixed", ids)}")
    tab.type("Answer 3", cubic)
    expect_keys_in_line(tab, 3)
    forms = tab.bounding_boxes(css(".form"))
    expect forms.size == 4 and forms[3].height < 1.5 * forms[2].height

    longest = add_question(head, "Why?", "W".repeat(60))
    tab.visit("/grade/{add_quiz(head, "Long", [copy factor, longest])}")
    expect_keys_in_line(tab, 2)
  })
}

test "on a tablet, a long key isn't squeezed beside its box" {
  set_time_limit(2m)
  play(() => {
    head = signed_in("admin")
    for answer in ["1", "(x + 10)(x + 20)(x + 30)"] { _ = add_question(head, "x", answer) }
    tab = head.open_tab("/grade?topic=Fractions")
    tab.resize(768, 800)
    keys = tab.bounding_boxes(css(".key"))
    expect keys[1].x == keys[0].x and keys[1].height == keys[0].height
  })
}

// Whether all of this is between a phone's top bar and its bottom one.
fn is_in_sight(tab: BrowserTab, target: Str) -> Bool {
  (box, top) = (tab.bounding_box(target), tab.bounding_box(css(".shell > header")))
  box.y >= top.y + top.height and box.y + box.height <= tab.bounding_box(css("nav")).y
}

test "on a phone, a teacher sees her answer and the tie for it, without scrolling" {
  set_time_limit(2m)
  play(() => {
    tab = head_with_starter_set().open_tab("/")
    tab.resize(390, 800)
    tab.click("Grade Fractions")
    tab.type("Answer 1", "2/4")
    expect tab.texts(css(".leaders p")) == [
      "First on this paper · Explains 1 of 1 wrong answer",
      "Tied Changes only the denominators or Keeps the larger denominator",
    ]
    expect is_in_sight(tab, "Answer 1") and is_in_sight(tab, css(".leaders"))
    expect is_in_sight(tab, css("h1")) and not tab.overflows_horizontally(css("html"))
  })
}

test "what comes first stays in sight down a paper and back, even with little room" {
  set_time_limit(2m)
  play(() => {
    tab = head_with_starter_set().open_tab("/grade?topic=Fractions")
    tab.type("Answer 1", "2/4")
    expect not tab.is_visible(css(".leaders"))  // There, the whole ranking is beside the paper.
    tab.resize(390, 420)
    type_paper(tab, ["2/4", "3/6", "5/14", "3/8", "", "2/5"])

    // Those that only share the place aren't called tied, and the second place is left out.
    expect tab.texts(css(".leader"))
      == ["Adds across", "Tied Changes only the denominators or Keeps the larger denominator"]
    tab.type("Answer 1", "2/6")
    expect tab.texts(css(".leaders p"))
      == ["First on this paper · Explains 3 of 5 wrong answers", "Adds across"]
    for number in 1..=7 {
      expect tab.is_focused("Answer {number}")
      expect is_in_sight(tab, "Answer {number}") and is_in_sight(tab, css(".leaders"))
      tab.press("enter")
    }

    tab.press("enter")
    expect not tab.is_visible(css(".leaders"))
  })
}

test "on a phone, the warning on a waiting answer runs across its row, under its buttons" {
  set_time_limit(2m)
  answer = each("0.5x", "(x + 10)(x + 20)(x + 30)")
  play(() => {
    (head, ann) = (signed_in("admin"), joined("ann"))
    id = add_question(head, "Halve x", "x/2")
    record_answers(head, id, add_misunderstanding(head, "A"), [answer])
    _ = ann.send(add_right_call(id, answer))
    record_answers(ann, id, add_misunderstanding(head, "B"), [answer])
    tab = head.open_tab("/questions/{id}")
    tab.resize(390, 800)
    rows = [(".also-right li", "as also right"), (".current li:last-child", "for B")]
    for (row, title) in rows {
      (whole, warning) = (tab.bounding_box(css(row)), tab.bounding_box(css("{row} .caution")))
      expect warning.x == whole.x and warning.width == whole.width and warning.height < 45.0
      for verb in ["Edit", "Delete"] {
        button = tab.bounding_box("{verb} {answer} {title}")
        expect 0.0 <= button.x <= 390.0 - button.width and button.y + button.height <= warning.y
      }
    }

    expect is_in_sight(tab, "Edit {answer} as also right")
    expect is_in_sight(tab, "Delete {answer} as also right")
    expect not tab.overflows_horizontally(css("html"))
  })
}
