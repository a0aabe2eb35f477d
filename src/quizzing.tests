// Quizzes through the page, with the starter set.
import test_tabs { BrowserTab, css }
import server/scenarios { TestClient }
import ./main { play }
import ./helpers/decisions { approve_each_singly }
import ./helpers/guides { add_answered_question, add_question_per_pattern, head_with_starter_set }
import ./helpers/screens { type_paper }
import ./helpers/users { joined, signed_in }
import ./helpers/writing { add_question, add_quiz, change_question, question_id_of }

with scenarios, test_tabs

fn quiz_of(teacher: TestClient, prompts: [Str]) -> Text {
  add_quiz(teacher, "Monday", prompts.map(prompt => question_id_of(teacher, prompt)))
}

test "a quiz says what it misses and confuses, and which questions would fix that" {
  play(() => {
    (_, ann) = (head_with_starter_set(), joined("ann"))
    _ = quiz_of(ann, ["2^4", "1/2 + 1/4", "2 + 3 × 4", "2/7 + 3/7"])
    tab = ann.open_tab("/")
    expect tab.texts(css(".quizzes > li:first-child small")) == ["4 questions · ann"]
    expect tab.texts(css(".quizzes > li:first-child .badge")) == ["3 blind spots"]

    tab.click("Monday")
    expect tab.texts(css(".prompt a")) == ["2^4", "1/2 + 1/4", "2 + 3 × 4", "2/7 + 3/7"]
    expect tab.is_visible("It catches 6 misunderstandings.")
    expect tab.texts(css(".problem p")) == [
      "It can't tell Changes only the denominators from Keeps the larger denominator.",
      "To fix that, add 1/2 + 1/3",
      "It can't tell Works from left to right from Always adds first.",
      "No question in the guide fixes that yet.",
      "It misses Swaps base and exponent, which gives the right answer here.",
      "To fix that, add 3^2",
    ]
  })
}

const sound = "No recorded mistake slips through it, and it can tell them all apart."

test "a quiz that misses a method isn't called sound, though it confuses none" {
  play(() => {
    head = signed_in("admin")
    power = add_answered_question(head, "2^2", "4", [
      ("Multiplies base by exponent", "4"),
      ("Keeps the base", "2"),
    ])
    tab = head.open_tab("/quizzes/{add_quiz(head, "Monday", [power])}")
    expect tab.is_visible("It catches 1 misunderstanding.") and not tab.is_visible(sound)
    expect tab.texts(css(".problem .caution"))
      == ["It misses Multiplies base by exponent, which gives the right answer here."]
  })
}

// How many methods a quiz of these patterns catches, and how many it misses or pairs it confuses.
fn caught_and_problems(quiz: [Text]) -> (Int, Int) {
  var caught = 0, problems = 0
  for method in 0..3 {
    answered = quiz.filter(pattern => method < pattern.size)
    wrong = answered.filter(pattern => pattern[method] != '0')
    if not wrong.is_empty() { caught += 1 } else if not answered.is_empty() { problems += 1 }
    for other in 0..method {
      both_wrong = wrong.filter(pattern => pattern[other] != '0')
      is_told_apart = both_wrong.any(pattern => pattern[other] != pattern[method])
      if not both_wrong.is_empty() and not is_told_apart { problems += 1 }
    }
  }

  (caught, problems)
}

test "a quiz is called sound just if it catches something, and misses and confuses nothing" {
  set_time_limit(2m)
  play(() => {
    head = signed_in("admin")
    patterns: List<Text> = ["", "01", "12", "110", "001"]
    ids = add_question_per_pattern(head, patterns)
    tab = head.open_tab("/")

    // Each bit of `picks` says whether one of the questions is on the quiz.
    for picks in 1..32 {
      picked = [0, 1, 2, 3, 4].filter(at => (picks >> at) % 2 == 1)
      (caught, problems) = caught_and_problems(picked.map(at => copy patterns[at]))
      id = add_quiz(head, "Monday", picked.map(at => copy ids[at]))
      for address in ["/quizzes/{id}", "/quizzes/{id}/edit"] {
        tab.visit(address)
        expect tab.is_visible(sound) == (caught > 0 and problems == 0)
        expect tab.has_text(css(".caught"), "It catches {caught} ")
        expect tab.count(css(".problem")) == problems
      }
    }
  })
}

test "the students' copy has the questions, and none of the answers" {
  play(() => {
    head = head_with_starter_set()
    tab = head.open_tab("/quizzes/{quiz_of(head, ["2^4", "0.7 + 0.5"])}")
    expect tab.texts(css(".quiz .answer")) == ["16", "8", "16", "1.2", "0.12"]
    tab.set_printing(true)
    expect tab.texts(css("main")) == ["Monday 1 2^4 2 0.7 + 0.5"]
  })
}

test "a question that's waiting again keeps its number on the paper, and doesn't count" {
  play(() => {
    (head, ann) = (head_with_starter_set(), joined("ann"))
    hers = add_question(ann, "1 + 1", "2")
    approve_each_singly(head)
    tab = ann.open_tab("/quizzes/{quiz_of(ann, ["3^2", "1 + 1", "2^4"])}")
    change_question(ann, hers, details => details.wording.right_answer = "3")
    tab.click("Grade papers")
    type_paper(tab, ["6"])
    tab.press("enter")
    expect tab.is_focused("Answer 3") and not tab.is_visible("Answer 2")
    tab.type("Answer 3", "8")
    expect tab.texts(css(".fit")) == ["Fits answers 1 and 3."]
  })
}

test "only its author is offered a quiz's Edit and Delete" {
  play(() => {
    (_, ann) = (head_with_starter_set(), joined("ann"))
    address = "/quizzes/{quiz_of(ann, ["2^4"])}"
    other = joined("bo").open_tab(address)
    expect not other.is_visible("Edit") and not other.is_visible("Delete")
    tab = ann.open_tab(address)
    tab.click("Delete")
    tab.click("Delete it")
    expect tab.address() == "/" and not tab.is_visible("Monday")
  })
}

fn pick(tab: BrowserTab, search: Str) {
  tab.type(css("#picker"), search)
  tab.press("enter")
}

test "a teacher builds a quiz, and fixes it with the question that's suggested" {
  play(() => {
    (_, tab) = (head_with_starter_set(), joined("ann").open_tab("/"))
    tab.click("New quiz")
    tab.type("Title", "Monday")
    tab.click("Save quiz")
    expect tab.is_visible("Choose from 1 to 40 questions, each only once.")

    pick(tab, "1/2 + 1/4")
    pick(tab, "decimals")
    pick(tab, "no such question")
    expect tab.address() == "/quizzes/new" and tab.count(css(".problem")) == 1
    tab.click("Add 1/2 + 1/3")
    expect tab.count(css(".problem")) == 0 and tab.is_visible("It catches 4 misunderstandings.")
    tab.click("Save quiz")
    expect tab.texts(css(".prompt a")) == ["1/2 + 1/4", "0.7 + 0.5", "1/2 + 1/3"]
    tab.visit("/quizzes/new")
    expect in_editor(tab) == [""]
  })
}

test "a teacher takes a question off a quiz, and reorders the rest" {
  play(() => {
    head = head_with_starter_set()
    tab = head.open_tab("/quizzes/{quiz_of(head, ["2^4", "3^2", "0.7 + 0.5"])}")
    tab.click("Edit")
    tab.click("Remove 3^2")
    tab.press_in("Move 2^4", "space")
    tab.press("down")
    tab.press("space")
    tab.click("Save quiz")
    expect tab.texts(css(".prompt a")) == ["0.7 + 0.5", "2^4"]
  })
}

test "a teacher looks up a misunderstanding that the check names, and her quiz is still there" {
  play(() => {
    (_, tab) = (head_with_starter_set(), joined("ann").open_tab("/quizzes/new"))
    tab.type("Title", "Monday")
    pick(tab, "1/2 + 1/4")
    pick(tab, "decimals")
    tab.click("Keeps the larger denominator")
    tab.back()
    expect tab.texts(css(".chosen .math")) == ["1/2 + 1/4", "0.7 + 0.5"]
    expect tab.value("Title") == "Monday"
  })
}

type Change = add | remove | move | retitle
type Leaving = link_and_back | reload | cancel

fn make(tab: BrowserTab, change: Change) {
  match change {
    :add => pick(tab, "decimals")
    :remove => tab.click("Remove 2^4")
    :retitle => tab.type("Title", "Tuesday")
    :move => {
      tab.press_in("Move 2^4", "space")
      tab.press("down")
      tab.press("space")
    }
  }
}

fn in_editor(tab: BrowserTab) -> List<Text> {
  [tab.value("Title")] + tab.texts(css(".chosen .math"))
}

test "only Cancel throws away what has been done in the quiz editor" {
  set_time_limit(2m)
  (is_new, change, leaving) = (each(true, false), each(Change.all), each(Leaving.all))
  play(() => {
    head = head_with_starter_set()
    address = if is_new { "/quizzes/new" } else { "/quizzes/{quiz_of(head, ["2^4", "3^2"])}/edit" }
    tab = head.open_tab(address)
    at_first = in_editor(tab)
    if is_new {
      for prompt in ["2^4", "3^2"] { pick(tab, prompt) }
    }

    make(tab, change)
    made = in_editor(tab)
    expect made != at_first
    match leaving {
      :link_and_back => {
        tab.click("Warnings")
        tab.back()
      }
      :reload => tab.reload()
      :cancel => {
        tab.click("Cancel")
        tab.visit(address)
      }
    }

    expect in_editor(tab) == if leaving is :cancel { at_first } else { made }
  })
}
