// Grading through the page, with the starter set. Its fractions are, in order:
// 1/2 + 1/4, 2/3 + 1/6, 2/7 + 3/7, 3/4 ÷ 1/2, Simplify 16/64, 1/2 + 1/3 and Simplify 12/24.
import calls { Edit, Seen }
import test_tabs { BrowserTab, css }
import server/scenarios { becomes_true, checkpoint, wait }
import ./main { play }
import ./misunderstandings
import ./helpers/guides { add_sum_and_across, head_with_starter_set }
import ./helpers/screens { type_paper }
import ./helpers/users { signed_in }
import ./helpers/writing {
  add_misunderstanding, add_question, add_quiz, change_question, description, question_id_of,
  record_call,
}

with scenarios, test_tabs

const fractions = "/grade?topic=Fractions"

test "README.md's example runs as it's shown" {
  play(() => {
    tab = signed_in("admin").open_tab("/")
    tab.click("Load the starter set")
    tab.click("Grade Fractions")
    expect tab.texts(css(".prompt"))[..3] == ["1/2 + 1/4", "2/3 + 1/6", "2/7 + 3/7"]
    type_paper(tab, ["2/4", "3/6", "5/7"])
    expect tab.texts(css(".verdict"))[..3] == ["wrong", "wrong", "right"]
    expect tab.texts(css(".leading h3"))
      == ["Changes only the denominators", "Keeps the larger denominator"]
    expect tab.is_visible("Tied")
    expect tab.texts(css(".suggestion p")) == ["To tell them apart, ask 1/2 + 1/3"]

    expect tab.texts(css(".prompt"))[5] == "1/2 + 1/3"
    tab.type("Answer 6", "2/3")
    expect tab.texts(css(".leading h3")) == ["Keeps the larger denominator"]
    expect tab.texts(css("li:not(.leading) :is(h3, .fit)"))
      == ["Changes only the denominators", "Fits answers 1 and 2, but not answer 6."]
  })
}

test "the misunderstandings are ranked by how many answers they explain" {
  play(() => {
    tab = head_with_starter_set().open_tab("/")
    tab.click("Grade Fractions")
    type_paper(tab, ["1/3", "3/9", "5/7", "3/8", "1/4", "2/5", "7"])
    expect tab.texts(css(".verdict"))
      == ["wrong", "wrong", "right", "wrong", "right", "wrong", "wrong"]
    expect tab.texts(css(".findings h3")) == ["Adds across", "Forgets to invert"]
    expect tab.texts(css(".place")) == ["1", "2"]
    expect tab.texts(css(".explains"))
      == ["Explains 3 of 5 wrong answers", "Explains 1 of 5 wrong answers"]
    expect tab.texts(css(".fit"))
      == ["Fits answers 1, 2 and 6, but not answer 3.", "Fits answer 4."]
    expect tab.has_text(css(".unexplained"), "Nothing in the guide explains answer 7.")
    expect not tab.is_visible("Tied")
    bar = css(".leading meter")
    expect tab.attribute(bar, "value") == "3" and tab.attribute(bar, "max") == "5"
  })
}

test "right answers that faulty methods also give are no evidence" {
  play(() => {
    tab = head_with_starter_set().open_tab(fractions)
    type_paper(tab, ["", "", "10/14", "", "1/4"])
    expect tab.count(css(".findings li")) == 0 and tab.has_text(css("aside"), "Nothing to explain.")
  })
}

test "a tie is shown as one, with a question that then breaks it" {
  play(() => {
    tab = head_with_starter_set().open_tab(fractions)
    type_paper(tab, ["0.5", "1/2", "5/7"])
    expect tab.texts(css(".findings h3"))
      == ["Changes only the denominators", "Keeps the larger denominator"]
    expect tab.texts(css(".place")) == ["1"] and tab.is_visible("Tied")
    expect tab.texts(css(".suggestion p")) == ["To tell them apart, ask 1/2 + 1/3"]
    tab.type("Answer 6", "5/6")
    expect tab.has_text(css(".suggestion"), "No other question")

    tab.type("Answer 6", "2/3")
    expect tab.texts(css(".findings h3"))
      == ["Keeps the larger denominator", "Changes only the denominators"]
    expect tab.texts(css(".place")) == ["1", "2"] and not tab.is_visible("Tied")
  })
}

test "those that explain equally many share a place, and the next place isn't skipped" {
  play(() => {
    tab = head_with_starter_set().open_tab(fractions)
    type_paper(tab, ["2/4", "3/6", "5/14", "3/8", "", "2/5"])
    expect tab.texts(css(".place")) == ["1", "1", "2"]
    expect tab.texts(css(".leading h3"))
      == ["Adds across", "Changes only the denominators", "Keeps the larger denominator"]
    expect tab.texts(css("li:not(.leading) h3")) == ["Forgets to invert"]
    expect tab.count(css(".findings .badge")) == 1

    tab.click("Next paper")
    expect tab.texts(css(".tally li span"))
      == ["Adds across", "Changes only the denominators or Keeps the larger denominator"]
  })
}

test "a tie of three is shown in full, even below the first place" {
  play(() => {
    head = signed_in("admin")
    questions = ["1 - 1", "2 - 2", "3 - 3"].map(prompt => add_question(head, prompt, "0"))
    gives: [(Str, [Str])] = [
      ("Last", ["8", "8", "3"]),
      ("Tied C", ["1", "2", "7"]),
      ("Tied A", ["1", "2", "8"]),
      ("Most", ["1", "2", "3"]),
      ("Tied B", ["1", "2", "0"]),
    ]
    for (name, answers) in gives {
      id = add_misunderstanding(head, name)
      for i, answer in answers { _ = head.send(record_call(questions[i], id, answer)) }
    }

    tab = head.open_tab(fractions)
    type_paper(tab, ["1", "2", "3"])
    expect tab.texts(css(".findings h3")) == ["Most", "Tied A", "Tied B", "Tied C", "Last"]
    expect tab.texts(css(".score")) == [
      "1 Explains 3 of 3 wrong answers",
      "2 Explains 2 of 3 wrong answers Tied",
      "3 Explains 1 of 3 wrong answers",
    ]
  })
}

test "a misunderstanding is ranked with what the student does, and how to help" {
  play(() => {
    tab = head_with_starter_set().open_tab(fractions)
    type_paper(tab, ["2/6"])
    expect tab.texts(css(".suspect > p:not(.fit)"))
      == ["Adds the numerators, and then adds the denominators."]
    tab.click("How to help")
    expect tab.has_text(css(".suspect details"), "Estimate first.")
  })
}

test "Enter goes down the paper, and on to a blank one" {
  play(() => {
    tab = head_with_starter_set().open_tab("/grade?topic=Powers")
    expect tab.is_focused("Answer 1")
    tab.type("Answer 1", "8")
    tab.press("enter")
    expect tab.is_focused("Answer 2")
    tab.press("enter")
    expect tab.is_focused("Next paper") and tab.value("Answer 1") == "8"
    tab.press("enter")
    expect tab.is_focused("Answer 1") and tab.value("Answer 1") == ""
  })
}

test "a paper is graded without the server, and nothing of it is left on the device" {
  play(() => {
    tab = head_with_starter_set().open_tab(fractions)
    tab.set_network(:offline)
    type_paper(tab, ["2/6", "Priya"])
    expect tab.texts(css(".findings h3")) == ["Adds across"]
    tab.set_network(:ok)
    wait(1m)
    expect left_on_device(tab).is_empty()
    tab.reload()
    expect tab.value("Answer 2") == "" and not tab.screen().contains("Priya")
  })
}

// Today the page wouldn't store these fields even without the mark, so the test above can't see it
// go. But it would as soon as they were put in a form.
test "each field of a paper is marked never to be stored" {
  play(() => {
    head = head_with_starter_set()
    quiz_id = add_quiz(head, "Monday", [question_id_of(head, "2^4"), question_id_of(head, "3^2")])
    tab = head.open_tab(each("/grade?topic=Powers", "/grade/{quiz_id}"))
    expect tab.count(css("input, textarea, select")) == 2
    expect tab.count(css("[data-never-store] input[autocomplete=off][spellcheck=false]")) == 2
  })
}

test "typing that isn't marked does show up on the device" {
  play(() => {
    tab = head_with_starter_set().open_tab("/quizzes/new")
    tab.type("Title", "Priya")
    expect left_on_device(tab).any(stored => stored.contains("Priya"))
  })
}

fn left_on_device(tab: BrowserTab) -> List<Text> {
  tab.hide()  // A page stores its typing when it's hidden, in case the tab is discarded.
  stored = test_tabs.TabStorageArea.all.flat_map(
    area => tab.stored_keys(area).map(key => "{key} {tab.stored(area, key) else ""}")
  )
  tab.show()
  stored
}

test "if a question is changed during grading, its old answers stop counting at once" {
  play(() => {
    head = head_with_starter_set()
    tab = head.open_tab(fractions)
    type_paper(tab, ["2/6", "3/9"])
    change_question(
      head,
      question_id_of(head, "1/2 + 1/4"),
      details => details.wording.prompt = "1/4 + 1/2",
    )
    expect becomes_true(15s, () => tab.value("Answer 1") == "")
    tab.type("Answer 1", "2/6")
    expect tab.texts(css(".fit")) == ["Fits answer 2."]
  })
}

test "the pile's count has what came first on each paper, and a tie stays a tie" {
  play(() => {
    tab = head_with_starter_set().open_tab(fractions)
    papers: [[Str]] = [["2/4"], ["2/6", "3/9", "", "3/8"], ["3/4"], [], ["1/3"]]
    for paper in papers {
      type_paper(tab, paper)
      tab.click("Next paper")
    }

    expect tab.is_visible("4 papers so far")
    expect tab.texts(css(".tally li span"))
      == ["Adds across", "Changes only the denominators or Keeps the larger denominator"]
    expect tab.texts(css(".tally li strong")) == ["2", "1"]
    if each(true, false) { tab.click("Start a new count") } else { tab.reload() }
    expect tab.count(css(".tally")) == 0
  })
}

test "a misunderstanding that's renamed or deleted partway through a pile keeps its count" {
  play(() => {
    head = signed_in("admin")
    (sum, across) = add_sum_and_across(head)
    _ = head.send(record_call(sum, across, "2/5"))
    tab = head.open_tab(fractions)
    type_paper(tab, ["2/5"])
    tab.click("Next paper")

    type_paper(tab, ["2/5"])
    renaming = Edit.of(description("Adds across"), description("Adds straight across"))
    _ = head.send(Server.misunderstandings.update(across, renaming))
    expect becomes_true(15s, () => tab.texts(css(".findings h3")) == ["Adds straight across"])
    tab.click("Next paper")
    expect tab.texts(css(".tally li")) == ["Adds straight across 2"]

    shown = head.send(Server.misunderstandings.page(across)).misunderstanding
    head.send(Server.misunderstandings.delete(Seen.of(shown)))
    wait(15s)
    expect tab.texts(css(".tally li")) == ["Adds straight across 2"]
  })
}

test "a teacher can look something up and come back to the paper" {
  play(() => {
    tab = head_with_starter_set().open_tab(fractions)
    type_paper(tab, ["2/6"])
    tab.click("Adds across")
    expect tab.texts(css("h1")) == ["Adds across"]
    tab.back()
    expect tab.value("Answer 1") == "2/6" and tab.texts(css(".findings h3")) == ["Adds across"]
    tab.click("Grade something else")
    tab.click("Grade Powers")
    expect tab.value("Answer 1") == ""
  })
}

// Goes there by the page's own links, since a reload would forget every pile.
fn go_on_to(tab: BrowserTab, address: Str) {
  tab.click("Grade something else")
  tab.click(css("a[href='{address}']"))
}

fn open_answer_and_count(tab: BrowserTab) -> List<Text> {
  [tab.value("Answer 1")] + tab.texts(css(".tally h2, .tally li"))
}

test "one quiz's papers aren't counted under another that has the same question" {
  play(() => {
    head = signed_in("admin")
    (sum, across) = add_sum_and_across(head)
    _ = head.send(record_call(sum, across, "2/5"))
    (monday, tuesday) = (add_quiz(head, "Monday", [sum]), add_quiz(head, "Tuesday", [sum]))
    tab = head.open_tab("/grade/{monday}")
    type_paper(tab, ["2/5"])
    tab.click("Next paper")
    type_paper(tab, ["2/5"])

    go_on_to(tab, "/grade/{tuesday}")
    expect tab.texts(css("h1")) == ["Tuesday"] and open_answer_and_count(tab) == [""]
    go_on_to(tab, "/grade/{monday}")
    expect open_answer_and_count(tab) == ["2/5", "1 paper so far", "Adds across 1"]
  })
}

test "each quiz and each topic has its own open paper and its own count, however alike they are" {
  set_time_limit(2m)
  play(() => {
    head = signed_in("admin")
    (sum, across) = add_sum_and_across(head)
    other = add_question(head, "1/3 + 1/2", "5/6")
    change_question(head, other, details => details.topic = "Sums")
    for id in [sum, other] { _ = head.send(record_call(id, across, "2/5")) }

    // Two quizzes differ only in their ids, and a third is named after its question's topic.
    titles: [Str] = ["Monday", "Monday", "Fractions"]
    addresses = titles.map(title => "/grade/{add_quiz(head, title, [sum])}")
      + [Text(fractions), "/grade?topic=Sums"]

    // Each is left with a different count, and a different answer on its open paper.
    tab = head.open_tab(fractions)
    var left = List<List<Text>>()
    for i, address in addresses {
      go_on_to(tab, address)
      expect open_answer_and_count(tab) == [""]
      papers = i + 2
      for _ in 0..papers {
        type_paper(tab, ["2/5"])
        tab.click("Next paper")
      }

      type_paper(tab, ["{i}"])
      left.push(["{i}", "{papers} papers so far", "Adds across {papers}"])
    }

    for i, address in addresses {
      go_on_to(tab, address)
      expect open_answer_and_count(tab) == left[i]
      tab.click("Start a new count")
      expect open_answer_and_count(tab) == ["{i}"]
    }
  })
}

test "grading a pile of papers changes nothing on the server" {
  play(() => {
    tab = head_with_starter_set().open_tab(fractions)
    wait(1m)  // The log is written a little late, and still has the set-up to come.
    since = checkpoint()
    type_paper(tab, ["2/6", "Priya"])
    tab.click("Next paper")
    wait(1m)

    // The server logs every mutation that it's sent.
    expect since.log_lines().is_empty()
  })
}
