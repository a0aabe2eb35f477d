// Recording wrong answers through the page.
import test_tabs { css }
import server/scenarios { becomes_true, wait }
import ./main { play }
import ./helpers/guides { add_sum_and_across }
import ./helpers/screens { fill_in_wrong_answer }
import ./helpers/users { joined, signed_in }
import ./helpers/writing { add_misunderstanding, change_question, page_of, record_call }

with scenarios, test_tabs

test "a teacher records a wrong answer, corrects it and deletes it" {
  play(() => {
    (sum, _) = add_sum_and_across(signed_in("admin"))
    tab = joined("ann").open_tab("/questions/{sum}")
    fill_in_wrong_answer(tab, "Adds across", "2/6")
    tab.click("Record")
    expect tab.is_visible("Recorded. It counts once a head approves it.")
    expect tab.texts(css(".current .badge")) == ["Waiting"]
    expect joined("bo").open_tab("/questions/{sum}").count(css(".current li button")) == 0

    tab.click("Edit 2/6 for Adds across")
    tab.type("The answer that it gives", "2/5")
    tab.click("Save")
    expect tab.texts(css(".current .answer")) == ["2/5"]
    tab.click("Delete 2/5 for Adds across")
    tab.click("Delete it")
    expect tab.count(css(".current li")) == 0
  })
}

test "a wrong answer is recorded once, whatever the network does" {
  play(() => {
    head = signed_in("admin")
    (sum, _) = add_sum_and_across(head)
    tab = head.open_tab("/questions/{sum}")
    fill_in_wrong_answer(tab, "Adds across", "2/5")
    tab.set_network(each(:lost_request(1), :lost_reply(1), :repeat(5s)))
    tab.click("Record")
    wait(45s)
    expect tab.texts(css(".current .answer")) == ["2/5"] and tab.count(css("dialog")) == 0
  })
}

test "an editor is told what a change sets aside, and can then check each answer again" {
  play(() => {
    head = signed_in("admin")
    (sum, across) = add_sum_and_across(head)
    _ = head.send(record_call(sum, across, "2/5"))
    tab = head.open_tab("/questions/{sum}")
    tab.click("Edit")
    expect not tab.has_text(css("dialog"), "sets aside")
    tab.type("Question", "1/2 + 1/4")
    expect tab.has_text(css("dialog"), "Saving this sets aside its 1 wrong answer")
    tab.click("Save")
    expect tab.count(css(".current li")) == 0 and tab.texts(css(".set-aside .answer")) == ["2/5"]
    expect tab.texts(css(".set-aside small")) == ["Was for 1/2 + 1/3 (right answer 5/6)"]

    tab.click("Check 2/5 for Adds across again")
    expect tab.value("The answer that it gives") == "2/5"
    tab.type("The answer that it gives", "2/6")
    tab.click("Record")
    expect tab.texts(css(".current .answer")) == ["2/6"] and tab.is_visible("Replaced")

    tab.click("Edit")
    tab.type("Question", "1/2 + 1/5")
    expect tab.has_text(css("dialog"), "sets aside its 1 wrong answer.")
    tab.click("Cancel")
    tab.click("Delete")
    expect tab.is_visible("That also deletes the 2 wrong answers recorded for it.")
  })
}

test "each of a misunderstanding's answers can be checked again, after another has been" {
  play(() => {
    head = signed_in("admin")
    (sum, across) = add_sum_and_across(head)
    for answer in ["1", "2", "3"] { _ = head.send(record_call(sum, across, answer)) }
    change_question(head, sum, details => details.wording.prompt = "1/3 + 1/2")
    tab = head.open_tab("/questions/{sum}")
    tab.click("Check 1 for Adds across again")
    tab.click("Record")
    expect tab.texts(css(".set-aside li:has(.badge) .answer")) == ["1"]
    expect tab.texts(css(".set-aside li:has(button.small) .answer")) == ["3", "2"]

    for (was, now) in [("2", "20"), ("3", "30")] {
      expect tab.count(css(".set-aside .badge")) == 1
      tab.click("Check {was} for Adds across again")
      tab.type("The answer that it gives", now)
      tab.click("Record")
    }

    expect tab.texts(css(".current .answer")) == ["1", "20", "30"]
    expect tab.texts(css(".set-aside .badge")) == ["Replaced", "Replaced", "Replaced"]
  })
}

test "a teacher who types a repeat is told that it's there, and not that it clashes with itself" {
  play(() => {
    head = signed_in("admin")
    (sum, across) = add_sum_and_across(head)
    _ = head.send(record_call(sum, across, "2/5"))
    _ = head.send(record_call(sum, add_misunderstanding(head, "Guesses"), "2/5"))
    tab = joined("ann").open_tab("/questions/{sum}")
    tab.click("Record a wrong answer")
    for (name, other) in [("Guesses", "Adds across"), ("Adds across", "Guesses")] {
      if each(true, false) {
        tab.type(css("#misunderstanding"), each(Text(name), name.lower_ascii()))
      } else {
        tab.type(css("#misunderstanding"), name[..3])
        tab.click(css("[role=option]", text: name))
      }

      tab.type("The answer that it gives", "0.4")
      expect tab.texts(css("dialog .caution")) == ["The question can't tell this from “{other}”."]
    }

    tab.click("Record")
    expect tab.has_text(css("dialog"), "has already recorded 2/5 for that misunderstanding.")
  })
}

test "an answer from a form that shows the old question is set aside, and its sender is told" {
  play(() => {
    head = signed_in("admin")
    (sum, _) = add_sum_and_across(head)
    tab = joined("ann").open_tab("/questions/{sum}")
    fill_in_wrong_answer(tab, "Adds across", "2/5")

    // Either her request is overtaken, or her page hears of the change and she sends it anyway.
    is_overtaken = each(true, false)
    if is_overtaken {
      tab.set_network(:late_request(3s))
      tab.click("Record")
    }

    change_question(head, sum, details => details.wording.prompt = "1/2 + 1/4")
    if not is_overtaken {
      expect becomes_true(15s, () => tab.is_visible("Show the new question"))
      expect tab.texts(css(".asked > .math")) == ["1/2 + 1/3"]
      tab.click("Record")
    }

    wait(15s)
    expect tab.has_text(css("body"), "so your answer was set aside")
    expect tab.count(css(".current li")) == 0 and tab.texts(css(".set-aside .answer")) == ["2/5"]
  })
}

test "a late answer is set aside even if a colleague had answered the old question" {
  play(() => {
    head = signed_in("admin")
    (sum, across) = add_sum_and_across(head)
    tab = joined("ann").open_tab("/questions/{sum}")
    fill_in_wrong_answer(tab, "Adds across", "2/6")
    _ = head.send(record_call(sum, across, "2/5"))
    change_question(head, sum, details => details.wording.prompt = "1/2 + 1/4")
    expect becomes_true(15s, () => tab.is_visible("Show the new question"))
    tab.click("Record")
    expect tab.has_text(css("body"), "so your answer was set aside")
    expect tab.count(css(".current li")) == 0
    expect tab.texts(css(".set-aside .answer")) == ["2/6", "2/5"]
  })
}

test "a teacher who moves on to the new question starts with a blank answer" {
  play(() => {
    head = signed_in("admin")
    (sum, _) = add_sum_and_across(head)
    tab = joined("ann").open_tab("/questions/{sum}")
    fill_in_wrong_answer(tab, "Adds across", "2/5")
    change_question(head, sum, details => details.wording.prompt = "1/2 + 1/4")
    expect becomes_true(15s, () => tab.is_visible("Show the new question"))
    tab.click("Show the new question")
    expect tab.texts(css(".asked > .math")) == ["1/2 + 1/4"]
    expect tab.value("The answer that it gives") == ""

    tab.type(css("#misunderstanding"), "Adds across")
    tab.type("The answer that it gives", "2/6")
    tab.click("Record")
    expect not page_of(head, sum).wrong_answers[0].is_set_aside
  })
}
