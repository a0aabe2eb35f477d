// Approving and sending back through the page.
import test_tabs { css }
import server/scenarios { becomes_true }
import ./entries { Attempt, Description }
import ./main { play }
import ./misunderstandings
import ./wrong_answers
import ./helpers/decisions { approve_each_singly }
import ./helpers/guides { add_sum_and_across }
import ./helpers/users { joined, signed_in }
import ./helpers/writing { add_question, add_right_call, change_question, page_of, record_call }

with scenarios, test_tabs

test "a head sees each addition in full, and works through the queue" {
  play(() => {
    ann = joined("ann")
    (sum, across) = add_sum_and_across(ann)
    _ = ann.send(record_call(sum, across, "2/5"))
    (hers, queue) = (ann.open_tab("/approvals"), signed_in("admin").open_tab("/approvals"))
    expect hers.count(css(".waiting li")) == 3 and hers.count(css(".waiting button")) == 0
    expect hers.count(css("nav .count")) == 0 and queue.texts(css("nav .count")) == ["3"]
    expect queue.texts(css(".waiting h3")) == ["1/2 + 1/3", "Adds across", "1/2 + 1/3"]
    expect queue.texts(css(".waiting .answer")) == ["5/6", "5/6", "2/5"]

    queue.click("Approve 1/2 + 1/3")
    queue.click("Approve Adds across")
    expect queue.texts(css("nav .count")) == ["1"]
    queue.click("Approve 2/5 for Adds across")
    expect queue.is_visible("Nothing is waiting.")
    expect becomes_true(15s, () => hers.is_visible("Nothing is waiting."))
  })
}

// The server proves that a head approves what their page was sent. This is that they can see it.
test "every part of an entry is on the head's screen" {
  play(() => {
    ann = joined("ann")
    sum = add_question(ann, "1/2 + 1/3", "5/6")
    change_question(ann, sum, details => details.wording.matching = :as_written)
    across = ann.send(Server.misunderstandings.add(Description {
      name: "Adds across",
      topic: "Number",
      method: "Adds tops and bottoms.",
      advice: "Estimate first.",
    }))

    _ = ann.send(Server.wrong_answers.record(sum, 2, across, Attempt {
      answer: "2/5",
      working: "1 + 1 over 2 + 3",
    }))

    _ = ann.send(add_right_call(sum, "10/12", version: 2))
    queue = signed_in("admin").open_tab("/approvals")
    expect queue.texts(css(".waiting h3")) == ["1/2 + 1/3", "Adds across", "1/2 + 1/3", "1/2 + 1/3"]
    facts = [1, 2, 3, 4].map(card => queue.texts(css(".waiting li:nth-child({card}) dd")))
    expect facts[0] == ["5/6", "As written", "Fractions"]
    expect facts[1] == ["Adds tops and bottoms.", "Estimate first.", "Number"]
    expect facts[2] == ["5/6", "Adds across Adds tops and bottoms.", "2/5", "1 + 1 over 2 + 3"]
    expect facts[3] == ["5/6", "10/12", "As written"]
  })
}

test "a teacher reads why a question was sent back, fixes it and hands it in again" {
  play(() => {
    ann = joined("ann")
    _ = add_question(ann, "1/2 + 1/3", "6/5")
    queue = signed_in("admin").open_tab("/approvals")
    queue.click("Send back 1/2 + 1/3")
    queue.type("What should be fixed?", "It's upside down.")
    queue.click("Send it back")
    expect queue.is_visible("Nothing is waiting.")

    tab = ann.open_tab("/approvals")
    expect tab.is_visible("It's upside down.") and tab.texts(css("nav .count")) == ["1"]
    tab.click("Open it to edit")
    expect tab.has_text(css(".alert"), "It's upside down.")
    tab.click("Edit")
    tab.type("Right answer", "5/6")
    tab.click("Save")
    expect becomes_true(15s, () => queue.texts(css(".waiting .answer")) == ["5/6"])
  })
}

test "Approve is stopped once if the entry changes while the head is looking at it" {
  play(() => {
    ann = joined("ann")
    sum = add_question(ann, "1/2 + 1/3", "5/6")
    queue = signed_in("admin").open_tab("/approvals")
    change_question(ann, sum, details => details.wording.right_answer = "7")
    expect becomes_true(15s, () => queue.texts(css(".waiting .answer")) == ["7"])
    queue.click("Approve 1/2 + 1/3")
    expect queue.has_text(css("body"), "has changed since")
    expect page_of(ann, sum).standing.status is :waiting
  })
}

test "a teacher is told that a change will need approval again, and a head isn't" {
  play(() => {
    (head, ann) = (signed_in("admin"), joined("ann"))
    sum = add_question(ann, "1/2 + 1/3", "5/6")
    approve_each_singly(head)
    for (editor, is_told) in [(ann, true), (head, false)] {
      tab = editor.open_tab("/questions/{sum}")
      tab.click("Edit")
      expect tab.has_text(css("dialog"), "until a head approves it again") == is_told
    }
  })
}
