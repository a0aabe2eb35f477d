// What waits for a head, and approving or sending back one entry. bulk_approval.tests has "Approve
// all", and stop_after_change.tests has what happens if an entry changes before it's decided.
import calls { Edit }
import tasks
import test_tabs { css }
import server/scenarios { becomes_true }
import ./entries { Attempt, Description }
import ./main { play }
import ./misunderstandings
import ./wrong_answers
import ./helpers/decisions { approve_call, approve_each_singly, send_back_call, waiting }
import ./helpers/guides { add_sum_and_across }
import ./helpers/users { invited, joined, signed_in }
import ./helpers/writing { add_question, add_right_call, change_question, page_of, record_call }

with scenarios

// ## On the server

test "each kind of addition waits until a head approves it" {
  play(() => {
    (head, ann, bo) = (signed_in("admin"), joined("ann"), joined("bo"))
    (sum, across) = add_sum_and_across(ann)
    _ = ann.send(record_call(sum, across, "2/5"))
    expect waiting(head).size == 3 and waiting(ann).size == 3 and waiting(bo).is_empty()
    for submission in waiting(ann) {
      expect ann.send(approve_call(submission)) fails e and e.kind is :forbidden
      expect bo.send(send_back_call(submission, "No.")) fails e and e.kind is :forbidden
    }

    approve_each_singly(head)
    page = page_of(bo, sum)
    expect page.standing.status is :approved and page.wrong_answers[0].standing.status is :approved
    expect page.wrong_answers[0].misunderstanding_status is :approved and waiting(head).is_empty()
  })
}

test "a teacher's change needs approval again, but a head's doesn't, nor a save with no change" {
  play(() => {
    (head, ann) = (signed_in("admin"), joined("ann"))
    sum = add_question(ann, "1/2 + 1/3", "5/6")
    approve_each_singly(head)
    change_question(ann, sum, _ => {})
    change_question(head, sum, details => details.topic = "Number")
    expect page_of(ann, sum).standing.status is :approved
    change_question(ann, sum, details => details.wording.right_answer = "1")
    expect page_of(ann, sum).standing.status is :waiting
  })
}

test "of two heads who decide at once, the second is told" {
  play(() => {
    (first, (second, _), ann) = (signed_in("admin"), invited("cy", :head), joined("ann"))
    sum = add_question(ann, "1/2 + 1/3", "5/6")
    seen = copy waiting(first)[0]
    simulate(only: [], () => {
      replies = tasks.map_index(2, i => {
        if i == 0 {
          first.post_call(approve_call(seen))
        } else {
          second.post_call(send_back_call(seen, "No."))
        }
      })

      expect replies.count(reply => reply.contains("That has already been")) == 1
      expect (page_of(ann, sum).standing.status is :approved) == (replies[0].status() == 200)
    })
  })
}

test "only its author and the heads read why an entry was sent back, until it's handed in again" {
  play(() => {
    (head, ann, bo) = (signed_in("admin"), joined("ann"), joined("bo"))
    sum = add_question(ann, "1/2 + 1/3", "6/5")
    head.send(send_back_call(waiting(head)[0], "It's upside down."))
    expect page_of(each(copy ann, copy head), sum).standing.feedback == "It's upside down."
    expect page_of(bo, sum).standing.feedback is none

    change_question(ann, sum, details => details.wording.right_answer = "5/6")
    expect page_of(ann, sum).standing.feedback is none and waiting(head).size == 1
  })
}

test "a wrong answer that was sent back leaves room for a colleague's" {
  play(() => {
    (head, ann, bo) = (signed_in("admin"), joined("ann"), joined("bo"))
    (sum, across) = add_sum_and_across(head)
    _ = ann.send(record_call(sum, across, "0.4"))
    head.send(send_back_call(waiting(head)[0], "Write it as a fraction."))
    _ = bo.send(record_call(sum, across, "2/5"))

    shown = copy page_of(ann, sum).wrong_answers[0].shown
    expect ann.send(
      Server.wrong_answers.update(shown.id, Edit.of(shown.attempt, shown.attempt))
    ) fails e and e.message == "bo has already recorded 2/5 for that misunderstanding."
  })
}

// ## On the Approvals screen

test "a head sees each addition in full, and works through the queue" with test_tabs {
  play(() => {
    ann = joined("ann")
    (sum, across) = add_sum_and_across(ann)
    _ = ann.send(record_call(sum, across, "2/5"))
    (hers, queue) = (ann.open_tab("/approvals"), signed_in("admin").open_tab("/approvals"))
    expect hers.count(css(".waiting li")) == 3 and hers.count(css(".waiting button")) == 0
    expect hers.count(css("nav .count")) == 0 and queue.texts(css("nav .count")) == ["3"]
    expect queue.texts(css(".waiting h3")) == ["1/2 + 1/3", "Adds across", "1/2 + 1/3"]
    expect queue.texts(css(".waiting .answer")) == ["5/6", "5/6", "2/5"]

    queue.click("Approve 1/2 + 1/3")
    queue.click("Approve Adds across")
    expect queue.texts(css("nav .count")) == ["1"]
    queue.click("Approve 2/5 for Adds across")
    expect queue.is_visible("Nothing is waiting.")
    expect becomes_true(15s, () => hers.is_visible("Nothing is waiting."))
  })
}

// The server proves that a head approves what their page was sent. This is that they can see it.
test "every part of an entry is on the head's screen" with test_tabs {
  play(() => {
    ann = joined("ann")
    sum = add_question(ann, "1/2 + 1/3", "5/6")
    change_question(ann, sum, details => details.wording.matching = :as_written)
    across = ann.send(Server.misunderstandings.add(Description {
      name: "Adds across",
      topic: "Number",
      method: "Adds tops and bottoms.",
      advice: "Estimate first.",
    }))

    _ = ann.send(Server.wrong_answers.record(sum, 2, across, Attempt {
      answer: "2/5",
      working: "1 + 1 over 2 + 3",
    }))

    _ = ann.send(add_right_call(sum, "10/12", version: 2))
    queue = signed_in("admin").open_tab("/approvals")
    expect queue.texts(css(".waiting h3")) == ["1/2 + 1/3", "Adds across", "1/2 + 1/3", "1/2 + 1/3"]
    facts = [1, 2, 3, 4].map(card => queue.texts(css(".waiting li:nth-child({card}) dd")))
    expect facts[0] == ["5/6", "As written", "Fractions"]
    expect facts[1] == ["Adds tops and bottoms.", "Estimate first.", "Number"]
    expect facts[2] == ["5/6", "Adds across Adds tops and bottoms.", "2/5", "1 + 1 over 2 + 3"]
    expect facts[3] == ["5/6", "10/12", "As written"]
  })
}

test "a teacher reads why a question was sent back, fixes it and hands it in again" with test_tabs {
  play(() => {
    ann = joined("ann")
    _ = add_question(ann, "1/2 + 1/3", "6/5")
    queue = signed_in("admin").open_tab("/approvals")
    queue.click("Send back 1/2 + 1/3")
    queue.type("What should be fixed?", "It's upside down.")
    queue.click("Send it back")
    expect queue.is_visible("Nothing is waiting.")

    tab = ann.open_tab("/approvals")
    expect tab.is_visible("It's upside down.") and tab.texts(css("nav .count")) == ["1"]
    tab.click("Open it to edit")
    expect tab.has_text(css(".alert"), "It's upside down.")
    tab.click("Edit")
    tab.type("Right answer", "5/6")
    tab.click("Save")
    expect becomes_true(15s, () => queue.texts(css(".waiting .answer")) == ["5/6"])
  })
}

test "a teacher is told that a change will need approval again, and a head isn't" with test_tabs {
  play(() => {
    (head, ann) = (signed_in("admin"), joined("ann"))
    sum = add_question(ann, "1/2 + 1/3", "5/6")
    approve_each_singly(head)
    for (editor, is_told) in [(ann, true), (head, false)] {
      tab = editor.open_tab("/questions/{sum}")
      tab.click("Edit")
      expect tab.has_text(css("dialog"), "until a head approves it again") == is_told
    }
  })
}
