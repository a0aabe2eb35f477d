// "Approve all", through the page.
import test_tabs { css }
import server/scenarios { becomes_true, wait }
import ./approved
import ./main { play }
import ./helpers/decisions { send_back_call, waiting }
import ./helpers/guides { hand_in_four }
import ./helpers/screens { grade_afresh, mark_each, press_approve_all }
import ./helpers/users { joined, signed_in }
import ./helpers/writing {
  add_misunderstanding, add_question, add_right_call, change_question, page_of, record_answers,
}

with scenarios, test_tabs

test "a head cancels, and then approves an entry of each kind at once" {
  play(() => {
    (head, ann) = (signed_in("admin"), joined("ann"))
    _ = hand_in_four(ann)
    (queue, hers) = (head.open_tab("/approvals"), ann.open_tab("/approvals"))
    expect hers.count(css(".waiting li")) == 4 and not hers.is_visible("Approve all")

    expect press_approve_all(queue) == ["Approve 4 entries?", "That will leave none waiting."]
    queue.click("Cancel")
    expect waiting(head).size == 4 and queue.count(css(".waiting li")) == 4
    expect not queue.has_text(css("body"), "Approved")

    queue.click("Approve all")
    queue.click("Approve 4 entries")
    expect queue.is_visible("Approved 4 entries.") and queue.is_visible("Nothing is waiting.")
    expect not queue.is_visible("Approve all") and queue.count(css("nav .count")) == 0
    expect mark_each(hers, ["five"]) == ["right"] and grade_afresh(hers, ["8"]).names == ["A"]
  })
}

test "wrong answers that are shared or right are left for the head to decide singly" {
  play(() => {
    (head, ann, bo) = (signed_in("admin"), joined("ann"), joined("bo"))
    id = add_question(head, "Solve 2x = 10", "5")
    record_answers(ann, id, add_misunderstanding(head, "A"), ["8"])
    for (name, answer) in [("B", "8"), ("C", "5"), ("D", "20")] {
      record_answers(bo, id, add_misunderstanding(head, name), [answer])
    }

    (queue, paper) = (head.open_tab("/approvals"), ann.open_tab("/"))
    expect press_approve_all(queue)
      == ["Approve 1 entry?", "That will leave 3 entries with a warning, for you to decide singly."]
    queue.click("Approve 1 entry")
    expect queue.is_visible("Approved 1 entry.") and not queue.is_visible("Approve all")
    expect queue.count(css(".waiting li")) == 3 and queue.count(css(".waiting .caution")) == 3
    expect grade_afresh(paper, ["20"]).names == ["D"]
      and grade_afresh(paper, ["8"]).names.is_empty()

    queue.click("Approve 8 for A")
    expect grade_afresh(paper, ["8"]).names == ["A"] and not queue.is_visible("Approve all")
    expect queue.texts(css(".waiting .caution"))[0] == "The question can't tell this from “A”."
  })
}

test "another right answer that a misunderstanding gives is left waiting" {
  play(() => {
    (head, ann, bo) = (signed_in("admin"), joined("ann"), joined("bo"))
    id = add_question(head, "Halve x", "x/2")
    record_answers(head, id, add_misunderstanding(head, "A"), ["0.5x"])
    _ = ann.send(add_right_call(id, "0.5x"))
    _ = bo.send(add_right_call(id, "half of x"))
    tab = head.open_tab("/approvals")
    expect press_approve_all(tab)
      == ["Approve 1 entry?", "That will leave 1 entry with a warning, for you to decide singly."]
    tab.click("Approve 1 entry")
    expect mark_each(tab, ["half of x", "0.5x"]) == ["right", "wrong"]
    expect grade_afresh(tab, ["0.5x"]).names == ["A"]
  })
}

test "a misunderstanding that was sent back stays so, though its answer is approved" {
  play(() => {
    (head, ann) = (signed_in("admin"), joined("ann"))
    id = add_question(head, "Solve 2x = 10", "5")
    record_answers(ann, id, add_misunderstanding(ann, "A"), ["8"])
    head.send(send_back_call(waiting(head)[0], "Say more."))
    queue = head.open_tab("/approvals")
    expect press_approve_all(queue) == ["Approve 1 entry?", "That will leave none waiting."]
    queue.click("Approve 1 entry")
    expect page_of(ann, id).wrong_answers[0].standing.status is :approved

    hers = ann.open_tab("/approvals")
    expect hers.texts(css(".sent-back h3, .sent-back .alert")) == ["A", "Say more."]
    expect grade_afresh(hers, ["8"]).names.is_empty()
  })
}

test "one confirmation approves 300 entries" {
  set_time_limit(2m)
  play(() => {
    (head, ann) = (signed_in("admin"), joined("ann"))
    methods = ["A", "B", "C", "D", "E"].map(name => add_misunderstanding(head, name))
    for number in 1..=50 {
      id = add_question(ann, "{number} - {number}", "0")
      for i, method in methods { record_answers(ann, id, method, ["{i + 1}"]) }
    }

    queue = head.open_tab("/approvals")
    queue.click("Approve all")
    queue.click("Approve 300 entries")
    expect queue.is_visible("Approved 300 entries.") and queue.is_visible("Nothing is waiting.")
    guide = ann.send(Server.approved.whole_guide())
    expect guide.questions.count(it => it.predictions.size == 5) == 50
  })
}

test "the head's own single decisions don't stop it, and can clear a warning" {
  play(() => {
    (head, ann) = (signed_in("admin"), joined("ann"))
    record_answers(ann, hand_in_four(ann), add_misunderstanding(head, "B"), ["8"])
    queue = head.open_tab("/approvals")
    queue.click("Approve A")
    queue.click("Send back 8 for B")
    queue.type("What should be fixed?", "B gives 12.")
    queue.click("Send it back")
    queue.click("Approve all")
    queue.click("Approve 3 entries")
    expect queue.is_visible("Approved 3 entries.") and waiting(head).is_empty()
  })
}

test "it's stopped once if an entry changes, before or while the head is asked" {
  is_asked_first = each(false, true)
  play(() => {
    (head, ann) = (signed_in("admin"), joined("ann"))
    id = add_question(ann, "1/2 + 1/3", "5/6")
    _ = add_misunderstanding(ann, "A")
    queue = head.open_tab("/approvals")
    if is_asked_first { queue.click("Approve all") }
    change_question(ann, id, details => details.wording.right_answer = "7")
    wait(15s)
    if not is_asked_first { queue.click("Approve all") }
    queue.click("Approve 2 entries")
    expect queue.has_text(css("body"), "changed since") and waiting(head).size == 2
    expect not queue.has_text(css("body"), "Approved")

    queue.click("Approve all")
    queue.click("Approve 2 entries")
    expect queue.is_visible("Approved 2 entries.") and waiting(head).is_empty()
  })
}

test "an entry that comes in while the head is asked isn't approved unseen" {
  play(() => {
    (head, ann) = (signed_in("admin"), joined("ann"))
    _ = hand_in_four(ann)
    queue = head.open_tab("/approvals")
    queue.click("Approve all")
    _ = add_question(ann, "1 + 1", "3")
    wait(15s)
    queue.click("Approve 4 entries")
    expect queue.has_text(css("body"), "changed since") and waiting(head).size == 5
    expect press_approve_all(queue)[0] == "Approve 5 entries?"
  })
}

test "the head is told how many were approved, even if the first reply is lost" {
  play(() => {
    _ = hand_in_four(joined("ann"))
    queue = signed_in("admin").open_tab("/approvals")
    queue.click("Approve all")
    queue.set_network(:lost_reply(1))
    queue.click("Approve 4 entries")
    expect becomes_true(15s, () => queue.is_visible("Approved 4 entries."))
  })
}
