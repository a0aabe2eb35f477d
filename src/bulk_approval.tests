// What "Approve all" approves, and what it leaves. stop_after_change.tests has when it's stopped.
import calls
import tasks
import test_tabs { css }
import server/scenarios { becomes_true }
import ./approved
import ./main { play }
import ./misunderstandings
import ./helpers/decisions { approve_all_call, send_back_call, waiting }
import ./helpers/guides { hand_in_four }
import ./helpers/screens { grade_afresh, mark_each, press_approve_all }
import ./helpers/users { invited, joined, signed_in }
import ./helpers/writing {
  add_misunderstanding, add_question, add_right_call, page_of, record_answers,
}

with scenarios

// ## On the server

test "only a head can approve all, and each entry stays its author's" {
  play(() => {
    (head, ann, bo) = (signed_in("admin"), joined("ann"), joined("bo"))
    id = hand_in_four(ann)
    shown = waiting(head)
    for teacher in [copy ann, copy bo] {
      expect teacher.send(approve_all_call(shown)) fails e and e.kind is :forbidden
    }

    expect shown.size == 4 and waiting(head) == shown
    head.send(approve_all_call(shown))
    page = page_of(ann, id)
    method = ann.send(Server.misunderstandings.page(page.wrong_answers[0].misunderstanding_id))
    standings = [
      page.standing,
      method.standing,
      page.wrong_answers[0].standing,
      page.right_answers[0].standing,
    ]
    expect standings.all(it => it.status is :approved and it.author == "ann" and it.may_change)
  })
}

test "if a head approves all while another sends one back, just one of them succeeds" {
  play(() => {
    (first, (second, _), ann) = (signed_in("admin"), invited("cy", :head), joined("ann"))
    id = hand_in_four(ann)
    shown = waiting(first)
    simulate(only: [], () => {
      saved = tasks.map_index(2, i => {
        if i == 0 {
          first.post_call(approve_all_call(shown)).status() == 200
        } else {
          second.post_call(send_back_call(shown[0], "No.")).status() == 200
        }
      })

      expect saved[0] != saved[1]
      outcome = (page_of(ann, id).standing.status.name, waiting(first).size)
      expect outcome == if saved[0] { ("approved", 0) } else { ("sent_back", 3) }
    })
  })
}

// ## On the Approvals screen

test "a head cancels, and then approves an entry of each kind at once" with test_tabs {
  play(() => {
    (head, ann) = (signed_in("admin"), joined("ann"))
    _ = hand_in_four(ann)
    (queue, hers) = (head.open_tab("/approvals"), ann.open_tab("/approvals"))
    expect hers.count(css(".waiting li")) == 4 and not hers.is_visible("Approve all")

    expect press_approve_all(queue) == ["Approve 4 entries?", "That will leave none waiting."]
    queue.click("Cancel")
    expect waiting(head).size == 4 and queue.count(css(".waiting li")) == 4
    expect not queue.has_text(css("body"), "Approved")

    queue.click("Approve all")
    queue.click("Approve 4 entries")
    expect queue.is_visible("Approved 4 entries.") and queue.is_visible("Nothing is waiting.")
    expect not queue.is_visible("Approve all") and queue.count(css("nav .count")) == 0
    expect mark_each(hers, ["five"]) == ["right"] and grade_afresh(hers, ["8"]).names == ["A"]
  })
}

test "wrong answers that are shared or right are left for the head to decide singly"
    with test_tabs {
  play(() => {
    (head, ann, bo) = (signed_in("admin"), joined("ann"), joined("bo"))
    id = add_question(head, "Solve 2x = 10", "5")
    record_answers(ann, id, add_misunderstanding(head, "A"), ["8"])
    for (name, answer) in [("B", "8"), ("C", "5"), ("D", "20")] {
      record_answers(bo, id, add_misunderstanding(head, name), [answer])
    }

    (queue, paper) = (head.open_tab("/approvals"), ann.open_tab("/"))
    expect press_approve_all(queue)
      == ["Approve 1 entry?", "That will leave 3 entries with a warning, for you to decide singly."]
    queue.click("Approve 1 entry")
    expect queue.is_visible("Approved 1 entry.") and not queue.is_visible("Approve all")
    expect queue.count(css(".waiting li")) == 3 and queue.count(css(".waiting .caution")) == 3
    expect grade_afresh(paper, ["20"]).names == ["D"]
      and grade_afresh(paper, ["8"]).names.is_empty()

    queue.click("Approve 8 for A")
    expect grade_afresh(paper, ["8"]).names == ["A"] and not queue.is_visible("Approve all")
    expect queue.texts(css(".waiting .caution"))[0] == "The question can't tell this from “A”."
  })
}

test "another right answer that a misunderstanding gives is left waiting" with test_tabs {
  play(() => {
    (head, ann, bo) = (signed_in("admin"), joined("ann"), joined("bo"))
    id = add_question(head, "Halve x", "x/2")
    record_answers(head, id, add_misunderstanding(head, "A"), ["0.5x"])
    _ = ann.send(add_right_call(id, "0.5x"))
    _ = bo.send(add_right_call(id, "half of x"))
    tab = head.open_tab("/approvals")
    expect press_approve_all(tab)
      == ["Approve 1 entry?", "That will leave 1 entry with a warning, for you to decide singly."]
    tab.click("Approve 1 entry")
    expect mark_each(tab, ["half of x", "0.5x"]) == ["right", "wrong"]
    expect grade_afresh(tab, ["0.5x"]).names == ["A"]
  })
}

test "a misunderstanding that was sent back stays so, though its answer is approved"
    with test_tabs {
  play(() => {
    (head, ann) = (signed_in("admin"), joined("ann"))
    id = add_question(head, "Solve 2x = 10", "5")
    record_answers(ann, id, add_misunderstanding(ann, "A"), ["8"])
    head.send(send_back_call(waiting(head)[0], "Say more."))
    queue = head.open_tab("/approvals")
    expect press_approve_all(queue) == ["Approve 1 entry?", "That will leave none waiting."]
    queue.click("Approve 1 entry")
    expect page_of(ann, id).wrong_answers[0].standing.status is :approved

    hers = ann.open_tab("/approvals")
    expect hers.texts(css(".sent-back h3, .sent-back .alert")) == ["A", "Say more."]
    expect grade_afresh(hers, ["8"]).names.is_empty()
  })
}

test "one confirmation approves 300 entries" with test_tabs {
  set_time_limit(2m)
  play(() => {
    (head, ann) = (signed_in("admin"), joined("ann"))
    methods = ["A", "B", "C", "D", "E"].map(name => add_misunderstanding(head, name))
    for number in 1..=50 {
      id = add_question(ann, "{number} - {number}", "0")
      for i, method in methods { record_answers(ann, id, method, ["{i + 1}"]) }
    }

    queue = head.open_tab("/approvals")
    queue.click("Approve all")
    queue.click("Approve 300 entries")
    expect queue.is_visible("Approved 300 entries.") and queue.is_visible("Nothing is waiting.")
    guide = ann.send(Server.approved.whole_guide())
    expect guide.questions.count(it => it.predictions.size == 5) == 50
  })
}

test "the head is told how many were approved, even if the first reply is lost" with test_tabs {
  play(() => {
    _ = hand_in_four(joined("ann"))
    queue = signed_in("admin").open_tab("/approvals")
    queue.click("Approve all")
    queue.set_network(:lost_reply(1))
    queue.click("Approve 4 entries")
    expect becomes_true(15s, () => queue.is_visible("Approved 4 entries."))
  })
}
