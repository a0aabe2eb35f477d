// An entry that changes while a head has Approvals open.
import test_tabs { BrowserTab, css }
import server/scenarios { TestClient, wait }
import ./account { joined, signed_in }
import ./approvals { waiting }
import ./main { play }
import ./misunderstandings { add_misunderstanding }
import ./questions { add_question, change_question, page_of }
import ./several_wrong { record }

with scenarios, test_tabs

// Hands in 5 for C, which has a warning, and then a question. Returns that question's id.
fn hand_in_two(head: TestClient, ann: TestClient) -> Text {
  record(ann, add_question(head, "Solve 2x = 10", "5"), add_misunderstanding(head, "C"), ["5"])
  add_question(ann, "1/2 + 1/3", "5/6")
}

fn change_answer_to(teacher: TestClient, id: Str, answer: Str) {
  change_question(teacher, id, details => details.wording.right_answer = answer)
}

fn approve_all(queue: BrowserTab) {
  queue.click("Approve all")
  queue.click(css("dialog button.primary"))
}

fn approve_the_sum(queue: BrowserTab, is_singly: Bool) {
  if is_singly { queue.click("Approve 1/2 + 1/3") } else { approve_all(queue) }
}

fn is_told(queue: BrowserTab) -> Bool { queue.has_text(css("body"), "changed since") }

test "a change stops the first press, however old it is and whatever was decided since" {
  (delay, is_singly) = (each(0s, 11m, 1h), each(false, true))
  play(() => {
    (head, ann) = (signed_in("admin"), joined("ann"))
    sum = hand_in_two(head, ann)
    queue = head.open_tab("/approvals")
    change_answer_to(ann, sum, "7")
    if delay > 0s { wait(delay) }
    queue.click("Approve 5 for C")
    expect waiting(head).size == 1 and not is_told(queue)

    approve_the_sum(queue, is_singly)
    expect waiting(head).size == 1 and is_told(queue)

    approve_the_sum(queue, is_singly)
    expect waiting(head).is_empty() and not is_told(queue)
    expect queue.is_visible("Approved 1 entry.") == not is_singly
    expect page_of(ann, sum).question.details.wording.right_answer == "7"
  })
}

test "the first press works if nothing has changed since Approvals was opened" {
  (is_changed_first, is_singly) = (each(false, true), each(false, true))
  play(() => {
    (head, ann) = (signed_in("admin"), joined("ann"))
    sum = hand_in_two(head, ann)
    queue = head.open_tab("/approvals")
    queue.click("Questions")
    if is_changed_first { change_answer_to(ann, sum, "7") }
    queue.click(css("nav a[href='/approvals']"))
    wait(11m)
    queue.click("Approve 5 for C")
    approve_the_sum(queue, is_singly)
    expect waiting(head).is_empty() and not is_told(queue)
  })
}

test "a double click on Approve is one press" {
  play(() => {
    (head, ann) = (signed_in("admin"), joined("ann"))
    sum = add_question(ann, "1/2 + 1/3", "5/6")
    queue = head.open_tab("/approvals")
    change_answer_to(ann, sum, "7")
    wait(15s)
    queue.double_click("Approve 1/2 + 1/3")
    expect waiting(head).size == 1 and is_told(queue)
  })
}
