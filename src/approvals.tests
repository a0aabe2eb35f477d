import calls { Edit, ExportCall }
import tasks
import server/scenarios { TestClient }
import ./account { joined, signed_in }
import ./main { play }
import ./people { invited }
import ./questions { add_question, change_question, page_of }
import ./wrong_answers { add_sum_and_across, recording }

with scenarios

pub fn waiting(user: TestClient) -> List<Submission> {
  user.send(Server.approvals.queue()).waiting.map(item => copy item.submission)
}

// Approves each entry singly, even one that has a warning.
pub fn approve_all(head: TestClient) {
  for submission in waiting(head) { head.send(approval(submission)) }
}

pub fn approval(submission: Submission) -> ExportCall<()> {
  Server.approvals.approve(Seen.of(submission))
}

pub fn sending_back(submission: Submission, reason: Str) -> ExportCall<()> {
  Server.approvals.send_back(Seen.of(submission), reason)
}

test "each kind of addition waits until a head approves it" {
  play(() => {
    (head, ann, bo) = (signed_in("admin"), joined("ann"), joined("bo"))
    (sum, across) = add_sum_and_across(ann)
    _ = ann.send(recording(sum, across, "2/5"))
    expect waiting(head).size == 3 and waiting(ann).size == 3 and waiting(bo).is_empty()
    for submission in waiting(ann) {
      expect ann.send(approval(submission)) fails e and e.kind is :forbidden
      expect bo.send(sending_back(submission, "No.")) fails e and e.kind is :forbidden
    }

    approve_all(head)
    page = page_of(bo, sum)
    expect page.standing.status is :approved and page.wrong_answers[0].standing.status is :approved
    expect page.wrong_answers[0].misunderstanding_status is :approved and waiting(head).is_empty()
  })
}

test "a teacher's change needs approval again, but a head's doesn't, nor a save with no change" {
  play(() => {
    (head, ann) = (signed_in("admin"), joined("ann"))
    sum = add_question(ann, "1/2 + 1/3", "5/6")
    approve_all(head)
    change_question(ann, sum, _ => {})
    change_question(head, sum, details => details.topic = "Number")
    expect page_of(ann, sum).standing.status is :approved
    change_question(ann, sum, details => details.wording.right_answer = "1")
    expect page_of(ann, sum).standing.status is :waiting
  })
}

test "a head can't approve what has changed since they saw it" {
  play(() => {
    (head, ann) = (signed_in("admin"), joined("ann"))
    (sum, across) = add_sum_and_across(ann)
    _ = ann.send(recording(sum, across, "2/5"))
    seen = waiting(head)
    change_question(ann, sum, details => details.wording.prompt = "1/2 + 1/4")
    expect head.send(approval(seen[0])) fails e and e.code == "changed_elsewhere"
    expect head.send(approval(seen[2])) fails e and e.message.contains("set aside")
    expect waiting(head).map(it => copy it.id) == [across, sum]
  })
}

test "of two heads who decide at once, the second is told" {
  play(() => {
    (first, (second, _), ann) = (signed_in("admin"), invited("cy", :head), joined("ann"))
    sum = add_question(ann, "1/2 + 1/3", "5/6")
    seen = copy waiting(first)[0]
    simulate(only: [], () => {
      replies = tasks.map_index(2, i => {
        if i == 0 {
          first.post_call(approval(seen))
        } else {
          second.post_call(sending_back(seen, "No."))
        }
      })

      expect replies.count(reply => reply.contains("That has already been")) == 1
      expect (page_of(ann, sum).standing.status is :approved) == (replies[0].status() == 200)
    })
  })
}

test "only its author and the heads read why an entry was sent back, until it's handed in again" {
  play(() => {
    (head, ann, bo) = (signed_in("admin"), joined("ann"), joined("bo"))
    sum = add_question(ann, "1/2 + 1/3", "6/5")
    head.send(sending_back(waiting(head)[0], "It's upside down."))
    expect page_of(each(copy ann, copy head), sum).standing.feedback == "It's upside down."
    expect page_of(bo, sum).standing.feedback is none

    change_question(ann, sum, details => details.wording.right_answer = "5/6")
    expect page_of(ann, sum).standing.feedback is none and waiting(head).size == 1
  })
}

test "a wrong answer that was sent back leaves room for a colleague's" {
  play(() => {
    (head, ann, bo) = (signed_in("admin"), joined("ann"), joined("bo"))
    (sum, across) = add_sum_and_across(head)
    _ = ann.send(recording(sum, across, "0.4"))
    head.send(sending_back(waiting(head)[0], "Write it as a fraction."))
    _ = bo.send(recording(sum, across, "2/5"))

    shown = copy page_of(ann, sum).wrong_answers[0].shown
    expect ann.send(
      Server.wrong_answers.update(shown.id, Edit.of(shown.attempt, shown.attempt))
    ) fails e and e.message == "bo has already recorded 2/5 for that misunderstanding."
  })
}
