import calls { Edit }
import tasks
import server/scenarios
import ./main { play }
import ./wrong_answers
import ./helpers/decisions { approve_call, approve_each_singly, send_back_call, waiting }
import ./helpers/guides { add_sum_and_across }
import ./helpers/users { invited, joined, signed_in }
import ./helpers/writing { add_question, change_question, page_of, record_call }

with scenarios

test "each kind of addition waits until a head approves it" {
  play(() => {
    (head, ann, bo) = (signed_in("admin"), joined("ann"), joined("bo"))
    (sum, across) = add_sum_and_across(ann)
    _ = ann.send(record_call(sum, across, "2/5"))
    expect waiting(head).size == 3 and waiting(ann).size == 3 and waiting(bo).is_empty()
    for submission in waiting(ann) {
      expect ann.send(approve_call(submission)) fails e and e.kind is :forbidden
      expect bo.send(send_back_call(submission, "No.")) fails e and e.kind is :forbidden
    }

    approve_each_singly(head)
    page = page_of(bo, sum)
    expect page.standing.status is :approved and page.wrong_answers[0].standing.status is :approved
    expect page.wrong_answers[0].misunderstanding_status is :approved and waiting(head).is_empty()
  })
}

test "a teacher's change needs approval again, but a head's doesn't, nor a save with no change" {
  play(() => {
    (head, ann) = (signed_in("admin"), joined("ann"))
    sum = add_question(ann, "1/2 + 1/3", "5/6")
    approve_each_singly(head)
    change_question(ann, sum, _ => {})
    change_question(head, sum, details => details.topic = "Number")
    expect page_of(ann, sum).standing.status is :approved
    change_question(ann, sum, details => details.wording.right_answer = "1")
    expect page_of(ann, sum).standing.status is :waiting
  })
}

test "a head can't approve what has changed since they saw it" {
  play(() => {
    (head, ann) = (signed_in("admin"), joined("ann"))
    (sum, across) = add_sum_and_across(ann)
    _ = ann.send(record_call(sum, across, "2/5"))
    seen = waiting(head)
    change_question(ann, sum, details => details.wording.prompt = "1/2 + 1/4")
    expect head.send(approve_call(seen[0])) fails e and e.code == "changed_elsewhere"
    expect head.send(approve_call(seen[2])) fails e and e.message.contains("set aside")
    expect waiting(head).map(it => copy it.id) == [across, sum]
  })
}

test "of two heads who decide at once, the second is told" {
  play(() => {
    (first, (second, _), ann) = (signed_in("admin"), invited("cy", :head), joined("ann"))
    sum = add_question(ann, "1/2 + 1/3", "5/6")
    seen = copy waiting(first)[0]
    simulate(only: [], () => {
      replies = tasks.map_index(2, i => {
        if i == 0 {
          first.post_call(approve_call(seen))
        } else {
          second.post_call(send_back_call(seen, "No."))
        }
      })

      expect replies.count(reply => reply.contains("That has already been")) == 1
      expect (page_of(ann, sum).standing.status is :approved) == (replies[0].status() == 200)
    })
  })
}

test "only its author and the heads read why an entry was sent back, until it's handed in again" {
  play(() => {
    (head, ann, bo) = (signed_in("admin"), joined("ann"), joined("bo"))
    sum = add_question(ann, "1/2 + 1/3", "6/5")
    head.send(send_back_call(waiting(head)[0], "It's upside down."))
    expect page_of(each(copy ann, copy head), sum).standing.feedback == "It's upside down."
    expect page_of(bo, sum).standing.feedback is none

    change_question(ann, sum, details => details.wording.right_answer = "5/6")
    expect page_of(ann, sum).standing.feedback is none and waiting(head).size == 1
  })
}

test "a wrong answer that was sent back leaves room for a colleague's" {
  play(() => {
    (head, ann, bo) = (signed_in("admin"), joined("ann"), joined("bo"))
    (sum, across) = add_sum_and_across(head)
    _ = ann.send(record_call(sum, across, "0.4"))
    head.send(send_back_call(waiting(head)[0], "Write it as a fraction."))
    _ = bo.send(record_call(sum, across, "2/5"))

    shown = copy page_of(ann, sum).wrong_answers[0].shown
    expect ann.send(
      Server.wrong_answers.update(shown.id, Edit.of(shown.attempt, shown.attempt))
    ) fails e and e.message == "bo has already recorded 2/5 for that misunderstanding."
  })
}
