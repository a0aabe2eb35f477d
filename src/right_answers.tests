import calls
import tasks
import server/scenarios { TestClient, kill, start }
import ./approvals
import ./main { play }
import ./questions
import ./helpers/decisions { approve_call, approve_each_singly, send_back_call, waiting }
import ./helpers/guides { add_sum_and_across }
import ./helpers/users { joined, signed_in }
import ./helpers/writing {
  add_question, add_right_call, change_question, change_right_answer, delete_right_call, page_of,
  record_call,
}

with scenarios

// Gives each of a question's other right answers, and where it stands.
fn listed(teacher: TestClient, question_id: Str) -> List<Text> {
  page_of(teacher, question_id).right_answers.map(it => {
    "{it.shown.answer} {if it.is_set_aside { "set aside" } else { it.standing.status.name }}"
  })
}

test "adding, editing and deleting a right answer don't change the question" {
  play(() => {
    (head, ann) = (signed_in("admin"), joined("ann"))
    (sum, across) = add_sum_and_across(head)
    _ = head.send(record_call(sum, across, "2/5"))
    before = page_of(head, sum)
    expect ann.send(add_right_call(sum, "five sixths")) == :waiting
    expect head.send(add_right_call(sum, "V/VI")) == :approved
    change_right_answer(ann, sum, 0, "5 sixths")
    change_right_answer(head, sum, 1, "5 of 6")
    kill()
    start([])
    expect listed(ann, sum) == ["5 sixths waiting", "5 of 6 approved"]
    for _ in 0..2 { head.send(delete_right_call(head, sum, 0)) }
    expect page_of(head, sum) == before
  })
}

test "only a head can change a colleague's right answer, or delete the question that it's on" {
  play(() => {
    (head, ann, bo) = (signed_in("admin"), joined("ann"), joined("bo"))
    id = add_question(bo, "1 + 1", "2")
    unaware = Server.questions.delete(Seen.of(page_of(head, id).question))
    _ = ann.send(add_right_call(id, "two"))
    expect change_right_answer(bo, id, 0, "II") fails e and e.kind is :forbidden
    expect bo.send(delete_right_call(bo, id, 0)) fails e and e.kind is :forbidden
    expect head.send(unaware) fails e and e.code == "changed_elsewhere"

    stale = delete_right_call(head, id, 0)
    change_right_answer(ann, id, 0, "II")
    expect head.send(stale) fails e and e.code == "changed_elsewhere"
    deletion = Server.questions.delete(Seen.of(page_of(bo, id).question))
    expect bo.send(deletion) fails e and e.message.contains("A colleague has added a right answer")
    head.send(deletion)
    expect ann.send(add_right_call(id, "two")) fails e and e.kind is :not_found
  })
}

test "a repeat is refused, as the question compares answers" {
  play(() => {
    head = signed_in("admin")
    id = add_question(head, "1/2 of 1/2", "1/4")
    is_own = "That's the same as the question's own answer, 1/4."
    expect head.send(add_right_call(id, "0.25")) fails e and e.message == is_own
    for answer in ["1/4 whole", "a quarter"] { _ = head.send(add_right_call(id, answer)) }
    is_there = "Department head has already added 1/4 whole as also right."
    expect head.send(add_right_call(id, "0.25 whole")) fails e and e.message == is_there
    expect change_right_answer(head, id, 1, "0.25 whole") fails e and e.message == is_there
    expect change_right_answer(head, id, 1, "2/8") fails e and e.message == is_own
    change_right_answer(head, id, 0, "0.25 whole")

    change_question(head, id, details => details.wording.matching = :as_written)
    for answer in ["0.25", "2/8", "a quarter"] {
      expect head.send(add_right_call(id, answer, version: 2)) == :approved
    }

    expect head.send(add_right_call(id, "1 / 4", version: 2)) fails e and e.message == is_own
  })
}

test "a late right answer is kept and set aside, even if its version was full or had the same" {
  play(() => {
    head = signed_in("admin")
    id = add_question(head, "Name a number", "0")
    for n in 1..=10 { _ = head.send(add_right_call(id, "{n}")) }
    change_question(head, id, details => details.wording.prompt = "Name an integer")
    for answer in ["11", "1", "0"] { expect head.send(add_right_call(id, answer)) == :set_aside }
    expect listed(head, id).count(line => line.ends_with("set aside")) == 13
    expect change_right_answer(head, id, 0, "12") fails e
      and e.message.contains("has been set aside")
    expect head.send(add_right_call(id, "12", version: each(0, 3))) fails e and e.kind is :invalid
    expect head.send(add_right_call(id, "1", version: 2)) == :approved
  })
}

const is_full =
  "This question already has 10 other right answers, which is the most that it can have."

test "a question has room for 10 other right answers, besides those that are sent back" {
  play(() => {
    (head, ann) = (signed_in("admin"), joined("ann"))
    id = add_question(head, "Name a number", "0")
    for n in 1..=10 { _ = ann.send(add_right_call(id, "{n}")) }
    expect head.send(add_right_call(id, "11")) fails e and e.message == is_full
    change_right_answer(ann, id, 9, "100")

    head.send(send_back_call(waiting(head)[0], "No."))
    expect ann.send(add_right_call(id, "11")) == :waiting
    for answer in ["1", "12"] {
      expect change_right_answer(ann, id, 0, answer) fails e and e.message == is_full
    }

    ann.send(delete_right_call(ann, id, 10))
    change_right_answer(ann, id, 0, "1")
    expect listed(ann, id)[0] == "1 waiting"
  })
}

test "a right answer that's sent back tells only its author why, and leaves room for the same" {
  play(() => {
    (head, ann, bo) = (signed_in("admin"), joined("ann"), joined("bo"))
    id = add_question(head, "1 + 1", "2")
    _ = ann.send(add_right_call(id, "two"))
    expect waiting(bo).is_empty() and head.send(Server.approvals.to_do_count()) == 1
    expect ann.send(approve_call(waiting(ann)[0])) fails e and e.kind is :forbidden
    head.send(send_back_call(waiting(head)[0], "Use digits."))
    expect page_of(ann, id).right_answers[0].standing.feedback == "Use digits."
    expect page_of(bo, id).right_answers[0].standing.feedback is none
    expect page_of(bo, id).also_right.is_empty() and ann.send(Server.approvals.to_do_count()) == 1

    _ = bo.send(add_right_call(id, "Two"))
    expect change_right_answer(ann, id, 0, "two") fails e
      and e.message == "bo has already added Two as also right."
  })
}

test "a right answer needs approval again after a teacher's change, and only then" {
  play(() => {
    (head, ann) = (signed_in("admin"), joined("ann"))
    id = add_question(head, "1 + 1", "2")
    _ = ann.send(add_right_call(id, "to"))
    change_right_answer(head, id, 0, "too")
    expect listed(ann, id) == ["too waiting"]
    approve_each_singly(head)
    change_right_answer(head, id, 0, "two")
    change_right_answer(ann, id, 0, "two")
    expect listed(ann, id) == ["two approved"]
    change_right_answer(ann, id, 0, "II")
    expect listed(ann, id) == ["II waiting"]
  })
}

test "of three teachers who add the same right answer at once, or a tenth, two are refused" {
  play(() => {
    head = signed_in("admin")
    (id, is_tenth) = (add_question(head, "Name a number", "0"), each(true, false))
    for n in 1..=(if is_tenth { 9 } else { 1 }) { _ = head.send(add_right_call(id, "{n}")) }
    teachers = ["ann", "bo", "cy"].map(name => joined(name))
    simulate(only: [], () => {
      replies = tasks.map_index(
        3,
        i => teachers[i].post_call(add_right_call(id, if is_tenth { "1{i}" } else { "10" })),
      )
      expect replies.count(reply => reply.status() == 200) == 1
      expect replies.count(
        reply => reply.contains(if is_tenth { is_full } else { "already added 10" })
      ) == 2
    })
  })
}

test "a right answer that races a change to its question ends up set aside" {
  play(() => {
    head = signed_in("admin")
    id = add_question(head, "1 + 1", "2")
    simulate(only: [], () => {
      _ = tasks.map_index(2, i => {
        if i == 0 {
          _ = head.send(add_right_call(id, "two"))
        } else {
          change_question(head, id, details => details.wording.prompt = "1 + 2")
        }
      })

      expect listed(head, id) == ["two set aside"]
    })
  })
}
