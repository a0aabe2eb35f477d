import calls { ExportCall }
import tasks
import server/scenarios { TestClient, kill, start }
import ./account { joined, signed_in }
import ./approvals { approval, approve_all, sending_back, waiting }
import ./main { play }
import ./questions { add_question, change_question, page_of }
import ./wrong_answers { add_sum_and_across, recording }

with scenarios

pub fn adding(question_id: Str, answer: Str, version: Int = 1) -> ExportCall<Recorded> {
  Server.right_answers.add(question_id, version, answer)
}

// These two take the answer's position on the question's screen.
pub fn change_right_answer(teacher: TestClient, question_id: Str, at: Int, answer: Answer) {
  shown = copy page_of(teacher, question_id).right_answers[at].shown
  _ = teacher.send(Server.right_answers.update(shown.id, Edit.of(shown.answer, answer)))
}

pub fn deleting(teacher: TestClient, question_id: Str, at: Int) -> ExportCall<()> {
  Server.right_answers.delete(Seen.of(page_of(teacher, question_id).right_answers[at].shown))
}

// Gives each of a question's other right answers, and where it stands.
fn listed(teacher: TestClient, question_id: Str) -> List<Text> {
  page_of(teacher, question_id).right_answers.map(it => {
    "{it.shown.answer} {if it.is_set_aside { "set aside" } else { it.standing.status.name }}"
  })
}

test "adding, editing and deleting a right answer don't change the question" {
  play(() => {
    (head, ann) = (signed_in("admin"), joined("ann"))
    (sum, across) = add_sum_and_across(head)
    _ = head.send(recording(sum, across, "2/5"))
    before = page_of(head, sum)
    expect ann.send(adding(sum, "five sixths")) == :waiting
    expect head.send(adding(sum, "V/VI")) == :approved
    change_right_answer(ann, sum, 0, "5 sixths")
    change_right_answer(head, sum, 1, "5 of 6")
    kill()
    start([])
    expect listed(ann, sum) == ["5 sixths waiting", "5 of 6 approved"]
    for _ in 0..2 { head.send(deleting(head, sum, 0)) }
    expect page_of(head, sum) == before
  })
}

test "only a head can change a colleague's right answer, or delete the question that it's on" {
  play(() => {
    (head, ann, bo) = (signed_in("admin"), joined("ann"), joined("bo"))
    id = add_question(bo, "1 + 1", "2")
    unaware = Server.questions.delete(Seen.of(page_of(head, id).question))
    _ = ann.send(adding(id, "two"))
    expect change_right_answer(bo, id, 0, "II") fails e and e.kind is :forbidden
    expect bo.send(deleting(bo, id, 0)) fails e and e.kind is :forbidden
    expect head.send(unaware) fails e and e.code == "changed_elsewhere"

    stale = deleting(head, id, 0)
    change_right_answer(ann, id, 0, "II")
    expect head.send(stale) fails e and e.code == "changed_elsewhere"
    deletion = Server.questions.delete(Seen.of(page_of(bo, id).question))
    expect bo.send(deletion) fails e and e.message.contains("A colleague has added a right answer")
    head.send(deletion)
    expect ann.send(adding(id, "two")) fails e and e.kind is :not_found
  })
}

test "a repeat is refused, as the question compares answers" {
  play(() => {
    head = signed_in("admin")
    id = add_question(head, "1/2 of 1/2", "1/4")
    is_own = "That's the same as the question's own answer, 1/4."
    expect head.send(adding(id, "0.25")) fails e and e.message == is_own
    for answer in ["1/4 whole", "a quarter"] { _ = head.send(adding(id, answer)) }
    is_there = "Department head has already added 1/4 whole as also right."
    expect head.send(adding(id, "0.25 whole")) fails e and e.message == is_there
    expect change_right_answer(head, id, 1, "0.25 whole") fails e and e.message == is_there
    expect change_right_answer(head, id, 1, "2/8") fails e and e.message == is_own
    change_right_answer(head, id, 0, "0.25 whole")

    change_question(head, id, details => details.wording.matching = :as_written)
    for answer in ["0.25", "2/8", "a quarter"] {
      expect head.send(adding(id, answer, version: 2)) == :approved
    }

    expect head.send(adding(id, "1 / 4", version: 2)) fails e and e.message == is_own
  })
}

test "a late right answer is kept and set aside, even if its version was full or had the same" {
  play(() => {
    head = signed_in("admin")
    id = add_question(head, "Name a number", "0")
    for n in 1..=10 { _ = head.send(adding(id, "{n}")) }
    change_question(head, id, details => details.wording.prompt = "Name an integer")
    for answer in ["11", "1", "0"] { expect head.send(adding(id, answer)) == :set_aside }
    expect listed(head, id).count(line => line.ends_with("set aside")) == 13
    expect change_right_answer(head, id, 0, "12") fails e
      and e.message.contains("has been set aside")
    expect head.send(adding(id, "12", version: each(0, 3))) fails e and e.kind is :invalid
    expect head.send(adding(id, "1", version: 2)) == :approved
  })
}

const is_full =
  "This question already has 10 other right answers, which is the most that it can have."

test "a question has room for 10 other right answers, besides those that are sent back" {
  play(() => {
    (head, ann) = (signed_in("admin"), joined("ann"))
    id = add_question(head, "Name a number", "0")
    for n in 1..=10 { _ = ann.send(adding(id, "{n}")) }
    expect head.send(adding(id, "11")) fails e and e.message == is_full
    change_right_answer(ann, id, 9, "100")

    head.send(sending_back(waiting(head)[0], "No."))
    expect ann.send(adding(id, "11")) == :waiting
    for answer in ["1", "12"] {
      expect change_right_answer(ann, id, 0, answer) fails e and e.message == is_full
    }

    ann.send(deleting(ann, id, 10))
    change_right_answer(ann, id, 0, "1")
    expect listed(ann, id)[0] == "1 waiting"
  })
}

test "a right answer that's sent back tells only its author why, and leaves room for the same" {
  play(() => {
    (head, ann, bo) = (signed_in("admin"), joined("ann"), joined("bo"))
    id = add_question(head, "1 + 1", "2")
    _ = ann.send(adding(id, "two"))
    expect waiting(bo).is_empty() and head.send(Server.approvals.to_do_count()) == 1
    expect ann.send(approval(waiting(ann)[0])) fails e and e.kind is :forbidden
    head.send(sending_back(waiting(head)[0], "Use digits."))
    expect page_of(ann, id).right_answers[0].standing.feedback == "Use digits."
    expect page_of(bo, id).right_answers[0].standing.feedback is none
    expect page_of(bo, id).also_right.is_empty() and ann.send(Server.approvals.to_do_count()) == 1

    _ = bo.send(adding(id, "Two"))
    expect change_right_answer(ann, id, 0, "two") fails e
      and e.message == "bo has already added Two as also right."
  })
}

test "a right answer needs approval again after a teacher's change, and only then" {
  play(() => {
    (head, ann) = (signed_in("admin"), joined("ann"))
    id = add_question(head, "1 + 1", "2")
    _ = ann.send(adding(id, "to"))
    change_right_answer(head, id, 0, "too")
    expect listed(ann, id) == ["too waiting"]
    approve_all(head)
    change_right_answer(head, id, 0, "two")
    change_right_answer(ann, id, 0, "two")
    expect listed(ann, id) == ["two approved"]
    change_right_answer(ann, id, 0, "II")
    expect listed(ann, id) == ["II waiting"]
  })
}

test "a head can't approve a right answer that has been changed or set aside since they saw it" {
  play(() => {
    (head, ann) = (signed_in("admin"), joined("ann"))
    id = add_question(head, "1 + 1", "2")
    _ = ann.send(adding(id, "two"))
    first = approval(waiting(head)[0])
    change_right_answer(ann, id, 0, "three")
    expect head.send(first) fails e and e.code == "changed_elsewhere"

    second = approval(waiting(head)[0])
    for prompt in ["1 + 2", "1 + 1"] {
      change_question(head, id, details => details.wording.prompt = prompt)
      expect head.send(second) fails e and e.message.contains("set aside")
      expect waiting(head).is_empty()
    }
  })
}

test "of three teachers who add the same right answer at once, or a tenth, two are refused" {
  play(() => {
    head = signed_in("admin")
    (id, is_tenth) = (add_question(head, "Name a number", "0"), each(true, false))
    for n in 1..=(if is_tenth { 9 } else { 1 }) { _ = head.send(adding(id, "{n}")) }
    teachers = ["ann", "bo", "cy"].map(name => joined(name))
    simulate(only: [], () => {
      replies = tasks.map_index(
        3,
        i => teachers[i].post_call(adding(id, if is_tenth { "1{i}" } else { "10" })),
      )
      expect replies.count(reply => reply.status() == 200) == 1
      expect replies.count(
        reply => reply.contains(if is_tenth { is_full } else { "already added 10" })
      ) == 2
    })
  })
}

test "a right answer that races a change to its question ends up set aside" {
  play(() => {
    head = signed_in("admin")
    id = add_question(head, "1 + 1", "2")
    simulate(only: [], () => {
      _ = tasks.map_index(2, i => {
        if i == 0 {
          _ = head.send(adding(id, "two"))
        } else {
          change_question(head, id, details => details.wording.prompt = "1 + 2")
        }
      })

      expect listed(head, id) == ["two set aside"]
    })
  })
}
