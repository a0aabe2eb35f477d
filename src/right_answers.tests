import calls { ExportCall }
import tasks
import server/scenarios { TestClient, kill, start }
import ./account { joined, signed_in }
import ./main { play }
import ./questions { add_question, change_question, page_of }
import ./wrong_answers { add_sum_and_across, recording }

with scenarios

pub fn adding(question_id: Str, answer: Str, version: Int = 1) -> ExportCall<Recorded> {
  Server.right_answers.add(question_id, version, answer)
}

// These two take the answer's position on the question's screen.
pub fn change_right_answer(teacher: TestClient, question_id: Str, at: Int, answer: Answer) {
  shown = copy page_of(teacher, question_id).right_answers[at].shown
  _ = teacher.send(Server.right_answers.update(shown.id, Edit.of(shown.answer, answer)))
}

pub fn deleting(teacher: TestClient, question_id: Str, at: Int) -> ExportCall<()> {
  Server.right_answers.delete(Seen.of(page_of(teacher, question_id).right_answers[at].shown))
}

// Gives each of a question's other right answers, and where it stands.
fn listed(teacher: TestClient, question_id: Str) -> List<Text> {
  page_of(teacher, question_id).right_answers.map(it => {
    "{it.shown.answer} {if it.is_set_aside { "set aside" } else { it.standing.status.name }}"
  })
}

test "adding, editing and deleting a right answer don't change the question" {
  play(() => {
    (head, ann) = (signed_in("admin"), joined("ann"))
    (sum, across) = add_sum_and_across(head)
    _ = head.send(recording(sum, across, "2/5"))
    before = page_of(head, sum)
    expect ann.send(adding(sum, "five sixths")) == :waiting
    expect head.send(adding(sum, "V/VI")) == :approved
    change_right_answer(ann, sum, 0, "5 sixths")
    change_right_answer(head, sum, 1, "5 of 6")
    kill()
    start([])
    expect listed(ann, sum) == ["5 sixths waiting", "5 of 6 approved"]
    for _ in 0..2 { head.send(deleting(head, sum, 0)) }
    expect page_of(head, sum) == before
  })
}

test "only a head can change a colleague's right answer, or delete the question that it's on" {
  play(() => {
    (head, ann, bo) = (signed_in("admin"), joined("ann"), joined("bo"))
    id = add_question(bo, "1 + 1", "2")
    unaware = Server.questions.delete(Seen.of(page_of(head, id).question))
    _ = ann.send(adding(id, "two"))
    expect change_right_answer(bo, id, 0, "II") fails e and e.kind is :forbidden
    expect bo.send(deleting(bo, id, 0)) fails e and e.kind is :forbidden
    expect head.send(unaware) fails e and e.code == "changed_elsewhere"

    stale = deleting(head, id, 0)
    change_right_answer(ann, id, 0, "II")
    expect head.send(stale) fails e and e.code == "changed_elsewhere"
    deletion = Server.questions.delete(Seen.of(page_of(bo, id).question))
    expect bo.send(deletion) fails e and e.message.contains("A colleague has added a right answer")
    head.send(deletion)
    expect ann.send(adding(id, "two")) fails e and e.kind is :not_found
  })
}

test "a repeat is refused, as the question compares answers" {
  play(() => {
    head = signed_in("admin")
    id = add_question(head, "1/2 of 1/2", "1/4")
    is_own = "That's the same as the question's own answer, 1/4."
    expect head.send(adding(id, "0.25")) fails e and e.message == is_own
    for answer in ["1/4 whole", "a quarter"] { _ = head.send(adding(id, answer)) }
    is_there = "Department head has already added 1/4 whole as also right."
    expect head.send(adding(id, "0.25 whole")) fails e and e.message == is_there
    expect change_right_answer(head, id, 1, "0.25 whole") fails e and e.message == is_there
    expect change_right_answer(head, id, 1, "2/8") fails e and e.message == is_own
    change_right_answer(head, id, 0, "0.25 whole")

    change_question(head, id, details => details.wording.matching = :as_written)
    for answer in ["0.25", "2/8", "a quarter"] {
      expect head.send(adding(id, answer, version: 2)) == :approved
    }

    expect head.send(adding(id, "1 / 4", version: 2)) fails e and e.message == is_own
  })
}

test "a late right answer is kept and set aside, even if its version was full or had the same" {
  play(() => {
    head = signed_in("admin")
    id = add_question(head, "Name a number", "0")
    for n in 1..=10 { _ = head.send(adding(id, "{n}")) }
    change_question(head, id, details => details.wording.prompt = "Name an integer")
    for answer in ["11", "1", "0"] { expect head.send(adding(id, answer)) == :set_aside }
    expect listed(head, id).count(line => line.ends_with("set aside")) == 13
    expect change_right_answer(head, id, 0, "12") fails e
      and e.message.contains("has been set aside")
    expect head.send(adding(id, "12", version: each(0, 3))) fails e and e.kind is :invalid
    expect head.send(adding(id, "1", version: 2)) == :approved
  })
}

const is_full =
  "This question already has 10 other right answers, which is the most that it can have."

test "of three teachers who add the same right answer at once, or a tenth, two are refused" {
  play(() => {
    head = signed_in("admin")
    (id, is_tenth) = (add_question(head, "Name a number", "0"), each(true, false))
    for n in 1..=(if is_tenth { 9 } else { 1 }) { _ = head.send(adding(id, "{n}")) }
    teachers = ["ann", "bo", "cy"].map(name => joined(name))
    simulate(only: [], () => {
      replies = tasks.map_index(
        3,
        i => teachers[i].post_call(adding(id, if is_tenth { "1{i}" } else { "10" })),
      )
      expect replies.count(reply => reply.status() == 200) == 1
      expect replies.count(
        reply => reply.contains(if is_tenth { is_full } else { "already added 10" })
      ) == 2
    })
  })
}

test "a right answer that races a change to its question ends up set aside" {
  play(() => {
    head = signed_in("admin")
    id = add_question(head, "1 + 1", "2")
    simulate(only: [], () => {
      _ = tasks.map_index(2, i => {
        if i == 0 {
          _ = head.send(adding(id, "two"))
        } else {
          change_question(head, id, details => details.wording.prompt = "1 + 2")
        }
      })

      expect listed(head, id) == ["two set aside"]
    })
  })
}
