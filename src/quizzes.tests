import server/scenarios
import ./main { play }
import ./questions
import ./helpers/decisions { approve_each_singly }
import ./helpers/users { joined, signed_in }
import ./helpers/writing { add_question, add_quiz, change_question, page_of }

with scenarios

test "a quiz has from 1 to 40 approved questions, each only once" {
  play(() => {
    (head, ann) = (signed_in("admin"), joined("ann"))
    approved = List.filled_by(41, n => add_question(head, "{n} + 0", "{n}"))
    waiting = add_question(ann, "1 + 1", "2")
    refused: List<List<Text>> = [[], approved, [approved[0], approved[0]], [waiting], ["gone"]]
    for ids in refused {
      expect add_quiz(ann, "Monday", ids) fails e and e.kind is :invalid
    }

    _ = add_quiz(ann, "Monday", approved[..40])
  })
}

test "everyone can use a quiz, but only its author or a head can change it" {
  play(() => {
    (head, ann, bo) = (signed_in("admin"), joined("ann"), joined("bo"))
    sum = add_question(head, "1/2 + 1/3", "5/6")
    (id, _) = (add_quiz(ann, "Monday", [sum]), add_quiz(head, "Tuesday", [sum]))
    expect ann.send(Server.quizzes.list()).map(it => Text(it.quiz.details.title))
      == ["Monday", "Tuesday"]

    listed = bo.send(Server.quizzes.one(id))
    was = listed.quiz.details
    renaming = Server.quizzes.update(id, Edit.of(was, QuizDetails { ..was, title: "Friday" }))
    deleting = Server.quizzes.delete(Seen.of(listed.quiz))
    expect not listed.may_change
    expect bo.send(renaming) fails e and e.kind is :forbidden
    expect bo.send(deleting) fails e and e.kind is :forbidden

    _ = head.send(renaming)
    expect ann.send(deleting) fails e and e.code == "changed_elsewhere"
    expect ann.send(Server.quizzes.one(id)).is_own
  })
}

test "a question stays on a quiz while it waits for approval, and can't be deleted from under it" {
  play(() => {
    (head, ann, bo) = (signed_in("admin"), joined("ann"), joined("bo"))
    sum = add_question(ann, "1/2 + 1/3", "5/6")
    approve_each_singly(head)
    id = add_quiz(bo, "Monday", [sum])
    change_question(ann, sum, details => details.wording.prompt = "1/3 + 1/2")
    was = bo.send(Server.quizzes.one(id)).quiz.details
    _ = bo.send(Server.quizzes.update(id, Edit.of(was, QuizDetails { ..was, title: "Friday" })))

    deleting = Server.questions.delete(Seen.of(page_of(ann, sum).question))
    expect head.send(deleting) fails e and e.message.contains("on bo's quiz “Friday”")
    bo.send(Server.quizzes.delete(Seen.of(bo.send(Server.quizzes.one(id)).quiz)))
    ann.send(deleting)
  })
}
