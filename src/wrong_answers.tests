import calls
import tasks
import server/scenarios { TestClient, kill, start }
import ./main { play }
import ./misunderstandings
import ./questions
import ./helpers/decisions { send_back_call, waiting }
import ./helpers/guides { add_sum_and_across }
import ./helpers/users { joined, signed_in }
import ./helpers/writing {
  add_misunderstanding, change_question, change_wrong_answer, page_of, record_call,
}

// Gives each of a question's wrong answers, and whether it has been set aside.
fn answers_to(teacher: TestClient, question_id: Str) -> List<(Text, Bool)> {
  page_of(teacher, question_id).wrong_answers
    .map(it => (Text(it.shown.attempt.answer), it.is_set_aside))
}

test "changing a question sets aside its wrong answers, and undoing that doesn't restore them"
    with scenarios {
  play(() => {
    head = signed_in("admin")
    (sum, across) = add_sum_and_across(head)
    expect head.send(record_call(sum, across, "2/5")) == :approved
    change_question(head, sum, details => details.topic = "Number")
    expect answers_to(head, sum) == [("2/5", false)]

    change_question(head, sum, details => details.wording.prompt = "1/2 + 1/4")
    expect answers_to(head, sum) == [("2/5", true)]
    expect page_of(head, sum).wrong_answers[0].asked.prompt == "1/2 + 1/3"

    change_question(head, sum, details => details.wording.prompt = "1/2 + 1/3")
    kill()
    start([])
    expect answers_to(head, sum) == [("2/5", true)]
  })
}

test "a wrong answer for the old question is set aside, and leaves room for the new one's"
    with scenarios {
  play(() => {
    (head, ann) = (signed_in("admin"), joined("ann"))
    (sum, across) = add_sum_and_across(head)
    change_question(head, sum, details => details.wording.prompt = "1/2 + 1/4")
    expect each(copy ann, copy head).send(record_call(sum, across, "2/5", version: 1)) == :set_aside
    expect ann.send(record_call(sum, across, "2/6", version: 2)) == :waiting
    expect answers_to(ann, sum) == [("2/5", true), ("2/6", false)]
  })
}

test "each answer that's set aside is shown with the question that it was recorded for"
    with scenarios {
  play(() => {
    head = signed_in("admin")
    (sum, across) = add_sum_and_across(head)
    for i, next in ["1/2 + 1/4", "1/2 + 1/5", "1/2 + 1/6"] {
      _ = head.send(record_call(sum, across, "{i}", version: i + 1))
      change_question(head, sum, details => {
        details.wording.prompt = next
        details.topic = "Topic {i}"
      })
    }

    expect answers_to(head, sum) == [("0", true), ("1", true), ("2", true)]
    expect page_of(head, sum).wrong_answers.map(it => Text(it.asked.prompt))
      == ["1/2 + 1/3", "1/2 + 1/4", "1/2 + 1/5"]
  })
}

test "a misunderstanding gets no answer twice, unless that's late and so is set aside"
    with scenarios {
  play(() => {
    (head, ann) = (signed_in("admin"), joined("ann"))
    (sum, across) = add_sum_and_across(head)
    _ = each(copy ann, copy head).send(record_call(sum, across, "2/5"))
    expect head.send(record_call(sum, across, "0.4")) fails e
      and e.message.contains("has already recorded 2/5")

    change_question(head, sum, details => details.wording.prompt = "1/2 + 1/4")
    expect head.send(record_call(sum, across, "0.4")) == :set_aside
    kill()
    start([])
    expect answers_to(ann, sum) == [("2/5", true), ("0.4", true)]
  })
}

test "a repeat goes by how its question compares answers, and by its own misunderstanding's"
    with scenarios {
  play(() => {
    head = signed_in("admin")
    (sum, across) = add_sum_and_across(head)
    _ = head.send(record_call(sum, across, "2/5"))
    _ = head.send(record_call(sum, add_misunderstanding(head, "Guesses"), "2/5"))
    change_wrong_answer(head, sum, 0, "4/10")

    change_question(head, sum, details => details.wording.matching = :as_written)
    for answer in ["2/5", "4/10"] { _ = head.send(record_call(sum, across, answer, version: 2)) }
    expect head.send(record_call(sum, across, "2 / 5", version: 2)) fails e and e.kind is :invalid
  })
}

const is_full = "That misunderstanding already has 10 answers to this question, which is the most that it can have."

test "a misunderstanding has room for 10 answers, besides those that are sent back or late"
    with scenarios {
  play(() => {
    (head, ann) = (signed_in("admin"), joined("ann"))
    (sum, across) = add_sum_and_across(head)
    for n in 1..=10 { _ = ann.send(record_call(sum, across, "{n}")) }
    expect head.send(record_call(sum, across, "11")) fails e and e.message == is_full
    change_wrong_answer(ann, sum, 9, "100")
    _ = ann.send(record_call(sum, add_misunderstanding(head, "Guesses"), "11"))

    head.send(send_back_call(waiting(head)[0], "No."))
    expect ann.send(record_call(sum, across, "11")) == :waiting
    for answer in ["1", "12"] {
      expect change_wrong_answer(ann, sum, 0, answer) fails e and e.message == is_full
    }

    change_question(head, sum, details => details.wording.prompt = "1/2 + 1/4")
    for answer in ["12", "2"] {
      expect ann.send(record_call(sum, across, answer)) == :set_aside
    }

    expect ann.send(record_call(sum, across, "2", version: 2)) == :waiting
  })
}

test "of three teachers who record a tenth answer at once, two are refused" with scenarios {
  play(() => {
    head = signed_in("admin")
    (sum, across) = add_sum_and_across(head)
    for n in 1..=9 { _ = head.send(record_call(sum, across, "{n}")) }
    teachers = ["ann", "bo", "cy"].map(name => joined(name))
    simulate(only: [], () => {
      replies = tasks.map_index(3, i => teachers[i].post_call(record_call(sum, across, "1{i}")))
      expect replies.count(reply => reply.contains(is_full)) == 2
      expect answers_to(head, sum).size == 10
    })
  })
}

test "nothing can be recorded ahead of time, for a version that doesn't exist" with scenarios {
  play(() => {
    head = signed_in("admin")
    (sum, across) = add_sum_and_across(head)
    for version in [0, 2] {
      expect head.send(record_call(sum, across, "2/5", version: version)) fails e
        and e.kind is :invalid
    }
  })
}

test "an edit from a screen that shows the old question is refused" with scenarios {
  play(() => {
    head = signed_in("admin")
    (sum, across) = add_sum_and_across(head)
    _ = head.send(record_call(sum, across, "2/5"))
    shown = copy page_of(head, sum).wrong_answers[0].shown
    change_question(head, sum, details => details.wording.prompt = "1/2 + 1/4")
    change = Edit.of(shown.attempt, Attempt { answer: "2/6" })
    expect head.send(Server.wrong_answers.update(shown.id, change)) fails e
      and e.message.contains("this answer has been set aside")
  })
}

test "a wrong answer that races a change to its question ends up set aside" with scenarios {
  play(() => {
    (head, ann) = (signed_in("admin"), joined("ann"))
    (sum, across) = add_sum_and_across(head)
    simulate(only: [], () => {
      _ = tasks.map_index(2, i => {
        if i == 0 {
          _ = ann.send(record_call(sum, across, "2/5"))
        } else {
          change_question(head, sum, details => details.wording.prompt = "1/2 + 1/4")
        }
      })

      expect answers_to(ann, sum) == [("2/5", true)]
    })
  })
}

test "of three teachers who record the same thing at once, two are told that it's there"
    with scenarios {
  play(() => {
    (sum, across) = add_sum_and_across(signed_in("admin"))
    teachers = ["ann", "bo", "cy"].map(name => joined(name))
    simulate(only: [], () => {
      replies = tasks.map_index(3, i => teachers[i].post_call(record_call(sum, across, "2/5")))
      expect replies.count(reply => reply.status() == 200) == 1
      expect replies.count(reply => reply.contains("has already recorded 2/5")) == 2
    })
  })
}

test "only its author or a head can change or delete a wrong answer" with scenarios {
  play(() => {
    (ann, bo) = (joined("ann"), joined("bo"))
    (sum, across) = add_sum_and_across(bo)
    _ = ann.send(record_call(sum, across, "2/5"))
    shown = copy page_of(bo, sum).wrong_answers[0].shown
    change = Edit.of(shown.attempt, Attempt { answer: "2/6" })
    expect bo.send(Server.wrong_answers.update(shown.id, change)) fails e and e.kind is :forbidden
    expect bo.send(Server.wrong_answers.delete(Seen.of(shown))) fails e and e.kind is :forbidden
    ann.send(Server.wrong_answers.delete(Seen.of(shown)))
    expect answers_to(ann, sum).is_empty()
  })
}

test "only a head can delete what a colleague's wrong answers would go with" with scenarios {
  play(() => {
    (head, ann, bo) = (signed_in("admin"), joined("ann"), joined("bo"))
    (sum, across) = add_sum_and_across(ann)
    unaware = Server.questions.delete(Seen.of(page_of(head, sum).question))
    _ = bo.send(record_call(sum, across, "2/5"))
    expect head.send(unaware) fails e and e.code == "changed_elsewhere"

    shown = ann.send(Server.misunderstandings.page(across)).misunderstanding
    deleting = Server.misunderstandings.delete(Seen.of(shown))
    for call in [Server.questions.delete(Seen.of(page_of(ann, sum).question)), copy deleting] {
      expect ann.send(call) fails e and e.message.contains("A colleague has recorded")
    }

    head.send(deleting)
    expect answers_to(ann, sum).is_empty()
    expect bo.send(record_call(sum, across, "2/5")) fails e and e.kind is :not_found
  })
}
