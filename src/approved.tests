import calls { Edit }
import server/scenarios { TestClient }
import ./main { play }
import ./questions
import ./helpers/decisions { approve_each_singly, send_back_call, waiting }
import ./helpers/guides { add_sum_and_across }
import ./helpers/users { joined, signed_in }
import ./helpers/writing {
  add_misunderstanding, add_question, add_right_call, change_question, page_of, record_call,
}

with scenarios

fn counted_answers(teacher: TestClient) -> List<Text> {
  whole = teacher.send(Server.approved.whole_guide())
  whole.questions.flat_map(question => question.predictions.map(it => copy it.answer))
}

test "a wrong answer counts once it, its question and its misunderstanding are all approved" {
  play(() => {
    (head, ann) = (signed_in("admin"), joined("ann"))
    waits = each(0..3)
    authors = [0, 1, 2].map(part => if part == waits { copy ann } else { copy head })
    sum = add_question(authors[0], "1/2 + 1/3", "5/6")
    across = add_misunderstanding(authors[1], "Adds across")
    _ = authors[2].send(record_call(sum, across, "2/5"))
    expect counted_answers(ann).is_empty()

    if each(true, false) {
      approve_each_singly(head)
      expect counted_answers(ann) == ["2/5"]
    } else {
      head.send(send_back_call(waiting(head)[0], "No."))
      expect counted_answers(ann).is_empty()
    }
  })
}

test "what's set aside doesn't count, even if a head recorded it" {
  play(() => {
    head = signed_in("admin")
    (sum, across) = add_sum_and_across(head)
    _ = head.send(record_call(sum, across, "2/5"))
    change_question(head, sum, details => details.wording.prompt = "1/2 + 1/4")
    _ = head.send(record_call(sum, add_misunderstanding(head, "Keeps the tops"), "2/6", version: 1))
    expect counted_answers(head).is_empty()

    _ = head.send(record_call(sum, across, "2/6", version: 2))
    expect counted_answers(head) == ["2/6"]
  })
}

test "another right answer counts only if it's approved, and is for the question as it is now" {
  play(() => {
    head = signed_in("admin")
    (id, _) = (add_question(head, "1 + 1", "2"), add_question(head, "Another", "2"))
    _ = head.send(add_right_call(id, "set aside"))
    change_question(head, id, details => details.wording.prompt = "1 plus 1")
    _ = head.send(add_right_call(id, "late"))
    _ = joined("ann").send(add_right_call(id, "waiting", version: 2))
    _ = head.send(add_right_call(id, "two", version: 2))
    whole = head.send(Server.approved.whole_guide())
    expect whole.questions.map(question => question.also_right.join(", ")) == ["two", ""]
    expect page_of(head, id).also_right == ["two"]
  })
}

test "after a crash, a question's old answers count only if it's still the old question" {
  play(() => {
    head = signed_in("admin")
    (sum, across) = add_sum_and_across(head)
    _ = head.send(record_call(sum, across, "2/5"))
    was = page_of(head, sum).question.details
    var now = copy was
    now.wording.prompt = "1/2 + 1/4"
    _ = simulate(() => head.post_call(Server.questions.update(sum, Edit.of(was, now))))

    is_changed = page_of(head, sum).question.details == now
    expect counted_answers(head).size == if is_changed { 0 } else { 1 }
  })
}
