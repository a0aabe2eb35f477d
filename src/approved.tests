import calls { Edit }
import server/scenarios { TestClient }
import ./account { joined, signed_in }
import ./approvals { approve_all, sending_back, waiting }
import ./main { play }
import ./misunderstandings { add_misunderstanding }
import ./questions { add_question, change_question, page_of }
import ./right_answers { adding }
import ./wrong_answers { add_sum_and_across, recording }

with scenarios

fn counted_answers(teacher: TestClient) -> List<Text> {
  whole = teacher.send(Server.approved.whole_guide())
  whole.questions.flat_map(question => question.predictions.map(it => copy it.answer))
}

test "a wrong answer counts once it, its question and its misunderstanding are all approved" {
  play(() => {
    (head, ann) = (signed_in("admin"), joined("ann"))
    waits = each(0..3)
    authors = [0, 1, 2].map(part => if part == waits { copy ann } else { copy head })
    sum = add_question(authors[0], "1/2 + 1/3", "5/6")
    across = add_misunderstanding(authors[1], "Adds across")
    _ = authors[2].send(recording(sum, across, "2/5"))
    expect counted_answers(ann).is_empty()

    if each(true, false) {
      approve_all(head)
      expect counted_answers(ann) == ["2/5"]
    } else {
      head.send(sending_back(waiting(head)[0], "No."))
      expect counted_answers(ann).is_empty()
    }
  })
}

test "what's set aside doesn't count, even if a head recorded it" {
  play(() => {
    head = signed_in("admin")
    (sum, across) = add_sum_and_across(head)
    _ = head.send(recording(sum, across, "2/5"))
    change_question(head, sum, details => details.wording.prompt = "1/2 + 1/4")
    _ = head.send(recording(sum, add_misunderstanding(head, "Keeps the tops"), "2/6", version: 1))
    expect counted_answers(head).is_empty()

    _ = head.send(recording(sum, across, "2/6", version: 2))
    expect counted_answers(head) == ["2/6"]
  })
}

test "another right answer counts only if it's approved, and is for the question as it is now" {
  play(() => {
    head = signed_in("admin")
    (id, _) = (add_question(head, "1 + 1", "2"), add_question(head, "Another", "2"))
    _ = head.send(adding(id, "set aside"))
    change_question(head, id, details => details.wording.prompt = "1 plus 1")
    _ = head.send(adding(id, "late"))
    _ = joined("ann").send(adding(id, "waiting", version: 2))
    _ = head.send(adding(id, "two", version: 2))
    whole = head.send(Server.approved.whole_guide())
    expect whole.questions.map(question => question.also_right.join(", ")) == ["two", ""]
    expect page_of(head, id).also_right == ["two"]
  })
}

test "after a crash, a question's old answers count only if it's still the old question" {
  play(() => {
    head = signed_in("admin")
    (sum, across) = add_sum_and_across(head)
    _ = head.send(recording(sum, across, "2/5"))
    was = page_of(head, sum).question.details
    var now = copy was
    now.wording.prompt = "1/2 + 1/4"
    _ = simulate(() => head.post_call(Server.questions.update(sum, Edit.of(was, now))))

    is_changed = page_of(head, sum).question.details == now
    expect counted_answers(head).size == if is_changed { 0 } else { 1 }
  })
}
