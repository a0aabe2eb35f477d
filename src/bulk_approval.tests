import calls { ExportCall }
import tasks
import server/scenarios { TestClient }
import ./account { joined, signed_in }
import ./approvals { approval, sending_back, waiting }
import ./main { play }
import ./misunderstandings { add_misunderstanding }
import ./people { invited }
import ./questions { add_question, change_question, page_of }
import ./right_answers { adding, deleting }
import ./wrong_answers { change_answer, recording }

with scenarios

pub fn approving(shown: List<Submission>) -> ExportCall<()> {
  Server.bulk_approval.approve(Seen.of(shown))
}

// Hands in an entry of each kind, and returns the question's id.
pub fn hand_in_four(teacher: TestClient) -> Text {
  id = add_question(teacher, "Solve 2x = 10", "5")
  _ = teacher.send(recording(id, add_misunderstanding(teacher, "A"), "8"))
  _ = teacher.send(adding(id, "five"))
  id
}

test "only a head can approve all, and each entry stays its author's" {
  play(() => {
    (head, ann, bo) = (signed_in("admin"), joined("ann"), joined("bo"))
    id = hand_in_four(ann)
    shown = waiting(head)
    for teacher in [copy ann, copy bo] {
      expect teacher.send(approving(shown)) fails e and e.kind is :forbidden
    }

    expect shown.size == 4 and waiting(head) == shown
    head.send(approving(shown))
    page = page_of(ann, id)
    method = ann.send(Server.misunderstandings.page(page.wrong_answers[0].misunderstanding_id))
    standings = [
      page.standing,
      method.standing,
      page.wrong_answers[0].standing,
      page.right_answers[0].standing,
    ]
    expect standings.all(it => it.status is :approved and it.author == "ann" and it.may_change)
  })
}

test "an entry that came in after the head looked stays waiting" {
  play(() => {
    (head, ann) = (signed_in("admin"), joined("ann"))
    _ = hand_in_four(ann)
    shown = waiting(head)
    late = add_question(ann, "1 + 1", "3")
    head.send(approving(shown))
    expect waiting(head).map(it => copy it.id) == [late]
  })
}

type Meanwhile =
  | edited
  | reworded
  | deleted
  | approved
  | sent_back
  | wrong_answer_shared
  | wrong_answer_made_right
  | right_answer_given

test "none is approved if one has changed or gained a warning since the head looked" {
  meanwhile = each(Meanwhile.all)
  play(() => {
    (head, ann, bo) = (signed_in("admin"), joined("ann"), joined("bo"))
    id = hand_in_four(ann)
    shown = waiting(head)
    match meanwhile {
      :edited => change_answer(ann, id, 0, "9")
      :reworded => change_question(ann, id, details => details.wording.prompt = "Solve 3x = 15")
      :deleted => ann.send(deleting(ann, id, 0))
      :approved => head.send(approval(shown[3]))
      :sent_back => head.send(sending_back(shown[3], "No words."))
      :wrong_answer_shared => _ = bo.send(recording(id, add_misunderstanding(bo, "B"), "8.0"))
      :wrong_answer_made_right => _ = head.send(adding(id, "8"))
      :right_answer_given => _ = bo.send(recording(id, add_misunderstanding(bo, "B"), "Five"))
    }

    before = waiting(head)
    expect head.send(approving(shown)) fails e and e.code == "changed_elsewhere"
    expect waiting(head) == before
  })
}

test "if a head approves all while another sends one back, just one of them succeeds" {
  play(() => {
    (first, (second, _), ann) = (signed_in("admin"), invited("cy", :head), joined("ann"))
    id = hand_in_four(ann)
    shown = waiting(first)
    simulate(only: [], () => {
      saved = tasks.map_index(2, i => {
        if i == 0 {
          first.post_call(approving(shown)).status() == 200
        } else {
          second.post_call(sending_back(shown[0], "No.")).status() == 200
        }
      })

      expect saved[0] != saved[1]
      outcome = (page_of(ann, id).standing.status.name, waiting(first).size)
      expect outcome == if saved[0] { ("approved", 0) } else { ("sent_back", 3) }
    })
  })
}
