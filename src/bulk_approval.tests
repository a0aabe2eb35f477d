import calls
import tasks
import server/scenarios
import ./main { play }
import ./misunderstandings
import ./helpers/decisions { approve_all_call, approve_call, send_back_call, waiting }
import ./helpers/guides { hand_in_four }
import ./helpers/users { invited, joined, signed_in }
import ./helpers/writing {
  add_misunderstanding, add_question, add_right_call, change_question, change_wrong_answer,
  delete_right_call, page_of, record_call,
}

with scenarios

test "only a head can approve all, and each entry stays its author's" {
  play(() => {
    (head, ann, bo) = (signed_in("admin"), joined("ann"), joined("bo"))
    id = hand_in_four(ann)
    shown = waiting(head)
    for teacher in [copy ann, copy bo] {
      expect teacher.send(approve_all_call(shown)) fails e and e.kind is :forbidden
    }

    expect shown.size == 4 and waiting(head) == shown
    head.send(approve_all_call(shown))
    page = page_of(ann, id)
    method = ann.send(Server.misunderstandings.page(page.wrong_answers[0].misunderstanding_id))
    standings = [
      page.standing,
      method.standing,
      page.wrong_answers[0].standing,
      page.right_answers[0].standing,
    ]
    expect standings.all(it => it.status is :approved and it.author == "ann" and it.may_change)
  })
}

test "an entry that came in after the head looked stays waiting" {
  play(() => {
    (head, ann) = (signed_in("admin"), joined("ann"))
    _ = hand_in_four(ann)
    shown = waiting(head)
    late = add_question(ann, "1 + 1", "3")
    head.send(approve_all_call(shown))
    expect waiting(head).map(it => copy it.id) == [late]
  })
}

type Meanwhile =
  | edited
  | reworded
  | deleted
  | approved
  | sent_back
  | wrong_answer_shared
  | wrong_answer_made_right
  | right_answer_given

test "none is approved if one has changed or gained a warning since the head looked" {
  meanwhile = each(Meanwhile.all)
  play(() => {
    (head, ann, bo) = (signed_in("admin"), joined("ann"), joined("bo"))
    id = hand_in_four(ann)
    shown = waiting(head)
    match meanwhile {
      :edited => change_wrong_answer(ann, id, 0, "9")
      :reworded => change_question(ann, id, details => details.wording.prompt = "Solve 3x = 15")
      :deleted => ann.send(delete_right_call(ann, id, 0))
      :approved => head.send(approve_call(shown[3]))
      :sent_back => head.send(send_back_call(shown[3], "No words."))
      :wrong_answer_shared => _ = bo.send(record_call(id, add_misunderstanding(bo, "B"), "8.0"))
      :wrong_answer_made_right => _ = head.send(add_right_call(id, "8"))
      :right_answer_given => _ = bo.send(record_call(id, add_misunderstanding(bo, "B"), "Five"))
    }

    before = waiting(head)
    expect head.send(approve_all_call(shown)) fails e and e.code == "changed_elsewhere"
    expect waiting(head) == before
  })
}

test "if a head approves all while another sends one back, just one of them succeeds" {
  play(() => {
    (first, (second, _), ann) = (signed_in("admin"), invited("cy", :head), joined("ann"))
    id = hand_in_four(ann)
    shown = waiting(first)
    simulate(only: [], () => {
      saved = tasks.map_index(2, i => {
        if i == 0 {
          first.post_call(approve_all_call(shown)).status() == 200
        } else {
          second.post_call(send_back_call(shown[0], "No.")).status() == 200
        }
      })

      expect saved[0] != saved[1]
      outcome = (page_of(ann, id).standing.status.name, waiting(first).size)
      expect outcome == if saved[0] { ("approved", 0) } else { ("sent_back", 3) }
    })
  })
}
