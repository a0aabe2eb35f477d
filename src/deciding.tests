// Decisions among other changes, in any order. The search in access.tests can't make a decision
// succeed, since it can't replay the time that's in a Submission.
import calls { Edit, Seen }
import server/scenarios { TestClient }
import ./approvals
import ./entries { Attempt }
import ./main { play }
import ./right_answers
import ./wrong_answers
import ./helpers/decisions { approve_all_call, approve_call, send_back_call, waiting }
import ./helpers/users { joined, signed_in }
import ./helpers/writing {
  add_misunderstanding, add_question, add_right_call, change_question, page_of, record_call,
}

with scenarios

// Each number picks an answer, or a position in a list.
type Step =
  | approve(u8)
  | send_back(u8)
  | approve_all
  | record(u8)
  | add_right(u8)
  | edit_wrong(at: u8, to: u8)
  | edit_right(at: u8, to: u8)
  | delete_wrong(u8)
  | reword

type Steps = List<Step> where it.size <= 20

fn picked<T: Copy>(items: [T], choice: u8) -> T? { copy items.get(choice % max(items.size, 1)) }

// Returns the reply's status, or none if there was nothing to send.
fn take_step(head: TestClient, ann: TestClient, id: Str, method: Str, step: Step) -> Int? {
  page = page_of(ann, id)
  version = page.question.version
  reply = match step {
    :approve(at) => head.post_call(approve_call(try picked(waiting(head), at)))
    :send_back(at) => head.post_call(send_back_call(try picked(waiting(head), at), "No."))
    :approve_all => {
      cards = head.send(Server.approvals.queue()).waiting
      head.post_call(
        approve_all_call(cards.filter(it => it.concern is none).map(it => copy it.submission))
      )
    }
    :record(answer) => ann.post_call(record_call(id, method, "{answer % 24}", version: version))
    :add_right(answer) => ann.post_call(add_right_call(id, "{answer % 24}", version: version))
    :edit_wrong(at, to) => {
      shown = (try picked(page.wrong_answers, at)).shown
      change = Edit.of(shown.attempt, Attempt { answer: "{to % 24}" })
      ann.post_call(Server.wrong_answers.update(shown.id, change))
    }
    :edit_right(at, to) => {
      shown = (try picked(page.right_answers, at)).shown
      ann.post_call(Server.right_answers.update(shown.id, Edit.of(shown.answer, "{to % 24}")))
    }
    :delete_wrong(at) => {
      ann.post_call(
        Server.wrong_answers.delete(Seen.of((try picked(page.wrong_answers, at)).shown))
      )
    }
    :reword => {
      change_question(ann, id, details => details.wording.prompt = "Question {version + 1}")
      return none
    }
  }

  reply.status()
}

test "a fair decision is always accepted, and nothing that follows breaks a rule" (steps: Steps) {
  set_time_limit(2m)
  play(() => {
    (head, ann) = (signed_in("admin"), joined("ann"))
    (id, method) = (add_question(ann, "Question 1", "0"), add_misunderstanding(ann, "A"))

    // Both groups start full.
    for answer in 1..=10 {
      _ = ann.send(record_call(id, method, "{answer}"))
      _ = ann.send(add_right_call(id, "{answer + 9}"))
    }

    for step in steps {
      status = take_step(head, ann, id, method, step) else continue
      is_decision = step is :approve(_) | :send_back(_) | :approve_all
      expect status == 200 or (status == 400 and not is_decision)
    }
  })
}
