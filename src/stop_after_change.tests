// A head never decides a change that they haven't been told of. This has all of that rule, for
// Approve, Send back and "Approve all".
import calls { Edit }
import test_server { NetworkMode }
import test_tabs { BrowserTab, css }
import server/scenarios { TestClient, becomes_true, wait }
import ./entries { Description }
import ./main { play }
import ./misunderstandings
import ./wrong_answers
import ./helpers/decisions { approve_all_call, approve_call, send_back_call, waiting }
import ./helpers/guides { add_sum_and_across, hand_in_four }
import ./helpers/screens { confirm_approve_all, press_approve_all }
import ./helpers/users { invited, joined, signed_in }
import ./helpers/writing {
  add_misunderstanding, add_question, add_right_call, change_question, change_right_answer,
  change_wrong_answer, delete_right_call, page_of, record_answers, record_call,
}

with scenarios, test_tabs

// Hands in 5 for C, which has a warning, and then a question. Returns that question's id.
fn hand_in_two(head: TestClient, ann: TestClient) -> Text {
  record_answers(ann, add_question(head, "Solve 2x = 10", "5"), add_misunderstanding(head, "C"), [
    "5",
  ])
  add_question(ann, "1/2 + 1/3", "5/6")
}

fn change_key(teacher: TestClient, id: Str, answer: Str) {
  change_question(teacher, id, details => details.wording.right_answer = answer)
}

fn approve_the_sum(queue: BrowserTab, is_singly: Bool) {
  if is_singly { queue.click("Approve 1/2 + 1/3") } else { confirm_approve_all(queue) }
}

fn is_told(queue: BrowserTab) -> Bool { queue.has_text(css("body"), "changed since") }

// ## On the server

test "a head can't approve what has changed since they saw it" {
  play(() => {
    (head, ann) = (signed_in("admin"), joined("ann"))
    (sum, across) = add_sum_and_across(ann)
    _ = ann.send(record_call(sum, across, "2/5"))
    seen = waiting(head)
    change_question(ann, sum, details => details.wording.prompt = "1/2 + 1/4")
    expect head.send(approve_call(seen[0])) fails e and e.code == "changed_elsewhere"
    expect head.send(approve_call(seen[2])) fails e and e.message.contains("set aside")
    expect waiting(head).map(it => copy it.id) == [across, sum]
  })
}

test "a head can't approve a right answer that has been changed or set aside since they saw it" {
  play(() => {
    (head, ann) = (signed_in("admin"), joined("ann"))
    id = add_question(head, "1 + 1", "2")
    _ = ann.send(add_right_call(id, "two"))
    first = approve_call(waiting(head)[0])
    change_right_answer(ann, id, 0, "three")
    expect head.send(first) fails e and e.code == "changed_elsewhere"

    second = approve_call(waiting(head)[0])
    for prompt in ["1 + 2", "1 + 1"] {
      change_question(head, id, details => details.wording.prompt = prompt)
      expect head.send(second) fails e and e.message.contains("set aside")
      expect waiting(head).is_empty()
    }
  })
}

test "an entry that came in after the head looked stays waiting" {
  play(() => {
    (head, ann) = (signed_in("admin"), joined("ann"))
    _ = hand_in_four(ann)
    shown = waiting(head)
    late = add_question(ann, "1 + 1", "3")
    head.send(approve_all_call(shown))
    expect waiting(head).map(it => copy it.id) == [late]
  })
}

type Meanwhile =
  | edited
  | reworded
  | deleted
  | approved
  | sent_back
  | wrong_answer_shared
  | wrong_answer_made_right
  | right_answer_given

test "none is approved if one has changed or gained a warning since the head looked" {
  meanwhile = each(Meanwhile.all)
  play(() => {
    (head, ann, bo) = (signed_in("admin"), joined("ann"), joined("bo"))
    id = hand_in_four(ann)
    shown = waiting(head)
    match meanwhile {
      :edited => change_wrong_answer(ann, id, 0, "9")
      :reworded => change_question(ann, id, details => details.wording.prompt = "Solve 3x = 15")
      :deleted => ann.send(delete_right_call(ann, id, 0))
      :approved => head.send(approve_call(shown[3]))
      :sent_back => head.send(send_back_call(shown[3], "No words."))
      :wrong_answer_shared => _ = bo.send(record_call(id, add_misunderstanding(bo, "B"), "8.0"))
      :wrong_answer_made_right => _ = head.send(add_right_call(id, "8"))
      :right_answer_given => _ = bo.send(record_call(id, add_misunderstanding(bo, "B"), "Five"))
    }

    before = waiting(head)
    expect head.send(approve_all_call(shown)) fails e and e.code == "changed_elsewhere"
    expect waiting(head) == before
  })
}

// ## On the Approvals screen

test "Approve is stopped once if the entry changes while the head is looking at it" {
  play(() => {
    ann = joined("ann")
    sum = add_question(ann, "1/2 + 1/3", "5/6")
    queue = signed_in("admin").open_tab("/approvals")
    change_question(ann, sum, details => details.wording.right_answer = "7")
    expect becomes_true(15s, () => queue.texts(css(".waiting .answer")) == ["7"])
    queue.click("Approve 1/2 + 1/3")
    expect queue.has_text(css("body"), "has changed since")
    expect page_of(ann, sum).standing.status is :waiting
  })
}

test "a change stops the first press, however old it is and whatever was decided since" {
  (delay, is_singly) = (each(0s, 11m, 1h), each(false, true))
  play(() => {
    (head, ann) = (signed_in("admin"), joined("ann"))
    sum = hand_in_two(head, ann)
    queue = head.open_tab("/approvals")
    change_key(ann, sum, "7")
    if delay > 0s { wait(delay) }
    queue.click("Approve 5 for C")
    expect waiting(head).size == 1 and not is_told(queue)

    approve_the_sum(queue, is_singly)
    expect waiting(head).size == 1 and is_told(queue)

    approve_the_sum(queue, is_singly)
    expect waiting(head).is_empty() and not is_told(queue)
    expect queue.is_visible("Approved 1 entry.") == not is_singly
    expect page_of(ann, sum).question.details.wording.right_answer == "7"
  })
}

test "the first press works if nothing has changed since Approvals was opened" {
  (is_changed_first, is_singly) = (each(false, true), each(false, true))
  play(() => {
    (head, ann) = (signed_in("admin"), joined("ann"))
    sum = hand_in_two(head, ann)
    queue = head.open_tab("/approvals")
    queue.click("Questions")
    if is_changed_first { change_key(ann, sum, "7") }
    queue.click(css("nav a[href='/approvals']"))
    wait(11m)
    queue.click("Approve 5 for C")
    approve_the_sum(queue, is_singly)
    expect waiting(head).is_empty() and not is_told(queue)
  })
}

test "a double click on Approve is one press" {
  play(() => {
    (head, ann) = (signed_in("admin"), joined("ann"))
    sum = add_question(ann, "1/2 + 1/3", "5/6")
    queue = head.open_tab("/approvals")
    change_key(ann, sum, "7")
    wait(15s)
    queue.double_click("Approve 1/2 + 1/3")
    expect waiting(head).size == 1 and is_told(queue)
  })
}

test "Send back is stopped once too, and its dialog keeps the reason" {
  play(() => {
    (head, ann) = (signed_in("admin"), joined("ann"))
    sum = add_question(ann, "1/2 + 1/3", "6/5")
    queue = head.open_tab("/approvals")
    queue.click("Send back 1/2 + 1/3")
    queue.type("What should be fixed?", "Upside down.")
    change_key(ann, sum, "7")
    if each(true, false) { wait(15s) }
    queue.click("Send it back")
    expect is_told(queue) and waiting(head).size == 1
    expect queue.value("What should be fixed?") == "Upside down."

    queue.click("Send it back")
    expect waiting(head).is_empty() and page_of(ann, sum).standing.feedback == "Upside down."
  })
}

// ## Any changes, in any order

// An entry of each kind, and one with a warning. `title_end` is how its buttons' labels end.
table Card         | title_end: Str {
  question         | "1/2 + 1/3"
  misunderstanding | "Guesses"
  wrong_answer     | "for A"
  also_right       | "as also right"
  warned           | "for C"
}

type Pause = no_time | seconds | minutes
type Press = approve(Card) | send_back(Card) | approve_all

// What Ann does, how long the head then takes, and what the head presses. An entry that's changed
// twice is back as it was. With no time, the page hasn't heard of the changes yet.
data Round { changes: Changes, pause: Pause, press: Press }
type Changes = List<Card> where it.size <= 3
type Rounds = List<Round> where it.size <= 5

// The id that each card is changed by, in the order of `Card.all`.
fn hand_in_each(head: TestClient, ann: TestClient) -> List<Text> {
  (half, double) = (add_question(head, "Halve 10", "5"), add_question(head, "Double 1", "2"))
  record_answers(ann, half, add_misunderstanding(head, "A"), ["20"])
  _ = ann.send(add_right_call(half, "five"))
  record_answers(ann, double, add_misunderstanding(head, "C"), ["2"])
  [add_question(ann, "1/2 + 1/3", "5/6"), add_misunderstanding(ann, "Guesses"), half, half, double]
}

fn change_card(ann: TestClient, card: Card, id: Str, is_back: Bool) {
  match card {
    :question => change_key(ann, id, if is_back { "5/6" } else { "7" })
    :misunderstanding => {
      was = ann.send(Server.misunderstandings.page(id)).misunderstanding.description
      now = Description { ..was, advice: if is_back { "" } else { "Ask why." } }
      _ = ann.send(Server.misunderstandings.update(id, Edit.of(was, now)))
    }
    :wrong_answer => change_wrong_answer(ann, id, 0, if is_back { "20" } else { "8" })
    :also_right => change_right_answer(ann, id, 0, if is_back { "five" } else { "V" })
    :warned => change_wrong_answer(ann, id, 0, if is_back { "2" } else { "2.0" })
  }
}

fn button(action: Str, card: Card) -> Text {
  css("button[aria-label^='{action}'][aria-label$='{card.title_end}']")
}

fn press(queue: BrowserTab, pressed: Press) {
  match pressed {
    :approve(card) => queue.click(button("Approve", card))
    :send_back(card) => {
      queue.click(button("Send back", card))
      queue.type("What should be fixed?", "All of it.")
      queue.click("Send it back")
    }
    :approve_all => confirm_approve_all(queue)
  }
}

fn check_rounds(rounds: [Round]) {
  (head, ann) = (signed_in("admin"), joined("ann"))
  ids = hand_in_each(head, ann)
  queue = head.open_tab("/approvals")
  var left: List<Card> = Card.all, untold = Set<Card>(), altered = Set<Card>()
  for round in rounds {
    wait(2s)
    for card in round.changes {
      if not left.has(card) { continue }
      is_back = altered.swap_remove(card)
      if not is_back { altered.add(card) }
      change_card(ann, card, ids[Int(card)], is_back)
      untold.add(card)
    }

    if round.pause is not :no_time {
      wait(if round.pause is :minutes { 11m } else { 5s })
    }

    chosen = left.filter(card => match round.press {
      :approve(only) | :send_back(only) => card == only
      :approve_all => card is not :warned
    })

    if chosen.is_empty() { continue }
    is_stopped = chosen.any(card => untold.has(card))
    press(queue, round.press)
    for card in chosen { _ = untold.swap_remove(card) }
    if not is_stopped { left.retain(card => not chosen.has(card)) }
    expect is_told(queue) == is_stopped and waiting(head).size == left.size
    expect Card.all.filter(card => queue.count(button("Approve", card)) == 1) == left
    if queue.is_visible("Cancel") { queue.click("Cancel") }
  }
}

test "a press is stopped just if it would decide a change that the head hasn't been told of" (
  rounds: Rounds,
) {
  set_time_limit(2m)

  // Ending with every card's own button puts each change that's left to the test.
  last = Card.all.map(card => Round { changes: [], pause: :no_time, press: :approve(card) })
  play(() => check_rounds(rounds + last + last))
}

// ## What "Approve all" would approve

test "the head's own single decisions don't stop Approve all, and can clear a warning" {
  play(() => {
    (head, ann) = (signed_in("admin"), joined("ann"))
    record_answers(ann, hand_in_four(ann), add_misunderstanding(head, "B"), ["8"])
    queue = head.open_tab("/approvals")
    queue.click("Approve A")
    queue.click("Send back 8 for B")
    queue.type("What should be fixed?", "B gives 12.")
    queue.click("Send it back")
    queue.click("Approve all")
    queue.click("Approve 3 entries")
    expect queue.is_visible("Approved 3 entries.") and waiting(head).is_empty()
  })
}

test "Approve all is stopped once if an entry changes, before or while the head is asked" {
  is_asked_first = each(false, true)
  play(() => {
    (head, ann) = (signed_in("admin"), joined("ann"))
    id = add_question(ann, "1/2 + 1/3", "5/6")
    _ = add_misunderstanding(ann, "A")
    queue = head.open_tab("/approvals")
    if is_asked_first { queue.click("Approve all") }
    change_question(ann, id, details => details.wording.right_answer = "7")
    wait(15s)
    if not is_asked_first { queue.click("Approve all") }
    queue.click("Approve 2 entries")
    expect queue.has_text(css("body"), "changed since") and waiting(head).size == 2
    expect not queue.has_text(css("body"), "Approved")

    queue.click("Approve all")
    queue.click("Approve 2 entries")
    expect queue.is_visible("Approved 2 entries.") and waiting(head).is_empty()
  })
}

test "an entry that comes in while the head is asked isn't approved unseen" {
  play(() => {
    (head, ann) = (signed_in("admin"), joined("ann"))
    _ = hand_in_four(ann)
    queue = head.open_tab("/approvals")
    queue.click("Approve all")
    _ = add_question(ann, "1 + 1", "3")
    wait(15s)
    queue.click("Approve 4 entries")
    expect queue.has_text(css("body"), "changed since") and waiting(head).size == 5
    expect press_approve_all(queue)[0] == "Approve 5 entries?"
  })
}

type News = arrival | deletion | new_warning | lost_warning

test "Approve all is stopped once by a colleague's change to what it would approve" {
  (news, delay) = (each(News.all), each(2s, 11m))
  play(() => {
    (head, ann) = (signed_in("admin"), joined("ann"))
    _ = hand_in_two(head, ann)
    id = add_question(head, "Halve 10", "5")
    (first, second) = (add_misunderstanding(head, "A"), add_misunderstanding(head, "B"))
    record_answers(head, id, first, ["8"])
    record_answers(ann, id, second, [if news is :lost_warning { "8" } else { "20" }])
    queue = head.open_tab("/approvals")
    match news {
      :arrival => _ = add_question(ann, "1 + 1", "3")
      :deletion => ann.send(
        Server.wrong_answers.delete(calls.Seen.of(page_of(ann, id).wrong_answers[1].shown))
      )
      :new_warning | :lost_warning => change_wrong_answer(head, id, 0, "20")
    }

    wait(delay)
    queue.click("Approve 5 for C")
    count = waiting(head).size
    confirm_approve_all(queue)
    expect is_told(queue) and waiting(head).size == count

    confirm_approve_all(queue)
    expect not is_told(queue) and waiting(head).size == if news is :new_warning { 1 } else { 0 }
  })
}

// ## Cards that come and go

test "a card that's new, or that this head sent back, isn't stopped until it changes again" {
  (is_changed, is_singly) = (each(false, true), each(false, true))
  play(() => {
    (head, ann) = (signed_in("admin"), joined("ann"))
    queue = head.open_tab("/approvals")
    sum = add_question(ann, "1/2 + 1/3", "6/5")
    wait(5s)
    press(queue, :send_back(:question))
    expect waiting(head).is_empty()
    change_key(ann, sum, "5/6")
    wait(5s)
    if is_changed { change_key(ann, sum, "7") }
    wait(5s)
    approve_the_sum(queue, is_singly)
    expect is_told(queue) == is_changed and waiting(head).is_empty() == not is_changed
  })
}

test "a change isn't forgotten while another head has its card sent back" {
  play(() => {
    (head, (other, _), ann) = (signed_in("admin"), invited("cy", :head), joined("ann"))
    sum = add_question(ann, "1/2 + 1/3", "5/6")
    queue = head.open_tab("/approvals")
    change_key(ann, sum, "7")
    other.send(send_back_call(waiting(other)[0], "Are you sure?"))
    expect becomes_true(15s, () => queue.is_visible("Nothing is waiting."))
    change_question(ann, sum, _ => {})
    wait(5s)
    approve_the_sum(queue, is_singly: each(false, true))
    expect is_told(queue) and waiting(head).size == 1
  })
}

test "a change or a new entry that lands while another decision is on its way isn't missed" {
  (network, is_new) = (each(NetworkMode.late_request(3s), :late_reply(3s)), each(false, true))
  play(() => {
    (head, ann) = (signed_in("admin"), joined("ann"))
    sum = hand_in_two(head, ann)
    queue = head.open_tab("/approvals")
    queue.set_network(network)
    queue.click("Approve 5 for C")
    if is_new { _ = add_question(ann, "1 + 1", "3") } else { change_key(ann, sum, "7") }
    wait(15s)
    confirm_approve_all(queue)
    expect is_told(queue) and waiting(head).size == if is_new { 2 } else { 1 }
    confirm_approve_all(queue)
    expect waiting(head).is_empty()
  })
}

test "a press that never reaches the server doesn't count as telling the head" {
  play(() => {
    (head, ann) = (signed_in("admin"), joined("ann"))
    sum = add_question(ann, "1/2 + 1/3", "5/6")
    queue = head.open_tab("/approvals")
    change_key(ann, sum, "7")
    wait(5s)
    queue.set_network(:offline)
    is_singly = each(false, true)
    approve_the_sum(queue, is_singly)
    wait(1m)
    queue.set_network(:ok)
    wait(1m)
    approve_the_sum(queue, is_singly)
    expect is_told(queue) and waiting(head).size == 1
  })
}
