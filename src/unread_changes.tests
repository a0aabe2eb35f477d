// An entry that changes while a head has Approvals open.
import calls { Edit }
import test_server { NetworkMode }
import test_tabs { BrowserTab, css }
import server/scenarios { TestClient, becomes_true, wait }
import ./entries { Description }
import ./main { play }
import ./misunderstandings
import ./wrong_answers
import ./helpers/decisions { send_back_call, waiting }
import ./helpers/screens { confirm_approve_all }
import ./helpers/users { invited, joined, signed_in }
import ./helpers/writing {
  add_misunderstanding, add_question, add_right_call, change_question, change_right_answer,
  change_wrong_answer, page_of, record_answers,
}

with scenarios, test_tabs

// Hands in 5 for C, which has a warning, and then a question. Returns that question's id.
fn hand_in_two(head: TestClient, ann: TestClient) -> Text {
  record_answers(ann, add_question(head, "Solve 2x = 10", "5"), add_misunderstanding(head, "C"), [
    "5",
  ])
  add_question(ann, "1/2 + 1/3", "5/6")
}

fn change_key(teacher: TestClient, id: Str, answer: Str) {
  change_question(teacher, id, details => details.wording.right_answer = answer)
}

fn approve_the_sum(queue: BrowserTab, is_singly: Bool) {
  if is_singly { queue.click("Approve 1/2 + 1/3") } else { confirm_approve_all(queue) }
}

fn is_told(queue: BrowserTab) -> Bool { queue.has_text(css("body"), "changed since") }

test "a change stops the first press, however old it is and whatever was decided since" {
  (delay, is_singly) = (each(0s, 11m, 1h), each(false, true))
  play(() => {
    (head, ann) = (signed_in("admin"), joined("ann"))
    sum = hand_in_two(head, ann)
    queue = head.open_tab("/approvals")
    change_key(ann, sum, "7")
    if delay > 0s { wait(delay) }
    queue.click("Approve 5 for C")
    expect waiting(head).size == 1 and not is_told(queue)

    approve_the_sum(queue, is_singly)
    expect waiting(head).size == 1 and is_told(queue)

    approve_the_sum(queue, is_singly)
    expect waiting(head).is_empty() and not is_told(queue)
    expect queue.is_visible("Approved 1 entry.") == not is_singly
    expect page_of(ann, sum).question.details.wording.right_answer == "7"
  })
}

test "the first press works if nothing has changed since Approvals was opened" {
  (is_changed_first, is_singly) = (each(false, true), each(false, true))
  play(() => {
    (head, ann) = (signed_in("admin"), joined("ann"))
    sum = hand_in_two(head, ann)
    queue = head.open_tab("/approvals")
    queue.click("Questions")
    if is_changed_first { change_key(ann, sum, "7") }
    queue.click(css("nav a[href='/approvals']"))
    wait(11m)
    queue.click("Approve 5 for C")
    approve_the_sum(queue, is_singly)
    expect waiting(head).is_empty() and not is_told(queue)
  })
}

test "a double click on Approve is one press" {
  play(() => {
    (head, ann) = (signed_in("admin"), joined("ann"))
    sum = add_question(ann, "1/2 + 1/3", "5/6")
    queue = head.open_tab("/approvals")
    change_key(ann, sum, "7")
    wait(15s)
    queue.double_click("Approve 1/2 + 1/3")
    expect waiting(head).size == 1 and is_told(queue)
  })
}

test "Send back is stopped once too, and its dialog keeps the reason" {
  play(() => {
    (head, ann) = (signed_in("admin"), joined("ann"))
    sum = add_question(ann, "1/2 + 1/3", "6/5")
    queue = head.open_tab("/approvals")
    queue.click("Send back 1/2 + 1/3")
    queue.type("What should be fixed?", "Upside down.")
    change_key(ann, sum, "7")
    if each(true, false) { wait(15s) }
    queue.click("Send it back")
    expect is_told(queue) and waiting(head).size == 1
    expect queue.value("What should be fixed?") == "Upside down."

    queue.click("Send it back")
    expect waiting(head).is_empty() and page_of(ann, sum).standing.feedback == "Upside down."
  })
}

// ## Any changes, in any order

// An entry of each kind, and one with a warning. `title_end` is how its buttons' labels end.
table Card         | title_end: Str {
  question         | "1/2 + 1/3"
  misunderstanding | "Guesses"
  wrong_answer     | "for A"
  also_right       | "as also right"
  warned           | "for C"
}

type Pause = no_time | seconds | minutes
type Press = approve(Card) | send_back(Card) | approve_all

// What Ann does, how long the head then takes, and what the head presses. An entry that's changed
// twice is back as it was. With no time, the page hasn't heard of the changes yet.
data Round { changes: Changes, pause: Pause, press: Press }
type Changes = List<Card> where it.size <= 3
type Rounds = List<Round> where it.size <= 5

// The id that each card is changed by, in the order of `Card.all`.
fn hand_in_each(head: TestClient, ann: TestClient) -> List<Text> {
  (half, double) = (add_question(head, "Halve 10", "5"), add_question(head, "Double 1", "2"))
  record_answers(ann, half, add_misunderstanding(head, "A"), ["20"])
  _ = ann.send(add_right_call(half, "five"))
  record_answers(ann, double, add_misunderstanding(head, "C"), ["2"])
  [add_question(ann, "1/2 + 1/3", "5/6"), add_misunderstanding(ann, "Guesses"), half, half, double]
}

fn change_card(ann: TestClient, card: Card, id: Str, is_back: Bool) {
  match card {
    :question => change_key(ann, id, if is_back { "5/6" } else { "7" })
    :misunderstanding => {
      was = ann.send(Server.misunderstandings.page(id)).misunderstanding.description
      now = Description { ..was, advice: if is_back { "" } else { "Ask why." } }
      _ = ann.send(Server.misunderstandings.update(id, Edit.of(was, now)))
    }
    :wrong_answer => change_wrong_answer(ann, id, 0, if is_back { "20" } else { "8" })
    :also_right => change_right_answer(ann, id, 0, if is_back { "five" } else { "V" })
    :warned => change_wrong_answer(ann, id, 0, if is_back { "2" } else { "2.0" })
  }
}

fn button(action: Str, card: Card) -> Text {
  css("button[aria-label^='{action}'][aria-label$='{card.title_end}']")
}

fn press(queue: BrowserTab, pressed: Press) {
  match pressed {
    :approve(card) => queue.click(button("Approve", card))
    :send_back(card) => {
      queue.click(button("Send back", card))
      queue.type("What should be fixed?", "All of it.")
      queue.click("Send it back")
    }
    :approve_all => confirm_approve_all(queue)
  }
}

fn check_rounds(rounds: [Round]) {
  (head, ann) = (signed_in("admin"), joined("ann"))
  ids = hand_in_each(head, ann)
  queue = head.open_tab("/approvals")
  var left: List<Card> = Card.all, untold = Set<Card>(), altered = Set<Card>()
  for round in rounds {
    wait(2s)
    for card in round.changes {
      if not left.has(card) { continue }
      is_back = altered.swap_remove(card)
      if not is_back { altered.add(card) }
      change_card(ann, card, ids[Int(card)], is_back)
      untold.add(card)
    }

    if round.pause is not :no_time {
      wait(if round.pause is :minutes { 11m } else { 5s })
    }

    chosen = left.filter(card => match round.press {
      :approve(only) | :send_back(only) => card == only
      :approve_all => card is not :warned
    })

    if chosen.is_empty() { continue }
    is_stopped = chosen.any(card => untold.has(card))
    press(queue, round.press)
    for card in chosen { _ = untold.swap_remove(card) }
    if not is_stopped { left.retain(card => not chosen.has(card)) }
    expect is_told(queue) == is_stopped and waiting(head).size == left.size
    expect Card.all.filter(card => queue.count(button("Approve", card)) == 1) == left
    if queue.is_visible("Cancel") { queue.click("Cancel") }
  }
}

test "a press is stopped just if it would decide a change that the head hasn't been told of" (
  rounds: Rounds,
) {
  set_time_limit(2m)

  // Ending with every card's own button puts each change that's left to the test.
  last = Card.all.map(card => Round { changes: [], pause: :no_time, press: :approve(card) })
  play(() => check_rounds(rounds + last + last))
}

// ## What "Approve all" would approve

type News = arrival | deletion | new_warning | lost_warning

test "Approve all is stopped once by a colleague's change to what it would approve" {
  (news, delay) = (each(News.all), each(2s, 11m))
  play(() => {
    (head, ann) = (signed_in("admin"), joined("ann"))
    _ = hand_in_two(head, ann)
    id = add_question(head, "Halve 10", "5")
    (first, second) = (add_misunderstanding(head, "A"), add_misunderstanding(head, "B"))
    record_answers(head, id, first, ["8"])
    record_answers(ann, id, second, [if news is :lost_warning { "8" } else { "20" }])
    queue = head.open_tab("/approvals")
    match news {
      :arrival => _ = add_question(ann, "1 + 1", "3")
      :deletion => ann.send(
        Server.wrong_answers.delete(calls.Seen.of(page_of(ann, id).wrong_answers[1].shown))
      )
      :new_warning | :lost_warning => change_wrong_answer(head, id, 0, "20")
    }

    wait(delay)
    queue.click("Approve 5 for C")
    count = waiting(head).size
    confirm_approve_all(queue)
    expect is_told(queue) and waiting(head).size == count

    confirm_approve_all(queue)
    expect not is_told(queue) and waiting(head).size == if news is :new_warning { 1 } else { 0 }
  })
}

// ## Cards that come and go

test "a card that's new, or that this head sent back, isn't stopped until it changes again" {
  (is_changed, is_singly) = (each(false, true), each(false, true))
  play(() => {
    (head, ann) = (signed_in("admin"), joined("ann"))
    queue = head.open_tab("/approvals")
    sum = add_question(ann, "1/2 + 1/3", "6/5")
    wait(5s)
    press(queue, :send_back(:question))
    expect waiting(head).is_empty()
    change_key(ann, sum, "5/6")
    wait(5s)
    if is_changed { change_key(ann, sum, "7") }
    wait(5s)
    approve_the_sum(queue, is_singly)
    expect is_told(queue) == is_changed and waiting(head).is_empty() == not is_changed
  })
}

test "a change isn't forgotten while another head has its card sent back" {
  play(() => {
    (head, (other, _), ann) = (signed_in("admin"), invited("cy", :head), joined("ann"))
    sum = add_question(ann, "1/2 + 1/3", "5/6")
    queue = head.open_tab("/approvals")
    change_key(ann, sum, "7")
    other.send(send_back_call(waiting(other)[0], "Are you sure?"))
    expect becomes_true(15s, () => queue.is_visible("Nothing is waiting."))
    change_question(ann, sum, _ => {})
    wait(5s)
    approve_the_sum(queue, is_singly: each(false, true))
    expect is_told(queue) and waiting(head).size == 1
  })
}

test "a change or a new entry that lands while another decision is on its way isn't missed" {
  (network, is_new) = (each(NetworkMode.late_request(3s), :late_reply(3s)), each(false, true))
  play(() => {
    (head, ann) = (signed_in("admin"), joined("ann"))
    sum = hand_in_two(head, ann)
    queue = head.open_tab("/approvals")
    queue.set_network(network)
    queue.click("Approve 5 for C")
    if is_new { _ = add_question(ann, "1 + 1", "3") } else { change_key(ann, sum, "7") }
    wait(15s)
    confirm_approve_all(queue)
    expect is_told(queue) and waiting(head).size == if is_new { 2 } else { 1 }
    confirm_approve_all(queue)
    expect waiting(head).is_empty()
  })
}

test "a press that never reaches the server doesn't count as telling the head" {
  play(() => {
    (head, ann) = (signed_in("admin"), joined("ann"))
    sum = add_question(ann, "1/2 + 1/3", "5/6")
    queue = head.open_tab("/approvals")
    change_key(ann, sum, "7")
    wait(5s)
    queue.set_network(:offline)
    is_singly = each(false, true)
    approve_the_sum(queue, is_singly)
    wait(1m)
    queue.set_network(:ok)
    wait(1m)
    approve_the_sum(queue, is_singly)
    expect is_told(queue) and waiting(head).size == 1
  })
}
