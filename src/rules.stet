// What the rules in state.stet ask of a row that has changed. Each gets the row as it was and as it
// is, which is none before it's added and after it's removed.
import ./entries { Question, Review, RightAnswer, Slot }

pub fn respects_author(was: Text?, now: Text?, user_id: Str, is_head: Bool) -> Bool {
  author_id = was else return now is none or now == user_id
  (author_id == user_id or is_head) and (now is none or now == author_id)
}

pub fn waits(now: Review?) -> Bool { now is none or now?.status == :waiting }

// A new wording is a new version, and the earlier ones stay as they were.
pub fn keeps_history(was: Question?, now: Question?) -> Bool {
  before = was else return true
  after = now else return true
  if after.wording == before.wording { return after.earlier == before.earlier }
  after.earlier == before.earlier + [before.wording]
}

// Under that rule, a change of wording sets aside each answer that the question had, and no later
// change brings one back, not even to the old wording.
pub proof fn set_aside_for_good(was: Question, now: Question, slot: Slot) {
  require keeps_history(was, now) and slot.version <= was.version()

  claim slot.version <= now.version()
  claim slot.is_set_aside(now) == (slot.is_set_aside(was) or now.wording != was.wording)
}

pub proof fn right_answer_set_aside_for_good(was: Question, now: Question, answer: RightAnswer) {
  require keeps_history(was, now) and answer.version <= was.version()

  claim answer.version <= now.version()
  claim answer.is_set_aside(now) == (answer.is_set_aside(was) or now.wording != was.wording)
}
