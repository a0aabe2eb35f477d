// What must never happen to a teacher who trusts the warnings. Each rule sets a warning beside what
// grading does, so it fails if either is wrong. Nothing calls these, and `stet prove` proves them.
import ./diagnosis { Response }
import ./warnings

// A student who follows a recorded method never gets past grading without a warning on the
// question.
pub proof fn no_method_slips_through_unwarned(response: Response, id: Text) {
  require response.question.gives(id, response.given)
  require response.verdict() is not :blank

  claim response.is_explained_by(id) or warnings.lucky(response.question).has(id)
}

// If grading can put one answer down to either of two methods, a warning names them both.
pub proof fn no_confusion_goes_unwarned(response: Response, first_id: Text, second_id: Text) {
  require first_id != second_id
  require response.is_explained_by(first_id) and response.is_explained_by(second_id)

  claim any clash in warnings.clashes(response.question) {
    clash.misunderstanding_ids.has(first_id) and clash.misunderstanding_ids.has(second_id)
  }
}

// A question that's said to tell two methods apart does so. Whichever of their answers a student
// writes, it's wrong, and just one of the two explains it.
pub proof fn a_tie_breaker_breaks_the_tie(response: Response, first_id: Str, second_id: Str) {
  spec follows_first = response.question.gives(first_id, response.given)
  spec follows_second = response.question.gives(second_id, response.given)

  require warnings.tells_apart(response.question, first_id, second_id)
  require (follows_first or follows_second) and response.verdict() is not :blank

  claim response.verdict() is :wrong and follows_first != follows_second
  claim response.is_explained_by(first_id) == follows_first
  claim response.is_explained_by(second_id) == follows_second
}

// A question that's said to catch a method does so, whichever of its answers a student writes.
pub proof fn a_catch_never_gets_a_tick(response: Response, id: Str) {
  require warnings.catches(response.question, id) and response.question.gives(id, response.given)
  require response.verdict() is not :blank

  claim response.verdict() is :wrong and response.is_explained_by(id)
}
