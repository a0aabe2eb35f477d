// What must never happen to a teacher who trusts the warnings. Each rule sets a warning beside what
// grading does, so it fails if either is wrong. Nothing calls these, and `stet prove` proves them.
import ./diagnosis { Response }
import ./warnings

// A student who follows a recorded method never gets past grading without a warning on the
// question.
pub proof fn no_method_slips_through_unwarned(response: Response, id: Str) {
  require response.question.prediction_for(id)?.answer == response.given
  require response.verdict() is not :blank

  claim response.is_explained_by(id)
    or any lucky in warnings.lucky(response.question) { lucky.misunderstanding_id == id }
}

// If grading can put one answer down to either of two methods, a warning names them both.
pub proof fn no_confusion_goes_unwarned(response: Response, first_id: Text, second_id: Text) {
  require first_id != second_id
  require response.is_explained_by(first_id) and response.is_explained_by(second_id)

  claim any clash in warnings.clashes(response.question) {
    clash.misunderstanding_ids.has(first_id) and clash.misunderstanding_ids.has(second_id)
  }

  if response.question.prediction_for(first_id) is some(first)
      and response.question.prediction_for(second_id) is some(second) {
    spec giving = warnings.giving(response.question, first.answer)
    prove giving.has(first) and giving.has(second)
  }
}

// A question that's said to tell two methods apart does so, for a student who follows the first.
pub proof fn a_tie_breaker_breaks_the_tie(response: Response, first_id: Str, second_id: Str) {
  require warnings.tells_apart(response.question, first_id, second_id)
  require response.question.prediction_for(first_id)?.answer == response.given
  require response.verdict() is not :blank

  claim response.is_explained_by(first_id) and not response.is_explained_by(second_id)
}
