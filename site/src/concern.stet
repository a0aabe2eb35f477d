import icons { Icon }
import ../../share/warnings { Concern, Rival }
import ../../src/questions { QuestionPage }

// The warning beside one answer, if it has one.
pub view ConcernNote(concern: Concern?) {
  found = concern else return

  <p class="caution">
    <Icon name={icons.triangle_alert}/>
    match found {
      :gives_right_answer => "This method gives the right answer, so the question can't catch it."
      :same_as(names) => "The question can't tell this from {quoted(names, " or ")}."
      :given_by(
        names
      ) => "This is given by {quoted(names, " and ")}, which the question can't catch if it's right."
    }
  </p>
}

fn quoted(names: [Text], separator: Str) -> Text { names.map(name => "“{name}”").join(separator) }

// What an answer is compared with: the wrong answers that count, or will once they're approved.
pub fn rivals_on(page: QuestionPage) -> List<Rival> {
  page.wrong_answers
    .filter(it => not it.is_set_aside and it.standing.status is not :sent_back)
    .map(it => Rival { name: it.misunderstanding_name, answer: it.shown.attempt.answer })
}
