// Small views of the approved guide, which several screens use.
import ../../share/guide { Guide, Prediction, Question, misunderstandings_of }
import ../../share/warnings
import ./typeset { AnswerChip, Math }

pub view QuestionLink(question: Question) {
  <a href="/questions/{question.id}"><Math text={question.wording.prompt}/></a>
}

// Takes the place of a quiz's question that isn't in the approved guide just now.
pub view LeftOut(id: Str) {
  <p class="muted left-out">
    <a href="/questions/{id}">"This question"</a>
    " has been changed, and is left out until a head approves it."
  </p>
}

pub view MisunderstandingLink(guide: Guide, id: Str) {
  <a href="/misunderstandings/{id}">{guide.name_of(id)}</a>
}

// Some of a question's predictions, with a line for each misunderstanding.
pub view WhatEachGives(guide: Guide, question: Question, predictions: [Prediction]) {
  <ul class="gives">
    for id in misunderstandings_of(predictions) {
      <li>
        <span class="chips">
          for i, given in predictions.filter(it => it.misunderstanding_id == id) key i {
            <AnswerChip text={given.answer} is_right={question.is_right(given.answer)}/>
          }
        </span>
        <MisunderstandingLink guide={guide} id={id}/>
      </li>
    }
  </ul>
}

// Suggests which of `questions` to ask, to find out which of several misunderstandings a student
// has.
pub view TieBreaker(guide: Guide, questions: [Question], ids: [Text]) {
  live best = warnings.best_to_tell_apart(questions, ids)

  <div class="suggestion">
    if @best is some(question) {
      <p>"To tell them apart, ask " <QuestionLink question={question}/></p>
      <WhatEachGives
        guide={guide}
        question={question}
        predictions={ids.flat_map(id => question.predictions_for(id))}
      />
    } else {
      <p>"No other question in the guide is sure to tell them apart yet."</p>
    }
  </div>
}
