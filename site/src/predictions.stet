// Small views of the approved guide, which several screens use.
import ../../share/guide { Guide, Question }
import ../../share/warnings
import ./typeset { AnswerChip, Math }

pub view QuestionLink(question: Question) {
  <a href="/questions/{question.id}"><Math text={question.wording.prompt}/></a>
}

// Takes the place of a quiz's question that isn't in the approved guide just now.
pub view LeftOut(id: Str) {
  <p class="muted left-out">
    <a href="/questions/{id}">"This question"</a>
    " has been changed, and is left out until a head approves it."
  </p>
}

pub view MisunderstandingLink(guide: Guide, id: Str) {
  <a href="/misunderstandings/{id}">{guide.name_of(id)}</a>
}

// What each of these misunderstandings gives to a question.
pub view WhatEachGives(guide: Guide, question: Question, ids: [Text]) {
  <ul class="gives">
    for id in ids {
      prediction = question.prediction_for(id) else continue
      <li>
        <AnswerChip
          text={prediction.answer}
          is_right={question.wording.is_right(prediction.answer)}
        />
        <MisunderstandingLink guide={guide} id={id}/>
      </li>
    }
  </ul>
}

// Suggests which of `questions` to ask, to find out which of several misunderstandings a student
// has.
pub view TieBreaker(guide: Guide, questions: [Question], ids: [Text]) {
  live best = warnings.best_to_tell_apart(questions, ids)

  <div class="suggestion">
    if @best is some(question) {
      <p>"To tell them apart, ask " <QuestionLink question={question}/></p>
      <WhatEachGives guide={guide} question={question} ids={ids}/>
    } else {
      <p>"No other question in the guide gives them different wrong answers yet."</p>
    }
  </div>
}
