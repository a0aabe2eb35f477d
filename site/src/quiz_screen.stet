// One quiz, with the answers to expect. Printing it gives the students' copy.
import calls
import icons { Icon }
import router
import widgets/dialog
import ../../share/guide { Guide }
import ../../src/approved
import ../../src/quizzes { ShownQuiz }
import ./layout { Shell }
import ./predictions { LeftOut, QuestionLink, WhatEachGives }
import ./quiz_report { QuizReport }
import ./typeset { KeyChips }

view QuizScreen(id: Text) at "/quizzes/{id}" in Shell {
  live listed = await Server.quizzes.one(id)
  live guide = await Server.approved.whole_guide()
  live details = @listed.quiz.details

  <title>{@details.title}</title>
  <a class="back for-teachers" href="/"><Icon name={icons.arrow_left}/>"Quizzes"</a>
  <header>
    <hgroup><h1>{@details.title}</h1><p class="for-teachers">"By {@listed.author}"</p></hgroup>
    <div class="row for-teachers">
      if @listed.may_change { <ChangeButtons quiz={@listed.quiz}/> }
      <button on.click={Window.print()}><Icon name={icons.printer}/>"Print for students"</button>
      <a class="button primary" href="/grade/{id}"><Icon name={icons.pen_line}/>"Grade papers"</a>
    </div>
  </header>
  <div class="with-aside">
    <ol class="quiz">
      for i, question_id in @details.question_ids key question_id {
        <li>
          <span class="question-number">{i + 1}</span>
          <QuizQuestion guide={@guide} id={question_id}/>
        </li>
      }
    </ol>
    <aside class="stack for-teachers" aria-label="Check">
      <QuizReport guide={@guide} question_ids={@details.question_ids}/>
    </aside>
  </div>
}

view QuizQuestion(guide: Guide, id: Str) {
  if guide.question(id) is some(question) {
    <div class="stack">
      <div class="prompt">
        <QuestionLink question={question}/>
        <span class="for-teachers">
          <KeyChips answers={question.right_answers()}/>
        </span>
      </div>
      <div class="for-teachers">
        <WhatEachGives guide={guide} question={question} predictions={question.predictions}/>
      </div>
    </div>
  } else {
    <LeftOut id={id}/>
  }
}

view ChangeButtons(quiz: ShownQuiz) {
  live decision = calls.deciding_on(quiz)

  <button
    class="ghost"
    on.click={
      if await dialog.confirm(
        "Delete this quiz?",
        detail: "Its questions stay in the guide.",
        accept: "Delete it",
        is_destructive: true,
      ) {
        await Server.quizzes.delete(@decision.seen)
        router.push("/")
      }
    }
  >
    "Delete"
  </button>
  <a class="button ghost" href="/quizzes/{quiz.id}/edit">"Edit"</a>
}
