// One question, with its right and wrong answers.
import calls
import icons { Icon }
import router
import ../../share/invisible { visible }
import ../../src/questions { QuestionPage }
import ./answer_lists { RightAnswers, SetAsideAnswers, WrongAnswers }
import ./deleting { confirm_delete }
import ./layout { Shell }
import ./question_forms { EditQuestion }
import ./standing { Byline, StandingNotice }
import ./typeset { KeyChips, Math }

view QuestionScreen(id: Text) at "/questions/{id}" in Shell {
  live page = await Server.questions.page(id)
  live wording = @page.question.details.wording

  <title>{visible(@wording.prompt)}</title>
  <a class="back" href="/questions"><Icon name={icons.arrow_left}/>"Questions"</a>
  <header>
    <hgroup>
      <h1><Math text={@wording.prompt}/></h1>
      <p>"{@page.question.details.topic} · " <Byline standing={@page.standing}/></p>
    </hgroup>
    if @page.standing.may_change { <ChangeButtons page={@page}/> }
  </header>
  <StandingNotice standing={@page.standing}/>
  <p class="row answer-key">
    "Right answer"
    <KeyChips answers={[Text(@wording.right_answer)] + @page.also_right}/>
    <small class="muted">"Answers are compared {@wording.matching.label.lower_ascii()}."</small>
  </p>
  <RightAnswers page={@page}/>
  <WrongAnswers page={@page}/>
  <SetAsideAnswers page={@page}/>
}

view ChangeButtons(page: QuestionPage) {
  live decision = calls.deciding_on(page.question)
  var is_editing = false

  <div class="row">
    <button on.click={@is_editing = true}><Icon name={icons.pencil}/>"Edit"</button>
    <button
      class="ghost"
      on.click={
        (wrong, right) = (page.question.wrong_answer_count, page.question.right_answer_count)
        if await confirm_delete("Delete this question?", wrong, right_answer_count: right) {
          await Server.questions.delete(@decision.seen)
          router.push("/questions")
        }
      }
    >
      "Delete"
    </button>
  </div>
  if @is_editing {
    <EditQuestion page={page} on.close={@is_editing = false}/>
  }
}
