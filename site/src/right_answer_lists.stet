// A question's other right answers, and those that have been set aside.
import calls
import icons { Icon }
import widgets/dialog
import ../../share/invisible { visible }
import ../../src/questions { QuestionPage }
import ../../src/right_answers { ListedRightAnswer }
import ./recheck { Progress, Recheck, WasFor }
import ./right_answer_forms { AddRightAnswer, EditRightAnswer, GivenBy }
import ./standing { Byline, StatusBadge }
import ./typeset { AnswerChip }

pub view RightAnswers(page: QuestionPage) {
  live current = page.right_answers.filter(answer => not answer.is_set_aside)
  var is_adding = false

  // The dialog is drawn here and not in its row, which moves if the question is changed.
  var editing_id: Text? = none

  <section class="also-right">
    <header>
      <h2>"Also right"</h2>
      <button on.click={@is_adding = true}><Icon name={icons.plus}/>"Add a right answer"</button>
    </header>
    if @current.is_empty() {
      <p class="muted">"None yet. Add any other form that should get a tick."</p>
    }
    <ul class="list answers" tabindex="-1">
      for answer in @current key answer.shown.id {
        <CurrentRow page={page} answer={answer} on.edit={@editing_id = copy answer.shown.id}/>
      }
    </ul>
  </section>
  if @is_adding {
    <AddRightAnswer page={page} on.close={@is_adding = false}/>
  }
  if page.right_answers.first_where(answer => answer.shown.id == @editing_id) is some(answer) {
    <EditRightAnswer page={page} answer={answer} on.close={@editing_id = none}/>
  }
}

view CurrentRow(page: QuestionPage, answer: ListedRightAnswer, on.edit) {
  live is_approved = answer.standing.status is :approved

  <li>
    <AnswerChip text={answer.shown.answer} is_right={@is_approved}/>
    <div class="titled">
      <small><Byline standing={answer.standing}/></small>
      if answer.standing.feedback is some(reason) {
        <p class="danger prose">"Sent back: {reason}"</p>
      }
    </div>
    if not @is_approved { <StatusBadge status={answer.standing.status}/> }
    if answer.standing.may_change {
      <button class="ghost icon" aria-label="Edit {title_of(answer)}" on.click={on.edit()}>
        <Icon name={icons.pencil}/>
      </button>
      <DeleteButton answer={answer}/>
    }
    // Once it counts, the warning is beside the wrong answer that has become lucky.
    if not @is_approved { <GivenBy page={page} answer={answer.shown.answer}/> }
  </li>
}

pub view SetAsideRightRow(page: QuestionPage, answer: ListedRightAnswer, on.recheck) {
  <li>
    <AnswerChip text={answer.shown.answer}/>
    <div class="titled"><strong>"Also right"</strong> <WasFor asked={answer.asked}/></div>
    <Recheck
      progress={progress_of(page, answer)}
      title={title_of(answer)}
      on.recheck={on.recheck()}
    />
    if answer.standing.may_change { <DeleteButton answer={answer}/> }
  </li>
}

fn progress_of(page: QuestionPage, answer: ListedRightAnswer) -> Progress {
  group = page.right_answers.filter(it => it.standing.status is not :sent_back)
  recheck.progress(
    page.question.details.wording,
    answer.shown.answer,
    had: group.count(it => it.version == answer.version),
    has: group.filter(it => not it.is_set_aside).map(it => Text(it.shown.answer)),
  )
}

fn title_of(answer: ListedRightAnswer) -> Text { "{visible(answer.shown.answer)} as also right" }

view DeleteButton(answer: ListedRightAnswer) {
  live decision = calls.deciding_on(answer.shown)

  <button
    class="ghost icon"
    aria-label="Delete {title_of(answer)}"
    on.click={
      if await dialog.confirm(
        "Delete this right answer?",
        accept: "Delete it",
        is_destructive: true,
      ) {
        await Server.right_answers.delete(@decision.seen)
      }
    }
  >
    <Icon name={icons.trash_2}/>
  </button>
}
