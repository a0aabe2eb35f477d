// A question's wrong answers, and the answers of both kinds that have been set aside.
import calls
import icons { Icon }
import widgets/dialog
import ../../share/invisible { visible }
import ../../src/questions { QuestionPage }
import ../../src/wrong_answers { ListedWrongAnswer }
import ./answer_forms { EditAnswer, RecordAnswer, is_in_play }
import ./concern { ConcernNote }
import ./recheck { Progress, Recheck, WasFor }
import ./right_answer_forms { AddRightAnswer }
import ./right_answer_lists { SetAsideRightRow }
import ./standing { Byline, StatusBadge }
import ./typeset { AnswerChip, Math }

pub view WrongAnswers(page: QuestionPage) {
  live current = page.wrong_answers.filter(answer => not answer.is_set_aside)
  var is_recording = false

  // The dialog is drawn here and not in its row, which moves if the question is changed.
  var editing_id: Text? = none

  <section class="current">
    <header>
      <h2>"Wrong answers"</h2>
      <button class="primary" on.click={@is_recording = true}>
        <Icon name={icons.plus}/>"Record a wrong answer"
      </button>
    </header>
    if @current.is_empty() {
      <p class="empty">
        "None yet. Pick a misunderstanding, and work the question as that student would."
      </p>
    }
    <ul class="list answers" tabindex="-1">
      for answer in @current key answer.shown.id {
        <CurrentRow answer={answer} on.edit={@editing_id = copy answer.shown.id}/>
      }
    </ul>
  </section>
  if @is_recording {
    <RecordAnswer page={page} on.close={@is_recording = false}/>
  }
  if page.wrong_answers.first_where(answer => answer.shown.id == @editing_id) is some(answer) {
    <EditAnswer answer={answer} on.close={@editing_id = none}/>
  }
}

view CurrentRow(answer: ListedWrongAnswer, on.edit) {
  live attempt = answer.shown.attempt

  <li>
    <AnswerChip text={@attempt.answer} is_right={answer.concern is some(:gives_right_answer)}/>
    <div class="titled">
      <a href="/misunderstandings/{answer.misunderstanding_id}">{answer.misunderstanding_name}</a>
      if not @attempt.working.is_blank() { <Math text={@attempt.working}/> }
      <small><Byline standing={answer.standing}/></small>
      if answer.standing.feedback is some(reason) {
        <p class="danger prose">"Sent back: {reason}"</p>
      }
    </div>
    if answer.standing.status is not :approved {
      <StatusBadge status={answer.standing.status}/>
    } else if answer.misunderstanding_status is not :approved {
      <span class="badge warning">"Its misunderstanding isn't approved"</span>
    }
    if answer.standing.may_change {
      <button class="ghost icon" aria-label="Edit {title_of(answer)}" on.click={on.edit()}>
        <Icon name={icons.pencil}/>
      </button>
      <DeleteButton answer={answer}/>
    }
    <ConcernNote concern={answer.concern}/>
  </li>
}

pub view SetAsideAnswers(page: QuestionPage) {
  live set_aside = page.wrong_answers.filter(answer => answer.is_set_aside).reversed()
  live set_aside_right = page.right_answers.filter(answer => answer.is_set_aside).reversed()
  var rechecking: ListedWrongAnswer? = none
  var rechecking_right: Text? = none

  if not @set_aside.is_empty() or not @set_aside_right.is_empty() {
    <section class="set-aside">
      <hgroup>
        <h2>"Set aside"</h2>
        <p>"These were worked out before the question changed, so they aren't used in grading."</p>
      </hgroup>
      <ul class="list answers" tabindex="-1">
        for answer in @set_aside_right key answer.shown.id {
          <SetAsideRightRow
            page={page}
            answer={answer}
            on.recheck={@rechecking_right = Text(answer.shown.answer)}
          />
        }
        for answer in @set_aside key answer.shown.id {
          <SetAsideRow
            answer={answer}
            progress={progress_of(page, answer)}
            on.recheck={@rechecking = copy answer}
          />
        }
      </ul>
    </section>
  }
  if @rechecking is not none {
    <RecordAnswer page={page} recheck={@rechecking} on.close={@rechecking = none}/>
  }
  if @rechecking_right is some(answer) {
    <AddRightAnswer page={page} first_answer={answer} on.close={@rechecking_right = none}/>
  }
}

fn progress_of(page: QuestionPage, answer: ListedWrongAnswer) -> Progress {
  group = page.wrong_answers.filter(it => it.misunderstanding_id == answer.misunderstanding_id)
  recheck.progress(
    page.question.details.wording,
    answer.shown.attempt.answer,
    had: group.count(it => it.version == answer.version and it.standing.status is not :sent_back),
    has: group.filter(is_in_play).map(it => Text(it.shown.attempt.answer)),
  )
}

view SetAsideRow(answer: ListedWrongAnswer, progress: Progress, on.recheck) {
  <li>
    <AnswerChip text={answer.shown.attempt.answer}/>
    <div class="titled">
      <a href="/misunderstandings/{answer.misunderstanding_id}">{answer.misunderstanding_name}</a>
      <WasFor asked={answer.asked}/>
    </div>
    <Recheck progress={progress} title={title_of(answer)} on.recheck={on.recheck()}/>
    if answer.standing.may_change { <DeleteButton answer={answer}/> }
  </li>
}

fn title_of(answer: ListedWrongAnswer) -> Text {
  visible("{answer.shown.attempt.answer} for {answer.misunderstanding_name}")
}

view DeleteButton(answer: ListedWrongAnswer) {
  live decision = calls.deciding_on(answer.shown)

  <button
    class="ghost icon"
    aria-label="Delete {title_of(answer)}"
    on.click={
      if await dialog.confirm(
        "Delete this wrong answer?",
        accept: "Delete it",
        is_destructive: true,
      ) {
        await Server.wrong_answers.delete(@decision.seen)
      }
    }
  >
    <Icon name={icons.trash_2}/>
  </button>
}
