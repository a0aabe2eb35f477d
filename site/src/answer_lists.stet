// The three lists on a question's screen. Each draws its dialogs itself and not in a row, since a
// row moves if the question is changed.
import icons { Icon }
import ../../src/questions { QuestionPage }
import ./answer_rows { AnyAnswer, CurrentRow, SetAsideRow, right_row, wrong_row }
import ./concern { ConcernNote }
import ./recheck { progress_of }
import ./right_answer_forms { AddRightAnswer, EditRightAnswer, GivenBy }
import ./wrong_answer_forms { EditWrongAnswer, RecordWrongAnswer }

pub view RightAnswers(page: QuestionPage) {
  live current = page.right_answers.filter(answer => not answer.is_set_aside)
  var is_adding = false
  var editing_id: Text? = none

  <section class="also-right">
    <header>
      <h2>"Also right"</h2>
      <button on.click={@is_adding = true}><Icon name={icons.plus}/>"Add a right answer"</button>
    </header>
    if @current.is_empty() {
      <p class="muted">"None yet. Add any other form that should get a tick."</p>
    }
    <ul class="list answers" tabindex="-1">
      for answer in @current key answer.shown.id {
        row = right_row(answer)
        is_approved = row.standing.status is :approved
        <CurrentRow row={row} is_right={is_approved} on.edit={@editing_id = copy row.id}>
          // Once it counts, the warning is beside the wrong answer that has become lucky.
          if not is_approved { <GivenBy page={page} answer={row.text}/> }
        </CurrentRow>
      }
    </ul>
  </section>
  if @is_adding {
    <AddRightAnswer page={page} on.close={@is_adding = false}/>
  }
  if page.right_answers.first_where(answer => answer.shown.id == @editing_id) is some(answer) {
    <EditRightAnswer page={page} answer={answer} on.close={@editing_id = none}/>
  }
}

pub view WrongAnswers(page: QuestionPage) {
  live current = page.wrong_answers.filter(answer => not answer.is_set_aside)
  var is_recording = false
  var editing_id: Text? = none

  <section class="current">
    <header>
      <h2>"Wrong answers"</h2>
      <button class="primary" on.click={@is_recording = true}>
        <Icon name={icons.plus}/>"Record a wrong answer"
      </button>
    </header>
    if @current.is_empty() {
      <p class="empty">
        "None yet. Pick a misunderstanding, and work the question as that student would."
      </p>
    }
    <ul class="list answers" tabindex="-1">
      for answer in @current key answer.shown.id {
        row = wrong_row(answer)
        is_lucky = answer.concern is some(:gives_right_answer)
        <CurrentRow row={row} is_right={is_lucky} on.edit={@editing_id = copy row.id}>
          <ConcernNote concern={answer.concern}/>
        </CurrentRow>
      }
    </ul>
  </section>
  if @is_recording {
    <RecordWrongAnswer page={page} on.close={@is_recording = false}/>
  }
  if page.wrong_answers.first_where(answer => answer.shown.id == @editing_id) is some(answer) {
    <EditWrongAnswer answer={answer} on.close={@editing_id = none}/>
  }
}

// The other right answers come first, and each kind begins with its newest.
pub view SetAsideAnswers(page: QuestionPage) {
  live rows = page.wrong_answers.map(wrong_row) + page.right_answers.map(right_row)
  live set_aside = @rows.filter(row => row.is_set_aside).reversed()
  var rechecking: AnyAnswer? = none

  if not @set_aside.is_empty() {
    <section class="set-aside">
      <hgroup>
        <h2>"Set aside"</h2>
        <p>"These were worked out before the question changed, so they aren't used in grading."</p>
      </hgroup>
      <ul class="list answers" tabindex="-1">
        for row in @set_aside {
          <SetAsideRow
            row={row}
            progress={progress_of(row, @rows, page.question.details.wording)}
            on.recheck={@rechecking = copy row.answer}
          />
        }
      </ul>
    </section>
  }
  match @rechecking {
    some(:wrong(answer)) => <RecordWrongAnswer
      page={page}
      recheck={answer}
      on.close={@rechecking = none}
    />
    some(:right(answer)) => <AddRightAnswer
      page={page}
      first_answer={answer.shown.answer}
      on.close={@rechecking = none}
    />
    none => {}
  }
}
