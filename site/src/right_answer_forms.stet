// The dialogs that add another right answer and edit one.
import editing { Draft }
import widgets/dialog
import ../../share/invisible { visible }
import ../../share/warnings
import ../../share/wording { Answer }
import ../../src/questions { QuestionPage, ShownQuestion }
import ../../src/right_answers { ListedRightAnswer }
import ./answer_dialog { Asked, NewAnswerDialog, announce }
import ./concern { ConcernNote, rivals_on }
import ./math_fields { AnswerField }
import ./standing { ReapprovalHint }

// `first_answer` is one that was set aside, if that's being checked again.
pub view AddRightAnswer(page: QuestionPage, first_answer: Str = "", on.close) {
  <NewAnswerDialog title="Another right answer" latest={page.question} on.close={on.close()}>
    view answer_form(asked) {
      <AddForm
        key={asked.version}
        page={page}
        asked={asked}
        first_answer={first_answer}
        on.close={await on.close()}
      />
    }
  </NewAnswerDialog>
}

view AddForm(page: QuestionPage, asked: ShownQuestion, first_answer: Str, on.close) {
  var draft =
    Draft<Answer>.blank().preset((edit new) => editing.enter(edit new, visible(first_answer)))

  <form
    edits={edit @draft}
    key={asked.version}
    on.submit={
      announce(await Server.right_answers.add(asked.id, asked.version, form))
      await on.close()
    }
  >
    <AnswerField label="Also right" answer={edit @draft} autofocus/>
    if page.question.version == asked.version {
      <GivenBy page={page} answer={@draft.text()}/>
    }
    <footer>
      <button type="button" on.click={on.close()}>"Cancel"</button>
      <button class="primary">"Add"</button>
    </footer>
  </form>
}

pub view EditRightAnswer(page: QuestionPage, answer: ListedRightAnswer, on.close) {
  var draft = Draft.of(answer.shown.answer)

  <dialog.AlertDialog class="editor" aria-label="Edit right answer" on.close={on.close()}>
    <h2>"Edit right answer"</h2>
    <Asked wording={answer.asked}/>
    <form
      edits={edit @draft}
      key={answer.shown.id}
      on.submit={
        await Server.right_answers.update(answer.shown.id, form)
        on.close()
      }
    >
      <AnswerField label="Also right" answer={edit @draft} autofocus/>
      if not answer.is_set_aside { <GivenBy page={page} answer={@draft.text()}/> }
      <ReapprovalHint standing={answer.standing}/>
      <footer>
        <button type="button" on.click={on.close()}>"Cancel"</button>
        <button class="primary">"Save"</button>
      </footer>
    </form>
  </dialog.AlertDialog>
}

// Names the misunderstandings that give this answer to the question as it is now.
pub view GivenBy(page: QuestionPage, answer: Str) {
  live rivals = rivals_on(page)

  <ConcernNote concern={warnings.concern_if_right(page.question.details.wording, answer, @rivals)}/>
}
