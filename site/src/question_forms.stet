// The dialogs that add a question and edit one.
import editing { Draft }
import router
import widgets/dialog
import ../../share/answers { Matching }
import ../../src/questions { QuestionDetails, QuestionPage }
import ./deleting { counted_answers }
import ./math_fields { AnswerField, PromptField }
import ./standing { ReapprovalHint }
import ./topic_field { TopicField }

pub view NewQuestion(on.close) {
  var draft = Draft<QuestionDetails>.blank()

  <dialog.AlertDialog class="editor" aria-label="New question" on.close={on.close()}>
    <h2>"New question"</h2>
    <form
      edits={edit @draft}
      key={1}
      on.submit={
        id = await Server.questions.add(form)
        router.push("/questions/{id}")
      }
    >
      <QuestionFields draft={edit @draft}/>
      <footer>
        <button type="button" on.click={on.close()}>"Cancel"</button>
        <button class="primary">"Add"</button>
      </footer>
    </form>
  </dialog.AlertDialog>
}

pub view EditQuestion(page: QuestionPage, on.close) {
  var draft = Draft.of(page.question.details)
  live is_reworded = @draft.wording.value() != page.question.details.wording
  live at_stake = counted_answers(
    wrong: page.wrong_answers.count(answer => not answer.is_set_aside),
    right: page.right_answers.count(answer => not answer.is_set_aside),
  )

  <dialog.AlertDialog class="editor" aria-label="Edit question" on.close={on.close()}>
    <h2>"Edit question"</h2>
    <form
      edits={edit @draft}
      key={page.question.id}
      on.submit={
        await Server.questions.update(page.question.id, form)
        on.close()
      }
    >
      <QuestionFields draft={edit @draft}/>
      if @is_reworded and not @at_stake.is_empty() {
        <p class="alert warning" role="status">
          "Saving this sets aside its {@at_stake}. You can then check each one again."
        </p>
      }
      <ReapprovalHint standing={page.standing}/>
      <footer>
        <button type="button" on.click={on.close()}>"Cancel"</button>
        <button class="primary">"Save"</button>
      </footer>
    </form>
  </dialog.AlertDialog>
}

view QuestionFields(edit draft: Draft<QuestionDetails>) {
  <PromptField prompt={edit @draft.wording.prompt}/>
  <div class="columns">
    <AnswerField
      label="Right answer"
      answer={edit @draft.wording.right_answer}
      placeholder="e.g. 5/6"
    />
    <TopicField topic={edit @draft.topic}/>
  </div>
  <fieldset>
    <legend>"Compare answers"</legend>
    for matching in Matching.all {
      <label>
        <input
          type="radio"
          aria-label={matching.label}
          value={matching}
          checked={edit @draft.wording.matching}
        />
        <span class="titled">{matching.label} <small>{matching.hint}</small></span>
      </label>
    }
  </fieldset>
}
