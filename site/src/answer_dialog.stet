// What the dialogs for a wrong answer and for an "Also right" share.
import widgets/dialog
import widgets/toasts
import ../../share/wording { Wording }
import ../../src/questions { ShownQuestion }
import ../../src/recorded_answers { Recorded }
import ./typeset { AnswerChip, Math }

// `latest` follows other people's changes. The question that `answer_form` is given doesn't until
// the teacher asks, so that an answer is sent for the question that it was worked out from.
pub view NewAnswerDialog(
  title: Str,
  latest: ShownQuestion,
  answer_form: view(ShownQuestion),
  on.close,
) {
  var asked = copy latest

  <dialog.AlertDialog class="editor" aria-label={title} on.close={on.close()}>
    <h2>{title}</h2>
    <Asked wording={@asked.details.wording}/>
    if latest.version != @asked.version {
      <div class="alert warning" role="alert">
        <div class="stack">
          <p>
            "This question has just been changed, so an answer to the one above will be set aside."
          </p>
          <button class="small" on.click={@asked = copy latest}>"Show the new question"</button>
        </div>
      </div>
    }
    answer_form(@asked)
  </dialog.AlertDialog>
}

pub fn announce(outcome: Recorded) {
  match outcome {
    :approved => toasts.show("Recorded.", kind: :success)
    :waiting => toasts.show("Recorded. It counts once a head approves it.", kind: :success)
    :set_aside => toasts.show(
      "The question changed while you were working, so your answer was set aside. Check it against the new question.",
      kind: :warning,
      duration: 0s,
    )
  }
}

pub view Asked(wording: Wording) {
  <p class="asked">
    <Math text={wording.prompt}/> <AnswerChip text={wording.right_answer} is_right={true}/>
  </p>
}
