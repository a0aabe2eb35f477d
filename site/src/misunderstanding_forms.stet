// The dialogs that add a misunderstanding and edit one.
import editing { Draft }
import widgets/dialog
import ../../src/entries { Description }
import ../../src/misunderstandings
import ./layout { Field, LongField }

pub view NewMisunderstanding(on.close) {
  var draft = Draft<Description>.blank()

  <dialog.AlertDialog class="editor" aria-label="New misunderstanding" on.close={on.close()}>
    <h2>"New misunderstanding"</h2>
    <form
      edits={edit @draft}
      key={1}
      on.submit={
        _ = await Server.misunderstandings.add(form)
        on.close()
      }
    >
      <DescriptionFields draft={edit @draft}/>
      <footer>
        <button type="button" on.click={on.close()}>"Cancel"</button>
        <button class="primary">"Add"</button>
      </footer>
    </form>
  </dialog.AlertDialog>
}

view DescriptionFields(edit draft: Draft<Description>) {
  <Field label="Name" value={edit @draft.name} placeholder="Adds across" required autofocus/>
  <Field label="Topic" value={edit @draft.topic} required/>
  <LongField
    label="What the student does"
    value={edit @draft.method}
    placeholder="Adds the numerators, and then adds the denominators."
    required
  />
  <LongField label="How to help (optional)" value={edit @draft.advice}/>
}
