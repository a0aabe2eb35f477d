// The dialogs that add a misunderstanding and edit one.
import editing { Draft }
import router
import widgets/dialog
import ../../src/entries { Description }
import ../../src/misunderstandings { MisunderstandingPage }
import ./layout { Field, LongField }
import ./standing { ReapprovalHint }
import ./topic_field { TopicField }

pub view NewMisunderstanding(on.close) {
  var draft = Draft<Description>.blank()

  <dialog.AlertDialog class="editor" aria-label="New misunderstanding" on.close={on.close()}>
    <h2>"New misunderstanding"</h2>
    <form
      edits={edit @draft}
      key={1}
      on.submit={
        id = await Server.misunderstandings.add(form)
        router.push("/misunderstandings/{id}")
      }
    >
      <DescriptionFields draft={edit @draft}/>
      <footer>
        <button type="button" on.click={on.close()}>"Cancel"</button>
        <button class="primary">"Add"</button>
      </footer>
    </form>
  </dialog.AlertDialog>
}

pub view EditMisunderstanding(page: MisunderstandingPage, on.close) {
  var draft = Draft.of(page.misunderstanding.description)

  <dialog.AlertDialog class="editor" aria-label="Edit misunderstanding" on.close={on.close()}>
    <h2>"Edit misunderstanding"</h2>
    <form
      edits={edit @draft}
      key={page.misunderstanding.id}
      on.submit={
        await Server.misunderstandings.update(page.misunderstanding.id, form)
        on.close()
      }
    >
      <DescriptionFields draft={edit @draft}/>
      <ReapprovalHint standing={page.standing}/>
      <footer>
        <button type="button" on.click={on.close()}>"Cancel"</button>
        <button class="primary">"Save"</button>
      </footer>
    </form>
  </dialog.AlertDialog>
}

view DescriptionFields(edit draft: Draft<Description>) {
  <Field label="Name" value={edit @draft.name} placeholder="e.g. Adds across" required autofocus/>
  <TopicField topic={edit @draft.topic}/>
  <LongField
    label="What the student does"
    value={edit @draft.method}
    placeholder="e.g. Adds the numerators, and then adds the denominators."
    required
  />
  <LongField label="How to help (optional)" value={edit @draft.advice}/>
}
