// The dialogs that record a wrong answer and edit one.
import editing { Draft }
import text_search
import unicode
import widgets/combobox { Option, SearchableSelect }
import widgets/dialog
import ../../share/invisible { visible }
import ../../share/warnings
import ../../src/entries { Attempt }
import ../../src/misunderstandings
import ../../src/questions { QuestionPage, ShownQuestion }
import ../../src/wrong_answers { ListedWrongAnswer }
import ./answer_dialog { Asked, NewAnswerDialog, announce }
import ./concern { ConcernNote, rivals_on }
import ./math_fields { AnswerField, WorkingField }
import ./standing { ReapprovalHint }

// `recheck` is an answer that was set aside, which the form then starts from.
pub view RecordWrongAnswer(page: QuestionPage, recheck: ListedWrongAnswer? = none, on.close) {
  <NewAnswerDialog title="Record a wrong answer" latest={page.question} on.close={on.close()}>
    view answer_form(asked) {
      <RecordForm
        key={asked.version}
        page={page}
        asked={asked}
        recheck={recheck}
        on.close={await on.close()}
      />
    }
  </NewAnswerDialog>
}

view RecordForm(page: QuestionPage, asked: ShownQuestion, recheck: ListedWrongAnswer?, on.close) {
  var draft = Draft<Attempt>.blank().preset((edit new) => {
    if recheck?.shown.attempt is some(earlier) {
      editing.enter(edit new.answer, visible(earlier.answer))
      editing.enter(edit new.working, visible(earlier.working))
    }
  })

  // A misunderstanding's other answers aren't its rivals. No two have the same name.
  var chosen: Text? = none
  live chosen_name = @chosen else recheck?.misunderstanding_name else ""
  live rivals = rivals_on(page).filter(rival => not are_one_name(rival.name, @chosen_name))

  <form
    edits={edit @draft}
    key={asked.version}
    on.submit={
      announce(await Server.wrong_answers.record(asked.id, asked.version, form))
      await on.close()
    }
  >
    <MisunderstandingField
      name="misunderstanding_id"
      page={page}
      recheck={recheck}
      on.choose={@chosen = value}
    />
    <AnswerField label="The answer that it gives" answer={edit @draft.answer}/>
    if page.question.version == asked.version {
      <ConcernNote
        concern={warnings.concern(
          asked.details.wording,
          page.also_right,
          @draft.answer.text(),
          @rivals,
        )}
      />
    }
    <WorkingField working={edit @draft.working}/>
    <footer>
      <button type="button" on.click={on.close()}>"Cancel"</button>
      <button class="primary">"Record"</button>
    </footer>
  </form>
}

// A name that's typed in full needn't have its capitals.
fn are_one_name(first: Str, second: Str) -> Bool {
  unicode.name_key(first) == unicode.name_key(second)
}

// Offers the misunderstandings, beginning with the question's own topic. `on.choose` gets the name.
view MisunderstandingField(
  name: HtmlName,
  page: QuestionPage,
  recheck: ListedWrongAnswer?,
  on.choose: Text,
) {
  var search = ""
  live catalog = Server.misunderstandings.list()
  live options = @catalog.map(rows => {
    rows
      .filter(row => text_search.contains(row.name, @search))
      .sorted_by(row => (row.topic != page.question.details.topic, row.name[..]))
      .map(row => Option { value: row.id, label: row.name })
  })

  <div class="field">
    <label for="misunderstanding">"Misunderstanding"</label>
    <SearchableSelect
      id="misunderstanding"
      name={name}
      options={@options}
      initial={recheck.map(it => Option {
        value: it.misunderstanding_id,
        label: it.misunderstanding_name,
      })}
      placeholder="Search the catalog"
      no_options="No match. Add it to the catalog first."
      required
      autofocus={recheck is none}
      on.search={@search = value}
      on.change={on.choose(value)}
    />
  </div>
}

pub view EditWrongAnswer(answer: ListedWrongAnswer, on.close) {
  var draft = Draft.of(answer.shown.attempt)

  <dialog.AlertDialog class="editor" aria-label="Edit wrong answer" on.close={on.close()}>
    <h2>{answer.misunderstanding_name}</h2>
    <Asked wording={answer.asked}/>
    <form
      edits={edit @draft}
      key={answer.shown.id}
      on.submit={
        await Server.wrong_answers.update(answer.shown.id, form)
        on.close()
      }
    >
      <AnswerField label="The answer that it gives" answer={edit @draft.answer} autofocus/>
      <WorkingField working={edit @draft.working}/>
      <ReapprovalHint standing={answer.standing}/>
      <footer>
        <button type="button" on.click={on.close()}>"Cancel"</button>
        <button class="primary">"Save"</button>
      </footer>
    </form>
  </dialog.AlertDialog>
}
