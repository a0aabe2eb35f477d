// Making a quiz and changing one, with its check kept up to date beside it.
import drafts
import editing { Draft }
import icons { Icon }
import router
import text_search
import extra/sortable { Sortable }
import widgets/combobox { Combobox }
import ../../share/guide { Guide, Question }
import ../../share/invisible { visible }
import ../../src/approved
import ../../src/quizzes { QuizDetails }
import ./layout { Field, Shell }
import ./predictions { LeftOut }
import ./quiz_report { QuizReport }
import ./typeset { Math }

view NewQuiz() at "/quizzes/new" in Shell {
  live guide = await Server.approved.whole_guide()
  var draft = Draft<QuizDetails>.blank()

  <title>"New quiz"</title>
  <h1>"New quiz"</h1>
  <div class="with-aside">
    <form
      class="card"
      edits={edit @draft}
      key={1}
      on.submit={
        id = await Server.quizzes.add(form)
        router.push("/quizzes/{id}")
      }
    >
      <drafts.Autosave name="quiz"/>
      <QuizFields guide={@guide} draft={edit @draft} on.cancel={router.push("/")}/>
    </form>
    <LiveReport guide={@guide} draft={edit @draft}/>
  </div>
}

view EditQuiz(id: Text) at "/quizzes/{id}/edit" in Shell {
  live listed = await Server.quizzes.one(id)
  live guide = await Server.approved.whole_guide()
  var draft = Draft.of(@listed.quiz.details)

  <title>"Edit quiz"</title>
  <h1>"Edit quiz"</h1>
  <div class="with-aside">
    <form
      class="card"
      edits={edit @draft}
      key={id}
      on.submit={
        await Server.quizzes.update(id, form)
        router.push("/quizzes/{id}")
      }
    >
      <drafts.Autosave name="quiz"/>
      <QuizFields guide={@guide} draft={edit @draft} on.cancel={router.push("/quizzes/{id}")}/>
    </form>
    <LiveReport guide={@guide} draft={edit @draft}/>
  </div>
}

view QuizFields(guide: Guide, edit draft: Draft<QuizDetails>, on.cancel) {
  live ids = @draft.question_ids.value() else []

  fn move_question(move: sortable.Move<Text>) {
    var moved = copy @ids
    move.apply(edit moved, id => copy id)
    @draft.question_ids.set(moved)
  }

  <Field
    label="Title"
    value={edit @draft.title}
    placeholder="e.g. Fractions exit ticket"
    required
    autofocus
  />
  <QuestionPicker guide={guide} chosen={@ids} on.pick={@draft.question_ids.set(@ids + [value])}/>
  if @ids.is_empty() {
    <p class="empty">"The questions that you add are listed here. Drag them into order."</p>
  }
  <Sortable
    items={@ids}
    id={id => copy id}
    name={id => prompt_of(guide, id)}
    label="Questions on the quiz"
    on.move={move_question(value)}
  >
    view row(id) {
      <div class="chosen">
        <span class="question-number">{(@ids.find(id) else 0) + 1}</span>
        if guide.question(id) is some(question) {
          <Math text={question.wording.prompt}/>
        } else {
          <LeftOut id={id}/>
        }
        <button
          type="button"
          class="ghost icon end"
          aria-label="Remove {prompt_of(guide, id)}"
          on.click={@draft.question_ids.set(@ids.filter(other => other != id))}
        >
          <Icon name={icons.x}/>
        </button>
      </div>
    }
  </Sortable>
  <footer>
    <button
      type="button"
      on.click={
        form.reset()
        on.cancel()
      }
    >
      "Cancel"
    </button>
    <button class="primary">"Save quiz"</button>
  </footer>
}

fn prompt_of(guide: Guide, id: Str) -> Text {
  visible(guide.question(id)?.wording.prompt else "the question that's waiting")
}

const most_offered = 50

view QuestionPicker(guide: Guide, chosen: [Text], on.pick: Text) {
  var search = ""
  live matches =
    guide.questions.filter(question => not chosen.has(question.id) and is_match(question, @search))

  <div class="field">
    <label for="picker">"Add a question"</label>
    <Combobox
      id="picker"
      placeholder="Search by question or topic"
      mode={:auto_highlight}
      text={@search}
      options={@matches[..min(most_offered, @matches.size)]}
      on.input={@search = value}
      on.pick={
        @search = ""
        on.pick(copy value.id)
      }
      on.keydown.enter.prevent={}
    >
      view row(question) {
        <Math text={question.wording.prompt}/>
        <small class="muted end">{question.topic}</small>
      }
    </Combobox>
  </div>
}

fn is_match(question: Question, search: Str) -> Bool {
  text_search.contains(question.wording.prompt, search)
    or text_search.contains(question.topic, search)
}

view LiveReport(guide: Guide, edit draft: Draft<QuizDetails>) {
  live ids = @draft.question_ids.value() else []

  <aside class="stack" aria-label="Check">
    <QuizReport guide={guide} question_ids={@ids}>
      view button(question) {
        <button
          class="small end"
          aria-label="Add {visible(question.wording.prompt)}"
          on.click={@draft.question_ids.set(@ids + [question.id])}
        >
          "Add it"
        </button>
      }
    </QuizReport>
  </aside>
}
