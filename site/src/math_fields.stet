// Every form takes a question, an answer or its working through these fields, whether it adds or
// edits. Like Math, they leave out invisible characters, but a saved text stays as it is until it's
// edited.
import editing { Draft }
import ../../share/invisible { visible }
import ../../share/wording { Answer, Prompt }
import ../../src/entries { Remark }
import ./layout { Field, LongField }

pub view AnswerField(label: Str, edit answer: Draft<Answer>, ...input) {
  <Field
    label={label}
    form-part={edit @answer}
    value={visible(@answer.text())}
    required
    autocomplete="off"
    on.input={editing.enter(edit @answer, visible(value))}
    ...
  />
}

pub view PromptField(edit prompt: Draft<Prompt>) {
  <LongField
    label="Question"
    form-part={edit @prompt}
    value={visible(@prompt.text())}
    placeholder="e.g. 1/2 + 1/3"
    required
    autofocus
    on.input={editing.enter(edit @prompt, visible(value))}
  />
}

pub view WorkingField(edit working: Draft<Remark>) {
  <LongField
    label="How it gets there (optional)"
    form-part={edit @working}
    value={visible(@working.text())}
    on.input={editing.enter(edit @working, visible(value))}
  />
}
