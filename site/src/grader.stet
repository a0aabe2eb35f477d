// Where a teacher types one paper's answers. They stay in this view's vars, and go nowhere else.
import icons { Icon }
import ../../share/diagnosis { Response }
import ../../share/guide { Guide, misunderstandings_in }
import ./findings { Findings }
import ./predictions { LeftOut }
import ./typeset { Math }

// `question_ids` are in the paper's order. One that isn't in the guide just now keeps its number.
pub view Grader(guide: Guide, question_ids: [Text]) {
  // By question and version, so that an answer doesn't carry over to a question that has changed.
  var given = Map<(Text, Int), Text>()
  live paper = responses(guide, question_ids, @given)
  live candidates = misunderstandings_in(@paper.map(response => copy response.question))
  live findings = diagnosis.rank(@paper, @candidates)

  fn focus_after(number: Int) {
    match @paper.first_where(response => response.number > number) {
      some(next) => Window.focus("answer-{next.number}")
      none => Window.focus("next-paper")
    }
  }

  <div class="with-aside grader" data-never-store="">
    <div class="card stack">
      <div class="headings eyebrow wide-only" aria-hidden="true">
        <span>"Question"</span>
        <span>"Key"</span>
        <span>"They wrote"</span>
      </div>
      <ol class="paper">
        for i, id in question_ids key id {
          <li>
            <span class="question-number">{i + 1}</span>
            if @paper.first_where(response => response.number == i + 1) is some(response) {
              <AnswerLine
                response={response}
                on.type={@given[(id, response.question.version)] = value}
                on.done={focus_after(i + 1)}
              />
            } else {
              <LeftOut id={id}/>
            }
          </li>
        }
      </ol>
      <div class="row">
        <small class="muted">"Nothing that you type here is saved or sent."</small>
        <button
          id="next-paper"
          class="primary end"
          on.click={
            @given = Map()
            focus_after(0)
          }
        >
          "Next paper" <Icon name={icons.arrow_right}/>
        </button>
      </div>
    </div>
    <aside class="stack" aria-label="Diagnosis">
      <Findings guide={guide} paper={@paper} findings={@findings}/>
    </aside>
  </div>
}

fn responses(guide: Guide, question_ids: [Text], given: Map<(Text, Int), Text>) -> List<Response> {
  var paper = List<Response>()
  for i, id in question_ids {
    question = guide.question(id) else continue
    paper.push(Response {
      number: i + 1,
      question,
      given: given.get((id, question.version)) else "",
    })
  }

  paper
}

view AnswerLine(response: Response, on.type: Text, on.done) {
  live verdict = response.verdict()

  <Math text={response.question.wording.prompt}/>
  <span class="key wide-only">
    <span class="sr-only">"Right answer "</span>
    <Math text={response.question.wording.right_answer}/>
  </span>
  <input
    id="answer-{response.number}"
    class="given-{@verdict.name}"
    aria-label="Answer {response.number}"
    autocomplete="off"
    autocapitalize="off"
    spellcheck="false"
    maxlength="60"
    autofocus={response.number == 1}
    value={response.given}
    on.input={on.type(value)}
    on.keydown.enter.prevent={on.done()}
  />
  <span class="verdict given-{@verdict.name}">
    match @verdict {
      :blank => {}
      :right => <Icon name={icons.check}/>
      :wrong => <Icon name={icons.x}/>
    }
    <span class="sr-only">{@verdict.name}</span>
  </span>
}
