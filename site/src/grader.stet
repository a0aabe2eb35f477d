// Where a teacher types one paper's answers. They stay in this page's memory, and go nowhere else.
import icons { Icon }
import ../../share/diagnosis { Response }
import ../../share/guide { Guide, Question }
import ../../share/invisible { visible }
import ../../share/pile { Pile }
import ./findings { Findings, Leaders }
import ./predictions { LeftOut }
import ./tally { Tally }
import ./typeset { Math }

// By the quiz or the topic that's being graded.
var piles = Map<Text, Pile>()

// `question_ids` are in the paper's order. One that isn't in the guide just now keeps its number.
// With `uses`, check refuses any call to the server, storage or the address, here or in the views
// that this draws. That leaves what the page stores by itself, which data-never-store turns off.
pub view Grader(name: Text, guide: Guide, question_ids: [Text])
    uses Window.focus, Window.scroll_into_view {
  live pile = @piles.get(name) else Pile {}
  live paper = @pile.open_paper(guide, question_ids)
  live findings = diagnosis.rank(@paper)

  fn next_paper() {
    var next = copy @pile
    if @paper.any(response => response.verdict() is not :blank) {
      next.finish_paper(guide, @findings)
    }

    next.given.clear()
    @piles[name] = next
    focus_after(@paper, 0)
  }

  <div class="with-aside grader" data-never-store="">
    <div class="card stack">
      <Paper
        question_ids={question_ids}
        paper={@paper}
        on.type={@piles.get_or_insert(name, Pile {}).write(value)}
      >
        <Leaders guide={guide} paper={@paper} findings={@findings}/>
      </Paper>
      <div class="row">
        <small class="muted">"Nothing that you type here is saved or sent."</small>
        <button id="next-paper" class="primary end" on.click={next_paper()}>
          "Next paper" <Icon name={icons.arrow_right}/>
        </button>
      </div>
    </div>
    <aside class="stack" aria-label="Diagnosis">
      <Findings guide={guide} paper={@paper} findings={@findings}/>
    </aside>
    if @pile.finished > 0 {
      <Tally pile={@pile} on.clear={@piles[name] = Pile { given: @pile.given }}/>
    }
  </div>
}

// On a narrow screen, `children` go under the answer that's being typed. A bar at the top or the
// bottom could be pushed out of sight by a phone's keyboard.
view Paper(question_ids: [Text], paper: [Response], children: view(), on.type: Response) {
  var current = 1
  live longest_key =
    paper.flat_map(it => it.question.right_answers()).map(it => it.char_count()).max() else 0

  fn move_to(number: Int) {
    @current = number
    Window.scroll_into_view("under-answer")
  }

  <div class="headings eyebrow wide-only" aria-hidden="true">
    <span>"Question"</span>
    <span>"They wrote"</span>
  </div>
  <ol class="paper" style.--longest-key="{@longest_key}ch">
    for i, id in question_ids key id {
      <li>
        <span class="question-number">{i + 1}</span>
        if paper.first_where(response => response.number == i + 1) is some(response) {
          <AnswerLine
            response={response}
            on.enter={move_to(i + 1)}
            on.type={
              on.type(Response { ..response, given: value })
              move_to(i + 1)
            }
            on.done={focus_after(paper, i + 1)}
          />
          if @current == i + 1 { <div id="under-answer">children()</div> }
        } else {
          <LeftOut id={id}/>
        }
      </li>
    }
  </ol>
}

fn focus_after(paper: [Response], number: Int) {
  match paper.first_where(response => response.number > number) {
    some(next) => Window.focus("answer-{next.number}")
    none => Window.focus("next-paper")
  }
}

view AnswerLine(response: Response, on.enter, on.type: Text, on.done) {
  live verdict = response.verdict()

  <div class="line">
    <span class="prompt"><Math text={response.question.wording.prompt}/></span>
    <span class="marking">
      <Key question={response.question}/>
      <span class="written">
        <input
          id="answer-{response.number}"
          class="given-{@verdict.name}"
          aria-label="Answer {response.number}"
          autocomplete="off"
          autocapitalize="off"
          spellcheck="false"
          autofocus={response.number == 1}
          value={visible(response.given)}
          on.focus={on.enter()}
          on.input={on.type(value)}
          on.keydown.enter.prevent={on.done()}
        />
        <span class="verdict given-{@verdict.name}">
          match @verdict {
            :blank => {}
            :right => <Icon name={icons.check}/>
            :wrong => <Icon name={icons.x}/>
          }
          <span class="sr-only">{@verdict.name}</span>
        </span>
      </span>
    </span>
  </div>
}

view Key(question: Question) {
  <span class="key wide-only">
    <span class="sr-only">"Right answer "</span>
    for i, answer in question.right_answers() key i {
      <span class="form">
        if i > 0 { "or " }
        <Math text={answer}/>
      </span>
    }
    if question.wording.matching is :as_written { <small>"as written"</small> }
  </span>
}
