// The papers that a teacher is going through. This lasts until the page is reloaded or closed, so
// they can look something up and come back.
import ../../share/diagnosis { Finding, Response }
import ../../share/guide { Guide }

pub data Pile {
  // The open paper's answers, by question and version. One doesn't carry over if a question
  // changes.
  given: Map<(Text, Int), Text> = Map(),
  finished: Int = 0,

  // How many finished papers had these misunderstandings in first place. A tie is counted as a tie.
  tally: Map<List<Text>, Int> = Map(),
}

pub fn Pile.write(edit self, response: Response) {
  @given[(response.question.id, response.question.version)] = response.given
}

pub fn Pile.open_paper(self, guide: Guide, question_ids: [Text]) -> List<Response> {
  var paper = List<Response>()
  for i, id in question_ids {
    question = guide.question(id) else continue
    given = @given.get((id, question.version)) else ""
    paper.push(Response { number: i + 1, question, given })
  }

  paper
}

pub fn Pile.finish_paper(edit self, guide: Guide, findings: [Finding]) {
  @finished += 1
  for finding in findings {
    if finding.place > 1 { continue }
    names = finding.misunderstanding_ids.map(id => guide.name_of(id)).sorted()
    @tally.get_or_insert(names, 0) += 1
  }
}

pub view Tally(pile: Pile, on.clear) {
  live rows = pile.tally
    .map((names, count) => (names.join(" or "), count))
    .sorted_by(((names, count)) => (-count, names[..]))

  <div class="card stack tally">
    <div class="row">
      <h2>"{pile.finished.with_noun("paper", "papers")} so far"</h2>
      <button class="ghost small end" on.click={on.clear()}>"Start a new count"</button>
    </div>
    if @rows.is_empty() {
      <p class="muted">"None has pointed to a misunderstanding in the guide."</p>
    }
    <ul>
      for (names, count) in @rows key names {
        <li>
          <span>{names}</span>
          <meter aria-hidden="true" max={pile.finished} value={count}></meter>
          <strong class="number">{count}</strong>
        </li>
      }
    </ul>
    <small class="muted">
      "This counts what came first on each paper. It's gone when you close or reload the page."
    </small>
  </div>
}
