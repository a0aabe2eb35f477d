// The ranking beside a paper.
import ../../share/diagnosis { Finding, Response }
import ../../share/guide { Guide, Question }
import ./predictions { MisunderstandingLink, TieBreaker }

pub view Findings(guide: Guide, paper: [Response], findings: [Finding]) {
  live wrong_count = paper.count(response => response.verdict() is :wrong)
  live unexplained = diagnosis.unexplained(paper, findings)

  <h2>"What explains it"</h2>
  if paper.all(response => response.verdict() is :blank) {
    <p class="empty">
      "Type the student's answers. Enter moves to the next, and you can skip any."
    </p>
  } else if @wrong_count == 0 {
    <p class="empty">
      "Nothing to explain. A right answer is never taken as evidence of a mistake."
    </p>
  }
  <ol class="findings">
    for finding in findings key finding.explained {
      <li class="card stack" class.leading={finding.place == 1}>
        <Score finding={finding} wrong_count={@wrong_count}/>
        <Evidence guide={guide} paper={paper} finding={finding}/>
      </li>
    }
  </ol>
  if not @unexplained.is_empty() {
    <p class="alert unexplained">
      <span>
        "Nothing in the guide explains {numbered(@unexplained)}. If you can see what they did, add it to "
        for i, response in @unexplained key response.number {
          if i > 0 { " or " }
          <a href="/questions/{response.question.id}">"question {response.number}"</a>
        }
        "."
      </span>
    </p>
  }
}

// What comes first, in few enough words to fit under an answer.
pub view Leaders(guide: Guide, paper: [Response], findings: [Finding]) {
  first = findings.first() else return

  <div class="leaders">
    <p class="eyebrow">
      "First on this paper · {score_of(first, paper.count(it => it.verdict() is :wrong))}"
    </p>
    for finding in findings if finding.place == 1 key finding.explained {
      <p class="leader">
        if finding.misunderstanding_ids.size > 1 { <span class="badge warning">"Tied"</span> " " }
        {finding.misunderstanding_ids.map(id => guide.name_of(id)).sorted().join(" or ")}
      </p>
    }
  </div>
}

fn score_of(finding: Finding, wrong_count: Int) -> Text {
  "Explains {finding.explained.size} of {wrong_count.with_noun("wrong answer", "wrong answers")}"
}

view Score(finding: Finding, wrong_count: Int) {
  <div class="score">
    <span class="place" aria-label="Place {finding.place}">{finding.place}</span>
    <span class="explains">{score_of(finding, wrong_count)}</span>
    if finding.misunderstanding_ids.size > 1 { <span class="badge warning">"Tied"</span> }
    <meter aria-hidden="true" max={wrong_count} value={finding.explained.size}></meter>
  </div>
}

view Evidence(guide: Guide, paper: [Response], finding: Finding) {
  live explained = finding.explained.filter_map(position => copy paper.get(position))

  // In order of name, so that neither side of a tie seems to be ahead for a reason.
  live ids = finding.misunderstanding_ids.sorted_by(id => guide.name_of(id))

  for id in @ids {
    about = guide.misunderstandings.get(id) else continue
    against = paper.filter(response => response.goes_against(id))
    <div class="suspect">
      <h3><MisunderstandingLink guide={guide} id={id}/></h3>
      <p>{about.method}</p>
      <p class="fit">
        "Fits {numbered(@explained)}"
        if not against.is_empty() { ", but not {numbered(against)}" }
        "."
      </p>
      if not about.advice.is_blank() {
        <details><summary>"How to help"</summary><p class="prose">{about.advice}</p></details>
      }
    </div>
  }
  if @ids.size > 1 {
    <TieBreaker guide={guide} questions={unanswered(guide, paper)} ids={@ids}/>
  }
}

// Asking the same question again wouldn't break a tie.
fn unanswered(guide: Guide, paper: [Response]) -> List<Question> {
  answered = paper.filter(response => response.verdict() is not :blank)
  guide.questions.filter(
    question => not answered.any(response => response.question.id == question.id)
  )
}

// Gives "answer 2" or "answers 1, 2 and 5".
fn numbered(responses: [Response]) -> Text {
  numbers = responses.map(response => "{response.number}")
  last = numbers.last() else return ""
  if numbers.size == 1 { return "answer {last}" }
  "answers {numbers[..numbers.size - 1].join(", ")} and {last}"
}
