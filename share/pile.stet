// The papers that a teacher is going through. This lasts until the page is reloaded or closed, so
// they can look something up and come back.
import ./diagnosis { Finding, Response }
import ./guide { Guide, Question }

pub data Pile {
  // The open paper's answers, by question and version. One doesn't carry over if a question
  // changes.
  given: Map<(Text, Int), Text> = Map(),
  finished: Int = 0,

  // How many finished papers had the misunderstandings with these ids in first place. A tie is
  // counted as a tie.
  tally: Map<List<Text>, Int> = Map(),

  // What each was called when it was last counted, since it may have left the guide.
  names: Map<Text, Text> = Map(),
}

pub fn Pile.write(edit self, response: Response) {
  claim @typed_for(response.question) == response.given
  claim every other: Question {
    (other.id, other.version) == (response.question.id, response.question.version)
      or @typed_for(other) == (old self).typed_for(other)
  }

  @given[(response.question.id, response.question.version)] = response.given
}

spec fn Pile.typed_for(self, question: Question) -> Text {
  @given.get((question.id, question.version)) else ""
}

pub fn Pile.open_paper(self, guide: Guide, question_ids: [Text]) -> List<Response> {
  // Each line has the guide's question for its number, whole, and what was typed for that version.
  claim every response in result {
    question_ids.get(response.number - 1) == response.question.id
      and guide.questions.has(response.question)
      and response.given == @typed_for(response.question)
  }

  // No question that's in the guide is left off the paper, or is on it twice.
  claim every at, id in question_ids {
    if any question in guide.questions { question.id == id } {
      any response in result { response.number == at + 1 }
    }
  }

  claim every at in 1..result.size { result[at - 1].number < result[at].number }

  var paper = List<Response>()
  for i, id in question_ids {
    question = guide.question(id) else continue
    given = @given.get((id, question.version)) else ""
    paper.push(Response { number: i + 1, question, given })
  }

  paper
}

pub fn Pile.finish_paper(edit self, guide: Guide, findings: [Finding]) {
  @finished += 1
  for finding in findings {
    if finding.place > 1 { continue }
    for id in finding.misunderstanding_ids { @names[id] = guide.name_of(id) }
    @tally.get_or_insert(finding.misunderstanding_ids.sorted(), 0) += 1
  }
}
