// Works out which misunderstandings explain a paper.
import ./answers
import ./guide { Question }

// What a student wrote for one question. `number` is the question's on the paper.
pub data Response { number: Int, question: Question, given: Text }

pub type Verdict = blank | right | wrong

pub fn Response.verdict(self) -> Verdict {
  if answers.is_blank(@given) { return :blank }
  if @question.wording.is_right(@given) { :right } else { :wrong }
}

// Whether the student wrote what this misunderstanding gives, or none if that isn't recorded.
fn Response.matches(self, misunderstanding_id: Str) -> Bool? {
  prediction = try @question.prediction_for(misunderstanding_id)
  @question.wording.are_same(@given, prediction.answer)
}

pub fn Response.is_explained_by(self, misunderstanding_id: Str) -> Bool {
  @matches(misunderstanding_id) == true and @verdict() is :wrong
}

// The student answered, and not as this misunderstanding would have. That's shown to the teacher,
// but doesn't change the ranking, since students don't make a mistake every time.
pub fn Response.goes_against(self, misunderstanding_id: Str) -> Bool {
  @matches(misunderstanding_id) == false and @verdict() is not :blank
}

// The positions of the answers that a misunderstanding explains.
fn explained_by(paper: [Response], misunderstanding_id: Str) -> List<Int> {
  var positions = List<Int>()
  for position, response in paper {
    if response.is_explained_by(misunderstanding_id) { positions.push(position) }
  }

  positions
}

// Some of a paper's answers, by their positions, and each misunderstanding that explains exactly
// those. If there are several, they're tied.
pub data Finding { explained: List<Int>, misunderstanding_ids: List<Text> }

// Ranks the candidates that explain anything, beginning with those that explain the most.
pub fn rank(paper: [Response], candidates: [Text]) -> List<Finding> {
  var findings = List<Finding>()
  for id in candidates {
    explained = explained_by(paper, id)
    if explained.is_empty() { continue }
    if findings.find_where(finding => finding.explained == explained) is some(at) {
      findings[at].misunderstanding_ids.push(id)
    } else {
      findings.push(Finding { explained, misunderstanding_ids: [id] })
    }
  }

  findings.sort_by(finding => -finding.explained.size)
  findings
}

// Counts from 1. Findings that explain equally many answers share a place.
pub fn place(findings: [Finding], finding: Finding) -> Int {
  sizes_above = findings.map(it => it.explained.size).filter(size => size > finding.explained.size)
  Set.of(sizes_above).size + 1
}

// The wrong answers that no finding explains.
pub fn unexplained(paper: [Response], findings: [Finding]) -> List<Response> {
  var left = List<Response>()
  for position, response in paper {
    is_explained = findings.any(finding => finding.explained.has(position))
    if response.verdict() is :wrong and not is_explained { left.push(response) }
  }

  left
}
