// Works out which misunderstandings explain a paper.
import ./answers
import ./guide { Question }
import ./wording { Wording }

// What a student wrote for one question. `number` is the question's on the paper.
pub data Response { number: Int, question: Question, given: Text }

pub type Verdict = blank | right | wrong

pub fn Response.verdict(self) -> Verdict {
  if answers.is_blank(@given) { return :blank }
  if @question.wording.is_right(@given) { :right } else { :wrong }
}

// Whether the student wrote what this misunderstanding gives, or none if that isn't recorded.
fn Response.matches(self, misunderstanding_id: Str) -> Bool? {
  prediction = try @question.prediction_for(misunderstanding_id)
  @question.wording.are_same(@given, prediction.answer)
}

pub fn Response.is_explained_by(self, misunderstanding_id: Str) -> Bool {
  @matches(misunderstanding_id) == true and @verdict() is :wrong
}

// The student answered, and not as this misunderstanding would have. That's shown to the teacher,
// but doesn't change the ranking, since students don't make a mistake every time.
pub fn Response.goes_against(self, misunderstanding_id: Str) -> Bool {
  @matches(misunderstanding_id) == false and @verdict() is not :blank
}

// What it means for a misunderstanding to explain an answer. Only claims use these two.
spec fn is_evidence(response: Response, misunderstanding_id: Str) -> Bool {
  Wording { right_answer, matching, .. } = response.question.wording
  not answers.is_blank(response.given)
    and not answers.same(response.given, right_answer, matching)
    and response.question.prediction_for(misunderstanding_id) is some(prediction)
    and answers.same(response.given, prediction.answer, matching)
}

spec fn evidence(paper: [Response], misunderstanding_id: Str) -> [Int] {
  range_list(0, paper.size).filter(position => is_evidence(paper[position], misunderstanding_id))
}

// The positions of the answers that a misunderstanding explains.
fn explained_by(paper: [Response], misunderstanding_id: Str) -> List<Int> {
  claim result == evidence(paper, misunderstanding_id)
  claim every position in result {
    paper.get(position) is some(response) and response.verdict() is :wrong
  }

  var positions = List<Int>()
  for position, response in paper {
    invariant positions
      == range_list(0, position).filter(it => is_evidence(paper[it], misunderstanding_id))

    if response.is_explained_by(misunderstanding_id) { positions.push(position) }
  }

  positions
}

// Some of a paper's answers, by their positions, and each misunderstanding that explains exactly
// those. If there are several, they're tied.
pub data Finding { explained: List<Int>, misunderstanding_ids: List<Text> }

// Ranks the candidates that explain anything, beginning with those that explain the most.
pub fn rank(paper: [Response], candidates: [Text]) -> List<Finding> {
  // A right answer is never held against a student.
  claim every finding in result {
    every position in finding.explained {
      paper.get(position) is some(response)
        and not answers.same(
          response.given, response.question.wording.right_answer,
          response.question.wording.matching,
        )
    }
  }

  // Each misunderstanding is shown with just the answers that it explains, and none is missed.
  claim every finding in result {
    not finding.explained.is_empty()
      and not finding.misunderstanding_ids.is_empty()
      and every id in finding.misunderstanding_ids { finding.explained == evidence(paper, id) }
  }

  claim every id in candidates {
    evidence(paper, id).is_empty() or any finding in result { finding.misunderstanding_ids.has(id) }
  }

  // Those that explain the same answers are in one finding, so neither is above the other.
  claim every i, first in result {
    every j, second in result { i == j or first.explained != second.explained }
  }

  claim every i in 1..result.size { result[i - 1].explained.size >= result[i].explained.size }

  var findings = List<Finding>()
  for done, id in candidates {
    invariant every earlier in candidates[..done] {
      evidence(paper, earlier).is_empty()
        or any finding in findings { finding.misunderstanding_ids.has(earlier) }
    }

    explained = explained_by(paper, id)
    if explained.is_empty() { continue }
    if findings.find_where(finding => finding.explained == explained) is some(at) {
      findings[at].misunderstanding_ids.push(id)
    } else {
      findings.push(Finding { explained, misunderstanding_ids: [id] })
    }
  }

  findings.sort_by(finding => -finding.explained.size)
  findings
}

// Counts from 1. Findings that explain equally many answers share a place.
pub fn place(findings: [Finding], finding: Finding) -> Int {
  sizes_above = findings.map(it => it.explained.size).filter(size => size > finding.explained.size)
  Set.of(sizes_above).size + 1
}

// The wrong answers that no finding explains.
pub fn unexplained(paper: [Response], findings: [Finding]) -> List<Response> {
  var left = List<Response>()
  for position, response in paper {
    is_explained = findings.any(finding => finding.explained.has(position))
    if response.verdict() is :wrong and not is_explained { left.push(response) }
  }

  left
}
