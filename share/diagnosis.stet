// Works out which misunderstandings explain a paper.
import ./answers
import ./guide { Question, misunderstandings_in }
import ./wording { Wording }

// What a student wrote for one question. `number` is the question's on the paper.
pub data Response { number: Int, question: Question, given: Text }

pub type Verdict = blank | right | wrong

pub fn Response.verdict(self) -> Verdict {
  spec is_own_answer = @given == @question.wording.right_answer

  // A question's own answer always gets a tick, even if all its characters are invisible.
  claim if is_own_answer { result is :right }
  claim (result is :blank) == (answers.is_blank(@given) and not is_own_answer)
  claim (result is :wrong) == not (answers.is_blank(@given) or is_correct(self))

  if answers.is_blank(@given) and @given != @question.wording.right_answer { return :blank }
  if @question.is_right(@given) { :right } else { :wrong }
}

// Whether the student wrote any answer that this misunderstanding gives, or none if it has none.
fn Response.matches(self, misunderstanding_id: Str) -> Bool? {
  predicted = @question.answers_of(misunderstanding_id)
  if predicted.is_empty() { return none }
  @question.wording.is_among(@given, predicted)
}

pub fn Response.is_explained_by(self, misunderstanding_id: Str) -> Bool {
  claim result == is_evidence(self, misunderstanding_id)

  @matches(misunderstanding_id) == true and @verdict() is :wrong
}

// The student answered, and not as this misunderstanding would have. That's shown to the teacher,
// but doesn't change the ranking, since students don't make a mistake every time.
pub fn Response.goes_against(self, misunderstanding_id: Str) -> Bool {
  @matches(misunderstanding_id) == false and @verdict() is not :blank
}

// What it means for an answer to be right. Only claims use these three.
spec fn is_correct(response: Response) -> Bool {
  Wording { right_answer, matching, .. } = response.question.wording
  answers.same(response.given, right_answer, matching)
    or any other in response.question.also_right { answers.same(response.given, other, matching) }
}

// What it means for a misunderstanding to explain an answer.
spec fn is_evidence(response: Response, misunderstanding_id: Str) -> Bool {
  not answers.is_blank(response.given)
    and not is_correct(response)
    and response.question.gives(misunderstanding_id, response.given)
}

spec fn evidence(paper: [Response], misunderstanding_id: Str) -> [Int] {
  range_list(0, paper.size).filter(position => is_evidence(paper[position], misunderstanding_id))
}

// The positions of the answers that a misunderstanding explains.
fn explained_by(paper: [Response], misunderstanding_id: Str) -> List<Int> {
  claim result == evidence(paper, misunderstanding_id)
  claim every position in result {
    paper.get(position) is some(response) and response.verdict() is :wrong
  }

  var positions = List<Int>()
  for position, response in paper {
    invariant positions
      == range_list(0, position).filter(it => is_evidence(paper[it], misunderstanding_id))

    if response.is_explained_by(misunderstanding_id) { positions.push(position) }
  }

  positions
}

// Some of a paper's answers, by their positions, and each misunderstanding that explains exactly
// those. If there are several, they're tied.
pub data Finding { explained: List<Int>, misunderstanding_ids: List<Text>, place: Int = 1 }

// Ranks the misunderstandings that explain anything, beginning with those that explain the most.
pub fn rank(paper: [Response]) -> List<Finding> {
  // A right answer is never held against a student.
  claim every finding in result {
    every position in finding.explained {
      paper.get(position) is some(response) and not is_correct(response)
    }
  }

  claim has_just_the_evidence(paper, result)

  // Those that explain the same answers are in one finding, so neither is above the other.
  claim every i, first in result {
    every j, second in result { i == j or first.explained != second.explained }
  }

  claim every i in 1..result.size { result[i - 1].explained.size >= result[i].explained.size }
  claim has_right_places(result)

  var findings = grouped(paper)
  findings.sort_by(finding => -finding.explained.size)
  give_places(edit findings)
  findings
}

// Each misunderstanding is shown once, with just the answers that it explains, and none is missed.
spec fn has_just_the_evidence(paper: [Response], findings: [Finding]) -> Bool {
  every finding in findings { is_true_of(paper, finding) } and every id: Text {
    evidence(paper, id).is_empty()
      or any finding in findings { finding.misunderstanding_ids.has(id) }
  }
}

spec fn is_true_of(paper: [Response], finding: Finding) -> Bool {
  not finding.explained.is_empty()
    and not finding.misunderstanding_ids.is_empty()
    and every i, id in finding.misunderstanding_ids {
      finding.explained == evidence(paper, id) and not finding.misunderstanding_ids[..i].has(id)
    }
}

// Places count from 1 with no gaps, and go by how many answers are explained and by nothing else.
spec fn has_right_places(findings: [Finding]) -> Bool {
  (findings.is_empty() or findings[0].place == 1)
    and every i in 1..findings.size { findings[i].place <= findings[i - 1].place + 1 }
    and every first in findings {
      every second in findings {
        (first.place < second.place) == (first.explained.size > second.explained.size)
      }
    }
}

fn grouped(paper: [Response]) -> List<Finding> {
  claim has_just_the_evidence(paper, result)
  claim every i, first in result {
    every j, second in result { i == j or first.explained != second.explained }
  }

  questions = paper.map(response => copy response.question)
  candidates = misunderstandings_in(questions)

  // No other misunderstanding can explain anything.
  prove every id: Text { evidence(paper, id).is_empty() or candidates.has(id) }

  var findings = List<Finding>()
  for done, id in candidates {
    invariant every earlier in candidates[..done] {
      evidence(paper, earlier).is_empty()
        or any finding in findings { finding.misunderstanding_ids.has(earlier) }
    }

    invariant every finding in findings {
      is_true_of(paper, finding)
        and every listed in finding.misunderstanding_ids { candidates[..done].has(listed) }
    }

    explained = explained_by(paper, id)
    if explained.is_empty() { continue }
    if findings.find_where(finding => finding.explained == explained) is some(at) {
      findings[at].misunderstanding_ids.push(id)
    } else {
      findings.push(Finding { explained, misunderstanding_ids: [id] })
    }
  }

  findings
}

fn give_places(edit findings: List<Finding>) {
  proved require every i in 1..findings.size {
    findings[i - 1].explained.size >= findings[i].explained.size
  }

  claim has_right_places(findings)
  claim findings.size == (old findings).size
  claim every i, was in old findings { findings[i] == Finding { ..was, place: findings[i].place } }

  var place = 1
  for at in 0..findings.size {
    if at > 0 and findings[at].explained.size < findings[at - 1].explained.size { place += 1 }
    findings[at].place = place
  }
}

// The wrong answers that no finding explains.
pub fn unexplained(paper: [Response], findings: [Finding]) -> List<Response> {
  var left = List<Response>()
  for position, response in paper {
    is_explained = findings.any(finding => finding.explained.has(position))
    if response.verdict() is :wrong and not is_explained { left.push(response) }
  }

  left
}
