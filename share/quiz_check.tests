import ./diagnosis { Response }
import ./guide { question }

test "a pair is confused until some question tells it apart" {
  weak = question("weak", "1", [("b", "2"), ("a", "2"), ("c", "2")])
  again = question("again", "1", [("a", "5"), ("b", "5")])
  better = question("better", "1", [("a", "3"), ("b", "3"), ("c", "4")])
  expect check([weak, again]).confused == [("a", "b"), ("a", "c"), ("b", "c")]
  expect check([weak, better]).confused == [("a", "b")]
}

test "a misunderstanding is missed until some question catches it" {
  lucky = question("lucky", "1", [("a", "1"), ("b", "2")])
  expect check([lucky]) == QuizCheck { caught: ["b"], missed: ["a"], confused: [] }
  expect check([lucky, question("better", "1", [("a", "2")])]).missed.is_empty()
  expect check([]).problem_count() == 0
}

type Digit = Int where 0 <= it <= 2

type Gives = List<Digit> where it.size <= 2

// What two misunderstandings give to a question whose right answer is 0. A student who has the
// first writes its last answer or its first.
data Line { a: Gives, b: Gives, writes_last: Bool }

test "if the check passes, a student who has one misunderstanding gets just it on top" (
  lines: List<Line>,
) {
  var paper = List<Response>()
  for line in lines {
    var asked = question("q", "0", [])
    for (misunderstanding_id, predicted) in [("a", line.a), ("b", line.b)] {
      for answer in predicted {
        asked.predictions.push(guide.Prediction { misunderstanding_id, answer: "{answer}" })
      }
    }

    given = if line.writes_last { line.a.last() } else { line.a.first() }
    paper.push(Response { number: 1, question: asked, given: "{given else 0}" })
  }

  found = check(paper.map(response => copy response.question))
  if found.problem_count() == 0 and lines.any(line => not line.a.is_empty()) {
    on_top = diagnosis.rank(paper).filter(finding => finding.place == 1)
    expect on_top.map(finding => copy finding.misunderstanding_ids) == [["a"]]
  }
}
