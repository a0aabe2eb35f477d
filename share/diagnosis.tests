import ./guide { question }

// "lucky" gives the right answer to the first two, and "across" and "twin" always agree.
fn paper(given: [Str]) -> List<Response> {
  questions = [
    question("a", "5/6", [("lucky", "10/12"), ("across", "2/5"), ("twin", "0.4"), ("tops", "2/6")]),
    question("b", "1/2", [("lucky", "0.5"), ("across", "2/8"), ("twin", "1/4")]),
    question("c", "7", [("lucky", "8"), ("tops", "9"), ("across", "9"), ("twin", "9")]),
  ]
  [0, 1, 2].map(i => Response { number: i + 1, question: questions[i], given: given[i] })
}

// Gives each finding's place, its misunderstandings and the positions that they explain.
fn ranking(given: [Str]) -> List<Text> {
  rank(paper(given)).map(finding => {
    positions = finding.explained.map(position => "{position}").join(",")
    "{finding.place} {finding.misunderstanding_ids.join("=")} {positions}"
  })
}

test "a right answer is no evidence, even for a misunderstanding that gives it" {
  expect ranking(["5/6", "1/2", "7"]).is_empty()
  expect ranking(["10/12", "0.5", ""]).is_empty()
  expect ranking(["10/12", "0.5", "8"]) == ["1 lucky 2"]
}

test "a blank paper has no findings" { expect ranking(["", " ", "\u{a0}"]).is_empty() }

test "the one that explains the most comes first, and those that explain the same are tied" {
  expect ranking(["2/5", "1/4", "9"]) == ["1 across=twin 0,1,2", "2 tops 2"]
  expect ranking(["2/6", "", "9"]) == ["1 tops 0,2", "2 across=twin 2"]
}

test "a right answer doesn't break a tie" {
  expect ranking(["5/6", "1/2", "9"]) == ["1 across=twin=tops 2"]
}

test "those that explain equally many, but not the same ones, only share a place" {
  expect ranking(["2/6", "1/4", "8"]) == ["1 lucky 2", "1 across=twin 1", "1 tops 0"]
}

test "a wrong answer that nothing gives is left unexplained" {
  responses = paper(["2/5", "99", "7"])
  expect unexplained(responses, rank(responses)).map(it => it.number) == [2]
}

test "an answer goes against a misunderstanding that would have given another" {
  responses = paper(["5/6", "99", ""])
  expect responses.filter(it => it.goes_against("across")).map(it => it.number) == [1, 2]
  expect responses.filter(it => it.goes_against("lucky")).map(it => it.number) == [2]
  expect responses.filter(it => it.goes_against("tops")).map(it => it.number) == [1]
}

test "any of a misunderstanding's answers fits, and is explained unless it's right" {
  asked = question("q", "0", [("a", "8"), ("a", "0"), ("a", "9"), ("a", "9.0")])
  for (given, explained, fits) in [
    ("8", 1, true), ("9", 1, true), ("0", 0, true), ("7", 0, false),
  ] {
    response = Response { number: 1, question: asked, given }
    expect rank([copy response]).sum(finding => finding.explained.size) == explained
    expect response.goes_against("a") != fits
  }
}

type Digit = Int where 0 <= it <= 2

type Gives = List<Digit> where it.size <= 3

// One question, whose right answer is 0, with what the student and three misunderstandings give. 1
// may be also right.
data Line { given: Digit?, predicted: (Gives, Gives, Gives), accepts_one: Bool }

test "the ranking matches a plain count" (lines: List<Line>) {
  ids: List<Text> = ["a", "b", "c"]
  var responses = List<Response>(), expected = List.filled(3, List<Int>())
  for position, line in lines {
    var asked = question("q", "0", [])
    if line.accepts_one { asked.also_right = ["none", "2/2"] }
    is_wrong = line.given == 2 or (line.given == 1 and not line.accepts_one)
    for i, predicted in [line.predicted.0, line.predicted.1, line.predicted.2] {
      for answer in predicted {
        asked.predictions.push(guide.Prediction {
          misunderstanding_id: ids[i],
          answer: "{answer}.0",
        })
      }

      if is_wrong and predicted.any(answer => line.given == answer) { expected[i].push(position) }
    }

    responses.push(Response {
      number: position + 1,
      question: asked,
      given: line.given.map(n => "{n}") else "",
    })
  }

  findings = rank(responses)
  for i, id in ids {
    shown = findings.filter(finding => finding.misunderstanding_ids.has(id))
    expect shown.size == if expected[i].is_empty() { 0 } else { 1 }
    for finding in shown {
      expect finding.explained == expected[i]
      expect finding.misunderstanding_ids.size == expected.count(other => other == expected[i])
      larger = expected.map(other => other.size).filter(size => size > expected[i].size)
      expect finding.place == Set.of(larger).size + 1
    }
  }

  for i in 1..findings.size {
    expect findings[i - 1].explained.size >= findings[i].explained.size
  }
}
