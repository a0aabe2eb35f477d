import ./guide { question }

test "methods that give the right answer are lucky, and don't clash with each other" {
  asked = question("q", "1/2", [("a", "0.5"), ("b", "2/4"), ("c", "1/4")])
  expect lucky(asked) == ["a", "b"]
  expect clashes(asked).is_empty()
}

test "each wrong answer that's shared is one clash, with all who give it" {
  asked = question("q", "1", [
    ("a", "1/2"), ("b", "3"), ("c", "0.5"), ("d", "4"), ("e", "2/4"), ("f", "3"),
  ])
  expect clashes(asked) == [
    Clash { answer: "1/2", misunderstanding_ids: ["a", "c", "e"] },
    Clash { answer: "3", misunderstanding_ids: ["b", "f"] },
  ]
}

test "a question that's compared as written has neither warning for another form" {
  var asked = question("q", "1/2", [("a", "2/4"), ("b", "0.5")])
  asked.wording.matching = :as_written
  expect lucky(asked).is_empty() and clashes(asked).is_empty()
}

test "only two different wrong answers tell misunderstandings apart" {
  asked = question("q", "1", [("a", "2"), ("b", "3"), ("same", "2.0"), ("lucky", "1")])
  expect tells_apart(asked, "a", "b")
  other = each("same", "lucky", "unrecorded")
  expect not tells_apart(asked, "a", other) and not tells_apart(asked, other, "a")
}

test "a method with a right answer is lucky once, and each wrong one that it shares is a clash" {
  asked = question("q", "0", [
    ("a", "1"), ("a", "0"), ("a", "2"), ("a", "0.0"), ("b", "2"), ("b", "1"), ("b", "3"),
  ])
  expect lucky(asked) == ["a"] and not catches(asked, "a") and catches(asked, "b")
  expect clashes(asked) == [
    Clash { answer: "1", misunderstanding_ids: ["a", "b"] },
    Clash { answer: "2", misunderstanding_ids: ["a", "b"] },
  ]
}

// The server refuses a repeat, but a better comparison could make one of two saved answers.
test "a method never clashes with itself" {
  expect clashes(question("q", "0", [("a", "1/2"), ("a", "0.5")])).is_empty()
  expect clashes(question("q", "0", [("a", "1/2"), ("a", "0.5"), ("b", "2/4")]))
    == [Clash { answer: "1/2", misunderstanding_ids: ["a", "b"] }]
}

type Digit = Int where 0 <= it <= 4

test "the warnings match a plain reading of the rules" (
  a: List<Digit>,
  b: List<Digit>,
  also_right: (Bool, Bool),
) {
  var asked = question("q", "0", [])
  for n in a {
    asked.predictions.push(Prediction { misunderstanding_id: "a", answer: "{n}" })
  }

  for n in b {
    asked.predictions.push(Prediction { misunderstanding_id: "b", answer: "{n}.0" })
  }

  is_right = [true, also_right.0, also_right.1, false, false]
  asked.also_right = [1, 2].filter(n => is_right[n]).map(n => "{2 * n}/2")
  (a_is_lucky, b_is_lucky) = (a.any(n => is_right[n]), b.any(n => is_right[n]))
  shared =
    [0, 1, 2, 3, 4].filter(n => not is_right[n] and a.any(m => m == n) and b.any(m => m == n))
  expect lucky(asked).count(id => id == "a") == if a_is_lucky { 1 } else { 0 }
  expect lucky(asked).count(id => id == "b") == if b_is_lucky { 1 } else { 0 }
  expect clashes(asked).map(clash => copy clash.answer).sorted() == shared.map(n => "{n}")
  expect clashes(asked).all(clash => clash.misunderstanding_ids == ["a", "b"])

  (a_is_caught, b_is_caught) =
    (not a.is_empty() and not a_is_lucky, not b.is_empty() and not b_is_lucky)
  expect catches(asked, "a") == a_is_caught and catches(asked, "b") == b_is_caught
  are_told_apart = a_is_caught and b_is_caught and shared.is_empty()
  expect tells_apart(asked, "a", "b") == are_told_apart
  expect tells_apart(asked, "b", "a") == are_told_apart
}

test "the question that's suggested tells the most pairs apart" {
  useless = question("useless", "1", [("a", "2"), ("b", "2"), ("c", "1")])
  partial = question("partial", "1", [("a", "2"), ("b", "2"), ("c", "3")])
  full = question("full", "1", [("a", "2"), ("b", "4"), ("c", "3")])
  expect best_to_tell_apart([useless], ["a", "b", "c"]) is none
  expect best_to_tell_apart([useless, partial], ["a", "b", "c"])?.id == "partial"
  expect best_to_tell_apart([partial, full, partial], ["a", "b", "c"])?.id == "full"
}

test "an answer's concern names each method that gives the same" {
  wording = Wording { prompt: "q", right_answer: "1" }
  rivals = [
    Rival { name: "A", answer: "1/2" },
    Rival { name: "B", answer: "1" },
    Rival { name: "C", answer: ".5" },
  ]
  expect concern(wording, [], "2/4", rivals) == some(:same_as(["A", "C"]))
  expect concern(wording, [], "1.0", rivals) == some(:gives_right_answer)
  expect concern(wording, [], "7", rivals) is none
  expect concern(wording, ["7", "0.5"], "2/4", rivals) == some(:gives_right_answer)
  expect concern_if_right(wording, "2/4", rivals) == some(:given_by(["A", "C"]))
  expect concern_if_right(wording, "7", rivals) is none
}
