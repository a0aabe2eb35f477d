import ./guide { question }

test "methods that give the right answer are lucky, and don't clash with each other" {
  asked = question("q", "1/2", [("a", "0.5"), ("b", "2/4"), ("c", "1/4")])
  expect lucky(asked).map(it => copy it.misunderstanding_id) == ["a", "b"]
  expect clashes(asked).is_empty()
}

test "each wrong answer that's shared is one clash, with all who give it" {
  asked = question("q", "1", [
    ("a", "1/2"), ("b", "3"), ("c", "0.5"), ("d", "4"), ("e", "2/4"), ("f", "3"),
  ])
  expect clashes(asked) == [
    Clash { answer: "1/2", misunderstanding_ids: ["a", "c", "e"] },
    Clash { answer: "3", misunderstanding_ids: ["b", "f"] },
  ]
}

test "a question that's compared as written has neither warning for another form" {
  var asked = question("q", "1/2", [("a", "2/4"), ("b", "0.5")])
  asked.wording.matching = :as_written
  expect lucky(asked).is_empty() and clashes(asked).is_empty()
}

test "only two different wrong answers tell misunderstandings apart" {
  asked = question("q", "1", [("a", "2"), ("b", "3"), ("same", "2.0"), ("lucky", "1")])
  expect tells_apart(asked, "a", "b")
  other = each("same", "lucky", "unrecorded")
  expect not tells_apart(asked, "a", other) and not tells_apart(asked, other, "a")
}

test "the question that's suggested tells the most pairs apart" {
  useless = question("useless", "1", [("a", "2"), ("b", "2"), ("c", "1")])
  partial = question("partial", "1", [("a", "2"), ("b", "2"), ("c", "3")])
  full = question("full", "1", [("a", "2"), ("b", "4"), ("c", "3")])
  expect best_to_tell_apart([useless], ["a", "b", "c"]) is none
  expect best_to_tell_apart([useless, partial], ["a", "b", "c"])?.id == "partial"
  expect best_to_tell_apart([partial, full, partial], ["a", "b", "c"])?.id == "full"
}

test "an answer's concern names each method that gives the same" {
  wording = Wording { prompt: "q", right_answer: "1" }
  rivals = [
    Rival { name: "A", answer: "1/2" },
    Rival { name: "B", answer: "1" },
    Rival { name: "C", answer: ".5" },
  ]
  expect concern(wording, "2/4", rivals) == some(:same_as(["A", "C"]))
  expect concern(wording, "1.0", rivals) == some(:gives_right_answer)
  expect concern(wording, "7", rivals) is none
}
