// Builds a question from what each misunderstanding gives, as in [("across", "2/5")].
pub fn question(id: Str, right_answer: Str, gives: [(Str, Str)]) -> Question {
  Question {
    id,
    version: 1,
    topic: "Fractions",
    wording: Wording { prompt: id, right_answer },
    also_right: [],
    predictions: gives.map(((misunderstanding_id, answer)) => Prediction {
      misunderstanding_id,
      answer,
    }),
  }
}

test "each misunderstanding is listed once, in the order that it's met" {
  first = question("first", "1", [("b", "2"), ("a", "3")])
  second = question("second", "1", [("a", "2"), ("c", "1")])
  expect misunderstandings_in([first, second]) == ["b", "a", "c"]
}
