// Ready-made entries for a scene to start from.
import server/scenarios { TestClient }
import ../starter_set
import ./users { signed_in }
import ./writing { add_misunderstanding, add_question, add_right_call, record_call }

// Signs the head in, and loads the starter set.
pub fn head_with_starter_set() -> TestClient {
  head = signed_in("admin")
  head.send(Server.starter_set.load())
  head
}

// Adds 1/2 + 1/3 and "Adds across", and returns their ids.
pub fn add_sum_and_across(teacher: TestClient) -> (Text, Text) {
  (add_question(teacher, "1/2 + 1/3", "5/6"), add_misunderstanding(teacher, "Adds across"))
}

// Hands in an entry of each kind, and returns the question's id.
pub fn hand_in_four(teacher: TestClient) -> Text {
  id = add_question(teacher, "Solve 2x = 10", "5")
  _ = teacher.send(record_call(id, add_misunderstanding(teacher, "A"), "8"))
  _ = teacher.send(add_right_call(id, "five"))
  id
}

// Adds a question, and a new misunderstanding for each name and answer. Returns the question's id.
pub fn add_answered_question(
  head: TestClient,
  prompt: Str,
  right_answer: Str,
  gives: [(Str, Str)],
) -> Text {
  id = add_question(head, prompt, right_answer)
  for (name, answer) in gives {
    _ = head.send(record_call(id, add_misunderstanding(head, name), answer))
  }

  id
}

pub const method_names: [Str] = ["A", "B", "C", "D", "E", "F", "G"]

// Adds a question for each pattern, and returns their ids. For "120" that's Q120, whose right
// answer is 0, and to which A gives 1, B gives 2 and C gives 0.
pub fn add_question_per_pattern(head: TestClient, patterns: [Text]) -> List<Text> {
  method_ids = method_names.map(name => add_misunderstanding(head, name))
  patterns.map(pattern => {
    id = add_question(head, "Q{pattern}", "0")
    for at, answer in pattern.bytes {
      _ = head.send(record_call(id, method_ids[at], "{Char(answer)}"))
    }

    id
  })
}
