import widgets/dialog

// Gives "2 wrong answers and 1 other right answer", leaving out a kind that has none.
pub fn counted_answers(wrong: Int, right: Int) -> Text {
  var kinds = List<Text>()
  if wrong > 0 { kinds.push(wrong.with_noun("wrong answer", "wrong answers")) }
  if right > 0 {
    kinds.push(right.with_noun("other right answer", "other right answers"))
  }

  kinds.join(" and ")
}

// Asks before a question or a misunderstanding is deleted, and says what would go with it.
pub fn confirm_delete(title: Str, wrong_answer_count: Int, right_answer_count: Int = 0) -> Bool {
  answers = counted_answers(wrong_answer_count, right_answer_count)
  detail = if answers.is_empty() { "" } else { "That also deletes the {answers} recorded for it." }
  await dialog.confirm(title, detail: detail, accept: "Delete it", is_destructive: true)
}
