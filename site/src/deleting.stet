import widgets/dialog

// Asks before a question or a misunderstanding is deleted, and says what would go with it.
pub fn confirm_delete(title: Str, answer_count: Int) -> Bool {
  answers = answer_count.with_noun("wrong answer", "wrong answers")
  detail = if answer_count == 0 { "" } else { "That also deletes the {answers} recorded for it." }
  await dialog.confirm(title, detail: detail, accept: "Delete it", is_destructive: true)
}
