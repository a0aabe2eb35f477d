// What a question asks, and what counts as right. A form shows the message after each `where`.
import ./answers { Matching }

pub type Prompt = Text
  where not it.is_blank() and it.char_count() <= 300, "Enter a question of up to 300 characters."

pub type Answer = Text
  where not it.is_blank() and it.char_count() <= 60, "Enter an answer of up to 60 characters."

pub data Wording { prompt: Prompt, right_answer: Answer, matching: Matching = :by_value }

pub fn Wording.are_same(self, first: Str, second: Str) -> Bool {
  answers.same(first, second, @matching)
}

pub fn Wording.is_among(self, answer: Str, others: [Text]) -> Bool {
  claim result == any other in others { answers.same(answer, other, @matching) }

  not others.is_empty() and @share_an_answer([Text(answer)], others)
}

// Reading an answer is the slow part, so this reads each just once.
pub fn Wording.share_an_answer(self, firsts: [Text], seconds: [Text]) -> Bool {
  claim result == any first in firsts {
    any second in seconds { answers.same(first, second, @matching) }
  }

  keys = firsts.map(first => answers.key(first, @matching))
  seconds.any(second => keys.has(answers.key(second, @matching)))
}

// `also_right` has the question's other right answers that count.
pub fn Wording.is_right(self, answer: Str, also_right: [Text]) -> Bool {
  @are_same(answer, @right_answer) or @is_among(answer, also_right)
}
