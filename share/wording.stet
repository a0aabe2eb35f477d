// What a question asks, and what counts as right. A form shows the message after each `where`.
import ./answers { Matching }

pub type Prompt = Text
  where not it.is_blank() and it.char_count() <= 300, "Enter a question of up to 300 characters."

pub type Answer = Text
  where not it.is_blank() and it.char_count() <= 60, "Enter an answer of up to 60 characters."

pub data Wording { prompt: Prompt, right_answer: Answer, matching: Matching = :by_value }

pub fn Wording.are_same(self, first: Str, second: Str) -> Bool {
  answers.same(first, second, @matching)
}

pub fn Wording.is_right(self, answer: Str) -> Bool { @are_same(answer, @right_answer) }
