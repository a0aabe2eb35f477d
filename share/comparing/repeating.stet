// Decimals that repeat, as 0.9 repeating does. That's 1 but 0.90 repeating is 10/11, so the digits
// before the word have to count as they were typed.
const words: [Str] = ["repeating", "recurring"]

// The dash in 0.9-repeating isn't a minus, and cutting a sum there would part a decimal from its
// word.
pub fn has_dash_at(text: Str, at: Int) -> Bool {
  text[at] == '-' and words.any(word => text[at + 1..].starts_with(word))
}

pub type Repetition =
  | absent
  | of_places(Str)  // What follows the decimal's point.
  | in_fraction     // Its top or its bottom repeats, so the fraction's value says nothing.

// `rest` is what follows the number in its term.
pub fn find(number: Str, rest: Str) -> Repetition {
  places = number.cut('.').1 else return :absent
  if not words.any(word => rest.contains(word)) { return :absent }
  if number.has('/') { :in_fraction } else { :of_places(places) }
}
