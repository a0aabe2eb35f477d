// Spells out each fraction that's one character, such as ½, so that it stays one number.
import unicode
import ../numbers
import ../powers
import ../proofs/ascii { is_ascii }
import ./characters { without_spare_spaces }

pub fn with_fractions_spelled(text: Str) -> Text {
  claim if is_ascii(text) { result == text }

  if text.bytes.is_ascii() { return text }
  fractions = text.chars.filter_map(c => fraction(c))
  between = unicode.split_where(text, c => fraction(c) is not none)
  var spelled = ""
  for at, before in between {
    if fractions.get(at) is some(number) and between.get(at + 1) is some(after) {
      spelled.add(with_fraction(before, number, after))
    } else {
      spelled.add(before)
    }
  }

  spelled
}

// It's one number, so it gets brackets wherever its top and its bottom would come apart. Elsewhere
// it gets spaces, so that no digit runs into it.
fn with_fraction(before: Str, number: Str, after: Str) -> Text {
  if starts_a_power(without_spare_spaces(after)) {
    (start, whole) = without_whole_part(before)
    return "{start}({whole} {number})"
  }

  is_operand =
    ends_with_one_of(before, powers.signs) or ends_with_one_of(before, roots_and_division)
  if is_operand { "{before}({number})" } else { "{before} {number} " }
}

const roots_and_division: [Str] = ["sqrt", "∛", "∜", "/"]

fn starts_a_power(text: Str) -> Bool {
  powers.starts_with_sign(text) or (text.chars.first() is some(c) and powers.starts_unread_power(c))
}

// This looks past the next number's signs, as in x^-½. The slash in +/- is part of one.
fn ends_with_one_of(text: Str, operators: [Str]) -> Bool {
  signed = without_spare_spaces(text).replace("+/-", "+").replace("-/+", "-")
  (unsigned, _) = unicode.split_suffix_where(signed, c => c is '+' | '-' | '∓')
  operators.any(operator => unsigned.ends_with(operator))
}

// The base in 1½² is all of 1½, but the 2 in x²½² is no part of it.
fn without_whole_part(text: Str) -> (Str, Str) {
  (unspaced, _) = unicode.split_suffix_where(text, c => c.is_space())
  (start, whole) = unicode.split_suffix_where(unspaced, c => c is '0'..='9' | ',')
  if numbers.read(whole) is none or ends_with_one_of(start, powers.signs) { return (text, "") }
  (start, whole)
}

table fraction(c: Char) -> Str? {
  '½' => "1/2"
  '⅓' => "1/3"
  '⅔' => "2/3"
  '¼' => "1/4"
  '¾' => "3/4"
  '⅕' => "1/5"
  '⅖' => "2/5"
  '⅗' => "3/5"
  '⅘' => "4/5"
  '⅙' => "1/6"
  '⅚' => "5/6"
  '⅐' => "1/7"
  '⅛' => "1/8"
  '⅜' => "3/8"
  '⅝' => "5/8"
  '⅞' => "7/8"
  '⅑' => "1/9"
  '⅒' => "1/10"
  _   => none
}
