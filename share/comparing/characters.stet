// Respells an answer's characters, so that capitals, fonts, symbols and spare spaces don't matter.
import unicode
import ../invisible { is_invisible }
import ../proofs/ascii { is_ascii, without_spaces }
import ../worth { is_bare }

// A power gets a space after it, so that no digit runs into it.
pub fn respelled(answer: Str) -> Text {
  claim if is_ascii(answer) { result == answer.lower_ascii() }

  var plain = "", exponent = ""
  for typed in answer.chars {
    invariant if is_ascii(answer) {
      exponent.is_empty()
        and is_ascii(_rest)
        and plain.bytes + _rest.bytes.lower_ascii() == answer.bytes.lower_ascii()
    }

    if is_invisible(typed) { continue }
    if superscript(typed) is some(raised) {
      exponent.add(raised)
      continue
    }

    plain.add(as_power(replace(edit exponent, "")))
    c = unicode.fold_char(unstyled(typed))
    if plain_spelling(c) is some(spelling) { plain.add(spelling) } else { plain.push_char(c) }
  }

  plain + as_power(exponent)
}

// An equation editor copies x as 𝑥, and some keyboards type it at full width. Unicode keeps ℝ, ℯ
// and a few others apart from their fonts, among symbols such as ℃.
fn unstyled(c: Char) -> Char {
  is_styled = c is '\u{1d400}'..='\u{1d7ff}' | '\u{ff01}'..='\u{ff5e}'
    or (c is '\u{2100}'..='\u{214f}' and unicode.is_letter(c))
  if not is_styled { return c }
  unicode.nfkc("{c}").chars.first() else c
}

// What's raised together is one exponent, which needs brackets unless it's one number or letter.
fn as_power(exponent: Str) -> Text {
  if exponent.is_empty() { return "" }
  unsigned = exponent.trim_prefix("-")
  is_number = not unsigned.is_empty() and unsigned.bytes.all(byte => byte.is_digit())
  if is_number or unsigned is "n" | "x" { "^{exponent} " } else { "^({exponent})" }
}

// A space stays between two digits, as 1 1/2 isn't 11/2.
pub fn without_spare_spaces(text: Str) -> Text {
  claim if is_bare(text) { result == text }
  claim if is_ascii(text) {
    without_spaces(result) == without_spaces(text)
      and result.is_empty() == without_spaces(text).is_empty()
  }

  var kept = "", is_after_space = false
  for c in text.chars {
    invariant if is_ascii(text) {
      is_ascii(_rest)
        and without_spaces(kept) + without_spaces(_rest) == without_spaces(text)
        and kept.is_empty() == without_spaces(kept).is_empty()
    }

    invariant if is_bare(text) {
      kept.bytes + (if is_after_space { " " } else { "" }).bytes + _rest.bytes == text.bytes
    }

    if not c.is_space() {
      if is_after_space and c is '0'..='9' and kept.bytes.last() is some('0'..='9') {
        kept.add(" ")
      }

      kept.push_char(c)
    }

    is_after_space = c.is_space()
  }

  kept
}

table plain_spelling(c: Char) -> Str? {
  '−' or '\u{2010}'..='—'         => "-"
  '×' or '·' or '⋅' or '∙' or '∗' => "*"
  '÷' or '\u{2044}' or '\u{2215}' => "/"
  'º' or '˚'                      => "°"
  '≤' or '⩽' or '≦'               => "<="
  '≥' or '⩾' or '≧'               => ">="
  '≠'                             => "<>"
  '±'                             => "+/-"
  'π'                             => "pi"
  '√'                             => "sqrt"
  _                               => none
}

table superscript(c: Char) -> Str? {
  '⁰' => "0"
  '¹' => "1"
  '²' => "2"
  '³' => "3"
  '⁴' => "4"
  '⁵' => "5"
  '⁶' => "6"
  '⁷' => "7"
  '⁸' => "8"
  '⁹' => "9"
  '⁺' => "+"
  '⁻' => "-"
  'ⁿ' => "n"
  'ˣ' => "x"
  _   => none
}
