// Decides when two answers are the same one. Each is reduced to a key, and the keys are compared.
// The steps to a key are in comparing/, and what's proved of them is in proofs/sameness.stet.
import ./comparing/characters { respelled, without_spare_spaces }
import ./comparing/fraction_symbols { with_fractions_spelled }
import ./comparing/terms { Term, read_sum }
import ./numbers
import ./proofs/ascii { is_ascii, is_space, without_spaces }
import ./proofs/plain_terms { is_plain, term_of_number }
import ./worth { is_bare }

part proofs/plain_numbers
part proofs/sameness

pub table Matching | label: Str   | hint: Str {
  by_value         | "By value"   | "1/2, 2/4 and 0.5 are the same answer, and so are 2x + 6 and 6 + 2x."
  as_written       | "As written" | "For when the form matters, as in “simplify” or “write as a decimal”."
}

pub fn same(first: Str, second: Str, matching: Matching) -> Bool {
  key(first, matching) == key(second, matching)
}

pub fn is_blank(answer: Str) -> Bool { tidy(answer, :as_written).is_empty() }

// The sums that stand between an answer's =, < and >, in order. Most answers have one, and no
// signs. ≤ and ≠ are each two signs, with an empty side between them.
pub data Key { sides: List<List<Term>>, signs: List<u8> = [] }

const relation_signs = ascii_set("=<>")

pub fn key(answer: Str, matching: Matching) -> Key {
  // Whatever is typed, grading goes on.
  claim never panics
  claim terminates
  claim if is_plain(answer) and matching is :by_value {
    result == Key { sides: [[term_of_number(answer)]] }
  }

  text = tidy(answer, matching)
  if matching is :as_written { return Key { sides: [[Term { rest: text }]] } }

  sides = text.split_in(relation_signs).map(side => read_sum(side))
  signs = text.bytes.filter(byte => relation_signs.has(byte))
  if signs.first() == '=' and sides[0] == [Term { rest: "x" }] {
    return Key { sides: sides[1..], signs: signs[1..] }
  }

  Key { sides, signs }
}

// Evens out capitals, symbols and spaces. By value, +- is ± but + - isn't, so that's settled while
// the spaces are still there.
fn tidy(answer: Str, matching: Matching) -> Text {
  claim if is_bare(answer) { result == answer }

  plain = with_fractions_spelled(respelled(answer))
  prove if is_bare(answer) { plain.bytes.find_bytes("+-") is none }
  without_spare_spaces(if matching is :by_value { plain.replace("+-", "+/-") } else { plain })
}
