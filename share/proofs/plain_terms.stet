// The term that a plain number has to be read as. Only claims use these.
import ../comparing/terms { Term }
import ../numbers
import ../worth { is_bare }

pub spec fn is_plain(text: [u8]) -> Bool {
  is_bare(text)
    and (worth.starts_number(text) or (worth.has_minus(text) and worth.starts_number(text[1..])))
}

// One that's too long to read keeps its digits, so it's only the same as itself.
pub spec fn term_of_number(text: Str) -> Term {
  if numbers.read(text) is some(amount) { return Term { rest: none, amount } }
  if text.strip_prefix("-") is some(digits) {
    Term { rest: digits, amount: numbers.minus_one }
  } else {
    Term { rest: text }
  }
}
