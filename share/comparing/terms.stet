// Reads one side of an answer as a sum of terms, by value.
import unicode
import ../numbers { awaits_number, without_last_currency }
import ../proofs/plain_terms { is_plain, term_of_number }
import ../worth { is_bare }
import ./brackets { without_spare_brackets }
import ./repeating

// One term of a sum. `rest` is what follows its number, such as x^2 or cm. Whatever can't be read
// as a number is all `rest`, even if that's empty, so only a plain number has none.
pub data Term {
  rest: Text?,
  amount: numbers.Fraction = numbers.one,
  has_both_signs: Bool = false,

  // What follows the point, if it's a decimal that repeats.
  repeating_places: Text? = none,
}

pub fn read_sum(text: Str) -> List<Term> {
  claim if is_plain(text) { result == [term_of_number(text)] }

  // (1,200) only looks like a number.
  is_point = text.starts_with("(") and text.has(',') and text.bytes.find(')') == text.size - 1
  if is_point { return [Term { rest: text }] }

  terms = split_terms(text).map(part => read_with_sign(part))
  terms.sorted_by(
    term => (
      term.rest is none,
      term.rest else "",
      term.amount.top,
      term.amount.bottom,
      term.has_both_signs,
      term.repeating_places else "",
    )
  )
}

fn read_with_sign(text: Str) -> Term {
  claim if is_plain(text) { result == term_of_number(text) }

  if text.strip_prefix("+/-") is some(term) {
    return Term { ..read_term(term), has_both_signs: true }
  }

  read_term(text)
}

// Cuts a sum before each + or - that's outside brackets and starts a term.
fn split_terms(text: Str) -> List<Str> {
  claim if is_bare(text) { result.size == 1 and result[0] == text }

  if text.chars.any(c => ends_a_sum(c)) or is_list(text) { return [text] }
  var terms = List<Str>(), start = 0, depth = 0
  for at, byte in text.bytes {
    match byte {
      '(' | '[' | '{' => depth += 1
      ')' | ']' | '}' => depth -= 1
      '+' | '-' if depth == 0 and starts_a_term(text, at) => {
        terms.push(text[start..at])
        start = at
      }
      else => {}
    }
  }

  terms.push(text[start..])
  terms
}

fn starts_a_term(text: Str, sign_at: Int) -> Bool {
  not awaits_number(text[..sign_at]) and not repeating.has_dash_at(text, sign_at)
}

// With one of these an answer is a ratio, a list or the like, whose order matters. That goes for
// any math symbol that isn't known to belong in a sum, such as | or ≈.
table ends_a_sum(c: Char) -> Bool {
  ';' or ':' or '|' or '~'               => true
  '+' or '∓' or '∛' or '∜' or '∞' or '∆' => false
  _                                      => c > '\u{7f}' and unicode.category(c) is :math_symbol
}

// Whether it has a comma that doesn't mark thousands.
fn is_list(text: Str) -> Bool {
  if not text.has(',') { return false }
  runs = unicode.split_where(text, c => c is not '0'..='9' | '.' | ',')
  runs.any(run => run.has(',') and numbers.read(run) is none)
}

fn read_term(text: Str) -> Term {
  claim if is_plain(text) { result == term_of_number(text) }

  term = without_spare_brackets(text)

  // In 2.50x or 1/2x the number is a factor, but in 2^x or 2/x it isn't.
  (start, rest) = unicode.split_prefix_where(term, c => not is_letter(c))
  number = without_last_currency(start)
  amount = numbers.read(number) else return read_as_typed(term)
  if rest.is_empty() { return Term { rest: none, amount } }
  match repeating.find(number, rest) {
    :absent => Term { rest, amount }
    :of_places(places) => Term { rest, amount, repeating_places: places }
    :in_fraction => read_as_typed(term)
  }
}

fn read_as_typed(term: Str) -> Term {
  (is_negative, unsigned) = without_signs(term)
  amount = if is_negative { numbers.minus_one } else { numbers.one }
  Term { rest: numbers.without_currency(unsigned), amount }
}

// Takes off the signs at its start, and says whether they make it negative.
fn without_signs(term: Str) -> (Bool, Str) {
  claim if worth.starts_number(term) { result == (false, term) }
  claim if worth.has_minus(term) and worth.starts_number(term.bytes[1..]) {
    result.0 and result.1.bytes == term.bytes[1..]
  }

  var is_negative = false, rest = term
  while rest.get(0) is some('+' | '-') {
    invariant if worth.has_minus(term) and worth.starts_number(term.bytes[1..]) {
      rest.bytes == if is_negative { term.bytes[1..] } else { term.bytes }
    }

    if rest[0] == '-' { is_negative = not is_negative }
    rest = rest[1..]
  }

  (is_negative, rest)
}

// What a unit or a variable can begin with. Not every letter will do, since ᵏ is a power.
fn is_letter(c: Char) -> Bool { c is 'a'..='z' | 'Α'..='ω' | 'µ' | '°' }
