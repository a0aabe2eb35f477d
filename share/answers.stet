// Decides when two answers are the same one. Each is reduced to a key, and the keys are compared.
import unicode
import ./invisible { is_invisible }
import ./numbers
import ./worth { is_bare }

part proofs/plain_numbers

pub table Matching | label: Str   | hint: Str {
  by_value         | "By value"   | "1/2, 2/4 and 0.5 are the same answer, and so are 2x + 6 and 6 + 2x."
  as_written       | "As written" | "For when the form matters, as in “simplify” or “write as a decimal”."
}

pub fn same(first: Str, second: Str, matching: Matching) -> Bool {
  key(first, matching) == key(second, matching)
}

pub fn is_blank(answer: Str) -> Bool { tidy(answer, :as_written).is_empty() }

// One term of a sum. `rest` is what follows its number, such as x^2 or cm. Whatever can't be read
// as a number is all `rest`, even if that's empty, so only a plain number has none.
pub data Term {
  rest: Text?,
  amount: numbers.Fraction = numbers.one,
  has_both_signs: Bool = false,

  // What follows the point of a decimal that repeats, since 0.9 and 0.90 then differ.
  repeating_places: Text? = none,
}

// The sums that stand between an answer's =, < and >, in order. Most answers have one, and no
// signs. ≤ and ≠ are each two signs, with an empty side between them.
pub data Key { sides: List<List<Term>>, signs: List<u8> = [] }

const relation_signs = ascii_set("=<>")

pub fn key(answer: Str, matching: Matching) -> Key {
  // Whatever is typed, grading goes on.
  claim never panics
  claim terminates
  claim if is_plain(answer) and matching is :by_value {
    result == Key { sides: [[term_of_number(answer)]] }
  }

  text = tidy(answer, matching)
  if matching is :as_written { return Key { sides: [[Term { rest: text }]] } }

  sides = text.split_in(relation_signs).map(side => read_sum(side))
  signs = text.bytes.filter(byte => relation_signs.has(byte))
  if signs.first() == '=' and sides[0] == [Term { rest: "x" }] {
    return Key { sides: sides[1..], signs: signs[1..] }
  }

  Key { sides, signs }
}

// ## What's proved

// So it doesn't matter which of several answers that are the same is the one that's compared.
pub proof fn sameness_carries_over(first: Str, second: Str, third: Str, matching: Matching) {
  claim same(first, first, matching)
  claim if same(first, second, matching) {
    same(first, third, matching) == same(third, second, matching)
  }
}

// As written, two answers in ASCII can only be the same if they differ just in capitals and spaces.
pub proof fn written_answers_keep_their_characters(first: Str, second: Str) {
  require is_ascii(first) and is_ascii(second) and same(first, second, :as_written)

  claim visible(first.lower_ascii()) == visible(second.lower_ascii())
}

// Nothing but spaces is skipped as a blank.
pub proof fn only_spaces_are_blank(answer: Str) {
  require is_ascii(answer)

  claim is_blank(answer) == every byte in answer.bytes { is_space(byte) }
}

spec fn is_ascii(text: [u8]) -> Bool {
  every byte in text { byte < 128 }
}

spec fn visible(text: [u8]) -> [u8] { text.filter(byte => not is_space(byte)) }

spec fn is_space(byte: u8) -> Bool { byte is ' ' | 9..=13 }

// Two numbers of different value are never taken for the same answer, however long they are.
pub proof fn unequal_numbers_differ(first: Str, second: Str, matching: Matching) {
  require worth.of(first) is some(one)
    and worth.of(second) is some(other)
    and not worth.are_equal(one, other)

  claim not same(first, second, matching)

  readings_agree(first, second)
}

pub proof fn equal_numbers_match(first: Str, second: Str) {
  require worth.of(first) is some(one)
    and worth.of(second) is some(other)
    and worth.are_equal(one, other)
  require worth.is_short(first) and worth.is_short(second)

  // Reading is proved to end and not to panic, so this only leaves out running out of memory.
  require numbers.read(first) returns _ and numbers.read(second) returns _

  claim same(first, second, :by_value)

  readings_agree(first, second)
}

// So 2/4 isn't 1/2, and no number is skipped as a blank.
pub proof fn numbers_stay_as_written(first: Str, second: Str) {
  require worth.of(first) is not none and worth.of(second) is not none

  claim same(first, second, :as_written) == (first == second)
  claim not is_blank(first)

  readings_agree(first, second)
}

// ## Tidying

// Evens out capitals, symbols and spaces. By value, +- is ± but + - isn't, so that's settled while
// the spaces are still there.
fn tidy(answer: Str, matching: Matching) -> Text {
  claim if is_bare(answer) { result == answer }

  plain = with_fractions_spelled(respelled(answer))
  prove if is_bare(answer) { plain.bytes.find_bytes("+-") is none }
  without_spare_spaces(if matching is :by_value { plain.replace("+-", "+/-") } else { plain })
}

// A power gets a space after it, so that no digit runs into it.
fn respelled(answer: Str) -> Text {
  claim if is_ascii(answer) { result == answer.lower_ascii() }

  var plain = "", exponent = ""
  for typed in answer.chars {
    invariant if is_ascii(answer) {
      exponent.is_empty()
        and is_ascii(_rest)
        and plain.bytes + _rest.bytes.lower_ascii() == answer.bytes.lower_ascii()
    }

    if is_invisible(typed) { continue }
    if superscript(typed) is some(raised) {
      exponent.add(raised)
      continue
    }

    plain.add(as_power(replace(edit exponent, "")))
    c = unicode.fold_char(unstyled(typed))
    if plain_spelling(c) is some(spelling) { plain.add(spelling) } else { plain.push_char(c) }
  }

  plain + as_power(exponent)
}

// An equation editor copies x as 𝑥, and some keyboards type it at full width. Unicode keeps ℝ, ℯ
// and a few others apart from their fonts, among symbols such as ℃.
fn unstyled(c: Char) -> Char {
  is_styled = c is '\u{1d400}'..='\u{1d7ff}' | '\u{ff01}'..='\u{ff5e}'
    or (c is '\u{2100}'..='\u{214f}' and unicode.is_letter(c))
  if not is_styled { return c }
  unicode.nfkc("{c}").chars.first() else c
}

// What's raised together is one exponent, which needs brackets unless it's one number or letter.
fn as_power(exponent: Str) -> Text {
  if exponent.is_empty() { return "" }
  unsigned = exponent.trim_prefix("-")
  is_number = not unsigned.is_empty() and unsigned.bytes.all(byte => byte.is_digit())
  if is_number or unsigned is "n" | "x" { "^{exponent} " } else { "^({exponent})" }
}

// A space stays between two digits, as 1 1/2 isn't 11/2.
fn without_spare_spaces(text: Str) -> Text {
  claim if is_bare(text) { result == text }
  claim if is_ascii(text) {
    visible(result) == visible(text) and result.is_empty() == visible(text).is_empty()
  }

  var kept = "", is_after_space = false
  for c in text.chars {
    invariant if is_ascii(text) {
      is_ascii(_rest)
        and visible(kept) + visible(_rest) == visible(text)
        and kept.is_empty() == visible(kept).is_empty()
    }

    invariant if is_bare(text) {
      kept.bytes + (if is_after_space { " " } else { "" }).bytes + _rest.bytes == text.bytes
    }

    if not c.is_space() {
      if is_after_space and c is '0'..='9' and kept.bytes.last() is some('0'..='9') {
        kept.add(" ")
      }

      kept.push_char(c)
    }

    is_after_space = c.is_space()
  }

  kept
}

table plain_spelling(c: Char) -> Str? {
  '−' or '\u{2010}'..='—'         => "-"
  '×' or '·' or '⋅' or '∙' or '∗' => "*"
  '÷' or '\u{2044}' or '\u{2215}' => "/"
  'º' or '˚'                      => "°"
  '≤' or '⩽' or '≦'               => "<="
  '≥' or '⩾' or '≧'               => ">="
  '≠'                             => "<>"
  '±'                             => "+/-"
  'π'                             => "pi"
  '√'                             => "sqrt"
  _                               => none
}

table superscript(c: Char) -> Str? {
  '⁰' => "0"
  '¹' => "1"
  '²' => "2"
  '³' => "3"
  '⁴' => "4"
  '⁵' => "5"
  '⁶' => "6"
  '⁷' => "7"
  '⁸' => "8"
  '⁹' => "9"
  '⁺' => "+"
  '⁻' => "-"
  'ⁿ' => "n"
  'ˣ' => "x"
  _   => none
}

// ## Fractions that are one character

fn with_fractions_spelled(text: Str) -> Text {
  claim if is_ascii(text) { result == text }

  if text.bytes.is_ascii() { return text }
  fractions = text.chars.filter_map(c => fraction(c))
  between = unicode.split_where(text, c => fraction(c) is not none)
  var spelled = ""
  for at, before in between {
    if fractions.get(at) is some(number) and between.get(at + 1) is some(after) {
      spelled.add(with_fraction(before, number, after))
    } else {
      spelled.add(before)
    }
  }

  spelled
}

// It's one number, so it gets brackets wherever its top and its bottom would come apart. Elsewhere
// it gets spaces, so that no digit runs into it.
fn with_fraction(before: Str, number: Str, after: Str) -> Text {
  if starts_a_power(without_spare_spaces(after)) {
    (start, whole) = without_whole_part(before)
    return "{start}({whole} {number})"
  }

  is_operand = ends_with_one_of(before, power_signs) or ends_with_one_of(before, roots_and_division)
  if is_operand { "{before}({number})" } else { "{before} {number} " }
}

const power_signs: [Str] = ["^", "**"]
const roots_and_division: [Str] = ["sqrt", "∛", "∜", "/"]

// A raised letter such as ᵏ is a power, though it isn't read as one.
fn starts_a_power(text: Str) -> Bool {
  power_signs.any(sign => text.starts_with(sign))
    or text.chars.first() is some('ⁱ' | '⁽' | 'ʰ'..='ʸ' | 'ˡ'..='ˢ' | 'ᴬ'..='ᵡ' | 'ᶛ'..='ᶿ')
}

// This looks past the next number's signs, as in x^-½. The slash in +/- is part of one.
fn ends_with_one_of(text: Str, operators: [Str]) -> Bool {
  signed = without_spare_spaces(text).replace("+/-", "+").replace("-/+", "-")
  (unsigned, _) = unicode.split_suffix_where(signed, c => c is '+' | '-' | '∓')
  operators.any(operator => unsigned.ends_with(operator))
}

// The base in 1½² is all of 1½, but the 2 in x²½² is no part of it.
fn without_whole_part(text: Str) -> (Str, Str) {
  (unspaced, _) = unicode.split_suffix_where(text, c => c.is_space())
  (start, whole) = unicode.split_suffix_where(unspaced, c => c is '0'..='9' | ',')
  if numbers.read(whole) is none or ends_with_one_of(start, power_signs) { return (text, "") }
  (start, whole)
}

table fraction(c: Char) -> Str? {
  '½' => "1/2"
  '⅓' => "1/3"
  '⅔' => "2/3"
  '¼' => "1/4"
  '¾' => "3/4"
  '⅕' => "1/5"
  '⅖' => "2/5"
  '⅗' => "3/5"
  '⅘' => "4/5"
  '⅙' => "1/6"
  '⅚' => "5/6"
  '⅐' => "1/7"
  '⅛' => "1/8"
  '⅜' => "3/8"
  '⅝' => "5/8"
  '⅞' => "7/8"
  '⅑' => "1/9"
  '⅒' => "1/10"
  _   => none
}

// ## Terms

// With one of these an answer is a ratio, a list or the like, whose order matters. That goes for
// any math symbol that isn't known to belong in a sum, such as | or ≈.
table ends_a_sum(c: Char) -> Bool {
  ';' or ':' or '|' or '~'               => true
  '+' or '∓' or '∛' or '∜' or '∞' or '∆' => false
  _                                      => c > '\u{7f}' and unicode.category(c) is :math_symbol
}

// Whether a number has to come next, so that a - there is its sign.
fn awaits_number(text: Str) -> Bool {
  before = without_last_currency(text)
  before.bytes.last() is none | some('+' | '-' | '*' | '/' | '^' | '(') or before.ends_with("sqrt")
}

fn without_last_currency(text: Str) -> Str {
  claim if is_bare(text) { result == text }

  for currency in numbers.currencies {
    if text.strip_suffix(currency) is some(amount) { return amount }
  }

  text
}

fn read_sum(text: Str) -> List<Term> {
  claim if is_plain(text) { result == [term_of_number(text)] }

  // (1,200) only looks like a number.
  is_point = text.starts_with("(") and text.has(',') and text.bytes.find(')') == text.size - 1
  if is_point { return [Term { rest: text }] }

  terms = split_terms(text).map(part => read_with_sign(part))
  terms.sorted_by(
    term => (
      term.rest is none,
      term.rest else "",
      term.amount.top,
      term.amount.bottom,
      term.has_both_signs,
      term.repeating_places else "",
    )
  )
}

fn read_with_sign(text: Str) -> Term {
  claim if is_plain(text) { result == term_of_number(text) }

  if text.strip_prefix("+/-") is some(term) {
    return Term { ..read_term(term), has_both_signs: true }
  }

  read_term(text)
}

// Cuts a sum before each + or - that's outside brackets and doesn't follow an operator. The dash in
// 0.9-repeating isn't a minus.
fn split_terms(text: Str) -> List<Str> {
  claim if is_bare(text) { result.size == 1 and result[0] == text }

  if text.chars.any(c => ends_a_sum(c)) or is_list(text) { return [text] }
  var terms = List<Str>(), start = 0, depth = 0
  for at, byte in text.bytes {
    match byte {
      '(' | '[' | '{' => depth += 1
      ')' | ']' | '}' => depth -= 1
      '-' if repeating_words.any(word => text[at + 1..].starts_with(word)) => {}
      '+' | '-' if depth == 0 and not awaits_number(text[..at]) => {
        terms.push(text[start..at])
        start = at
      }
      else => {}
    }
  }

  terms.push(text[start..])
  terms
}

// Whether it has a comma that doesn't mark thousands.
fn is_list(text: Str) -> Bool {
  if not text.has(',') { return false }
  runs = unicode.split_where(text, c => c is not '0'..='9' | '.' | ',')
  runs.any(run => run.has(',') and numbers.read(run) is none)
}

const repeating_words: [Str] = ["repeating", "recurring"]

fn read_term(text: Str) -> Term {
  claim if is_plain(text) { result == term_of_number(text) }

  term = without_spare_brackets(text)

  // In 2.50x or 1/2x the number is a factor, but in 2^x or 2/x it isn't.
  (start, rest) = unicode.split_prefix_where(term, c => not is_letter(c))
  number = without_last_currency(start)
  if numbers.read(number) is some(amount) {
    if rest.is_empty() { return Term { rest: none, amount } }
    places = number.cut('.').1
    if places is none or not repeating_words.any(word => rest.contains(word)) {
      return Term { rest, amount }
    }

    // If a fraction's top or bottom repeats, its value says nothing, so it's left as it was typed.
    if not number.has('/') { return Term { rest, amount, repeating_places: places } }
  }

  (is_negative, unsigned) = without_signs(term)
  amount = if is_negative { numbers.minus_one } else { numbers.one }
  Term { rest: numbers.without_currency(unsigned), amount }
}

// Takes off the signs at its start, and says whether they make it negative.
fn without_signs(term: Str) -> (Bool, Str) {
  claim if worth.starts_number(term) { result == (false, term) }
  claim if worth.has_minus(term) and worth.starts_number(term.bytes[1..]) {
    result.0 and result.1.bytes == term.bytes[1..]
  }

  var is_negative = false, rest = term
  while rest.get(0) is some('+' | '-') {
    invariant if worth.has_minus(term) and worth.starts_number(term.bytes[1..]) {
      rest.bytes == if is_negative { term.bytes[1..] } else { term.bytes }
    }

    if rest[0] == '-' { is_negative = not is_negative }
    rest = rest[1..]
  }

  (is_negative, rest)
}

// What a unit or a variable can begin with. Not every letter will do, since ᵏ is a power.
fn is_letter(c: Char) -> Bool { c is 'a'..='z' | 'Α'..='ω' | 'µ' | '°' }

// ## Brackets

// Turns (-3)/(4) into -3/4, and 10^(-2) into 10^-2.
fn without_spare_brackets(term: Str) -> Text {
  claim if not term.has(')') { result == term }

  var kept = "", rest = term
  while rest.cut(')') is (up_to_bracket, some(after)) {
    kept.add(up_to_bracket)
    if kept.cut_last('(') is (before, some(inside)) and are_spare(before, inside, after) {
      kept = "{before}{inside}"
    } else {
      kept.add(")")
    }

    rest = after
  }

  kept + rest
}

// Brackets round a number are needed where it would run into its neighbor, as in 2(3) or (2)3, and
// where they keep its minus under a power, as in (-3)^2.
fn are_spare(before: Str, inside: Str, after: Str) -> Bool {
  number = numbers.read_signed_decimal(inside) else return false
  if number.top < 0 and (after.starts_with("^") or after.starts_with("**")) { return false }
  awaits_number(before)
    and after.get(0) is none | some('+' | '-' | '*' | '/' | '^' | '(' | ')' | 'a'..='z')
}
