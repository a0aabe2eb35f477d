// What a plain number is worth: 12, 1,200, 0.75, .75, 3/4, 3/-4, 1 3/4 or 75%, with or without a
// minus. This is the standard that claims hold the comparison to. Its numbers have no limit and
// aren't reduced, and it shares no code with numbers.stet.
part proofs/bare

pub spec data Ratio { top: Int, bottom: Int }

pub spec fn are_equal(first: Ratio, second: Ratio) -> Bool {
  first.top * second.bottom == second.top * first.bottom
}

// It's none if the text isn't a plain number.
pub spec fn of(text: [u8]) -> Ratio? {
  if has_minus(text) { negated(unsigned(text[1..])) } else { unsigned(text) }
}

// The claims that use `of` would say nothing if it were always none, or gave the wrong values.
pub proof fn examples() {
  claim is_worth("12", 12, 1) and is_worth("-1,200.50", -2401, 2) and is_worth(".75", 3, 4)
  claim is_worth("6/8", 3, 4) and is_worth("3/-4", -3, 4) and is_worth("-3/-4", 3, 4)
  claim is_worth("1 3/4", 7, 4) and is_worth("-1 3/4", -7, 4) and is_worth("12.5%", 1, 8)
  claim of("") is none and of("1/0") is none and of("2,5") is none and of("0,500") is none
}

spec fn is_worth(text: [u8], top: Int, bottom: Int) -> Bool {
  of(text) is some(ratio) and ratio.bottom != 0 and are_equal(ratio, Ratio { top, bottom })
}

pub spec fn has_minus(text: [u8]) -> Bool { text.size > 0 and text[0] == '-' }

pub spec fn negated(value: Ratio?) -> Ratio? {
  if value is some(ratio) { Ratio { top: -ratio.top, bottom: ratio.bottom } } else { none }
}

pub spec fn unsigned(text: [u8]) -> Ratio? {
  claim if result is not none { starts_number(text) }

  if text.size == 0 or text[text.size - 1] != '%' { return fraction(text) }
  quotient(fraction(text[..text.size - 1]), Ratio { top: 100, bottom: 1 })
}

pub spec fn fraction(text: [u8]) -> Ratio? {
  claim if result is not none { starts_number(text) }

  (before_slash, some(bottom)) = text.cut('/') else return decimal(text)
  (whole, some(top)) =
    before_slash.cut(' ') else return quotient(decimal(before_slash), signed_decimal(bottom))
  mixed(whole, top, bottom)
}

pub spec fn quotient(dividend: Ratio?, divisor: Ratio?) -> Ratio? {
  above = dividend else return none
  below = divisor else return none
  if below.top == 0 { return none }
  Ratio { top: above.top * below.bottom, bottom: above.bottom * below.top }
}

pub spec fn mixed(whole: [u8], top: [u8], bottom: [u8]) -> Ratio? {
  if not (are_digits(whole) and are_digits(top) and are_digits(bottom)) or value(bottom) == 0 {
    return none
  }

  Ratio { top: value(whole) * value(bottom) + value(top), bottom: value(bottom) }
}

pub spec fn signed_decimal(text: [u8]) -> Ratio? {
  if has_minus(text) { negated(decimal(text[1..])) } else { decimal(text) }
}

pub spec fn decimal(text: [u8]) -> Ratio? {
  claim if result is not none { starts_number(text) }

  (whole, after_point) = text.cut('.')
  places = after_point else []
  digits = whole.filter(byte => byte != ',') + places
  if not are_digits(digits) or (whole.has(',') and not marks_thousands(whole)) { return none }
  Ratio { top: value(digits), bottom: 10.power(places.size) }
}

// Every fourth character from the end is a comma, and no other.
spec fn marks_thousands(whole: [u8]) -> Bool {
  whole.size > 0
    and whole[0] is '1'..='9'
    and every at, byte in whole { (byte == ',') == ((whole.size - at) % 4 == 0) }
}

pub spec fn are_digits(text: [u8]) -> Bool {
  text.size > 0 and every byte in text { byte is '0'..='9' }
}

pub spec fn value(digits: [u8]) -> Int { value_of_digits(digits, 10) }

pub spec fn starts_number(text: [u8]) -> Bool { text.size > 0 and text[0] is '0'..='9' | '.' }

// One of these is always read. So are most that are longer, or have commas, but that isn't proved.
pub spec fn is_short(text: [u8]) -> Bool { text.size <= 16 and not text.has(',') }

// ## What a plain number looks like

// It has only digits, . , / and %, a minus at its start or after a /, and a space between digits.
pub spec fn is_bare(text: [u8]) -> Bool {
  every at in 0..text.size { is_bare_at(text, at) }
}

pub spec fn is_bare_at(text: [u8], at: Int) -> Bool {
  require 0 <= at < text.size

  match text[at] {
    '0'..='9' | '.' | ',' | '/' | '%' => true
    '-' => at == 0 or text[at - 1] == '/'
    ' ' => 0 < at < text.size - 1 and text[at - 1] is '0'..='9' and text[at + 1] is '0'..='9'
    else => false
  }
}

pub proof fn plain_numbers_are_bare(text: [u8]) {
  claim if of(text) is not none {
    is_bare(text) and (starts_number(text) or has_minus(text) and starts_number(text[1..]))
  }

  unsigned_is_bare(text)
}
