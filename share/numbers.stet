// Reads the numbers that people write by hand, exactly.
import ./worth { Ratio, has_minus, is_bare, is_short, starts_number }

part proofs/lowest_terms
part proofs/reading

// A fraction in its lowest terms, with any minus on top, so two are == when their values are equal.
pub type Fraction { pub readonly top: Int, pub readonly bottom: Int }
  claim @bottom > 0 and @top > Int.min_value() and share_no_factor(@top, @bottom)

spec fn share_no_factor(top: Int, bottom: Int) -> Bool {
  every factor in 2..=bottom { top % factor != 0 or bottom % factor != 0 }
}

pub proof fn is_one_fraction_per_value(first: Fraction, second: Fraction) {
  claim (first == second) == (first.top * second.bottom == second.top * first.bottom)

  if first.top * second.bottom == second.top * first.bottom {
    has_least_bottom(first.top, first.bottom, second.top, second.bottom)
    has_least_bottom(second.top, second.bottom, first.top, first.bottom)
  }
}

pub const one = Fraction { top: 1, bottom: 1 }
pub const minus_one = Fraction { top: -1, bottom: 1 }

// Reads 12, 1,200, 0.75, .75, 3/4, 3/-4, 1 3/4 or 75%, with any signs before it and brackets round
// it. It's none for anything else, and for a number that's too long to work with.
pub fn read(text: Str) -> Fraction? {
  claim is_true_to(result, worth.of(text))
  claim never panics
  claim terminates
  claim if worth.of(text) is not none and is_short(text) { result is not none }

  read_signed(text, read_unsigned)
}

// If the text was a plain number, and it was read, it was read as what it's worth.
pub spec fn is_true_to(found: Fraction?, value: Ratio?) -> Bool {
  if found is some(number) and value is some(ratio) {
    ratio.bottom != 0 and number.top * ratio.bottom == ratio.top * number.bottom
  } else {
    true
  }
}

// It was read, and neither of its parts is over 10 to that power.
spec fn fits(found: Fraction?, digits: Int) -> Bool {
  found is some(number)
    and number.top.abs() <= 10.power(digits)
    and number.bottom <= 10.power(digits)
}

pub fn read_signed_decimal(text: Str) -> Fraction? {
  claim is_true_to(result, worth.signed_decimal(text))
  claim if worth.signed_decimal(text) is not none and is_short(text) { fits(result, text.size) }

  proof powers_multiply(1, max(text.size - 1, 0))
  read_signed(text, read_decimal)
}

// Takes off the signs, currency and outer brackets, and has `read_body` read what's left.
fn read_signed(text: Str, read_body: fn(Str) -> Fraction?) -> Fraction? {
  (is_negative, body) = unwrapped(text)
  number = try read_body(body)
  if is_negative { Fraction { ..number, top: -number.top } } else { number }
}

fn unwrapped(text: Str) -> (Bool, Str) {
  claim if starts_number(text) { result == (false, text) }
  claim if has_minus(text) and starts_number(text.bytes[1..]) {
    result.0 and result.1.bytes == text.bytes[1..]
  }

  var is_negative = false, body = text
  loop {
    invariant if has_minus(text) and starts_number(text.bytes[1..]) {
      body.bytes == if is_negative { text.bytes[1..] } else { text.bytes }
    }

    body = without_currency(body)
    match body.get(0) {
      some('-') => (is_negative, body) = (not is_negative, body[1..])
      some('+') => body = body[1..]
      some('(') if body.ends_with(")") => body = body[1..body.size - 1]
      else => return (is_negative, body)
    }
  }
}

pub const currencies: [Str] = ["$", "£", "€"]

pub fn without_currency(text: Str) -> Str {
  claim if starts_number(text) or has_minus(text) { result == text }

  for currency in currencies {
    if text.strip_prefix(currency) is some(amount) { return amount }
  }

  text
}

pub fn without_last_currency(text: Str) -> Str {
  claim if is_bare(text) { result == text }

  for currency in currencies {
    if text.strip_suffix(currency) is some(amount) { return amount }
  }

  text
}

// Whether a number has to come next, so that a - there is its sign.
pub fn awaits_number(text: Str) -> Bool {
  before = without_last_currency(text)
  before.bytes.last() is none | some('+' | '-' | '*' | '/' | '^' | '(') or before.ends_with("sqrt")
}

fn read_unsigned(text: Str) -> Fraction? {
  claim is_true_to(result, worth.unsigned(text))
  claim if worth.unsigned(text) is not none and is_short(text) { result is not none }

  percent = text.strip_suffix("%") else return read_plain(text)
  proof powers_multiply(percent.size, 0)
  divided(try read_signed(percent, read_plain), Fraction { top: 100, bottom: 1 })
}

fn read_plain(text: Str) -> Fraction? {
  claim is_true_to(result, worth.fraction(text))
  claim if worth.fraction(text) is not none and is_short(text) { fits(result, text.size) }

  (before_slash, some(after_slash)) = text.cut('/') else return read_decimal(text)
  (whole, some(top)) = before_slash.cut(' ') else return read_quotient(before_slash, after_slash)
  read_mixed(whole, top, after_slash)
}

fn read_quotient(top: Str, bottom: Str) -> Fraction? {
  spec value = worth.quotient(worth.decimal(top), worth.signed_decimal(bottom))
  claim is_true_to(result, value)
  claim if value is not none and is_short(top.bytes + bottom.bytes) {
    fits(result, top.size + bottom.size)
  }

  (dividend, divisor) = (try read_decimal(top), try read_signed_decimal(bottom))
  proof products_fit(dividend, divisor, top.size, bottom.size)
  quotient = try divided(dividend, divisor)
  proof divides_true(dividend, divisor, quotient, worth.decimal(top), worth.signed_decimal(bottom))
  quotient
}

fn read_mixed(whole: Str, top: Str, bottom: Str) -> Fraction? {
  spec size = whole.size + top.size + bottom.size
  claim is_true_to(result, worth.mixed(whole, top, bottom))
  claim if worth.mixed(whole, top, bottom) is not none and size <= 16 { fits(result, size) }

  proof mixed_fits(whole, top, bottom)
  parts = try read_digits(bottom)
  whole_parts = try (try read_digits(whole)).checked_mul(parts)
  reduced(try whole_parts.checked_add(try read_digits(top)), parts)
}

fn read_decimal(text: Str) -> Fraction? {
  claim is_true_to(result, worth.decimal(text))
  claim if worth.decimal(text) is not none and is_short(text) { fits(result, text.size) }

  (whole, after_point) = text.cut('.')
  places = after_point else ""
  proof digits_fit(whole.bytes + places.bytes, text.size)
  proof powers_multiply(places.size, text.size - places.size)
  if places.size > max_places { return none }
  reduced(try read_digits("{try without_commas(whole)}{places}"), 10.pow(places.size))
}

const max_places = 18  // The largest power of ten that fits in an Int.

// Commas only count as separators if they mark off thousands, since 2,5 or 0,500 may be a list.
fn without_commas(whole: Str) -> Text? {
  claim if result is some(kept) { kept.bytes == whole.bytes.filter(byte => byte != ',') }
  claim if not whole.has(',') { result == whole }

  proof replace_drops_commas(whole)
  digits = whole.replace(",", "")
  if not whole.has(',') { return digits }
  if digits.with_commas() == whole and not whole.starts_with("0") { digits } else { none }
}

fn read_digits(text: Str) -> Int? { text.parse_digits(10) }

fn divided(dividend: Fraction, divisor: Fraction) -> Fraction? {
  claim if result is some(quotient) {
    divisor.top != 0
      and quotient.top * dividend.bottom * divisor.top
        == quotient.bottom * dividend.top * divisor.bottom
  }

  spec most_top = dividend.top.abs() * divisor.bottom
  spec most_bottom = dividend.bottom * divisor.top.abs()
  claim if most_top <= Int.max_value() and 0 < most_bottom <= Int.max_value() {
    result is some(small) and small.top.abs() <= most_top and small.bottom <= most_bottom
  }

  top = try dividend.top.checked_mul(divisor.bottom * divisor.top.sign())
  reduced(top, try dividend.bottom.checked_mul(divisor.top.abs()))
}

fn reduced(top: Int, bottom: Int) -> Fraction? {
  claim if result is some(lowest) {
    lowest.bottom > 0 and lowest.top * bottom == top * lowest.bottom
  }

  claim if top > Int.min_value() and bottom > 0 {
    result is some(small) and small.top.abs() <= top.abs() and small.bottom <= bottom
  }

  if top == Int.min_value() or bottom <= 0 { return none }
  factor = top.gcd(bottom)
  proof leaves_no_factor(top, bottom, factor)
  Fraction { top: top / factor, bottom: bottom / factor }
}
