// Reads the numbers that people write by hand, exactly.

// A fraction in its lowest terms, so two are == when they have the same value.
pub data Fraction { top: Int, bottom: Int }

pub const one = Fraction { top: 1, bottom: 1 }

// Reads 12, 1,200, 0.75, .75, 3/4, 1 3/4 or 75%, with no sign. It's none for anything else, and for
// a number that's too long to work with.
pub fn read(text: Str) -> Fraction? {
  if text.strip_suffix("%") is some(percent) {
    return divided(try read_plain(percent), Fraction { top: 100, bottom: 1 })
  }

  read_plain(text)
}

fn read_plain(text: Str) -> Fraction? {
  (before_slash, some(after_slash)) = text.cut('/') else return read_decimal(text)
  (whole, some(top)) = before_slash.cut(' ')
    else return divided(try read_decimal(before_slash), try read_decimal(after_slash))

  bottom = try read_digits(after_slash)
  whole_part = try (try read_digits(whole)).checked_mul(bottom)
  reduced(try whole_part.checked_add(try read_digits(top)), bottom)
}

pub fn read_decimal(text: Str) -> Fraction? {
  (whole, after_point) = text.cut('.')
  places = after_point else ""
  if places.size > max_places { return none }
  reduced(try read_digits("{try without_commas(whole)}{places}"), 10.pow(places.size))
}

const max_places = 18  // The largest power of ten that fits in an Int.

// Commas only count as separators if they mark off thousands, since 2,5 may be a list.
fn without_commas(whole: Str) -> Text? {
  digits = whole.replace(",", "")
  if whole.has(',') and digits.with_commas() != whole { none } else { digits }
}

fn read_digits(text: Str) -> Int? { text.parse_digits(10) }

fn divided(dividend: Fraction, divisor: Fraction) -> Fraction? {
  top = try dividend.top.checked_mul(divisor.bottom)
  reduced(top, try dividend.bottom.checked_mul(divisor.top))
}

fn reduced(top: Int, bottom: Int) -> Fraction? {
  if top < 0 or bottom <= 0 { return none }
  factor = top.gcd(bottom)
  Fraction { top: top / factor, bottom: bottom / factor }
}
