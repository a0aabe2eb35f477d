// What the proofs about reading a number need to know of its text.
part of numbers

proof fn replace_drops_commas(text: [u8]) {
  claim text.replace(",", "") == text.filter(byte => byte != ',')

  if text.find_bytes(",") is some(at) {
    replace_drops_commas(text[at + 1..])
    prove text == text[..at] + [','] + text[at + 1..]
    prove every byte in text[..at] { byte != ',' }
  }
}

proof fn divides_true(
  dividend: Fraction,
  divisor: Fraction,
  quotient: Fraction,
  above: Ratio?,
  below: Ratio?,
) {
  require is_true_to(dividend, above) and is_true_to(divisor, below) and divisor.top != 0
  require quotient.top * dividend.bottom * divisor.top
    == quotient.bottom * dividend.top * divisor.bottom

  claim is_true_to(quotient, worth.quotient(above, below))

  if above is some(a) and below is some(b) {
    scale = dividend.bottom * divisor.top
    prove quotient.top * (a.bottom * b.top) * scale
      == quotient.bottom * dividend.top * divisor.bottom * a.bottom * b.top
    prove quotient.bottom * (dividend.top * a.bottom) * (divisor.bottom * b.top)
      == quotient.bottom * (a.top * dividend.bottom) * (divisor.top * b.bottom)
    prove (quotient.top * (a.bottom * b.top) - a.top * b.bottom * quotient.bottom) * scale == 0
    prove scale != 0
  }
}

proof fn powers_multiply(first: Int, second: Int) {
  require first >= 0 and second >= 0

  claim 10.power(first + second) == 10.power(first) * 10.power(second)
  claim 10.power(first) <= 10.power(first + second)
  claim if first + second <= 16 { 10.power(first + second) <= 10_000_000_000_000_000 }

  power_of_sum(10, first, second)
  if first + second <= 16 { power_of_sum(10, first + second, 16 - first - second) }
}

proof fn digits_fit(digits: [u8], most: Int) {
  claim if digits.size <= most and every byte in digits { byte is '0'..='9' } {
    worth.value(digits) < 10.power(most)
  }

  if 0 < digits.size <= most { digits_fit(digits[..digits.size - 1], most - 1) }
}

proof fn mixed_fits(whole: [u8], top: [u8], bottom: [u8]) {
  spec size = whole.size + top.size + bottom.size
  claim if worth.mixed(whole, top, bottom) is some(ratio) and size <= 16 {
    ratio.top <= 10.power(size)
      and ratio.bottom <= 10.power(size)
      and worth.value(whole) <= ratio.top
      and 10.power(size) <= 10_000_000_000_000_000
  }

  if worth.mixed(whole, top, bottom) is not none {
    digits_fit(whole, whole.size)
    digits_fit(top, top.size)
    digits_fit(bottom, bottom.size)
    powers_multiply(whole.size, bottom.size)
    powers_multiply(whole.size + bottom.size, top.size)
  }
}

proof fn products_fit(first: Fraction, second: Fraction, first_size: Int, second_size: Int) {
  require first_size >= 0 and second_size >= 0

  spec most = 10.power(first_size + second_size)
  claim if fits(first, first_size)
      and fits(second, second_size)
      and first_size + second_size <= 16 {
    first.top.abs() * second.bottom <= most
      and first.bottom * second.top.abs() <= most <= Int.max_value()
  }

  powers_multiply(first_size, second_size)
}
