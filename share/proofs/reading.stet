// What the proofs about reading a number need to know of its text.
part of numbers

proof fn replace_drops_commas(text: [u8]) {
  claim text.replace(",", "") == text.filter(byte => byte != ',')

  if text.find_bytes(",") is some(at) {
    replace_drops_commas(text[at + 1..])
    prove text == text[..at] + [','] + text[at + 1..]
    prove every byte in text[..at] { byte != ',' }
  }
}

proof fn divides_true(
  dividend: Fraction,
  divisor: Fraction,
  quotient: Fraction,
  above: Ratio?,
  below: Ratio?,
) {
  require is_true_to(dividend, above) and is_true_to(divisor, below) and divisor.top != 0
  require quotient.top * dividend.bottom * divisor.top
    == quotient.bottom * dividend.top * divisor.bottom

  claim is_true_to(quotient, worth.quotient(above, below))

  if above is some(a) and below is some(b) {
    scale = dividend.bottom * divisor.top
    prove quotient.top * (a.bottom * b.top) * scale
      == quotient.bottom * dividend.top * divisor.bottom * a.bottom * b.top
    prove quotient.bottom * (dividend.top * a.bottom) * (divisor.bottom * b.top)
      == quotient.bottom * (a.top * dividend.bottom) * (divisor.top * b.bottom)
    prove (quotient.top * (a.bottom * b.top) - a.top * b.bottom * quotient.bottom) * scale == 0
    prove scale != 0
  }
}
