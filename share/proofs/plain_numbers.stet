// Follows a plain number to its key.
part of answers

proof fn compares_alike(a: numbers.Fraction, b: numbers.Fraction, x: worth.Ratio, y: worth.Ratio) {
  require numbers.is_true_to(a, x) and numbers.is_true_to(b, y)

  claim (a.top * b.bottom == b.top * a.bottom) == worth.are_equal(x, y)
}

proof fn readings_agree(first: Str, second: Str) {
  require worth.of(first) is not none and worth.of(second) is not none

  claim is_plain(first) and is_plain(second)
  claim if numbers.read(first) is some(a)
      and numbers.read(second) is some(b)
      and worth.of(first) is some(x)
      and worth.of(second) is some(y) {
    (a == b) == worth.are_equal(x, y)
  }

  worth.plain_numbers_are_bare(first)
  worth.plain_numbers_are_bare(second)
  if numbers.read(first) is some(a) and numbers.read(second) is some(b) {
    numbers.is_one_fraction_per_value(a, b)
    if worth.of(first) is some(x) and worth.of(second) is some(y) { compares_alike(a, b, x, y) }
  }
}
