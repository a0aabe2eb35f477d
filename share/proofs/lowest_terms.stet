// The number theory behind a fraction's lowest terms.
part of numbers

proof fn leaves_no_factor(top: Int, bottom: Int, greatest: Int) {
  require 0 < bottom <= Int.max_value()
    and greatest > 0
    and top % greatest == 0
    and bottom % greatest == 0
  require every d: Int {
    if d > 0 and top % d == 0 and bottom % d == 0 { greatest % d == 0 }
  }

  claim share_no_factor(top / greatest, bottom / greatest)

  prove every factor in 2..=bottom / greatest {
    top / greatest % factor != 0 or bottom / greatest % factor != 0
  } by {
    if top / greatest % factor == 0 and bottom / greatest % factor == 0 {
      divides_multiple(bottom / greatest / factor, factor * greatest)

      // A factor that was left would make a common factor that's greater than the greatest.
      prove greatest < factor * greatest <= bottom
      prove greatest % (factor * greatest) == 0
    }
  }
}

proof fn divides_multiple(times: Int, factor: Int) {
  require factor > 0

  claim times * factor % factor == 0
}

// A common factor of two numbers, which is `top * x + bottom * y`.
spec data Combination { factor: Int, x: Int, y: Int, top_times: Int, bottom_times: Int }

spec fn euclid(top: Int, bottom: Int) -> Combination {
  require bottom > 0
  decreases bottom
  claim 0 < result.factor <= bottom
  claim result.factor == top * result.x + bottom * result.y
  claim top == result.top_times * result.factor
  claim bottom == result.bottom_times * result.factor

  times = top.floor_div(bottom)
  left = top - times * bottom
  if left == 0 {
    return Combination { factor: bottom, x: 0, y: 1, top_times: times, bottom_times: 1 }
  }

  next = euclid(bottom, left)
  Combination {
    factor: next.factor,
    x: next.y,
    y: next.x - times * next.y,
    top_times: times * next.top_times + next.bottom_times,
    bottom_times: next.top_times,
  }
}

// No fraction of the same value has a smaller bottom than the one in lowest terms.
proof fn has_least_bottom(top: Int, bottom: Int, other_top: Int, other_bottom: Int) {
  require 0 < bottom <= Int.max_value() and other_bottom > 0 and share_no_factor(top, bottom)
  require top * other_bottom == other_top * bottom

  claim bottom <= other_bottom

  found = euclid(top, bottom)
  prove top % found.factor == 0 and bottom % found.factor == 0

  // So top * x + bottom * y is 1, and multiplying that by other_bottom gives a multiple of bottom.
  prove found.factor == 1
  prove other_bottom == bottom * (other_top * found.x + other_bottom * found.y)
}
