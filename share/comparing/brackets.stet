// Drops the brackets that don't change a number, by value.
import ../numbers { awaits_number }
import ../powers

// Turns (-3)/(4) into -3/4, and 10^(-2) into 10^-2.
pub fn without_spare_brackets(term: Str) -> Text {
  claim if not term.has(')') { result == term }

  var kept = "", rest = term
  while rest.cut(')') is (up_to_bracket, some(after)) {
    kept.add(up_to_bracket)
    if kept.cut_last('(') is (before, some(inside)) and are_spare(before, inside, after) {
      kept = "{before}{inside}"
    } else {
      kept.add(")")
    }

    rest = after
  }

  kept + rest
}

// Brackets round a number are needed where it would run into its neighbor, as in 2(3) or (2)3, and
// where they keep its minus under a power, as in (-3)^2.
fn are_spare(before: Str, inside: Str, after: Str) -> Bool {
  number = numbers.read_signed_decimal(inside) else return false
  if number.top < 0 and powers.starts_with_sign(after) { return false }
  awaits_number(before)
    and after.get(0) is none | some('+' | '-' | '*' | '/' | '^' | '(' | ')' | 'a'..='z')
}
