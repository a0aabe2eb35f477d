// Works out a formula as a calculator would, where x is 1.7 and 1/2x is half of that. Tests hold
// the comparison and the typesetting to this, so it shares no code with either.
import unicode

type Calculator { rest: Str }

fn Calculator.eat(edit self, symbol: Str) -> Bool {
  @rest = (@rest.strip_prefix(symbol) else return false).trim()
  true
}

fn Calculator.sum(edit self) -> F64? {
  var total = try @term()
  while @rest.get(0) is some('+' | '-') { total += try @term() }
  total
}

// ± gets a value of its own, so that it can be told from + and -. It can only begin a term.
const both_signs = 0.61

fn Calculator.term(edit self) -> F64? {
  if @eat("+/-") or @eat("+-") { both_signs * (try @product()) } else { @product() }
}

fn Calculator.product(edit self) -> F64? {
  var total = try @factor()
  loop {
    if @eat("/") {
      total /= try @factor()
    } else if @eat("*") or @rest.chars.first() is some('(' | 'x' | '0'..='9' | '√' | '½' | '¾') {
      total *= try @factor()
    } else {
      return total
    }
  }
}

fn Calculator.factor(edit self) -> F64? {
  if @rest.starts_with("+-") { return none }
  if @eat("-") { return -(try @factor()) }
  if @eat("+") { return @factor() }
  if @eat("√") { return root(try @factor()) }
  base = try @atom()
  if @eat("^") { base.pow(try @factor()) } else { base }
}

// A negative number's root gets a value of its own, so that it can be told from others.
fn root(number: F64) -> F64 {
  if number < 0.0 { 0.37 * (-number).sqrt() } else { number.sqrt() }
}

fn Calculator.atom(edit self) -> F64? {
  if @eat("x") { return 1.7 }
  if @eat("(") {
    inside = try @sum()
    return if @eat(")") { inside } else { none }
  }

  if @fraction() is some(part) { return part }
  end = @rest.bytes.skip(0, ascii_set("0123456789"))
  number = try @rest[..end].to_float()
  @rest = @rest[end..]
  part = @fraction() else 0.0
  @rest = @rest.trim()
  number + part
}

fn Calculator.fraction(edit self) -> F64? {
  if @eat("½") { 0.5 } else if @eat("¾") { 0.75 } else { none }
}

pub fn worth(formula: Str) -> F64? {
  var calculator = Calculator { rest: on_one_line(formula).trim() }
  value = try calculator.sum()
  if calculator.rest.is_empty() and value.is_finite() { value } else { none }
}

// All that's raised together is one exponent, so 2³⁻¹ is 2^(3-1).
fn on_one_line(formula: Str) -> Text {
  var line = "", was_raised = false
  for c in formula.chars {
    is_raised = "⁰¹²³⁴⁵⁶⁷⁸⁹⁺⁻ˣ".contains("{c}")
    if is_raised != was_raised {
      line.add(if is_raised { "^(" } else { ")" })
    }

    line.add(if is_raised { unicode.nfkd("{c}").replace("−", "-") } else { "{c}" })
    was_raised = is_raised
  }

  if was_raised { "{line})" } else { line }
}

// All that can be typed with up to that many pieces.
pub fn jumbles(pieces: [Str], most_pieces: Int) -> List<Text> {
  if most_pieces == 0 { return [""] }
  var found: List<Text> = [""]
  for start in jumbles(pieces, most_pieces - 1) {
    for piece in pieces { found.push("{start}{piece}") }
  }

  found
}

test "the calculator is right" {
  expect worth("2^3^2") == 512.0 and worth("3/4²") == 0.1875 and worth("2 ^ 1/2") == 1.0
  expect worth("2⁵⁻²") == 8.0 and worth("(1 + 2)(-3)") == -9.0 and worth("2 +") is none
  expect worth("2√9 - 1") == 5.0 and worth("√4/2") == 1.0
  expect worth("¾²") == 0.5625 and worth("6/½") == 12.0 and worth("1½²") == 2.25
  expect worth("1 + -2") == -1.0 and worth("1+-2") == 1.0 + both_signs * 2.0
}
