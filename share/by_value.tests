// Checks "By value" against what answers are worth, which is worked out here without its help.
import unicode
import ./answers
import ./calculator { jumbles, worth }

fn same(first: Str, second: Str) -> Bool { answers.same(first, second, :by_value) }

// ## Each way of writing a number

type Wrap = minus | brackets | plus_in_brackets
type Wraps = List<Wrap> where it.size <= 3
type Form = fraction | mixed | decimal | percentage
type Top = Int where 0 <= it <= 12
type Bottom = Int where 1 <= it <= 8

// The number top/bottom, and the signs and brackets that go round it and round each of its parts.
data Written {
  top: Top,
  bottom: Bottom,
  form: Form,
  round_all: Wraps,
  round_top: Wraps,
  round_bottom: Wraps,
}

// A plus is kept apart from a minus, since +- is ±.
fn wrapped(text: Str, wraps: [Wrap]) -> Text {
  var written = Text(text)
  for wrap in wraps {
    written = match wrap {
      :minus => "-{written}"
      :brackets => "({written})"
      :plus_in_brackets if written.starts_with("-") => "(+ {written})"
      :plus_in_brackets => "(+{written})"
    }
  }

  written
}

fn Written.text(self) -> Text {
  is_exact = 1000 % @bottom == 0
  thousandths = 1000 * @top / @bottom
  unsigned = match @form {
    :mixed => "{@top / @bottom} {@top % @bottom}/{@bottom}"
    :decimal if is_exact => "{thousandths / 1000}.{(thousandths % 1000).zero_pad(3)}"
    :percentage if is_exact => "{thousandths / 10}.{thousandths % 10}%"
    else => return wrapped(
      "{wrapped("{@top}", @round_top)}/{wrapped("{@bottom}", @round_bottom)}",
      @round_all,
    )
  }

  wrapped(wrapped(wrapped(unsigned, @round_top), @round_bottom), @round_all)
}

// In 840ths, since each Bottom goes into 840.
fn Written.value(self) -> Int {
  minuses = (@round_all + @round_top + @round_bottom).count(wrap => wrap is :minus)
  840 / @bottom * if minuses % 2 == 0 { @top } else { -@top }
}

test "two numbers are the same answer just when they're equal" (first: Written, second: Written) {
  expect same(first.text(), second.text()) == (first.value() == second.value())
  expect same(first.text(), "{first.value()}/840")
  expect same(first.text(), "{-first.value()}/840") == (first.value() == 0)
}

test "a list of two numbers isn't the same answer as either" (first: Top, second: u16) {
  list = "{first}, {second}"
  expect not same(list, "{first}") and not same(list, "{second}")
}

test "a currency sign changes nothing, before its number or after" (
  first: Written,
  second: Written,
) {
  currency = each("$", "£", "€")
  price = each("{currency}{first.text()}", "{first.text()} {currency}")
  expect same(price, second.text()) == (first.value() == second.value())
  expect same("{price} - 2x", "-2x + {first.text()}")
    and same("{price} each", "{first.text()} each")
}

// ## Before letters

type Letters = x | x_squared | cups | theta

table spelled(letters: Letters) -> Str {
  :x         => "x"
  :x_squared => "x²"
  :cups      => " cups"
  :theta     => "θ"
}

data Multiple { number: Written, letters: Letters }

fn Multiple.text(self) -> Text { "{@number.text()}{spelled(@letters)}" }

fn Multiple.plain_text(self) -> Text { "{@number.value()}/840{spelled(@letters)}" }

test "a number is worth the same before letters as it is alone" (
  first: Multiple,
  second: Multiple,
) {
  is_equal = first.number.value() == second.number.value() and first.letters == second.letters
  expect same(first.text(), second.text()) == is_equal
  expect same(first.text(), first.plain_text())
  expect not same(first.text(), first.number.text())
}

type Minuses = List<Bool> where 1 <= it.size <= 3

test "a term with no number is negative just if it has an odd count of minuses" (
  constant: Written,
  minuses: Minuses,
) {
  signs = minuses.map(is_minus => if is_minus { "-" } else { "+" }).join(" ")
  (sign, opposite) = if minuses.count(it => it) % 2 == 1 { ("-", "") } else { ("", "-") }
  term = each("x", "xy²", "π", "(x + 1)", "2^x", "√2")
  sum = "{constant.text()} {signs} {term}"
  expect same(sum, "{sign}{term} + {constant.text()}")
  expect not same(sum, "{opposite}{term} + {constant.text()}")
}

// ## Decimals that repeat

// Each decimal with up to three places from these digits, and what it's worth in 10,989ths if its
// places repeat. That's a whole number, since 9, 99 and 999 all go into 10,989.
fn repeating_decimals() -> List<(Text, Int)> {
  places = jumbles(["0", "3", "5", "9"], 3).filter(digits => not digits.is_empty())
  wholes: [(Str, Int)] = [("", 0), ("0", 0), ("1", 1), ("1,000", 1000), ("1000", 1000)]
  wholes.flat_map(((typed, whole)) => {
    places.map(digits => {
      nines = 10.pow(digits.size) - 1
      ("{typed}.{digits}", 10_989 * whole + 10_989 / nines * (digits.to_int() else panic("digits")))
    })
  })
}

test "decimals that repeat are never the same answer unless they're worth the same" {
  (start, sign) = (each("", "y = ", "$", "2x + "), each("", "-"))
  end = each(
    " repeating",
    "Recurring",
    " cm repeating",
    " repeating cm",
    "% recurring",
    "-repeating",
  )
  var worth_of = Map<answers.Key, Int>()
  for (decimal, value) in repeating_decimals() {
    key = answers.key("{start}{sign}{decimal}{end}", :by_value)
    expect (decimal, worth_of.get_or_insert(key, value)) == (decimal, value)
  }
}

test "a decimal that repeats is the same answer as no fraction" (number: Written) {
  word = each("repeating", "recurring")
  if number.form is :decimal | :percentage { return }
  decimal = Written { ..number, form: :decimal }.text()
  expect same("{decimal} {word}", "{number.text()} {word}") == not decimal.has('.')
}

// ## Plus or minus

test "a number after ± is worth what it is alone, and isn't taken for one of its signs" (
  first: Written,
  second: Written,
) {
  both = "{each("±", "+/-", "+-")}{first.text()}"
  expect same(both, "±{first.value()}/840")
    and not same(both, each(first.text(), "-{first.text()}"))
  if first.value().abs() != second.value().abs() { expect not same(both, "±{second.text()}") }
}

test "two roots are never taken for one, however ± is typed" (middle: Written, half: Written) {
  (start, root) = (middle.text(), "{half.text()}√3")
  one = "{start} {each("+", "-")} {half.value().abs()}/840√3"
  expect not same("{start} {each("±", "+/-", "+-")} {root}", one)
  expect same("{start} +/- {root}", "{middle.value()}/840 ± {half.value()}/840√3")
}

// All that can stand on either side of a sign, from up to two of these pieces.
fn surroundings() -> List<(Text, Text)> {
  parts = jumbles(["2", "1/2", "x", "√3", "√", "(", ")", "+", "-", "/", "^", "=", ",", "$"], 2)
  parts.flat_map(start => parts.map(end => (copy start, copy end)))
}

test "each way of typing ± is the same answer, wherever it stands" {
  both = each("+/-", "+-", " +- ", "+−", "＋－", "+\u{200b}-")
  misread = surroundings().filter(((start, end)) => not same("{start}{both}{end}", "{start}±{end}"))
  expect misread.first() == none
}

test "both signs are never taken for just one, wherever they stand" {
  (both, one) = (each("±", "+/-", "+-"), each(" + ", " - ", " + -", " +\u{a0}-"))
  confused =
    surroundings().filter(((start, end)) => same("{start}{both}{end}", "{start}{one}{end}"))
  expect confused.first() == none
}

test "a plus that's apart from its minus subtracts the term, whatever that is" (
  constant: Written,
  number: Written,
) {
  start = each("", "y = ", "{constant.text()} ")
  term = each("", number.text()) + each("x", "i", "√3", "√(x + 1)")
  expect same("{start}+{each(" ", "  ", "\u{a0}")}-{term}", "{start}-{term}")
}

// ## Equations and inequalities

table Sign | symbol: Str {
  equal    | "="
  less     | "<"
  greater  | ">"
  at_most  | "≤"
  at_least | "≥"
  unequal  | "≠"
}

type Multiples = List<Multiple> where it.size <= 2

// `thousands` adds a term such as 3,000y.
data Side { multiples: Multiples, constant: Written, thousands: Bottom? }

fn Side.text(self) -> Text {
  var terms = @multiples.map(multiple => multiple.text()) + [@constant.text()]
  if @thousands is some(count) { terms.push("{count},000y") }
  terms.join(" + ")
}

// Has each number in one form, and the terms in one order, which is seldom that of `text`.
fn Side.plain_text(self) -> Text {
  var terms = @multiples.map(multiple => multiple.plain_text()) + ["{@constant.value()}/840"]
  if @thousands is some(count) { terms.push("{count}000y") }
  terms.sorted().join(" + ")
}

test "relations are the same just when they have the same signs, and the same sides in each place" (
  left: Side,
  middle: Side,
  right: Side,
  first: Sign,
  second: Sign,
) {
  (a, b, c) = (left.plain_text(), middle.plain_text(), right.plain_text())
  pair = "{left.text()} {first.symbol} {middle.text()}"
  expect same(pair, "{a} {first.symbol} {b}")
  expect same(pair, "{a} {second.symbol} {b}") == (first == second)
  expect same(pair, "{b} {first.symbol} {a}") == (a == b)
  expect same(pair, "{a} {first.symbol} {c}") == (b == c)
  expect not same("{pair} + z", "z + {pair}") and not same("{pair} + z", "-z + {pair}")

  chain = "{pair} {second.symbol} {right.text()}"
  expect same(chain, "{a} {first.symbol} {b} {second.symbol} {c}")
  expect same(chain, "{a} {second.symbol} {b} {first.symbol} {c}") == (first == second)
  expect not same(chain, pair)
  expect same("x = {left.text()}", a) and not same("y = {left.text()}", a)
}

test "no term moves across any of Unicode's math symbols, unless it's one of arithmetic" {
  symbols = List
    .filled_by(0x2c00, code => code)
    .filter_map(code => Char.of(code))
    .filter(symbol => unicode.category(symbol) is :math_symbol)
  crossed = symbols.filter(symbol => same("2y {symbol} 3x + 1", "1 + 2y {symbol} 3x"))
  expect crossed.map(symbol => "{symbol}").join("") == "+±×÷\u{2044}⁺⁻∆−∓\u{2215}∗∙√∛∜∞⋅"
}

// ## No two values are confused

const bracketed: [Str] = ["1", "2", "x", "+", "-", "*", "/", "^", "(", ")", "(2)", "(-2)", "(1/2)"]
const rooted: [Str] = ["2", "3", "x", "+", "-", "/", "√", "(2)", "(-2)"]
const spaced: [Str] = ["2", "x", "√3", "+", "-", "+ ", "+/-"]
const raised: [Str] = ["2", "3", "x", "+", "-", "/", "²", "³", "ˣ", "⁺", "⁻"]

// The spaces keep a fraction's bottom from starting a mixed number, as in 1/2½.
const halved: [Str] = ["½", "¾", "1/2 ", "(1/2)", "3/4 ", "x", "+", "-", "*", "/", "^", "√"]
const halved_and_raised: [Str] = ["½", "1/2 ", "(1/2)", "3", "-", "/", "²", "ˣ"]

test "short answers that are taken for the same are worth the same, or neither has a value" {
  var first_with = Map<answers.Key, Text>()
  for formula in each(
    jumbles(bracketed, 4),
    jumbles(raised, 4),
    jumbles(rooted, 5),
    jumbles(spaced, 5),
    jumbles(halved, 4),
    jumbles(halved_and_raised, 4),
  ) {
    earlier = copy first_with.get_or_insert(answers.key(formula, :by_value), formula)
    match (worth(formula), worth(earlier)) {
      (some(value), some(other)) => expect (value - other).abs() <= value.abs() * 1e-12
      (value, other) => expect (formula, value) == (formula, other)
    }
  }
}

// Whether the symbol is taken for its spelling, or isn't for its brackets, where those differ.
fn comes_apart(start: Str, symbol: Str, typed: Str, end: Str, matching: answers.Matching) -> Bool {
  (one, apart) = ("{start}{symbol}{end}", "{start}{typed}{end}")
  value = worth(one) else return false
  if (value - (worth(apart) else return false)).abs() <= value.abs() * 1e-12 { return false }
  answers.same(one, apart, matching) or not answers.same(one, "{start}({typed}){end}", matching)
}

test "a fraction's symbol is the same answer as its brackets, wherever they change its worth" {
  (symbol, typed) = each(("½", "1/2"), ("¾", "3/4"))
  matching = each(answers.Matching.all)
  end = each("", "x", "²", "ˣ", " ^3", "/3", "*3", "+3", ")", ")²")
  starts = jumbles(["x", "x²", "+", "-", "*", "/", "^", "√", "(", " "], 3)
  expect starts.filter(start => comes_apart(start, symbol, typed, end, matching)) == []
}
