import unicode

test "spacing, capitals and the choice of symbol never matter" {
  (first, second) = each(
    (" 2X + 6 ", "2x+6"),
    ("−3", "-3"),
    ("x¹²", "x^12"),
    ("10⁻²", "10^-2"),
    ("3 × 4", "3*4"),
    ("1½", "1  1/2"),
    ("x ≤ 4", "x<=4"),
    ("9π", "9 pi"),
    ("Área", "área"),
    ("2Π", "2pi"),
    ("5 µm", "5 μm"),
    ("2x\u{2003}+\u{3000}6", "2x+6"),
    ("1\u{2007}1/2", "1\u{a0}1/2"),
    ("2²3", "2² 3"),
    ("⅜", "3/8"),
    ("1⅚", "1 5/6"),
  )
  expect same(first, second, each(:by_value, :as_written))
}

test "each fraction that has a symbol of its own is read as Unicode spells it" {
  for symbol in "¼½¾⅐⅑⅒⅓⅔⅕⅖⅗⅘⅙⅚⅛⅜⅝⅞".chars {
    expect same("2{symbol}", "2 {unicode.nfkd("{symbol}")}", :as_written)
  }
}

test "a fraction's symbol is one number in a power, and after a root or a division" {
  (symbol, bracketed, apart) = each(
    ("¾²", "(3/4)^2", "3/4²"),
    ("x^½", "x^(1/2)", "x^1/2"),
    ("6 ÷ ½", "6 ÷ (1/2)", "6/1/2"),
    ("√¼", "√(1/4)", "√1/4"),
    ("¾ ** 2", "(3/4)**2", "3/4**2"),
    ("¾\u{200b}ᵏ", "(3/4)ᵏ", "3/4ᵏ"),
    ("sqrt ¼", "√(1/4)", "sqrt 1/4"),
    ("½/¼", "1/2/(1/4)", "1/2/1/4"),
    ("x^-½", "x^-(1/2)", "x^-1/2"),
    ("x^±½", "x^+/-(1/2)", "x^±1/2"),
    ("6 ÷ −½", "6/-(1/2)", "6/-1/2"),
    ("∛⅛", "∛(1/8)", "∛1/8"),
    ("1½²", "(1 1/2)²", "1 1/2²"),
    ("-1,000 ½²", "-(1,000 1/2)²", "-1,000(1/2)²"),
    ("x²½²", "x²(1/2)²", "x^(2 1/2)²"),
  )
  matching = each(Matching.by_value, :as_written)
  expect same(symbol, bracketed, matching) and not same(symbol, apart, matching)
}

test "elsewhere a fraction's symbol is the fraction as it's typed" {
  (symbol, typed) = each(
    ("½", "1/2"),
    ("½x", "1/2x"),
    ("x^(½)", "x^(1/2)"),
    ("(¾)²", "(3/4)²"),
    ("x² - ½", "x^2 - 1/2"),
    ("½ ÷ 3", "1/2/3"),
    ("2 × ½", "2*1/2"),
    ("6 ÷ 1½", "6/1 1/2"),
    ("1 ± ½", "1 +/- 1/2"),
    ("1 +/- ½", "1 ± 1/2"),
    ("1 -/+ ½", "1 -/+ 1/2"),
    ("22½°", "22 1/2°"),
  )
  expect same(symbol, typed, each(:by_value, :as_written))
  expect same("½x", "0.5x", :by_value) and same("1½ cups", "1.5 cups", :by_value)
}

test "either sign makes a power of a fraction's symbol, as a raised letter does but no lowered one" {
  (typed, key) = each(("x**(1/2)", "x**½"), ("(½)²", "½²"), ("x^(½)", "x^½"), ("1/2ᵢ", "½ᵢ"))
  expect same(typed, key, :by_value)
  expect not same("1/2ᵏ", "½ᵏ", :by_value) and not same("3**2", "3^2", :by_value)
}

test "each raised digit is read as Unicode spells it" {
  for symbol in "⁰¹²³⁴⁵⁶⁷⁸⁹ⁿˣ".chars {
    expect same("x{symbol}", "x^{unicode.nfkd("{symbol}")}", :as_written)
    expect same("x⁻{symbol}", "x^-{unicode.nfkd("{symbol}")}", :as_written)
  }
}

fn chars_from(first: Int, last: Int) -> List<Char> {
  List.filled_by(last - first + 1, at => first + at).filter_map(code => Char.of(code))
}

test "a letter, a digit or a sign in a math font or at full width is the plain one" {
  for styled in chars_from(0x1d400, 0x1d7ff) + chars_from(0xff01, 0xff5e) + ['ℎ'] {
    expect same("2{styled}", "2{unicode.nfkc("{styled}")}", :as_written)
  }
}

// This asks Unicode which letters are in a math font, and doesn't go by where most of them are.
test "every Latin letter in a math font is that letter, and no other" {
  matching = each(Matching.by_value, :as_written)
  math = unicode.property_ranges("Math") else panic("Math is a property")
  styled = math.chunks(2).list().flat_map(range => chars_from(range[0], range[1])).filter(c => {
    unicode.is_letter(c) and unicode.nfkc("{c}").bytes.is_ascii()
  })

  alphabet = chars_from(Int('a'), Int('z'))
  misread = styled.filter(c => {
    alphabet.filter(letter => same("2{c}", "2{letter}", matching)).map(letter => "{letter}")
      != [unicode.nfkc("{c}").lower_ascii()]
  })

  expect styled.size > 13 * 52 and misread == []
}

test "a set's letter, and e, i and l from an equation editor, are the plain ones" {
  (typed, styled) = each(
    ("x ∈ R", "x ∈ ℝ"),
    ("x ∈ Z", "𝑥 ∈ ℤ"),
    ("N, Q, C", "ℕ, ℚ, ℂ"),
    ("e^2", "ℯ²"),
    ("3 + 2i", "3 + 2ⅈ"),
    ("2l + 2w", "2ℓ + 2𝓌"),
  )
  matching = each(Matching.by_value, :as_written)
  expect same(typed, styled, matching) and not same("x ∈ ℤ", "x ∈ ℝ", matching)
}

test "an invisible character changes nothing, wherever it is" {
  (start, end) = each(("", "1/2"), ("1", "2"), ("1 ", "1/2"), ("x¹", "²"), ("3", ""))
  for invisible in chars_from(0, 0xffff).filter(c => unicode.is_default_ignorable(c)) {
    expect same("{start}{invisible}{end}", "{start}{end}", :as_written)
  }
}

test "each hyphen and dash is a minus, and each slash, dot and ring is the usual one" {
  (lookalikes, usual) = each(
    ("\u{2010}\u{2011}\u{2012}–—−", "-"),
    ("\u{2044}\u{2215}", "/"),
    ("·⋅∙∗", "*"),
    ("º˚", "°"),
  )
  for symbol in lookalikes.chars { expect same("4{symbol}2", "4{usual}2", :as_written) }
}

test "a digit doesn't join the power or the fraction's symbol before it" {
  (first, second) = each(("2²3", "2²³"), ("2²3", "2^23"), ("½5", "1/25"), ("½5", "0.04"))
  expect not same(first, second, each(:by_value, :as_written))
}

test "all that's raised together is one exponent" {
  matching = each(Matching.by_value, :as_written)
  expect not same("2⁵⁻²", "2⁵ - 2", matching) and not same("2²ⁿ", "2²n", matching)
  (raised, typed) =
    each(("x⁵⁻²", "x^(5 - 2)"), ("2ⁿ⁺¹", "2^(n + 1)"), ("2ⁿ", "2^n"), ("e⁻ˣ", "e^-x"))
  expect same(raised, typed, matching)
}

test "an answer that's only spaces is blank, whichever they are" {
  expect is_blank(each("", " \t", "\u{a0}", "\u{2003}\u{3000}")) and not is_blank(each("0", " - "))
}

test "other forms of a value are the same answer, unless it's compared as written" {
  (first, second) = each(
    ("1/2", "0.5"),
    ("2/4", ".50"),
    ("50%", "1/2"),
    ("1 1/2", "3/2"),
    ("-1 1/2", "-1.5"),
    ("1,200", "1200"),
    ("-1,200.50", "-1200.5"),
    ("+7", "007"),
    ("-0", "0"),
    ("$4.50", "4.5"),
    ("4.50 €", "€4.5"),
    ("x = 5", "5"),
    ("2x + 6", "6 + 2x"),
    ("+-√2 + 1", "1 +- √2"),
    ("x^2 - 9", "-9 + 1x²"),
    ("12.0 cm", "12cm"),
  )
  expect same(first, second, :by_value)
  expect not same(first, second, :as_written)
}

test "a minus may be before a fraction, on its top or on its bottom" {
  answer = each("3/-4", "6/−8", "-(3/4)", "(-3)/4", "3/(-4)", "(-0.75)", "-(-3)/-4", "(-75)%")
  expect same(answer, "-3/4", :by_value)
  expect not same(answer, "-3/4", :as_written) and not same(answer, "3/4", :by_value)
}

test "brackets round a number don't change it, wherever it stands" {
  (first, second) = each(
    ("((3))", "3"),
    ("(+3)/(+4)", "3/4"),
    ("-(1 1/2)", "-1.5"),
    ("1 1/(2)", "1.5"),
    ("(-1,200)/(4)", "-300"),
    ("($4.50)", "4.5"),
    ("$(-5)", "$-5"),
    ("£(200)(1.05)^t", "(200)(1.05)^t"),
    ("x + (-3)", "x - 3"),
    ("x + -3/4", "3/-4 + x"),
    ("(-3)x^2", "-3x^2"),
    ("10^(-3)", "10⁻³"),
    ("(3)^2", "3^2"),
    ("sqrt(3)/(2)", "√3/2"),
  )
  expect same(first, second, :by_value)
  expect not same(first, second, :as_written)
}

test "brackets and signs that mean something aren't dropped" {
  (first, second) = each(
    ("(-3)^2", "-3^2"),
    ("(-3)**2", "-3**2"),
    ("(-1)ⁿ", "-1ⁿ"),
    ("(1/2)^2", "1/2^2"),
    ("2^(1/2)", "2^1/2"),
    ("2(3)", "23"),
    ("2(3)", "6"),
    ("(2)3", "23"),
    ("(2)(3)", "23"),
    ("2(-3)", "2 - 3"),
    ("2(1/2)", "2 1/2"),
    ("0.(3)", "0.3"),
    ("(3/4) ÷ (1/2)", "1 1/2"),
    ("-(x + 3)", "-x + 3"),
    ("3/-0", "0"),
    ("(1, 200)", "1200"),
    ("x = +-3", "-3"),
  )
  expect not same(first, second, :by_value)
}

test "a minus after a root is its number's" {
  expect same("√-4", "√(-4)", :by_value) and not same("2√-4 + 3√-9", "2√-9 + 3√-4", :by_value)
}

test "a term's signs count the same whether or not it has a number" {
  (first, second) =
    each(("3 + -x", "-x + 3"), ("3 - -x", "3 + x"), ("2 + -(x + 1)", "-(x + 1) + 2"))
  expect same(first, second, :by_value)
}

test "by value, +- is ± and not a minus" {
  (typed, both, minus) = each(
    ("1 +- 2√3", "1 ± 2√3", "1 - 2√3"),
    ("1 +- √2", "1 ± √2", "1 - √2"),
    ("(-1 +- √5)/2", "(-1 ± √5)/2", "(-1 - √5)/2"),
    ("y = +-2x + 1", "y = ±2x + 1", "y = -2x + 1"),
    ("+-1/2", "±0.5", "-0.5"),
    ("2x+-3", "2x ± 3", "2x - 3"),
  )
  expect same(typed, both, :by_value) and not same(typed, minus, :by_value)
}

test "by value, a plus that's apart from its minus adds a negative" {
  (typed, both, minus) = each(
    ("1 + -2√3", "1 ± 2√3", "1 - 2√3"),
    ("1 + -√2", "1 ± √2", "1 - √2"),
    ("2x + -3", "2x ± 3", "2x - 3"),
    ("2x + (-3)", "2x ± 3", "2x - 3"),
    ("+ -3", "±3", "-3"),
    ("2 + -¾²", "2 ± ¾²", "2 - ¾²"),
  )
  expect same(typed, minus, :by_value) and not same(typed, both, :by_value)
  expect not same("(-1 + -√5)/2", "(-1 ± √5)/2", :by_value)
}

test "as written, +- isn't ±, and a space inside it doesn't matter" {
  expect same("2 +/- 3i", "2 ± 3i", :as_written) and not same("2 +- 3i", "2 ± 3i", :as_written)
  expect same("2x+-3", "2x + -3", :as_written)
}

test "a fraction before letters counts as the equal decimal does" {
  (first, second) = each(
    ("1 1/2 cups", "1.5 cups"),
    ("1½ cups", "1.5 cups"),
    ("3/2 cups", "1.5 cups"),
    ("1/2x", "0.5x"),
    ("(1/2)x", "0.5x"),
    ("3 + 1/-2x²", "-(1/2)x^2 + 3"),
    ("$1 1/2 each", "1.50 each"),
    ("1/2θ", "0.5θ"),
    ("22 1/2°", "22.5°"),
  )
  expect same(first, second, :by_value)
  expect not same(first, second, :as_written)
}

test "a fraction is only a factor where it comes straight before the letters" {
  (first, second) = each(
    ("11/2 cups", "1.5 cups"),
    ("1 1/2 pints", "1.5 cups"),
    ("1/(2x)", "0.5x"),
    ("1/(2x)", "1/2x"),
    ("1/2^x", "0.5^x"),
    ("(1/2)ⁿ", "1/2ⁿ"),
    ("x^1/2y", "x^0.5y"),
    ("1/0x", "2/0x"),
    ("2 or 1/-2", "-2 or 1/2"),
  )
  expect not same(first, second, :by_value)
}

test "the digits of a decimal that repeats count as typed, and it matches no fraction" {
  (first, second) = each(
    ("0.9 repeating", "0.90 repeating"),
    ("3/10 repeating", "0.3 repeating"),
    ("1/3", "0.3 repeating"),
    ("y = 0.9 recurring", "y = 0.90 recurring"),
    ("3 repeating", "3.0 repeating"),
    ("30% repeating", "0.3 repeating"),
    ("1/0.3 repeating", "10/3 repeating"),
    ("1/1.1 repeating", "11/12.1 repeating"),
    ("6/2.0 repeating", "3.0 repeating"),
    ("0.9 (repeating)", "0.90 (repeating)"),
    ("0.9 - recurring", "0.90 - recurring"),
  )
  expect not same(first, second, each(:by_value, :as_written))
}

test "the rest of an answer that repeats is compared by value, and so is any other word" {
  (first, second) = each(
    (".90 Repeating", "0.90 repeating"),
    ("$1,200.3 recurring", "1200.3 recurring"),
    ("x = -(0.3) repeating", "-.3 repeating"),
    ("1.50 + 0.3 repeating", "0.3 repeating + 3/2"),
    ("0.9 repeating + 0.90 repeating", "0.90 repeating + 0.9 repeating"),
    ("1.50 m", "1.5 m"),
    ("0.90r", "0.9r"),
  )
  expect same(first, second, :by_value)
}

test "equations and inequalities are compared side by side" {
  (first, second) = each(
    ("y = 1 + 2x", "y = 2x + 1"),
    ("y = 3 + 0.5x", "y = 0.5x + 3"),
    ("y = 1/2x + 3", "y = 0.5x + 3"),
    ("y = 3 + (1/2)x", "y = 0.5x + 3"),
    ("y = 500 + 1,200x", "y = 1,200x + 500"),
    ("x > -0.5", "x > -1/2"),
    ("x > 1/-2", "x > -1/2"),
    ("-1/2 < 1 + x ≤ 1½", "-0.5 < x + 1 <= 1.5"),
    ("|x - 1| < 1/2", "|x - 1| < 0.5"),
    ("f(x) = 1 + x", "f(x) = x + 1"),
    ("x = 3/-4", "-0.75"),
    ("1x = 5", "x = 5"),
  )
  expect same(first, second, :by_value)
  expect not same(first, second, :as_written)
}

test "the signs have to match, sides aren't swapped, and no term moves across" {
  (first, second) = each(
    ("y = 3x + 0.5", "y = 0.5x + 3"),
    ("y = 1/(2x) + 3", "y = 0.5x + 3"),
    ("x = 0.5y + 3", "y = 0.5x + 3"),
    ("0.5x + 3", "y = 0.5x + 3"),
    ("x < -0.5", "x > -1/2"),
    ("x ≥ -0.5", "x > -1/2"),
    ("x > -0.5", "-0.5"),
    ("1 < x ≤ 2", "1 ≤ x < 2"),
    ("x < 1 = 4", "x ≤ 4"),
    ("x >", "x > 1"),
    ("x ≠ 3", "x = 3"),
    ("3 < x", "x > 3"),
    ("5 = x", "x = 5"),
    ("y - 1 = 2x", "y = 2x + 1"),
    ("p = (1, 200)", "p = 1200"),
    ("y = +-3", "y = -3"),
  )
  expect not same(first, second, :by_value)
}

test "no term moves across ≠ or ≈, and ≠ and ⩽ are signs like the others" {
  expect not same("y ≠ x + 1", "1 + y ≠ x", :by_value)
    and not same("y ≈ x - 1", "-1 + y ≈ x", :by_value)
  (first, second) = each(("x ≠ 1/2", "x ≠ 0.5"), ("x ≠ 3", "x <> 3"), ("y ⩽ x + 1", "y ≤ 1 + x"))
  expect same(first, second, :by_value)
}

test "README.md is right about the equal answers that aren't recognized" {
  (first, second) = each(
    ("2 × 3", "6"),
    ("2(x + 3)", "2x + 6"),
    ("xy", "yx"),
    ("1.5 m", "150 cm"),
    ("x/2", "0.5x"),
    ("x/-2", "-x/2"),
    ("(2x)", "2x"),
    ("(1/2, 3)", "(0.5, 3)"),
    ("x^(1/2)", "x^0.5"),
    ("1/2(x + 1)", "0.5(x + 1)"),
    ("2, 3", "3, 2"),
    ("|x| + 1", "1 + |x|"),
    ("0.5000000000000000000", "0.5"),
    ("2(x + 3)", "2(3 + x)"),
    ("2(x + -3)", "2(x - 3)"),
    ("ln 2", "ln(2)"),
    ("x != 3", "x ≠ 3"),
    ("1 000", "1000"),
    ("2ᵏ", "2^k"),
    ("1e-3", "0.001"),
    ("$2.50/kg", "$2.5/kg"),
    (`1.5"`, `1 1/2"`),
    ("3∶4", "3:4"),
  )
  expect not same(first, second, :by_value)
}

test "README.md is right about the answers that may not be read as they're meant" {
  (first, second) =
    each(("-5 -3 -1", "-1 -3 -5"), ("6÷2x", "3x"), ("√2x", "√(2)x"), ("2 -+ 3i", "2 - 3i"))
  expect same(first, second, :by_value)
}

test "README.md is right that R and r are one letter, and that others can be told apart" {
  matching = each(Matching.by_value, :as_written)
  expect same("πr² - πR²", "πR² - πr²", matching) and not same("πb² - πa²", "πa² - πb²", matching)
}

test "a missing number isn't 1" {
  (first, second) = each(("-", "-1"), ("", "1"), ("$", "1"), ("x =", "1"), ("x +", "x + 1"))
  expect not same(first, second, :by_value)
}

test "a comma after a leading zero doesn't mark thousands" {
  (first, second) = each(("0,500", "500"), ("x = 0, 100", "100"), ("0,250 kg", "250 kg"))
  expect not same(first, second, :by_value)
}

test "answers that only look alike are different" {
  (first, second) = each(
    ("1 1/2", "11/2"),
    ("-3", "3"),
    ("0.33", "1/3"),
    ("5%", "5"),
    ("2,5", "25"),
    ("x - 3", "3 - x"),
    ("x < 3 - y", "-y + x < 3"),
    ("(1, -2)", "(-2, 1)"),
    ("1, 2 - 3", "-3 + 1, 2"),
    ("2(x + 3)", "2x + 3"),
    ("2^-1", "-1 + 2^"),
    ("y = 3", "x = 3"),
    ("12 cm", "12 cm²"),
    ("1/0", "2/0"),
    ("99999999999999999998", "99999999999999999999"),
    ("0.0000000000000000001", "0"),
  )
  expect not same(first, second, each(:by_value, :as_written))
}

test "two fractions are the same just when they cross-multiply" (a: u8, b: u8, c: u8, d: u8) {
  if b == 0 or d == 0 { return }
  expect same("{a}/{b}", "{c}/{d}", :by_value) == (Int(a) * d == Int(c) * b)
  expect same("{a}/{b}", "{Int(a) * d}/{Int(b) * d}", :by_value)
}

test "any text has a key, which spaces around it don't change" (text: Text, matching: Matching) {
  expect same(text, " {text} ", matching)
}

const symbols: [Str] = [
  "0", "9", "999999999", ".", ",", "/", " ", "-", "+", "%", "(", ")", "x", "²", "½", "£", "=",
]

test "the longest answers, and the largest numbers, are read" {
  (first, second) = each(
    ("{"(".repeat(29)}-3{")".repeat(29)}", "-3"),
    ("3/{"-".repeat(57)}4", "-0.75"),
    ("{"1/2x<".repeat(11)}1 1/2", "{".5x<".repeat(11)}1.5"),
    ("9223372036854775807/-1", "-9,223,372,036,854,775,807"),
  )
  expect same(first, second, :by_value)
}

test "any jumble of math symbols has a key" (choices: List<u8>) {
  found = key(choices.map(choice => symbols[choice % symbols.size]).join(""), :by_value)
  expect found.sides.size == found.signs.size + 1 and found.sides.all(side => not side.is_empty())
}
