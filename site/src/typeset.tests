import ../../share/answers
import ../../share/calculator { jumbles, worth }

test "fractions are stacked, and powers are raised" {
  expect pieces("Is 1 3/4 − (1/2) big?")
    == [:plain("Is 1 "), :fraction("3", "4"), :plain(" − ("), :fraction("1", "2"), :plain(") big?")]
  expect pieces("x^12 + 2^-1.")
    == [:plain("x"), :power("12"), :plain(" + 2"), :power("-1"), :plain(".")]
}

test "what could be misread is left as it was typed" {
  text =
    each("1/2x", "1.5/2", "1/2.5", "1/1,000", "1/2/3", "x2/3", "km/h", "2^0.5", "2^n", "1/", "^")
  expect pieces(text) == [:plain(text)]
}

test "a power isn't run into another, or taken from a fraction's bottom" {
  expect pieces("2^3^2") == [:plain("2^3"), :power("2")]
  text = each("2^3²", "x²^3", "2^3!", "3/4²", "3/4 ^ 2", "3/4**2", "3/4!", "9^ 1/2", "√ 1/4")
  expect pieces(text) == [:plain(text)]
}

test "no character is lost or added" (choices: List<u8>) {
  symbols: [Str] = ["1", "/", "^", "-", " ", ".", "×", "x"]
  text = choices.map(choice => symbols[choice % symbols.size]).join("")
  typed = pieces(text).map(piece => match piece {
    :plain(words) => copy words
    :fraction(top, bottom) => "{top}/{bottom}"
    :power(exponent) => "^{exponent}"
  })

  expect typed.join("") == text
}

// What a reader sees, to whom a stacked fraction is one number.
fn as_shown(text: Str) -> Text {
  shown = pieces(text).map(piece => match piece {
    :plain(words) => copy words
    :fraction(top, bottom) => "({top}/{bottom})"
    :power(exponent) => exponent.replace("-", "⁻").replace("2", "²").replace("3", "³")
  })

  shown.join("")
}

fn is_misread(typed: Str) -> Bool {
  value = worth(typed) else return false
  shown = worth(as_shown(typed)) else return true
  (value - shown).abs() > value.abs() * 1e-12
}

test "every short formula is worth the same as it's shown as it was typed" {
  formulas = jumbles(["2", "3/2", "x", "^", "²", "√", "+", "-", "+ -", " "], 5)
  misread = formulas.filter(typed => is_misread(typed))
  expect misread == []
}

// Those that Unicode says are invisible, and some that Chromium draws with no width.
fn invisibles() -> List<Char> {
  codes = List.filled_by(0x10000, code => code) + [0x1d173, 0xe0020, 0xe0100]
  codes.filter_map(code => Char.of(code)).filter(c => {
    unicode.is_default_ignorable(c) or c is '\u{fff9}'..='\u{fffc}'
  })
}

test "an invisible character changes neither how an answer is set nor how it's graded" {
  (start, end) =
    each(("", "21"), ("1/2", "3"), ("x^2", "3"), ("3/4", "²"), ("√", " 1/4"), ("xⁿ", "^2"))
  misleading = invisibles().filter(c => {
    pieces("{start}{c}{end}") != pieces("{start}{end}")
      or not answers.same("{start}{c}{end}", "{start}{end}", :as_written)
  })

  expect misleading == []
}

test "an emoji and a joined script keep the characters that shape them" {
  text = each("👩\u{200d}🏫 has 3 ❤\u{fe0f}", "🏳\u{fe0f}\u{200d}🌈", "می\u{200c}شود")
  expect pieces(text) == [:plain(text)]
}
