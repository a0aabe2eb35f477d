// Sets math that was typed on one line, with 3/4 stacked and the 2 of x^2 raised.
import unicode
import ../../share/invisible { visible }
import ../../share/powers { may_be_raised }

type Piece = plain(Text) | fraction(top: Text, bottom: Text) | power(Text)

// The slash and the caret stay in the text, for screen readers and for copying.
pub view Math(text: Str) {
  <span class="math">
    for i, piece in pieces(text) key i {
      match piece {
        :plain(words) => "{words}"
        :fraction(top, bottom) => <span class="fraction">
          <span>{top}</span>
          <span class="sign">"/"</span>
          <span>{bottom}</span>
        </span>
        :power(exponent) => <sup><span class="sign">"^"</span>{exponent}</sup>
      }
    }
  </span>
}

// An answer in a box, which is green if it's the right one.
pub view AnswerChip(text: Str, is_right: Bool = false) {
  <span class="answer" class.right={is_right}><Math text={text}/></span>
}

// A question's own answer, and then any that are also right.
pub view KeyChips(answers: [Text]) {
  <span class="chips">
    for i, answer in answers key i {
      if i > 0 { <small class="muted">"or"</small> }
      <AnswerChip text={answer} is_right={true}/>
    }
  </span>
}

const digits = ascii_set("0123456789")

// Next to one of these, as in 1/2x or 1.5/2, stacking the digits could change what they mean.
const binding = ascii_set_where(c => c is 'a'..='z' | 'A'..='Z' | '0'..='9' | '/' | '^' | '(')

fn pieces(typed: Str) -> List<Piece> {
  text = visible(typed)
  var found = List<Piece>(), start = 0, at = 0
  while at < text.size {
    (piece, end) = (fraction_at(text, at) else power_at(text, at)) else {
      at += 1
      continue
    }

    if start < at { found.push(:plain(text[start..at])) }
    found.push(piece)
    (start, at) = (end, end)
  }

  if start < text.size { found.push(:plain(text[start..])) }
  found
}

// These two return a piece that begins at `at`, and where it ends.
fn fraction_at(text: Str, at: Int) -> (Piece, Int)? {
  if at > 0 and text[at - 1] is not ' ' | '(' | '-' | '+' | '=' { return none }
  slash = text.bytes.skip(at, digits)
  if slash == at or text.get(slash) != '/' or takes_next_number(text[..at]) { return none }
  end = text.bytes.skip(slash + 1, digits)
  if end == slash + 1 or goes_on(text, end) or text.get(end) is some(next) and binding.has(next) {
    return none
  }

  (:fraction(text[at..slash], text[slash + 1..end]), end)
}

fn power_at(text: Str, at: Int) -> (Piece, Int)? {
  if text[at] != '^' { return none }
  first_digit = if text.get(at + 1) == '-' { at + 2 } else { at + 1 }
  end = text.bytes.skip(first_digit, digits)
  if end == first_digit or goes_on(text, end) { return none }
  if not unicode.split_suffix_where(text[..at].trim(), may_be_raised).1.is_empty() { return none }
  (:power(text[at + 1..end]), end)
}

// Whether the number that seems to end here has more digits after a point or a comma, or has a
// power or a ! of its own, as the 3 does in 2^3^2 and 1/3².
fn goes_on(text: Str, end: Int) -> Bool {
  rest = text[end..].trim()
  (text.get(end) is some('.' | ',') and text.get(end + 1) is some('0'..='9'))
    or powers.starts_with_sign(rest)
    or rest.starts_with("!")
    or not unicode.split_prefix_where(rest, may_be_raised).0.is_empty()
}

// A power or a root takes only the number after it, so 9^-1/2 has no fraction in it.
fn takes_next_number(before: Str) -> Bool {
  operator = unicode.trim_where(before, c => c is ' ' | '+' | '-')
  powers.ends_with_sign(operator) or operator.ends_with("√")
}
