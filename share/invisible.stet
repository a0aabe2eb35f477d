// Comparing answers skips invisible characters, so a screen mustn't let them show either. U+202E
// would make 21 look like 12, and any of them in x^23 would end the power early.
import unicode

// Unicode's own list leaves out a few that have no width, or that turn the text after them round.
pub fn is_invisible(c: Char) -> Bool {
  c > '\u{7f}' and (c is '\u{70f}' | '\u{fff9}'..='\u{fffc}' or unicode.is_default_ignorable(c))
}

// Show every question and answer through this. What's saved stays as it was sent, since changing a
// question would set aside its answers.
pub fn visible(text: Str) -> Text {
  if text.bytes.is_ascii() { return text }
  var kept = "", last_seen = ' '
  for c in text.chars {
    if not is_invisible(c) { last_seen = c } else if not shapes(c, last_seen) { continue }
    kept.push_char(c)
  }

  kept
}

// Emoji and scripts such as Persian need joiners, selectors and tags, which have no direction.
fn shapes(invisible: Char, before: Char) -> Bool {
  invisible is '\u{200c}' | '\u{200d}' | '\u{fe00}'..='\u{fe0f}' | '\u{e0020}'..='\u{e01ef}'
    and before > '\u{7f}'
    and unicode.category(before) is :other_symbol | :modifier_symbol | :other_letter
      | :nonspacing_mark
}
