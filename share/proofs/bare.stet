// Each form of a plain number has only the characters that `is_bare` allows.
part of worth

proof fn unsigned_is_bare(text: [u8]) {
  claim if unsigned(text) is not none { is_bare(text) }

  fraction_is_bare(text)
  if text.size > 0 { fraction_is_bare(text[..text.size - 1]) }
}

proof fn fraction_is_bare(text: [u8]) {
  claim if fraction(text) is not none { is_bare(text) }

  (before_slash, after_slash) = text.cut('/')
  decimal_is_bare(before_slash)
  if after_slash is some(bottom) {
    decimal_is_bare(bottom)
    if has_minus(bottom) { decimal_is_bare(bottom[1..]) }
  }
}

proof fn decimal_is_bare(text: [u8]) {
  claim if decimal(text) is not none {
    every byte in text { byte is '0'..='9' | '.' | ',' }
  }
}
