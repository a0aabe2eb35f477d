// Each form of a plain number has only the characters that `is_bare` allows.
part of worth

proof fn unsigned_is_bare(text: [u8]) {
  claim if unsigned(text) is not none { is_bare(text) }

  fraction_is_bare(text)
}

proof fn fraction_is_bare(text: [u8]) {
  claim if fraction(text) is not none { is_bare(text) }
}
