// How claims speak of text in ASCII. The code that they check doesn't use these.
pub spec fn is_ascii(text: [u8]) -> Bool {
  every byte in text { byte < 128 }
}

pub spec fn without_spaces(text: [u8]) -> [u8] { text.filter(byte => not is_space(byte)) }

pub spec fn is_space(byte: u8) -> Bool { byte is ' ' | 9..=13 }
