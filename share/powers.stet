// How a power is written, for comparing answers and for setting them alike.
pub const signs: [Str] = ["^", "**"]

pub fn starts_with_sign(text: Str) -> Bool { signs.any(sign => text.starts_with(sign)) }

pub fn ends_with_sign(text: Str) -> Bool { signs.any(sign => text.ends_with(sign)) }

// ## Raised characters
// There are two ranges, since a character too many costs comparing a mark, and setting nothing.

// For comparing, once the raised digits and signs, ⁿ and ˣ have been spelled with ^. These begin a
// power too, though it isn't read. A lowered letter doesn't, so ½ᵏ is (1/2)ᵏ but ½ᵢ is 1/2ᵢ.
pub fn starts_unread_power(c: Char) -> Bool {
  c is 'ⁱ' | '⁽' | 'ʰ'..='ʸ' | 'ˡ'..='ˢ' | 'ᴬ'..='ᵡ' | 'ᶛ'..='ᶿ'
}

// For setting, which leaves a number as it was typed if it's next to one of these. It takes
// Unicode's raised digits, signs and letters by whole runs, which have a few others, such as ᵢ.
pub fn may_be_raised(c: Char) -> Bool { c is '¹' | '²' | '³' | '⁰'..='ⁿ' | 'ʰ'..='ˤ' | 'ᴬ'..='ᶿ' }

test "whatever begins a power in comparing may be raised in setting" {
  chars = List.filled_by(0x10000, code => code).filter_map(code => Char.of(code))
  expect chars.filter(c => starts_unread_power(c) and not may_be_raised(c)) == []
}
