// What's proved about which answers are the same.
part of answers

// So it doesn't matter which of several answers that are the same is the one that's compared.
pub proof fn sameness_carries_over(first: Str, second: Str, third: Str, matching: Matching) {
  claim same(first, first, matching)
  claim if same(first, second, matching) {
    same(first, third, matching) == same(third, second, matching)
  }
}

// As written, two answers in ASCII can only be the same if they differ just in capitals and spaces.
pub proof fn written_answers_keep_their_characters(first: Str, second: Str) {
  require is_ascii(first) and is_ascii(second) and same(first, second, :as_written)

  claim without_spaces(first.lower_ascii()) == without_spaces(second.lower_ascii())
}

// Nothing but spaces is skipped as a blank.
pub proof fn only_spaces_are_blank(answer: Str) {
  require is_ascii(answer)

  claim is_blank(answer) == every byte in answer.bytes { is_space(byte) }
}

// Two numbers of different value are never taken for the same answer, however long they are.
pub proof fn unequal_numbers_differ(first: Str, second: Str, matching: Matching) {
  require worth.of(first) is some(one)
    and worth.of(second) is some(other)
    and not worth.are_equal(one, other)

  claim not same(first, second, matching)

  readings_agree(first, second)
}

pub proof fn equal_numbers_match(first: Str, second: Str) {
  require worth.of(first) is some(one)
    and worth.of(second) is some(other)
    and worth.are_equal(one, other)
  require worth.is_short(first) and worth.is_short(second)

  // Reading is proved to end and not to panic, so this only leaves out running out of memory.
  require numbers.read(first) returns _ and numbers.read(second) returns _

  claim same(first, second, :by_value)

  readings_agree(first, second)
}

// So 2/4 isn't 1/2, and no number is skipped as a blank.
pub proof fn numbers_stay_as_written(first: Str, second: Str) {
  require worth.of(first) is not none and worth.of(second) is not none

  claim same(first, second, :as_written) == (first == second)
  claim not is_blank(first)

  readings_agree(first, second)
}
