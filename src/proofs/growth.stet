// Shows how to tell that one query has grown from another, and that growth adds up.

part of growth

// This is why each character can be paired with the first that equals it.
proof fn match_may_come_first(part: [Int], whole: [Int]) {
  claim if not part.is_empty() and is_subsequence(part, whole) { is_subsequence(part[1..], whole) }

  if not whole.is_empty() { match_may_come_first(part, whole[1..]) }
}

pub proof fn growth_adds_up(first: Str, second: Str, third: Str) {
  claim if grows_from(second, first) and grows_from(third, second) { grows_from(third, first) }

  subsequence_is_transitive(
    utf8_chars(first.bytes),
    utf8_chars(second.bytes),
    utf8_chars(third.bytes),
  )
}

proof fn subsequence_is_transitive(first: [Int], second: [Int], third: [Int]) {
  claim if is_subsequence(first, second) and is_subsequence(second, third) {
    is_subsequence(first, third)
  }

  if first.is_empty() or second.is_empty() or third.is_empty() { return }
  subsequence_is_transitive(first, second, third[1..])
  subsequence_is_transitive(first, second[1..], third[1..])
  subsequence_is_transitive(first[1..], second[1..], third[1..])
}
