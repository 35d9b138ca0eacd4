// Says which earlier queries the reader could still erase back to.

part proofs/growth

import ./meaning { grows_from, is_subsequence }

// Says whether a query could be made from an earlier one by adding characters, anywhere, or none.
pub fn is_grown_from(query: Str, earlier: Str) -> Bool {
  claim result == grows_from(query, earlier)

  if earlier.size >= query.size { return earlier == query }
  var missing = earlier
  for c in query.chars {
    invariant grows_from(query, earlier)
      == is_subsequence(utf8_chars(missing.bytes), utf8_chars(_rest.bytes))

    proof match_may_come_first(utf8_chars(missing.bytes), utf8_chars(_rest.bytes))
    var after = missing
    if after.next_char() == c { missing = after }
  }

  missing.is_empty()
}
