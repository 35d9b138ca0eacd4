// What the proofs mean by a count of matches. None of this is compiled.

part proofs/ranks

import ./document { Document }
import ./pattern { Pattern }
import ./places { Position, Span }

// How many matches start before an offset in one block.
pub spec fn rank_in(text: [u8], pattern: Pattern, offset: Int) -> Int {
  claim result >= 0

  if offset <= 0 { return 0 }
  rank_in(text, pattern, offset - 1) + if pattern.matches_at(text, offset - 1) { 1 } else { 0 }
}

// How many matches some blocks hold.
pub spec fn total(blocks: [Text], pattern: Pattern) -> Int {
  blocks.sum(text => rank_in(text.bytes, pattern, text.size))
}

// How many matches start before a position in the document.
pub spec fn rank(document: Document, pattern: Pattern, position: Position) -> Int {
  if not document.has(position) { return 0 }
  total(document.blocks[..position.block], pattern)
    + rank_in(document.blocks[position.block].bytes, pattern, position.offset)
}

// Says that a count, if there is one, is of the matches that start in a span.
pub spec fn is_true_count(document: Document, pattern: Pattern, span: Span, count: Int?) -> Bool {
  found = count else return true
  0 <= found == rank(document, pattern, span.end) - rank(document, pattern, span.start)
}

// Says that no match starts in a span.
pub spec fn is_clear(document: Document, pattern: Pattern, span: Span) -> Bool {
  span.is_empty() or rank(document, pattern, span.start) == rank(document, pattern, span.end)
}
