// Shows how the count rises as a cursor crosses the document.

part of ranks

pub proof fn passing_no_match(text: [u8], pattern: Pattern, from: Int, to: Int) {
  require 0 <= from <= to <= text.size
  require every offset in from..to { not pattern.may_start_with(text[offset]) }
  claim rank_in(text, pattern, to) == rank_in(text, pattern, from)

  if from < to { passing_no_match(text, pattern, from, to - 1) }
}

pub proof fn passing_break(document: Document, pattern: Pattern, block: Size) {
  require block + 1 < document.blocks.size
  claim rank(document, pattern, Position(block + 1, 0))
    == rank(document, pattern, document.end_of(block))
}

pub proof fn rank_rises(document: Document, pattern: Pattern, from: Position, to: Position) {
  require document.has(from) and document.has(to)
  claim if from <= to { rank(document, pattern, from) <= rank(document, pattern, to) }
}
