// Shows that a match which has a number is among those that were counted.

part of tally

pub proof fn Tally.has_counted(self, found: Span, document: Document, pattern: Pattern) {
  require @is_sound(document, pattern) and is_true_match(document, pattern, found)
  claim if @has_located(found.start) { @low.rank <= @pivot.rank < @high.rank }

  ranks.rank_rises(document, pattern, Position(found.start.block, found.start.offset + 1), @high.at)
}
