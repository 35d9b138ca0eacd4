// Shows that a sweep only comes to its end in a document that has no match, and what it has to
// look at again after an edit.

part of sweep

pub proof fn Sweep.is_done_only_without_matches(self, document: Document, pattern: Pattern) {
  require @fits(document)
  claim if @is_done() {
    @has_missed_nothing(document, pattern) == (total(document.blocks, pattern) == 0)
  }

  ranks.rank_rises(document, pattern, @origin, document.end())
}

proof fn Sweep.has_missed_only_what_is_affected(
  self,
  earlier: Sweep,
  change: Edit,
  original: Document,
  edited: Document,
  pattern: Pattern,
) {
  require edited.is_result_of(change, original) and earlier.fits(original) and @fits(edited)
  require @has_moved_with(earlier, change, edited, pattern)
  claim if earlier.has_missed_nothing(original, pattern)
      and @has_missed_nothing_in(pattern.affected_by(change.written(), edited), edited, pattern) {
    @has_missed_nothing(edited, pattern)
  }

  (was, now) = (earlier.crossed(original), @crossed(edited))
  edits.stays_clear(original, edited, change, pattern, was[0], now[0])
  if @has_wrapped {
    edits.stays_clear(original, edited, change, pattern, was[1], now[1])
  }
}
