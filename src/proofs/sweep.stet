// Shows that a sweep only comes to its end in a document that has no match.

part of sweep

pub proof fn Sweep.is_done_only_without_matches(self, document: Document, pattern: Pattern) {
  require @fits(document)
  claim if @is_done() {
    @has_missed_nothing(document, pattern) == (total(document.blocks, pattern) == 0)
  }

  ranks.rank_rises(document, pattern, @origin, document.end())
}
