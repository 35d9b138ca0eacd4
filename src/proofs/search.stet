// Shows that what a sound search knows is true of the query's plain meaning too.

part of search

pub proof fn Search.means_what_it_says(self, document: Document, options: Options) {
  require @is_sound(document, options)
  claim @true_count(document) == occurrences(document.blocks, @query, options)
  claim if @current() is some(found) { is_occurrence(document.blocks, found, @query, options) }
  claim if @current() is none and @pass() is none and not @is_busy(document) {
    @true_count(document) == 0
  }

  agreement.total_counts_occurrences(document.blocks, @pattern, @query, options)
  if @current() is some(found) {
    agreement.true_match_spells(document, @pattern, @query, options, found)
  }
}
