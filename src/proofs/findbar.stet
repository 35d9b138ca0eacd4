// Shows that the bar's count and current match are true of the query's plain meaning, and that
// the reader can erase back to each remembered query.

part of findbar

proof fn FindBar.means_what_it_says(self) {
  claim if @trail.last() is some(search) {
    search.true_count(@document) == occurrences(@blocks(), @query(), @options())
      and (search.current() is not none
        or search.pass() is not none
        or search.is_busy(@document)
        or search.true_count(@document) == 0)
      and if search.current() is some(found) {
        is_occurrence(@blocks(), found, @query(), @options())
      }
  }

  if @trail.last() is some(search) { search.means_what_it_says(@document, @options()) }
}

internal proof fn FindBar.can_erase_back_to_match(self, query: Str, found: Span) {
  require @has_match_for(query, found)
  claim any earlier: FindBar {
    @can_erase_back_to(earlier) and earlier.query() == query and earlier.current() == found
  }

  depth =
    @trail.find_where(search => search.query == query and search.current() == found) else return
  earlier = FindBar { ..self, trail: @trail[..depth + 1] }
  prove @can_erase_back_to(earlier) and earlier.query() == query and earlier.current() == found
}
