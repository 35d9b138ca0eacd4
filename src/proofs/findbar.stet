// Shows that the bar's count and current match are true of the query's plain meaning.

part of findbar

proof fn FindBar.means_what_it_says(self) {
  claim if @trail.last() is some(search) {
    search.true_count(@document) == occurrences(@blocks(), @query(), @options())
      and (search.current() is not none
        or search.pass() is not none
        or search.is_busy(@document)
        or search.true_count(@document) == 0)
      and if search.current() is some(found) {
        is_occurrence(@blocks(), found, @query(), @options())
      }
  }

  if @trail.last() is some(search) { search.means_what_it_says(@document, @options()) }
}
