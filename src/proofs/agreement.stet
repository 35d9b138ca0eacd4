// Shows that the matches which a search finds and counts are those of meaning.stet.

import ../document { Document }
import ../meaning { is_occurrence, occurrences, occurs_at }
import ../options { Options }
import ../pattern { Pattern, is_true_match }
import ../places { Span }
import ../ranks { rank_in, total }

proof fn rank_in_counts_occurrences(
  text: [u8],
  pattern: Pattern,
  query: Str,
  options: Options,
  end: Int,
) {
  require pattern.is_for(query, options) and 0 <= end <= text.size
  claim rank_in(text, pattern, end)
    == range_list(0, end).count(offset => occurs_at(text, offset, query, options))

  if end > 0 {
    rank_in_counts_occurrences(text, pattern, query, options, end - 1)
    pattern.matches_where_it_occurs(query, options, text, end - 1)
  }
}

pub proof fn total_counts_occurrences(
  blocks: [Text],
  pattern: Pattern,
  query: Str,
  options: Options,
) {
  require pattern.is_for(query, options)
  claim total(blocks, pattern) == occurrences(blocks, query, options)

  prove every text in blocks {
    rank_in(text.bytes, pattern, text.size)
      == range_list(0, text.size).count(offset => occurs_at(text.bytes, offset, query, options))
  } by {
    rank_in_counts_occurrences(text.bytes, pattern, query, options, text.size)
  }
}

pub proof fn true_match_spells(
  document: Document,
  pattern: Pattern,
  query: Str,
  options: Options,
  found: Span,
) {
  require pattern.is_for(query, options) and is_true_match(document, pattern, found)
  claim is_occurrence(document.blocks, found, query, options)

  Span { start, end } = found
  text = document.blocks[start.block].bytes
  pattern.matches_what_is_spelled(query, options, text, start.offset, end.offset)
}
