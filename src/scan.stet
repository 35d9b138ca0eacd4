// Moves a cursor through the document to the next match, for as long as an allowance lasts.
//
// The cursor passes over the places where a match could start, so it may stop inside a character or
// inside a match. Each place and each break between blocks costs one unit, and so does each byte
// that agrees with the query. An attempt is never cut short, so the allowance can end up below 0,
// where it stays.

import ./counts { plus }
import ./document { Document }
import ./pattern { Pattern, is_true_match }
import ./places { Position, Span }
import ./ranks { rank }

// Returns the first match that starts between the cursor and the limit, and leaves the cursor just
// past its start. If it returns none before the cursor has reached the limit, the allowance ran
// out.
pub fn forward(
  document: Document,
  pattern: Pattern,
  edit cursor: Position,
  limit: Position,
  edit allowance: Int,
) -> Span? {
  require document.has(cursor) and document.has(limit)
  claim is_true_match(document, pattern, result)
  claim is_spent_from(old allowance, allowance)
  claim if result is not none { 0 < old allowance and allowance < old allowance }
  claim document.has(cursor) and old cursor <= cursor <= max(old cursor, limit)
  claim if old cursor < limit and old allowance > 0 {
    cursor > old cursor
  } else {
    cursor == old cursor and allowance == old allowance
  }

  claim rank(document, pattern, cursor)
    == rank(document, pattern, old cursor) + if result is none { 0 } else { 1 }

  claim if result is some(found) { old cursor <= found.start < cursor and cursor <= found.end }

  while cursor < limit and allowance > 0 {
    decreases allowance
    invariant document.has(cursor) and old cursor <= cursor <= max(old cursor, limit)
    invariant rank(document, pattern, cursor) == rank(document, pattern, old cursor)

    Position { block, offset } = cursor
    text = document.blocks[block].bytes
    if offset == text.size {
      cursor = Position(block + 1, 0)
      allowance -= 1
      continue
    }

    end = if block == limit.block { limit.offset } else { text.size }
    slice = text[offset..end].first_items(allowance)
    skipped = slice.find_where(byte => pattern.may_start_with(byte))
    passed = if skipped is some(size) { size + 1 } else { slice.size }
    proof ranks.passing_no_match(text, pattern, offset, offset + (skipped else passed))
    cursor.offset += passed
    allowance -= passed
    if skipped is none { continue }

    start = Position(block, cursor.offset - 1)
    if match_at(document, pattern, start, edit allowance) is some(found) { return found }
  }

  none
}

// The same, toward the start of the document. It leaves the cursor at the match's start.
pub fn backward(
  document: Document,
  pattern: Pattern,
  edit cursor: Position,
  limit: Position,
  edit allowance: Int,
) -> Span? {
  require document.has(cursor) and document.has(limit)
  claim is_true_match(document, pattern, result)
  claim is_spent_from(old allowance, allowance)
  claim if result is not none { 0 < old allowance and allowance < old allowance }
  claim document.has(cursor) and min(old cursor, limit) <= cursor <= old cursor
  claim if old cursor > limit and old allowance > 0 {
    cursor < old cursor
  } else {
    cursor == old cursor and allowance == old allowance
  }

  claim rank(document, pattern, cursor)
    == rank(document, pattern, old cursor) - if result is none { 0 } else { 1 }

  while cursor > limit and allowance > 0 {
    decreases allowance
    invariant document.has(cursor) and min(old cursor, limit) <= cursor <= old cursor
    invariant rank(document, pattern, cursor) == rank(document, pattern, old cursor)

    Position { block, offset } = cursor
    if offset == 0 {
      proof ranks.passing_break(document, pattern, block - 1)
      cursor = document.end_of(block - 1)
      allowance -= 1
      continue
    }

    start = if block == limit.block { limit.offset } else { 0 }
    text = document.blocks[block].bytes
    slice = text[start..offset].last_items(allowance)
    candidate = slice.find_last_where(byte => pattern.may_start_with(byte))
    passed = slice.size - (candidate else 0)
    spec after_candidate = offset - passed + if candidate is none { 0 } else { 1 }
    proof ranks.passing_no_match(text, pattern, after_candidate, offset)
    cursor.offset -= passed
    allowance -= passed
    if candidate is none { continue }

    if match_at(document, pattern, cursor, edit allowance) is some(found) { return found }
  }

  none
}

// Returns how many matches start in a span, or none if the allowance runs out first.
pub fn count(document: Document, pattern: Pattern, span: Span, edit allowance: Int) -> Int? {
  require document.has(span.start) and document.has(span.end)
  claim is_spent_from(old allowance, allowance) and if result is some(found) { found >= 0 }
  claim if result is some(found) and span.start <= span.end {
    found == rank(document, pattern, span.end) - rank(document, pattern, span.start)
  }

  var cursor = span.start, found = 0
  while forward(document, pattern, edit cursor, span.end, edit allowance) is not none {
    decreases allowance
    invariant document.has(span.start) and span.start <= cursor <= max(span.start, span.end)
    invariant is_spent_from(old allowance, allowance) and found >= 0
    invariant found == rank(document, pattern, cursor) - rank(document, pattern, span.start)

    found = plus(found, 1)
  }

  if cursor < span.end { none } else { found }
}

// Returns the match that starts exactly at a position, even if no allowance is left.
pub fn match_at(
  document: Document,
  pattern: Pattern,
  start: Position,
  edit allowance: Int,
) -> Span? {
  require document.has(start)
  claim allowance <= old allowance
  claim is_true_match(document, pattern, result)

  attempt = pattern.attempt(document.blocks[start.block].bytes, start.offset)
  if allowance >= 0 { allowance -= attempt.size }
  if not attempt.is_match { return none }
  Span(start, Position(start.block, start.offset + attempt.size))
}

// An allowance never grows, and a scan doesn't start on one that's used up.
pub spec fn is_spent_from(before: Int, after: Int) -> Bool {
  after <= before and (before > 0 or after == before)
}
