// Shows what an edit leaves alone: the count on each side of it, the matches that it doesn't break,
// and text that has no match.

import ../breaking { breaks, is_in_word }
import ../document { Document, first_position }
import ../meaning { has_accent_at, splits_word }
import ../pattern { Pattern, is_true_match }
import ../places { Edit, Position, Span }
import ../ranks { is_clear, rank, rank_in, rank_rises }

// An edit doesn't change the matches that are out of its reach, on either side.
pub proof fn across_edit(
  original: Document,
  edited: Document,
  change: Edit,
  pattern: Pattern,
  position: Position,
) {
  require edited.is_result_of(change, original)
  claim if original.has(position) { edited.has(change.follow(position)) }
  claim if original.has(position) and position <= pattern.first_affected(change.span.start) {
    edited.has(position) and rank(edited, pattern, position) == rank(original, pattern, position)
  }

  spec old_tail = pattern.first_unaffected(change.span.end, original)
  spec new_tail = pattern.first_unaffected(change.new_end(), edited)
  claim if original.has(position) and position >= old_tail {
    change.follow(position) >= new_tail
      and rank(edited, pattern, change.follow(position)) - rank(edited, pattern, new_tail)
        == rank(original, pattern, position) - rank(original, pattern, old_tail)
  }

  Span { start, end } = change.span
  new_end = change.new_end()
  if not original.has(position) { return }

  if position.block == start.block and position <= pattern.first_affected(start) {
    same_head(
      original.blocks[start.block],
      edited.blocks[start.block].bytes,
      pattern,
      start.offset,
      position.offset,
    )
  }

  if position >= old_tail {
    old_text = original.blocks[end.block]
    tail_end = if position.block == end.block { position.offset } else { old_text.size }
    size = tail_end - end.offset
    same_tail(
      old_text,
      edited.blocks[new_end.block].bytes,
      pattern,
      end.offset,
      new_end.offset,
      old_tail.offset - end.offset,
      size,
    )
  }
}

proof fn same_head(one: Str, other: [u8], pattern: Pattern, end: Int, offset: Int) {
  require one.is_boundary(end) and end <= other.size and one.bytes[..end] == other[..end]
  require 0 <= offset <= max(0, end - pattern.reach())
  claim rank_in(one.bytes, pattern, offset) == rank_in(other, pattern, offset)

  if offset > 0 {
    same_head(one, other, pattern, end, offset - 1)
    same_accent(one, other, end, offset - 1 + pattern.size_at(one.bytes, offset - 1))
    same_words_before(one, other, end, offset - 1 + pattern.size_at(one.bytes, offset - 1))
  }
}

// An accent is two bytes, but an edit can't start between them.
proof fn same_accent(one: Str, other: [u8], end: Int, offset: Int) {
  require one.is_boundary(end) and end <= other.size and one.bytes[..end] == other[..end]
  claim if offset < end {
    has_accent_at(one.bytes, offset) == has_accent_at(other, offset)
  }

  prove is_utf8(one.bytes)
}

// Whether a place is inside a word depends only on the character on each side of it.
proof fn same_words_before(one: Str, other: [u8], end: Int, offset: Int) {
  require one.is_boundary(end) and end <= other.size and one.bytes[..end] == other[..end]
  claim if offset < end { splits_word(one.bytes, offset) == splits_word(other, offset) }

  prove is_utf8(one.bytes)
}

proof fn same_words_after(one: Str, other: [u8], from: Int, other_from: Int, distance: Int) {
  require one.is_boundary(from) and 0 <= other_from <= other.size
  require one.bytes[from..] == other[other_from..]
  claim if distance > 0 {
    splits_word(one.bytes, from + distance) == splits_word(other, other_from + distance)
  }
}

// An edit doesn't change that for a place that it doesn't touch.
proof fn keeps_words(original: Document, edited: Document, change: Edit, position: Position) {
  require edited.is_result_of(change, original) and original.has(position)
  claim if position < change.span.start or position > change.span.end {
    is_in_word(edited, change.follow(position)) == is_in_word(original, position)
  }

  Span { start, end } = change.span
  new_end = change.new_end()
  same_words_before(
    original.blocks[start.block],
    edited.blocks[start.block].bytes,
    start.offset,
    position.offset,
  )
  same_words_after(
    original.blocks[end.block],
    edited.blocks[new_end.block].bytes,
    end.offset,
    new_end.offset,
    position.offset - end.offset,
  )
}

// A whole word at the very start of a tail depends on what's before it, so that place is skipped.
proof fn same_tail(
  one: Str,
  other: [u8],
  pattern: Pattern,
  from: Int,
  other_from: Int,
  skipped: Int,
  size: Int,
) {
  require one.is_boundary(from) and 0 <= other_from <= other.size
  require one.bytes[from..] == other[other_from..] and 0 <= skipped <= size <= one.size - from
  require if pattern.options.whole_words and size > 0 { skipped > 0 }
  claim rank_in(one.bytes, pattern, from + size) - rank_in(one.bytes, pattern, from + skipped)
    == rank_in(other, pattern, other_from + size) - rank_in(other, pattern, other_from + skipped)

  if size > skipped {
    last = size - 1
    same_tail(one, other, pattern, from, other_from, skipped, last)
    same_words_after(one, other, from, other_from, last)
    same_words_after(one, other, from, other_from, last + pattern.size_at(one.bytes, from + last))
  }
}

pub proof fn match_survives_edit(
  original: Document,
  edited: Document,
  change: Edit,
  pattern: Pattern,
  current: Span?,
) {
  require edited.is_result_of(change, original) and is_true_match(original, pattern, current)
  claim if current is some(found) and not breaks(change, edited, pattern.options, found) {
    start = change.follow(found.start)
    edited.has(start)
      and pattern.matches_at(edited.blocks[start.block].bytes, start.offset)
      and pattern.size_at(edited.blocks[start.block].bytes, start.offset)
        == found.end.offset - found.start.offset
  }

  found = current else return
  if change.span.overlaps(found) { return }
  start = change.follow(found.start)
  text = original.blocks[found.start.block].bytes
  other = edited.blocks[start.block].bytes
  pattern.matches_a_copy(text, found.start.offset, other, start.offset)
  keeps_words(original, edited, change, found.start)
  keeps_words(original, edited, change, found.end)
}

// A place follows an edit, unless it's in the edit's span. Then it may go anywhere up to the tail.
pub spec fn may_go_to(change: Edit, tail: Position, was: Position, now: Position) -> Bool {
  now == change.follow(was)
    or (change.span.start <= was <= change.span.end and change.span.start <= now <= tail)
}

// An edit can only put a match in clear text within the part that it affects.
pub proof fn stays_clear(
  original: Document,
  edited: Document,
  change: Edit,
  pattern: Pattern,
  was: Span,
  now: Span,
) {
  require edited.is_result_of(change, original)
    and original.has(was.start)
    and original.has(was.end)
  require edited.has(now.start) and edited.has(now.end)

  spec old_tail = pattern.first_unaffected(change.span.end, original)
  spec new_tail = pattern.first_unaffected(change.new_end(), edited)

  require may_go_to(change, new_tail, was.start, now.start)
    or now.start == was.start == first_position
  require may_go_to(change, new_tail, was.end, now.end)

  spec affected = Span(pattern.first_affected(change.span.start), new_tail)
  claim if is_clear(original, pattern, was)
      and is_clear(edited, pattern, now.intersection(affected)) {
    is_clear(edited, pattern, now)
  }

  across_edit(original, edited, change, pattern, was.start)
  across_edit(original, edited, change, pattern, was.end)
  across_edit(original, edited, change, pattern, affected.start)
  rank_rises(original, pattern, was.start, affected.start)
  rank_rises(original, pattern, affected.start, was.end)
  rank_rises(original, pattern, was.start, old_tail)
  rank_rises(original, pattern, old_tail, was.end)
}
