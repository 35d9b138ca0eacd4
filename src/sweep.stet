// One trip around the document in search of the nearest match.

part proofs/sweep

import ./document { Document, first_position }
import ./pattern { Pattern, is_true_match }
import ./places { Edit, Position, Span, beyond, ordinal }
import ./proofs/edits
import ./ranks { is_clear, total }
import ./revision { Revision }
import ./scan

pub type Direction = forward | backward

// The cursor goes from the origin to one end of the document, and then from the other end back to
// the origin. No match starts in the text that it has crossed.
pub type Sweep {
  pub readonly direction: Direction,
  origin: Position,
  cursor: Position,
  pub readonly has_wrapped: Bool = false,
}
  claim if (@direction == :forward) == @has_wrapped {
    @cursor <= @origin
  } else {
    @origin <= @cursor
  }

// A match in the text that an edit removes, with no other between it and a sweep's origin. If the
// edit writes it again, the origin stays on the same side of it.
pub type Landmark {
  start: Position,
  is_behind_origin: Bool,

  // A match begins right after the edit, so one that's there afterward isn't this one.
  has_follower: Bool,
}

pub spec fn Sweep.fits(self, document: Document) -> Bool {
  document.has(@origin) and document.has(@cursor)
}

pub spec fn Sweep.has_missed_nothing(self, document: Document, pattern: Pattern) -> Bool {
  (from, to) = if @direction == :forward { (@origin, @cursor) } else { (@cursor, @origin) }
  if @has_wrapped {
    is_clear(document, pattern, Span(from, document.end()))
      and is_clear(document, pattern, Span(first_position, to))
  } else {
    is_clear(document, pattern, Span(from, to))
  }
}

spec fn Sweep.has_missed_nothing_in(
  self,
  span: Span,
  document: Document,
  pattern: Pattern,
) -> Bool {
  every crossed in @crossed(document) { is_clear(document, pattern, crossed.intersection(span)) }
}

// Says that this is an earlier sweep, with its origin and its cursor where an edit may take them.
spec fn Sweep.has_moved_with(
  self,
  earlier: Sweep,
  change: Edit,
  edited: Document,
  pattern: Pattern,
) -> Bool {
  tail = pattern.first_unaffected(change.new_end(), edited)
  @direction == earlier.direction
    and @has_wrapped == earlier.has_wrapped
    and edits.may_go_to(change, tail, earlier.origin, @origin)
    and edits.may_go_to(change, tail, earlier.cursor, @cursor)
}

// A number that falls whenever the sweep moves.
pub spec fn Sweep.way_left(self) -> Int {
  claim 0 <= result <= 2 * beyond()

  to_edge = if @direction == :forward { beyond() - ordinal(@cursor) } else { ordinal(@cursor) }
  if @has_wrapped { to_edge } else { to_edge + beyond() }
}

// A forward sweep tries its origin first, and a backward one tries it last.
pub fn Sweep.new(origin: Position, direction: Direction) -> Sweep {
  Sweep { direction, origin, cursor: origin }
}

// A forward sweep that has been all the way around, for a document that has no match.
pub fn Sweep.done(origin: Position) -> Sweep {
  Sweep { direction: :forward, origin, cursor: origin, has_wrapped: true }
}

pub fn Sweep.is_done(self) -> Bool { @has_wrapped and @cursor == @origin }

// Returns the nearest match, or none if the sweep is done or the allowance has run out.
pub fn Sweep.advance(
  edit self,
  document: Document,
  pattern: Pattern,
  edit allowance: Int,
) -> Span? {
  proved require @fits(document)
  claim @fits(document) and is_true_match(document, pattern, result)
  claim if result is not none { 0 < old allowance and allowance < old allowance }
  claim if result is none and (old self).has_missed_nothing(document, pattern) {
    @has_missed_nothing(document, pattern)
  }

  claim @way_left() <= (old self).way_left()
  claim if (old self).is_done() {
    self == old self and allowance == old allowance and result is none
  } else if old allowance > 0 {
    @way_left() < (old self).way_left()
  }

  if not @has_wrapped {
    (edge, other_edge) = match @direction {
      :forward => (document.end(), first_position)
      :backward => (first_position, document.end())
    }

    if @scan_to(edge, document, pattern, edit allowance) is some(found) { return found }
    if @cursor != edge { return none }
    @cursor = other_edge
    @has_wrapped = true
  }

  @scan_to(@origin, document, pattern, edit allowance)
}

fn Sweep.scan_to(
  edit self,
  limit: Position,
  document: Document,
  pattern: Pattern,
  edit allowance: Int,
) -> Span? {
  proved require @fits(document) and document.has(limit)
  proved require not @has_wrapped or limit == @origin
  claim allowance <= old allowance
  claim if result is not none { 0 < old allowance and allowance < old allowance }

  match @direction {
    :forward => scan.forward(document, pattern, edit @cursor, limit, edit allowance)
    :backward => scan.backward(document, pattern, edit @cursor, limit, edit allowance)
  }
}

// Call this before an edit, for steps that mustn't lose their place among the matches. With no
// allowance left it still looks one match's length, which finds the match that a step has left.
pub fn Sweep.landmark(
  self,
  removed: Span,
  document: Document,
  pattern: Pattern,
  edit allowance: Int,
) -> Landmark? {
  proved require @fits(document) and document.can_replace(removed)

  if not removed.start < @origin <= removed.end { return none }
  has_follower = scan.match_at(document, pattern, removed.end, edit allowance) is not none
  if @origin < removed.end
      and scan.match_at(document, pattern, @origin, edit allowance) is not none {
    return Landmark { start: @origin, is_behind_origin: false, has_follower }
  }

  var cursor = @origin, left = max(allowance, pattern.reach())
  passed = scan.backward(document, pattern, edit cursor, removed.start, edit left)
  allowance = min(allowance, left)
  Landmark { start: try passed?.start, is_behind_origin: true, has_follower }
}

// Returns where the origin goes, if the new text has this match again. It may be at the same offset
// or, like any place whose text is removed, at the start of the new text.
fn Landmark.origin_in(
  self,
  written: Span,
  document: Document,
  pattern: Pattern,
  edit allowance: Int,
) -> Position? {
  proved require document.has(written.end)
  claim if result is some(origin) {
    document.has(origin) and origin <= pattern.first_unaffected(written.end, document)
  }

  limit = if @has_follower { written.end } else { pattern.first_unaffected(written.end, document) }
  for start in [@start, written.start] {
    if start >= limit or not document.has(start) { continue }
    if scan.match_at(document, pattern, start, edit allowance) is none { continue }
    return if @is_behind_origin { Position(start.block, start.offset + 1) } else { start }
  }

  none
}

// Call this after an edit. The sweep only starts over if the edit may have put a match behind the
// cursor, or a document that changed in every frame would never be searched to its end.
pub fn Sweep.follow(
  edit self,
  revision: Revision,
  landmark: Landmark?,
  document: Document,
  pattern: Pattern,
  edit allowance: Int,
) {
  proved require revision.results_in(document) and @fits(revision.original)
  claim @fits(document)
  claim if (old self).has_missed_nothing(revision.original, pattern) {
    @has_missed_nothing(document, pattern)
  }

  change = revision.change
  @move_with(revision, landmark, document, pattern, edit allowance)
  proof @has_missed_only_what_is_affected(old self, change, revision.original, document, pattern)
  affected = pattern.affected_by(change.written(), document)
  if @may_have_crossed_match(affected, document, pattern, edit allowance) {
    self = Sweep(@origin, @direction)
  }
}

// Keeps the origin and the cursor with their text. If the origin's text is gone, a landmark may say
// where it belongs.
fn Sweep.move_with(
  edit self,
  revision: Revision,
  landmark: Landmark?,
  document: Document,
  pattern: Pattern,
  edit allowance: Int,
) {
  proved require revision.results_in(document) and @fits(revision.original)
  claim @fits(document) and @has_moved_with(old self, revision.change, document, pattern)

  change = revision.change
  proof document.has_carried(change, revision.original, @origin)
  proof document.has_carried(change, revision.original, @cursor)
  is_removed = change.span.start < @origin <= change.span.end
  @origin = change.follow(@origin)
  @cursor = change.follow(@cursor)
  if is_removed
      and landmark?.origin_in(change.written(), document, pattern, edit allowance) is some(origin) {
    @correct_origin(origin)
  }
}

// A cursor that's after the origin has to stay so.
fn Sweep.correct_origin(edit self, origin: Position) {
  is_cursor_after = (@direction == :forward) != @has_wrapped
  @origin = max(@origin, origin)
  if is_cursor_after { @cursor = max(@cursor, @origin) }
}

// Looks for a match in the part of a span that the cursor has crossed. If the allowance runs out
// first, there may be one.
fn Sweep.may_have_crossed_match(
  self,
  span: Span,
  document: Document,
  pattern: Pattern,
  edit allowance: Int,
) -> Bool {
  proved require @fits(document) and document.has(span.start) and document.has(span.end)
  claim result or @has_missed_nothing_in(span, document, pattern)

  for crossed in @crossed(document) {
    if scan.count(document, pattern, crossed.intersection(span), edit allowance) != 0 {
      return true
    }
  }

  false
}

fn Sweep.crossed(self, document: Document) -> List<Span> {
  (from, to) = if @direction == :forward { (@origin, @cursor) } else { (@cursor, @origin) }
  if @has_wrapped {
    [Span(from, document.end()), Span(first_position, to)]
  } else {
    [Span(from, to)]
  }
}
