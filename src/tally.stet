// Counts a query's matches outward from the reading position, and numbers the current one.
//
// It stores no matches. It keeps three markers, and each counts the matches that it walks past, so
// the difference between two markers' ranks is the number of matches that start between them.

part proofs/tally

import ./counts { minus, plus }
import ./document { Document, first_position }
import ./pattern { Pattern, is_true_match }
import ./places { Edit, Position, Span, beyond, ordinal }
import ./proofs/edits
import ./ranks { is_true_count, rank, total }
import ./revision { Revision }
import ./scan { is_spent_from }

// A provisional count is of the matches that have been found so far, and there may be more.
pub type Count = provisional(Int) | final(Int)

type Marker { at: Position, rank: Int }

// The low marker heads for the document's start, the high one for its end, and the pivot for the
// current match.
pub type Tally { low: Marker, pivot: Marker, high: Marker }

// A marker's rank starts at 0 wherever it is, and so stays the same distance from the true one.
spec fn Marker.drift(self, document: Document, pattern: Pattern) -> Int {
  rank(document, pattern, @at) - @rank
}

pub spec fn Tally.is_sound(self, document: Document, pattern: Pattern) -> Bool {
  document.has(@low.at)
    and document.has(@pivot.at)
    and document.has(@high.at)
    and @pivot.drift(document, pattern) == @low.drift(document, pattern)
    and @high.drift(document, pattern) == @low.drift(document, pattern)
}

spec fn Tally.is_outside(self, span: Span) -> Bool {
  not span.start < @low.at < span.end
    and not span.start < @pivot.at < span.end
    and not span.start < @high.at < span.end
}

// Says that a count, if there is one, is of the matches that an edit of a span affects, and that no
// marker is among them.
pub spec fn Tally.is_ready_for(
  self,
  removed: Span,
  count: Int?,
  document: Document,
  pattern: Pattern,
) -> Bool {
  affected = pattern.affected_by(removed, document)
  is_true_count(document, pattern, affected, count) and (count is none or @is_outside(affected))
}

// A number that falls whenever the count spreads.
pub spec fn Tally.way_left(self) -> Int { ordinal(@low.at) + beyond() - ordinal(@high.at) }

// A number that falls whenever the pivot gets closer to a target.
pub spec fn Tally.way_to(self, target: Position) -> Int { gap(@pivot.at, target) }

spec fn gap(from: Position, to: Position) -> Int {
  max(ordinal(to) - ordinal(from), ordinal(from) - ordinal(to))
}

pub fn Tally.new(origin: Position) -> Tally {
  marker = Marker { at: origin, rank: 0 }
  Tally { low: marker, pivot: marker, high: marker }
}

pub spec fn Tally.counted(self) -> Int { @high.rank - @low.rank }

pub fn Tally.count(self, document: Document) -> Count {
  found = minus(@high.rank, @low.rank)
  if @is_complete(document) { :final(found) } else { :provisional(found) }
}

pub fn Tally.is_complete(self, document: Document) -> Bool {
  @low.at == first_position and @high.at == document.end()
}

// A match has no number until it has been counted too, or it could be the 6th of 5.
pub fn Tally.has_located(self, position: Position) -> Bool {
  @low.at == first_position and @pivot.at == position and position < @high.at
}

// Returns how many matches start before a position, if that's known yet.
pub fn Tally.matches_before(self, position: Position) -> Int? {
  if @has_located(position) { minus(@pivot.rank, @low.rank) } else { none }
}

// Counts further in both directions. What one direction doesn't need goes to the other.
pub fn Tally.widen(edit self, document: Document, pattern: Pattern, edit allowance: Int) {
  proved require @is_sound(document, pattern)
  claim @is_sound(document, pattern) and @way_left() <= (old self).way_left()
  claim if (old self).is_complete(document) {
    self == old self and allowance == old allowance
  } else if old allowance > 0 {
    @way_left() < (old self).way_left()
  }

  if @is_complete(document) { return }
  held_back = allowance / 2
  allowance -= held_back
  @high.walk_to(document.end(), document, pattern, edit allowance)
  allowance += held_back
  @low.walk_to(first_position, document, pattern, edit allowance)
  @high.walk_to(document.end(), document, pattern, edit allowance)
}

// Works toward knowing how many matches start before the target.
pub fn Tally.locate(
  edit self,
  target: Position,
  document: Document,
  pattern: Pattern,
  edit allowance: Int,
) {
  proved require @is_sound(document, pattern) and document.has(target)
  claim @is_sound(document, pattern) and @low == old @low and @high == old @high
  claim if old @pivot.at == target {
    self == old self
  } else if old allowance > 0 {
    @way_to(target) < (old self).way_to(target)
  }

  // After a wrap, this saves the pivot a walk across the whole document.
  if distance(@low.at, target) < distance(@pivot.at, target) { @pivot = @low }
  if distance(@high.at, target) < distance(@pivot.at, target) { @pivot = @high }
  @pivot.walk_to(target, document, pattern, edit allowance)
}

// Call this before an edit, to walk the markers out of the text that it affects. Returns false if
// the allowance runs out first.
pub fn Tally.make_way(
  edit self,
  removed: Span,
  document: Document,
  pattern: Pattern,
  edit allowance: Int,
) -> Bool {
  proved require @is_sound(document, pattern) and document.can_replace(removed)
  claim @is_sound(document, pattern)
  claim if result { @is_outside(pattern.affected_by(removed, document)) }

  affected = pattern.affected_by(removed, document)
  @low.make_way(affected, document, pattern, edit allowance)
    and @pivot.make_way(affected, document, pattern, edit allowance)
    and @high.make_way(affected, document, pattern, edit allowance)
}

// Call this after an edit, with how many matches the text that it affects had before, and has now.
// If either is unknown, the count starts over.
pub fn Tally.follow(
  edit self,
  revision: Revision,
  before: Int?,
  after: Int?,
  document: ProofOnly<Document>,
  pattern: Pattern,
) {
  proved require revision.results_in(document) and @is_sound(revision.original, pattern)
  proved require @is_ready_for(revision.change.span, before, revision.original, pattern)
  proved require is_true_count(
    document,
    pattern,
    pattern.affected_by(revision.change.written(), document),
    after,
  )
  claim @is_sound(document, pattern)

  change = revision.change
  start = pattern.first_affected(change.span.start)
  proof edits.across_edit(revision.original, document, change, pattern, start)
  proof edits.across_edit(revision.original, document, change, pattern, @low.at)
  proof edits.across_edit(revision.original, document, change, pattern, @pivot.at)
  proof edits.across_edit(revision.original, document, change, pattern, @high.at)
  if before is some(lost) and after is some(gained) {
    @low.follow(change, start, gained - lost)
    @pivot.follow(change, start, gained - lost)
    @high.follow(change, start, gained - lost)
  } else {
    self = Tally(change.follow(@pivot.at))
  }
}

// Returns a rough distance, in blocks and then bytes. It must never grow as a marker walks toward
// the target, or the pivot could be sent back again and again.
fn distance(from: Position, to: Position) -> (Int, Int) {
  bytes = if from.block == to.block { (to.offset - from.offset).abs() } else { 0 }
  ((to.block - from.block).abs(), bytes)
}

fn Marker.walk_to(
  edit self,
  target: Position,
  document: Document,
  pattern: Pattern,
  edit allowance: Int,
) {
  proved require document.has(@at) and document.has(target)
  claim is_spent_from(old allowance, allowance)
  claim min(old @at, target) <= @at <= max(old @at, target)
  claim if old @at != target and old allowance > 0 {
    @at != old @at
  } else {
    self == old self and allowance == old allowance
  }

  claim document.has(@at) and @drift(document, pattern) == (old self).drift(document, pattern)

  while scan.forward(document, pattern, edit @at, target, edit allowance) is not none {
    decreases allowance
    invariant document.has(@at) and @drift(document, pattern) == (old self).drift(document, pattern)
    invariant min(old @at, target) <= @at <= max(old @at, target)
    invariant if @at == old @at {
      self == old self and allowance == old allowance
    } else {
      old allowance > 0
    }

    @rank = plus(@rank, 1)
  }

  while scan.backward(document, pattern, edit @at, target, edit allowance) is not none {
    decreases allowance
    invariant document.has(@at) and @drift(document, pattern) == (old self).drift(document, pattern)
    invariant min(old @at, target) <= @at <= max(old @at, target)
    invariant if @at == old @at {
      self == old self and allowance == old allowance
    } else {
      old allowance > 0
    }

    invariant if old @at < target and old allowance > 0 { old @at < @at }

    @rank = minus(@rank, 1)
  }
}

// Walks back out of a span, and returns false if the allowance runs out first.
fn Marker.make_way(
  edit self,
  span: Span,
  document: Document,
  pattern: Pattern,
  edit allowance: Int,
) -> Bool {
  proved require document.has(@at) and document.has(span.start)

  if not span.start < @at < span.end { return true }
  @walk_to(span.start, document, pattern, edit allowance)
  @at == span.start
}

// Keeps a marker right after an edit, given that it has left the text that the edit affects.
fn Marker.follow(edit self, change: Edit, first_affected: Position, more_matches: Int) {
  if @at <= first_affected { return }
  @at = change.follow(@at)
  @rank = plus(@rank, more_matches)
}
