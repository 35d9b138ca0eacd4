// Where the reader is, which outlasts the match that put them there.

import ./document { Document }
import ./folds { Fold }
import ./places { Position, Span }
import ./revision { Revision }

// The place is one end of the match that the reader saw last, or of the text that has replaced it.
// A place alone couldn't say which side of a fold's edge they're looking at.
pub data Focus {
  place: Position,
  other_end: Position,

  // The folds that were open until an edit parted them from that text. Once it's deleted, nothing
  // else tells a fold that was around it from one that was beside it.
  held_open: List<Fold> = [],
}

// For a reader who hasn't seen a match yet.
pub fn Focus.at(place: Position) -> Focus { Focus { place, other_end: place } }

pub fn Focus.on(found: Span) -> Focus { Focus { place: found.start, other_end: found.end } }

pub fn Focus.after(found: Span) -> Focus { Focus { place: found.end, other_end: found.start } }

pub fn Focus.fits(self, document: Document) -> Bool {
  document.has(@place) and document.has(@other_end)
}

pub fn Focus.span(self) -> Span { Span(min(@place, @other_end), max(@place, @other_end)) }

// Says whether a fold is drawn open. A section's number isn't enough to go by, since the caller may
// use it again for other text.
pub fn Focus.opens(self, fold: Fold) -> Bool {
  fold.hidden.overlaps(@span())
    or @held_open.any(held => held.section == fold.section and held.hidden.overlaps(fold.hidden))
}

// Returns the focus on the same text, once an edit is made.
pub fn Focus.after_edit(self, revision: Revision) -> Focus {
  claim result.place == revision.change.follow(@place)
    and result.other_end == revision.change.follow(@other_end)

  change = revision.change
  var moved = Focus { place: change.follow(@place), other_end: change.follow(@other_end) }
  for held in @held_open { moved.hold_open(held.after_edit(change)) }
  for fold in revision.nearby_folds {
    left = fold.after_edit(change)
    if @opens(fold) and not moved.opens(left) { moved.hold_open(left) }
  }

  moved
}

fn Focus.hold_open(edit self, fold: Fold) {
  if not fold.hidden.is_empty() { @held_open.push(fold) }
}
