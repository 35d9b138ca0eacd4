// Where the reader is, which outlasts the match that put them there.

import ./document { Document }
import ./places { Edit, Position, Span }

// The place is one end of the match that the reader saw last, or of the text that has replaced it.
// A place alone couldn't say which side of a fold's edge they're looking at.
pub data Focus { place: Position, other_end: Position }

// For a reader who hasn't seen a match yet.
pub fn Focus.at(place: Position) -> Focus { Focus { place, other_end: place } }

pub fn Focus.on(found: Span) -> Focus { Focus { place: found.start, other_end: found.end } }

pub fn Focus.after(found: Span) -> Focus { Focus { place: found.end, other_end: found.start } }

pub fn Focus.fits(self, document: Document) -> Bool {
  document.has(@place) and document.has(@other_end)
}

pub fn Focus.span(self) -> Span { Span(min(@place, @other_end), max(@place, @other_end)) }

// Returns the focus on the same text, once an edit is made.
pub fn Focus.after_edit(self, change: Edit) -> Focus {
  Focus { place: change.follow(@place), other_end: change.follow(@other_end) }
}
