// Everything that's known about one query: its current match and its count.

import ./document { Document, first_position }
import ./pattern { Pattern }
import ./places { Edit, Position, Span }
import ./scan
import ./selection { Selection, Wrap }
import ./sweep { Direction }
import ./tally { Count, Tally }

pub type Search { pub readonly query: Text, pattern: Pattern, selection: Selection, tally: Tally }

// Starts a search at a place. The wrap is one that the reader took to get there.
pub fn Search.new(
  query: Str,
  match_case: Bool,
  place: Position,
  wrap: Wrap?,
  document: Document,
  edit allowance: Int,
) -> Search {
  pattern = Pattern(query, match_case)
  selection = Selection(place, wrap, document, pattern, edit allowance)
  Search { query, pattern, selection, tally: Tally(place) }
}

pub fn Search.place(self) -> Position { @selection.place }

pub fn Search.current(self) -> Span? { @selection.current() }

pub fn Search.wrap(self) -> Wrap? { @selection.wrap }

pub fn Search.count(self, document: Document) -> Count {
  match @tally.count(document) {
    // The current match can be found before the count gets to it.
    :provisional(0) if @current() is not none => :provisional(1)
    count => count
  }
}

pub fn Search.match_number(self) -> Int? {
  current = try @current()
  1 + try @tally.matches_before(current.start)
}

pub fn Search.is_busy(self, document: Document) -> Bool {
  @selection.is_seeking()
    or @tally.count(document) is :provisional(_)
    or (@current() is not none and @match_number() is none)
}

// Returns the matches that reach into any of some spans, which are in order. It takes as long as
// the spans are, so that what's on screen never waits for the count.
pub fn Search.matches_in(self, spans: [Span], document: Document) -> List<Span> {
  var matches = List<Span>(), cursor = first_position, unlimited = Int.max_value()
  for span in spans {
    cursor = max(cursor, @pattern.first_affected(span.start))
    while scan.forward(document, @pattern, edit cursor, span.end, edit unlimited) is some(found) {
      if found.overlaps(span) { matches.push(found) }
    }
  }

  matches
}

pub fn Search.step(edit self, direction: Direction) { @selection.step(direction) }

// Does the work in the order that the reader needs it.
pub fn Search.advance(edit self, document: Document, edit allowance: Int) {
  @selection.advance(document, @pattern, edit allowance)
  @tally.widen(document, @pattern, edit allowance)
  if @current() is some(current) {
    @tally.locate(current.start, document, @pattern, edit allowance)
  }
}

// Makes an edit to the document, and keeps what's still known.
pub fn Search.apply(edit self, change: Edit, edit document: Document, edit allowance: Int) {
  @tally.apply(change, edit document, @pattern, edit allowance)
  @selection.follow(change, document, @pattern, edit allowance)
}

// Call this after an edit, for a query that the reader may yet erase back to. It keeps only the
// place, so that an edit isn't searched once for every letter of the query.
pub fn Search.restart(edit self, change: Edit, document: Document, edit allowance: Int) {
  place = change.follow(@place())
  @selection = Selection(place, none, document, @pattern, edit allowance)
  @tally = Tally(place)
}
