// One trip around the document that offers each match for replacement.
//
// The text from the stop around to the cursor is closed, and only a match that's wholly outside it
// is offered. A match is closed before it's replaced, so the text that replaces it is closed too.

import ./document { Document, first_position }
import ./pattern { Pattern }
import ./places { Edit, Position, Span }
import ./scan

pub data PassStatus { replaced: Int, is_finished: Bool }

pub type Pass {
  stop: Position,
  cursor: Position,
  has_wrapped: Bool = false,

  // The match that's waiting for the reader's answer. It starts at the cursor.
  pub readonly offer: Span?,

  // The start of the offer, or without one, the end of the text that was last dealt with.
  pub readonly place: Position,
  pub readonly wrapped_since_answer: Bool = false,
  replaced: Int = 0,
}

pub fn Pass.new(first: Span) -> Pass {
  Pass { stop: first.start, cursor: first.start, offer: first, place: first.start }
}

pub fn Pass.is_finished(self) -> Bool { @has_wrapped and @cursor >= @stop }

pub fn Pass.is_seeking(self) -> Bool { @offer is none and not @is_finished() }

pub fn Pass.status(self) -> PassStatus {
  PassStatus { replaced: @replaced, is_finished: @is_finished() }
}

// Closes all of the offered match, so that one which overlaps it can't change what was declined.
// To replace it, the caller then makes the edit like any other.
pub fn Pass.answer(edit self, is_replaced: Bool) {
  offer = @offer.take() else return
  @cursor = offer.end
  @place = offer.end
  @wrapped_since_answer = false
  if is_replaced { @replaced += 1 }
}

// Looks for the next match to offer.
pub fn Pass.advance(edit self, document: Document, pattern: Pattern, edit allowance: Int) {
  while @is_seeking() {
    limit = if @has_wrapped { @stop } else { document.end() }
    if scan.forward(document, pattern, edit @cursor, limit, edit allowance) is some(found) {
      @offer_if_open(found)
    } else if @cursor < limit {
      return
    } else if not @has_wrapped {
      @cursor = first_position
      @has_wrapped = true
      @wrapped_since_answer = true
    }
  }
}

// Call this after an edit. New text that straddles the edge of the closed text is closed, since it
// may be a copy of what the pass inserted, as when a caller sends a whole block again.
pub fn Pass.follow(
  edit self,
  change: Edit,
  document: Document,
  pattern: Pattern,
  edit allowance: Int,
) {
  @stop = change.carry(@stop, :before)
  @cursor = change.carry(@cursor, :after)
  @place = change.follow(@place)
  @offer = none
  if scan.match_at(document, pattern, @cursor, edit allowance) is some(found) {
    @offer_if_open(found)
  }
}

fn Pass.offer_if_open(edit self, found: Span) {
  if @has_wrapped and found.end > @stop { return }
  @cursor = found.start
  @place = found.start
  @offer = found
}
