// One trip around the document that offers each match for replacement.
//
// The text from the stop around to the cursor is closed, and only a match that's wholly outside it
// is offered. A match is closed before it's replaced, so the text that replaces it is closed too.

import ./breaking { stays_on_match }
import ./counts { plus }
import ./document { Document, first_position }
import ./focus { Focus }
import ./pattern { Pattern, is_true_match }
import ./places { Edit, Position, Span, beyond, ordinal }
import ./proofs/edits
import ./revision { Revision }
import ./scan

pub data PassStatus { replaced: Int, is_finished: Bool }

pub type Pass {
  stop: Position,
  cursor: Position,
  has_wrapped: Bool = false,

  // The match that's waiting for the reader's answer. It starts at the cursor.
  pub readonly offer: Span?,

  // On the offer, or without one, after the text that was last dealt with.
  pub readonly focus: Focus,
  pub readonly wrapped_since_answer: Bool = false,
  replaced: Int = 0,
}
  claim @has_wrapped or @stop <= @cursor

  // All of an offer is open.
  claim if @offer is some(offer) {
    offer.start == @cursor and offer.start < offer.end and (not @has_wrapped or offer.end <= @stop)
  }

pub spec fn Pass.fits(self, document: Document) -> Bool {
  document.has(@stop)
    and document.has(@cursor)
    and @focus.fits(document)
    and if @offer is some(offer) {
      document.has(offer.end) and offer.end.block == offer.start.block
    }
}

// How many bytes the pass may still offer.
pub spec fn Pass.open_bytes(self, document: Document) -> Int {
  to_stop = document.bytes_before(@stop) - document.bytes_before(@cursor)
  max(0, if @has_wrapped { to_stop } else { to_stop + document.size() })
}

// A number that falls whenever the search for the next offer moves.
pub spec fn Pass.way_left(self) -> Int {
  claim result >= 0 and (result > 0) == @is_seeking()

  if not @is_seeking() { return 0 }
  beyond() - ordinal(@cursor) + if @has_wrapped { 0 } else { beyond() }
}

pub fn Pass.new(first: Span) -> Pass {
  require not first.is_empty()

  Pass { stop: first.start, cursor: first.start, offer: first, focus: Focus.on(first) }
}

pub fn Pass.is_finished(self) -> Bool { @has_wrapped and @cursor >= @stop }

pub fn Pass.is_seeking(self) -> Bool { @offer is none and not @is_finished() }

pub fn Pass.status(self) -> PassStatus {
  PassStatus { replaced: @replaced, is_finished: @is_finished() }
}

// Closes all of the offered match, so that one which overlaps it can't change what was declined.
// To replace it, the caller then makes the edit like any other.
pub fn Pass.answer(edit self, is_replaced: Bool, document: ProofOnly<Document>) {
  proved require @fits(document)
  claim @fits(document)
  claim if old @offer is none {
    self == old self
  } else {
    @open_bytes(document) < (old self).open_bytes(document)
  }

  claim stays_closed(old self, self)
  claim if old @offer is some(offer) { has_just_closed(self, offer) }

  offer = @offer.take() else return
  @cursor = offer.end
  @focus = Focus.after(offer)
  @wrapped_since_answer = false
  if is_replaced { @replaced = plus(@replaced, 1) }
}

// Looks for the next match to offer.
pub fn Pass.advance(edit self, document: Document, pattern: Pattern, edit allowance: Int) {
  proved require @fits(document)
  claim @fits(document) and stays_closed(old self, self)
  claim @way_left() <= (old self).way_left()
  claim @open_bytes(document) <= (old self).open_bytes(document)
  claim if not (old self).is_seeking() {
    self == old self and allowance == old allowance
  } else if old allowance > 0 {
    @way_left() < (old self).way_left()
  }

  claim if old @offer is none { is_true_match(document, pattern, @offer) } else { self == old self }

  while @is_seeking() {
    decreases (if @has_wrapped { 0 } else { 1 }, allowance)
    invariant (self == old self and allowance == old allowance)
      or @way_left() < (old self).way_left()

    limit = if @has_wrapped { @stop } else { document.end() }
    if scan.forward(document, pattern, edit @cursor, limit, edit allowance) is some(found) {
      @offer_if_open(found)
    } else if @cursor < limit or @has_wrapped {
      return
    } else {
      @cursor = first_position
      @has_wrapped = true
      @wrapped_since_answer = true
    }
  }
}

// Call this after an edit. New text that straddles the edge of the closed text is closed, since it
// may be a copy of what the pass inserted, as when a block is sent again with two changes.
pub fn Pass.follow(
  edit self,
  revision: Revision,
  document: Document,
  pattern: Pattern,
  edit allowance: Int,
) {
  proved require revision.results_in(document) and @fits(revision.original)
  proved require is_true_match(revision.original, pattern, @offer)
  claim stays_on_match(revision.change, document, pattern.options, old @offer, @offer)
  claim @fits(document) and stays_closed_through(revision.change, old self, self)
  claim if has_just_closed(old self, revision.change.span) {
    @open_bytes(document) == (old self).open_bytes(revision.original)
  } by {
    document.keeps_bytes_around(revision.change, revision.original, old @stop, :before)
    document.keeps_bytes_around(revision.change, revision.original, old @cursor, :after)
  }

  change = revision.change
  proof edits.match_survives_edit(revision.original, document, change, pattern, @offer)
  proof document.has_carried(change, revision.original, @stop)
  proof document.has_carried(change, revision.original, @cursor)
  proof document.has_carried(change, revision.original, @focus.place)
  proof document.has_carried(change, revision.original, @focus.other_end)
  @stop = change.carry(@stop, :before)
  @cursor = change.carry(@cursor, :after)
  @focus = @focus.after_edit(revision)
  @offer = none
  if scan.match_at(document, pattern, @cursor, edit allowance) is some(found) {
    @offer_if_open(found)
  }
}

fn Pass.offer_if_open(edit self, found: Span) {
  proved require found.start < found.end and (@has_wrapped or @stop <= found.start)

  if @has_wrapped and found.end > @stop { return }
  @cursor = found.start
  @focus = Focus.on(found)
  @offer = found
}

// The claims are written in these terms, which are never compiled.

// Says whether there's a pass that's done with the byte at a position.
pub spec fn has_closed(running: Pass?, byte: Position) -> Bool {
  pass = running else return false
  if pass.has_wrapped {
    byte < pass.cursor or pass.stop <= byte
  } else {
    pass.stop <= byte < pass.cursor
  }
}

pub spec fn has_just_closed(running: Pass?, span: Span) -> Bool {
  pass = running else return false
  span.start < span.end
    and span.end == pass.cursor
    and (pass.has_wrapped or pass.stop <= span.start)
}

pub spec fn stays_closed(before: Pass?, after: Pass?) -> Bool {
  every byte: Position {
    if has_closed(before, byte) { has_closed(after, byte) }
  }
}

// Closed text stays closed wherever an edit moves it, and what replaces a match is closed too.
pub spec fn stays_closed_through(change: Edit, before: Pass?, after: Pass?) -> Bool {
  every byte: Position {
    (if has_closed(before, byte)
        and not change.span.has(byte)
        and change.follow(byte) returns moved {
      has_closed(after, moved)
    })
      and (if has_just_closed(before, change.span)
          and change.new_end() returns end
          and change.span.start <= byte < end {
            has_closed(after, byte)
          })
  }
}
