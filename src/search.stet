// Everything that's known about one query: its current match and its count.

part following, proofs/search

import ./breaking { stays_on_match }
import ./counts { plus }
import ./document { Document, first_position }
import ./focus { Focus }
import ./meaning { is_occurrence, occurrences }
import ./options { Options }
import ./pass { Pass, PassStatus, has_just_closed, stays_closed, stays_closed_through }
import ./pattern { Pattern, is_true_match }
import ./places { Span }
import ./proofs/agreement
import ./ranks { is_true_count, total }
import ./revision { Revision }
import ./scan
import ./selection { Selection, Wrap }
import ./sweep { Direction, Landmark }
import ./tally { Count, Tally }

// What decides the current match.
type Mode = finding(Selection) | replacing(Pass)

pub type Search {
  pub readonly query: Text,
  pattern: Pattern,
  mode: Mode,
  tally: Tally,

  // The reader has stepped, replaced or skipped from one of its matches, so they chose its place.
  // A step that had to wait counts once a match is reached.
  pub readonly is_chosen: Bool = false,
}

pub spec fn Search.is_for(self, options: Options) -> Bool { @pattern.is_for(@query, options) }

pub spec fn Search.options(self) -> Options { @pattern.options }

pub spec fn Search.is_sound(self, document: Document, options: Options) -> Bool {
  @is_for(options) and @fits(document)
}

pub spec fn Search.fits(self, document: Document) -> Bool {
  opaque

  @tally.is_sound(document, @pattern)
    and is_true_match(document, @pattern, @current())
    and match @mode {
      :finding(selection) =>
        selection.fits(document) and selection.has_missed_nothing(document, @pattern)
      :replacing(pass) => pass.fits(document)
    }
}

pub spec fn Search.pass(self) -> Pass? {
  if @mode is :replacing(pass) { pass } else { none }
}

// How many bytes the pass may still offer. One that hasn't begun may offer them all.
pub spec fn Search.open_bytes(self, document: Document) -> Int {
  if @mode is :replacing(pass) { pass.open_bytes(document) } else { document.size() }
}

// The work that's left: finding the current match, then counting, and then numbering the match.
pub spec fn Search.work_left(self) -> (Int, Int, Int) {
  claim result.0 >= 0 and result.1 >= 0 and result.2 >= 0

  seeking = match @mode {
    :finding(selection) => selection.way_left()
    :replacing(pass) => pass.way_left()
  }

  (
    seeking,
    @tally.way_left(),
    if @current() is some(current) { @tally.way_to(current.start) } else { 0 },
  )
}

// How many matches the whole document has.
pub spec fn Search.true_count(self, document: Document) -> Int { total(document.blocks, @pattern) }

// Starts a search where the reader is. The wrap is one that they took to get there.
pub fn Search.new(
  query: Str,
  options: Options,
  focus: Focus,
  wrap: Wrap?,
  document: Document,
  edit allowance: Int,
) -> Search {
  require not query.is_empty() and focus.fits(document)
  claim result.query == query and result.is_sound(document, options)

  pattern = Pattern(query, options)
  selection = Selection(focus, wrap, document, pattern, edit allowance)
  Search { query, pattern, mode: :finding(selection), tally: Tally(focus.place) }
}

// Starts again from where the reader is, which ends any pass.
pub fn Search.set_options(edit self, options: Options, document: Document, edit allowance: Int) {
  require not @query.is_empty() and @focus().fits(document)
  claim @query == old @query and @is_sound(document, options)

  fresh = Search(@query, options, @focus(), none, document, edit allowance)
  self = Search { ..fresh, is_chosen: @is_chosen }
}

pub fn Search.focus(self) -> Focus {
  match @mode {
    :finding(selection) => selection.focus
    :replacing(pass) => pass.focus
  }
}

pub fn Search.current(self) -> Span? {
  match @mode {
    :finding(selection) => selection.current()
    :replacing(pass) => pass.offer
  }
}

pub fn Search.wrap(self) -> Wrap? {
  match @mode {
    :finding(selection) => selection.wrap
    // Without an offer, the reader's place hasn't wrapped, even if the pass has.
    :replacing(pass) if pass.offer is not none and pass.wrapped_since_answer => :to_start
    :replacing(_) => none
  }
}

pub fn Search.pass_status(self) -> PassStatus? {
  if @mode is :replacing(pass) { pass.status() } else { none }
}

pub fn Search.count(self, document: Document) -> Count {
  claim if @tally.is_sound(document, @pattern) and result is :final(count) {
    count == @true_count(document)
  }

  claim match result {
    :provisional(count) | :final(count) => count >= @counted()
  }

  match @tally.count(document) {
    // The current match can be found before the count gets to it.
    :provisional(0) if @current() is not none => :provisional(1)
    count => count
  }
}

// How many matches have been counted so far.
pub spec fn Search.counted(self) -> Int { @tally.counted() }

pub fn Search.match_number(self, document: ProofOnly<Document>) -> Int? {
  proved require @fits(document)
  claim if result is some(number) { 1 <= number <= @counted() }

  current = try @current()
  proof @tally.has_counted(current, document, @pattern)
  plus(try @tally.matches_before(current.start), 1)
}

pub fn Search.is_busy(self, document: Document) -> Bool {
  is_seeking = match @mode {
    :finding(selection) => selection.is_seeking()
    :replacing(pass) => pass.is_seeking()
  }

  is_seeking
    or not @tally.is_complete(document)
    or (@current() is some(current) and not @tally.has_located(current.start))
}

// Returns the matches that reach into any of some spans, which are in order. It takes as long as
// the spans are, so that what's on screen never waits for the count.
pub fn Search.matches_in(self, spans: [Span], document: Document) -> List<Span> {
  proved require every span in spans { document.has(span.start) and document.has(span.end) }

  var matches = List<Span>(), cursor = first_position, unlimited = Int.max_value()
  for span in spans {
    cursor = max(cursor, @pattern.first_affected(span.start))
    while scan.forward(document, @pattern, edit cursor, span.end, edit unlimited) is some(found) {
      decreases unlimited

      if found.overlaps(span) { matches.push(found) }
    }
  }

  matches
}

// A pass only goes forward, so a step back ends it, and so does a step on from its end.
pub fn Search.step(edit self, direction: Direction, document: ProofOnly<Document>) {
  proved require @fits(document)
  claim @fits(document)
  claim if direction == :forward and (old self).pass_status()?.is_finished == false {
    stays_closed((old self).pass(), @pass())
      and if (old self).current() is some(skipped) { has_just_closed(@pass(), skipped) }
      and @open_bytes(document) + (if (old self).current() is none { 0 } else { 1 })
        <= (old self).open_bytes(document)
  }

  if @current() is not none { @is_chosen = true }
  match edit @mode {
    :finding(selection) => selection.step(direction, document)
    :replacing(pass) if direction == :forward and not pass.is_finished() =>
      pass.answer(false, document)
    :replacing(pass) => @mode = :finding(Selection.seeking(pass.focus, direction))
  }
}

// Answers for the current match, and returns it. Either answer begins a pass if there isn't one.
pub fn Search.answer(edit self, is_replaced: Bool, document: ProofOnly<Document>) -> Span? {
  proved require @fits(document)
  claim @fits(document)
  claim result == (old self).current() and stays_closed((old self).pass(), @pass())
  claim if result is some(taken) { document.can_replace(taken) }
  claim if result is some(taken) {
    has_just_closed(@pass(), taken) and @open_bytes(document) < (old self).open_bytes(document)
  }

  current = try @current()
  proof @pattern.match_can_be_replaced(document, current)
  @is_chosen = true
  if @mode is :finding(_) { @mode = :replacing(Pass(current)) }
  if edit @mode is :replacing(pass) { pass.answer(is_replaced, document) }
  current
}

// Does the work in the order that the reader needs it.
pub fn Search.advance(edit self, document: Document, edit allowance: Int) {
  proved require @fits(document)
  claim @fits(document) and stays_closed((old self).pass(), @pass())
  claim if (old self).current() is not none { @current() == (old self).current() }
  claim if not (old self).is_busy(document) {
    @current() == (old self).current() and @focus() == (old self).focus()
  }

  claim @open_bytes(document) <= (old self).open_bytes(document)
  claim (@pass() is none) == ((old self).pass() is none)
  claim if (old self).is_busy(document) and old allowance > 0 {
    @work_left() < (old self).work_left()
  }

  match edit @mode {
    :finding(selection) => {
      selection.advance(document, @pattern, edit allowance)
      if selection.has_landed_after_step() { @is_chosen = true }
    }
    :replacing(pass) => pass.advance(document, @pattern, edit allowance)
  }

  @tally.widen(document, @pattern, edit allowance)
  if @current() is some(current) {
    @tally.locate(current.start, document, @pattern, edit allowance)
  }
}
