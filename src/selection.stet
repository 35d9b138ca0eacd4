// The match that the reader is on, or the search for the one that they've asked for.

import ./breaking { stays_on_match }
import ./counts { plus }
import ./document { Document }
import ./focus { Focus }
import ./pattern { Pattern, is_true_match }
import ./places { Position, Span, beyond }
import ./proofs/edits
import ./revision { Revision }
import ./scan
import ./sweep { Direction, Landmark, Sweep }

// Says that the search ran off one end of the document, and where it went on from.
pub type Wrap = to_start | to_end

// If there's no match at all, the state is a sweep that's done.
type State = on(Span) | seeking(Sweep)

// The first match that was reached since the reader last stepped, and the steps taken from there.
type Lap { start: Position, steps: Int where it >= 0 }

pub type Selection {
  // On the current match. Without one, it's where the reader last was.
  pub readonly focus: Focus,
  state: State,

  // The steps that were asked for during a sweep, which follow it. Those that go back are negative.
  queued_steps: Int = 0,
  pub readonly has_stepped: Bool = false,  // This stays true if the steps cancel out.
  lap: Lap? = none,
  pub readonly wrap: Wrap?,
}

pub spec fn Selection.fits(self, document: Document) -> Bool {
  @focus.fits(document) and match @state {
    :on(found) =>
      @focus == Focus.on(found) and found.start.offset < document.blocks[found.start.block].size
    :seeking(sweep) => sweep.fits(document)
  }
}

pub spec fn Selection.has_missed_nothing(self, document: Document, pattern: Pattern) -> Bool {
  if @state is :seeking(sweep) { sweep.has_missed_nothing(document, pattern) } else { true }
}

// A number that falls whenever the search moves. Each queued step is more than a whole sweep.
pub spec fn Selection.way_left(self) -> Int {
  claim result >= 0 and (result > 0) == @is_seeking()

  :seeking(sweep) = @state else return 0
  if sweep.is_done() { return 0 }
  1 + sweep.way_left() + max(@queued_steps, -@queued_steps) * 3 * beyond()
}

// Selects the first match at or after the reader's place. One that's right there is found with no
// allowance, so the highlight doesn't blink while the reader types the word that they're on.
pub fn Selection.new(
  take focus: Focus,
  wrap: Wrap?,
  document: Document,
  pattern: Pattern,
  edit allowance: Int,
) -> Selection {
  require focus.fits(document)
  claim result.fits(document) and result.has_missed_nothing(document, pattern)

  match scan.match_at(document, pattern, focus.place, edit allowance) {
    some(found) => Selection { focus: Focus.on(found), state: :on(found), wrap }
    none => Selection { focus, state: :seeking(Sweep(focus.place, :forward)), wrap }
  }
}

// Steps to the nearest match on one side of a place that's between matches.
pub fn Selection.seeking(take focus: Focus, direction: Direction) -> Selection {
  Selection { focus, state: :seeking(Sweep(focus.place, direction)), has_stepped: true, wrap: none }
}

pub fn Selection.current(self) -> Span? {
  if @state is :on(found) { found } else { none }
}

pub fn Selection.is_seeking(self) -> Bool { @state is :seeking(sweep) and not sweep.is_done() }

pub fn Selection.has_waiting_steps(self) -> Bool { @has_stepped and @is_seeking() }

// Says that the reader has stepped, and that a match has been reached since they last did.
pub fn Selection.has_landed_after_step(self) -> Bool { @has_stepped and @lap is not none }

pub fn Selection.step(edit self, direction: Direction, document: ProofOnly<Document>) {
  proved require @fits(document)
  claim @fits(document)

  // No lap is dropped while steps keep coming. The bar would catch up in the middle of them, and
  // the next one would clear a wrap notice that the reader had no time to see.
  @lap = none
  if @state is :on(_) {
    @wrap = none
    @leave(direction, document)
    @has_stepped = true
  } else if @is_seeking() {
    @queued_steps = plus(@queued_steps, if direction == :forward { 1 } else { -1 })
    @has_stepped = true
  }
}

// Looks for the current match, and takes the steps that are waiting.
pub fn Selection.advance(edit self, document: Document, pattern: Pattern, edit allowance: Int) {
  proved require @fits(document) and @has_missed_nothing(document, pattern)
  claim @fits(document) and @has_missed_nothing(document, pattern)
  claim @way_left() <= (old self).way_left()
  claim if not (old self).is_seeking() {
    allowance == old allowance and @current() == (old self).current() and @focus == old @focus
  } else if old allowance > 0 {
    @way_left() < (old self).way_left()
  }

  claim if (old self).current() is none {
    is_true_match(document, pattern, @current())
  } else {
    self == old self
  }

  while edit @state is :seeking(sweep) {
    decreases max(@queued_steps, -@queued_steps)

    // This is why a sweep that ends with no match means that there's none.
    invariant @fits(document) and @has_missed_nothing(document, pattern)
    invariant (self == old self and allowance == old allowance)
      or @way_left() < (old self).way_left()

    found = sweep.advance(document, pattern, edit allowance) else {
      // A match that an edit makes later has nothing to do with these steps, their direction or
      // this wrap.
      if sweep.is_done() {
        proof sweep.is_done_only_without_matches(document, pattern)
        self = Selection { focus: @focus, state: :seeking(Sweep.done(@focus.place)), wrap: none }
      }

      break
    }

    if sweep.has_wrapped {
      @wrap = if sweep.direction == :forward { :to_start } else { :to_end }
    }

    @focus = Focus.on(found)
    @state = :on(found)
    @drop_whole_laps(found.start)
    if @queued_steps == 0 { break }
    @leave(if @queued_steps > 0 { :forward } else { :backward }, proof_only(document))
    @queued_steps -= @queued_steps.sign()
  }
}

// Call this at each match that's reached. Once the queued steps have been all the way around, each
// further lap would end on the same match with the same wrap notice. So there's at most one sweep
// before the lap, and less than a lap after it.
fn Selection.drop_whole_laps(edit self, reached: Position) {
  edit lap = @lap else {
    @lap = Lap { start: reached, steps: 0 }
    return
  }

  lap.steps = plus(lap.steps, 1)
  if reached == lap.start { @queued_steps %= lap.steps }
}

// Call this before an edit, and pass what it returns to `follow`.
pub fn Selection.landmark(
  self,
  removed: Span,
  document: Document,
  pattern: Pattern,
  edit allowance: Int,
) -> Landmark? {
  proved require @fits(document) and document.can_replace(removed)

  :seeking(sweep) = @state else return none
  if @has_stepped { sweep.landmark(removed, document, pattern, edit allowance) } else { none }
}

// Says whether waiting steps are measuring a lap, which an edit that touches a match would spoil.
pub fn Selection.is_on_lap(self) -> Bool { @lap is not none and @has_waiting_steps() }

pub fn Selection.forget_lap(edit self) { @lap = none }

// Call this after an edit. If that broke the current match, the reader goes on to the next one.
pub fn Selection.follow(
  edit self,
  revision: Revision,
  landmark: Landmark?,
  document: Document,
  pattern: Pattern,
  edit allowance: Int,
) {
  proved require revision.results_in(document) and @fits(revision.original)
  proved require is_true_match(revision.original, pattern, @current())
    and @has_missed_nothing(revision.original, pattern)
  claim @has_missed_nothing(document, pattern)
  claim @fits(document)
    and stays_on_match(revision.change, document, pattern.options, (old self).current(), @current())

  change = revision.change
  proof edits.match_survives_edit(revision.original, document, change, pattern, @current())
  @focus = @focus.after_edit(revision)
  if edit @lap is some(lap) { lap.start = change.follow(lap.start) }
  if edit @state is :seeking(sweep) {
    sweep.follow(revision, landmark, document, pattern, edit allowance)
  } else {
    self = Selection(@focus, @wrap, document, pattern, edit allowance)
    if @current() is none { @wrap = none }
  }
}

// Starts a sweep that reaches the current match last.
fn Selection.leave(edit self, direction: Direction, document: ProofOnly<Document>) {
  proved require @fits(document) and @state is :on(_)

  place = @focus.place
  origin = if direction == :forward { Position(place.block, place.offset + 1) } else { place }
  @state = :seeking(Sweep(origin, direction))
}
