// The state behind a find bar. It moves to a match as the query is typed, backs up as it's erased,
// keeps its place while the document changes, and replaces matches one by one.
//
// A call that may search takes an allowance, and stops when that's spent. While `is_busy` is true,
// call `resume`, say once for each frame. Read what to show after any call.

pub module

must only panic explicitly
must terminate

part src/proofs/findbar

import ./src/breaking { is_in_word, stays_on_match }
import ./src/continuation { Seen, can_go_on_from }
import ./src/difference { difference }
import ./src/document { Document }
import ./src/focus { Focus }
import ./src/folds { Folds }
import ./src/growth { is_grown_from }
import ./src/meaning { grows_from, has_accent_at, is_occurrence, occurrences }
import ./src/options { Options }
import ./src/pass { has_closed, has_just_closed, stays_closed, stays_closed_through }
import ./src/places
import ./src/revision { Revision }
import ./src/search { Search, follow_remembered, survey_remembered }
import ./src/selection
import ./src/sweep { Direction }
import ./src/tally

pub type Position = places.Position
pub type Span = places.Span
pub type Edit = places.Edit
pub type BadPlace = document.BadPlace
pub type SectionId = folds.SectionId
pub type Count = tally.Count
pub type PassStatus = pass.PassStatus
pub type Wrap = selection.Wrap

// How much searching one call may do. A unit is about one byte of the document.
pub type Allowance = Int where it >= 1

pub const default_allowance: Allowance = 500_000

pub type FindBar {
  document: Document,
  folded: Folds = Folds(),
  pub readonly starting_place: Position,
  pub readonly match_case: Bool = false,
  pub readonly whole_words: Bool = false,
  seen: Seen,

  // The last search is for the query. Those before it are for the queries that it has grown from,
  // each as the reader left it, so that erasing can go back to them.
  trail: List<Search> = [],
}
  // After any calls at all, the current match is a real one, and the count agrees with the text.
  claim every search in @trail { search.is_sound(@document, @options()) }

  // No edit leaves the starting place or a fold outside the document.
  claim @document.has(@starting_place) and @folded.fits(@document)

  // Each query is longer than the one before it, so none is in the trail twice.
  claim every later in 0..@trail.size {
    every earlier in 0..later { @trail[earlier].query.size < @trail[later].query.size }
  }

  // An earlier query is only remembered while each one after it just adds characters to it.
  claim every later in 0..@trail.size {
    every earlier in 0..later { grows_from(@trail[later].query, @trail[earlier].query) }
  }

  // Searching never moves the starting place.
  claim every pub method except [move_to, accept, apply, replace] {
    @starting_place == old @starting_place
  }

  // The query and the options, which the other claims go by, are the ones that the caller last set.
  claim every pub method except [set_query, cancel, accept] { @query() == (old self).query() }
  claim every pub method except [set_match_case] { @match_case == old @match_case }
  claim every pub method except [set_whole_words] { @whole_words == old @whole_words }

  // Only edits change the bar's copy of the document.
  claim every pub method except [apply, replace] { @document == old @document }

// Opens a find bar on its own copy of a document. A match never runs from one block into the next.
pub fn FindBar.new(take blocks: List<Text>, reading_position: Position = Position(0, 0)) -> FindBar
    fails BadPlace {
  claim if succeeds { result.starting_place == reading_position }
  claim if succeeds and not (old blocks).is_empty() { result.blocks() == old blocks }

  text = Document(blocks)
  text.check_position(reading_position)
  FindBar { seen: Seen(text.blocks), document: text, starting_place: reading_position }
}

// Call this with the whole query each time that it changes.
pub fn FindBar.set_query(edit self, query: Str, allowance: Allowance = default_allowance) {
  claim @query() == query

  // Adding characters leaves each earlier query's search just as it was.
  claim every depth, earlier in old @trail {
    if earlier.query != query and grows_from(query, earlier.query) {
      depth < @trail.size and @trail[depth] == earlier
    }
  }

  // So the reader can still erase back to any of those queries, or to the empty one.
  claim every earlier: FindBar {
    if (old self).can_erase_back_to(earlier)
        and earlier.query() != query
        and grows_from(query, earlier.query()) {
      @can_erase_back_to(earlier)
    }
  }

  // Erasing back to a query leaves no trace of the longer ones. `erasing_returns_to_match`, in
  // proved.stet, says what the reader then sees.
  claim every earlier: FindBar {
    if (old self).can_erase_back_to(earlier) and earlier.query() == query {
      identical(self, earlier.resumed(allowance))
    }
  }

  // Erasing back to a query that was in a pass goes on with it, even if there have been edits.
  claim every byte: Position {
    if (old self).has_closed_for(query, byte) { has_closed(@pass(), byte) }
  }

  // The only passes afterward are those that were kept for this query, or one that it grows from.
  claim every other: Text {
    if @has_pass_for(other) { (old self).has_pass_for(other) and grows_from(query, other) }
  }

  var left: Int = allowance
  while @trail.last() is some(last) and not is_grown_from(query, last.query) { @trail.pop() }
  prove every search in @trail { grows_from(query, search.query) } by {
    growth.growth_adds_up(search.query, @query(), query)
  }

  prove every earlier: FindBar {
    if (old self).can_erase_back_to(earlier) and earlier.query() == query {
      @trail.size == earlier.trail.size and identical(self, earlier)
    }
  }

  if query != @query() { @trail.push(@search_for(query, edit left)) }
  @work(left)
}

// Starts from the longest remembered query that it can go on from, or else from the starting place.
fn FindBar.search_for(self, query: Str, edit allowance: Int) -> Search {
  require not query.is_empty()
  claim result.query == query and result.is_sound(@document, @options())

  shorter = @trail.last_where(search => can_go_on_from(search, query, @options(), @seen))
  focus = shorter?.focus() else Focus.at(@starting_place)
  Search(query, @options(), focus, shorter?.wrap(), @document, edit allowance)
}

// Matching case also tells straight quotes from curly ones. The reader stays on the current match
// if it still is one, and otherwise goes to the next.
pub fn FindBar.set_match_case(
  edit self,
  match_case: Bool,
  allowance: Allowance = default_allowance,
) {
  claim @match_case == match_case

  // A caller may set it in every frame, and that mustn't end a pass or drop a step.
  claim if match_case == old @match_case { identical(self, (old self).resumed(allowance)) }

  @set_options(Options { ..@options(), match_case }, allowance)
}

// With this on, a match can't begin or end inside a word. Changing it acts as changing the case
// option does.
pub fn FindBar.set_whole_words(
  edit self,
  whole_words: Bool,
  allowance: Allowance = default_allowance,
) {
  claim @whole_words == whole_words
  claim if whole_words == old @whole_words { identical(self, (old self).resumed(allowance)) }

  @set_options(Options { ..@options(), whole_words }, allowance)
}

fn FindBar.set_options(edit self, options: Options, allowance: Allowance) {
  var left: Int = allowance
  if options != @options() {
    @match_case = options.match_case
    @whole_words = options.whole_words
    for edit search in @trail { search.set_options(options, @document, edit left) }
  }

  @work(left)
}

// Steps to the next match, and from the last to the first. If the bar is still looking for the
// current match, the step waits its turn. In a replacement pass, this skips the current match.
pub fn FindBar.next(edit self, allowance: Allowance = default_allowance) {
  @step(:forward, allowance)
}

// Steps to the previous match, and from the first to the last. This ends a replacement pass.
pub fn FindBar.previous(edit self, allowance: Allowance = default_allowance) {
  @step(:backward, allowance)
}

fn FindBar.step(edit self, direction: Direction, allowance: Allowance) {
  claim if direction == :forward and (old self).pass_status()?.is_finished == false {
    @pass() is not none
      and stays_closed((old self).pass(), @pass())
      and @open_bytes() + (if (old self).current() is none { 0 } else { 1 })
        <= (old self).open_bytes()
  }

  if edit @trail.last() is some(search) { search.step(direction, proof_only(@document)) }
  @work(allowance)
}

// Makes a position the new starting place, as when the reader clicks there, and searches from it.
pub fn FindBar.move_to(edit self, position: Position, allowance: Allowance = default_allowance)
    fails BadPlace {
  claim if succeeds { @starting_place == position } else { identical(self, old self) }

  @document.check_position(position)
  query = copy @query()
  @starting_place = position
  @trail.clear()
  @set_query(query, allowance)
}

// Tells the bar of an edit that the caller has made to the document. It only counts as the text
// from its first difference to its last, so a caller may send a whole block for each change.
pub fn FindBar.apply(edit self, change: Edit, allowance: Allowance = default_allowance)
    fails BadPlace {
  claim succeeds == (old @document).can_replace(change.span)
  claim if succeeds {
    @document.is_result_of(change, old @document)
      and (change.span.has(old @starting_place)
        or @starting_place == change.follow(old @starting_place))
      and stays_on_match(change, @document, @options(), (old self).current(), @current())
  } else {
    identical(self, old self)
  }

  // The same goes for any text in the span that's outside what differs, and passes keep up too.
  claim if succeeds and (old self).trimmed(change) is some(trimmed) {
    @starting_place == trimmed.follow(old @starting_place)
      and stays_on_match(trimmed, @document, @options(), (old self).current(), @current())
      and stays_closed_through(trimmed, (old self).pass(), @pass())
      and @keeps_passes_through(trimmed, old self)
  }

  // Text that's sent again unchanged leaves no trace, even on a search that's under way.
  claim if succeeds and (@document == old @document or (old self).trimmed(change) is none) {
    identical(self, (old self).resumed(allowance))
  }

  @document.check_span(change.span)
  var left: Int = allowance
  if @trimmed(change) is some(trimmed) { @make_edit(trimmed, edit left, is_replacement: false) }
  @work(left)
}

// Returns what an edit counts as, or none if it's refused or changes nothing.
internal fn FindBar.trimmed(self, change: Edit) -> Edit? {
  if @document.can_replace(change.span) { difference(@document, change) } else { none }
}

// Replaces the current match, and returns the edit for the caller to make to its own document. The
// bar has already made it, so don't pass it to `apply`. Without a current match, this does nothing.
//
// The first `replace` or `skip` begins a pass, which offers each of the other matches in turn as
// the current one. Once it's back where it began, there's no current match until the reader steps
// or types.
pub fn FindBar.replace(edit self, text: Str, allowance: Allowance = default_allowance) -> Edit? {
  claim (result is none) == ((old self).current() is none)
  claim if result is some(change) {
    change.span == (old self).current()
      and change.blocks == [text]
      and @document.is_result_of(change, old @document)
  } else {
    identical(self, old self)
  }

  // No other query's pass outlasts a replacement, since it would miss the matches that this makes.
  claim every other: Text {
    if result is not none and @has_pass_for(other) { other == @query() }
  }

  // The new text never gets an accent that belonged to the old.
  claim if result is some(change) and change.new_end() returns end {
    not has_accent_at(@blocks()[end.block].bytes, end.offset)
  }

  // With whole words on, it never changes part of a longer word.
  claim if @whole_words and result is some(change) {
    not is_in_word(old @document, change.span.start)
      and not is_in_word(old @document, change.span.end)
  }

  // The pass has less left to offer, and none of that is the new text.
  claim if result is not none {
    @pass() is not none and @open_bytes() < (old self).open_bytes()
  }

  claim if result is some(change) {
    stays_closed_through(change, (old self).pass(), @pass()) and every byte: Position {
      if change.span.start <= byte < change.new_end() { has_closed(@pass(), byte) }
    }
  }

  claim @starting_place
    == if result is some(change) { change.follow(old @starting_place) } else { old @starting_place }

  edit search = try @trail.last()
  change = Edit(try search.answer(true, proof_only(@document)), text)
  var left: Int = allowance
  @make_edit(change, edit left, is_replacement: true)
  @work(left)
  change
}

// Says no to replacing the current match, if there is one. Unlike `next`, this begins a pass, so
// the match isn't offered again.
pub fn FindBar.skip(edit self, allowance: Allowance = default_allowance) {
  claim stays_closed((old self).pass(), @pass()) and @open_bytes() <= (old self).open_bytes()
  claim if (old self).current() is some(skipped) {
    @pass() is not none and @open_bytes() < (old self).open_bytes() and every byte: Position {
      if skipped.has(byte) { has_closed(@pass(), byte) }
    }
  }

  claim if (old self).pass() is not none { @pass() is not none }

  if edit @trail.last() is some(search) { _ = search.answer(false, proof_only(@document)) }
  @work(allowance)
}

// Edits the document, and keeps everything that has a place in it with its text.
fn FindBar.make_edit(edit self, change: Edit, edit allowance: Int, is_replacement: Bool) {
  proved require @document.can_replace(change.span)
  claim @starting_place == change.follow(old @starting_place)
  claim @document.is_result_of(change, old @document)
  claim @trail.size == old @trail.size and @query() == (old self).query()
  claim stays_on_match(change, @document, @options(), (old self).current(), @current())
  claim stays_closed_through(change, (old self).pass(), @pass())
  claim if is_replacement {
    every depth in 0..@trail.size - 1 { @trail[depth].pass() is none }
  } else {
    @keeps_passes_through(change, old self)
  }

  claim (@pass() is none) == ((old self).pass() is none)
  claim if has_just_closed((old self).pass(), change.span) {
    @open_bytes() == (old self).open_bytes()
  }

  spec original = @document
  if @trail.is_empty() {
    @document.apply(change)
  } else {
    nearby_folds = @folded.touching(change.span)
    revision = Revision { change, is_replacement, nearby_folds, original: proof_only(original) }
    last = @trail.size - 1
    surveys = survey_remembered(edit @trail[..last], change.span, @document, edit allowance)
    survey = @trail[last].survey(change.span, :latest, @document, edit allowance)
    @document.apply(change)

    // The reader is waiting on the latest search, so it's the first to use what allowance is left.
    @trail[last].follow(revision, survey, :latest, @document, edit allowance)
    follow_remembered(edit @trail[..last], revision, surveys, @document, edit allowance)
  }

  @seen.add(change.blocks)
  @starting_place = change.follow(@starting_place)
  @folded.follow(change, proof_only(original), proof_only(@document))
}

// Tells the bar that a section is folded, and which text that hides. Sections may be nested, and
// their spans follow the document's edits. Hidden text is still searched and counted.
pub fn FindBar.fold(edit self, section: SectionId, hidden: Span) fails BadPlace {
  @document.check_span(hidden)
  @folded.fold(section, hidden)
}

pub fn FindBar.unfold(edit self, section: SectionId) { @folded.unfold(section) }

// Goes on with the work that earlier calls had no allowance for.
pub fn FindBar.resume(edit self, allowance: Allowance = default_allowance) {
  claim if (old self).is_busy() { @work_left() < (old self).work_left() }

  @work(allowance)
}

fn FindBar.work(edit self, allowance: Int) {
  claim stays_closed((old self).pass(), @pass()) and @open_bytes() <= (old self).open_bytes()
  claim (@pass() is none) == ((old self).pass() is none)
  claim if (old self).is_busy() and allowance > 0 { @work_left() < (old self).work_left() }
  claim @trail.size == old @trail.size and @query() == (old self).query()
  claim every index in 0..@trail.size - 1 { @trail[index] == (old @trail)[index] }
  claim if (old self).current() is not none { @current() == (old self).current() }
  claim if not (old self).is_busy() {
    @current() == (old self).current() and @place() == (old self).place()
  }

  var left = allowance
  if edit @trail.last() is some(search) { search.advance(@document, edit left) }
}

// Clears the query, and returns the starting place for the reader to go back to.
pub fn FindBar.cancel(edit self) -> Position {
  claim result == old @starting_place and @place() == result and @current() is none

  @trail.clear()
  @starting_place
}

// Clears the query, and returns where the reader is, which becomes the starting place. The
// sections that were unfolded to show it stay open.
pub fn FindBar.accept(edit self) -> Position {
  claim result == (old self).place() and @starting_place == result and @current() is none

  for section in @sections_to_unfold() { @folded.unfold(section) }
  @starting_place = @place()
  @cancel()
}

pub fn FindBar.blocks(self) -> [Text] { @document.blocks }

pub fn FindBar.query(self) -> Str {
  if @trail.last() is some(search) { search.query } else { "" }
}

fn FindBar.options(self) -> Options {
  Options { match_case: @match_case, whole_words: @whole_words }
}

// Says whether `resume` has work to do.
pub fn FindBar.is_busy(self) -> Bool {
  // It doesn't give up while there's a match to be found.
  claim if not result and @current() is none and @pass() is none {
    occurrences(@blocks(), @query(), @options()) == 0
  }

  proof @means_what_it_says()
  @trail.last()?.is_busy(@document) else false
}

// Returns none if there's no match, or if the bar is still looking for it.
pub fn FindBar.current(self) -> Span? {
  claim if result is some(current) { is_occurrence(@blocks(), current, @query(), @options()) }
  claim if result is some(current) {
    every byte: Position { not (current.has(byte) and has_closed(@pass(), byte)) }
  }

  proof @means_what_it_says()
  @trail.last()?.current()
}

// Returns the place to keep on screen: the current match, or else where the reader last was.
pub fn FindBar.place(self) -> Position { @trail.last()?.focus().place else @starting_place }

// Counts every place where a match starts, so matches may overlap.
pub fn FindBar.count(self) -> Count {
  claim if result is :final(count) { count == occurrences(@blocks(), @query(), @options()) }

  proof @means_what_it_says()
  @trail.last()?.count(@document) else :final(0)
}

// Returns the 3 of "3 of 17", once the matches up to the current one have been counted.
pub fn FindBar.match_number(self) -> Int? {
  claim if result is some(number) and @count() returns shown {
    match shown {
      :provisional(count) | :final(count) => 1 <= number <= count
    }
  }

  @trail.last()?.match_number(proof_only(@document))
}

// Says whether the search wrapped on its way to the current match. It lasts until the reader steps
// from a match that was shown.
pub fn FindBar.wrap_notice(self) -> Wrap? {
  if @current() is none { none } else { @trail.last()?.wrap() }
}

// Returns how far the replacement pass has got, if there is one.
pub fn FindBar.pass_status(self) -> PassStatus? { @trail.last()?.pass_status() }

// Returns the folded sections that hide the current match, outermost first. Without a match,
// they're those that hid the last one, even if it's been removed, or that hide what replaced it.
// Draw them open for as long as they're listed, and don't call `unfold`, so that they close again
// when the search moves on or is canceled.
pub fn FindBar.sections_to_unfold(self) -> List<SectionId> {
  search = @trail.last() else return []
  focus = search.focus()
  @folded.sections_where(fold => focus.opens(fold))
}

// Returns the matches that can be seen in a viewport, in order, including any that are partly in
// sight. They're all there even while the bar is busy, so pass only the text that's on screen.
pub fn FindBar.highlights(self, viewport: Span) -> List<Span> fails BadPlace {
  @document.check_span(viewport)
  search = @trail.last() else return []
  search.matches_in(@folded.visible_parts(viewport, Set.of(@sections_to_unfold())), @document)
}

// The replacement pass, for the proofs. `pass.has_closed` says which bytes it's done with.
internal spec fn FindBar.pass(self) -> pass.Pass? {
  if @trail.last() is some(search) { search.pass() } else { none }
}

// Says whether a query is the bar's or a remembered one, and is on a match.
internal spec fn FindBar.has_match_for(self, query: Str, found: Span) -> Bool {
  any search in @trail { search.query == query and search.current() == found }
}

// Says whether setting a query would put the reader in a pass.
internal spec fn FindBar.has_pass_for(self, query: Str) -> Bool {
  any search in @trail { search.query == query and search.pass() is not none }
}

// Says whether the reader can erase back to a query whose pass is done with a byte.
internal spec fn FindBar.has_closed_for(self, query: Str, byte: Position) -> Bool {
  any search in @trail { search.query == query and has_closed(search.pass(), byte) }
}

// Says that an edit reopened nothing, for the query or for any that the reader can erase back to.
spec fn FindBar.keeps_passes_through(self, change: Edit, earlier: FindBar) -> Bool {
  @trail.size == earlier.trail.size and every depth, search in earlier.trail {
    @trail[depth].query == search.query
      and stays_closed_through(change, search.pass(), @trail[depth].pass())
  }
}

// How many bytes the replacement pass may still offer.
internal spec fn FindBar.open_bytes(self) -> Int {
  claim 0 <= result

  if @trail.last() is some(search) { search.open_bytes(@document) } else { @document.size() }
}

// Three numbers that are never negative. They can't fall forever, in dictionary order.
internal spec fn FindBar.work_left(self) -> (Int, Int, Int) {
  claim result.0 >= 0 and result.1 >= 0 and result.2 >= 0

  if @trail.last() is some(search) { search.work_left() } else { (0, 0, 0) }
}

// Says whether the reader has only typed and stepped since, without erasing the earlier query.
internal spec fn FindBar.can_erase_back_to(self, earlier: FindBar) -> Bool {
  @document == earlier.document
    and identical(@folded, earlier.folded)
    and @starting_place == earlier.starting_place
    and @options() == earlier.options()
    and @seen == earlier.seen
    and earlier.trail.is_prefix_of(@trail)
}

// The bar as it would be after `resume`, for claims, which can't call that.
internal fn FindBar.resumed(self, allowance: Allowance) -> FindBar {
  claim if @current() is not none { result.current() == @current() }
  claim if not @is_busy() {
    result.current() == @current() and result.place() == @place()
  }

  var later = copy self
  later.work(allowance)
  later
}
