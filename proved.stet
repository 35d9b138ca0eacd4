// Laws about several calls. This file is only here for its proofs, and users can't import it.

import ./findbar { Allowance, Count, Edit, FindBar, Position, SectionId, Span }
import ./src/counts { count_overflows }
import ./src/document { Document }
import ./src/growth { is_grown_from }
import ./src/meaning {
  grows_from, is_double_quote, is_occurrence, is_single_quote, occurrences, occurs_at,
}
import ./src/options { Options }
import ./src/pass { has_closed }
import ./src/places { position_overflows }

// Everything that a caller can tell the bar.
pub type Call =
  | open(List<Text>, Position)
  | set_query(Text)
  | set_match_case(Bool)
  | set_whole_words(Bool)
  | next
  | previous
  | move_to(Position)
  | apply(Edit)
  | replace(Text)
  | skip
  | fold(SectionId, Span)
  | unfold(SectionId)
  | resume
  | cancel
  | accept

// Whatever the bar has been through, no call panics, in the bar's code or in a library's, unless a
// number overflows. And every call ends.
pub fn call(edit bar: FindBar, made: Call, allowance: Allowance) {
  claim never panics except [count_overflows, position_overflows]
  claim terminates

  match made {
    :open(blocks, position) => bar = FindBar(blocks, position)
    :set_query(text) => bar.set_query(text, allowance)
    :set_match_case(is_on) => bar.set_match_case(is_on, allowance)
    :set_whole_words(is_on) => bar.set_whole_words(is_on, allowance)
    :next => bar.next(allowance)
    :previous => bar.previous(allowance)
    :move_to(position) => bar.move_to(position, allowance)
    :apply(change) => bar.apply(change, allowance)
    :replace(text) => _ = bar.replace(text, allowance)
    :skip => bar.skip(allowance)
    :fold(section, hidden) => bar.fold(section, hidden)
    :unfold(section) => bar.unfold(section)
    :resume => bar.resume(allowance)
    :cancel => _ = bar.cancel()
    :accept => _ = bar.accept()
  }
}

// The same goes for each question.
pub fn ask(bar: FindBar, viewport: Span) {
  claim never panics except [count_overflows]
  claim terminates

  _ = (bar.blocks(), bar.query(), bar.is_busy(), bar.current(), bar.place(), bar.count())
  _ = (bar.match_number(), bar.wrap_notice(), bar.pass_status(), bar.sections_to_unfold())
  _ = bar.highlights(viewport)
}

// Calling again finishes the job, however small the allowance is.
pub fn finish(edit bar: FindBar, allowance: Allowance) -> (Count, Int?) {
  claim terminates
  claim result.0 is :final(_) and (result.1 is none) == (bar.current() is none)

  while bar.is_busy() {
    decreases (bar.work_left().0, bar.work_left().1, bar.work_left().2)

    bar.resume(allowance)
  }

  (bar.count(), bar.match_number())
}

// Erasing back to a query returns to the match that it's on, even if there have been edits. If it
// had no work left, the reader is also back at its place, whether or not it has a match.
pub fn erasing_returns_to_match(edit bar: FindBar, query: Str, allowance: Allowance) {
  claim every found: Span {
    if (old bar).has_match_for(query, found) { bar.current() == found }
  } by {
    (old bar).can_erase_back_to_match(query, found)
  }

  claim every earlier: FindBar {
    if (old bar).can_erase_back_to(earlier) and earlier.query() == query and not earlier.is_busy() {
      bar.current() == earlier.current() and bar.place() == earlier.place()
    }
  }

  bar.set_query(query, allowance)
}

// What a reader can do between typing a letter and erasing it.
pub type FindAction = set_query(Text) | next | previous | resume

fn FindAction.carry_out(self, edit bar: FindBar, allowance: Allowance) {
  match self {
    :set_query(text) => bar.set_query(text, allowance)
    :next => bar.next(allowance)
    :previous => bar.previous(allowance)
    :resume => bar.resume(allowance)
  }
}

// With the document unchanged, erasing returns to the match that the reader was on. In between,
// they may step, and type or erase any letters, as long as the query keeps those that it had.
pub fn type_and_erase(
  edit bar: FindBar,
  longer: Str,
  actions: [(FindAction, Allowance)],
  allowance: Allowance,
) {
  require longer != bar.query() and is_grown_from(longer, bar.query())
  claim if (old bar).current() is not none { bar.current() == (old bar).current() }

  // If they had no query, or one that matches nothing, they're back at the place that they had.
  claim if not (old bar).is_busy() {
    bar.current() == (old bar).current() and bar.place() == (old bar).place()
  }

  // Even if the bar was still searching, the letters leave no trace.
  claim identical(bar, (old bar).resumed(allowance))

  query = copy bar.query()
  bar.set_query(longer, allowance)
  for (action, slice) in actions {
    invariant bar.can_erase_back_to(old bar) and bar.query().size > query.size

    if action is :set_query(text) and (text == query or not is_grown_from(text, query)) { continue }
    action.carry_out(edit bar, slice)
  }

  erasing_returns_to_match(edit bar, query, allowance)
}

// A place that follows an edit, as the starting place does, is still before the same text.
pub proof fn place_keeps_its_text(
  original: Document,
  edited: Document,
  change: Edit,
  place: Position,
) {
  require edited.is_result_of(change, original) and original.has(place)
  require place.offset < original.blocks[place.block].size and not change.span.has(place)

  spec moved = change.follow(place)
  claim edited.blocks[moved.block].bytes[moved.offset]
    == original.blocks[place.block].bytes[place.offset]
}

spec fn differ_only_in_quotes(one: Str, other: Str) -> Bool {
  (ones, others) = (utf8_chars(one.bytes), utf8_chars(other.bytes))
  ones.size == others.size and every index, code in ones {
    code == others[index]
      or (is_single_quote(code) and is_single_quote(others[index]))
      or (is_double_quote(code) and is_double_quote(others[index]))
  }
}

// With case ignored, the text that a query matches doesn't depend on which mark of a group it has.
pub proof fn any_quote_matches_alike(blocks: [Text], one: Str, other: Str, options: Options) {
  require not options.match_case and differ_only_in_quotes(one, other)
  claim every span: Span {
    is_occurrence(blocks, span, one, options) == is_occurrence(blocks, span, other, options)
  }

  claim occurrences(blocks, one, options) == occurrences(blocks, other, options)

  prove utf8_chars(one.bytes).map(meaning.folded) == utf8_chars(other.bytes).map(meaning.folded)
  prove one.is_empty() == other.is_empty()
  prove every text in blocks {
    range_list(0, text.size).count(offset => occurs_at(text.bytes, offset, one, options))
      == range_list(0, text.size).count(offset => occurs_at(text.bytes, offset, other, options))
  } by {
    prove every offset in 0..text.size {
      occurs_at(text.bytes, offset, one, options) == occurs_at(text.bytes, offset, other, options)
    }
  }
}

// So two bars that differ in no other way end with the same count.
pub proof fn any_quote_counts_alike(one: FindBar, other: FindBar) {
  require one.blocks() == other.blocks() and differ_only_in_quotes(one.query(), other.query())
  require not one.match_case and not other.match_case and one.whole_words == other.whole_words
  claim if one.count() is :final(count) and other.count() is :final(same) { count == same }

  options = Options { whole_words: one.whole_words }
  any_quote_matches_alike(one.blocks(), one.query(), other.query(), options)
}

// With case matched, the reader is only ever on the query's own bytes, so a mark matches no other.
pub proof fn matching_case_is_exact(bar: FindBar) {
  require bar.match_case
  claim if bar.current() is some(Span { start, end }) {
    bar.blocks()[start.block].bytes[start.offset..end.offset] == bar.query().bytes
  }
}

// What can happen while a replacement pass goes on.
pub type PassAction = replace(Text) | skip | next | resume | apply(Edit)

// Follows one byte that the pass is done with through any actions, and says that it's never part
// of the current match.
fn is_never_offered(
  edit bar: FindBar,
  start: Position,
  actions: [(PassAction, Allowance)],
) -> Bool {
  proved require has_closed(bar.pass(), start)
  claim result

  var byte = start
  for (action, allowance) in actions {
    invariant has_closed(bar.pass(), byte)

    if bar.current() is some(offer) and offer.has(byte) { return false }
    change = action.carry_out(edit bar, allowance) else continue
    if change.span.has(byte) { return true }  // The caller has deleted it.
    byte = change.follow(byte)
  }

  not (bar.current() is some(offer) and offer.has(byte))
}

// Returns the edit, as it counts for the bar, if the action made one. It doesn't step on from a
// pass that has finished, since that leaves the pass.
fn PassAction.carry_out(self, edit bar: FindBar, allowance: Allowance) -> Edit? {
  match self {
    :replace(text) => return bar.replace(text, allowance)
    :skip => bar.skip(allowance)
    :next => if bar.pass_status()?.is_finished == false { bar.next(allowance) }
    :resume => bar.resume(allowance)
    :apply(change) => {
      trimmed = bar.trimmed(change)
      bar.apply(change, allowance) catch _ { return none }
      return trimmed
    }
  }

  none
}

// A pass never matches text that it inserted.
pub fn inserted_byte_is_never_offered(
  edit bar: FindBar,
  text: Str,
  allowance: Allowance,
  byte: Position,
  actions: [(PassAction, Allowance)],
) -> Bool {
  claim result

  change = bar.replace(text, allowance) else return true
  inserted = Span(change.span.start, change.new_end())
  not inserted.has(byte) or is_never_offered(edit bar, byte, actions)
}

// A pass never goes around twice: what the reader has stepped past in it is never offered again.
pub fn passed_byte_is_never_offered(
  edit bar: FindBar,
  allowance: Allowance,
  byte: Position,
  actions: [(PassAction, Allowance)],
) -> Bool {
  claim result

  if bar.pass_status() is none { return true }
  passed = bar.current() else return true
  bar.next(allowance)
  not passed.has(byte) or is_never_offered(edit bar, byte, actions)
}

// Nor is a match that they skip, even if that's their first answer.
pub fn skipped_byte_is_never_offered(
  edit bar: FindBar,
  allowance: Allowance,
  byte: Position,
  actions: [(PassAction, Allowance)],
) -> Bool {
  claim result

  skipped = bar.current() else return true
  bar.skip(allowance)
  not skipped.has(byte) or is_never_offered(edit bar, byte, actions)
}

// What a pass is done with stays so while the reader types a longer query and erases it again,
// whatever edits arrive in between.
pub fn typing_keeps_byte_closed(
  edit bar: FindBar,
  start: Position,
  longer: Str,
  changes: [(Edit, Allowance)],
  allowance: Allowance,
) -> Bool {
  proved require has_closed(bar.pass(), start) and grows_from(longer, bar.query())
  claim result

  query = copy bar.query()
  bar.set_query(longer, allowance)
  var byte = start
  for (sent, slice) in changes {
    invariant bar.has_closed_for(query, byte)

    change = PassAction.apply(sent).carry_out(edit bar, slice) else continue
    if change.span.has(byte) { return true }
    byte = change.follow(byte)
  }

  bar.set_query(query, allowance)
  is_never_offered(edit bar, byte, [])
}

// However the reader types and steps, they find no pass when they return to a query that had none.
fn return_to_query(
  edit bar: FindBar,
  query: Str,
  actions: [(FindAction, Allowance)],
  allowance: Allowance,
) {
  proved require not bar.has_pass_for(query)
  claim bar.pass_status() is none

  for (action, slice) in actions {
    invariant not bar.has_pass_for(query)

    action.carry_out(edit bar, slice)
  }

  bar.set_query(query, allowance)
}

// A pass never comes back once the reader has searched for something unrelated.
pub fn unrelated_query_ends_pass(
  edit bar: FindBar,
  query: Str,
  unrelated: Str,
  actions: [(FindAction, Allowance)],
  allowance: Allowance,
) {
  proved require not grows_from(unrelated, query)
  claim bar.pass_status() is none

  bar.set_query(unrelated, allowance)
  return_to_query(edit bar, query, actions, allowance)
}

// Nor does it once they've replaced under another query.
pub fn replacement_ends_other_passes(
  edit bar: FindBar,
  query: Str,
  text: Str,
  actions: [(FindAction, Allowance)],
  allowance: Allowance,
) {
  require query != bar.query()
  claim if (old bar).current() is not none { bar.pass_status() is none }

  if bar.replace(text, allowance) is not none {
    return_to_query(edit bar, query, actions, allowance)
  }
}

// Returns how many offers the reader replaced or skipped. A pass comes to an end, whatever it
// inserts: it makes no more offers than the document had bytes when it began.
pub fn offers_answered(
  edit bar: FindBar,
  first: Text?,
  allowance: Allowance,
  actions: [(PassAction, Allowance)],
) -> Int {
  require bar.pass_status() is none

  spec size = (old bar).blocks().sum(text => text.size)
  claim result <= size

  if bar.current() is none { return 0 }
  if first is some(text) { _ = bar.replace(text, allowance) } else { bar.skip(allowance) }
  var answered = 1
  for (action, slice) in actions {
    invariant bar.pass() is not none and answered + bar.open_bytes() <= size

    if action is :apply(_) { continue }  // The caller's own edits can add matches without end.
    if action is not :resume and bar.current() is not none { answered += 1 }
    _ = action.carry_out(edit bar, slice)
  }

  answered
}

// The README's loop for replacing every match ends, and leaves no pass unfinished.
pub fn replace_all(edit bar: FindBar, text: Str, allowance: Allowance) {
  claim terminates
  claim bar.pass_status()?.is_finished != false

  while bar.current() is not none or bar.is_busy() {
    decreases (bar.open_bytes(), bar.work_left().0, bar.work_left().1, bar.work_left().2)

    if bar.replace(text, allowance) is none { bar.resume(allowance) }
  }
}

// So does the loop that asks first, whichever matches the reader wants replaced.
pub fn ask_about_each(edit bar: FindBar, wanted: Set<Span>, text: Str, allowance: Allowance) {
  claim terminates
  claim bar.pass_status()?.is_finished != false

  while bar.current() is not none or bar.is_busy() {
    decreases (bar.open_bytes(), bar.work_left().0, bar.work_left().1, bar.work_left().2)

    match bar.current() {
      some(offer) if wanted.has(offer) => _ = bar.replace(text, allowance)
      some(_) => bar.skip(allowance)
      none => bar.resume(allowance)
    }
  }
}
