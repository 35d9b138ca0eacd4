// What a reader should see, worked out by searching the whole document afresh after each action.

import findbar { Edit, PassStatus, Position, SectionId, Span, Wrap }
import ../src/model { EditPick, Letter, Word }
import ../src/options { Options }

pub type Action =
  | type_letter(Letter)
  | erase
  | paste(Word)
  | next
  | previous
  | replace(Word)
  | skip
  | toggle_case
  | toggle_whole_words
  | click(u8)
  | change(EditPick)
  | resend(u8, u8, EditPick?)
  | cancel
  | accept
  | fold(Section, u8, u8)
  | unfold(Section)

pub type Section = SectionId where 0 <= it <= 2

// A replacement pass is done with the text from where it began around to the point it has reached.
type Round {
  began: Position,
  reached: Position,
  has_wrapped: Bool = false,
  status: PassStatus = PassStatus { replaced: 0, is_finished: false },
}

fn Round.may_offer(self, found: Span) -> Bool { not @has_wrapped or found.end <= @began }

// For each folded section, whether it hides each byte of the document, with a line for each block.
type Folds = Map<SectionId, List<Bool>>

// Where the reader was when they last had some query, and the match that they last saw there.
type Stop {
  query: Text,
  place: Position,
  seen: Span,
  held_open: Folds = Map(),  // The sections that an edit would have closed, as they were then.
  wrap: Wrap? = none,
  round: Round? = none,
  is_chosen: Bool = false,
}

fn Stop.new(place: Position) -> Stop { Stop { query: "", place, seen: Span(place, place) } }

fn Stop.go_to(edit self, found: Span) {
  @place = found.start
  @seen = found
  @held_open.clear()
}

// The first stop is for the empty query, and is the starting place. The last is for the query.
pub type Reader {
  pub readonly blocks: List<Text>,
  stops: List<Stop>,
  options: Options = Options {},
  has_had_letter_quote: Bool,
  folds: Folds = Map(),
}

pub fn Reader.new(take blocks: List<Text>, place: Position) -> Reader {
  Reader { has_had_letter_quote: model.has_letter_quote(blocks), blocks, stops: [Stop(place)] }
}

fn Reader.stop(self) -> edit Stop { @stops[@stops.size - 1] }

fn Reader.matches(self) -> List<Span> { model.matches(@blocks, @query(), @options) }

pub fn Reader.query(self) -> Str { @stop().query }

pub fn Reader.starting_place(self) -> Position { @stops[0].place }

pub fn Reader.place(self) -> Position { @stop().place }

pub fn Reader.pass_status(self) -> PassStatus? { @stop().round?.status }

pub fn Reader.current(self) -> Span? {
  if @pass_status()?.is_finished == true { return none }
  @matches().first_where(span => span.start == @place())
}

pub fn Reader.wrap_notice(self) -> Wrap? {
  if @current() is none { none } else { @stop().wrap }
}

pub fn Reader.sections_to_unfold(self) -> List<SectionId> {
  if @query().is_empty() { return [] }
  @open_for(@stop()).sorted_by(section => {
    marks = @folds[section]
    (marks.find(true) else never, -marks.count(is_hidden => is_hidden), section)
  })
}

fn Reader.open_for(self, stop: Stop) -> List<SectionId> {
  @folds.keys().filter(section => {
    marks = @folds[section]
    @marks(section, stop.seen).has(true)
      or is_inside(marks, model.flat_offset(@blocks, stop.place))
      or (stop.held_open.get(section) is some(held)
        and any byte in 0..marks.size { marks[byte] and held[byte] })
  })
}

pub fn Reader.highlights(self) -> List<Span> {
  closed = @folds.keys().filter(section => not @sections_to_unfold().has(section))
  @matches().filter(span => {
    any byte in 0..span.end.offset - span.start.offset {
      closed.all(section => not @marks(section, span)[byte])
    }
  })
}

fn Reader.marks(self, section: SectionId, span: Span) -> [Bool] {
  @folds[section][model.flat_offset(@blocks, span.start)..model.flat_offset(@blocks, span.end)]
}

// Says whether the bytes on both sides of a place are hidden.
fn is_inside(marks: [Bool], place: Int) -> Bool {
  marks.get(place - 1) == true and marks.get(place) == true
}

// Returns the edit that a replacement made.
pub fn Reader.act(edit self, action: Action) -> Edit? {
  var replacement: Edit? = none
  match action {
    :type_letter(letter) => @set_query(@query() + letter.spelling)
    :erase => @set_query(copy erased(@query()))
    :paste(word) => @set_query(model.spelled(word))
    :next => if @pass_status()?.is_finished == false { @answer(0) } else { @step(:to_start) }
    :previous => @step(:to_end)
    :replace(word) => if @current() is some(offer) {
      change = Edit(offer, model.spelled(word))
      @answer(1)
      for edit stop in @stops[..@stops.size - 1] { stop.round = none }
      @make_edit(change)
      replacement = change
    }
    :skip => if @current() is not none { @answer(0) }
    :toggle_case => @set_options(Options { ..@options, match_case: not @options.match_case })
    :toggle_whole_words =>
      @set_options(Options { ..@options, whole_words: not @options.whole_words })
    :click(pick) => {
      query = copy @query()
      @start_at(model.position_in(@blocks, pick))
      @set_query(query)
    }
    :change(pick) => @receive(model.edit_of(@blocks, pick))
    :resend(one, other, pick) => @receive(model.resent(@blocks, (one, other), pick))
    :cancel => @start_at(@starting_place())
    :accept => {
      for section in @sections_to_unfold() { _ = @folds.swap_remove(section) }
      @start_at(@place())
    }
    :fold(section, one, other) => {
      span = model.span_of(@blocks, (one, other))
      (start, end) = (model.flat_offset(@blocks, span.start), model.flat_offset(@blocks, span.end))
      @folds[section] = List.filled_by(@blocks.join("\n").size, byte => start <= byte < end)
    }
    :unfold(section) => _ = @folds.swap_remove(section)
  }

  @notice_earlier_matches()
  if @pass_status() is none { @land() } else { @offer_next() }
  replacement
}

// An earlier query isn't searched until the reader is back at it, but it has any match that's right
// where it left off.
fn Reader.notice_earlier_matches(edit self) {
  for edit stop in @stops[..@stops.size - 1] {
    if stop.round?.status.is_finished == true { continue }
    all = model.matches(@blocks, stop.query, @options)
    span =
      all.first_where(span => span.start == (stop.round?.reached else stop.place)) else continue
    if stop.round?.may_offer(span) != false { stop.go_to(span) }
  }
}

pub fn erased(query: Str) -> Str { query.first_chars(max(0, query.char_count() - 1)) }

fn Reader.start_at(edit self, place: Position) { @stops = [Stop(place)] }

fn Reader.set_options(edit self, options: Options) {
  @options = options
  for edit stop in @stops { stop = Stop { ..stop, wrap: none, round: none } }
}

fn Reader.set_query(edit self, take query: Text) {
  @stops.retain(stop => model.grows_from(query, stop.query))
  if @query() == query { return }
  shorter = @stops.last_where(stop => {
    added = query.strip_prefix(stop.query) else return false
    is_half_typed = model.is_half_typed(stop.query, added, @options, @has_had_letter_quote)
    not model.starts_with_accent(added) and (stop.is_chosen or not is_half_typed)
  }) else @stops[0]

  @stops.push(Stop { ..shorter, query, round: none, is_chosen: false })
}

// Goes to the first match at or after the reader's place.
fn Reader.land(edit self) {
  all = @matches()
  edit stop = @stop()
  if all.first_where(span => span.start >= stop.place) is some(span) {
    stop.go_to(span)
  } else if all.first() is some(span) {
    stop.go_to(span)
    stop.wrap = :to_start
  } else {
    stop.wrap = none
  }
}

// Steps in the direction that would end in this wrap, and leaves any pass.
fn Reader.step(edit self, wrap: Wrap) {
  all = @matches()
  current = @current()
  edit stop = @stop()
  (near, far) = match wrap {
    :to_start =>
      (all.first_where(span => span.start >= stop.place and span != current), all.first())
    :to_end => (all.last_where(span => span.start < stop.place), all.last())
  }

  if current is not none { stop.is_chosen = true }
  stop.round = none
  stop.wrap = if near is none { wrap } else { none }
  if (near else far) is some(span) { stop.go_to(span) }
}

fn Reader.answer(edit self, replaced: Int) {
  offer = @current() else never
  edit stop = @stop()
  var round = stop.round else Round { began: offer.start, reached: offer.start }
  round.reached = offer.end
  round.status.replaced += replaced
  stop = Stop { query: stop.query, place: offer.end, seen: offer, round, is_chosen: true }
}

fn Reader.offer_next(edit self) {
  all = @matches()
  edit stop = @stop()
  edit round = stop.round else never
  if round.status.is_finished { return }
  if not round.has_wrapped and all.all(span => span.start < round.reached) {
    round.has_wrapped = true
    round.reached = Position(0, 0)
    stop.wrap = :to_start
  }

  open = all.filter(span => round.may_offer(span))
  if open.first_where(span => span.start >= round.reached) is some(offer) {
    round.reached = offer.start
    stop.go_to(offer)
  } else {
    round.status.is_finished = true
    stop.wrap = none
  }
}

fn Reader.receive(edit self, sent: Edit) {
  if model.difference(@blocks, sent) is some(change) { @make_edit(change) }
}

fn Reader.make_edit(edit self, change: Edit) {
  Span { start, end } = change.span
  were_open = @stops.map(stop => @open_for(stop))
  for edit stop in @stops {
    stop.place = model.moved(@blocks, change, stop.place)
    stop.seen.start = model.moved(@blocks, change, stop.seen.start)
    stop.seen.end = model.moved(@blocks, change, stop.seen.end)

    // Where an edit leaves it open, its new text is on the side that the pass is done with.
    was = stop.round else continue
    began = if start == was.began { start } else { model.moved(@blocks, change, was.began) }
    reached =
      model.moved(@blocks, change, if start < was.reached < end { end } else { was.reached })
    stop.round = Round { ..was, began, reached }
  }

  for edit stop in @stops[..@stops.size - 1] {
    if stop.round is none { stop.wrap = none }
  }

  follow(edit @folds, @blocks, change)
  for edit stop in @stops { follow(edit stop.held_open, @blocks, change) }
  @blocks = model.edited(@blocks, change)
  for depth in 1..@stops.size {
    still_open = @open_for(@stops[depth])
    for section in were_open[depth] {
      if not still_open.has(section) { @stops[depth].held_open[section] = @folds[section] }
    }
  }

  if model.has_letter_quote(@blocks) { @has_had_letter_quote = true }

  // Outside a pass, a wrap notice only survives with the match that it's about.
  if @pass_status() is none and @current() is none { @stop().wrap = none }
}

// New text is hidden if it replaces only hidden text, or is inserted in the middle of some.
fn follow(edit folds: Folds, blocks: [Text], change: Edit) {
  from = model.flat_offset(blocks, change.span.start)
  to = model.flat_offset(blocks, change.span.end)
  for _, edit marks in folds {
    is_hidden = if from == to { is_inside(marks, from) } else { not marks[from..to].has(false) }
    marks.replace_range(from, to, List.filled(change.blocks.join("\n").size, is_hidden))
  }
}
