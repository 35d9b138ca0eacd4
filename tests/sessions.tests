// Runs generated sessions against a model that searches the whole document afresh each time.

import findbar { FindBar, Position, Span, Wrap }
import ../src/model { EditPick, Letter, Lines }
import ./helpers { finish }

type Action =
  | type_letter(Letter)
  | erase
  | next
  | previous
  | toggle_case
  | click(u8)
  | change(EditPick)
  | cancel

// Where the reader was when the query had some number of letters.
type Stop { place: Position, wrap: Wrap? = none }

// There's a stop for the empty query, which is the starting place, and one for each letter.
type Model {
  blocks: List<Text>,
  stops: List<Stop>,
  letters: List<Letter> = [],
  match_case: Bool = false,
}

fn Model.matches(self) -> List<Span> {
  model.matches(@blocks, model.spelled(@letters), @match_case)
}

fn Model.stop(self) -> Stop { @stops[@letters.size] }

fn Model.current(self) -> Span? { @matches().first_where(span => span.start == @stop().place) }

fn Model.land(edit self) {
  all = @matches()
  first = all.first() else {
    @stops[@letters.size].wrap = none
    return
  }

  Stop { place, wrap } = @stop()
  @stops[@letters.size] = match all.first_where(span => span.start >= place) {
    some(span) => Stop { place: span.start, wrap }
    none => Stop { place: first.start, wrap: :to_start }
  }
}

fn Model.step(edit self, by: Int) {
  all = @matches()
  index = all.find(@current() else return) else return
  wrap: Wrap? = if index + by < 0 {
    :to_end
  } else if index + by == all.size {
    :to_start
  } else {
    none
  }

  @stops[@letters.size] = Stop { place: all[(index + by).floor_mod(all.size)].start, wrap }
}

fn Model.act(edit self, action: Action) {
  match action {
    :type_letter(letter) => {
      @stops.push(@stop())
      @letters.push(letter)
    }
    :erase => if @letters.pop() is not none { @stops.pop() }
    :next => @step(1)
    :previous => @step(-1)
    :toggle_case => {
      @match_case = not @match_case
      for edit stop in @stops { stop.wrap = none }
    }
    :click(pick) => for edit stop in @stops {
      stop = Stop { place: model.position_in(@blocks, pick) }
    }
    :change(pick) => {
      change = model.edit_of(@blocks, pick)
      for edit stop in @stops { stop.place = model.moved(@blocks, change, stop.place) }
      @blocks = model.edited(@blocks, change)

      // A wrap notice only survives with the match that it's about.
      for index in 0..@stops.size {
        if index < @letters.size or @current() is none { @stops[index].wrap = none }
      }
    }
    :cancel => {
      @stops.truncate(1)
      @letters.clear()
    }
  }

  @land()
}

fn act(edit bar: FindBar, action: Action, allowance: Int) {
  query = copy bar.query()
  match action {
    :type_letter(letter) => bar.set_query(query + letter.spelling, allowance)
    :erase => bar.set_query(query.first_chars(max(0, query.char_count() - 1)), allowance)
    :next => bar.next(allowance)
    :previous => bar.previous(allowance)
    :toggle_case => bar.set_match_case(not bar.match_case, allowance)
    :click(pick) => bar.move_to(model.position_in(bar.blocks(), pick), allowance)
    :change(pick) => bar.apply(model.edit_of(bar.blocks(), pick), allowance)
    :cancel => _ = bar.cancel()
  }
}

// What has to hold after every call, whether or not there's work left.
fn expect_honest(bar: FindBar) {
  all = model.matches(bar.blocks(), bar.query(), bar.match_case)
  match bar.count() {
    :final(count) => expect count == all.size
    :provisional(count) => expect 0 <= count <= all.size and bar.is_busy()
  }

  if bar.current() is some(current) { expect all.has(current) and bar.place() == current.start }
  if bar.match_number() is some(number) { expect all[number - 1] == bar.current() }
  if not bar.is_busy() { expect (bar.match_number() is none) == all.is_empty() }
}

test "a reader who waits for each answer sees what the model does" (
  lines: Lines,
  start: u8,
  first: Letter,
  actions: List<(Action, u8)>,
) {
  blocks = model.blocks_of(lines)
  place = model.position_in(blocks, start)
  var bar = FindBar(blocks, place), expected = Model { blocks, stops: [Stop { place }] }
  for (action, slice) in [(Action.type_letter(first), start)].list() + actions {
    act(edit bar, action, Int(slice) + 1)
    finish(edit bar, Int(slice) + 1)
    expected.act(action)
    expect_honest(bar)
    expect bar.blocks() == expected.blocks and bar.starting_place == expected.stops[0].place
    expect bar.current() == expected.current() and bar.place() == expected.stop().place
    if bar.current() is not none { expect bar.wrap_notice() == expected.stop().wrap }
  }
}

test "a reader who doesn't wait is never told anything false" (
  lines: Lines,
  start: u8,
  first: Letter,
  actions: List<(Action, u8)>,
) {
  blocks = model.blocks_of(lines)
  var bar = FindBar(blocks, model.position_in(blocks, start))
  for (action, slice) in [(Action.type_letter(first), start)].list() + actions {
    act(edit bar, action, Int(slice) + 1)
    expect_honest(bar)

    var finished = copy bar
    finish(edit finished, 1)
    expect_honest(finished)
  }
}

test "typing and then stepping end on the same match, whatever the allowance" (
  lines: Lines,
  start: u8,
  query: model.Word,
  steps_are_forward: List<Bool>,
) {
  blocks = model.blocks_of(lines)
  var hurried = FindBar(blocks, model.position_in(blocks, start))
  var patient = copy hurried
  steps = steps_are_forward.map(is_forward => if is_forward { Action.next } else { :previous })
  for action in query.map(letter => Action.type_letter(letter)) + steps {
    act(edit hurried, action, 1)
    act(edit patient, action, 1_000_000)
  }

  finish(edit hurried, 1)
  expect hurried.current() == patient.current()
}
