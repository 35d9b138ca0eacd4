// Runs generated sessions against the model in reader.tests.

import findbar { Edit, FindBar, Position, Span }
import ../src/model { EditPick, Letter, Lines, Sentences, Word }
import ../src/options { Options }
import ./helpers { finish }
import ./reader { Action, Reader, erased }

// Returns the edit that a replacement made.
fn act(edit bar: FindBar, action: Action, allowance: Int) -> ignorable Edit? {
  query = copy bar.query()
  match action {
    :type_letter(letter) => bar.set_query(query + letter.spelling, allowance)
    :erase => bar.set_query(erased(query), allowance)
    :paste(word) => bar.set_query(model.spelled(word), allowance)
    :next => bar.next(allowance)
    :previous => bar.previous(allowance)
    :replace(word) => return bar.replace(model.spelled(word), allowance)
    :skip => bar.skip(allowance)
    :toggle_case => bar.set_match_case(not bar.match_case, allowance)
    :toggle_whole_words => bar.set_whole_words(not bar.whole_words, allowance)
    :click(pick) => bar.move_to(model.position_in(bar.blocks(), pick), allowance)
    :change(pick) => bar.apply(model.edit_of(bar.blocks(), pick), allowance)
    :resend(one, other, pick) =>
      bar.apply(model.resent(bar.blocks(), (one, other), pick), allowance)
    :cancel => expect bar.starting_place == bar.cancel()
    :accept => expect bar.place() == bar.accept()
    :fold(section, one, other) => bar.fold(section, model.span_of(bar.blocks(), (one, other)))
    :unfold(section) => bar.unfold(section)
  }

  none
}

// What has to hold after every call, whether or not there's work left.
fn expect_honest(bar: FindBar) {
  options = Options { match_case: bar.match_case, whole_words: bar.whole_words }
  all = model.matches(bar.blocks(), bar.query(), options)
  match bar.count() {
    :final(count) => expect count == all.size
    :provisional(count) => expect 0 <= count <= all.size and bar.is_busy()
  }

  if bar.current() is some(current) { expect all.has(current) and bar.place() == current.start }
  if bar.match_number() is some(number) { expect all[number - 1] == bar.current() }
  if not bar.is_busy() {
    has_ended = bar.pass_status()?.is_finished == true
    expect (bar.match_number() is none) == (all.is_empty() or has_ended)
  }
}

// Takes an action in both, and waits for the bar.
fn expect_agreement(edit bar: FindBar, edit expected: Reader, action: Action, allowance: Int) {
  expect act(edit bar, action, allowance) == expected.act(action)
  finish(edit bar, allowance)
  expect_honest(bar)
  expect bar.blocks() == expected.blocks and bar.starting_place == expected.starting_place()
  expect bar.query() == expected.query() and bar.pass_status() == expected.pass_status()
  expect bar.current() == expected.current() and bar.place() == expected.place()
  expect bar.wrap_notice() == expected.wrap_notice()

  last = expected.blocks.size - 1
  everything = Span(Position(0, 0), Position(last, expected.blocks[last].size))
  expect bar.sections_to_unfold() == expected.sections_to_unfold()
  expect bar.highlights(everything) == expected.highlights()
}

// Begins with a query, and perhaps with some replacements, so that many sessions are in a pass.
fn session(first: Letter, slice: u8, replacements: Replacements, rest: Actions) -> Actions {
  opening = [Action.type_letter(first)].list() + replacements.map(word => Action.replace(word))
  opening.map(action => (action, slice)) + rest
}

type Replacements = List<Word> where it.size <= 2
type Actions = List<(Action, u8)>

test "a reader who waits for each answer sees what the model does" (
  lines: Lines,
  start: u8,
  first: Letter,
  replacements: Replacements,
  actions: Actions,
) {
  blocks = model.blocks_of(lines)
  place = model.position_in(blocks, start)
  var bar = FindBar(blocks, place), expected = Reader(blocks, place)
  for (action, slice) in session(first, start, replacements, actions) {
    expect_agreement(edit bar, edit expected, action, Int(slice) + 1)
  }
}

test "a reader who wants whole words sees what the model does" (
  sentences: Sentences,
  start: u8,
  first: Letter,
  replacements: Replacements,
  actions: Actions,
) {
  blocks = model.blocks_of_words(sentences)
  place = model.position_in(blocks, start)
  var bar = FindBar(blocks, place), expected = Reader(blocks, place)
  expect_agreement(edit bar, edit expected, :toggle_whole_words, 1)
  for (action, slice) in session(first, start, replacements, actions) {
    expect_agreement(edit bar, edit expected, action, Int(slice) + 1)
  }
}

// Takes the opening actions, and then tries every way to go on with four of the choices.
fn expect_every_session(blocks: [Text], place: Position, opening: [Action], choices: [Action]) {
  var bar = FindBar(blocks, place), expected = Reader(blocks, place)
  for action in opening { expect_agreement(edit bar, edit expected, action, 3) }
  expect_every_ending(bar, expected, choices, 4)
}

fn expect_every_ending(bar: FindBar, expected: Reader, choices: [Action], length: Int) {
  if length == 0 { return }
  for action in choices {
    var next_bar = copy bar, next_expected = copy expected
    expect_agreement(edit next_bar, edit next_expected, action, 3)
    expect_every_ending(next_bar, next_expected, choices, length - 1)
  }
}

// Generated sessions seldom take one particular path out of a pass and back, so this takes them
// all.
test "every short session that begins in a pass agrees with the model" {
  blocks: List<Text> = ["ak", "aAk"]
  opening: List<Action> = [:fold(0, 1, 5), :fold(1, 1, 2), :type_letter(:a), :replace([:a, :k])]
  choices: List<Action> = [
    :type_letter(:k),
    :erase,
    :next,
    :previous,
    :replace([:k, :a]),
    :toggle_case,
    :accept,
    :change(EditPick { from: 2, to: none, blocks: [[:a, :k]] }),
    :change(EditPick { from: 1, to: 6, blocks: [[:a]] }),
  ]

  expect_every_session(blocks, Position(1, 0), opening, choices)
}

test "every short session that leaves a pass for other queries agrees with the model" {
  blocks: List<Text> = ["ak kk", "ka a"]
  opening: List<Action> = [:type_letter(:a), :skip]
  choices: List<Action> = [
    :paste([:a]),
    :paste([:k, :k]),
    :paste([:k, :a]),
    :paste([:a, :k]),
    :paste([:k, :space, :k]),
    :skip,
    :replace([:a]),
  ]

  expect_every_session(blocks, Position(0, 0), opening, choices)
}

test "every short session with whole words agrees with the model" {
  blocks: List<Text> = ["ak a ak", "a ak a"]
  opening: List<Action> = [:toggle_whole_words, :type_letter(:a)]
  choices: List<Action> = [
    :type_letter(:k),
    :type_letter(:space),
    :erase,
    :next,
    :previous,
    :replace([:a, :k]),
    :toggle_whole_words,
    :change(EditPick { from: 3, to: none, blocks: [[:k]] }),
    :change(EditPick { from: 7, to: 8, blocks: [[]] }),
  ]

  expect_every_session(blocks, Position(0, 0), opening, choices)
}

test "every short session with quotes in whole words agrees with the model" {
  blocks: List<Text> = ["a{each("’", "\u{2bc}")}a a a'", "a’a a"]
  opening: List<Action> = [:toggle_whole_words, :type_letter(:a)]
  choices: List<Action> = [
    :type_letter(:a),
    :type_letter(:straight_quote),
    :type_letter(:letter_quote),
    :erase,
    :next,
    :replace([:a, :letter_quote]),
    :toggle_case,
    :change(EditPick { from: 1, to: 2, blocks: [[:straight_quote]] }),
  ]

  expect_every_session(blocks, Position(0, 0), opening, choices)
}

test "a reader who doesn't wait is never told anything false" (
  lines: Lines,
  start: u8,
  first: Letter,
  replacements: Replacements,
  actions: Actions,
) {
  blocks = model.blocks_of(lines)
  var bar = FindBar(blocks, model.position_in(blocks, start))
  bar.set_whole_words(each(false, true))
  for (action, slice) in session(first, start, replacements, actions) {
    act(edit bar, action, Int(slice) + 1)
    expect_honest(bar)

    var finished = copy bar
    finish(edit finished, 1)
    expect_honest(finished)
  }
}

test "a section that's open for a match stays open until there's another to show" (
  lines: Lines,
  start: u8,
  first: Letter,
  fold_ends: List<(u8, u8)>,
  actions: Actions,
) {
  blocks = model.blocks_of(lines)
  var bar = FindBar(blocks, model.position_in(blocks, start))
  for section, ends in fold_ends { bar.fold(section, model.span_of(blocks, ends)) }
  var has_had_letter_quote = model.has_letter_quote(blocks)
  for (action, slice) in session(first, start, [], actions) {
    act(edit bar, action, Int(slice) + 1)
    if model.has_letter_quote(bar.blocks()) { has_had_letter_quote = true }
    if bar.current() is none { continue }

    // A letter that lengthens a whole word may search from an earlier place, as the model checks.
    var moves: List<Action> = [:next, :previous, :skip, :toggle_case, :toggle_whole_words]
    options = Options { match_case: bar.match_case, whole_words: bar.whole_words }
    for letter in [Letter.a, :k, :space, :straight_quote] {
      is_half_typed =
        model.is_half_typed(bar.query(), letter.spelling, options, has_had_letter_quote)
      if not is_half_typed { moves.push(:type_letter(letter)) }
    }

    // The smallest allowance leaves the bar looking, and the largest lets it find nothing.
    for move in moves {
      for allowance in [1, 1_000_000] {
        var later = copy bar
        act(edit later, move, allowance)
        if later.current() is none {
          expect later.sections_to_unfold() == bar.sections_to_unfold()
        }
      }
    }
  }
}

test "typing and then stepping end on the same match, whatever the allowance" (
  lines: Lines,
  start: u8,
  query: Word,
  steps_are_forward: List<Bool>,
) {
  blocks = model.blocks_of(lines)
  var hurried = FindBar(blocks, model.position_in(blocks, start))
  hurried.set_whole_words(each(false, true))
  var patient = copy hurried
  steps = steps_are_forward.map(is_forward => if is_forward { Action.next } else { :previous })
  for action in query.map(letter => Action.type_letter(letter)) + steps {
    act(edit hurried, action, 1)
    act(edit patient, action, 1_000_000)
  }

  finish(edit hurried, 1)
  expect hurried.current() == patient.current()
}

test "a finished pass doesn't go back to a match that an edit makes, after typing and erasing" {
  blocks: List<Text> = ["k", "ak"]
  place = Position(0, 0)
  var bar = FindBar(blocks, place), expected = Reader(blocks, place)
  edit_first_block = Action.change(EditPick { from: 0, to: 1, blocks: [[:a]] })
  for action in [Action.type_letter(:a), :skip, edit_first_block, :type_letter(:a), :erase] {
    expect_agreement(edit bar, edit expected, action, 3)
  }

  expect bar.current() is none and bar.place() == Position(1, 1)
}
