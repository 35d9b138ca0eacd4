// An edit that leaves the matches where they were doesn't change where waiting steps end.

import findbar { Edit, FindBar, Position, Span }
import ../src/model { EditPick, Letter, Lines }
import ../src/options { Options }
import ./helpers { SmallAllowance, at, finish, long_document, searching, step }

test "changing the case of the match that's being left doesn't lose a Next" {
  (word, changed) = each(("кот", "Кот"), ("cat", "CAT"))
  var bar = searching(long_document(word, [0, 50_000, 70_000]), word)
  finish(edit bar)
  bar.next()
  bar.apply(Edit(at(0, 0, word.size), changed))
  finish(edit bar)
  expect bar.current() == at(50_000, 0, word.size) and bar.wrap_notice() is none
}

test "an edit between typing a letter and erasing it doesn't lose a step" {
  is_forward = each(false, true)
  var bar = searching(long_document("cat", [0, 50_000, 70_000]), "cat")
  finish(edit bar)
  step(edit bar, is_forward, findbar.default_allowance)
  bar.set_query("cats")
  bar.apply(Edit(at(99_999, 0, 0), "."))
  bar.set_query("cat")
  finish(edit bar)
  expect bar.current() == at(if is_forward { 50_000 } else { 70_000 }, 0, 3)
  expect bar.wrap_notice() == if is_forward { none } else { :to_end }
}

test "one edit can rewrite several matches without losing a step among them" {
  is_forward = each(false, true)
  var bar = searching(["cat, cat, cat"], "cat", offset: 5)
  step(edit bar, is_forward, 1)
  bar.apply(Edit(at(0, 0, 13), "CAT, CAT, CAT"), allowance: each(1, 1000))
  finish(edit bar, 1)
  expect bar.current() == if is_forward { at(0, 10, 13) } else { at(0, 0, 3) }
}

test "deleting the match that's being left doesn't take a Next past the one that follows it" {
  var bar = searching(["Cat cat cat"], "cat")
  bar.set_whole_words(each(false, true))
  bar.next(allowance: 1)
  bar.apply(Edit(at(0, 0, 4), ""))
  expect bar.current() == at(0, 0, 3) and bar.wrap_notice() is none
}

// Says whether a match begins at every place where one did, and at no other. A place in the text
// that's removed may be taken to go to its start, or to keep its offset.
fn keeps_matches(bar: FindBar, sent: Edit) -> Bool {
  blocks = bar.blocks()
  change = model.difference(blocks, sent) else return false
  options = Options { whole_words: bar.whole_words }
  before = model.matches(blocks, bar.query(), options).map(found => found.start)
  after =
    model.matches(model.edited(blocks, change), bar.query(), options).map(found => found.start)
  after == before.map(start => model.moved(blocks, change, start))
    or after == before.map(start => {
      if change.span.has(start) { start } else { model.moved(blocks, change, start) }
    })
}

// Compares a bar that's given an edit while steps are waiting with one that never is.
fn expect_same_ending(bar: FindBar, change: Edit, allowance: Int) {
  if bar.current() is not none { return }
  var unedited = copy bar
  finish(edit unedited, 1000)
  for is_typing in [false, true] {
    var edited = copy bar
    if is_typing { edited.set_query("{bar.query()}k", allowance) }
    edited.apply(change, allowance)
    edited.set_query(bar.query(), allowance)
    finish(edit edited, 1000)
    expect edited.match_number() == unedited.match_number()
    expect edited.wrap_notice() == unedited.wrap_notice()
  }
}

// Changes as much of a span as it can without moving a match.
fn in_capitals(blocks: [Text], span: Span) -> Edit {
  Edit {
    span,
    blocks: model.lines_of(model.flat_text(blocks, span).upper_ascii().replace(".", ",")),
  }
}

type Steps = List<(Bool, SmallAllowance)> where 1 <= it.size <= 6

test "no edit that leaves the matches where they were changes where waiting steps end" (
  lines: Lines,
  start: u8,
  first: Letter,
  second: Letter?,
  steps: Steps,
  picks: List<EditPick>,
) {
  blocks = model.blocks_of(lines)
  var bar = FindBar(blocks, model.position_in(blocks, start))
  bar.set_whole_words(each(false, true))
  bar.set_query(first.spelling + (second?.spelling else ""), allowance: 1)
  for (is_forward, allowance) in steps { step(edit bar, is_forward, allowance) }
  changes = picks.map(pick => model.edit_of(blocks, pick))
  for change in changes + changes.map(change => in_capitals(blocks, change.span)) {
    if keeps_matches(bar, change) { expect_same_ending(bar, change, 1000) }
  }
}

// Generated edits seldom rewrite a match and keep it, so this tries each span of one document.
test "nor does any such edit of a short document, wherever the search has got to" {
  blocks: List<Text> = ["k ak \u{212a}", ". k k."]
  var ready = FindBar(blocks), changes = List<Edit>()
  ready.set_whole_words(each(false, true))
  ready.set_query("k")
  places = model.positions(blocks)
  for start in places {
    for end in places.filter(place => start <= place) {
      span = Span(start, end)
      upper = in_capitals(blocks, span).blocks
      for new in [upper, [""], ["K"], ["\u{212a} "], [" "], ["K", ""]] {
        change = Edit { span, blocks: new }
        if keeps_matches(ready, change) { changes.push(change) }
      }
    }
  }

  var bar = copy ready
  bar.move_to(each(places), allowance: 1)

  // Only a search that didn't start from a match needs any allowance to keep its place.
  allowance = if bar.current() is none { 1000 } else { 1 }
  step(edit bar, each(false, true), 1)
  while bar.current() is none {
    for change in changes { expect_same_ending(bar, change, allowance) }
    bar.resume(2)
  }
}
