// A reader who holds down Next or Previous steps far faster than a long document can be searched.
// So steps wait their turn, and edits can arrive meanwhile.

import findbar { Edit, FindBar, Position, Span }
import ../src/model { EditPick, Letter, Lines }
import ../src/options { Options }
import ./helpers { SmallAllowance, at, finish, long_document, searching, step }

test "100 steps among three matches in 8 MB end within 60 resumes" {
  is_forward = each(true, false)
  var bar = searching(long_document("zebra", [10_000, 50_000, 90_000]), "zebra")
  finish(edit bar)
  step(edit bar, is_forward, findbar.default_allowance, times: 100)
  for _ in 0..60 { bar.resume() }
  expect bar.current() == at(if is_forward { 50_000 } else { 90_000 }, 0, 5)
  expect bar.wrap_notice() == if is_forward { :to_start } else { :to_end }
}

test "typing near the only match doesn't keep the bar blank after Next is let go" {
  offset = each(72, 25)
  line = "connection refused by the server, so we will wait and then try it again in a few seconds"
  var bar = searching(long_document(line, [50_000]), "connection refused")
  finish(edit bar)
  step(edit bar, true, findbar.default_allowance, times: 90)
  for _ in 0..75 { bar.apply(Edit(at(50_000, offset, offset), ".")) }
  expect bar.current() == at(50_000, 0, 18) and bar.wrap_notice() == :to_start
}

// With this allowance, a trip around 100 blocks takes about 17 calls, as 8 MB does by default.
const slice = 500

test "the only match comes back soon after Next is let go" {
  var bar = searching(long_document("zebra", [50], size: 100), "zebra")
  step(edit bar, true, slice, times: 90)
  for _ in 0..3 * 17 { bar.resume(slice) }
  expect bar.current() == at(50, 0, 5) and bar.wrap_notice() == :to_start
}

test "edits elsewhere don't keep the reader waiting" {
  var bar = searching(long_document("zebra", [10, 50, 90], size: 100), "zebra")
  step(edit bar, true, slice, times: 100)
  block = each(5, 70)
  for _ in 0..60 { bar.apply(Edit(at(block, 0, 0), "."), slice) }
  expect bar.current() == at(50, 0, 5) and bar.wrap_notice() == :to_start
}

test "no edit that's apart from the matches keeps the reader waiting, however near it is" {
  word = each("zebra", "зебра", "\u{10428}")
  line = "{".".repeat(24)}{word}.{word}{".".repeat(24)}"
  var bar =
    FindBar(List<Text>.filled_by(100, block => if block == 50 { line } else { ".".repeat(81) }))
  bar.set_whole_words(each(false, true))
  bar.set_query(word)
  is_forward = each(true, false)
  step(edit bar, is_forward, 1, times: 100)
  is_typing = each(false, true)
  for offset in 0..line.size {
    if not line.bytes[max(0, offset - 1)..min(line.size, offset + 2)].all(byte => byte == '.') {
      continue
    }

    var edited = copy bar
    for call in 0..3 * 17 {
      if is_typing { edited.set_query("{word}s", 1) }
      edited.apply(Edit(at(50, offset, offset + 1), if call % 2 == 0 { "," } else { "." }), slice)
      if is_typing { edited.set_query(word, slice) }
    }

    expect edited.current() == at(50, 24, 24 + word.size)

    // A query that's erased back to only has a wrap notice if its steps were still waiting.
    if not is_typing {
      expect edited.wrap_notice() == if is_forward { :to_start } else { :to_end }
    }
  }
}

test "steps are counted afresh after an edit that breaks one match and makes another beside it" {
  var bar = FindBar(["aab aab aab", ".".repeat(100)])
  bar.set_query("aab")
  step(edit bar, each(true, false), 1, times: 100)
  bar.resume(each(1..200))
  var afresh = copy bar
  change = Edit(at(0, 6, 6), "a")
  allowance = each(40, 50, 60)
  bar.apply(change, allowance)
  afresh.apply(change, allowance)

  // These cancel out, and make the bar forget how far around it has been.
  for is_forward in [true, false] { step(edit afresh, is_forward, 1) }
  finish(edit bar, slice)
  finish(edit afresh, slice)
  expect bar.current() == afresh.current()
}

test "steps that wait through an edit count the matches as they are after it" {
  (change, block) = each(
    (Edit(at(20, 0, 0), "zebra"), 20),
    (Edit(at(50, 0, 5), "horse"), 90),
    (Edit(at(90, 5, 5), "\u{301}"), 50),
  )

  // The edit arrives after two of the steps, so the other 98 go on from block 90.
  var bar = searching(long_document("zebra", [10, 50, 90], size: 100), "zebra")
  step(edit bar, true, 1, times: 100)
  for _ in 0..15 { bar.resume(slice) }
  expect bar.place() == Position(90, 0)
  bar.apply(change, slice)
  for _ in 0..60 { bar.resume(slice) }
  expect bar.current() == at(block, 0, 5)
}

test "so do steps that wait with an earlier query" {
  var bar = searching(long_document("zebra", [10, 50, 90], size: 100), "zebra")
  step(edit bar, true, 1, times: 103)
  for _ in 0..15 { bar.resume(slice) }
  expect bar.current() is none and bar.place() == Position(90, 0)
  bar.set_query("zebras", 1)
  bar.apply(each(Edit(at(70, 0, 0), "zebra"), Edit(at(50, 0, 5), "horse")), slice)
  bar.set_query("zebra", 1)
  for _ in 0..60 { bar.resume(slice) }
  expect bar.current() == at(10, 0, 5)
}

test "changing an option drops a step that's waiting" {
  var bar = searching(long_document("zebra", [10, 50, 90], size: 100), "zebra")
  bar.next(1)
  bar.set_match_case(true, 1)
  finish(edit bar)
  expect bar.current() == at(10, 0, 5) and bar.match_number() == 1 and bar.count() == :final(3)
}

data Hold { is_forward: Bool, steps: u8 }
type Holds = List<Hold> where 1 <= it.size <= 3

test "however the keys are held, the reader is on the right match within three counts' work" (
  lines: Lines,
  start: u8,
  first: Letter,
  second: Letter?,
  holds: Holds,
  allowance: SmallAllowance,
) {
  blocks = model.blocks_of(lines)
  var bar = FindBar(blocks, model.position_in(blocks, start))
  bar.set_query(first.spelling + (second?.spelling else ""))
  all = model.matches(blocks, bar.query())
  var index = all.find(bar.current() else return) else never, wrap = bar.wrap_notice()
  for Hold { is_forward, steps } in holds {
    for _ in 0..steps {
      if bar.current() is not none { wrap = none }
      step(edit bar, is_forward, allowance)
      index += if is_forward { 1 } else { -1 }
      if not 0 <= index < all.size {
        wrap = if is_forward { :to_start } else { :to_end }
      }

      index = index.floor_mod(all.size)
    }
  }

  // With an allowance of 1, counting takes a call for each byte and each break.
  for _ in 0..3 * blocks.join("\n").size { bar.resume(1) }
  expect bar.current() == all[index]

  // Queued steps in opposite directions cancel out, and their wraps with them.
  if holds.all(other => other.is_forward == holds[0].is_forward) {
    expect bar.wrap_notice() == wrap
  }
}

// An edit that leaves the matches where they were doesn't change where waiting steps end.

test "changing the case of the match that's being left doesn't lose a Next" {
  (word, changed) = each(("кот", "Кот"), ("cat", "CAT"))
  var bar = searching(long_document(word, [0, 50_000, 70_000]), word)
  finish(edit bar)
  bar.next()
  bar.apply(Edit(at(0, 0, word.size), changed))
  finish(edit bar)
  expect bar.current() == at(50_000, 0, word.size) and bar.wrap_notice() is none
}

test "an edit between typing a letter and erasing it doesn't lose a step" {
  is_forward = each(false, true)
  var bar = searching(long_document("cat", [0, 50_000, 70_000]), "cat")
  finish(edit bar)
  step(edit bar, is_forward, findbar.default_allowance)
  bar.set_query("cats")
  bar.apply(Edit(at(99_999, 0, 0), "."))
  bar.set_query("cat")
  finish(edit bar)
  expect bar.current() == at(if is_forward { 50_000 } else { 70_000 }, 0, 3)
  expect bar.wrap_notice() == if is_forward { none } else { :to_end }
}

test "one edit can rewrite several matches without losing a step among them" {
  is_forward = each(false, true)
  var bar = searching(["cat, cat, cat"], "cat", offset: 5)
  step(edit bar, is_forward, 1)
  bar.apply(Edit(at(0, 0, 13), "CAT, CAT, CAT"), allowance: each(1, 1000))
  finish(edit bar, 1)
  expect bar.current() == if is_forward { at(0, 10, 13) } else { at(0, 0, 3) }
}

test "deleting the match that's being left doesn't take a Next past the one that follows it" {
  var bar = searching(["Cat cat cat"], "cat")
  bar.set_whole_words(each(false, true))
  bar.next(allowance: 1)
  bar.apply(Edit(at(0, 0, 4), ""))
  expect bar.current() == at(0, 0, 3) and bar.wrap_notice() is none
}

// Says whether a match begins at every place where one did, and at no other. A place in the text
// that's removed may be taken to go to its start, or to keep its offset.
fn keeps_matches(bar: FindBar, sent: Edit) -> Bool {
  blocks = bar.blocks()
  change = model.difference(blocks, sent) else return false
  options = Options { whole_words: bar.whole_words }
  before = model.matches(blocks, bar.query(), options).map(found => found.start)
  after =
    model.matches(model.edited(blocks, change), bar.query(), options).map(found => found.start)
  after == before.map(start => model.moved(blocks, change, start))
    or after == before.map(start => {
      if change.span.has(start) { start } else { model.moved(blocks, change, start) }
    })
}

// Compares a bar that's given an edit while steps are waiting with one that never is.
fn expect_same_ending(bar: FindBar, change: Edit, allowance: Int) {
  if bar.current() is not none { return }
  var unedited = copy bar
  finish(edit unedited, 1000)
  for is_typing in [false, true] {
    var edited = copy bar
    if is_typing { edited.set_query("{bar.query()}k", allowance) }
    edited.apply(change, allowance)
    edited.set_query(bar.query(), allowance)
    finish(edit edited, 1000)
    expect edited.match_number() == unedited.match_number()
    expect edited.wrap_notice() == unedited.wrap_notice()
  }
}

// Changes as much of a span as it can without moving a match.
fn in_capitals(blocks: [Text], span: Span) -> Edit {
  Edit {
    span,
    blocks: model.lines_of(model.flat_text(blocks, span).upper_ascii().replace(".", ",")),
  }
}

type Steps = List<(Bool, SmallAllowance)> where 1 <= it.size <= 6

test "no edit that leaves the matches where they were changes where waiting steps end" (
  lines: Lines,
  start: u8,
  first: Letter,
  second: Letter?,
  steps: Steps,
  picks: List<EditPick>,
) {
  blocks = model.blocks_of(lines)
  var bar = FindBar(blocks, model.position_in(blocks, start))
  bar.set_whole_words(each(false, true))
  bar.set_query(first.spelling + (second?.spelling else ""), allowance: 1)
  for (is_forward, allowance) in steps { step(edit bar, is_forward, allowance) }
  changes = picks.map(pick => model.edit_of(blocks, pick))
  for change in changes + changes.map(change => in_capitals(blocks, change.span)) {
    if keeps_matches(bar, change) { expect_same_ending(bar, change, 1000) }
  }
}

// Generated edits seldom rewrite a match and keep it, so this tries each span of one document.
test "nor does any such edit of a short document, wherever the search has got to" {
  blocks: List<Text> = ["k ak \u{212a}", ". k k."]
  var ready = FindBar(blocks), changes = List<Edit>()
  ready.set_whole_words(each(false, true))
  ready.set_query("k")
  places = model.positions(blocks)
  for start in places {
    for end in places.filter(place => start <= place) {
      span = Span(start, end)
      upper = in_capitals(blocks, span).blocks
      for new in [upper, [""], ["K"], ["\u{212a} "], [" "], ["K", ""]] {
        change = Edit { span, blocks: new }
        if keeps_matches(ready, change) { changes.push(change) }
      }
    }
  }

  var bar = copy ready
  bar.move_to(each(places), allowance: 1)

  // Only a search that didn't start from a match needs any allowance to keep its place.
  allowance = if bar.current() is none { 1000 } else { 1 }
  step(edit bar, each(false, true), 1)
  while bar.current() is none {
    for change in changes { expect_same_ending(bar, change, allowance) }
    bar.resume(2)
  }
}
