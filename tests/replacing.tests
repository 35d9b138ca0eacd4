import findbar { Edit, FindBar, PassStatus, Position, Span, Wrap }
import ../src/model { EditPick, Letter, Lines, Word }
import ./helpers { at, finish, replace_all, searching, type_in }

fn all_replaced(text: Str, offset: Size, query: Str, replacement: Str) -> Text {
  var bar = searching([text], query, offset: offset)
  replace_all(edit bar, replacement)
  bar.blocks()[0]
}

test all_replaced {
  "cat Cat cat", 4, "cat", "dog"    => "dog dog dog"
  "cat cat cat", 4, "cat", "catcat" => "catcat catcat catcat"
  "cat cat cat", 4, "cat", "cat"    => "cat cat cat"
  "cat cat", 5, "cat", "dog"        => "dog dog"
  "abb", 0, "ab", "a"               => "ab"
  "aab", 1, "ab", "b"               => "ab"
  "aabb", 0, "ab", ""               => "ab"
  "aaaa", 0, "aa", "b"              => "bb"
  "dog", 0, "cat", "cow"            => "dog"
}

test "a pass replaces, skips, wraps once and stops" {
  var bar = searching(["cat cat cat"], "cat", offset: 4)
  expect bar.pass_status() is none
  expect bar.replace("bobcat") == Edit(at(0, 4, 7), "bobcat")
  expect bar.current() == at(0, 11, 14) and bar.wrap_notice() is none
  bar.next()
  expect bar.current() == at(0, 0, 3) and bar.wrap_notice() == :to_start
  expect bar.pass_status() == PassStatus { replaced: 1, is_finished: false }
  expect bar.replace("bobcat") == Edit(at(0, 0, 3), "bobcat")
  expect bar.pass_status() == PassStatus { replaced: 2, is_finished: true }
  expect bar.current() is none and bar.replace("bobcat") is none and bar.count() == :final(3)
  expect bar.blocks() == ["bobcat bobcat cat"] and bar.cancel() == Position(0, 7)
}

// Asks about each match as the README says to, and returns how many times it asked.
fn questions_asked(answers: Str) -> Int {
  var bar = searching(["cat cat cat"], "cat"), asked = 0
  while bar.current() is not none and asked < 100 {
    if answers.get(asked) == 'y' { _ = bar.replace("dog") } else { bar.skip() }
    asked += 1
  }

  asked
}

test "a reader is asked about each match once, even if their first answer is no" {
  expect questions_asked(each("ynn", "nyn", "nny", "nnn")) == 3
}

test "skipping does nothing without an offer, so it can't begin a pass or leave one" {
  var bar = searching(["cat"], "dog")
  bar.skip()
  expect bar.pass_status() is none
  bar.set_query("cat")
  for _ in 0..3 { bar.skip() }
  expect bar.current() is none
    and bar.pass_status() == PassStatus { replaced: 0, is_finished: true }
}

test "a step on from a finished pass, or a step back, goes back to finding" {
  var bar = searching(["cat cat"], "cat")
  _ = bar.replace("cats")
  bar.previous()
  expect bar.pass_status() is none and bar.current() == at(0, 0, 3)
  replace_all(edit bar, "cat")
  bar.next()
  expect bar.pass_status() is none and bar.current() == at(0, 0, 3)
}

test "a finished pass outlasts an undo, until the reader is moved to the starting place" {
  var bar = searching(["cat cat"], "cat")
  replace_all(edit bar, "dog")
  bar.apply(Edit(at(0, 0, 7), "cat cat"))
  expect bar.count() == :final(2) and bar.current() is none
  expect bar.pass_status() == PassStatus { replaced: 2, is_finished: true }
  bar.move_to(bar.starting_place)
  expect bar.pass_status() is none and bar.current() == at(0, 0, 3)
  replace_all(edit bar, "hen")
  expect bar.blocks() == ["hen hen"]
}

test "which overlapping matches are replaced depends on where the reader starts" {
  (offset, text, replaced) = each((0, "==", 2), (1, "-=-", 1))
  var bar = searching(["----"], "--", offset)
  expect bar.count() == :final(3)
  replace_all(edit bar, "=")
  expect bar.blocks() == [text] and bar.pass_status()?.replaced == replaced
}

test "a letter that's typed and erased again doesn't lose the pass" {
  var bar = searching(["cat cat"], "cat")
  _ = bar.replace("cats")
  type_in(edit bar, "s")
  expect bar.pass_status() is none and bar.current() == at(0, 0, 4)
  bar.set_query("cat")
  expect bar.pass_status()?.replaced == 1 and bar.current() == at(0, 5, 8)
}

test "an edit between typing a letter and erasing it doesn't lose the pass" {
  var bar = FindBar(["cat cat", "log"])
  type_in(edit bar, "cat")
  _ = bar.replace("bobcat")
  type_in(edit bar, "z")
  bar.apply(Edit(at(1, 3, 3), "."))
  bar.set_query("cat")
  replace_all(edit bar, "bobcat")
  expect bar.blocks() == ["bobcat bobcat", "log."] and bar.pass_status()?.replaced == 2
}

test "nothing is replaced or skipped before the reader could see it" {
  var bar = searching(["cat {".".repeat(100)} cat"], "cat")
  _ = bar.replace("dog", allowance: 1)
  expect bar.replace("dog", allowance: 1) is none
  bar.next(allowance: 1)
  finish(edit bar, 1)
  expect bar.current() == at(0, 105, 108)
}

test "the offer survives an edit elsewhere, and gives way if it's broken" {
  var bar = searching(["cat cat cat"], "cat")
  _ = bar.replace("cow")
  bar.apply(Edit(at(0, 4, 4), "big "))
  expect bar.current() == at(0, 8, 11)
  bar.apply(Edit(at(0, 9, 10), "u"))
  expect bar.current() == at(0, 12, 15)
}

test "sending a whole block again doesn't reopen what the pass inserted" {
  var bar = FindBar(["a cat, a cat", "a cat"])
  type_in(edit bar, "cat")
  _ = bar.replace("cats")
  bar.apply(Edit(at(0, 0, 13), "a cats, a cat!"))
  expect bar.current() == at(0, 10, 13)

  // With a change at each end, all of it is new text, which the pass goes past.
  bar.apply(Edit(at(0, 0, 14), "A cats, a cat?"))
  expect bar.current() == at(1, 2, 5)
  bar.next()
  expect bar.pass_status()?.is_finished == true
}

test "only the first offer after the wrap has a wrap notice" {
  is_replaced = each(true, false)
  var bar = searching(["cat cat cat cat"], "cat", offset: 12)
  _ = bar.replace("cow")
  var shown = List<(Span, Wrap?)>()
  while bar.current() is some(offer) {
    shown.push((offer, bar.wrap_notice()))
    if is_replaced { _ = bar.replace("cow") } else { bar.next() }
  }

  expect shown == [(at(0, 0, 3), :to_start), (at(0, 4, 7), none), (at(0, 8, 11), none)]
}

test "with no offer, the place is after the text that was last dealt with, and moves with it" {
  allowance = each(1, 1000)
  var bar = searching(["a cat {".".repeat(100)}"], "cat")
  _ = bar.replace("bobcat", allowance)
  expect bar.place() == Position(0, 8) and bar.pass_status()?.is_finished == (allowance == 1000)
  bar.apply(Edit(at(0, 0, 1), "one"), allowance)
  expect bar.place() == Position(0, 10)
  bar.apply(Edit { span: at(0, 3, 4), blocks: ["", ""] }, allowance)
  expect bar.place() == Position(1, 6) and bar.accept() == Position(1, 6)
}

test "a letter typed after a pass has finished doesn't inherit its wrap" {
  var bar = searching(["cat."], "cat")
  _ = bar.replace("dog")
  bar.apply(Edit(at(0, 4, 4), "cats"))
  type_in(edit bar, "s")
  expect bar.current() == at(0, 4, 8) and bar.wrap_notice() is none
}

// Keeps a mark for each byte of the document, with a line for each block. A byte is used once the
// pass has offered or inserted it.
type Marks { is_used: List<Bool> }

fn Marks.apply(edit self, blocks: [Text], change: Edit, is_used: Bool) {
  start = model.flat_offset(blocks, change.span.start)
  end = model.flat_offset(blocks, change.span.end)
  @is_used.replace_range(start, end, List.filled(change.blocks.join("\n").size, is_used))
}

fn Marks.are_fresh(self, blocks: [Text], span: Span) -> Bool {
  not @is_used[model.flat_offset(blocks, span.start)..model.flat_offset(blocks, span.end)].has(true)
}

type Answer = replace(Word) | skip | wait | change(EditPick)

test "a pass offers no byte twice, and none that it inserted" (
  lines: Lines,
  start: u8,
  first: Letter,
  second: Letter?,
  answers: List<(Answer, u8)>,
) {
  var blocks = model.blocks_of(lines)
  var bar = FindBar(blocks, model.position_in(blocks, start))
  var marks = Marks { is_used: List.filled(blocks.join("\n").size, false) }
  bar.set_query(first.spelling + (second?.spelling else ""))
  if bar.current() is none { return }

  for (answer, slice) in [(Answer.replace([first, first]), start)].list() + answers {
    allowance = Int(slice) + 1
    current = bar.current()
    match answer {
      :replace(word) => if bar.replace(model.spelled(word), allowance) is some(change) {
        expect change.span == current
        marks.apply(blocks, change, is_used: true)
        blocks = model.edited(blocks, change)
      }
      :skip => if current is some(span) {
        bar.next(allowance)
        unchanged = blocks[span.start.block][span.start.offset..span.end.offset]
        marks.apply(blocks, Edit(span, unchanged), is_used: true)
      }
      :wait => bar.resume(allowance)
      :change(pick) => {
        change = model.edit_of(blocks, pick)
        bar.apply(change, allowance)
        marks.apply(blocks, change, is_used: false)
        blocks = model.edited(blocks, change)
      }
    }

    all = model.matches(blocks, bar.query())
    expect bar.blocks() == blocks and bar.pass_status() is not none
    if bar.current() is some(offer) { expect all.has(offer) and marks.are_fresh(blocks, offer) }
    if bar.count() is :final(count) { expect count == all.size }
    if bar.match_number() is some(number) { expect all[number - 1] == bar.current() }
  }
}

// Leaves out each span that overlaps an earlier one, and returns how many it replaced.
fn replace_each(edit blocks: List<Text>, spans: [Span], text: Str) -> Int {
  var chosen = List<Span>()
  for span in spans {
    if chosen.all(other => other.end <= span.start) { chosen.push(span) }
  }

  for span in reverse chosen { blocks = model.edited(blocks, Edit(span, text)) }
  chosen.size
}

test "a pass replaces every match that it began with, apart from those that overlap" (
  lines: Lines,
  start: u8,
  first: Letter,
  rest: Word,
  replacement: Word,
  slice: u8,
) {
  blocks = model.blocks_of(lines)
  place = model.position_in(blocks, start)
  query = first.spelling + model.spelled(rest)
  text = model.spelled(replacement)

  // The first replacement can add or remove an accent after the last match, so the matches before
  // it are only looked for at the wrap.
  all = model.matches(blocks, query)
  began = (all.first_where(span => span.start >= place) else all.first())?.start else place
  var expected = copy blocks
  to_end = replace_each(edit expected, all.filter(span => span.start >= began), text)
  wrapped = model.matches(expected, query).filter(span => span.end <= began)
  replaced = to_end + replace_each(edit expected, wrapped, text)

  var bar = FindBar(blocks, place)
  allowance = Int(slice) + 1
  bar.set_query(query, allowance)
  replace_all(edit bar, text, allowance)
  expect bar.blocks() == expected and (bar.pass_status()?.replaced else 0) == replaced
}
