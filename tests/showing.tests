import findbar { Edit, FindBar, Position, Span }
import ../src/model { Letter, Lines, Word }
import ./helpers { at, type_in }

const chapter = 1
const footnote = 2
const everything = Span(Position(0, 0), Position(3, 7))

// The footnote is folded inside the chapter, which is folded too.
fn outline() -> FindBar {
  var bar = FindBar(["cat", "a cat", "the cat", "old cat"])
  bar.fold(footnote, at(2, 0, 7))
  bar.fold(chapter, Span(Position(1, 0), Position(2, 7)))
  type_in(edit bar, "cat")
  bar
}

test "sections open for the current match, and close again behind it" {
  var bar = outline()
  expect bar.count() == :final(4) and bar.sections_to_unfold() == []
  expect bar.highlights(everything) == [at(0, 0, 3), at(3, 4, 7)]
  bar.next()
  expect bar.sections_to_unfold() == [chapter]
  expect bar.highlights(everything) == [at(0, 0, 3), at(1, 2, 5), at(3, 4, 7)]
  bar.next()
  expect bar.sections_to_unfold() == [chapter, footnote]
  bar.next()
  expect bar.sections_to_unfold() == []
}

test "a mistyped letter doesn't close the section that the reader is in" {
  var bar = outline()
  bar.next()
  type_in(edit bar, "z")
  expect bar.sections_to_unfold() == [chapter]
}

test "a mistyped letter doesn't close a section that begins with the match, or inside it" {
  var bar = FindBar(["Tips", "brown butter"])
  bar.fold(chapter, at(1, each(0, 2), 12))
  type_in(edit bar, "brownz")
  expect bar.current() is none and bar.sections_to_unfold() == [chapter]
}

test "replacing a section's last word doesn't close it on the new text" {
  var bar = FindBar(["Tips", "brown butter"])
  bar.fold(chapter, at(1, 0, 12))
  type_in(edit bar, "butter")
  _ = bar.replace("oil")
  expect bar.current() is none and bar.sections_to_unfold() == [chapter]
}

test "accepting leaves a section open, and canceling doesn't" {
  is_accepted = each(true, false)
  var bar = outline()
  bar.next()
  _ = if is_accepted { bar.accept() } else { bar.cancel() }
  expect bar.sections_to_unfold() == []
  type_in(edit bar, "a cat")
  expect bar.sections_to_unfold().has(chapter) == not is_accepted
}

test "a fold moves with its text, and doesn't hide what's typed at its edges" {
  var bar = outline()
  bar.apply(Edit(at(2, 7, 7), "cat"))
  bar.apply(Edit { span: at(1, 0, 0), blocks: ["cat", ""] })
  expect bar.highlights(Span(Position(1, 0), Position(3, 10))) == [at(1, 0, 3), at(3, 7, 10)]
}

test "a fold goes when its text is replaced, or when the reader opens it" {
  var bar = outline()
  bar.unfold(chapter)
  expect bar.highlights(everything).size == 3
  bar.apply(Edit(everything, "cat cat"))
  expect bar.highlights(at(0, 0, 7)).size == 2
}

test "highlights don't wait for the search" {
  var bar = FindBar(List<Text>.filled(1000, "a cat"))
  bar.set_query("cat", allowance: 1)
  viewport = Span(Position(700, 3), Position(702, 2))
  expect bar.is_busy() and bar.highlights(viewport) == [at(700, 2, 5), at(701, 2, 5)]
}

test "a viewport or a fold outside the document is refused" {
  var bar = outline()
  expect bar.highlights(at(4, 0, 0)) fails :outside_document(_)
  expect bar.fold(3, at(0, 0, 4)) fails :outside_document(_)
}

fn bytes_of(found: Span) -> List<Position> {
  List.filled_by(
    found.end.offset - found.start.offset,
    i => Position(found.start.block, found.start.offset + i),
  )
}

test "a match is highlighted exactly when some of it is in sight" (
  lines: Lines,
  first: Letter,
  rest: Word,
  viewport_ends: (u8, u8),
  fold_ends: List<(u8, u8)>,
) {
  blocks = model.blocks_of(lines)
  viewport = model.span_of(blocks, viewport_ends)
  folds = fold_ends.map(ends => model.span_of(blocks, ends))
  var bar = FindBar(blocks), closed = List<Span>()
  for section, span in folds { bar.fold(section, span) }
  bar.set_query(first.spelling + model.spelled(rest))

  current = bar.current() else return
  for section, span in folds {
    hides_current = bytes_of(current).any(byte => span.has(byte))
    expect bar.sections_to_unfold().has(section) == hides_current
    if not hides_current { closed.push(span) }
  }

  expect bar.highlights(viewport) == model.matches(blocks, bar.query()).filter(found => {
    bytes_of(found).any(byte => viewport.has(byte) and not closed.any(span => span.has(byte)))
  })
}
