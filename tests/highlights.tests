// The matches that are in sight.

import findbar { FindBar, Position, Span }
import ../src/model { Letter, Lines, Word }
import ./helpers { at }

test "highlights don't wait for the search" {
  var bar = FindBar(List<Text>.filled(1000, "a cat"))
  bar.set_query("cat", allowance: 1)
  viewport = Span(Position(700, 3), Position(702, 2))
  expect bar.is_busy() and bar.highlights(viewport) == [at(700, 2, 5), at(701, 2, 5)]
}

fn bytes_of(found: Span) -> List<Position> {
  List.filled_by(
    found.end.offset - found.start.offset,
    i => Position(found.start.block, found.start.offset + i),
  )
}

test "a match is highlighted exactly when some of it is in sight" (
  lines: Lines,
  first: Letter,
  rest: Word,
  viewport_ends: (u8, u8),
  fold_ends: List<(u8, u8)>,
) {
  blocks = model.blocks_of(lines)
  viewport = model.span_of(blocks, viewport_ends)
  folds = fold_ends.map(ends => model.span_of(blocks, ends))
  var bar = FindBar(blocks), closed = List<Span>()
  for section, span in folds { bar.fold(section, span) }
  bar.set_query(first.spelling + model.spelled(rest))

  current = bar.current() else return
  for section, span in folds {
    hides_current = bytes_of(current).any(byte => span.has(byte))
    expect bar.sections_to_unfold().has(section) == hides_current
    if not hides_current { closed.push(span) }
  }

  expect bar.highlights(viewport) == model.matches(blocks, bar.query()).filter(found => {
    bytes_of(found).any(byte => viewport.has(byte) and not closed.any(span => span.has(byte)))
  })
}
