import ./document { first_position }
import ./model { Letter, Lines, Word }
import ./options { Options }

test "both directions find every match, however the work is sliced" (
  lines: Lines,
  first: Letter,
  rest: Word,
  options: Options,
  slice: u8,
) {
  query = first.spelling + model.spelled(rest)
  document = Document(model.blocks_of(lines))
  pattern = Pattern(query, options)
  expected = model.matches(document.blocks, query, options)

  var cursor = first_position, found = List<Span>()
  while cursor < document.end() {
    var allowance = Int(slice) + 1
    span = forward(document, pattern, edit cursor, document.end(), edit allowance) else continue
    found.push(span)
  }

  expect found == expected

  found.clear()
  while cursor > first_position {
    var allowance = Int(slice) + 1
    span = backward(document, pattern, edit cursor, first_position, edit allowance) else continue
    found.push(span)
  }

  expect found == expected.reversed()
}

test "a long block, empty blocks and near misses all use up the allowance" {
  (blocks, stop) = each(
    (["x".repeat(1000)].list(), Position(0, 100)),
    (List<Text>.filled(1000, ""), Position(100, 0)),
    (["a".repeat(1000)].list(), Position(0, 10)),
  )

  document = Document(blocks)
  pattern = Pattern("aaaaaaaaab", Options {})
  var cursor = first_position, allowance = 100
  expect forward(document, pattern, edit cursor, document.end(), edit allowance) is none
  expect cursor == stop and allowance == 0
}

test "a match may run past the limit, but not from one block into the next" {
  document = Document(["a", "bab"])
  pattern = Pattern("ab", Options {})
  var cursor = first_position, allowance = 100
  found = forward(document, pattern, edit cursor, Position(1, 2), edit allowance)
  expect found == Span.in_block(1, 1, 3)
}
