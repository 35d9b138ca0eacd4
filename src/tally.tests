import ./options { Options }

fn Tally.widen_by(edit self, units: Int, document: Document, pattern: Pattern) {
  var allowance = units
  @widen(document, pattern, edit allowance)
}

test "the count spreads both ways, and is final only when it has reached both ends" {
  document = Document(["a......a.", "..a.......a"])
  pattern = Pattern("a", Options {})
  var tally = Tally(Position(1, 0))
  tally.widen_by(10, document, pattern)
  expect tally.count(document) == :provisional(2)
  tally.widen_by(100, document, pattern)
  expect tally.count(document) == :final(4)
}

test "overlapping matches all count, wherever the count starts" {
  document = Document(["aaaa"])
  var tally = Tally(Position(0, each(0..=4)))
  for _ in 0..10 { tally.widen_by(1, document, Pattern("aa", Options {})) }
  expect tally.count(document) == :final(3)
}

test "numbering the match at the far end doesn't cross the document again" {
  document = Document(List<Text>.filled(1000, "a"))
  pattern = Pattern("a", Options {})
  var tally = Tally(first_position), allowance = 10
  tally.widen_by(10_000, document, pattern)
  expect tally.matches_before(Position(999, 0)) is none
  tally.locate(Position(999, 0), document, pattern, edit allowance)
  expect tally.matches_before(Position(999, 0)) == 999
}
