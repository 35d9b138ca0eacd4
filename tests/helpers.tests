import findbar { FindBar, Position, Span }

pub fn searching(text: Str, offset: Size, query: Str) -> FindBar {
  var bar = FindBar([text], Position(0, offset))
  bar.set_query(query)
  bar
}

// Types a letter at a time, after what's already in the query.
pub fn type_in(edit bar: FindBar, letters: Str) {
  for letter in letters.chars { bar.set_query("{bar.query()}{letter}") }
}

pub fn at(block: Size, start: Size, end: Size) -> Span { Span.in_block(block, start, end) }

// Returns how many calls it took.
pub fn finish(edit bar: FindBar, allowance: Int) -> ignorable Int {
  var calls = 0
  while bar.is_busy() {
    bar.resume(allowance)
    calls += 1
  }

  calls
}

// Returns about 8 MB, with some text in place of a few of its blocks.
pub fn long_document(text: Str, blocks: [Int]) -> List<Text> {
  filler = "lorem ipsum dolor sit amet ".repeat(3)
  List<Text>.filled_by(100_000, block => if blocks.has(block) { text } else { filler })
}
