import findbar { Edit, FindBar, Position, Span, default_allowance }

pub type SmallAllowance = Int where 1 <= it <= 8

// Opens a bar at an offset in the first block, and pastes a query or types it. A large document
// needs `finish` afterward.
pub fn searching(
  take blocks: List<Text>,
  query: Str,
  offset: Size = 0,
  whole_words: Bool = false,
  is_typed: Bool = false,
) -> FindBar {
  var bar = FindBar(blocks, Position(0, offset))
  bar.set_whole_words(whole_words)
  if is_typed { type_in(edit bar, query) } else { bar.set_query(query) }
  bar
}

// Types a letter at a time, after what's already in the query.
pub fn type_in(edit bar: FindBar, letters: Str) {
  for letter in letters.chars { bar.set_query("{bar.query()}{letter}") }
}

pub fn at(block: Size, start: Size, end: Size) -> Span { Span.in_block(block, start, end) }

// Presses Next or Previous, or holds it down for several steps.
pub fn step(edit bar: FindBar, is_forward: Bool, allowance: Int, times: Int = 1) {
  for _ in 0..times {
    if is_forward { bar.next(allowance) } else { bar.previous(allowance) }
  }
}

// Replaces each offer, by the loop in README.md, and returns the edits.
pub fn replace_all(
  edit bar: FindBar,
  text: Str,
  allowance: Int = default_allowance,
) -> ignorable List<Edit> {
  var changes = List<Edit>()
  while bar.current() is not none or bar.is_busy() {
    if bar.replace(text, allowance) is some(change) {
      changes.push(change)
    } else {
      bar.resume(allowance)
    }
  }

  changes
}

// Returns how many calls it took.
pub fn finish(edit bar: FindBar, allowance: Int = default_allowance) -> ignorable Int {
  var calls = 0
  while bar.is_busy() {
    bar.resume(allowance)
    calls += 1
  }

  calls
}

// Returns filler, with some text in place of a few of its blocks. The default size is about 8 MB.
pub fn long_document(text: Str, blocks: [Int], size: Size = 100_000) -> List<Text> {
  filler = "lorem ipsum dolor sit amet ".repeat(3)
  List<Text>.filled_by(size, block => if blocks.has(block) { text } else { filler })
}
