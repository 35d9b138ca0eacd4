// A slow and plain account of matching, and small documents to try it on, for the other tests.

import unicode
import ./places { Span }

// Few letters make for many matches. The Kelvin sign is three bytes, and folds to a k of one.
pub table Letter | spelling: Str {
  a              | "a"
  k              | "k"
  capital_a      | "A"
  kelvin         | "\u{212a}"
}

pub type Word = List<Letter> where it.size <= 3
pub type Line = List<Letter> where it.size <= 24
pub type Lines = List<Line> where 1 <= it.size <= 5

pub fn spelled(letters: [Letter]) -> Text { letters.map(letter => letter.spelling).join("") }

pub fn blocks_of(lines: Lines) -> List<Text> { lines.map(line => spelled(line)) }

// Returns every match, in order.
pub fn matches(blocks: [Text], query: Str, match_case: Bool = false) -> List<Span> {
  var found = List<Span>()
  if query.is_empty() { return found }
  for block, text in blocks {
    for (start, _) in unicode.char_indices(text) {
      piece = text[start..].first_chars(query.char_count())
      is_match = if match_case { piece == query } else { unicode.equals_no_case(piece, query) }
      if is_match { found.push(Span.in_block(block, start, start + piece.size)) }
    }
  }

  found
}
