// A slow and plain account of matching, and small documents to try it on, for the other tests.

import unicode
import ./places { Edit, Position, Span }

// Few letters make for many matches. The Kelvin sign is three bytes, and folds to a k of one.
pub table Letter | spelling: Str {
  a              | "a"
  k              | "k"
  capital_a      | "A"
  kelvin         | "\u{212a}"
}

pub type Word = List<Letter> where it.size <= 3
pub type Line = List<Letter> where it.size <= 24
pub type Lines = List<Line> where 1 <= it.size <= 5

pub fn spelled(letters: [Letter]) -> Text { letters.map(letter => letter.spelling).join("") }

pub fn blocks_of(lines: Lines) -> List<Text> { lines.map(line => spelled(line)) }

// Returns every match, in order.
pub fn matches(blocks: [Text], query: Str, match_case: Bool = false) -> List<Span> {
  var found = List<Span>()
  if query.is_empty() { return found }
  for block, text in blocks {
    for (start, _) in unicode.char_indices(text) {
      piece = text[start..].first_chars(query.char_count())
      is_match = if match_case { piece == query } else { unicode.equals_no_case(piece, query) }
      if is_match { found.push(Span.in_block(block, start, start + piece.size)) }
    }
  }

  found
}

// Picks a position between two characters.
pub fn position_in(blocks: [Text], pick: u8) -> Position {
  var all = List<Position>()
  for block, text in blocks {
    for offset in 0..=text.size {
      if text.is_boundary(offset) { all.push(Position(block, offset)) }
    }
  }

  all[Int(pick) % all.size]
}

pub fn span_of(blocks: [Text], ends: (u8, u8)) -> Span {
  (one, other) = (position_in(blocks, ends.0), position_in(blocks, ends.1))
  Span(min(one, other), max(one, other))
}

pub type NewBlocks = List<Word> where 1 <= it.size <= 3
pub data EditPick { from: u8, to: u8?, blocks: NewBlocks }

pub fn edit_of(blocks: [Text], pick: EditPick) -> Edit {
  from = position_in(blocks, pick.from)
  to = position_in(blocks, pick.to else pick.from)
  Edit { span: Span(min(from, to), max(from, to)), blocks: pick.blocks.map(word => spelled(word)) }
}

// The model works out edits on one string, with a line for each block.
pub fn flat_offset(blocks: [Text], position: Position) -> Int {
  blocks[..position.block].sum(text => text.size + 1) + position.offset
}

pub fn edited(blocks: [Text], change: Edit) -> List<Text> {
  flat = blocks.join("\n")
  head = flat[..flat_offset(blocks, change.span.start)]
  tail = flat[flat_offset(blocks, change.span.end)..]
  "{head}{change.blocks.join("\n")}{tail}".split('\n').map(line => "{line}")
}

// Returns where the character after a position ends up, or else where the text that replaced it is.
pub fn moved(blocks: [Text], change: Edit, position: Position) -> Position {
  start = flat_offset(blocks, change.span.start)
  end = flat_offset(blocks, change.span.end)
  was = flat_offset(blocks, position)
  now = if was >= end {
    was - (end - start) + change.blocks.join("\n").size
  } else {
    min(was, start)
  }

  head = edited(blocks, change).join("\n").first_bytes(now).split('\n').map(line => line.size)
  Position(head.size - 1, head[head.size - 1])
}
