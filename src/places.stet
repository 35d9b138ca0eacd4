// Places in a document, edits to it, and where an edit takes a place.

// A place between two characters. Blocks count from 0, and the offset is in bytes of UTF-8.
pub data Position { block: Size, offset: Size }

pub Position is Ordered

pub fn Position.new(block: Size, offset: Size) -> Position { Position { block, offset } }

// The text from start up to end, which may be in different blocks.
pub data Span { start: Position, end: Position }

pub fn Span.new(start: Position, end: Position) -> Span { Span { start, end } }

pub fn Span.in_block(block: Size, start: Size, end: Size) -> Span {
  Span(Position(block, start), Position(block, end))
}

pub fn Span.is_empty(self) -> Bool { @end <= @start }

// Says whether the byte at a position is in the span.
pub fn Span.has(self, byte: Position) -> Bool { @start <= byte < @end }

// An empty span overlaps one that has text on both sides of it.
pub fn Span.overlaps(self, other: Span) -> Bool { @start < other.end and other.start < @end }

// Returns the text that's in both spans, which is empty if there's none.
internal fn Span.intersection(self, other: Span) -> Span {
  Span(max(@start, other.start), min(@end, other.end))
}

// Replaces a span with new text. The first of the new blocks is joined to the text before the span,
// and the last to the text after it. So one empty block deletes the span, and two split a block.
pub data Edit { span: Span, blocks: List<Text> } where blocks.size >= 1

// Makes an edit that inserts no break between blocks.
pub fn Edit.new(span: Span, text: Str) -> Edit { Edit { span, blocks: [text] } }

// Returns where the new text ends, once the edit is made.
pub fn Edit.new_end(self) -> Position {
  last = @blocks.size - 1
  kept = if last == 0 { @span.start.offset } else { 0 }
  moved_to(@span.start.block + last, kept + @blocks[last].size)
}

// Returns where the new text is, once the edit is made.
internal fn Edit.written(self) -> Span { Span(@span.start, @new_end()) }

// A side of an edit's new text.
internal type Side = before | after

// Returns where a position is once the edit is made. The side only matters if the edit leaves that
// open, which it does when it inserts at the position, or replaces the text on both sides of it.
internal fn Edit.carry(self, position: Position, side: Side) -> Position {
  Span { start, end } = @span
  if position < start { return position }
  if position > end { return @shift(position) }
  if position == start and start < end { return start }
  if position == end and start < end { return @new_end() }

  match side {
    :before => start
    :after => @new_end()
  }
}

// Carries a position along with the character that follows it. If the edit removes that character,
// the position goes to the start of what replaces it.
pub fn Edit.follow(self, position: Position) -> Position {
  @carry(position, if @span.is_empty() { :after } else { :before })
}

// Moves a position that's in the text after the edit.
fn Edit.shift(self, position: Position) -> Position {
  require position > @span.end

  new_end = @new_end()
  if position.block == @span.end.block {
    moved_to(new_end.block, new_end.offset + (position.offset - @span.end.offset))
  } else {
    moved_to(new_end.block + (position.block - @span.end.block), position.offset)
  }
}

fn moved_to(block: Int, offset: Int) -> Position {
  Position(Size.of(block) else position_overflows(), Size.of(offset) else position_overflows())
}

// This can't happen to a place in a document, as `Document.has_carried` shows.
pub fn position_overflows() -> never { panic("an edit moves a position past 2^56") }

// Numbers the positions in order, so that a proof can say that a cursor gets closer to its end.
// The gap between blocks is wider than any two blocks together.
pub spec fn ordinal(position: Position) -> Int { position.block * (1 << 58) + position.offset }

// This is more than any ordinal.
pub spec fn beyond() -> Int { 1 << 115 }
