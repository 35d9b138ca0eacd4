// The find bar's own copy of the caller's text.

part proofs/document

import ./places { Edit, Position, Side, Span }

// Says why a position or a span that a caller gave was refused.
pub type BadPlace = outside_document(Position) | inside_character(Position) | backward_span(Span)

pub BadPlace is Shown {
  fn text(self) -> Text {
    match self {
      :outside_document(at) => "the document has no offset {at.offset} in block {at.block}"
      :inside_character(at) => "offset {at.offset} in block {at.block} is inside a character"
      :backward_span(_) => "the span ends before it starts"
    }
  }
}

pub type Document { pub readonly blocks: List<Text> } where blocks.size >= 1

// An empty document has one empty block, so that it has a place to start from and to insert at.
pub fn Document.new(take blocks: List<Text>) -> Document {
  if blocks.is_empty() { Document { blocks: [""] } } else { Document { blocks } }
}

pub const first_position = Position(0, 0)

pub fn Document.end(self) -> Position { @end_of(@blocks.size - 1) }

pub fn Document.end_of(self, block: Size) -> Position {
  require block < @blocks.size

  Position(block, @blocks[block].size)
}

// A search goes a byte at a time, so this allows a position inside a character.
pub fn Document.has(self, position: Position) -> Bool {
  position.block < @blocks.size and position.offset <= @blocks[position.block].size
}

// Says whether a span is one that an edit can replace.
pub fn Document.can_replace(self, span: Span) -> Bool {
  Span { start, end } = span
  @has(start)
    and @has(end)
    and start <= end
    and @blocks[start.block].is_boundary(start.offset)
    and @blocks[end.block].is_boundary(end.offset)
}

pub fn Document.check_position(self, position: Position) fails BadPlace {
  if not @has(position) { fail :outside_document(position) }
  if not @blocks[position.block].is_boundary(position.offset) { fail :inside_character(position) }
}

pub fn Document.check_span(self, span: Span) fails BadPlace {
  claim succeeds == @can_replace(span)

  @check_position(span.start)
  @check_position(span.end)
  if span.end < span.start { fail :backward_span(span) }
}

// Makes an edit whose span has been checked.
pub fn Document.apply(edit self, change: Edit) {
  proved require @can_replace(change.span)
  claim @is_result_of(change, old self)

  Span { start, end } = change.span

  // Most edits stay inside a block, and needn't copy it.
  if start.block == end.block and change.blocks.size == 1 {
    @blocks[start.block].replace_range(start.offset, end.offset, change.blocks[0])
    return
  }

  var joined = copy change.blocks
  joined[0].insert(0, @blocks[start.block][..start.offset])
  joined[joined.size - 1].add(@blocks[end.block][end.offset..])
  @blocks.replace_range(start.block, end.block + 1, joined)
}

// Says that this is exactly the original with an edit made.
pub spec fn Document.is_result_of(self, change: Edit, original: Document) -> Bool {
  opaque

  @keeps_text_around(change, original) and @has_new_text(change)
}

spec fn Document.has_new_text(self, change: Edit) -> Bool {
  opaque

  start = change.span.start
  every index, text in change.blocks {
    start.block + index < @blocks.size
      and appears_at(
        @blocks[start.block + index].bytes,
        text.bytes,
        if index == 0 { start.offset } else { 0 },
      )
      and (index == change.blocks.size - 1
        or @blocks[start.block + index].size
          == text.size + if index == 0 { start.offset } else { 0 })
  }
}

// Says that the text on each side of an edit is as it was in the original, and where it now is.
spec fn Document.keeps_text_around(self, change: Edit, original: Document) -> Bool {
  Span { start, end } = change.span
  last = start.block + change.blocks.size - 1
  tail_start = change.blocks[change.blocks.size - 1].size
    + if last == start.block { start.offset } else { 0 }
  original.can_replace(change.span)
    and @has(start)
    and last < @blocks.size
    and tail_start <= @blocks[last].size
    and @blocks[..start.block] == original.blocks[..start.block]
    and @blocks[start.block].bytes[..start.offset]
      == original.blocks[start.block].bytes[..start.offset]
    and @blocks[last].bytes[tail_start..] == original.blocks[end.block].bytes[end.offset..]
    and @blocks[last + 1..] == original.blocks[end.block + 1..]
}

// How many bytes of text come before a position.
pub spec fn Document.bytes_before(self, position: Position) -> Int {
  @blocks[..min(position.block, @blocks.size)].sum(text => text.size) + position.offset
}

pub spec fn Document.size(self) -> Int { @blocks.sum(text => text.size) }
