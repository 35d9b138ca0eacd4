// Trims an edit to the text that differs, since many editors send a whole block for each change.
//
// A break between blocks counts as one character. So from each end, this leaves out the blocks that
// are the same, with their breaks, and then the characters that the next two blocks share.

import ./document { Document }
import ./places { Edit, Position, Span }

// Leaves out the longest start that the old and new text share, and then the longest end that their
// remainders share. Returns none if nothing is left.
pub fn difference(document: Document, sent: Edit) -> Edit? {
  proved require document.can_replace(sent.span)
  claim (result is none) == document.is_result_of(sent, document)
  claim if result is some(change) { stands_for(change, sent, document) }

  without_shared_end(document, try without_shared_start(document, sent))
}

// Says that an edit is a part of one that was sent, with the same result, and takes the text around
// it to the same places.
pub spec fn stands_for(change: Edit, sent: Edit, original: Document) -> Bool {
  original.can_replace(change.span)
    and sent.span.start <= change.span.start
    and change.span.end <= sent.span.end
    and every place: Position {
      if original.has(place) and not sent.span.has(place) and change.follow(place) returns moved {
        sent.follow(place) returns _ and sent.follow(place) == moved
      }
    }
    and every edited: Document {
      if edited.is_result_of(change, original) { edited.is_result_of(sent, original) }
    }
}

fn without_shared_start(document: Document, sent: Edit) -> Edit? {
  proved require document.can_replace(sent.span)
  claim (result is none) == document.is_result_of(sent, document)
  claim if result is some(change) { stands_for(change, sent, document) }

  var span = sent.span, first = 0
  while text_in(document, span, span.start.block) == sent.blocks[first] {
    decreases sent.blocks.size - first

    is_last_old = span.start.block == span.end.block
    is_last_new = first == sent.blocks.size - 1
    if is_last_old and is_last_new { return none }
    if is_last_old or is_last_new { break }
    span.start = Position(span.start.block + 1, 0)
    first += 1
  }

  shared = sent.blocks[first].common_prefix(text_in(document, span, span.start.block)).size
  span.start.offset += shared
  var blocks = copy sent.blocks[first..]
  blocks[0].replace_range(0, shared, "")
  Edit { span, blocks }
}

fn without_shared_end(document: Document, take sent: Edit) -> Edit {
  proved require document.can_replace(sent.span)
  claim stands_for(result, old sent, document)

  var span = sent.span, last = sent.blocks.size - 1
  while span.start.block < span.end.block
      and last > 0
      and text_in(document, span, span.end.block) == sent.blocks[last] {
    decreases last

    span.end = document.end_of(span.end.block - 1)
    last -= 1
  }

  shared = sent.blocks[last].common_suffix(text_in(document, span, span.end.block)).size
  span.end.offset -= shared
  var blocks = take sent.blocks
  blocks.truncate(last + 1)
  blocks[last].truncate(blocks[last].size - shared)
  Edit { span, blocks }
}

// Returns the part of a span that's in one of its blocks.
fn text_in(document: Document, span: Span, block: Size) -> Str {
  proved require document.can_replace(span) and span.start.block <= block <= span.end.block

  text = document.blocks[block]
  from = if block == span.start.block { span.start.offset } else { 0 }
  to = if block == span.end.block { span.end.offset } else { text.size }
  text[from..to]
}
