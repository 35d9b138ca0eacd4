// What the proofs mean by a match, in terms of whole texts. It shares nothing with the code that
// searches, and none of it is compiled.

import unicode
import ./options { Options }
import ./places { Span }

// Says that a piece of text is the query, or is the query apart from the case of each character.
pub spec fn spells(piece: [u8], query: Str, match_case: Bool) -> Bool {
  opaque

  if match_case { return piece == query.bytes }
  is_utf8(piece) and utf8_chars(piece).map(folded) == utf8_chars(query.bytes).map(folded)
}

pub spec fn folded(code: Int) -> Int {
  if 0 <= code <= 0x10_ffff and Char.of(u32(code)) is some(c) {
    Int(unicode.fold_char(c))
  } else {
    code
  }
}

// Says that the character at an offset is a combining accent, which belongs to the one before it.
pub spec fn has_accent_at(text: [u8], offset: Int) -> Bool {
  0 <= offset < text.size
    and utf8_whole(text, offset)
    and 0x300 <= utf8_point(text, offset) <= 0x36f
}

// Says that a span is inside one block, that its text spells the query, and that no accent follows.
pub spec fn is_occurrence(blocks: [Text], span: Span, query: Str, options: Options) -> Bool {
  Span { start, end } = span
  start.block == end.block < blocks.size
    and start.offset < end.offset <= blocks[start.block].size
    and spells(blocks[start.block].bytes[start.offset..end.offset], query, options.match_case)
    and not has_accent_at(blocks[start.block].bytes, end.offset)
}

pub spec fn occurs_at(text: [u8], offset: Int, query: Str, options: Options) -> Bool {
  0 <= offset and any end in offset..=text.size {
    spells(text[offset..end], query, options.match_case) and not has_accent_at(text, end)
  }
}

// How many places in some blocks have the query.
pub spec fn occurrences(blocks: [Text], query: Str, options: Options) -> Int {
  if query.is_empty() { return 0 }
  blocks.sum(text => {
    range_list(0, text.size).count(offset => occurs_at(text.bytes, offset, query, options))
  })
}
