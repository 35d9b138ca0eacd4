// What the proofs mean by a match, in terms of whole texts. It shares nothing with the code that
// searches, and none of it is compiled.

import unicode
import ./options { Options }
import ./places { Span }

// Says that a piece of text is the query, or is the query apart from the case of each character
// and which mark of its group each quote is.
pub spec fn spells(piece: [u8], query: Str, match_case: Bool) -> Bool {
  opaque

  if match_case { return piece == query.bytes }
  is_utf8(piece) and utf8_chars(piece).map(folded) == utf8_chars(query.bytes).map(folded)
}

pub spec fn is_single_quote(code: Int) -> Bool {
  code is 0x27 | 0x2018 | 0x2019 | 0x201a | 0x2bb | 0x2bc
}

pub spec fn is_double_quote(code: Int) -> Bool { code is 0x22 | 0x201c | 0x201d | 0x201e }

pub spec fn folded(code: Int) -> Int {
  if is_single_quote(code) { return 0x27 }
  if is_double_quote(code) { return 0x22 }
  if 0 <= code <= 0x10_ffff and Char.of(u32(code)) is some(c) {
    Int(unicode.fold_char(c))
  } else {
    code
  }
}

// Says that the character at an offset is a combining accent, which belongs to the one before it.
pub spec fn has_accent_at(text: [u8], offset: Int) -> Bool {
  0 <= offset < text.size
    and utf8_whole(text, offset)
    and 0x300 <= utf8_point(text, offset) <= 0x36f
}

// Says that a code point is a word character.
pub spec fn is_word_code(code: Int) -> Bool {
  opaque

  if not 0 <= code <= 0x10_ffff { return false }
  c = Char.of(u32(code)) else return false
  kind = unicode.category(c).label
  is_variation_selector = 0xfe00 <= code <= 0xfe0f
  is_unspaced = unicode.script(c) is :han | :hiragana | :katakana | :thai | :lao | :khmer | :myanmar
    or code is 0x3006 | 0x3031..=0x3035 | 0x303c
    or code is 0x3099 | 0x309a | 0x30fc | 0xff70 | 0xff9e | 0xff9f
  code is 0x5f | 0xad | 0x200c | 0x200d
    or ((kind.starts_with("L") or kind == "Nd" or kind.starts_with("M"))
      and not is_variation_selector
      and not is_unspaced)
}

// Returns the size of the word character at an offset, or 0 if there isn't one.
pub spec fn word_character_size(text: [u8], offset: Int) -> Int {
  if not 0 <= offset < text.size or not utf8_whole(text, offset) { return 0 }
  if is_word_code(utf8_point(text, offset)) { utf8_width(text[offset]) } else { 0 }
}

// Says that one word character ends at an offset, and another starts there.
pub spec fn splits_word(text: [u8], offset: Int) -> Bool {
  opaque

  word_character_size(text, offset) > 0
    and any size in 1..=4 { word_character_size(text, offset - size) == size }
}

// Says that a piece of text isn't cut off from an accent, or from a word if whole ones are wanted.
pub spec fn has_clean_ends(text: [u8], start: Int, end: Int, options: Options) -> Bool {
  not has_accent_at(text, end)
    and if options.whole_words { not splits_word(text, start) and not splits_word(text, end) }
}

// Says that a span is inside one block, spells the query and has clean ends.
pub spec fn is_occurrence(blocks: [Text], span: Span, query: Str, options: Options) -> Bool {
  Span { start, end } = span
  start.block == end.block < blocks.size
    and start.offset < end.offset <= blocks[start.block].size
    and spells(blocks[start.block].bytes[start.offset..end.offset], query, options.match_case)
    and has_clean_ends(blocks[start.block].bytes, start.offset, end.offset, options)
}

pub spec fn occurs_at(text: [u8], offset: Int, query: Str, options: Options) -> Bool {
  0 <= offset and any end in offset..=text.size {
    spells(text[offset..end], query, options.match_case)
      and has_clean_ends(text, offset, end, options)
  }
}

// How many places in some blocks have the query.
pub spec fn occurrences(blocks: [Text], query: Str, options: Options) -> Int {
  if query.is_empty() { return 0 }
  blocks.sum(text => {
    range_list(0, text.size).count(offset => occurs_at(text.bytes, offset, query, options))
  })
}

// Says that a query could be made from an earlier one by adding characters, anywhere, or none.
pub spec fn grows_from(query: Str, earlier: Str) -> Bool {
  query == earlier
    or (earlier.size < query.size
      and is_subsequence(utf8_chars(earlier.bytes), utf8_chars(query.bytes)))
}

// Says that leaving some items out of the whole gives the part.
pub spec fn is_subsequence(part: [Int], whole: [Int]) -> Bool {
  decreases whole.size

  if part.is_empty() { return true }
  if whole.is_empty() { return false }
  is_subsequence(part, whole[1..])
    or (part[0] == whole[0] and is_subsequence(part[1..], whole[1..]))
}
