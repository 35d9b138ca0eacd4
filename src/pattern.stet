// Decides whether a query matches at one place in a block.

part proofs/pattern

import unicode
import ./document { Document }
import ./meaning { folded, has_accent_at, has_clean_ends, occurs_at, spells }
import ./options { Options }
import ./places { Position, Span }
import ./quotes { straight_quote }
import ./words { is_inside_word }

// Unless case matters, the characters have already had their case folded and quotes straightened.
pub type Pattern { chars: List<Char>, pub readonly options: Options } where chars.size >= 1

// The size is how many bytes agreed with the query, which is what the attempt cost. A match's size
// needn't be the query's, since the two cases of a letter can differ in size, and so can quotes.
pub data Attempt { is_match: Bool, size: Size }

const longest_char = 4

pub fn Pattern.new(query: Str, options: Options) -> Pattern {
  require not query.is_empty()
  claim result.is_for(query, options)

  Pattern { chars: query.char_list().map(c => comparable(c, options.match_case)), options }
}

pub spec fn Pattern.is_for(self, query: Str, options: Options) -> Bool {
  @options == options
    and @chars == query.chars.remaining().map(c => comparable(c, options.match_case))
}

// No match is longer than this.
pub fn Pattern.reach(self) -> Int { @chars.size * longest_char }

// An edit that starts at a position can't make or break a match that starts before this. That
// includes the longest match that could end there, which an accent or a letter would break.
pub fn Pattern.first_affected(self, position: Position) -> Position {
  Position(position.block, max(0, position.offset - @reach()))
}

// Returns where the first match that could touch a position would start. Every match has as many
// characters as the query, so this is exact, where `first_affected` allows for the longest ones.
pub fn Pattern.first_touching(self, position: Position, document: Document) -> Position {
  proved require document.has(position)
  claim document.has(result) and @first_affected(position) <= result <= position

  text = document.blocks[position.block]
  var offset = position.offset, chars = 0
  while offset > @first_affected(position).offset and chars < @chars.size {
    offset -= 1
    if text.is_boundary(offset) { chars += 1 }
  }

  Position(position.block, offset)
}

// An edit that ends at a position can't make or break a match that starts at or after this. A whole
// word that starts right at the edit's end depends on the character before it.
pub fn Pattern.first_unaffected(self, position: Position, document: Document) -> Position {
  proved require document.has(position)

  Position { block, offset } = position
  is_beside_text = @options.whole_words and offset < document.blocks[block].size
  if is_beside_text { Position(block, offset + 1) } else { position }
}

// Returns where the matches start that an edit of a span can make or break.
pub fn Pattern.affected_by(self, span: Span, document: Document) -> Span {
  proved require document.has(span.end)

  Span(@first_affected(span.start), @first_unaffected(span.end, document))
}

// Rules out most places by their first byte, far faster than an attempt would.
pub fn Pattern.may_start_with(self, byte: u8) -> Bool {
  if byte >= 0x80 { return byte >= 0xc0 }

  // Calling `comparable` here made a search of English take nearly twice as long.
  Char(if @options.match_case { byte } else { byte.lower_ascii() }) == @chars[0]
}

pub fn Pattern.attempt(self, text: [u8], offset: Size) -> Attempt {
  require offset <= text.size
  claim result.is_match == @matches_at(text, offset)
  claim if result.is_match { 1 <= result.size <= text.size - offset }
  claim result.size == @size_at(text, offset)

  Attempt { is_match, size } = @compare(text[offset..].first_items(@reach()))
  Attempt { is_match: is_match and @allows_ends(text, offset, offset + size), size }
}

fn Pattern.allows_ends(self, text: [u8], start: Size, end: Size) -> Bool {
  claim result == has_clean_ends(text, start, end, @options)

  if is_accent_at(text, end) { return false }
  not @options.whole_words or not (is_inside_word(text, start) or is_inside_word(text, end))
}

// A combining accent is part of the letter before it, so a match can't end there. Other marks, such
// as the vowels of Hindi and Thai, are typed and found one by one.
pub fn is_accent_at(text: [u8], offset: Int) -> Bool {
  claim result == has_accent_at(text, offset)

  // These are U+0300 to U+036F in UTF-8. Decoding here slowed a search of Russian by a quarter.
  text.be16(offset) is some(0xcc80..=0xccbf | 0xcd80..=0xcdaf)
}

// Says that a span, if there is one, is exactly a match.
pub spec fn is_true_match(document: Document, pattern: Pattern, found: Span?) -> Bool {
  Span { start, end } = found else return true
  if not document.has(start) or end.block != start.block { return false }
  text = document.blocks[start.block].bytes
  pattern.matches_at(text, start.offset)
    and end.offset - start.offset == pattern.size_at(text, start.offset)
}

pub spec fn Pattern.matches_at(self, text: [u8], offset: Int) -> Bool {
  @agrees_at(text, offset)
    and has_clean_ends(text, offset, offset + @size_at(text, offset), @options)
}

spec fn Pattern.agrees_at(self, text: [u8], offset: Int) -> Bool {
  0 <= offset < text.size and @compare(text[offset..min(text.size, offset + @reach())]).is_match
}

pub spec fn Pattern.size_at(self, text: [u8], offset: Int) -> Int {
  if not 0 <= offset <= text.size { return 0 }
  @compare(text[offset..min(text.size, offset + @reach())]).size
}

fn Pattern.compare(self, text: [u8]) -> Attempt {
  claim never panics
  claim terminates
  claim if result.is_match { 1 <= result.size <= text.size and @may_start_with(text[0]) }
  claim @agreed_size(text, @chars.size) == if result.is_match { result.size } else { -1 }

  var size = 0
  for index, wanted in @chars {
    invariant index <= size <= text.size
      and if index > 0 { @may_start_with(text[0]) } else { size == 0 }
    invariant @agreed_size(text, index) == size

    (c, width) = text.decode_char(size) else return Attempt { is_match: false, size }
    prove Int(c) == utf8_point(text, size) and wanted == @chars[index]
    if comparable(c, @options.match_case) != wanted { return Attempt { is_match: false, size } }
    size += width
  }

  Attempt { is_match: true, size }
}

fn comparable(c: Char, match_case: Bool) -> Char {
  claim Int(result) == key(Int(c), match_case)

  if match_case { return c }
  if Int(c) < 0x80 { return c.lower_ascii() }

  // Most alphabets lie between the quote marks. Without this, Russian took a sixth longer.
  if 0x2bc < Int(c) < 0x2018 { return unicode.fold_char(c) }
  straight_quote(c) else unicode.fold_char(c)
}
