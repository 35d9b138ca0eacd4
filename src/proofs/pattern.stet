// Shows that `Pattern.compare` finds what meaning.stet calls a match.

part of pattern

spec fn key(code: Int, match_case: Bool) -> Int {
  if match_case { code } else { folded(code) }
}

spec fn keys(text: [u8], match_case: Bool) -> List<Int> {
  utf8_chars(text).map(code => key(code, match_case))
}

// How many bytes at the start of a text agree with some of the characters, or -1 if they don't.
spec fn Pattern.agreed_size(self, text: [u8], count: Int) -> Int {
  claim -1 <= result <= text.size and result <= longest_char * max(count, 0)

  if not 0 < count <= @chars.size { return 0 }
  size = @agreed_size(text, count - 1)
  if not 0 <= size < text.size or not utf8_whole(text, size) { return -1 }
  if key(utf8_point(text, size), @options.match_case) != Int(@chars[count - 1]) { return -1 }
  size + utf8_width(text[size])
}

// Agreement depends on nothing past the bytes that agree.
proof fn Pattern.agrees_in_prefix(self, text: [u8], end: Int, count: Int) {
  require 0 <= end <= text.size and 0 <= count <= @chars.size
  claim @agreed_size(text[..end], count)
    == if @agreed_size(text, count) <= end { @agreed_size(text, count) } else { -1 }

  if count > 0 { @agrees_in_prefix(text, end, count - 1) }
}

proof fn one_character(text: [u8], at: Int) {
  require 0 <= at < text.size and utf8_whole(text, at) and is_utf8(text[..at])

  spec end = at + utf8_width(text[at])
  claim end <= text.size and is_utf8(text[..end])
  claim utf8_chars(text[..end]) == utf8_chars(text[..at]) + [utf8_point(text, at)]

  prove text[..end] == text[..at] + text[at..end]
}

proof fn Pattern.agreed_text_is_spelled(self, text: [u8], count: Int) {
  require 0 <= count <= @chars.size and @agreed_size(text, count) >= 0

  spec piece = text[..@agreed_size(text, count)]
  claim is_utf8(piece) and keys(piece, @options.match_case) == @chars[..count].map(c => Int(c))

  if count > 0 {
    @agreed_text_is_spelled(text, count - 1)
    one_character(text, @agreed_size(text, count - 1))
  }
}

proof fn Pattern.spelled_text_agrees(self, piece: [u8], count: Int) {
  require is_utf8(piece) and keys(piece, @options.match_case) == @chars.map(c => Int(c))
  require 0 <= count <= @chars.size

  spec size = @agreed_size(piece, count)
  claim size >= 0
    and is_utf8(piece[size..])
    and utf8_chars(piece[size..]) == utf8_chars(piece)[count..]
  claim if count == @chars.size { size == piece.size }

  if count > 0 { @spelled_text_agrees(piece, count - 1) }
}

proof fn Pattern.spelled_by_keys(self, query: Str, options: Options, piece: [u8]) {
  require @is_for(query, options)
  claim spells(piece, query, options.match_case)
    == (is_utf8(piece) and keys(piece, options.match_case) == @chars.map(c => Int(c)))

  prove query.chars.remaining().map(c => Int(u32(c))) == utf8_chars(query.bytes) by {
    prove query.char_list() == query.chars.remaining()
  }

  prove @chars.map(c => Int(c)) == keys(query.bytes, options.match_case)

  if is_utf8(piece) { utf8_back(piece, query.bytes) }
}

// A pattern agrees with exactly the pieces of text that spell its query.
pub proof fn Pattern.matches_what_is_spelled(
  self,
  query: Str,
  options: Options,
  text: [u8],
  offset: Int,
  end: Int,
) {
  require @is_for(query, options) and 0 <= offset <= end <= text.size
  claim spells(text[offset..end], query, options.match_case)
    == (@agrees_at(text, offset) and end == offset + @size_at(text, offset))

  rest = text[offset..]
  window = min(rest.size, @reach())
  @spelled_by_keys(query, options, text[offset..end])
  @agrees_in_prefix(rest, window, @chars.size)
  @agrees_in_prefix(rest, end - offset, @chars.size)
  if spells(text[offset..end], query, options.match_case) {
    @spelled_text_agrees(text[offset..end], @chars.size)
  } else if @agrees_at(text, offset) {
    @agreed_text_is_spelled(rest, @chars.size)
  }
}

pub proof fn Pattern.matches_where_it_occurs(
  self,
  query: Str,
  options: Options,
  text: [u8],
  offset: Int,
) {
  require @is_for(query, options) and 0 <= offset <= text.size
  claim @matches_at(text, offset) == occurs_at(text, offset, query, options)

  prove every end in offset..=text.size {
    if spells(text[offset..end], query, options.match_case)
        and has_clean_ends(text, offset, end, options) {
      @matches_at(text, offset)
    }
  } by {
    @matches_what_is_spelled(query, options, text, offset, end)
  }

  if @matches_at(text, offset) {
    @matches_what_is_spelled(query, options, text, offset, offset + @size_at(text, offset))
  }
}

pub proof fn Pattern.matches_whole_characters(self, text: Str, offset: Int) {
  require @matches_at(text.bytes, offset)
  claim text.is_boundary(offset) and text.is_boundary(offset + @size_at(text.bytes, offset))

  window = text.bytes[offset..min(text.size, offset + @reach())]
  last = @agreed_size(window, @chars.size - 1)
  character_ends_at_boundary(text, offset + last)
}

// A match starts and ends between characters.
pub proof fn Pattern.match_can_be_replaced(self, document: Document, found: Span) {
  require is_true_match(document, self, found)
  claim document.can_replace(found)

  @matches_whole_characters(document.blocks[found.start.block], found.start.offset)
}

proof fn character_ends_at_boundary(text: Str, at: Int) {
  require 0 <= at < text.size and utf8_whole(text.bytes, at)
  claim text.is_boundary(at + utf8_width(text.bytes[at]))

  prove is_utf8(text.bytes)
}

// A match is still one wherever its bytes are copied to, if its ends are clean there.
pub proof fn Pattern.matches_a_copy(self, text: [u8], offset: Int, other: [u8], other_offset: Int) {
  require @matches_at(text, offset)

  spec size = @size_at(text, offset)

  require 0 <= other_offset <= other.size - size
  require other[other_offset..other_offset + size] == text[offset..offset + size]

  claim @agrees_at(other, other_offset) and @size_at(other, other_offset) == size

  window = text[offset..min(text.size, offset + @reach())]
  other_window = other[other_offset..min(other.size, other_offset + @reach())]
  @agrees_in_prefix(window, size, @chars.size)
  @agrees_in_prefix(other_window, size, @chars.size)
}
