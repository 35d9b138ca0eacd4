// A slow and plain account of matching, and small documents to try it on, for the other tests.

import unicode
import ./options { Options }
import ./places { Edit, Position, Span }

// Few letters make for many matches. The Kelvin sign is three bytes, and folds to a k of one. So
// does a curly quote to a straight one, and the last quote is a word character too.
pub table Letter | spelling: Str {
  a              | "a"
  k              | "k"
  capital_a      | "A"
  kelvin         | "\u{212a}"
  acute          | "\u{301}"
  space          | " "
  straight_quote | "'"
  curly_quote    | "’"
  letter_quote   | "\u{2bc}"
}

pub type Word = List<Letter> where it.size <= 3
pub type Line = List<Letter> where it.size <= 24
pub type Lines = List<Line> where 1 <= it.size <= 5

pub fn spelled(letters: [Letter]) -> Text { letters.map(letter => letter.spelling).join("") }

pub fn blocks_of(lines: Lines) -> List<Text> { lines.map(line => spelled(line)) }

// Short words make for many whole ones.
pub type Sentence = List<ShortWord> where it.size <= 10
pub type ShortWord = List<Letter> where 1 <= it.size <= 2
pub type Sentences = List<Sentence> where 1 <= it.size <= 3

pub fn blocks_of_words(sentences: Sentences) -> List<Text> {
  sentences.map(words => words.map(word => spelled(word)).join(" "))
}

pub fn starts_with_accent(text: Str) -> Bool { "\u{300}" <= text.first_chars(1) <= "\u{36f}" }

pub const invisible_joiners: List<Text> = ["\u{ad}", "\u{200c}", "\u{200d}"]

pub fn is_word_character(c: Char) -> Bool {
  if invisible_joiners.has("{c}") { return true }
  kind = unicode.category(c).label
  if not (c == '_' or kind.starts_with("L") or kind == "Nd" or kind.starts_with("M")) {
    return false
  }

  unspaced = ["Hani", "Hira", "Kana", "Thai", "Laoo", "Khmr", "Mymr"]
  not 0xfe00 <= Int(c) <= 0xfe0f
    and not unspaced.has(unicode.script(c).label)
    and not "〆〱〲〳〴〵〼\u{3099}\u{309a}ーｰﾞﾟ".contains("{c}")
}

// Says whether the place between two texts is inside a word.
pub fn is_inside_word(head: Str, tail: Str) -> Bool {
  before = head.char_list().last() else return false
  after = tail.char_list().first() else return false
  is_word_character(before) and is_word_character(after)
}

pub const single_quotes: List<Text> = ["'", "‘", "’", "‚", "ʻ", "ʼ"]
pub const double_quotes: List<Text> = ["\"", "“", "”", "„"]

pub fn has_letter_quote(blocks: [Text]) -> Bool {
  blocks.any(text => text.char_list().any(c => single_quotes.has("{c}") and is_word_character(c)))
}

// Says whether adding to a query lengthens a whole word. With case ignored, every single quote is
// taken for a letter if the document has had one that is, and otherwise none is.
pub fn is_half_typed(query: Str, added: Str, options: Options, has_had_letter_quote: Bool) -> Bool {
  var head = "{query}", tail = "{added}"
  if not options.match_case {
    for mark in single_quotes {
      head = head.replace(mark, if has_had_letter_quote { "a" } else { "." })
      tail = tail.replace(mark, if has_had_letter_quote { "a" } else { "." })
    }
  }

  options.whole_words and is_inside_word(head, tail)
}

// Says whether a query could be made from an earlier one by adding characters.
pub fn grows_from(query: Str, earlier: Str) -> Bool {
  var missing = earlier.char_list()
  for c in query.chars {
    if missing.first() == c { missing.remove(0) }
  }

  missing.is_empty()
}

fn is_same_without_case(one: Str, other: Str) -> Bool {
  (ones, others) = (one.char_list().map(c => "{c}"), other.char_list().map(c => "{c}"))
  ones.size == others.size and every index, c in ones {
    unicode.equals_no_case(c, others[index])
      or (single_quotes.has(c) and single_quotes.has(others[index]))
      or (double_quotes.has(c) and double_quotes.has(others[index]))
  }
}

// Returns every match, in order.
pub fn matches(blocks: [Text], query: Str, options: Options = Options {}) -> List<Span> {
  var found = List<Span>()
  if query.is_empty() { return found }
  for block, text in blocks {
    for (start, _) in unicode.char_indices(text) {
      piece = text[start..].first_chars(query.char_count())
      is_match = if options.match_case {
        piece == query
      } else {
        is_same_without_case(piece, query)
      }

      end = start + piece.size
      if not is_match or starts_with_accent(text[end..]) { continue }
      if options.whole_words and [start, end].any(at => is_inside_word(text[..at], text[at..])) {
        continue
      }

      found.push(Span.in_block(block, start, end))
    }
  }

  found
}

// Returns every position between two characters.
pub fn positions(blocks: [Text]) -> List<Position> {
  var all = List<Position>()
  for block, text in blocks {
    for offset in 0..=text.size {
      if text.is_boundary(offset) { all.push(Position(block, offset)) }
    }
  }

  all
}

pub fn position_in(blocks: [Text], pick: u8) -> Position {
  all = positions(blocks)
  all[Int(pick) % all.size]
}

pub fn span_of(blocks: [Text], ends: (u8, u8)) -> Span {
  (one, other) = (position_in(blocks, ends.0), position_in(blocks, ends.1))
  Span(min(one, other), max(one, other))
}

pub type NewBlocks = List<Word> where 1 <= it.size <= 3
pub data EditPick { from: u8, to: u8?, blocks: NewBlocks }

pub fn edit_of(blocks: [Text], pick: EditPick) -> Edit {
  from = position_in(blocks, pick.from)
  to = position_in(blocks, pick.to else pick.from)
  Edit { span: Span(min(from, to), max(from, to)), blocks: pick.blocks.map(word => spelled(word)) }
}

// The model works out edits on one string, with a line for each block.
pub fn flat_offset(blocks: [Text], position: Position) -> Int {
  blocks[..position.block].sum(text => text.size + 1) + position.offset
}

pub fn edited(blocks: [Text], change: Edit) -> List<Text> {
  flat = blocks.join("\n")
  head = flat[..flat_offset(blocks, change.span.start)]
  tail = flat[flat_offset(blocks, change.span.end)..]
  lines_of("{head}{change.blocks.join("\n")}{tail}")
}

pub fn lines_of(flat: Str) -> List<Text> { flat.split('\n').map(line => "{line}") }

// Returns where the character after a position ends up, or else where the text that replaced it is.
pub fn moved(blocks: [Text], change: Edit, position: Position) -> Position {
  start = flat_offset(blocks, change.span.start)
  end = flat_offset(blocks, change.span.end)
  was = flat_offset(blocks, position)
  now = if was >= end {
    was - (end - start) + change.blocks.join("\n").size
  } else {
    min(was, start)
  }

  position_at(edited(blocks, change), now)
}

fn position_at(blocks: [Text], flat_offset: Int) -> Position {
  head = blocks.join("\n").first_bytes(flat_offset).split('\n').map(line => line.size)
  Position(head.size - 1, head[head.size - 1])
}

pub fn flat_text(blocks: [Text], span: Span) -> Text {
  flat = blocks.join("\n")
  flat[flat_offset(blocks, span.start)..flat_offset(blocks, span.end)]
}

// Picks an edit that sends some text again, with or without a change inside it.
pub fn resent(blocks: [Text], ends: (u8, u8), pick: EditPick?) -> Edit {
  span = span_of(blocks, ends)
  inner = edit_of(blocks, pick else return Edit { span, blocks: lines_of(flat_text(blocks, span)) })
  whole = Span(min(span.start, inner.span.start), max(span.end, inner.span.end))
  head = flat_text(blocks, Span(whole.start, inner.span.start))
  tail = flat_text(blocks, Span(inner.span.end, whole.end))
  Edit { span: whole, blocks: lines_of("{head}{inner.blocks.join("\n")}{tail}") }
}

// Returns what an edit counts as, which is only the text that differs.
pub fn difference(blocks: [Text], change: Edit) -> Edit? {
  var start = flat_offset(blocks, change.span.start), end = flat_offset(blocks, change.span.end)
  var was = flat_text(blocks, change.span).char_list(), now = change.blocks.join("\n").char_list()
  while was.first() is some(c) and now.first() == c {
    start += was.remove(0).utf8_size()
    now.remove(0)
  }

  while was.last() is some(c) and now.last() == c {
    end -= c.utf8_size()
    was.pop()
    now.pop()
  }

  if was.is_empty() and now.is_empty() { return none }
  span = Span(position_at(blocks, start), position_at(blocks, end))
  Edit { span, blocks: lines_of(now.map(c => "{c}").join("")) }
}
