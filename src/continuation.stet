// Decides which remembered query a new one goes on from.

import unicode
import ./options { Options }
import ./pattern { is_accent_at }
import ./quotes { straight_quote }
import ./search { Search }
import ./words { is_word_character }

// Says whether a query is searched from an earlier one's place. It has to start with that one, so
// that it has no match in the text that the earlier search passed over.
//
// The exception is text that ran on into an accent, or into the rest of a word, if the query runs
// on in the same way. A typed accent always goes back for such text. Any other character does too,
// unless the reader chose the earlier place by stepping, replacing or skipping.
pub fn can_go_on_from(earlier: Search, query: Str, options: Options, seen: Seen) -> Bool {
  added = query.strip_prefix(earlier.query) else return false
  if is_accent_at(added.bytes, 0) { return false }
  if earlier.is_chosen { return true }

  var head: Str = earlier.query, tail = added
  last = head.next_back() else return true
  next = tail.next_char() else return true
  is_half_typed = options.whole_words
    and may_match_word_character(last, options, seen)
    and may_match_word_character(next, options, seen)
  not is_half_typed and not may_match_accent(next, options, seen)
}

fn may_match_word_character(c: Char, options: Options, seen: Seen) -> Bool {
  is_any_single_quote = not options.match_case and straight_quote(c) == '\''
  if is_any_single_quote { seen.letter_quote } else { is_word_character(c) }
}

fn may_match_accent(c: Char, options: Options, seen: Seen) -> Bool {
  seen.subscript_iota and not options.match_case and unicode.fold_char(c) == '\u{3b9}'
}

// Remembers which of a few rare characters a document has ever had. With case ignored, each is
// matched by a character of another kind, so a query alone can't say what its matches look like.
pub type Seen {
  // The subscript iota of ancient Greek is the only accent that folds to a letter.
  subscript_iota: Bool = false,

  // Two of the single quote marks are letters, so they join a word where the others would end it.
  letter_quote: Bool = false,
}

pub fn Seen.new(blocks: [Text]) -> Seen {
  var seen = Seen {}
  seen.add(blocks)
  seen
}

// This reads a whole document when a bar opens, so it first rules out a block by a leading byte.
pub fn Seen.add(edit self, blocks: [Text]) {
  for text in blocks {
    if text.bytes.find(0xcd) is not none and text.contains("\u{345}") { @subscript_iota = true }
    if text.bytes.find(0xca) is not none
        and (text.contains("\u{2bb}") or text.contains("\u{2bc}")) {
      @letter_quote = true
    }
  }
}
