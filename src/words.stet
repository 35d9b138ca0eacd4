// Says where the words are, for a search that wants whole ones. It only ever reads a few bytes on
// each side of a place, so a long word costs no more than a short one.

import unicode
import ./meaning { is_word_code, splits_word, word_character_size }

// Says that there's a word character on each side of an offset.
pub fn is_inside_word(text: [u8], offset: Size) -> Bool {
  claim result == splits_word(text, offset)

  word_size_at(text, offset) > 0 and any size in 1..=4 { word_size_at(text, offset - size) == size }
}

// Returns the size of the word character that starts at an offset, or 0 if none does.
fn word_size_at(text: [u8], offset: Int) -> Size {
  claim result == word_character_size(text, offset)

  (c, size) = text.decode_char(offset) else return 0
  prove Int(c) == utf8_point(text, offset)
  if is_word_character(c) { size } else { 0 }
}

pub fn is_word_character(c: Char) -> Bool {
  claim result == is_word_code(Int(c))

  if c is '\u{fe00}'..='\u{fe0f}' { return false }  // The variation selectors belong to emoji.

  // The soft hyphen, the non-joiner and the joiner can't be seen, so they mustn't end a word.
  c is '_' | '\u{ad}' | '\u{200c}' | '\u{200d}'
    or (is_letter_digit_or_mark(c) and not is_written_without_spaces(c))
}

fn is_letter_digit_or_mark(c: Char) -> Bool {
  match unicode.category(c) {
    :uppercase_letter | :lowercase_letter | :titlecase_letter => true
    :modifier_letter | :other_letter | :decimal_number => true
    :nonspacing_mark | :spacing_mark | :enclosing_mark => true
    else => false
  }
}

fn is_written_without_spaces(c: Char) -> Bool {
  match c {
    // Only Han and kana use these, as in ユーザー, but they have no script of their own.
    '\u{3006}' | '\u{3031}'..='\u{3035}' | '\u{303c}' | '\u{3099}' | '\u{309a}' => true
    '\u{30fc}' | '\u{ff70}' | '\u{ff9e}' | '\u{ff9f}' => true
    else => unicode.script(c) is :han | :hiragana | :katakana | :thai | :lao | :khmer | :myanmar
  }
}
