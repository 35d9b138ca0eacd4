import ./model

test is_word_character {
  'a'         => true
  '_'         => true
  '7'         => true
  '\''        => false
  '-'         => false
  'é'         => true
  'я'         => true
  '한'        => true
  '\u{301}'   => true  // An accent
  '\u{940}'   => true  // A Hindi vowel
  '\u{967}'   => true  // A Hindi digit
  '\u{20e3}'  => true  // An enclosing mark
  '\u{10428}' => true  // A Deseret letter
  '\u{ad}'    => true
  '\u{200c}'  => true
  '\u{200d}'  => true
  '\u{200b}'  => false  // A space of no width
  '²'         => false
  '\u{203f}'  => false  // This joins words as an underscore does, but isn't one.
  '\u{fe00}'  => false
  '\u{fe0f}'  => false
  '買'        => false
  '々'        => false
  'を'        => false
  'ユ'        => false
  'ー'        => false
  '\u{e34}'   => false  // A Thai vowel
  '\u{e51}'   => false  // A Thai digit
  '\u{e81}'   => false  // Lao
  '\u{1780}'  => false  // Khmer
  '\u{1000}'  => false  // Myanmar
}

// A word mustn't end in one case where it goes on in another.
test "every character is classed as the model has it, and as its other cases are" {
  for code in 0..=0x10_ffff {
    c = Char.of(u32(code)) else continue
    expect is_word_character(c) == model.is_word_character(c)
    expect is_word_character(c) == is_word_character(unicode.fold_char(c))
  }
}

test "a place is inside a word only between two word characters, of any size" {
  chars = ["", "a", " ", "é", "«", "क", "買", "\u{10428}", "\u{1f600}"]
  text = "{each(chars)}{each(chars)}{each(chars)}"
  for offset in 0..=text.size {
    expected = text.is_boundary(offset) and model.is_inside_word(text[..offset], text[offset..])
    expect is_inside_word(text.bytes, offset) == expected
  }
}
