import ./model { double_quotes, single_quotes }

fn match_size(query: Str, text: Str, match_case: Bool) -> Size? {
  pattern = Pattern(query, Options { match_case })
  attempt = pattern.attempt(text.bytes, 0)
  if attempt.is_match and pattern.may_start_with(text.bytes[0]) { attempt.size } else { none }
}

test match_size {
  "cat", "Cats", false            => 3
  "cat", "Cats", true             => none
  "Cat", "Cats", true             => 3
  "cat", "ca", false              => none
  "éT", "Été", false              => 3
  "ete", "été", false             => none
  "οδοσ", "ΟΔΟΣ", false           => 8
  "οδοσ", "οδος", false           => 8
  "ß", "ẞ", false                 => 3
  "k", "\u{212a}", false          => 3
  "\u{212a}", "K", false          => 1
  "\u{10428}", "\u{10400}", false => 4
  "a.c", "abc", false             => none
}

test "a quote mark matches its group and no other character, or only itself if case is matched" {
  group = each(single_quotes, double_quotes)
  mark = each(group)
  (loose, exact) = (Pattern(mark, Options {}), Pattern(mark, Options { match_case: true }))
  for code in 0..=0x10_ffff {
    text = "{Char.of(u32(code)) else continue}"
    expect loose.attempt(text, 0).is_match == group.has(text)
    expect exact.attempt(text, 0).is_match == (text == mark)
  }
}

fn is_whole(head: Str, query: Str, tail: Str) -> Bool {
  pattern = Pattern(query, Options { whole_words: true })
  pattern.attempt("{head}{query}{tail}", head.size).is_match
}

test is_whole {
  "", "cat", ""         => true
  "a ", "cat", "'s"     => true
  "con", "cat", ""      => false
  "", "cat", "alog"     => false
  "", "c++", "11"       => true
  "ab", "c++", ""       => false
  "asp", ".net", ""     => true
  "", ".net", "work"    => false
  "a", " ", "b"         => true
  "", "c++", "\u{301}"  => false
  "e\u{301}", "cat", "" => false
}
