// With whole words on, a match can't begin or end between two word characters.

import findbar { Edit, FindBar, PassStatus, Position, Span }
import ../src/model { Sentences }
import ./helpers { at, finish, replace_all, searching }

const cats = "The cat, a catalog, concat, cat_1, cat2, cat's and Cat-like."

test "only whole words are counted, highlighted and stepped to, with either case option" {
  var bar = searching([cats], "cat", whole_words: true)
  expect bar.count() == :final(3) and bar.current() == at(0, 4, 7)
  expect bar.highlights(at(0, 0, cats.size)) == [at(0, 4, 7), at(0, 41, 44), at(0, 51, 54)]
  bar.next()
  expect bar.current() == at(0, 41, 44)
  bar.set_match_case(true)
  expect bar.count() == :final(2) and bar.whole_words
}

test "only whole words are replaced" {
  var bar = searching([cats], "cat", whole_words: true)
  replace_all(edit bar, "dog")
  expect bar.blocks() == ["The dog, a catalog, concat, cat_1, cat2, dog's and dog-like."]
}

fn only_match(query: Str, text: Str) -> (Size, Size) {
  bar = searching([text], query, whole_words: true)
  expect bar.count() == :final(1)
  Span { start, end } = bar.current() else never
  (start.offset, end.offset)
}

test only_match {
  "c++", "c++11 abc++"             => (0, 3)
  ".net", "asp.net .network"       => (3, 7)
  "cat", "\u{e9}cat cat\u{e9} cat" => (12, 15)
  "iphone", "新しいiPhoneを買う"   => (9, 15)
  "買", "新しいiPhoneを買う"       => (18, 21)
  "कम", "कमी कम"                   => (10, 16)
  "cat", "\u{26a0}\u{fe0f}cat"     => (6, 9)
  "can", "can't"                   => (0, 3)
  "id", "ユーザーID"               => (12, 14)
  "買", "買\u{301}買"              => (5, 8)
}

test "a soft hyphen doesn't end a word, and matches only itself" {
  text = "cat\u{ad}alog cat"
  var bar = searching([text], "cat", whole_words: true)
  expect bar.current() == at(0, 10, 13) and bar.count() == :final(1)
  expect searching([text], each("alog", "catalog"), whole_words: true).count() == :final(0)
  expect searching([text], "cat").count() == :final(2)
  replace_all(edit bar, "dog")
  expect bar.blocks() == ["cat\u{ad}alog dog"]
}

test "a non-joiner or a joiner doesn't end a word" {
  expect only_match("می", "می{each("\u{200c}", "\u{200d}")}روم می") == (14, 18)
}

test "the word joiner and the direction marks end a word" {
  mark = each("\u{2060}", "\u{200e}", "\u{200f}")
  bar = searching(["cat{mark}alog cat"], "cat", whole_words: true)
  expect bar.current() == at(0, 0, 3) and bar.count() == :final(2)
}

test "an invisible character inside a word never begins or ends a match" (
  sentences: Sentences,
  pick: u8,
) {
  blocks = model.blocks_of_words(sentences)
  Position { block, offset } = model.position_in(blocks, pick)
  (head, tail) = (blocks[block][..offset], blocks[block][offset..])
  if not model.is_inside_word(head, tail) { return }
  unseen = each(model.invisible_joiners)
  text = "{head}{unseen}{tail}"
  bar = searching([text], each(head, tail), whole_words: true)
  expect bar.highlights(at(0, 0, text.size)).all(found => {
    found.end.offset != head.size and found.start.offset != head.size + unseen.size
  })
}

test "an edit beside a match breaks it or makes it" {
  var bar = searching(["cat cat"], "cat", whole_words: true)
  bar.apply(Edit(at(0, 3, 3), "s"))
  expect bar.current() == at(0, 5, 8) and bar.match_number() == 1 and bar.count() == :final(1)
  bar.apply(Edit(at(0, 3, 4), ""))
  expect bar.current() == at(0, 4, 7) and bar.match_number() == 2 and bar.count() == :final(2)
}

test "an edit beside a match that leaves it whole leaves the reader on it" {
  var bar = searching(["cat cat"], "cat", whole_words: true)
  bar.apply(Edit(at(0, 3, 3), "'s"))
  bar.apply(Edit(at(0, 0, 0), "a "))
  expect bar.current() == at(0, 2, 5) and bar.count() == :final(2)
}

test "joining blocks breaks a whole word, and splitting them makes one" {
  var bar = searching(["bob", "cat"], "cat", whole_words: true)
  bar.apply(Edit(Span(Position(0, 3), Position(1, 0)), ""))
  expect bar.current() is none and bar.count() == :final(0)
  bar.apply(Edit { span: at(0, 3, 3), blocks: ["", ""] })
  expect bar.current() == at(1, 0, 3) and bar.match_number() == 1 and bar.count() == :final(1)
}

test "changing the option moves on only from a match that no longer is one, and ends a pass" {
  var bar = searching(["catalog cat cat"], "cat")
  expect bar.current() == at(0, 0, 3) and bar.match_number() == 1 and bar.count() == :final(3)
  bar.set_whole_words(true)
  expect bar.current() == at(0, 8, 11) and bar.match_number() == 1 and bar.count() == :final(2)
  bar.set_whole_words(false)
  expect bar.current() == at(0, 8, 11) and bar.match_number() == 2 and bar.count() == :final(3)
  _ = bar.replace("dog")
  bar.set_whole_words(false)
  expect bar.pass_status()?.replaced == 1 and bar.current() == at(0, 12, 15)
  bar.set_whole_words(true)
  expect bar.pass_status() is none
  expect bar.current() == at(0, 12, 15) and bar.match_number() == 1 and bar.count() == :final(1)
}

test "the option is off to begin with, and lasts through canceling and accepting" {
  expect not FindBar([cats]).whole_words
  var bar = searching([cats], "cat", whole_words: true)
  _ = if each(true, false) { bar.cancel() } else { bar.accept() }
  bar.set_query("cat")
  expect bar.whole_words and bar.count() == :final(3)
}

test "a replacement can break its neighbor's match" {
  var bar = searching(["c++c++ c++"], "c++", whole_words: true)
  expect bar.count() == :final(3)
  replace_all(edit bar, "go")
  expect bar.blocks() == ["goc++ go"]
  expect bar.pass_status() == PassStatus { replaced: 2, is_finished: true }
}

test "a neighbor counts even if it's outside the viewport or folded" {
  var bar = searching(["concat cat cats"], "cat", whole_words: true)
  expect bar.highlights(at(0, 3, 14)) == [at(0, 7, 10)]
  bar.fold(1, at(0, 0, 3))
  bar.fold(2, at(0, 14, 15))
  expect bar.highlights(at(0, 0, 15)) == [at(0, 7, 10)]
}

test "a word of a million letters is searched in slices" {
  var bar = FindBar(["a".repeat(1_000_000) + " a"])
  bar.set_whole_words(true)
  bar.set_query("a", allowance: 1000)
  expect bar.is_busy() and bar.current() is none

  // Each letter costs two units, once to find the match and once to count it.
  expect 3990 <= finish(edit bar, 1000) <= 4010
  expect bar.current() == at(0, 1_000_001, 1_000_002)
  expect bar.match_number() == 1 and bar.count() == :final(1)
}

test "a small edit in the middle of a long word leaves the count final" {
  var bar = searching(["a".repeat(10_000)], "a", whole_words: true)
  bar.apply(Edit(at(0, 5000, 5000), " a "), allowance: 100)
  expect bar.count() == :final(1)
  finish(edit bar, 100)
  expect bar.current() == at(0, 5001, 5002)
}
