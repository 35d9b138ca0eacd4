// A half-typed word mustn't carry the reader past the whole word that they're after.

import findbar { Edit, FindBar, Position }
import ../src/model { Letter, Sentences, single_quotes }
import ./helpers { at, finish, searching, type_in }

test "each letter of a word is searched from the starting place, and erasing backs up" {
  var bar = searching(["and then a cat and an ant"], "a", whole_words: true)
  expect bar.current() == at(0, 9, 10)
  type_in(edit bar, "n")
  expect bar.current() == at(0, 19, 21)
  type_in(edit bar, "d")
  expect bar.current() == at(0, 0, 3) and bar.match_number() == 1 and bar.count() == :final(2)
  expect bar.wrap_notice() is none
  bar.set_query("an")
  expect bar.current() == at(0, 19, 21)
  bar.set_query("a")
  expect bar.current() == at(0, 9, 10)
}

test "a half-typed word with no match leaves the reader where it was searched from" {
  var bar = searching(["apple or a pear"], "", whole_words: true)
  bar.fold(1, at(0, 6, 15))
  type_in(edit bar, "a")
  expect bar.place() == Position(0, 9) and bar.sections_to_unfold() == [1]
  type_in(edit bar, "p")
  expect bar.place() == Position(0, 0) and bar.sections_to_unfold() == []
  bar.set_query("a p")
  expect bar.place() == Position(0, 9) and bar.sections_to_unfold() == [1]
}

const cats = "cats cat cats cat cats"

test "a word goes on from a shorter one only once the reader has stepped" {
  var bar = searching([cats], "", whole_words: true)
  for letter in ["c", "a"] {
    type_in(edit bar, letter)
    expect bar.current() is none and bar.count() == :final(0)
  }

  type_in(edit bar, "t")
  expect bar.current() == at(0, 5, 8)
  type_in(edit bar, "s")
  expect bar.current() == at(0, 0, 4)
  bar.set_query("cat")
  expect bar.current() == at(0, 5, 8)
  bar.next()
  expect bar.current() == at(0, 14, 17)
  type_in(edit bar, "s")
  expect bar.current() == at(0, 18, 22) and bar.match_number() == 3 and bar.count() == :final(3)
}

test "replacing and skipping choose a place too" {
  var bar = searching([cats], "cat", whole_words: true, is_typed: true)
  if each(true, false) { _ = bar.replace("dog") } else { bar.skip() }
  type_in(edit bar, "s")
  expect bar.current() == at(0, 18, 22)
}

test "a choice lasts through edits, erasing and changes of option" {
  var bar = searching([cats], "cat", whole_words: true, is_typed: true)
  bar.next()
  type_in(edit bar, "x")
  bar.apply(Edit(at(0, 22, 22), "."))
  bar.set_match_case(true)
  bar.set_query("cat")
  for is_on in [false, true] { bar.set_whole_words(is_on) }
  type_in(edit bar, "s")
  expect bar.current() == at(0, 18, 22)
}

test "a longer word doesn't inherit the choice" {
  var bar = searching(["ant a a ant an ant"], "a", whole_words: true)
  bar.next()
  type_in(edit bar, "nt")
  expect bar.current() == at(0, 8, 11)
}

test "a step with no match to step from chooses nothing" {
  allowance = each(1, 1000)
  var bar = searching(["cats dog cats"], "", whole_words: true)
  bar.set_query("cat", allowance)
  bar.next(allowance)
  finish(edit bar, allowance)
  bar.apply(Edit(at(0, 5, 8), "cat"))
  expect bar.current() == at(0, 5, 8)
  type_in(edit bar, "s")
  expect bar.current() == at(0, 0, 4)
}

test "steps that had to wait choose a place, even if they cancel out" {
  (steps_back, expected) = each((false, at(0, 18, 22)), (true, at(0, 9, 13)))
  var bar = searching([cats], "", whole_words: true)
  bar.set_query("cat", allowance: 1)
  bar.next(allowance: 1)
  if steps_back { bar.previous(allowance: 1) }
  expect bar.current() is none
  finish(edit bar, 1)
  type_in(edit bar, "s")
  expect bar.current() == expected
}

test "a typed accent goes back to the word that was passed over, even after a step" {
  var bar = searching(["e\u{301} e e e\u{301}"], "e", whole_words: true)
  bar.next()
  type_in(edit bar, "\u{301}")
  expect bar.current() == at(0, 0, 3)
}

test "a typed quote goes back to a word that has a letter for its mark, as pasting does" {
  word = "п{each("\u{2bb}", "\u{2bc}")}ять"
  text = "{word} п п' п'ять"
  is_added = each(false, true)
  var bar = searching([if is_added { "." } else { text }], "", whole_words: true)
  if is_added { bar.apply(Edit(at(0, 0, 1), text)) }
  type_in(edit bar, "п")
  expect bar.current() == at(0, 11, 13)
  mark = each(single_quotes)
  type_in(edit bar, mark)
  expect bar.current() == at(0, 14, 17)
  type_in(edit bar, "ять")
  expect bar.current() == at(0, 0, 10) and bar.count() == :final(2)
  bar.set_query("п{mark}")
  expect bar.current() == at(0, 14, 17)
}

test "a word goes on from a quote once the reader has stepped" {
  var bar = searching(["a\u{2bc}b a' a'b a'b"], "a'", whole_words: true, is_typed: true)
  bar.next()
  type_in(edit bar, "b")
  expect bar.current() == at(0, 8, 11)
}

test "no single quote lengthens a word in a document that has never had a letter for one" {
  found = searching(["so it’s"], "it{each(single_quotes)}", whole_words: true, is_typed: true)
  expect found.place() == Position(0, 3)
  bar = searching(["so it is"], "it{each(single_quotes)}", whole_words: true, is_typed: true)
  expect bar.current() is none and bar.place() == Position(0, 3)
}

test "with case matched, only the marks that are letters lengthen a word" {
  (mark, offset) = each(("'", 3), ("’", 3), ("\u{2bc}", 0))
  var bar = searching(["so it is \u{2bc}"], "", whole_words: true)
  bar.set_match_case(true)
  type_in(edit bar, "it{mark}")
  expect bar.current() is none and bar.place() == Position(0, offset)
}

type Phrase = List<(Letter, u8)> where it.size <= 4

test "typing a query ends on the same match as pasting it, whatever the options and allowances" (
  sentences: Sentences,
  start: u8,
  phrase: Phrase,
) {
  blocks = model.blocks_of_words(sentences)
  var bar = FindBar(blocks, model.position_in(blocks, start))
  bar.set_whole_words(each(false, true))
  bar.set_match_case(each(false, true))
  var pasted = copy bar
  for (letter, slice) in phrase { bar.set_query(bar.query() + letter.spelling, Int(slice) + 1) }
  finish(edit bar, 1)
  pasted.set_query(bar.query())
  expect bar.current() == pasted.current() and bar.wrap_notice() == pasted.wrap_notice()
}

// Generated documents seldom have a word with a letter for its quote before its half-typed match.
test "every short query with quotes ends on the same match, typed or pasted, from any start" {
  letters = ["a", " ", "'", "\u{2bc}"]
  text = letters.flat_map(a => letters.flat_map(b => letters.map(c => "{a}{b}{c}"))).join(" ")
  query = "{each(letters)}{each(letters)}{each(letters)}"
  match_case = each(false, true)
  for start in 0..=text.size {
    if not text.is_boundary(start) { continue }
    var bar = FindBar([text], Position(0, start))
    bar.set_whole_words(true)
    bar.set_match_case(match_case)
    var pasted = copy bar
    type_in(edit bar, query)
    pasted.set_query(query)
    expect bar.current() == pasted.current() and bar.wrap_notice() == pasted.wrap_notice()
  }
}
