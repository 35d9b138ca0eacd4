// An accent can be stored as a character of its own, after its letter.

import findbar { Edit, FindBar, Position, Span }
import unicode
import ./helpers { at, replace_all, searching, type_in }

const acute = "\u{301}"

test "a match doesn't stop between a letter and its accent" {
  var bar = searching(["cafe{acute} or cafe"], "cafe")
  bar.set_match_case(each(false, true))
  expect bar.current() == at(0, 10, 14) and bar.count() == :final(1)
  expect bar.highlights(at(0, 0, 14)) == [at(0, 10, 14)]
  if each(true, false) { bar.next() } else { bar.previous() }
  expect bar.current() == at(0, 10, 14)
  replace_all(edit bar, "bar")
  expect bar.blocks() == ["cafe{acute} or bar"]
}

test "a query with the accent finds the word, whether it's pasted or typed" {
  var bar = FindBar(["cafe{acute} or cafe"])
  if each(true, false) { bar.set_query("cafe{acute}") } else { type_in(edit bar, "cafe{acute}") }
  expect bar.current() == at(0, 0, 6) and bar.count() == :final(1)
}

test "typing an accent goes back to the word that its bare letter passed over" {
  allowance = each(1, 1000)
  var bar = FindBar(["k{acute}kk{acute}"])
  bar.set_query("k", allowance)
  bar.set_query("k{acute}", allowance)
  expect bar.current() == at(0, 0, 3) and bar.wrap_notice() is none
  bar.set_query("k")
  expect bar.current() == at(0, 3, 4)
}

test "adding an accent breaks the match before it, and removing one makes a match" {
  var bar = searching(["cafe cafe"], "cafe")
  bar.apply(Edit(at(0, 4, 4), acute))
  expect bar.current() == at(0, 7, 11) and bar.match_number() == 1 and bar.count() == :final(1)
  bar.apply(Edit(at(0, 4, 6), ""))
  expect bar.current() == at(0, 5, 9) and bar.match_number() == 2 and bar.count() == :final(2)
}

test "deleting what's between an offer and an accent breaks the offer" {
  is_break = each(true, false)
  var bar = if is_break { FindBar(["e e", "{acute}e"]) } else { FindBar(["e e.{acute}e"]) }
  bar.set_query("e")
  _ = bar.replace("o")
  bar.apply(Edit(Span(Position(0, 3), if is_break { Position(1, 0) } else { Position(0, 4) }), ""))
  expect bar.current() == at(0, 5, 6) and bar.count() == :final(1)
}

test "an accent is seen after the longest match that a query can have" {
  letter = "\u{10428}"
  var bar = searching(["{letter}{letter}"], letter)
  bar.apply(Edit(at(0, 4, 4), acute))
  expect bar.current() == at(0, 6, 10) and bar.count() == :final(1)
  bar.apply(Edit(at(0, 4, 6), ""))
  expect bar.count() == :final(2)
}

fn count_in(text: Str, query: Str) -> Int {
  :final(count) = searching([text], query).count() else never
  count
}

test count_in {
  "e\u{2ff}", "e"               => 1
  "e\u{300}", "e"               => 0
  "e\u{36f}", "e"               => 0
  "e\u{370}", "e"               => 1
  "e\u{323}\u{302}", "e\u{323}" => 0
  "\u{3b1}\u{345}", "\u{3b1}"   => 0  // This accent folds to an iota.
  "\u{3b1}\u{3b9}", "\u{3b1}"   => 1
  "\u{e9}", "e\u{301}"          => 0
  "e\u{301}", "\u{e9}"          => 0
  "\u{915}\u{93f}", "\u{915}"   => 1  // Hindi
  "\u{e01}\u{e34}", "\u{e01}"   => 1  // Thai
}

test "typing an iota goes back to a subscript iota, as pasting does" {
  text = "\u{3b1}\u{345} \u{3b1} \u{3b1}\u{3b9}"
  is_added = each(false, true)
  var bar = FindBar([if is_added { "." } else { text }])
  if is_added { bar.apply(Edit(at(0, 0, 1), text)) }
  bar.set_whole_words(each(false, true))
  query = "\u{3b1}{each("\u{3b9}", "\u{399}", "\u{1fbe}")}"
  if each(true, false) { bar.set_query(query) } else { type_in(edit bar, query) }
  expect bar.current() == at(0, 0, 4) and bar.count() == :final(2)
}

test "an iota is typed like any letter after a step, or if there's no subscript iota" {
  var stepped = searching(["\u{3b1}\u{345} \u{3b1} \u{3b1}\u{3b9}"], "\u{3b1}")
  stepped.next()
  type_in(edit stepped, "\u{3b9}")
  expect stepped.current() == at(0, 8, 12)

  var plain = searching([". \u{3b1}"], "\u{3b1}")
  type_in(edit plain, "\u{3b9}")
  expect plain.current() is none and plain.place() == Position(0, 2)
}

test "only the subscript iota matches both an accent and a character that isn't one" {
  pairs = unicode.case_pairs().chunks(2).filter(pair => pair.any(code => 0x300 <= code <= 0x36f))
  expect not pairs.is_empty() and pairs.all(pair => pair.has(0x345))
}
