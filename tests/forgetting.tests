// An earlier query, and its pass, are only remembered while the reader could erase back to it.

import ./helpers { at, replace_all, searching }

test "a finished pass doesn't come back after an unrelated query" {
  var bar = searching(["cat horse cat horse"], "cat")
  replace_all(edit bar, "pig")
  bar.set_query("horse")
  replace_all(edit bar, "cat")
  bar.set_query("cat")
  expect bar.pass_status() is none and bar.current() == at(0, 4, 7)
  expect bar.match_number() == 1 and bar.count() == :final(2)
  replace_all(edit bar, "hen")
  expect bar.blocks() == ["pig hen pig hen"]
}

test "a pass is kept by a query that only adds characters, and by no other" {
  (other, is_kept) = each(("horse", false), ("Cats", false), ("tacos", false), ("cart", true))
  var bar = searching(["cat cat cat horse cart"], "cat")
  for _ in 0..2 { bar.skip() }
  for query in [other, "cat"] { bar.set_query(query) }
  expect (bar.pass_status() is not none) == is_kept
  expect bar.current() == if is_kept { at(0, 8, 11) } else { at(0, 0, 3) }
  replace_all(edit bar, "hen")
  expect bar.blocks() == [if is_kept { "cat cat hen horse cart" } else { "hen hen hen horse cart" }]
}

test "queries are compared by whole characters, and not by bytes" {
  var bar = searching(["\u{e9} \u{e9}"], "\u{e9}")
  bar.skip()
  for query in ["\u{c3}\u{a9}", "\u{e9}"] { bar.set_query(query) }
  expect bar.pass_status() is none and bar.current() == at(0, 0, 2)
}

test "replacing under a longer query ends a pass, and keeps its place" {
  var bar = searching(["cat cats"], "cat", whole_words: true)
  replace_all(edit bar, "pig")
  bar.set_query("cats")
  replace_all(edit bar, "cat")
  bar.set_query("cat")
  expect bar.pass_status() is none and bar.current() == at(0, 4, 7)
  replace_all(edit bar, "hen")
  expect bar.blocks() == ["pig hen"]
}

test "a pass outlasts a skip under a longer query, or a replacement that finds nothing" {
  (longer, is_replaced) = each(("cart", true), ("cart", false), ("catz", true))
  var bar = searching(["cat cat cart"], "cat")
  bar.skip()
  bar.set_query(longer)
  has_replaced = is_replaced and bar.replace("van") is not none
  bar.skip()
  bar.set_query("cat")
  expect bar.current() == at(0, 4, 7) and (bar.pass_status() is none) == has_replaced
}
