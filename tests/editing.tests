import findbar { Edit, FindBar, Position, Span }
import ./helpers { at, finish, type_in }

// The reader started at "sat", and is on the second cat.
fn on_second_cat() -> FindBar {
  var bar = FindBar(["the cat", "sat on a cat", "cat nap"], Position(1, 0))
  type_in(edit bar, "cat")
  bar
}

test "the current match and the starting place move with their text" {
  var bar = on_second_cat()
  bar.apply(Edit { span: at(1, 0, 0), blocks: ["a cat", "it "] })
  expect bar.blocks() == ["the cat", "a cat", "it sat on a cat", "cat nap"]
  expect bar.current() == at(2, 12, 15) and bar.match_number() == 3 and bar.count() == :final(4)
  expect bar.cancel() == Position(2, 3)
}

test "a broken match gives way to the next one" {
  var bar = on_second_cat()
  bar.apply(Edit(each(at(1, 10, 10), at(1, 9, 12), at(1, 0, 12)), "x"))
  expect bar.current() == at(2, 0, 3) and bar.count() == :final(2)
}

test "joining blocks can make a match, and splitting one can break it" {
  var bar = FindBar(["ca", "t"])
  type_in(edit bar, "cat")
  bar.apply(Edit(Span(Position(0, 2), Position(1, 0)), ""))
  expect bar.current() == at(0, 0, 3) and bar.count() == :final(1)
  bar.apply(Edit { span: at(0, 1, 1), blocks: ["", ""] })
  expect bar.current() is none and bar.count() == :final(0)
}

test "erasing after an edit goes back to the same text, with a new count" {
  var bar = FindBar(["cow cat"])
  type_in(edit bar, "ca")
  bar.apply(Edit(at(0, 0, 0), "calf "))
  bar.set_query("c")
  expect bar.current() == at(0, 5, 6) and bar.count() == :final(3)
}

test "a starting place that was deleted goes to where its text was" {
  var bar = on_second_cat()
  bar.apply(Edit(Span(Position(0, 3), Position(2, 3)), ""))
  expect bar.blocks() == ["the nap"] and bar.cancel() == Position(0, 3)
}

test "an edit that's refused changes nothing" {
  var bar = on_second_cat()
  expect bar.apply(Edit(each(at(1, 0, 13), at(3, 0, 0), at(1, 2, 1)), "x")) fails _
  expect bar == on_second_cat()
}

test "a small edit to a long block leaves the count final" {
  var bar = FindBar(["cat ".repeat(10_000)], Position(0, 20_000))
  type_in(edit bar, "cat")
  offset = each(0, 20_000, 40_000)
  bar.apply(Edit(at(0, offset, offset), "cat"), allowance: 100)
  expect bar.count() == :final(10_001) and not bar.is_busy()
}

test "an edit that's larger than the allowance is counted in slices" {
  var bar = on_second_cat()
  bar.apply(Edit(at(0, 0, 0), "cat ".repeat(1000)), allowance: 100)
  expect bar.current() == at(1, 9, 12) and bar.count() is :provisional(_)
  finish(edit bar, 100)
  expect bar.count() == :final(1003) and bar.match_number() == 1002
}

test "a search gets to its end though the document changes in every call" {
  var bar = FindBar(List<Text>.filled(200, "nothing here") + ["cat"])
  bar.set_query("cat", allowance: 100)
  for _ in 0..100 { bar.apply(Edit(at(5, 0, 0), "."), allowance: 100) }
  expect bar.current() == at(200, 0, 3) and bar.count() == :final(1)
}

test "a long query keeps up with an edit in every call, given 25 units for each letter" {
  query = "needle in a haystack".repeat(each(1, 10))
  allowance = 25 * query.size
  var bar = FindBar(List<Text>.filled(50, "nothing here ".repeat(100)) + [query])
  bar.set_query(query, allowance)
  for call in 0..1000 {
    bar.apply(Edit(at(1, 1000, 1001), if call % 2 == 0 { "." } else { "," }), allowance)
  }

  expect bar.current() == at(50, 0, query.size) and bar.count() == :final(1)
}

test "a match that appears behind a search isn't missed" {
  var bar = FindBar(List<Text>.filled(200, "nothing here") + ["cat"])
  bar.set_query("cat", allowance: 100)
  bar.apply(Edit(at(2, 0, 0), "cat"), allowance: 100)
  finish(edit bar, 100)
  expect bar.current() == at(2, 0, 3)
}

test "a match that an edit makes doesn't inherit a shorter query's wrap notice" {
  var bar = FindBar(["cow cow"])
  type_in(edit bar, "c")
  bar.previous()
  type_in(edit bar, "a")
  bar.apply(Edit(at(0, 5, 6), "a"))
  expect bar.current() == at(0, 4, 6) and bar.wrap_notice() is none
}

test "a match that an edit makes isn't looked for backward, after a step that found nothing" {
  var bar = FindBar(["cat."])
  type_in(edit bar, "cat")
  _ = bar.replace("dog")
  bar.previous()
  bar.apply(Edit(at(0, 4, 4), "cat cat"))
  expect bar.current() == at(0, 4, 7) and bar.wrap_notice() is none
}
