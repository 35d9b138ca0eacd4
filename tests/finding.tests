import findbar { FindBar, Position }
import ./helpers { at, finish, long_document, type_in }

fn pets() -> FindBar {
  FindBar(["Cat food", "a cow, a cat", "a cart, a cat"], Position(1, 0))
}

test "each letter moves to a match, and erasing it backs up" {
  var bar = pets()
  type_in(edit bar, "c")
  expect bar.current() == at(1, 2, 3) and bar.count() == :final(5)
  type_in(edit bar, "a")
  expect bar.current() == at(1, 9, 11) and bar.match_number() == 2
  type_in(edit bar, "r")
  expect bar.current() == at(2, 2, 5) and bar.count() == :final(1)
  bar.set_query("ca")
  expect bar.current() == at(1, 9, 11)
  bar.set_query("c")
  expect bar.current() == at(1, 2, 3)
  bar.set_query("")
  expect bar.current() is none and bar.place() == Position(1, 0) and bar.count() == :final(0)
}

test "erasing returns to the match that was stepped to, with no need to search" {
  var bar = pets()
  type_in(edit bar, "ca")
  bar.next()
  bar.set_query(each("cat", "coa", "scan"))
  bar.next()
  bar.set_query("ca", allowance: 1)
  expect bar.current() == at(2, 2, 4) and bar.count() == :final(4) and not bar.is_busy()
}

test "a letter that matches nothing leaves the reader at the last match" {
  var bar = pets()
  type_in(edit bar, "carp")
  expect bar.current() is none and bar.count() == :final(0) and bar.place() == Position(2, 2)
}

test "erasing from a pasted query searches from the starting place" {
  var bar = pets()
  bar.set_query("cart")
  bar.set_query("ca")
  expect bar.current() == at(1, 9, 11)
}

test "a wrap is noticed until the next step" {
  var bar = pets()
  type_in(edit bar, "foo")
  expect bar.current() == at(0, 4, 7) and bar.wrap_notice() == :to_start
  bar.set_query("cat")
  expect bar.wrap_notice() is none
  bar.previous()
  bar.previous()
  expect bar.current() == at(2, 10, 13) and bar.wrap_notice() == :to_end
  bar.previous()
  expect bar.wrap_notice() is none
}

test "a step that's queued doesn't clear a wrap notice, so a hurried reader still sees it" {
  var bar = FindBar(["cat cat {".".repeat(100)}"], Position(0, 8))
  bar.set_query("cat", allowance: 1)
  bar.next(allowance: 1)
  finish(edit bar, 1)
  expect bar.current() == at(0, 4, 7) and bar.wrap_notice() == :to_start
}

test "canceling goes back to the starting place, and accepting makes a new one" {
  var bar = pets()
  type_in(edit bar, "cart")
  expect bar.cancel() == Position(1, 0) and bar.query() == ""
  type_in(edit bar, "cart")
  expect bar.accept() == Position(2, 2) and bar.query() == ""
  type_in(edit bar, "cow")
  expect bar.cancel() == Position(2, 2)
}

test "accepting doesn't wait for the search" {
  var bar = FindBar(long_document("zebra", [10, 50, 90], size: 100))
  bar.set_query("zebra", allowance: 1)
  expect bar.accept() == Position(0, 0)
}

test "matching case moves on only from a match that no longer is one" {
  var bar = pets()
  type_in(edit bar, "cat")
  bar.previous()
  bar.set_match_case(true)
  expect bar.current() == at(1, 9, 12) and bar.count() == :final(2)
  bar.set_match_case(false)
  expect bar.current() == at(1, 9, 12) and bar.count() == :final(3)
}

test "a click starts the search again from there" {
  var bar = pets()
  type_in(edit bar, "cat")
  bar.move_to(Position(2, 0))
  expect bar.current() == at(2, 10, 13)
  expect bar.move_to(Position(3, 0)) fails :outside_document(_)
  expect bar.current() == at(2, 10, 13) and bar.cancel() == Position(2, 0)
}

test "a bar can't start outside its document, but the document may be empty" {
  expect FindBar(["a"], Position(0, 2)) fails :outside_document(_)
  var bar = FindBar([])
  bar.set_query("a")
  bar.next()
  expect bar.count() == :final(0) and not bar.is_busy()
}

test "the nearest match comes first, and the count follows in slices" {
  var bar = FindBar(List<Text>.filled(1000, "a needle."), Position(500, 0))
  bar.set_query("needle", allowance: 100)
  expect bar.current() == at(500, 2, 8) and bar.match_number() is none
  expect bar.count() is :provisional(found) and 1 <= found <= 10
  expect 100 <= finish(edit bar, 100) <= 200
  expect bar.count() == :final(1000) and bar.match_number() == 501
}

test "a match isn't shown as the 2nd of 1" {
  var bar = FindBar(["a.a....."])
  bar.set_query("a", allowance: each(1..8))
  bar.next(allowance: each(1..8))
  while bar.match_number() is none { bar.resume(1) }
  expect bar.match_number() == 2 and bar.count() is :provisional(2) | :final(2)
}

test "the largest allowance is fine" {
  var bar = pets()
  bar.set_query("cat", Int.max_value())
  expect bar.count() == :final(3)
}
