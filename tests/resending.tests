// Many editors report a change by sending the whole paragraph.

import findbar { Edit, FindBar, PassStatus, Position, Span }
import ./helpers { at, replace_all, searching }

test "a block that's sent back after a replacement leaves the pass where it was" {
  var bar = searching(["cat cat cat"], "cat")
  _ = bar.replace("dog")
  bar.apply(Edit(at(0, 0, 11), "dog cat cat"))
  expect bar.current() == at(0, 4, 7)
  expect bar.pass_status() == PassStatus { replaced: 1, is_finished: false }
  replace_all(edit bar, "dog")
  expect bar.blocks() == ["dog dog dog"]
}

test "a letter that's sent with its whole block moves the reader along with their text" {
  var bar = searching(["one cat two cat"], "cat", offset: 8)
  bar.apply(Edit(at(0, 0, 15), "ones cat two cat"))
  expect bar.current() == at(0, 13, 16) and bar.match_number() == 2 and bar.count() == :final(2)
  expect bar.cancel() == Position(0, 9)
}

test "a pass offers the new text in a block that's sent again, and not its own" {
  var bar = searching(["cat cat"], "cat")
  _ = bar.replace("catcat")
  bar.apply(Edit(at(0, 0, 10), "catcat cat and cat"))
  expect bar.current() == at(0, 7, 10)
  replace_all(edit bar, "catcat")
  expect bar.blocks() == ["catcat catcat and catcat"]
  expect bar.pass_status() == PassStatus { replaced: 3, is_finished: true }
}

test "a block that's sent whole can make a pass miss a match, and an exact span doesn't" {
  (change, text, replaced) =
    each((Edit(at(1, 0, 11), "the cat"), "the cat", 2), (Edit(at(1, 4, 8), ""), "the dog", 3))
  var bar = searching(["cat", "the cow cat", "cat"], "cat")
  _ = bar.replace("dog")
  bar.apply(change)
  replace_all(edit bar, "dog")
  expect bar.blocks() == ["dog", text, "dog"] and bar.pass_status()?.replaced == replaced
}

test "it can make a pass offer a word that it inserted, and an exact span doesn't" {
  (change, text) = each((Edit(at(0, 0, 12), "cats"), "catss"), (Edit(at(0, 0, 8), ""), "cats"))
  var bar = searching(["catalog cat"], "cat", offset: 8)
  _ = bar.replace("cats")
  bar.apply(change)
  replace_all(edit bar, "cats")
  expect bar.blocks() == [text]
}

test "text is compared by whole characters, and across blocks" {
  var bar = FindBar(["n\u{e9} cat", "cat"], Position(1, 0))
  bar.set_query("cat")
  bar.apply(Edit { span: Span(Position(0, 0), Position(1, 3)), blocks: ["n\u{e8}", "cat", "cat"] })
  expect bar.current() == at(2, 0, 3) and bar.match_number() == 2 and bar.count() == :final(2)
  expect bar.cancel() == Position(2, 0)
}

test "everything from the first difference to the last is new text" {
  var bar = searching(["so a cat b"], "cat", offset: 5)
  bar.apply(Edit(at(0, 0, 10), "so x cat y"))
  expect bar.current() == at(0, 5, 8) and bar.cancel() == Position(0, 3)
}

test "a fold outlasts its block's being sent again" {
  var bar = searching(["cat, a cat."], "cat")
  bar.fold(1, at(0, 5, 10))
  bar.apply(Edit(at(0, 0, 11), "cat, a cat!"))
  expect bar.highlights(at(0, 0, 11)) == [at(0, 0, 3)]
}

test "a small change in a long block that's sent again leaves the count final" {
  text = "cat ".repeat(10_000)
  var bar = searching([text], "cat")
  bar.apply(Edit(at(0, 0, text.size), text + "cat"), allowance: 100)
  expect bar.count() == :final(10_001) and not bar.is_busy()
}

test "a bad span is refused even if its text is unchanged" {
  var bar = searching(["n\u{e9}"], "n")
  expect bar.apply(Edit(at(0, 0, 4), "n\u{e9}")) fails :outside_document(_)
  expect bar.apply(Edit(at(0, 2, 2), "")) fails :inside_character(_)
  expect bar.apply(Edit(at(0, 1, 0), "")) fails :backward_span(_)
}

test "a replacement that the bar makes isn't trimmed" {
  text = each("cat", "cats", "cab")
  var bar = searching(["cat"], "cat", offset: 1)
  expect bar.replace(text) == Edit(at(0, 0, 3), text)
  expect bar.pass_status()?.is_finished == true and bar.cancel() == Position(0, 0)
}
