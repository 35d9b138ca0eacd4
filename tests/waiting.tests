// An edit that leaves the matches where they were doesn't change where waiting steps end.

import findbar { Edit, FindBar }
import ./helpers { at, finish, long_document, searching }

fn counted(word: Str) -> FindBar {
  var bar = FindBar(long_document(word, [0, 50_000, 70_000]))
  bar.set_query(word)
  finish(edit bar, findbar.default_allowance)
  bar
}

test "changing the case of the match that's being left doesn't lose a Next" {
  (word, changed) = each(("кот", "Кот"), ("cat", "CAT"))
  var bar = counted(word)
  bar.next()
  bar.apply(Edit(at(0, 0, word.size), changed))
  finish(edit bar, findbar.default_allowance)
  expect bar.current() == at(50_000, 0, word.size) and bar.wrap_notice() is none
}

test "an edit between typing a letter and erasing it doesn't lose a step" {
  is_forward = each(false, true)
  var bar = counted("cat")
  if is_forward { bar.next() } else { bar.previous() }
  bar.set_query("cats")
  bar.apply(Edit(at(99_999, 0, 0), "."))
  bar.set_query("cat")
  finish(edit bar, findbar.default_allowance)
  expect bar.current() == at(if is_forward { 50_000 } else { 70_000 }, 0, 3)
  expect bar.wrap_notice() == if is_forward { none } else { :to_end }
}

test "one edit can rewrite several matches without losing a step among them" {
  is_forward = each(false, true)
  var bar = searching("cat, cat, cat", 5, "cat")
  if is_forward { bar.next(allowance: 1) } else { bar.previous(allowance: 1) }
  bar.apply(Edit(at(0, 0, 13), "CAT, CAT, CAT"), allowance: each(1, 1000))
  finish(edit bar, 1)
  expect bar.current() == if is_forward { at(0, 10, 13) } else { at(0, 0, 3) }
}

test "deleting the match that's being left doesn't take a Next past the one that follows it" {
  var bar = searching("Cat cat cat", 0, "cat")
  bar.set_whole_words(each(false, true))
  bar.next(allowance: 1)
  bar.apply(Edit(at(0, 0, 4), ""))
  expect bar.current() == at(0, 0, 3) and bar.wrap_notice() is none
}
