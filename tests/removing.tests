// Removing or rewriting the reader's match doesn't close the section that they're looking at.

import findbar { Edit, FindBar, Position, Span }
import ./helpers { at, type_in }

// Section 1 hides all of the second block.
fn on_butter(text: Str) -> FindBar {
  var bar = FindBar(["Tips", text])
  bar.fold(1, at(1, 0, text.size))
  if each(true, false) { bar.set_query("butter") } else { type_in(edit bar, "butter") }
  bar
}

test "replacing a word with nothing leaves its section open, wherever it was" {
  var bar = on_butter(each("brown butter", "butter brown", "brown butter sauce"))
  _ = bar.replace("")
  expect bar.sections_to_unfold() == [1]
  _ = bar.accept()
  bar.set_query("brown")
  expect bar.current() is not none and bar.sections_to_unfold() == []
}

test "a section that was only beside the match doesn't open" {
  var bar = FindBar(["Tips", "brown butter"])
  bar.fold(1, at(1, 0, 6))
  bar.set_query("butter")
  expect bar.sections_to_unfold() == []

  // After the replacement, the two sections hide the same text.
  is_nested = each(false, true)
  if is_nested { bar.fold(2, at(1, 0, 12)) }
  _ = bar.replace("")
  expect bar.sections_to_unfold() == if is_nested { [2].list() } else { [] }
}

test "deleting the match a letter at a time leaves its section open" {
  var bar = on_butter("brown butter")
  for offset in reverse 6..12 {
    bar.apply(Edit(at(1, offset, offset + 1), ""))
    expect bar.sections_to_unfold() == [1]
  }
}

test "rewriting the match leaves its section open, even if the edit begins outside it" {
  var bar = on_butter("butter sauce")
  bar.apply(each(Edit(at(1, 0, 12), "olive oil"), Edit {
    span: Span(Position(0, 0), Position(1, 6)),
    blocks: ["Hints", "oil"],
  }))

  expect bar.sections_to_unfold() == [1]
}

test "the section stays open through typing and erasing, and closes at a match elsewhere" {
  var bar = on_butter("brown butter")
  type_in(edit bar, "z")
  bar.apply(Edit(at(1, 6, 12), ""))
  for query in ["butter", "buttery"] {
    bar.set_query(query)
    expect bar.sections_to_unfold() == [1]
  }

  bar.apply(Edit(at(0, 0, 0), "buttery"))
  expect bar.current() == at(0, 0, 7) and bar.sections_to_unfold() == []
}

test "a section with no text left is forgotten, and its number can be used again" {
  var bar = on_butter("butter")
  _ = bar.replace("")
  expect bar.sections_to_unfold() == []
  bar.fold(1, at(0, 0, 4))
  expect bar.sections_to_unfold() == []
}

test "a section that's folded again stays open, unless it now hides other text" {
  (hidden, is_open) = each((at(1, 0, 6), true), (at(0, 0, 4), false))
  var bar = on_butter("brown butter")
  _ = bar.replace("")
  bar.fold(1, hidden)
  expect bar.sections_to_unfold().has(1) == is_open
  bar.unfold(1)
  expect bar.sections_to_unfold() == []
}

// Tries every fold and every edit of a short text, with the reader on its only match.
test "with no other match to go to, no edit closes a section that has text left, or opens one" {
  text = ".kak."
  found = Span.in_block(0, 1, 4)
  var spans = List<Span>()
  for end in 0..=text.size {
    for start in 0..=end { spans.push(Span.in_block(0, start, end)) }
  }

  var bar = FindBar([text])
  for section, span in spans { bar.fold(section, span) }
  bar.set_query("kak")
  open = bar.sections_to_unfold()
  new_text = each("", "x", "xxxx")
  removed = if each(true, false) {
    _ = bar.replace(new_text)
    found
  } else {
    span = each(spans)
    bar.apply(Edit(span, new_text))
    span
  }

  // New text is only hidden if it replaces nothing but hidden text.
  left = open.filter(section => {
    span = spans[section]
    span.start < removed.start or removed.end < span.end or (span == removed and new_text != "")
  })

  expect bar.sections_to_unfold().sorted() == left.sorted()
}
