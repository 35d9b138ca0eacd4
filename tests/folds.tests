// Folded sections open for the reader's match, and follow the document's edits.

import findbar { Edit, FindBar, Position, Span }
import ./helpers { at, type_in }

const chapter = 1
const footnote = 2
const everything = Span(Position(0, 0), Position(3, 7))

// The footnote is folded inside the chapter, which is folded too.
fn outline() -> FindBar {
  var bar = FindBar(["cat", "a cat", "the cat", "old cat"])
  bar.fold(footnote, at(2, 0, 7))
  bar.fold(chapter, Span(Position(1, 0), Position(2, 7)))
  type_in(edit bar, "cat")
  bar
}

test "sections open for the current match, and close again behind it" {
  var bar = outline()
  expect bar.count() == :final(4) and bar.sections_to_unfold() == []
  expect bar.highlights(everything) == [at(0, 0, 3), at(3, 4, 7)]
  bar.next()
  expect bar.sections_to_unfold() == [chapter]
  expect bar.highlights(everything) == [at(0, 0, 3), at(1, 2, 5), at(3, 4, 7)]
  bar.next()
  expect bar.sections_to_unfold() == [chapter, footnote]
  bar.next()
  expect bar.sections_to_unfold() == []
}

test "a mistyped letter doesn't close the section that the reader is in" {
  var bar = outline()
  bar.next()
  type_in(edit bar, "z")
  expect bar.sections_to_unfold() == [chapter]
}

test "a mistyped letter doesn't close a section that begins with the match, or inside it" {
  var bar = FindBar(["Tips", "brown butter"])
  bar.fold(chapter, at(1, each(0, 2), 12))
  type_in(edit bar, "brownz")
  expect bar.current() is none and bar.sections_to_unfold() == [chapter]
}

test "replacing a section's last word doesn't close it on the new text" {
  var bar = FindBar(["Tips", "brown butter"])
  bar.fold(chapter, at(1, 0, 12))
  type_in(edit bar, "butter")
  _ = bar.replace("oil")
  expect bar.current() is none and bar.sections_to_unfold() == [chapter]
}

test "accepting leaves a section open, and canceling doesn't" {
  is_accepted = each(true, false)
  var bar = outline()
  bar.next()
  _ = if is_accepted { bar.accept() } else { bar.cancel() }
  expect bar.sections_to_unfold() == []
  type_in(edit bar, "a cat")
  expect bar.sections_to_unfold().has(chapter) == not is_accepted
}

test "a fold moves with its text, and doesn't hide what's typed at its edges" {
  var bar = outline()
  bar.apply(Edit(at(2, 7, 7), "cat"))
  bar.apply(Edit { span: at(1, 0, 0), blocks: ["cat", ""] })
  expect bar.highlights(Span(Position(1, 0), Position(3, 10))) == [at(1, 0, 3), at(3, 7, 10)]
}

test "a fold goes when its text is replaced, or when the reader opens it" {
  var bar = outline()
  bar.unfold(chapter)
  expect bar.highlights(everything).size == 3
  bar.apply(Edit(everything, "cat cat"))
  expect bar.highlights(at(0, 0, 7)).size == 2
}

test "a viewport or a fold outside the document is refused" {
  var bar = outline()
  expect bar.highlights(at(4, 0, 0)) fails :outside_document(_)
  expect bar.fold(3, at(0, 0, 4)) fails :outside_document(_)
}

// Removing or rewriting the reader's match doesn't close the section that they're looking at.

// Section 1 hides all of the second block.
fn on_butter(text: Str) -> FindBar {
  var bar = FindBar(["Tips", text])
  bar.fold(1, at(1, 0, text.size))
  if each(true, false) { bar.set_query("butter") } else { type_in(edit bar, "butter") }
  bar
}

test "replacing a word with nothing leaves its section open, wherever it was" {
  var bar = on_butter(each("brown butter", "butter brown", "brown butter sauce"))
  _ = bar.replace("")
  expect bar.sections_to_unfold() == [1]
  _ = bar.accept()
  bar.set_query("brown")
  expect bar.current() is not none and bar.sections_to_unfold() == []
}

test "a section that was only beside the match doesn't open" {
  var bar = FindBar(["Tips", "brown butter"])
  bar.fold(1, at(1, 0, 6))
  bar.set_query("butter")
  expect bar.sections_to_unfold() == []

  // After the replacement, the two sections hide the same text.
  is_nested = each(false, true)
  if is_nested { bar.fold(2, at(1, 0, 12)) }
  _ = bar.replace("")
  expect bar.sections_to_unfold() == if is_nested { [2].list() } else { [] }
}

test "deleting the match a letter at a time leaves its section open" {
  var bar = on_butter("brown butter")
  for offset in reverse 6..12 {
    bar.apply(Edit(at(1, offset, offset + 1), ""))
    expect bar.sections_to_unfold() == [1]
  }
}

test "rewriting the match leaves its section open, even if the edit begins outside it" {
  var bar = on_butter("butter sauce")
  bar.apply(each(Edit(at(1, 0, 12), "olive oil"), Edit {
    span: Span(Position(0, 0), Position(1, 6)),
    blocks: ["Hints", "oil"],
  }))

  expect bar.sections_to_unfold() == [1]
}

test "the section stays open through typing and erasing, and closes at a match elsewhere" {
  var bar = on_butter("brown butter")
  type_in(edit bar, "z")
  bar.apply(Edit(at(1, 6, 12), ""))
  for query in ["butter", "buttery"] {
    bar.set_query(query)
    expect bar.sections_to_unfold() == [1]
  }

  bar.apply(Edit(at(0, 0, 0), "buttery"))
  expect bar.current() == at(0, 0, 7) and bar.sections_to_unfold() == []
}

test "a section with no text left is forgotten, and its number can be used again" {
  var bar = on_butter("butter")
  _ = bar.replace("")
  expect bar.sections_to_unfold() == []
  bar.fold(1, at(0, 0, 4))
  expect bar.sections_to_unfold() == []
}

test "a section that's folded again stays open, unless it now hides other text" {
  (hidden, is_open) = each((at(1, 0, 6), true), (at(0, 0, 4), false))
  var bar = on_butter("brown butter")
  _ = bar.replace("")
  bar.fold(1, hidden)
  expect bar.sections_to_unfold().has(1) == is_open
  bar.unfold(1)
  expect bar.sections_to_unfold() == []
}

// Tries every fold and every edit of a short text, with the reader on its only match.
test "with no other match to go to, no edit closes a section that has text left, or opens one" {
  text = ".kak."
  found = Span.in_block(0, 1, 4)
  var spans = List<Span>()
  for end in 0..=text.size {
    for start in 0..=end { spans.push(Span.in_block(0, start, end)) }
  }

  var bar = FindBar([text])
  for section, span in spans { bar.fold(section, span) }
  bar.set_query("kak")
  open = bar.sections_to_unfold()
  new_text = each("", "x", "xxxx")
  removed = if each(true, false) {
    _ = bar.replace(new_text)
    found
  } else {
    span = each(spans)
    bar.apply(Edit(span, new_text))
    span
  }

  // New text is only hidden if it replaces nothing but hidden text.
  left = open.filter(section => {
    span = spans[section]
    span.start < removed.start or removed.end < span.end or (span == removed and new_text != "")
  })

  expect bar.sections_to_unfold().sorted() == left.sorted()
}
