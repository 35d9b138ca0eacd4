// While case is ignored, straight and curly quotes find each other.

import findbar { Edit, FindBar, PassStatus, Span }
import ../src/model { EditPick, Letter, Sentences, double_quotes, single_quotes }
import ./helpers { at, replace_all, searching, type_in }

// Returns the highlights of a document of one block, which the count and the steps must agree with.
fn all_matches(bar: FindBar) -> List<Span> {
  all = bar.highlights(at(0, 0, bar.blocks()[0].size))
  expect bar.count() == :final(all.size)
  var forward = copy bar, backward = copy bar
  for index, found in all {
    backward.previous()
    expect forward.current() == found and backward.current() == all[all.size - 1 - index]
    forward.next()
  }

  all
}

const late = "It’s late, it's dark, its end"

test "a straight apostrophe and a curly one find each other" {
  expect all_matches(searching([late], each("it's", "it’s"))) == [at(0, 0, 6), at(0, 13, 17)]
}

test "with case matched, a mark finds only itself" {
  var bar = FindBar([late])
  bar.set_match_case(true)
  bar.set_query("it's")
  expect all_matches(bar) == [at(0, 13, 17)]
  bar.set_query("It's")
  expect all_matches(bar) == []
  bar.set_query("It’s")
  expect all_matches(bar) == [at(0, 0, 6)]
}

test "single marks, double marks and guillemets don't find each other" {
  text = "“yes” \"yes\" „yes“ 'yes' «yes»"
  double = searching([text], "{each(double_quotes)}yes{each(double_quotes)}")
  expect all_matches(double) == [at(0, 0, 9), at(0, 10, 15), at(0, 16, 25)]
  expect all_matches(searching([text], "'yes'")) == [at(0, 26, 31)]
}

test "the Hawaiian and Ukrainian marks are single quotes, but a prime and a backtick aren't" {
  text = "Hawai\u{2bb}i, п\u{2bc}ять, 5\u{2032}, `a"
  mark = each(single_quotes)
  expect all_matches(searching([text], "hawai{mark}i")) == [at(0, 0, 8)]
  expect all_matches(searching([text], "п{mark}ять")) == [at(0, 10, 20)]
  expect all_matches(searching([text], mark)) == [at(0, 5, 7), at(0, 12, 14)]
}

test "matching case moves on from a mark that differs, and ignoring it again stays" {
  var bar = searching(["don’t don't"], "don't")
  expect bar.current() == at(0, 0, 7) and bar.match_number() == 1 and bar.count() == :final(2)
  bar.set_match_case(true)
  expect bar.current() == at(0, 8, 13) and bar.match_number() == 1 and bar.count() == :final(1)
  bar.set_match_case(false)
  expect bar.current() == at(0, 8, 13) and bar.match_number() == 2 and bar.count() == :final(2)
}

test "a pass curls each mark once, though what it inserts still matches" {
  var bar = searching(["a'b c’d e'f"], "'")
  changes = replace_all(edit bar, "’")
  expect changes == [Edit(at(0, 1, 2), "’"), Edit(at(0, 7, 10), "’"), Edit(at(0, 13, 14), "’")]
  expect bar.blocks() == ["a’b c’d e’f"] and bar.count() == :final(3)
  expect bar.pass_status() == PassStatus { replaced: 3, is_finished: true }
}

test "swapping one mark for another is an edit" {
  var bar = searching(["we'll we'll"], "we'll")
  bar.apply(Edit(at(0, 0, 11), "we'll we’ll"))
  expect bar.blocks() == ["we'll we’ll"]
  expect bar.current() == at(0, 0, 5) and bar.match_number() == 1 and bar.count() == :final(2)
  bar.next()
  expect bar.current() == at(0, 6, 13)
}

test "the current match grows with a mark that's curled inside it" {
  var bar = searching(["'tis 'tis"], "'tis", offset: 5)
  bar.apply(Edit(at(0, 0, 9), "'tis ’tis"))
  expect bar.current() == at(0, 5, 11) and bar.match_number() == 2 and bar.count() == :final(2)
}

test "whole words go by the document's marks, and not by the query's" {
  mark = each(single_quotes)
  (text, query, found) = each(
    ("scan’t can’t can’ts", "can{mark}t", at(0, 9, 16)),
    ("a\u{2bc}b a’b", "a{mark}", at(0, 5, 9)),
    ("a\u{2bb}b a'b", "{mark}b", at(0, 6, 8)),
  )

  expect all_matches(searching([text], query, whole_words: true)) == [found]
}

// The bar is told of edits while the query is typed, so where it's searched from matters too.
test "nothing that the reader sees depends on which mark of a group they type" (
  sentences: Sentences,
  start: u8,
  keys: List<(Letter, EditPick?)>,
) {
  blocks = model.blocks_of_words(sentences)
  var bar = FindBar(blocks, model.position_in(blocks, start))
  bar.set_whole_words(each(false, true))
  var other = copy bar
  mark = each(single_quotes)
  for (letter, pick) in keys.first_items(4) {
    type_in(edit bar, letter.spelling)
    type_in(edit other, if single_quotes.has(letter.spelling) { mark } else { letter.spelling })
    expect bar.current() == other.current() and bar.place() == other.place()
    expect bar.count() == other.count() and bar.wrap_notice() == other.wrap_notice()
    change = model.edit_of(bar.blocks(), pick else continue)
    bar.apply(change)
    other.apply(change)
  }
}
