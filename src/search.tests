import ./model { EditPick, Sentences, ShortWord }
import ./places { Edit }

const whole_words = Options { whole_words: true }

fn Search.work(edit self, units: Int, document: Document) {
  var allowance = units
  @advance(document, edit allowance)
}

// Makes an edit once a search from the document's start has done some work, and then finishes it.
fn after_edit(take blocks: List<Text>, query: Str, work: Int, change: Edit) -> (Span?, Count) {
  var document = Document(blocks), allowance = 1_000_000
  var search = Search(query, whole_words, Focus.at(first_position), none, document, edit allowance)
  search.work(work, document)
  revision = Revision { change, original: proof_only(document) }
  survey = search.survey(change.span, :latest, document, edit allowance)
  document.apply(change)
  search.follow(revision, survey, :latest, document, edit allowance)
  search.work(allowance, document)
  (search.current(), search.count(document))
}

test "an edit just before a word makes it whole, however far the search and the count have got" {
  change = Edit(Span.in_block(0, 4, 4), " ")
  expect after_edit(["a bobcat"], "bcat", each(0..30), change)
    == (Span.in_block(0, 5, 9), :final(1))
}

test "an edit just before a word makes it part of another, however far they have got" {
  change = Edit(Span.in_block(0, 1, 2), "")
  expect after_edit(["a cat cat"], "cat", each(0..30), change)
    == (Span.in_block(0, 5, 8), :final(1))
}

test "whole words are counted exactly after any edit, and one is found if there are any" (
  sentences: Sentences,
  word: ShortWord,
  work: u8,
  pick: EditPick,
) {
  blocks = model.blocks_of_words(sentences)
  query = model.spelled(word)
  change = model.edit_of(blocks, pick)
  all = model.matches(model.edited(blocks, change), query, whole_words)
  (current, count) = after_edit(blocks, query, work, change)
  expect count == :final(all.size)
  expect if current is some(found) { all.has(found) } else { all.is_empty() }
}
