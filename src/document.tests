fn edited(take blocks: List<Text>, change: Edit) -> List<Text> {
  var document = Document(blocks)
  document.apply(change)
  document.blocks
}

test "an edit can change, split and join blocks" {
  expect edited(["one", "two"], Edit(Span.in_block(1, 1, 2), "ang")) == ["one", "tango"]
  expect edited(["one", "two"], Edit(Span(Position(0, 2), Position(1, 1)), "-")) == ["on-wo"]

  split = Edit { span: Span.in_block(0, 1, 2), blocks: ["a", "b", "c"] }
  expect edited(["one", "two"], split) == ["oa", "b", "ce", "two"]
}

test "an empty document can be typed in" {
  expect edited([], Edit(Span.in_block(0, 0, 0), "hello")) == ["hello"]
}

test "a place has to be between two characters of the document" {
  document = Document(["né"])
  expect document.check_span(Span.in_block(0, 0, 3)) succeeds
  expect document.check_position(Position(0, 2)) fails :inside_character(_)
  expect document.check_position(Position(0, 4)) fails :outside_document(_)
  expect document.check_position(Position(1, 0)) fails :outside_document(_)
  expect document.check_span(Span.in_block(0, 1, 0)) fails :backward_span(_)
}
