const split_at_three = Edit { span: Span.in_block(1, 3, 3), blocks: ["x", "yz"] }
const join_two_blocks = Edit(Span(Position(1, 3), Position(2, 4)), "x")

test "text before an edit stays where it is" {
  expect split_at_three.follow(Position(1, 2)) == Position(1, 2)
  expect join_two_blocks.follow(Position(0, 9)) == Position(0, 9)
}

test "text after a split moves to the new block" {
  expect split_at_three.follow(Position(1, 3)) == Position(2, 2)
  expect split_at_three.follow(Position(1, 5)) == Position(2, 4)
  expect split_at_three.follow(Position(2, 5)) == Position(3, 5)
}

test "text after a join moves to the earlier block" {
  expect join_two_blocks.follow(Position(2, 4)) == Position(1, 4)
  expect join_two_blocks.follow(Position(2, 6)) == Position(1, 6)
  expect join_two_blocks.follow(Position(3, 6)) == Position(2, 6)
}

test "a place in removed text goes to the start of what replaces it" {
  expect join_two_blocks.follow(Position(2, 1)) == Position(1, 3)
}

test "the side decides only what the edit leaves open" {
  expect split_at_three.carry(Position(1, 3), :before) == Position(1, 3)
  expect join_two_blocks.carry(Position(2, 1), :after) == Position(1, 4)
  expect join_two_blocks.carry(Position(1, 3), :after) == Position(1, 3)
  expect join_two_blocks.carry(Position(2, 4), :before) == Position(1, 4)
}
