test "only the three rare characters are noticed, in any block, and they aren't forgotten" {
  code = each(0x280..0x380)
  var seen = Seen(["a", "a{Char.of(u32(code)) else never}a", "a"])
  seen.add(["a"])
  expect seen.subscript_iota == (code == 0x345) and seen.letter_quote == (code is 0x2bb | 0x2bc)
}
