test is_grown_from {
  "cat", "cat"             => true
  "cat", ""                => true
  "cats", "cat"            => true
  "scat", "cat"            => true
  "chart", "cat"           => true
  "ca", "cat"              => false
  "cot", "cat"             => false
  "tacos", "cat"           => false
  "Cats", "cat"            => false
  "it’s a", "it's"         => false
  "bet", "ee"              => false
  "\u{c3}\u{a9}", "\u{e9}" => false  // Its bytes are all there, and in order.
}
