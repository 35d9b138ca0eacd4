// Remembers which of a few rare characters a document has ever had. With case ignored, each is
// matched by a character of another kind, so a query alone can't say what its matches look like.

pub type Seen {
  // The subscript iota of ancient Greek is the only accent that folds to a letter.
  pub readonly subscript_iota: Bool = false,

  // Two of the single quote marks are letters, so they join a word where the others would end it.
  pub readonly letter_quote: Bool = false,
}

pub fn Seen.new(blocks: [Text]) -> Seen {
  var seen = Seen {}
  seen.add(blocks)
  seen
}

// This reads a whole document when a bar opens, so it first rules out a block by a leading byte.
pub fn Seen.add(edit self, blocks: [Text]) {
  for text in blocks {
    if text.bytes.find(0xcd) is not none and text.contains("\u{345}") { @subscript_iota = true }
    if text.bytes.find(0xca) is not none
        and (text.contains("\u{2bb}") or text.contains("\u{2bc}")) {
      @letter_quote = true
    }
  }
}
