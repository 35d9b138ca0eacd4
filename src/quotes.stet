// Says which quote marks stand for each other while case is ignored.

// Returns the straight mark of a quote mark's group, or none for any other character.
pub fn straight_quote(c: Char) -> Char? {
  match c {
    '\'' | '\u{2018}' | '\u{2019}' | '\u{201a}' | '\u{2bb}' | '\u{2bc}' => '\''
    '"' | '\u{201c}' | '\u{201d}' | '\u{201e}' => '"'
    else => none
  }
}
