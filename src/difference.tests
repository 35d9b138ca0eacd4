import ./model

// Each of these characters shares its first or its last byte with another, and a bar is a break.
const symbols: List<Text> = ["\u{e9}", "\u{e8}", "\u{169}", "|"]

fn texts_up_to(length: Int) -> List<Text> {
  var texts: List<Text> = [""]
  for _ in 0..length {
    texts = texts.flat_map(text => symbols.map(symbol => text + symbol))
    texts.push("")
  }

  texts
}

fn blocks_in(text: Str) -> List<Text> { text.split('|').map(block => "{block}") }

test "every short text that's sent in place of another is trimmed as in the model" {
  margin = each("", "\u{e9}", "|")
  texts = texts_up_to(3)
  for was in texts {
    document = Document(blocks_in("{margin}{was}{margin}"))
    start = Document(blocks_in(margin)).end()
    span = Span(start, Document(blocks_in("{margin}{was}")).end())
    for now in texts {
      sent = Edit { span, blocks: blocks_in(now) }
      expect difference(document, sent) == model.difference(document.blocks, sent)
    }
  }
}

test "case matters, and a newline in a block isn't a break" {
  span = Span.in_block(0, 0, 3)
  expect difference(Document(["cat"]), Edit(span, "cAt")) == Edit(Span.in_block(0, 1, 2), "A")
  expect difference(Document(["a\nb"]), Edit { span, blocks: ["a", "b"] })
    == Edit { span: Span.in_block(0, 1, 2), blocks: ["", ""] }
}
