// Plays a short session with a find bar, and prints the page after each thing that the reader does.
// The current match is in [brackets], and the other highlights are in (parentheses).

import findbar { Edit, FindBar, Position, SectionId, Span }

const recipe: List<Text> = [
  "Melt the butter in a pan.",
  "Beat the eggs, but not too hard.",
  "Tip: brown butter tastes of nuts.",
  "Serve on buttered toast.",
]

const tip_section: SectionId = 1
const tip_block = 2

// This is tiny, so that even four lines take several calls. The default suits a real program.
const allowance = 16

fn main() {
  var bar = FindBar(recipe, reading_position: Position(1, 0))
  bar.fold(tip_section, Span.in_block(tip_block, 0, recipe[tip_block].size))

  bar.set_query("but", allowance)
  show(edit bar, "Type but")
  bar.set_query("butt", allowance)
  show(edit bar, "Type another t")
  bar.set_query("but", allowance)
  show(edit bar, "Erase it")
  bar.set_query("butter", allowance)
  bar.next(allowance)
  show(edit bar, "Type ter, and step to the next match")

  // A program with a document of its own would make the edit that `replace` returns.
  _ = bar.replace("peanut butter", allowance)
  show(edit bar, "Replace it with peanut butter")
  bar.apply(Edit(Span.in_block(1, 0, 4), "Whisk"), allowance)
  bar.skip(allowance)
  show(edit bar, "Someone else changes Beat to Whisk. Skip this match")
  _ = bar.replace("peanut butter", allowance)
  show(edit bar, "Replace the last one")

  start = bar.cancel()
  Console.print("Cancel, and go back to block {start.block}, offset {start.offset}")
}

// A real program would call `resume` once for each frame, and draw in between.
fn show(edit bar: FindBar, action: Str) {
  while bar.is_busy() { bar.resume(allowance) }
  Console.print("{action}: {status_line(bar)}")
  for block in 0..bar.blocks().size {
    is_hidden = block == tip_block and not bar.sections_to_unfold().has(tip_section)
    Console.print(if is_hidden { "    ..." } else { "    {marked_up(bar, block)}" })
  }
}

fn status_line(bar: FindBar) -> Text {
  var line = match bar.count() {
    :final(count) => "{count} found"
    :provisional(count) => "{count} so far"
  }

  if bar.match_number() is some(number) { line.add(", on match {number}") }
  match bar.wrap_notice() {
    some(:to_start) => line.add(", continued from the top")
    some(:to_end) => line.add(", continued from the bottom")
    none => {}
  }

  if bar.pass_status() is some(pass) and pass.is_finished { line.add(", {pass.replaced} replaced") }
  line
}

fn marked_up(bar: FindBar, block: Size) -> Text {
  text = bar.blocks()[block]
  var line = "", drawn = 0
  for span in bar.highlights(Span.in_block(block, 0, text.size)) {
    start = max(drawn, span.start.offset)  // Matches can overlap.
    (open, close) = if span == bar.current() { ("[", "]") } else { ("(", ")") }
    line.add("{text[drawn..start]}{open}{text[start..span.end.offset]}{close}")
    drawn = span.end.offset
  }

  line + text[drawn..]
}
