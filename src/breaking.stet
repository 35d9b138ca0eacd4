// What the proofs mean by an edit that breaks a match. None of this is compiled.

import ./document { Document }
import ./meaning { has_accent_at, splits_word }
import ./options { Options }
import ./places { Edit, Position, Span }

// Says that an edit cut into a match, put an accent right after it, or was right beside a whole
// word and made it part of a longer one.
pub spec fn breaks(change: Edit, edited: Document, options: Options, found: Span) -> Bool {
  change.span.overlaps(found)
    or (change.span.start == found.end
      and edited.has(found.end)
      and has_accent_at(edited.blocks[found.end.block].bytes, found.end.offset))
    or (options.whole_words
      and ((change.span.start == found.end and is_in_word(edited, found.end))
        or (change.span.end == found.start and is_in_word(edited, change.follow(found.start)))))
}

pub spec fn is_in_word(document: Document, position: Position) -> Bool {
  document.has(position) and splits_word(document.blocks[position.block].bytes, position.offset)
}

// Says that the reader is still on the same text after an edit, unless the edit broke it.
pub spec fn stays_on_match(
  change: Edit,
  edited: Document,
  options: Options,
  before: Span?,
  after: Span?,
) -> Bool {
  was = before else return true
  breaks(change, edited, options, was)
    or (after is some(now)
      and now.start == change.follow(was.start)
      and now.end.offset - now.start.offset == was.end.offset - was.start.offset)
}
