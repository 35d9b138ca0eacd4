// The sections that the reader has folded, and what they hide.

import ./document { Document }
import ./places { Edit, Span }

// The caller's own number for a section.
pub type SectionId = Int

pub type Folds { hidden: Map<SectionId, Span> }

pub spec fn Folds.fits(self, document: Document) -> Bool {
  every _, span in @hidden { document.has(span.start) and document.has(span.end) }
}

pub fn Folds.new() -> Folds { Folds { hidden: Map() } }

pub fn Folds.fold(edit self, section: SectionId, hidden: Span) {
  if hidden.is_empty() { @unfold(section) } else { @hidden[section] = hidden }
}

pub fn Folds.unfold(edit self, section: SectionId) { _ = @hidden.swap_remove(section) }

// Text that's inserted at a fold's edge stays in sight, and a fold whose text is gone is forgotten.
pub fn Folds.follow(
  edit self,
  change: Edit,
  original: ProofOnly<Document>,
  document: ProofOnly<Document>,
) {
  proved require document.is_result_of(change, original) and @fits(original)
  claim @fits(document)

  for _, edit span in @hidden {
    proof document.has_carried(change, original, span.start)
    proof document.has_carried(change, original, span.end)
    span = Span(change.carry(span.start, :after), change.carry(span.end, :before))
  }

  @hidden.retain((_, span) => not span.is_empty())
}

// Returns the sections that hide any of a span, with each before those that are nested in it.
pub fn Folds.hiding(self, shown: Span) -> List<SectionId> {
  var found =
    @hidden.filter_map((section, span) => if span.overlaps(shown) { (span, section) } else { none })
  found.sort_by(((span, section)) => (span.start, -span.end.block, -span.end.offset, section))
  found.map(((_, section)) => section)
}

// Returns the parts of a viewport that can be seen while some sections are held open, in order.
pub fn Folds.visible_parts(self, viewport: Span, held_open: Set<SectionId>) -> List<Span> {
  claim every document: Document {
    if @fits(document) and document.has(viewport.start) and document.has(viewport.end) {
      every part in result { document.has(part.start) and document.has(part.end) }
    }
  }

  var closed = @hidden.filter_map((section, span) => {
    if span.overlaps(viewport) and not held_open.has(section) { span } else { none }
  })

  closed.sort_by(span => span.start)
  var parts = List<Span>(), from = viewport.start
  for span in closed {
    if from < span.start { parts.push(Span(from, span.start)) }
    from = max(from, span.end)
  }

  if from < viewport.end { parts.push(Span(from, viewport.end)) }
  parts
}
