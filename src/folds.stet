// The sections that the reader has folded, and what they hide.

import ./document { Document }
import ./places { Edit, Span }

// The caller's own number for a section.
pub type SectionId = Int

pub data Fold { section: SectionId, hidden: Span }

// Text that's inserted at a fold's edge stays in sight.
pub fn Fold.after_edit(self, change: Edit) -> Fold {
  Span { start, end } = @hidden
  Fold { ..self, hidden: Span(change.carry(start, :after), change.carry(end, :before)) }
}

pub type Folds { hidden: Map<SectionId, Span> }

pub spec fn Folds.fits(self, document: Document) -> Bool {
  every _, span in @hidden { document.has(span.start) and document.has(span.end) }
}

pub fn Folds.new() -> Folds { Folds { hidden: Map() } }

pub fn Folds.fold(edit self, section: SectionId, hidden: Span) {
  if hidden.is_empty() { @unfold(section) } else { @hidden[section] = hidden }
}

pub fn Folds.unfold(edit self, section: SectionId) { _ = @hidden.swap_remove(section) }

// A fold whose text is gone is forgotten.
pub fn Folds.follow(
  edit self,
  change: Edit,
  original: ProofOnly<Document>,
  document: ProofOnly<Document>,
) {
  proved require document.is_result_of(change, original) and @fits(original)
  claim @fits(document)

  for section, edit span in @hidden {
    if max(span.start, span.end) < change.span.start { continue }
    span = Fold { section, hidden: span }.after_edit(change).hidden
  }

  @hidden.retain((_, span) => not span.is_empty())
}

// Returns the folds that overlap a span or are right beside it.
pub fn Folds.touching(self, span: Span) -> List<Fold> {
  @hidden.filter_map((section, hidden) => {
    if hidden.start <= span.end and span.start <= hidden.end {
      Fold { section, hidden }
    } else {
      none
    }
  })
}

// Returns the sections whose folds pass a test, with each before those that are nested in it.
pub fn Folds.sections_where(self, is_wanted: pure fn(Fold) -> Bool) -> List<SectionId> {
  var found = @hidden.filter_map((section, span) => {
    if is_wanted(Fold { section, hidden: span }) { (span, section) } else { none }
  })

  found.sort_by(((span, section)) => (span.start, -span.end.block, -span.end.offset, section))
  found.map(((_, section)) => section)
}

// Returns the parts of a viewport that can be seen while some sections are drawn open, in order.
pub fn Folds.visible_parts(self, viewport: Span, unfolded: Set<SectionId>) -> List<Span> {
  claim every document: Document {
    if @fits(document) and document.has(viewport.start) and document.has(viewport.end) {
      every part in result { document.has(part.start) and document.has(part.end) }
    }
  }

  var closed = @hidden.filter_map((section, span) => {
    if span.overlaps(viewport) and not unfolded.has(section) { span } else { none }
  })

  closed.sort_by(span => span.start)
  var parts = List<Span>(), from = viewport.start
  for span in closed {
    if from < span.start { parts.push(Span(from, span.start)) }
    from = max(from, span.end)
  }

  if from < viewport.end { parts.push(Span(from, viewport.end)) }
  parts
}
