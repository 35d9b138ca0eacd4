// An edit as the searches follow it, with what they need to know of how things were before it.

import ./document { Document }
import ./folds { Fold }
import ./places { Edit }

pub data Revision {
  change: read Edit,
  is_replacement: Bool = false,   // The bar made it, for the latest query.
  nearby_folds: List<Fold> = [],  // Those that overlapped its span, or were right beside it.
  original: ProofOnly<Document>,
}

pub spec fn Revision.results_in(self, document: Document) -> Bool {
  document.is_result_of(@change, @original)
}
