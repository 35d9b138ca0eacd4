// Shows where an edit takes the places in a document.

part of document

// An edit takes each place in a document to a place in the edited one.
pub proof fn Document.has_carried(self, change: Edit, original: Document, position: Position) {
  require @is_result_of(change, original) and original.has(position)
  claim @has(change.span.start) and change.new_end() returns _ and @has(change.new_end())
  claim change.carry(position, :before) returns _ and @has(change.carry(position, :before))
  claim change.carry(position, :after) returns _ and @has(change.carry(position, :after))
}

// An edit that replaces some text leaves as many bytes on each side of it as there were.
pub proof fn Document.keeps_bytes_around(
  self,
  change: Edit,
  original: Document,
  position: Position,
  side: Side,
) {
  require @is_result_of(change, original) and original.has(position) and not change.span.is_empty()

  spec carried = change.carry(position, side)
  claim if position <= change.span.start {
    @bytes_before(carried) == original.bytes_before(position)
  }

  claim if position >= change.span.end {
    @size() - @bytes_before(carried) == original.size() - original.bytes_before(position)
  }
}
