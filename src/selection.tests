import ./model
import ./options { Options }

// Takes all of the steps before it does any work, and then works one unit at a time.
fn after_steps(text: Str, offset: Size, steps: [Direction]) -> Selection {
  document = Document([text])
  document.check_position(Position(0, offset))
  pattern = Pattern("a", Options {})
  var allowance = 0
  var selection = Selection(Focus.at(Position(0, offset)), none, document, pattern, edit allowance)
  for direction in steps { selection.step(direction, proof_only(document)) }
  while selection.is_seeking() {
    allowance = 1
    selection.advance(document, pattern, edit allowance)
  }

  selection
}

fn landing(text: Str, offset: Size, steps: [Direction]) -> (Size?, Wrap?) {
  selection = after_steps(text, offset, steps)
  (selection.current()?.start.offset, selection.wrap)
}

test landing {
  "a.a.a.", 2, []                             => (2, none)
  "a.a.a.", 3, []                             => (4, none)
  "a.a.a.", 5, []                             => (0, :to_start)
  "a.a.a.", 2, [:forward]                     => (4, none)
  "a.a.a.", 2, [:backward]                    => (0, none)
  "a.a.a.", 0, [:backward]                    => (4, :to_end)
  "a.a.a.", 1, [:forward, :forward, :forward] => (2, :to_start)
  "a.a.a.", 1, [:forward, :backward]          => (2, none)
  "..a...", 2, [:forward]                     => (2, :to_start)
  "..a...", 2, [:backward]                    => (2, :to_end)
  "......", 2, [:forward]                     => (none, none)
}

test "a search that finds nothing leaves the reader in place, with no steps to come" {
  selection = after_steps("......", 2, [:forward, :forward])
  expect selection.focus.place == Position(0, 2) and selection.queued_steps == 0
}

test "queued steps end as their sum would, taken one at a time" (forward: u8, backward: u8) {
  (text, offset) = each(("..a...", 4), ("a.a.a.", 1), ("a.a.a.", 5), ("aaaaa", 0))
  starts = model.matches([text], "a").map(found => found.start.offset)
  next = starts.count(start => start < offset)
  index = next % starts.size + Int(forward) - Int(backward)
  wrap: Wrap? = if index < 0 {
    :to_end
  } else if index >= starts.size or next == starts.size {
    :to_start
  } else {
    none
  }

  steps = List.filled(forward, Direction.forward) + List.filled(backward, Direction.backward)
  expect landing(text, offset, steps) == (starts[index.floor_mod(starts.size)], wrap)
}
