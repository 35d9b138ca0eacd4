// Laws about several calls. This file is only here for its proofs, and users can't import it.

import ./findbar { Allowance, Edit, FindBar, Position, Span }
import ./src/pass { has_closed }

// What can happen while a replacement pass goes on.
pub type PassAction = replace(Text) | skip | resume | apply(Edit)

// Follows one byte that the pass is done with through any actions, and says whether it's ever part
// of the current match.
fn is_offered_again(
  edit bar: FindBar,
  start: Position,
  actions: [(PassAction, Allowance)],
) -> Bool {
  proved require has_closed(bar.pass(), start)
  claim not result

  var byte = start
  for (action, allowance) in actions {
    invariant has_closed(bar.pass(), byte)

    if bar.current() is some(offer) and offer.has(byte) { return true }
    change = act(edit bar, action, allowance) else continue
    if change.span.has(byte) { return false }  // The caller has deleted it.
    byte = change.follow(byte)
  }

  bar.current() is some(offer) and offer.has(byte)
}

// Returns the edit, if the action made one. It doesn't step on from a pass that has finished, since
// that leaves the pass.
fn act(edit bar: FindBar, action: PassAction, allowance: Allowance) -> Edit? {
  match action {
    :replace(text) => return bar.replace(text, allowance)
    :skip => if bar.pass_status()?.is_finished == false { bar.next(allowance) }
    :resume => bar.resume(allowance)
    :apply(change) => {
      bar.apply(change, allowance) catch _ { return none }
      return change
    }
  }

  none
}

// A pass never matches text that it inserted.
pub fn inserted_byte_is_offered(
  edit bar: FindBar,
  text: Str,
  allowance: Allowance,
  byte: Position,
  actions: [(PassAction, Allowance)],
) -> Bool {
  claim not result

  change = bar.replace(text, allowance) else return false
  Span(change.span.start, change.new_end()).has(byte) and is_offered_again(edit bar, byte, actions)
}

// A pass never goes around twice: what the reader has skipped is never offered again.
pub fn skipped_byte_is_offered(
  edit bar: FindBar,
  allowance: Allowance,
  byte: Position,
  actions: [(PassAction, Allowance)],
) -> Bool {
  claim not result

  if bar.pass_status() is none { return false }
  skipped = bar.current() else return false
  bar.next(allowance)
  skipped.has(byte) and is_offered_again(edit bar, byte, actions)
}
