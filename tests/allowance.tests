// Each call that takes an allowance does about that much work: no more, and not much less.

import findbar { Edit, FindBar, Position }
import ./helpers { at, finish }

type Call =
  | type_letter
  | erase
  | match_case
  | same_case
  | whole_words
  | next
  | previous
  | move_to
  | apply
  | replace
  | skip
  | next_in_pass
  | leave_pass
  | resume

// Leaves the bar on the "a" at an offset, with as little done as that takes.
fn prepared(text: Str, offset: Size, call: Call) -> FindBar {
  var bar = FindBar([text], Position(0, offset))
  bar.set_whole_words(call == :whole_words)
  if call != :type_letter { bar.set_query("a", allowance: 1) }
  if call == :erase { bar.set_query("ab", allowance: 1) }
  if call is :next_in_pass | :leave_pass { _ = bar.replace("b", allowance: 1) }
  bar
}

fn make(edit bar: FindBar, call: Call, allowance: Int) {
  match call {
    :type_letter | :erase => bar.set_query("a", allowance)
    :match_case => bar.set_match_case(true, allowance)
    :same_case => bar.set_match_case(false, allowance)
    :whole_words => bar.set_whole_words(false, allowance)
    :next | :next_in_pass => bar.next(allowance)
    :previous | :leave_pass => bar.previous(allowance)
    :move_to => bar.move_to(bar.place(), allowance)
    :apply => bar.apply(Edit(at(0, 0, 0), "."), allowance)
    :replace => _ = bar.replace("b", allowance)
    :skip => bar.skip(allowance)
    :resume => bar.resume(allowance)
  }
}

test "each call counts as many matches as its allowance pays for" {
  call = each(Call.all)
  allowance = each(100, 1000)
  var bar = prepared("a".repeat(4000), 2000, call)
  make(edit bar, call, allowance)

  // A match costs two units, one for its place and one for its letter. An edit first pays for going
  // over the five bytes that it affects, up to five times.
  expect bar.count() is :provisional(found) and allowance / 2 - 25 <= found <= allowance / 2 + 2
  finish(edit bar, allowance)
  expect bar.count() == :final(bar.blocks()[0].count("a"))
}

test "each call looks as far for a match as its allowance pays for" {
  call = each(Call.all)
  gap = ".".repeat(1000)

  // Only the calls that leave a match begin on one.
  is_on_match = call is :next | :previous | :replace | :skip | :next_in_pass | :leave_pass
  ready = prepared("a{gap}{if is_on_match { "a" } else { "." }}{gap}a", 1001, call)

  var short = copy ready, enough = copy ready
  make(edit short, call, 990)
  make(edit enough, call, 1030)
  expect short.current() is none and short.is_busy() and enough.current() is not none
  finish(edit short, 990)
  expect short.current() == enough.current()
}

test "queued steps share one allowance" {
  var bar = FindBar(["{".".repeat(99)}a".repeat(100)])
  bar.set_query("a", allowance: 1)
  for _ in 0..20 { bar.next(allowance: 1) }
  bar.resume(500)
  expect bar.current() is none and bar.place() == Position(0, 499)
  finish(edit bar, 500)
  expect bar.match_number() == 21
}

test "an edit's recount and the search that follows it share one allowance" {
  is_replacement = each(true, false)
  var bar = FindBar(["a{".".repeat(600)}a"])
  bar.set_query("a")
  text = ".".repeat(600)
  if is_replacement {
    _ = bar.replace(text, 1000)
  } else {
    bar.apply(Edit(at(0, 0, 1), text), 1500)
  }

  expect bar.count() == :final(1) and bar.current() is none
}

test "a call with no allowance given stops at the default" {
  var bar = FindBar(["a".repeat(findbar.default_allowance)])
  bar.set_query("a")
  expect bar.count() == :provisional(findbar.default_allowance / 2)
}
