// Arithmetic on counts of matches, replacements and steps. The proofs allow any document and any
// number of calls, so they can't rule out an overflow, though no real session comes near one.

pub fn plus(count: Int, more: Int) -> Int { count.checked_add(more) else count_overflows() }

pub fn minus(count: Int, fewer: Int) -> Int { count.checked_sub(fewer) else count_overflows() }

pub fn count_overflows() -> never { panic("a count doesn't fit in 64 bits") }
