# Reviews

## 2027-01-07, at b07f769
I called the package from a program of my own, and tried several replacements in a row, undo, text that's sent again, odd scripts, long and repetitive queries, many folds and a log of a million lines. I also ran 150,000 random sessions with iotas, quotes, kana, sharp s and four-byte letters. They checked typing, highlights, hurried steps among edits, and passes with small allowances, and found nothing. README.md's example and test/large.stet give the right answers.

### Bugs, worst first
**1. An old pass comes back after a different query, so replacing every match misses some, or all.**
- Input: the text is `cat horse cat horse`. Set the query to `cat` and replace all with `pig`, by README.md's loop. Set it to `horse` in one call, as pasting does, and replace all with `cat`. Set it to `cat` and replace all with `hen`.
- Right answer: `pig hen pig hen`. NOTES.md says that a change of query ends a pass, and that an unrelated query starts from the starting place. Its exception is typing a letter and erasing it, which nobody did here.
- What it did: the text stays `pig cat pig cat`. The count is a final 2, there's no current match, and `pass_status()` says that 2 were replaced and the pass has finished. With `dog` for `horse`, the answer is right.
- It needs no edit. In `cat cat cat horse`, search for `cat`, skip twice, set the query to `horse` and then `cat`, and replace all with `hen`. That gives `cat cat hen horse`, where all three should change. With `next` for `skip`, the last query is on 8 to 11, and not 0 to 3.

**2. Following an edit can cost far more than README.md's "about 25 for each letter of the query", so the work never ends.** This is minor: it takes a small allowance, or a query of hundreds of letters.
- Input: the blocks are 80 dashes and 100,000 x's, and the query is 20 dashes, with a final count of 61. In each frame, add or remove one `x` after the dashes and then resume, both with an allowance of 1,000.
- Right answer: the count stays a final 61, since that's twice the allowance that README.md asks for.
- What it did: the count was final in none of 1,000 frames, and ended as a provisional 48. The edit needs about 3,000. A query of 300 zeros in a block of 3,000 needs more than the default allowance.
- Ordinary text shows it too, if the query was typed. The first block is `It was the best of times, it was the worst of times, it was the age of wisdom.`, and 1,000 blocks of `nothing here` follow. Type that sentence letter by letter, call `next`, and keep inserting `.` in block 5 with no `resume`, each with an allowance of 25 × 78. There's still no current match after 10,000 calls. If the query is pasted, there's one after 7.

### For the owner to decide
README.md or NOTES.md allows each of these, and I saw each one.
- **Replace All does nothing after an undo.** Replace all of `cat cat`, and `apply` the edit that restores it. The count is 2, but the loop replaces nothing until the reader steps or changes the query. The loop also leaves whatever the reader has skipped in the pass. Should there be a call that starts a new pass?
- **One edit with two distant changes ends a pass early.** In the blocks `a`, `cat`, `cat`, `cat`, `z`, start at the middle one and replace it. Send the document again with `A` and `Z`, as a formatter might. The pass says it's finished with two matches never offered, and canceling goes to the document's start.
- **A replacement can leave a mark behind,** if it's outside U+0300 to U+036F. Replacing か with さ in a が that's stored with U+3099 gives ざ. Hindi's vowel signs and an emoji's skin tone stay behind too.
- **Whole words can change part of a word.** `cat` is replaced in a `catalog` that has a soft hyphen (U+00AD), and so is the Persian می before a non-joiner (U+200C). Replacing `can` with `may` gives `may't`.
- **Text that looks the same isn't found, and the count is final.** `café` misses one that's stored with U+0301, `10 km` misses one with a no-break space, and `istanbul` misses `İstanbul`.
- **Erasing can lose the match in Korean,** where a typed letter changes a syllable and doesn't lengthen the query. In `가 가 가 각`, search for 가, step, and set the query to 각 and back. The reader is on the first match, and not the second.
- **Some steps are lost,** though README.md says that none is. `next` is ignored while a pass is still looking, and changing an option drops the steps that are waiting.
- **Some edits are slow.** Replacing 40,000 matches among 40,000 folds took 21 s, and 100,000 in one block of 8 MB took 23 s. Dropping the first line of a million took 3 ms each time.
