# Reviews

## 2027-01-07, at b07f769
I called the package from a program of my own, and tried several replacements in a row, undo, text that's sent again, odd scripts, long and repetitive queries, many folds and a log of a million lines. I also ran 150,000 random sessions with iotas, quotes, kana, sharp s and four-byte letters. They checked typing, highlights, hurried steps among edits, and passes with small allowances, and found nothing. README.md's example and test/large.stet give the right answers.

### Bugs, worst first
**1. An old pass comes back after a different query, so replacing every match misses some, or all.**
- Input: the text is `cat horse cat horse`. Set the query to `cat` and replace all with `pig`, by README.md's loop. Set it to `horse` in one call, as pasting does, and replace all with `cat`. Set it to `cat` and replace all with `hen`.
- Right answer: `pig hen pig hen`. NOTES.md says that a change of query ends a pass, and that an unrelated query starts from the starting place. Its exception is typing a letter and erasing it, which nobody did here.
- What it did: the text stays `pig cat pig cat`. The count is a final 2, there's no current match, and `pass_status()` says that 2 were replaced and the pass has finished. With `dog` for `horse`, the answer is right.
- It needs no edit. In `cat cat cat horse`, search for `cat`, skip twice, set the query to `horse` and then `cat`, and replace all with `hen`. That gives `cat cat hen horse`, where all three should change. With `next` for `skip`, the last query is on 8 to 11, and not 0 to 3.

**2. Following an edit can cost far more than README.md's "about 25 for each letter of the query", so the work never ends.** This is minor: it takes a small allowance, or a query of hundreds of letters.
- Input: the blocks are 80 dashes and 100,000 x's, and the query is 20 dashes, with a final count of 61. In each frame, add or remove one `x` after the dashes and then resume, both with an allowance of 1,000.
- Right answer: the count stays a final 61, since that's twice the allowance that README.md asks for.
- What it did: the count was final in none of 1,000 frames, and ended as a provisional 48. The edit needs about 3,000. A query of 300 zeros in a block of 3,000 needs more than the default allowance.
- Ordinary text shows it too, if the query was typed. The first block is `It was the best of times, it was the worst of times, it was the age of wisdom.`, and 1,000 blocks of `nothing here` follow. Type that sentence letter by letter, call `next`, and keep inserting `.` in block 5 with no `resume`, each with an allowance of 25 × 78. There's still no current match after 10,000 calls. If the query is pasted, there's one after 7.

### For the owner to decide
README.md or NOTES.md allows each of these, and I saw each one.
- **Replace All does nothing after an undo.** Replace all of `cat cat`, and `apply` the edit that restores it. The count is 2, but the loop replaces nothing until the reader steps or changes the query. The loop also leaves whatever the reader has skipped in the pass. Should there be a call that starts a new pass?
- **One edit with two distant changes ends a pass early.** In the blocks `a`, `cat`, `cat`, `cat`, `z`, start at the middle one and replace it. Send the document again with `A` and `Z`, as a formatter might. The pass says it's finished with two matches never offered, and canceling goes to the document's start.
- **A replacement can leave a mark behind,** if it's outside U+0300 to U+036F. Replacing か with さ in a が that's stored with U+3099 gives ざ. Hindi's vowel signs and an emoji's skin tone stay behind too.
- **Whole words can change part of a word.** `cat` is replaced in a `catalog` that has a soft hyphen (U+00AD), and so is the Persian می before a non-joiner (U+200C). Replacing `can` with `may` gives `may't`.
- **Text that looks the same isn't found, and the count is final.** `café` misses one that's stored with U+0301, `10 km` misses one with a no-break space, and `istanbul` misses `İstanbul`.
- **Erasing can lose the match in Korean,** where a typed letter changes a syllable and doesn't lengthen the query. In `가 가 가 각`, search for 가, step, and set the query to 각 and back. The reader is on the first match, and not the second.
- **Some steps are lost,** though README.md says that none is. `next` is ignored while a pass is still looking, and changing an option drops the steps that are waiting.
- **Some edits are slow.** Replacing 40,000 matches among 40,000 folds took 21 s, and 100,000 in one block of 8 MB took 23 s. Dropping the first line of a million took 3 ms each time.

## 2027-01-07, second review, at c983c52
I looked where the first review didn't, from a program of my own: edits at a fold's edges, edits while a step is waiting, blocks that are sent again with a word removed, and growing logs. I found nothing in these: typing against pasting for every pair of upper and lower case letters, every Unicode 14 character against README.md's list of word characters, a million appended lines, a million folds, and a typed query of 5,000 letters. I didn't try the first review's bugs again, since the code hasn't changed.

### Bugs, worst first
None of them changes the wrong text or gives a wrong count. In 2 and 3, the document has 100,000 blocks, each is `lorem ipsum dolor sit amet ` three times unless I say otherwise, and the allowance is the default.

**1. A section closes on the reader when its first or last word is deleted.**
- Input: the blocks are `Tips` and `brown butter`, and section 1 hides all of the second. Search for `butter`, and replace it with nothing.
- Right answer: `sections_to_unfold()` is still `[1]`, as it is if the word is in the middle of the section or is replaced with `oil`. NOTES.md says that the section of the text that a pass last replaced stays open until there's another offer.
- What it did: it's `[]`, so the reader can't see what they've changed. After `accept`, the section is still folded.
- The reader's own edits do it too, though NOTES.md says that the last match's section stays open when nothing matches. Backspacing over `butter` closes it at the last letter. So does sending a hidden `butter sauce` again as `olive oil`.

**2. An edit can lose a step that's waiting, so Next does nothing.**
- Input: blocks 0 and 50,000 are `кот`. Search for `кот`, let the count finish, and call `next`. Before resuming, send block 0 as `Кот`, and then resume until the bar isn't busy.
- Right answer: the match in block 50,000. README.md says that no step is lost. It does get there with `cat` and `Cat`, or if the edit comes after the step has finished.
- What it did: the reader is back in block 0, on 1 of 2. Changing `cat` to `CAT` does the same.
- An edit far away can do it too. With `cat` in both blocks, call `next`, type `s`, insert `.` in block 99,999, and erase the `s`. The reader ends in block 0. Without the edit, they end in block 50,000.

**3. After Next is held down, typing many words away from a match keeps the bar blank for 23 seconds.**
- Input: block 50,000 is `connection refused by the server, so we will wait and then try it again in a few seconds`. Search for `connection refused`, let the count finish, and call `next` 90 times. Then in each frame, insert `.` at offset 72 of that block, which is 54 bytes after the match.
- Right answer: the match is current within about 75 calls, since a count takes 25. README.md allows a longer wait only for an edit that makes or breaks a match, is right beside one or is too large for its allowance.
- What it did: there was no current match for 1,387 calls, which is 23 seconds at 60 a second. At offset 73 it takes 25 calls.

### For the owner to decide
README.md or NOTES.md allows each of these or leaves it open, and I saw each one. The first three come from counting an edit as only the text that differs. Should a caller be able to say where the change really was?
- **Deleting the word before a match can make a pass miss it,** if both begin with the same letter and the editor sends whole blocks. In the blocks `cat`, `the cow cat`, `cat`, replace the first with `dog`, send the second as `the cat`, and replace the rest. That gives `dog`, `the cat`, `dog`, and the pass says it's finished. Outside a pass, a reader on that match jumps to the next block, and a starting place there moves inside the word. Backspacing a letter at a time does that too.
- **The same kind of edit can make a pass replace its own text,** as the reader sees it, which SPEC.md rules out. In `catalog cat`, start at 8 and replace `cat` with `cats`. Delete `catalog ` by sending `cats`. The pass offers the new word, and replacing gives `catss`.
- **Adding to a section's last line puts the new text outside the section.** Send a hidden `brown butter` as `brown butter and sage`, and search for `sage`. No section is listed, so an editor that folds whole lines has a current match that it isn't told to show.
- **A pass misses text that's added just before where it began.** In `intro`, `cat`, `cat`, replace the first match, and insert the line `a cat` at the start of that block. It's never offered. The same line is offered if it's inserted at the end of `intro`.
- **Replace All depends on where the reader is, if matches overlap.** Replacing `--` with `—` in `----` gives `——` from offset 0, and `-—-` from offset 1.
- **A match can cut up an emoji, even with whole words on.** Sweden's flag 🇸🇪 is found and replaced in the middle of 🇺🇸🇪🇸, and 👩 inside a joined family. The other way round, the whole word `first` isn't found in `1️⃣First`, since the keycap is a mark.
- **Turkish words aren't found in capitals,** since `ı` and `I` don't match. No other pair of single upper and lower case letters missed.
- **`accept` doesn't wait for the search.** Typing a query and accepting at once, in a large document, returns the starting place and not the match.
- **A large append throws the count away.** In a 16 MB log, adding 6,000 lines every 30 frames kept it provisional for all of 300 frames. With 5,000 it was always final.
- **`highlights` can freeze on a long, repetitive query,** even with a small viewport. For 2,000 bytes in a block of zeros, a query of 10,000 zeros took 0.6 s, and one of 50,000 took 15 s.
