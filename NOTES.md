# Notes

## Rules that must always hold
1. With the document unchanged, erasing a letter takes me back to the match that I was on before I typed it.
2. Canceling takes me back to where I started, and to the same text if the document has changed around it.
3. A count that's marked final is exact.
4. A replacement pass never offers me text that it inserted, and never goes around twice.
5. The match that I'm on is really there, and an edit somewhere else doesn't take me off it. One that puts a combining accent right after it does, and with whole words on, so does one that makes it part of a longer word.
6. A search never freezes my program: each call stops when its allowance is spent, and calling again finishes the job.
7. Sending text again unchanged never moves me, and never changes what a pass offers me.
8. Replacing a match never leaves its last letter's combining accent behind.
9. However long I hold down Next or Previous, I'm on the right match soon after I let go.
10. With whole words on, no match begins or ends inside a word, so a replacement never changes part of a longer one.
11. If I don't step, replace or edit meanwhile, typing a query letter by letter ends on the same match as pasting it, with whole words on or off.
12. With case ignored, the text that a query matches doesn't depend on which quote mark of a group I use in it.
13. With case matched, a quote mark matches only itself.
14. A pass never comes back once I've searched for something unrelated, or replaced under another query.
15. With no other match to go to, removing mine never closes the section around it.
16. An edit that leaves the matches where they were never loses a step.

## Other rules
### Matching
- Folded text is searched and counted. So is text that a pass inserted, which is highlighted too. Overlapping matches all count, so "aa" is in "aaaa" three times.
- The letters and marks that only Han and kana share aren't word characters, though Unicode gives them no script. They're U+3006, U+3031 to U+3035, U+303C, U+3099, U+309A, U+30FC, U+FF70, U+FF9E and U+FF9F.
- An empty query has no matches, and its count is a final 0. An empty document has one empty block.

### Where the reader goes
- A new query is searched from the place of the longest remembered query that it starts with, or else from the starting place. So an unrelated query starts from the starting place, and so does erasing from a pasted one. To keep rules 11 and 12, a remembered query doesn't count if it may have passed over a match of the new one. That depends on the character that the new one adds right after it:
  - Before a combining accent, it never counts.
  - Before a word character, it doesn't count if whole words is on and it ends in a word character too, unless the reader chose its place. With case ignored, every single quote mark is taken for a word character here once the document has had ʻ or ʼ, and none is until then.
  - Before an iota, it doesn't count if case is ignored and the document has had the subscript iota U+0345, which is an accent, unless the reader chose its place.
- The reader chooses a query's place by stepping, replacing or skipping from one of its matches. A waiting step is a choice once a match is reached. The choice lasts through edits and changes of option, and a longer query doesn't inherit it.
- When nothing matches, the reader stays at the last match that they were on. For a new query, that's the place that it's searched from, so a half-typed whole word can take them back to the starting place.
- If an edit or a change of option breaks the current match, the next one becomes current. If there was no match and an edit makes some, the next from the reader's place becomes current, whichever way they last stepped.
- Changing an option doesn't go back for matches that the old setting passed over. So if it's changed halfway through typing a query, that can end on a later match than pasting it would.
- Text that's added at the starting place goes before it, even at the document's end. So if an empty document is loaded by edits, canceling goes to its end. A place whose text is removed goes to the start of what replaces it.

### Waiting steps
- A step that has to wait doesn't clear a wrap notice. A letter that's typed meanwhile goes on from the last match that was reached.
- For rule 16, a match that began in an edit's removed text is where it was if one now begins at the same offset, or at the start of the new text. So "cat cat" can be sent as "CAT CAT".
- Rules 4 and 6 outrank rule 16. So Next in a pass still passes over the new text of an edit that spans the point it has reached. And if steps wait on a search that began between matches, an edit that removes that place with too small an allowance takes the search back to the edit's start.

### Passes
- A pass offers no letter twice, so replacing or skipping a match also skips any that overlap it. It judges each offer by the text as it is then, including what it has inserted beside it.
- A pass doesn't go back for matches that edits make behind it. If an edit spans the point that it has reached, it passes over all of that edit's new text.
- While a pass is still looking, `replace`, `skip` and `next` are ignored, and don't wait.
- A pass shows its wrap notice from the first offer after the wrap until the reader answers. While it has no offer, the reader's place is after the text that they last replaced or skipped, or at an offer that an edit broke.
- A pass is ended by `previous`, by `next` once it has finished, and by `move_to`, `cancel`, `accept` or a change of option or query. Going back to a remembered query goes back to its pass, even after edits, or skips under the longer one, but after a replacement there only its place is kept. One pass can match what another inserted.
- Canceling doesn't undo replacements.

### Folded sections
- The open sections go with the reader's place. With a current match, they're just those that hide some of it, so one closes if the match is typed again at its edge. Without one, they're those that were open when the reader came to that place: for a match, for the text that a pass last replaced or skipped, or because the starting place is inside them. No edit then closes one that has text left, or opens one that was only beside it. If the caller folds one again, it stays open while it hides any of the same text.
- New text is hidden if it replaces only hidden text, but not if it's inserted at a fold's edge. A fold is forgotten when its text is removed.
