# Notes

## Open questions
None.

## Rules that must always hold
1. With the document unchanged, erasing a letter takes me back to the match that I was on before I typed it.
2. Canceling takes me back to where I started, and to the same text if the document has changed around it.
3. A count that's marked final is exact.
4. A replacement pass never offers me text that it inserted, and never goes around twice.
5. The match that I'm on is really there, and an edit somewhere else doesn't take me off it. One that puts a combining accent right after it does.
6. A search never freezes my program: each call stops when its allowance is spent, and calling again finishes the job.
7. Sending text again unchanged never moves me, and never changes what a pass offers me.
8. Replacing a match never leaves its last letter's combining accent behind.
9. However long I hold down Next or Previous, I'm on the right match soon after I let go.

## Other rules
- Overlapping matches count, so "aa" is in "aaaa" three times. A pass offers no letter twice, so it replaces two of them.
- The count and the highlights include matches inside text that a pass inserted.
- Canceling doesn't undo replacements.
- Text that's added at the starting place goes before it, even at the document's end. So if an empty document is loaded by edits, canceling goes to its end.
- A new query is searched from the match of the longest earlier query that it starts with, or else from the starting place. So an unrelated query starts from the starting place, and so does erasing from a pasted one. An earlier query doesn't count if the new one adds a combining accent right after it, so typing the accent goes back to a word that the bare letter passed over.
- When nothing matches, the reader stays at the last match that they were on, and its section stays open. So does the section of the text that a pass last replaced or skipped, until there's another offer.
- Steps that are taken while the bar is still looking for a match are queued, and don't clear a wrap notice. A letter that's typed meanwhile goes on from the last match that was reached.
- If an edit or a change of case breaks the current match, the next one becomes current. If there was no match and an edit makes some, the next from the reader's place becomes current, whichever way they last stepped.
- A place whose text is removed goes to the start of what replaces it.
- An edit that's too large to recount within its call's allowance makes the count provisional again.
- An allowance that's too small to follow an edit is still kept, and the search may start over. So it may never finish while an edit arrives in every frame.
- Skipping a match also skips any that overlap it. While a pass is still looking, `replace`, `skip` and `next` are ignored, and not queued.
- A pass shows its wrap notice from the first offer after the wrap until the reader answers. While it has no offer, the reader's place is after the text that they last replaced or skipped, or at an offer that an edit broke.
- A pass is ended by `previous`, by `next` once it has finished, and by `move_to`, `cancel`, `accept` or a change of case or query. Typing a letter and erasing it goes back to the pass, even after edits. One pass can match what another inserted.
- A pass doesn't go back for matches that edits make behind it. If an edit spans the point that it has reached, it passes over all of that edit's new text.
- Folded text is searched and counted. New text is hidden if it replaces only hidden text, but not if it's inserted at a fold's edge, and a fold is forgotten when its text is removed.
- An empty query has no matches, and its count is a final 0. An empty document has one empty block.
