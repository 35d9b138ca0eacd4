# Notes

## Open questions
- **Do overlapping matches count?** Here they do, so "aa" is in "aaaa" three times. The count is then the number of places that stepping visits, wherever the reader started. A replacement pass offers no letter twice, so it would replace two of them.
- **Does the count include matches inside text that a pass inserted?** Here it does, and they're highlighted, since a final count is exact for the document as it is. The pass itself never offers them.
- **Does canceling undo replacements?** Here it doesn't. It only goes back to the starting place.

## Rules that must always hold
1. With the document unchanged, erasing a letter takes me back to the match that I was on before I typed it.
2. Canceling takes me back to where I started, and to the same text if the document has changed around it.
3. A count that's marked final is exact.
4. A replacement pass never offers me text that it inserted, and never goes around twice.
5. The match that I'm on is really there, and an edit somewhere else doesn't take me off it.
6. A search never freezes my program: each call stops when its allowance is spent, and calling again finishes the job.
