# Notes

## Open questions
- **What does Tab complete when the caret is inside a word?** The spec only says to find the word's real extent. Here the whole word is the prefix, so `do|cu` becomes `documents`, and `ma|.txt` doesn't match `main.txt`. Matching only what's before the caret would have to delete the rest of the word, or leave it stuck to the candidate.
- **Does the menu open at once when the first press has nothing to insert?** The spec says "on another press", so here it always takes a second one.

## Rules that always hold
1. A candidate that Tab inserts reads back as exactly that candidate, whatever characters it holds.
2. Extending my word never rules out a candidate that matched it.
3. Canceling the menu gives me back the line and caret that I had before it opened.
4. Completing a word leaves the rest of my line alone.
5. Tab carries on in the quoting style that I began.
6. Only a space or separator that Tab has just added is ever removed for me, and an edit that I made since is never undone.
