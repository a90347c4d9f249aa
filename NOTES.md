# Notes
README.md explains the terms and lists the limits. Here ‸ is the caret and ⏎ is a newline.

## Rules that always hold
1. A candidate that Tab inserts reads back as exactly that candidate, whatever characters it holds. If it's finished from the middle, what was after my caret is neither lost nor doubled.
2. Extending my word, or a piece of it, never rules out a candidate that matched it.
3. Canceling the menu gives me back the line and caret that I had before it opened.
4. Completing a word or a piece leaves the rest of my line exactly as I typed it, and the word's head and tail still read back as they did.
5. What a backslash after my caret escaped never becomes a bare newline or other break.
6. Tab carries on in the quoting style that I began. The rest of an expansion's name takes the style that the name began in.
7. When Tab rewrites my word or a piece of it, it leaves no special character there unquoted, except one that I typed to be expanded. A literal candidate has even that one quoted.
8. An expansion that I typed still expands, unless it's one of those that [Tab quotes](#when-an-expansion-is-quoted). Tab never turns it into other syntax, or into an expansion that neither I nor the candidate spelled.
9. Only a space or separator that Tab has just added is ever removed for me, and an edit that I made since is never undone.
10. Tab never changes my line when my word starts inside an unread part.
11. Tab only completes in the middle of my word if it isn't refused, and no candidate starts with the whole of any piece at the caret.

## Other rules
With dividers, the rules on matching and writing a word apply to its piece alone.

### Where a word ends
- In a quote that's left open, a break that follows an escape doesn't end the word, unless the escape is ordinary throughout that quote, as in `'m‸\;`.
- There, a backslash just before the caret only keeps a newline. Before any other break it's an escape that's still being typed, so `"m\‸;next` becomes `"my file" ‸;next`.
- A continued line is part of the word before it, so `"m‸\⏎ x` becomes `"m\⏎y file" ‸x`. If Tab has to change something ahead of the `\⏎`, it may join the two lines.

### Matching and extending
- The whole word is tried first as a prefix, wherever the caret is in it, so `do‸cu` becomes `documents`.
- When case is ignored, the word takes the spelling of the first match.
- A shared prefix doesn't end inside a flag, or between a letter and its accent.

### The middle of a name
- An escape character that's ordinary spells itself, so the front of `"a\‸b"` is `a\`.
- Several matches extend the front by what they share before their backs, or by the most of it after which the next press still finds them all. If they all start with the whole word by then, that press goes by the prefix.
- The front isn't extended if the rewritten word would be refused, or its back would end somewhere else, as in `m‸' x` with its quote left open. The menu still opens.
- The back is written again in the word's style, so `m‸'a b'c` becomes `mya\ bc`.

### Quoting
- A word's style is the quote that it ends in, open or closed. A word that ends outside quotes gets escapes.
- If an escape won't do, the word gets the last quote that it used, or else the conventions' first. That's for a newline in a shell, an empty candidate, or conventions with no escape character. If they have no quotes, an empty candidate inserts nothing.
- While a word is unfinished, or ends in a separator, a quote that the person left open stays open. Any other quote is closed just after the caret.
- Where the conventions join lines, as a shell's do, Tab closes and reopens a quote between a newline and a special character that it inserts, unless that would read as a doubled mark. Bash would act on a `^` that started the line.

### Keeping an expansion
- What's before an expansion is corrected or quoted where it stands, so `c#/$USER/a` becomes `c\#/$USER/ab`.
- From a character that's meant to expand, a back stays as a typed front would, so `/ho‸/$USER` becomes `/home/$USER`. What's inserted then takes the style of what comes before that character.
- Under the POSIX conventions, an expansion ends at its closing bracket, after the digit of `$1`, or at a special character, so `"${USER}"‸.log` can become `"${USER}"_1.log`.
- If a quote opens right after a name that isn't finished, the rest of the name goes ahead of it. So with `/` as a divider, `$HOME` turns `$HO‸"/x"` into `$HOME"/‸x"`. The `/` of `~bob/` goes ahead of a new quote too.
- A `!` that was typed between an expansion's brackets, or right after its `$`, is meant to expand. Any other is protected.

### When an expansion is quoted
Tab quotes all of an expansion that was typed in each of these cases:
- The candidate is literal.
- Tab would put a special character right after its sign. So `"$` becomes `"$HOME"`, but `"\$(reboot)"`.
- The person opened a quote right after its sign, as in `$'a`.
- Tab would change quotes right after its sign, or inside its name or its brackets. So with no dividers, `$HOME/x` turns `$HO‸"/x"` into `"\$HOME/x"`.
- Something between its brackets needs quoting, since Tab adds none there. So `"${‸` with `${!d}` becomes `"\${"\!"d}"`.
- Its name's case is corrected, and only quoting keeps the next letter out of it, as in `"$a"b`.
- It's in the back, and what's inserted takes a new quote. That goes around the whole back.
- It's an unread part other than `${…}` and the caret splits it, as in `"$(a‸)"`, so that what's inserted can't run. Backquotes anywhere in the front are quoted too.
- Keeping it would leave the tail inside an unread part, as in `"${a‸}/x"` with `${a{}`. The whole piece is then written as a literal.

### Pieces
- A piece has used a quote that the head left open, but not one that the head closed. So under the doubled-quote conventions, `"a="m‸` becomes `"a=my file"`.
- An empty candidate gets its quotes even beside a head or a tail, as in `--out=''`.
- An escape character that's ordinary, as in `"a\/b"`, is the end of the piece and not the start of the tail.
- The caret can end up inside a quote that opens before the tail and never closes, as when `m‸"/x y` becomes `m"y dir/‸x y`. The word at the caret then ends at the next break.

### Suffixes
- A suffix that ends words, such as a space or a list's comma, goes outside the quotes. If one is already there, the caret steps over it, and it isn't removable.
- No space is added where spaces don't end words, and no separator after a candidate that already ends with it. But the caret steps over a suffix that begins the tail, even if it's a space or the candidate ends with it too.
- A suffix stays removable through an arrow, `accept` or `cancel` that had no menu to act on.
- A typed space doesn't remove a suffix that ends words, so a list keeps its comma, unless a space is a divider.
- A selection has no suffix until it's accepted. Typing its suffix accepts it, and that suffix isn't removable. Any other character goes right after it, and so does a suffix that accepting wouldn't add, such as a space before a tail.

### The menu
- The menu always takes a second press, even if the first had nothing to insert.
- Accepting with nothing selected cancels it.
- It runs down each column and then across. Cycling and the arrows wrap around.
- It shows a control character as its number, such as `<1b>`, and cuts a label that's wider than the screen.

### Unread parts
- Lines are joined before an opening is looked for, but an escape doesn't hide the newline that ends a comment. An escaped quote mark, backquote or bracket still makes a part run to the end.
- A word that starts or ends halfway through a `((`, `$(` or `))` is inside that part. A `#` starts a word after any break, even the `)` of `$(a)#b`.
- Parts can overlap, and each has its own end. Any may open inside a `$(` part. Inside `((`, `${` or `$[`, a `#`, `<<`, `((` or newline is ordinary. Inside a comment, backquotes or `$'`, everything is, except a `$(` in double quotes and the comment's newline.
