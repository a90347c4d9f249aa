# Notes

## Rules that always hold
1. A candidate that Tab inserts reads back as exactly that candidate, whatever characters it holds.
2. Extending my word, or a piece of it, never rules out a candidate that matched it.
3. Canceling the menu gives me back the line and caret that I had before it opened.
4. Completing a word leaves the rest of my line alone.
5. Tab carries on in the quoting style that I began. The rest of an expansion's name takes the style that the name began in.
6. Only a space or separator that Tab has just added is ever removed for me, and an edit that I made since is never undone.
7. When Tab rewrites my word or a piece of it, it leaves no special character there unquoted, except one that I typed to be expanded, and it never turns that one into some other syntax.
8. Tab never changes my line when my word starts inside an unread part.
9. A literal candidate goes in with every special character protected, even one that I typed bare.
10. Completing a piece leaves the head and tail of my word exactly as I typed them, and they still read back as they did.
11. Tab only completes in the middle of my word if it isn't refused, and no candidate starts with the whole of any piece at the caret.
12. A name that's finished from the middle reads back as exactly that candidate, so what was after my caret is neither lost nor doubled.
13. What a backslash after my caret escaped never becomes a bare newline or other break.
14. Tab never turns an expansion that I typed into one that neither I nor the candidate spelled.
15. An expansion that I typed still expands, unless the candidate is literal or one of the rules below quotes it.

## Other rules
With dividers, the rules on matching and writing a word apply to its piece alone.

- The whole word is tried first as a prefix, wherever the caret is in it, so `do‸cu` becomes `documents`. If nothing matches, the caret splits it into a front and a back, which a candidate has to start and end with, without overlap. So `ma‸.txt` becomes `main.txt`.
- A character is in the front only if all that spells it is before the caret. An escape character that's ordinary spells itself, so the front of `"a\‸b"` is `a\`.
- Several matches extend the front by what they share before their backs, or by the most of it after which the next press still finds them all. If they all start with the whole word by then, that press goes by the prefix.
- The front isn't extended if the rewritten word would be refused, or its back would end somewhere else, as in `m‸' x` with its quote left open. The menu still opens.
- The back is written again in the word's style, so `m‸'a b'c` becomes `mya\ bc`. But from a character that's meant to expand, it stays as a typed front would, so `/ho‸/$USER` becomes `/home/$USER`. What's inserted then takes the style of what comes before that character. If that takes a new quote, the whole back is quoted.
- If the caret splits an unread part other than `${…}`, as in `"$(a‸)"`, that part is quoted, so that what's inserted can't run. So are backquotes anywhere in the front.
- The menu always takes a second press, even if the first had nothing to insert.
- When Tab rewrites a word, it quotes a special character that was typed bare, so `a*` becomes `a\*b`. One that's meant to expand, such as the `~` of `~/`, stays bare unless the candidate is literal. What's before it is corrected or quoted where it stands, so `c#/$USER/a` becomes `c\#/$USER/ab`.
- Nothing is quoted for a shell's grammar. A file called `2`, completed directly before `>out`, reads as the redirection `2>out` while it's selected or once its space is removed. The same goes for a command called `if` or `a=b`.
- Lines are joined before an unread part's opening is looked for, but an escape doesn't hide the newline that ends a comment. An escaped quote mark, backquote or bracket still makes a part run to the end.
- A word that starts or ends halfway through a `((`, `$(` or `))` is inside that part. A `#` starts a word after any break, even the `)` of `$(a)#b`.
- Parts can overlap, and each has its own end. Any may open inside a `$(` part. Inside `((`, `${` or `$[`, a `#`, `<<`, `((` or newline is ordinary. Inside a comment, backquotes or `$'`, everything is, except a `$(` in double quotes and the comment's newline.
- Candidates match without Unicode normalization. They keep the caller's order, and of those with the same text only the first counts.
- When case is ignored, the word takes the spelling of the first match.
- A shared prefix doesn't end inside a flag, or between a letter and its accent.
- A later mark closes an open quote, as in a shell, so nothing matches in `cp "my f‸ "backup dir"`. With no later mark, the word ends at the first break after the caret, so `"m‸y fi` becomes `"my file" fi`. A break that follows an escape doesn't end it, unless the escape is ordinary throughout that quote, as in `'m‸\;`.
- In a double quote that's left open, a backslash just before the caret only keeps a newline that follows it. Before any other break it's an escape that's still being typed, so `"m\‸;next` becomes `"my file" ‸;next`.
- A continued line is part of the word before it, so `"m‸\⏎ x` becomes `"m\⏎y file" ‸x`, where ⏎ is a newline. If Tab has to change something ahead of the `\⏎`, it may join the two lines.
- While a word is unfinished, or ends in a separator, a quote that the person left open stays open. Any other quote is closed just after the caret.
- A word's style is the quote that it ends in, open or closed. A word that ends outside quotes gets escapes.
- If an escape won't do, the word gets the last quote that it used, or else the conventions' first. That's for a newline in a shell, an empty candidate, or conventions with no escape character. If they have no quotes, an empty candidate inserts nothing.
- A typed character that's meant to expand is quoted after all if Tab would put a special character right after it, or change quotes there or inside the name or the brackets that follow. So `"$` becomes `"$HOME"`, but `"\$(reboot)"`. It's also quoted if the person opened a quote right after it, as in `$'a`, or if its name's case is corrected and only quoting keeps the next letter out of it, as in `"$a"b`.
- Under the POSIX conventions, an expansion ends at its closing bracket, after the digit of `$1`, or at a special character, so `"${USER}"‸.log` can become `"${USER}"_1.log`.
- If a quote opens right after a name that isn't finished, the rest of the name goes ahead of it, so with `/` as a divider, `$HO‸"/x"` becomes `$HOME"/‸x"`. With no dividers, `$HOME/x` turns it into `"\$HOME/x" ‸`. The `/` of `~bob/` goes ahead of a new quote too.
- A `!` that was typed between an expansion's brackets, or right after its `$`, is meant to expand. Any other is protected.
- Tab adds no quoting between an expansion's brackets. If something there needs it, the whole expansion is quoted, so `"${‸` with `${!d}` becomes `"\${"\!"d}"`.
- A piece is written as a literal if keeping what's meant to expand would leave its tail inside an unread part, as in `"${a‸}/x"` with `${a{}`.
- Where the conventions join lines, as a shell's do, Tab closes and reopens a quote between a newline and a special character that it inserts, unless that would read as a doubled mark. Bash would act on a `^` that started the line.
- Braces that are typed outside quotes are escaped, so `${HOME}/a` only keeps its meaning inside double quotes.
- A suffix that ends words, such as a space or a list's comma, goes outside the quotes. If one is already there, the caret steps over it, and it isn't removable.
- No space is added where spaces don't end words, and no separator after a candidate that already ends with it.
- A suffix stays removable through an arrow, `accept` or `cancel` that had no menu to act on.
- A typed space doesn't remove a suffix that ends words, so a list keeps its comma, unless a space is a divider.
- A selection has no suffix until it's accepted. Typing its suffix accepts it, and that suffix isn't removable. Any other character goes right after it, and so does a suffix that accepting wouldn't add, such as a space before a tail.
- A piece has used a quote that the head left open, but not one that the head closed. So under the doubled-quote conventions, `"a="m‸` becomes `"a=my file"`.
- The caret can end up inside a quote that opens before the tail and never closes, as when `m‸"/x y` becomes `m"y dir/‸x y`. The tail is unchanged, but the word at the caret then ends at the next break.
- An empty candidate gets its quotes even beside a head or a tail, as in `--out=''`.
- An escape character that's ordinary, as in `"a\/b"`, is the end of the piece and not the start of the tail.
- The caret steps over a suffix that begins the tail even if it's a space, or the candidate ends with it too. Before any other tail, a separator that the candidate ends with isn't added again.
- Accepting with nothing selected cancels the menu.
- The menu runs down each column and then across. Cycling and the arrows wrap around.
- The menu shows a control character as its number, such as `<1b>`, and cuts a label that's wider than the screen.
