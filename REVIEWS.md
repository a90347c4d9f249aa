# Reviews
The five bugs below have since been fixed. The owner decided that the other points need no change of behavior.

## 2027-01-08, at c3defae
Here ‸ is the caret. Unless a case says otherwise, there are no dividers and no candidate is literal.

### What was tried
All of it went through a caller that isn't committed.
- The ticket's cases, the gaps that README.md and NOTES.md name, the demo, and menus from 0 to 40 cells wide with wide, empty and control-character labels.
- 180,000 random sessions under eight conventions, with candidates built from each word's front and back. None panicked, and canceling always restored the line. Each first differed from the code before the ticket, if at all, at a press that had no match. Those without dividers were also checked against a separate matcher and reader.
- About 20,000 lines that were completed with hostile names, run in bash 5.2. A name only ran inside a `${`, which is a known gap.
- Five keys on 300,000 candidates, or on a word of a million characters, take about 1 s. Contrived names that share 4,000 dividers take 3 s.

### Bugs
**1. Tab corrupts a typed `"$(…)"` or `"${…}"` that holds a `!`, and then refuses the word.** Use `Quoting.posix("~$")`.

| Line | Candidate | What Tab gives | What bash makes of it |
|-|-|-|-|
| `echo "$(test ! -e nope && echo src)/m‸"` | `$(test ! -e nope && echo src)/main.c` | `echo "$(test "\!" -e nope && echo src)/main.c" ‸` | `/main.c` and an error, in place of `src/main.c` |
| `d=HOME; echo "${!d}/m‸"` | `${!d}/main.c` | `d=HOME; echo "${"\!"d}/main.c" ‸` | `bad substitution` |

The right answer leaves the expansion as it was typed, or else quotes all of it. Rule 7 in NOTES.md says that what's typed to be expanded never turns into other syntax, and a later line says that the `$` is quoted if quotes would change between its brackets. Here the `$` stays live, and runs a different command.

It also breaks the spec's rule that extending never rules out a match. With `$(find . ! -name x)/main.c` and `$(find . ! -name x)/main.h`, Tab extends `ls "$(find . ! -name x)/m‸"` to `ls "$(find . "\!" -name x)/main.‸"`. Every later press is `:refused`. The second should list both, as it does without the `!`.

**2. A typed `$` or `~` stops expanding when Tab changes something earlier in the word.**

| Session | Line | Candidate | What Tab gives | The right answer |
|-|-|-|-|-|
| `posix("~$")`, case ignored | `echo /users/$USER/Doc‸` | `/Users/$USER/Documents` | `/Users/\$USER/Documents` | `/Users/$USER/Documents` |
| `posix("~$")` | `echo /srv/c#/$USER/a‸` | `/srv/c#/$USER/ab` | `/srv/c\#/\$USER/ab` | `/srv/c\#/$USER/ab` |
| `posix()`, case ignored | `echo prefix=~/bu‸` | `PREFIX=~/build` | `PREFIX=\~/build` | `PREFIX=~/build` |

The line then names another path, with no warning. NOTES.md says that such a character "stays bare unless the candidate is literal", and none of its exceptions applies. README.md only says that the proofs leave these cases out. Completed from the middle, as `/us‸/$USER/Documents` and `/s‸/c#/$USER/ab`, the first two come out right.

### For the owner to decide
These follow from a rule or a limit that's written down, but could hurt or surprise a user.
1. **Completing in the middle can quote a leading `~` or `$`.** Under the default conventions, `echo ~‸/"My Files"` with `~/Documents/My Files` gives `"~/Documents/My Files"`, which is no longer in the home folder. With `"~$"`, `"$HO‸"/x` with `$HOME/x` gives `""\$HOME/x`. A word's style is the quote that it ends in, so Tab changes quotes at the caret. Should it use the style at the caret?
2. **A name can still run, in each of the three places that README.md warns of.** Bash ran the command `P` in all of these:
   - With `"~$"`, `echo "${V‸}"` with `${V#<(P)}`. A literal candidate is safe.
   - Under the default conventions, `echo "$(case a in a) echo "x m‸ ";; esac)"` with a name of `m`, a newline and `$(P)`, even if it's literal.
   - With a backquote passed to `Quoting.posix`, ``echo `‸`` with `` `P ``, once the backquote is closed. Should `posix` ignore that character?
3. **Tab just before a comment can make the comment run.** With a file `C#`, `echo ‸# ; P` gives `echo C\# ‸; P`, and `rm ‸# keep notes` gives `rm C\# ‸keep notes`.
4. **In a quote that's left open, what's after a space is doubled.** `cat "m‸ 1.txt` with `my file 1.txt` gives `cat "my file 1.txt" ‸1.txt`. So is a tail: with `:` as a divider, `cat 1‸:30.log` with `12:30.log` gives `cat 12:30.log‸:30.log`.
5. **Some typed syntax changes its meaning.** With `"~$"`, `${HOME}/a‸` gives `\$\{HOME\}/ab`. With `,` as a divider, the name `m,n` after `{a,` becomes two names. A file `2` before `>` becomes a redirection once its space is removed. A candidate `a$` whose suffix is `(` turns `a$‸` into `a$(‸`, which rule 7 seems to forbid.
6. **After stopping short, the second press may not list just the matches.** `cat ‸s` with `docs`, `docs-tests` and `docs.md` gives `doc‸s`, and then lists all three. If their accents are separate characters, `m‸e` with `musée`, `muséologie` and `muséum` gives `mus‸e` and then `musé‸`, so the menu takes a third press. This bears on the open question in NOTES.md.

## 2027-01-08, a second review, at b66beec
The code is the same, so all of the above still stands. Here ⏎ is a newline, and `P` is any command. Unless a case says otherwise, the conventions are `Quoting.posix()`, there are no dividers and no candidate is literal.

### What was tried
All of it went through a separate project that added the package with `stet add`.
- 250,000 random sessions with dividers, under the POSIX, doubled-quote and drawn conventions, against a separate reader, piece finder and matcher. None panicked, lost a match, misread a selection or canceled wrongly. That check knew no unread parts, so it couldn't judge a divider inside `$'…'`.
- 9,000 hostile literal names, with heads, backs and tails, after 27 kinds of earlier word. Dash, bash 5.2 and an interactive bash with history expansion read every one back.
- By hand: continued lines, open quotes, quotes beside variables, redirections, typing after a suffix, and Unicode case and graphemes.
- Each of these takes about 1 s or less: 20,000 moves in a menu of 300,000, pasting 100,000 characters through `type_char`, a word of 400,000 pieces, and names with 100,000 accents.

### Bugs
**1. In an open double quote, Tab deletes a backslash after the caret, and so splits the command in two.** The candidate is the literal `my file`.

| Line | What Tab gives | What bash then does |
|-|-|-|
| `echo "m‸\⏎  P` | `echo "my file" ‸⏎  P` | runs the argument `P` as a command |
| `echo "m‸\;P` | `echo "my file" ‸;P` | runs `P` |
| `find . -maxdepth 0 -exec echo "m‸\;` | `… echo "my file" ‸;` | find reports a missing argument to `-exec` |

The first comes up when someone adds a name to a command that's continued over several lines. Extending does it too: with `my film` as well, Tab gives `echo "my fil‸⏎  P`.

The right answer keeps the backslash with the character that follows it, as in `echo "my file" ‸\⏎  P`, or else leaves the line alone. Rule 4 in NOTES.md says that the rest of the line is left alone, and here the rest gains a bare newline or `;`. The backslash isn't an unfinished escape, since what it escapes is already there. It's kept in `m‸\⏎`, `"m‸"\⏎` and `'m‸\⏎`.

**2. Tab completes a variable's name across a quote mark, so the line names another variable.** Use `Quoting.posix("~$")`, the dividers `=:,/`, and the candidate `$HOME` with the suffix `/`.

| Line | What Tab gives | What bash prints |
|-|-|-|
| `echo $HO‸"/My Files"` | `echo $HO"ME/‸My Files"` | `ME/My Files` |
| `echo "$HO‸"'/My Files'` | `echo "$HO"'ME/‸My Files'` | `ME/My Files` |

With no dividers and a space as the suffix, `echo $HO"‸` likewise gives `echo $HO"ME" ‸`.

The right answer is `$HOME"/‸My Files"`, or at least the candidate with its `$` quoted. NOTES.md says that the `$` is quoted if quotes would change inside its name, and README.md lists as tested that a change of quotes doesn't cut a variable's name. What Tab gives is neither the candidate's text nor its value. `$HO‸/"My Files"` comes out right.

**3. Completing right after a typed `"${…}"` stops it from expanding.** Use `Quoting.posix("~$")`. With `${USER}_1.log`, `echo "${USER}"‸.log` gives `echo ""\$\{USER\}_1.log ‸`, which names another file, with no warning.

The right answer is `echo "${USER}"_1.log ‸`. NOTES.md says that the `$` stays bare, unless quotes change right after it or inside its name or brackets, and here they change after the `}`. Unlike in the first review's second bug, nothing earlier in the word has to change. These come out right: the same line with `${USER}-1.log`, `"${USER}"_‸.log`, and `"$(echo me)"‸.log` with `$(echo me)_1.log`.

### For the owner to decide
1. **A literal name can run in three places that README.md's limits don't name.** Tab follows the rule on unread parts in each, and bash ran `P`. Should it refuse there, or should README.md list them? Today it lists as tested that a name inserted in the middle can't run, apart from those limits.
   - After `>&`, where bash expands a word twice: `echo hi >& m‸.log` with `m$(P).log`. This is the likeliest, and it hurts harmless names too: `echo hi >& B‸` with `Bo's log` writes to `Bos log`. After `&>`, the name didn't run.
   - In an array's subscript: `a[ 'm‸' ]=1` with `m$(P)`.
   - In a here-document whose `<<` follows a `#` that Tab takes for a comment, and bash doesn't: `cat $(echo a)#b <<E⏎m‸⏎E` with `m⏎$(P)`.
2. **A candidate that already ends with its suffix does worse than one that doesn't.** With the dividers `=:,/`, `cc --ou‸=x` with `--out=` and the suffix `=` gives `cc --out==‸x`, which changes the option's value. `cd sr‸/x` with the folder `src/` gives `cd src//‸x`. And after `cd "sr‸` has become `cd "src/‸`, neither a typed space nor `remove_suffix` closes the quote.
3. **Nothing that's typed steps over a closing quote that Tab added while extending.** Under the doubled-quote conventions, `cd m‸` extends to `cd "my fil‸"`. Typing `e"` then gives `cd "my file"‸"`, whose quote is open again.
4. **Moving a closing quote can lengthen a variable's name.** With `"~$"`, `echo "$USER"‸` with `$USER_1.log` gives `echo "$USER_1.log" ‸`, which bash prints as `.log`. A candidate can't say where its variable ends.
5. **A menu's cells can all look alike.** Labels are cut at the end, so paths with no label that share more than the screen's width show only what they share.
