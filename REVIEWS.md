# Reviews

## 2027-01-08, at c3defae
Here ‸ is the caret. Unless a case says otherwise, there are no dividers and no candidate is literal.

### What was tried
All of it went through a caller that isn't committed.
- The ticket's cases, the gaps that README.md and NOTES.md name, the demo, and menus from 0 to 40 cells wide with wide, empty and control-character labels.
- 180,000 random sessions under eight conventions, with candidates built from each word's front and back. None panicked, and canceling always restored the line. Each first differed from the code before the ticket, if at all, at a press that had no match. Those without dividers were also checked against a separate matcher and reader.
- About 20,000 lines that were completed with hostile names, run in bash 5.2. A name only ran inside a `${`, which is a known gap.
- Five keys on 300,000 candidates, or on a word of a million characters, take about 1 s. Contrived names that share 4,000 dividers take 3 s.

### Bugs
**1. Tab corrupts a typed `"$(…)"` or `"${…}"` that holds a `!`, and then refuses the word.** Use `Quoting.posix("~$")`.

| Line | Candidate | What Tab gives | What bash makes of it |
|-|-|-|-|
| `echo "$(test ! -e nope && echo src)/m‸"` | `$(test ! -e nope && echo src)/main.c` | `echo "$(test "\!" -e nope && echo src)/main.c" ‸` | `/main.c` and an error, in place of `src/main.c` |
| `d=HOME; echo "${!d}/m‸"` | `${!d}/main.c` | `d=HOME; echo "${"\!"d}/main.c" ‸` | `bad substitution` |

The right answer leaves the expansion as it was typed, or else quotes all of it. Rule 7 in NOTES.md says that what's typed to be expanded never turns into other syntax, and a later line says that the `$` is quoted if quotes would change between its brackets. Here the `$` stays live, and runs a different command.

It also breaks the spec's rule that extending never rules out a match. With `$(find . ! -name x)/main.c` and `$(find . ! -name x)/main.h`, Tab extends `ls "$(find . ! -name x)/m‸"` to `ls "$(find . "\!" -name x)/main.‸"`. Every later press is `:refused`. The second should list both, as it does without the `!`.

**2. A typed `$` or `~` stops expanding when Tab changes something earlier in the word.**

| Session | Line | Candidate | What Tab gives | The right answer |
|-|-|-|-|-|
| `posix("~$")`, case ignored | `echo /users/$USER/Doc‸` | `/Users/$USER/Documents` | `/Users/\$USER/Documents` | `/Users/$USER/Documents` |
| `posix("~$")` | `echo /srv/c#/$USER/a‸` | `/srv/c#/$USER/ab` | `/srv/c\#/\$USER/ab` | `/srv/c\#/$USER/ab` |
| `posix()`, case ignored | `echo prefix=~/bu‸` | `PREFIX=~/build` | `PREFIX=\~/build` | `PREFIX=~/build` |

The line then names another path, with no warning. NOTES.md says that such a character "stays bare unless the candidate is literal", and none of its exceptions applies. README.md only says that the proofs leave these cases out. Completed from the middle, as `/us‸/$USER/Documents` and `/s‸/c#/$USER/ab`, the first two come out right.

### For the owner to decide
These follow from a rule or a limit that's written down, but could hurt or surprise a user.
1. **Completing in the middle can quote a leading `~` or `$`.** Under the default conventions, `echo ~‸/"My Files"` with `~/Documents/My Files` gives `"~/Documents/My Files"`, which is no longer in the home folder. With `"~$"`, `"$HO‸"/x` with `$HOME/x` gives `""\$HOME/x`. A word's style is the quote that it ends in, so Tab changes quotes at the caret. Should it use the style at the caret?
2. **A name can still run, in each of the three places that README.md warns of.** Bash ran the command `P` in all of these:
   - With `"~$"`, `echo "${V‸}"` with `${V#<(P)}`. A literal candidate is safe.
   - Under the default conventions, `echo "$(case a in a) echo "x m‸ ";; esac)"` with a name of `m`, a newline and `$(P)`, even if it's literal.
   - With a backquote passed to `Quoting.posix`, ``echo `‸`` with `` `P ``, once the backquote is closed. Should `posix` ignore that character?
3. **Tab just before a comment can make the comment run.** With a file `C#`, `echo ‸# ; P` gives `echo C\# ‸; P`, and `rm ‸# keep notes` gives `rm C\# ‸keep notes`.
4. **In a quote that's left open, what's after a space is doubled.** `cat "m‸ 1.txt` with `my file 1.txt` gives `cat "my file 1.txt" ‸1.txt`. So is a tail: with `:` as a divider, `cat 1‸:30.log` with `12:30.log` gives `cat 12:30.log‸:30.log`.
5. **Some typed syntax changes its meaning.** With `"~$"`, `${HOME}/a‸` gives `\$\{HOME\}/ab`. With `,` as a divider, the name `m,n` after `{a,` becomes two names. A file `2` before `>` becomes a redirection once its space is removed. A candidate `a$` whose suffix is `(` turns `a$‸` into `a$(‸`, which rule 7 seems to forbid.
6. **After stopping short, the second press may not list just the matches.** `cat ‸s` with `docs`, `docs-tests` and `docs.md` gives `doc‸s`, and then lists all three. If their accents are separate characters, `m‸e` with `musée`, `muséologie` and `muséum` gives `mus‸e` and then `musé‸`, so the menu takes a third press. This bears on the open question in NOTES.md.
