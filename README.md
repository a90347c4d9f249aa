# completion
This Stet package adds Tab completion to a console or a path field. You give it the line, the caret and some candidates, and it returns the edited line and the menu's state. It does no input or output of its own.

- The first Tab inserts what all the matches share. The second opens a column menu, and later ones cycle through it.
- A lone match is finished at once, with a space or separator that the next key can remove.
- A word keeps the quoting that it was begun with: `my\ file`, `'my file'` or `"my file"`.
- With dividers, Tab completes one [piece](#pieces) of a word, as in `--out=bu‸` or `sr‸/lib/x.c`, where ‸ is the caret.
- If nothing else matches, Tab completes [in the middle](#in-the-middle-of-a-name) of a name, so `ma‸.txt` finds `main.txt`.

Before you rely on it, read its [limits](#limits), and [what's proved and what's only tested](#whats-proved-and-whats-only-tested).

## Completing a word
Add the package to your project with `stet add PATH/TO/THIS/FOLDER local/completion`. This program presses Tab three times and then Escape, and its comments show what it prints.

```stet
import local/completion { Candidate, Line, Quoting, Session }

fn main() {
  files = ["my file", "my film", "notes"].map(text => Candidate { text, is_literal: true })
  var session = Session(Quoting.posix())

  var reply = session.tab(Line("cat 'm", 6), files)  // A caret is an offset in bytes.
  Console.print(reply.line.text())  // cat 'my fil

  reply = session.tab(reply.line, files)
  if reply.menu is some(menu) {
    for row in menu.page(80, 10) {
      Console.print(row.map(cell => cell.text).join("  "))  // my file  my film
    }
  }

  reply = session.tab(reply.line, files)
  Console.print(reply.line.text())  // cat 'my file'

  reply = session.cancel(reply.line)
  Console.print("{reply.line.text()} at {reply.line.caret()}")  // cat 'my fil at 11
}
```

Keep one `Session` for each field. Every key's call takes the current line, and returns a `Reply` with the new `line`, the `menu` if it's open, and an `outcome`, such as `:no_match`.

| Key | Call |
|-|-|
| Tab, Shift-Tab | `tab(line, candidates)`, `back_tab(line, candidates)` |
| An arrow, in the menu | `move(line, direction, width)` |
| Enter, in the menu | `accept(line)` |
| Escape | `cancel(line)` |
| A character | `type_char(line, char)` |
| Enter, to submit the line | `remove_suffix(line)` |
| Any other, once you've handled it | `reset(line)` |

A menu's cells are safe to print. The line holds a candidate's characters as they are, so spell out any control characters when you draw it.

### Candidates
To find candidates, `session.word(line).text_before_caret()` gives the word as far as the caret, unquoted. `text()` gives all of it, but a name that's completed in the middle doesn't start with that. Without dividers, a candidate is a whole unquoted word too, so a folder is `Candidate { text: "src/my dir", suffix: '/', label: "my dir" }`. To ignore case, pass `Options { case: :insensitive }` to `Session`.

Give a candidate without its suffix. With `=` as a divider, `--ou‸=x` and the candidate `--out=` give `--out==‸x`, so pass `--out` with the suffix `=`.

Mark a candidate with `is_literal: true` when all of its text is a real name, such as a file that you found by listing the current folder. It's then written as if no character were meant to expand, so a folder called `~` becomes `\~/`, and not the home folder. Leave the mark off if you expanded a `~` or a variable to find the candidate, as with `~/Documents`, or if it's a variable itself. A shared prefix is only literal if every match is. Of candidates with the same text, only the first counts, with its mark.

### Quoting
A `Quoting` says what ends a word, and how characters are protected. A character that ends one, such as a space, is called a break.

| Conventions | For |
|-|-|
| `Quoting.posix()` | Shell-style lines. A `~` that the person typed stays unquoted, and with `Quoting.posix("~$")` so does a `$`. Tab refuses in an [unread part](#unread-parts), such as a comment. |
| `Quoting.double_quotes()` | Consoles where `\` is ordinary, and `""` inside quotes is one `"`. |
| `Quoting.verbatim()` | A path field, where the whole line is the word. |
| `Quoting.new(…)` | Your own word breaks, quotes and escape character. |

An expansion that the person typed stays as it is, even where Tab corrects or quotes something before it, so `/users/$USER/Doc‸` can become `/Users/$USER/Documents`. That includes a `!` inside one, as in `"${!d}"`. Where it can't stay, Tab quotes all of it, and NOTES.md says when that is.

### The demo
demo/main.stet is a small prompt to start from. Build it with `stet build demo/main.stet -o tmp/demo`. Run `tmp/demo` for a tour, or give it keys, as in `tmp/demo 'ls --in=Su' TAB d TAB TAB TAB ENTER`.

## Pieces
Give a session `dividers`, and a candidate only has to match one piece of the word. There are none by default.

```stet
import local/completion { Candidate, Line, Options, Quoting, Session }

fn main() {
  var session = Session(Quoting.posix(), Options { dividers: "=:,/" })
  line = Line.around_caret("cc --in=$HOME/my", "/*.c")
  Console.print(session.text_without_tail(line))  // --in=$HOME/my

  reply = session.tab(line, [Candidate { text: "my code", suffix: '/', is_literal: true }])
  Console.print(reply.line.text())  // cc --in=$HOME/my\ code/*.c
}
```

A divider divides the word's unquoted text whether or not it's quoted, unless it's inside an [unread part](#unread-parts). A break, a quote mark, an escape or a special character is ignored as a divider.

- The **tail** runs from the first divider after the caret to the word's end. `session.text_without_tail(line)` gives the rest of the word, unquoted.
- The **piece** ends where the tail begins. It starts at the word's start, or just after a divider before the caret: the first of those at which some candidate matches. So a name like `12:30.log` still completes.
- The **head** is what comes before the piece.

Every key works on the piece as it would on a word, and so do the rules on quoting, literal candidates and case. The head stays as typed through its last divider, and the tail from its first, even a bare `~`, `$` or `*`. The piece carries on in the quote that it ends in, a new quote goes around just the piece, and a quote that the tail is in stays open.

With no tail, a suffix is added as usual. Before a tail:

| The suffix | What happens | Example |
|-|-|-|
| begins the tail | The caret steps over it, and it isn't removable. | `sr‸/lib` gives `src/‸lib` |
| is a space, or ends words | It isn't added. | `al‸,beta` gives `alpha‸,beta` |
| is any other | It's added, and is removable. | `l‸:bin` gives `lib/‸:bin` |

One of the `suffix_removers` that's also a divider removes a fresh suffix, so typing `,` after `--tags=alpha ‸` gives `--tags=alpha,‸`. Before a tail, no other typed character removes one.

## In the middle of a name
If no candidate starts with the word, Tab tries once more. The caret splits the word's unquoted text into a **front** and a **back**, and a candidate matches if it starts with the one and ends with the other, with no overlap. A character is in the front only if all that spells it is before the caret, so the front of `a\‸ b` is `a`.

```stet
import local/completion { Candidate, Line, Quoting, Session }

fn main() {
  files = ["report-1.txt", "readme.md", "report-2.txt"].map(text => Candidate { text })
  var session = Session(Quoting.posix())
  line = Line.around_caret("cat r", ".txt")
  Console.print(session.word(line).text_before_caret())  // r

  var reply = session.tab(line, files)
  Console.print("{reply.line.text()} at {reply.line.caret()}")  // cat report-.txt at 11

  reply = session.type_char(reply.line, '2')
  reply = session.tab(reply.line, files)
  Console.print(reply.line.text())  // cat report-2.txt
}
```

- A lone match or a selection replaces the whole word. Several matches extend the front, and leave the caret ahead of the back. The menu and suffixes work as usual.
- The rules on quoting, literal candidates and case cover both sides. So a new quote goes around both, as in `"my file ‸.txt"`, and a `~` that was typed in the back stays bare unless the candidate is literal.
- With dividers, each start is tried with the whole piece, and then again with its front and back. The back stops where the tail begins, so `--in=s‸-old/x.c` gives `--in=src-old/‸x.c`.
- Extending stops short where the next press would lose a match. With `report.txt` and `report-2.txt`, `r‸.txt` gives `repor‸.txt`, since Tab would finish `report‸.txt` as `report.txt`.
- A command that the caret splits, as in `"$(a‸)"`, is quoted, so that what's inserted can't run.

To try it in the demo, run `tmp/demo 'cat n.txt' LEFT LEFT LEFT LEFT TAB`.

## Unread parts
A shell reads quotes differently in a comment, a here-document and the like, so a name that was completed there could run as a command. Under `Quoting.posix` alone, an unread part opens at each of these, unless an escape or a quote makes it ordinary to the shell:

| Opening | Where the part ends |
|-|-|
| `#` that starts a word | the next newline |
| a backquote | the next unescaped backquote |
| `$'` | the next unescaped `'` |
| `$(` inside double quotes | the next unescaped `)` |
| `((`, `${` or `$[` | the next unescaped `))`, `}` or `]` |
| the first newline after a `<<` | the end of the text |

A part runs to the end of the text if it has no such end, or if a quote mark, a backquote or an opening bracket of its own kind lies between its opening and that end.

Tab and Shift-Tab refuse when the word starts inside an unread part, or ends inside a `$(` part. They act as with no match, whatever the candidates, but the outcome is `:refused`, so that you can say why. A word after a part that has ended is completed as usual, and so is one in which any other part opens, such as `#a‸` or `"${HO‸`. The rule has some gaps, which are among the [limits](#limits).

## Limits
**Finding and matching the word**
- A later mark closes an open quote, as it would in a shell. So in `cp "my f‸ "backup dir"`, the word is `"my f "backup`, and `my file` doesn't match it.
- With no later mark, the word ends at the first break after the caret, so `cat "m‸ 1.txt` with `my file 1.txt` gives `cat "my file 1.txt" ‸1.txt`.
- A tail is never matched, so with `:` as a divider, `12‸:3` with `12:30.log` gives `12:30.log‸:3`.
- Candidates are matched without Unicode normalization.
- After Tab has stopped short in the middle of a name, the next press may find more candidates, or extend again before it lists. With `docs`, `docs-tests` and `docs.md`, `cat ‸s` becomes `cat doc‸s`, and a second press lists all three.

**Typing**
- Typing doesn't step over a closing quote that Tab added. Under `Quoting.double_quotes()`, typing `e"` in `cd "my fil‸"` gives `cd "my file"‸"`.

**What a shell makes of the word**
- Nothing is quoted for a shell's grammar, so a command called `if` or `a=b` keeps its other meaning. A file called `2` that's completed directly before `>out` reads as the redirection `2>out`, while it's selected or once its space is removed.
- A candidate can't say where its variable's name ends. Under `Quoting.posix("~$")`, `"$USER"‸` with `$USER_1.log` gives `"$USER_1.log" ‸`, which a shell reads as the variable `USER_1`.
- Braces that are typed outside quotes are escaped, so `${HOME}/a` only keeps its meaning inside double quotes, or in a head or a tail.
- Syntax that's typed in the head still acts on the piece. After `{a,`, a shell takes a candidate's own comma for one more alternative.
- A suffix of `(` can make `$(` of a `$` that's left to expand.

**Where a name could still run**

The rule on unread parts isn't a shell's parser. It refuses some words that are safe, such as all those after `"$(dirname "$f")"`, `"$((1+2))"`, a comment with an apostrophe, a here-document's last line, or a line with `<<<`. It also misses these places, which aren't safe:
- It takes a part's first end for the real one, though a shell reads on past the `)` in `"$(case a in a)`. A name that's completed after that isn't protected.
- If the conventions leave `$` to expand, a name isn't protected inside a `${` or `$[` that opens in the word itself.
- Even a literal name can run or be misread after `>&`, where bash expands a word twice. Use `&>` in its place.
- The same goes for a name in an array's subscript, as in `a[ 'm‸' ]=1`, or in a here-document that follows `$(a)#b`, whose `#` Tab takes for a comment.
- Completing at a comment's `#` makes the comment part of the command. With a file `C#`, `rm ‸# keep notes` becomes `rm C\# ‸keep notes`.
- Don't pass a backquote to `Quoting.posix`. A name that's completed between backquotes, or right after the closing one, could then run.

## What's proved, and what's only tested
These are the promises that a caller relies on. One that's proved holds for any line, candidates and dividers, and any conventions that `Quoting.new` accepts.

1. **A candidate reads back as exactly that candidate,** whatever characters it holds. This is proved of the package's own reader. That real shells read it in the same way is only tested.
2. **The rest of the line is left alone.** This is proved.
3. **Extending never rules out a candidate that matched.** It's proved that each one still matches, and only tested that the next press finds it. When Tab extends in the middle of a name, both are checked on every call instead.
4. **Canceling the menu restores the line and caret** from before it opened. This is proved.
5. **Tab carries on in the quote that the word ended in.** This is proved, apart from some cases with an expansion or in the middle of a name, which are only tested.
6. **A literal candidate has every special character quoted.** This is proved. That the POSIX conventions list all of a shell's special characters is only tested.
7. **Only a suffix that was just added is ever removed, and your own edit is never undone.** This is proved.
8. **Tab doesn't change a word that starts in an unread part.** This is proved for the parts that were found. Finding them is only tested.
9. **A typed `~` or `$HOME` still expands,** unless NOTES.md says that it's quoted. This is only tested, apart from the simplest case, in which a `/` follows it.

The rest of this section gives the exact conditions. The laws are in src/laws, where helpers.stet says what each file holds.

### Proved of the word and its piece
- The word runs from the last unprotected break before the caret to the first one after it. If the caret is in a quote whose mark doesn't come again, it ends at the next break that isn't escaped. The word never ends between an escape that's after the caret and what that escapes.
- The piece ends at the first divider after the caret, and starts at the first place where a candidate matches. That takes the unread parts that were found as given. With no dividers, it's the whole word.
- The caret only splits a piece if no candidate starts with the whole of one. Its front then ends with the last character that's spelled before the caret.
- Extending, finishing, cycling, accepting and `remove_suffix` leave the head and tail as they were typed. They read back as they did, and the tail stays in its quote.

From here on, a word that's matched or written means its piece. Refusals go by the whole word.

### Proved of what Tab writes
For every word:
- A candidate that's finished, cycled to or accepted reads back as exactly that candidate, followed by any suffix. The rest of the line is unchanged.
- A literal candidate has every special character protected when it's finished, selected or accepted, and once its suffix is removed. So does a prefix that only literal matches share.

For a word that Tab rewrites and the caret doesn't split:
- Every special character is protected, except one that's meant to expand and is at the place in the text where the person typed it. A `!` is only meant to expand between an expansion's brackets, or right after its `$`.
- Right after such a character, no quote opens, and the candidate adds nothing unprotected that's special or a break. So a name never makes `$'` or `$(` of a `$`.
- Tab writes in the quote that the word ended in, and steps out of it only for a character that it can't hold. A quote that was closed is closed again. In a word that keeps an expansion, this leaves out the part that was typed, and the rest of a name.
- A word that ended outside quotes gets no new quote, unless it's empty or has a character that an escape can't protect.

Those four are also proved where the caret splits the word, with two gaps:
- If the back has a character that's meant to expand, as in `/ho‸/$USER`, what's inserted before it is proved to be protected. That it's written in the word's style is only tested.
- When Tab extends in the middle, they're proved of the code that writes the word. That Tab returns what this code wrote is only tested.

These two say what stays as it was typed. They're only tested where the caret splits the word, or where a piece holds an unread part and has a tail.
- All of the word stays, apart from a closing quote or an unfinished escape at its end. That's so if it needs no correction of case and no new quote, and has no unprotected special character.
- A `~/` or `$HOME/` that's meant to expand stays, along with all that's before it. That's so if the candidate isn't literal, and nothing up to the `/` needs its case corrected or has to be quoted, as a bare `*` does. A `/` between brackets, as in `"$(a/b)"`, doesn't count.

### Proved of presses
- After any series of calls, no press changes the line if its word starts inside an unread part that was found. Finding those parts, and no others, is only tested.
- Only the POSIX conventions refuse a word, and a refusal leaves the line alone and opens no menu. The rest of this list is about words that aren't refused.
- With no match, Tab leaves the line alone. With one, it finishes the word. With several, it extends the word if it can, and otherwise opens the menu on the second press.
- Unless the caret splits the word, extending inserts all that the matches share, and every candidate that matched still matches what was inserted. Where what they share ends inside a flag or between a letter and its accent, how much is inserted is only tested.
- Where the caret does split it, extending makes the word longer. That the next press, given the same candidates, takes the same piece and finds every match again is checked on every call. Whether and how far the front grows, that the back is kept and where the caret lands are only tested.
- The menu holds exactly the matches, in order and without repeats. Tab and Shift-Tab select the next and the previous one.
- However long the cycling goes on, canceling restores the line and caret from before the menu opened.

### Proved of typing
- After any series of calls, a suffix is only removed if the last call to do anything was a Tab or an `accept` that added it. Then `remove_suffix` removes it, and the word still reads back as the candidate. So does typing one of the `suffix_removers` that's a divider. With no tail, so does one that ends words, except for a space after a suffix that also ends them.
- Otherwise a typed character is simply inserted, unless it's the suffix that was just added, or the suffix of the menu's selection, which it finishes if that suffix is allowed there.
- If you pass a line other than the last one returned, every call acts as it would in a new session, so your edit is never undone.

### Where the proofs stop
- They're about calls that return. Indexes and arithmetic that the compiler can't prove safe are checked at run time.
- "Reads back" means by this package's own reader. The proofs also take as given that a `Quoting` holds what you described, and what the `unicode` library says about case and graphemes.
- They're about a word's quoting, and not a shell's grammar.

### Only tested
| What is tested | What it's compared with |
|-|-|
| The reader, under drawn conventions | A second reader, written from the documentation (src/plain_reader.tests) |
| Finding the unread parts, and so which words are refused | Examples, a second version of the rule (src/plain_unread.tests), and hostile names in `bash` if it's installed |
| Whole sessions | A plain model that uses that reader (tests/model.tests) |
| That the next press finds an extended piece again, and that a shell reads the head and tail as it did | A second version of the rule (src/plain_pieces.tests, tests/piece_model.tests), and `bash` if it's installed |
| Extending in the middle of a name, and that the second press then opens the menu | Examples, and a second version of the rules (src/plain_middles.tests, tests/piece_model.tests) |
| That a name which is inserted in the middle can't run, apart from the [limits](#limits) | Examples, and hostile names in `bash` if it's installed |
| The POSIX conventions and their special characters | `sh`, `bash` if it's installed, and the `shlex` library |
| The doubled-quote conventions, and three custom ones | Python's `csv` and `shlex`, so test/other_readers.stet needs `python3` |
| How far a shared prefix moves back to keep a character whole | A plain search |
| That a typed expansion still expands, and never becomes one that nobody spelled | Examples, drawn words and a plain version of a shell's rules (src/plain_expansions.tests, tests/expansion_model.tests), and `bash` if it's installed |
| That a break which is escaped after the caret never becomes a bare one | Examples, and drawn lines (tests/escapes.tests) |
| That an inserted `^` doesn't start a line | Examples, and `bash` if it's installed |
| The menu's layout, and where the arrows go | Examples, and every small menu |
| Converting lines and words to and from text and byte offsets | Examples, and drawn lines |

The shells and Python read words that were finished at once, extended first, selected or accepted, and words whose separator or suffix was kept or removed.

## Finding your way in the code
completion.stet names what callers can use, and the rest is in src:
- sessions.stet handles each key. It finds the word with words.stet, and the piece and its matches with searches.stet.
- writer.stet rewrites a piece. expansion_steps.stet gives the order of the steps that keep an expansion, and is the place to start reading about those.
- styles.stet, protection.stet, syntax.stet, expansion_rules.stet, surroundings.stet and divisions.stet define the terms that claims use. The plain_ files are second versions of the rules, for tests. Some of these look like copies of the code that they check, and have to stay apart from it.

The examples of whole sessions are in completion.tests and tests/. The scripts in test/ have real shells and Python read what Tab wrote.
