# completion
Tab completion for a console or a path field, as a Stet package. You give it the line, the caret and some candidates, and it returns the edited line and the menu's state. It does no input or output of its own.

- The first Tab inserts what all the matches share. The second opens a column menu, and later ones cycle through it.
- A lone match is finished at once, with a space or separator that the next key can remove.
- A word keeps the quoting that it was begun with: `my\ file`, `'my file'` or `"my file"`.

## Using it
Add it to your project with `stet add PATH/TO/THIS/FOLDER local/completion`.

```stet
import local/completion { Candidate, Line, Quoting, Session }

fn main() {
  files = ["my file", "my film", "notes"].map(text => Candidate { text })
  var session = Session(Quoting.posix())

  var reply = session.tab(Line("cat 'm", 6), files)  // A caret is an offset in bytes.
  Console.print(reply.line.text())  // cat 'my fil

  reply = session.tab(reply.line, files)
  if reply.menu is some(menu) {
    for row in menu.page(80, 10) {
      Console.print(row.map(cell => cell.text).join("  "))  // my file  my film
    }
  }

  reply = session.tab(reply.line, files)
  Console.print(reply.line.text())  // cat 'my file'

  reply = session.cancel(reply.line)
  Console.print("{reply.line.text()} at {reply.line.caret()}")  // cat 'my fil at 11
}
```

Keep one `Session` for each field. Every key's call takes the current line, and returns a `Reply` with the new `line`, the `menu` if it's open, and an `outcome`, such as `:no_match`.

| Key | Call |
|-|-|
| Tab, Shift-Tab | `tab(line, candidates)`, `back_tab(line, candidates)` |
| An arrow, in the menu | `move(line, direction, width)` |
| Enter, in the menu | `accept(line)` |
| Escape | `cancel(line)` |
| A character | `type_char(line, char)` |
| Enter, to submit the line | `remove_suffix(line)` |
| Any other, once you've handled it | `reset(line)` |

To find candidates, `session.word(line).text()` gives the word at the caret, unquoted. A candidate is a whole unquoted word too, so a folder is `Candidate { text: "src/my dir", suffix: '/', label: "my dir" }`. To ignore case, pass `Options { case: :insensitive }` to `Session`.

| Conventions | For |
|-|-|
| `Quoting.posix()` | Shell-style lines. A `~` that the person typed stays unquoted, and with `Quoting.posix("~$")` so does a `$`. It doesn't parse `$'…'`, comments, or commands inside quotes. |
| `Quoting.double_quotes()` | Consoles where `\` is ordinary, and `""` inside quotes is one `"`. |
| `Quoting.verbatim()` | A path field, where the whole line is the word. |
| `Quoting.new(…)` | Your own word breaks, quotes and escape character. |

demo/main.stet is a small prompt to start from. Build it with `stet build demo/main.stet -o tmp/demo`. Run `tmp/demo` for a tour, or give it keys, as in `tmp/demo 'ls Su' TAB d TAB TAB TAB ENTER`.

## What's proved
These hold for any line, any candidates and any conventions that `Quoting.new` accepts (src/laws.stet). They're about calls that return: indexes and arithmetic that the compiler can't prove safe are checked at run time.
- A candidate that's finished, cycled to or accepted reads back as exactly that candidate, followed by any suffix. The rest of the line is unchanged.
- Extending a word makes it longer, and every candidate that matched it still does.
- However long the cycling goes on, canceling restores the line and caret from before the menu opened.
- If you pass a line other than the last one returned, `cancel`, `accept` and `remove_suffix` return it as it is, and `type_char` only inserts its character.

"Reads back" means by this package's own reader. That it agrees with `sh` and with the `shlex` library is only tested.

Also only tested are: which press does what, that the longest shared prefix is the one inserted, that the quoting style is kept, which keys remove a suffix, the menu's layout and movement, and converting lines and words to and from text and byte offsets.
