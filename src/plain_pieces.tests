// The rule for finding a piece, written from README.md with the plain reader. It reads the line
// again for each character.

import ./plain_reader { Rules }
import ./plain_unread

// `at` is the divider's offset in the line, and `text` is its word's unquoted text up to it.
pub data Divider { at: Int, char: Char, text: Text }

pub fn Divider.head(self) -> Text { "{@text}{@char}" }

pub fn is_divider(rules: Rules, listed: Str, char: Char) -> Bool {
  listed.char_list().has(char)
    and not (rules.breaks + rules.special).char_list().has(char)
    and rules.escape != char
    and rules.quotes.all(quote => quote.mark != char)
}

// Returns the dividers of the line's last word. The listed ones have to be ASCII.
pub fn dividers(rules: Rules, is_posix: Bool, listed: Str, line: Str) -> List<Divider> {
  var found = List<Divider>()
  for at in rules.split(line).start..line.size {
    char = Char(line[at])
    if not is_divider(rules, listed, char) { continue }
    if is_posix and plain_unread.is_in_part(line, at) { continue }

    // A newline that joins two lines isn't in the text.
    var text = rules.split(line[..at + 1]).last
    if text == rules.split(line[..at]).last { continue }

    _ = text.pop()
    found.push(Divider { at, char, text })
  }

  found
}
