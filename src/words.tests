import ./helpers { Dialect, awkward, line_of }

// Returns the word as it was typed, and what it means.
fn found(marked: Str, quoting: Quoting = Quoting.posix()) -> (Text, Text) {
  line = line_of(marked)
  word = Word.at_caret(line, quoting)
  (line.text()[word.start()..word.end()], word.text())
}

test "a word extends both ways from the caret, through quotes and escapes" {
  expect found(each("é ^docs x", "é do^cs x", "é docs^ x")) == ("docs", "docs")
  expect found(each(`cat my\ fi^ x`, `cat my\^ fi x`, `cat m^y\ fi x`)) == (`my\ fi`, "my fi")
  expect found(`cat "my^ f"'i l'e;x`) == (`"my f"'i l'e`, "my fi le")
}

test "between words, the word is empty" {
  expect found(each("^", "cat ^", "cat ^ x", `"a b"|^`)) == ("", "")
}

test "a quote that's never closed doesn't swallow the words after the caret" {
  expect found(`cp "my f^i backup/`) == (`"my fi`, "my fi")
}

test "in a path field, the word is the whole line" {
  expect found(`/my ^"files`, Quoting.verbatim()) == (`/my "files`, `/my "files`)
}

test "a word is a piece of the line that holds the caret" (
  dialect: Dialect,
  before: List<u8>,
  after: List<u8>,
) {
  line = Line.around_caret(awkward(before), awkward(after))
  word = Word.at_caret(line, dialect.quoting())
  expect word.lead + word.raw + word.rest == line.text().char_list()
  expect word.start() <= line.caret() <= word.end()
}
