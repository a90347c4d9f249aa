import ./helpers { Dialect, awkward, line_of }

// Returns the word as it was typed, and what it means.
fn found(marked: Str, quoting: Quoting = Quoting.posix()) -> (Text, Text) {
  line = line_of(marked)
  word = Word.at_caret(line, quoting)
  (line.text()[word.start()..word.end()], word.text())
}

test "a word extends both ways from the caret, through quotes and escapes" {
  expect found(each("é ^docs x", "é do^cs x", "é docs^ x")) == ("docs", "docs")
  expect found(each(`cat my\ fi^ x`, `cat my\^ fi x`, `cat m^y\ fi x`)) == (`my\ fi`, "my fi")
  expect found(`cat "my^ f"'i l'e;x`) == (`"my f"'i l'e`, "my fi le")
}

test "between words, the word is empty" {
  expect found(each("^", "cat ^", "cat ^ x", `"a b"|^`)) == ("", "")
}

test "a quote that's never closed doesn't swallow the words after the caret" {
  expect found(`cp "my f^i backup/`) == (`"my fi`, "my fi")
}

test "in a path field, the word is the whole line" {
  expect found(`/my ^"files`, Quoting.verbatim()) == (`/my "files`, `/my "files`)
}

test "a word holds the caret, and loses none of its line" (
  dialect: Dialect,
  before: List<u8>,
  after: List<u8>,
) {
  line = Line.around_caret(awkward(before), awkward(after))
  word = Word.at_caret(line, dialect.quoting())
  expect word.lead + word.raw + word.rest == line.text().char_list()
  expect word.start() <= line.caret() <= word.end()
}

fn before_caret(marked: Str, quoting: Quoting = Quoting.posix()) -> Text {
  Word.at_caret(line_of(marked), quoting).text_before_caret()
}

test "a character is before the caret only if all that spells it is" {
  expect before_caret(each(`cat a\^ b`, `cat a^\ b`, `cat 'a'^b`, `cat "a\^$"`, "a\\^\nb")) == "a"
  expect before_caret(`cat a\ ^b`) == "a "
  expect before_caret("cc --in=s^-old/x.c") == "--in=s"
  expect before_caret(each("cat ^.c", "cat '^.c'", "cat ^")) == ""
  expect before_caret(`"a"^"b"`, Quoting.double_quotes()) == "a"
  expect before_caret(`"a""^b"`, Quoting.double_quotes()) == `a"`
}

test "an ordinary escape character spells itself, and an unfinished one spells nothing" {
  expect before_caret(each(`"a\^b"`, `'a\^b'`)) == `a\`
  expect before_caret(`éa\^éb`, Dialect.mixed.quoting()) == `a\`
  expect before_caret(each(`"a^\b"`, `"a\^`, `"a\^ b`, `a\^`)) == "a"
}
