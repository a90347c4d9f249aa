fn last_word(line: Str, quoting: Quoting = Quoting.posix()) -> Text {
  var reading = Reading {}
  for char in line.chars { _ = reading.advance(quoting, char) }
  Text.from_chars(reading.text)
}

test "only an unquoted break ends a word" {
  expect last_word("cat a|gr") == "gr"
  expect last_word(each(`cat a\ b`, `cat 'a b'`, `cat "a b`, `cat a" "b`)) == "a b"
}

test "each quote has its own escapes" {
  expect last_word(`'a\'`) == `a\`
  expect last_word(`"\"\\\$\n"`) == `"\$\n`
}

test "an escaped newline joins lines, except in single quotes" {
  expect last_word(each("a\\\nb", "\"a\\\nb\"")) == "ab"
  expect last_word("'a\\\nb'") == "a\\\nb"
}

test "two marks stand for one only where the conventions say so" {
  expect last_word(`"a""b"`) == "ab"
  expect last_word(`"C:\a""b"`, Quoting.double_quotes()) == `C:\a"b`
  expect last_word(`"a" \b`, Quoting.verbatim()) == `"a" \b`
}
