import ./helpers { awkward }
import ./plain_reader { Drawn, DrawnQuote, Escapable }

fn last_word(line: Str, quoting: Quoting = Quoting.posix()) -> Text {
  var reading = Reading {}
  for char in line.chars { _ = reading.advance(quoting, char) }
  Text.from_chars(reading.text)
}

test "only an unquoted break ends a word" {
  expect last_word("cat a|gr") == "gr"
  expect last_word(each(`cat a\ b`, `cat 'a b'`, `cat "a b`, `cat a" "b`)) == "a b"
}

test "each quote has its own escapes" {
  expect last_word(`'a\'`) == `a\`
  expect last_word(`"\"\\\$\n"`) == `"\$\n`
}

test "an escape that doesn't protect a quote's mark doesn't stop it from closing" {
  quoting = Quoting.new(" ", [conventions.Quote('"', escapable: "$")], '\\')
  expect last_word(`"dir\"`, quoting) == `dir\`
  expect last_word(`"dir\" next`, quoting) == "next"
}

test "an escaped newline joins lines, except in single quotes" {
  expect last_word(each("a\\\nb", "\"a\\\nb\"")) == "ab"
  expect last_word("'a\\\nb'") == "a\\\nb"
}

test "two marks stand for one only where the conventions say so" {
  expect last_word(`"a""b"`) == "ab"
  expect last_word(`"C:\a""b"`, Quoting.double_quotes()) == `C:\a"b`
  expect last_word(`"a" \b`, Quoting.verbatim()) == `"a" \b`
}

fn expect_readers_agree(drawn: Drawn, lines: [Text]) {
  quoting = drawn.quoting()
  rules = drawn.rules()
  for line in lines {
    var reading = Reading {}, break_count = 0
    for char in line.chars {
      if reading.advance(quoting, char) is :end_word { break_count += 1 }
    }

    split = rules.split(line)
    open_quote = if split.is_open { split.quote } else { none }
    expect (line, Text.from_chars(reading.text), reading.mode.open_quote(), break_count)
      == (line, split.last, open_quote, split.earlier.size)
  }
}

test "a plain reader agrees on any line" (drawn: Drawn, picks: List<u8>) {
  expect_readers_agree(drawn, [awkward(picks)])
}

test "a plain reader agrees on every short line" {
  var lines: List<Text> = [""]
  for _ in 0..4 {
    lines =
      lines.flat_map(line => ["", "a", " ", "'", "\"", "\\", "\n", "$"].map(token => line + token))
  }

  quote = DrawnQuote {
    is_doubled: each(false, true),
    escapable: each(Escapable.all),
    excludes_bang: false,
  }

  expect_readers_agree(:escaped(:space, quote, quote, each(false, true)), lines)
}
