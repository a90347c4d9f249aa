import shlex
import ./helpers { Dialect, awkward, line_of, marked }
import ./words { Word }

fn whole_word(line: Line, quoting: Quoting) -> Piece {
  Piece.at_caret(quoting, [], line, Word.at_caret(line, quoting), :sensitive, [])
}

fn finished(line: Str, text: Str, quoting: Quoting = Quoting.posix()) -> Text {
  marked(finish(quoting, whole_word(line_of(line), quoting), text.char_list(), false))
}

fn extended(line: Str, text: Str, quoting: Quoting = Quoting.posix()) -> Text {
  marked(extend(quoting, whole_word(line_of(line), quoting), text.char_list(), false))
}

test "a word is finished in the style that it was begun in" {
  expect finished(`cat i^`, `it's "$5"`) == `cat it\'s\ \"\$5\"^`
  expect finished(`cat 'i^`, `it's "$5"`) == `cat 'it'\''s "$5"'^`
  expect finished(`cat "i^`, `it's "$5"`) == `cat "it's \"\$5\""^`
  expect finished(`cat "^`, "plain") == `cat "plain"^`
  expect finished(`cat "a^`, `a"b\`, Quoting.double_quotes()) == `cat "a""b\"^`
}

test "what was typed stays as it was" {
  expect finished(`~/\a'b'"c^`, "~/abc d") == `~/\a'b'"c d"^`
  expect finished(`a~\ b^`, "a~ bc") == `a~\ bc^`
  expect finished(`"$"a^`, "$ab", Quoting.posix("~$")) == `"$"ab^`
  expect finished(`~/"my f^`, "~/My File") == `~/"My File"^`
}

test "a special character that was typed is quoted too, unless it's meant to expand" {
  expect finished(`rm a*^`, "a*b") == `rm a\*b^`
  expect finished(`cat "$^`, "$(reboot)") == `cat "\$(reboot)"^`
  expect finished(`cat '$^`, "$x") == `cat '$x'^`
  expect finished(`cd ~^`, "~x", Quoting.posix("")) == `cd \~x^`
  expect finished(`cd $HO^`, "$HOME/$5", Quoting.posix("~$")) == `cd $HOME/\$5^`
}

test "a typed $ that's meant to expand never becomes a command" {
  quoting = Quoting.posix("~$")
  expect finished(`cat "$^`, "$(reboot)", quoting) == `cat "\$(reboot)"^`
  expect finished(`cat "$^`, "$[1]", quoting) == `cat "\$[1]"^`
  expect finished(`cat $^`, "$(reboot)", quoting) == `cat \$\(reboot\)^`
  expect finished(`cat "$^`, "$HOME", quoting) == `cat "$HOME"^`
  expect finished(`cat "${HO^`, `${HOME}`, quoting) == `cat "${HOME}"^`
}

// Bash reads $'…' as a third kind of quote, which \' doesn't close.
test "a typed $ that's meant to expand is never left before an opening quote" {
  (line, text, expected) = each(
    (`$dir/'my^`, `$DIR/my\'; reboot; #`, `'$DIR/my\'\''; reboot; #'^`),
    (`$dir/"my^`, "$DIR/my file", `"\$DIR/my file"^`),
    (`$*'^`, "$*a", `'$*a'^`),
    (`$'a^`, `$a\n`, `'$a\n'^`),
    ("$\\\n'a^", `$a\n`, `'$a\n'^`),
    (`~/$'a^`, "~/$ab", `~/'$ab'^`),
  )

  expect finished(line, text, Quoting.posix("~$")) == expected
}

test "moving a closing quote doesn't join a typed $ to more syntax" {
  expect finished(`"$"["^`, "$[1+1]", Quoting.posix("~$")) == `"\$[1+1]"^`
}

test "a change of quotes never cuts a variable's name in two" {
  (line, text, expected) = each(
    (`$Dir/'my^`, "$DIR/my file", `'$DIR/my file'^`),
    (`$DI^`, "$DIR/a\nb", "'$DIR/a\nb'^"),
    (`~/$DI^`, "~/$DIR/a\nb", "~/'$DIR/a\nb'^"),
    (`$DIR^`, "$DIR/a\nb", "$DIR'/a\nb'^"),
    (`$DIR$^`, "$DIR$(a)", `$DIR\$\(a\)^`),
    (`~/a^`, "~/ab\n", "~/a'b\n'^"),
  )

  expect finished(line, text, Quoting.posix("~$")) == expected
}

// There a " would open a quote of its own, and not close the one around it.
test "quotes never change between an expansion's brackets" {
  (line, text, expected) = each(
    (`"$(pwd)"/'m^`, `$(PWD)/m"; reboot)" #`, `""'$(PWD)/m"; reboot)" #'^`),
    (`~/"$(a/b $!)"/'m^`, "~/$(a/b $!)/my", `~/"$(a/b $!)"/'my'^`),
    (`~/"$(a/b c)"/'m^`, "~/$(a/b C)/my", `~/""'$(a/b C)/my'^`),
    (`"${a:-b}"/m^`, `${a:-B}/my`, `""\$\{a:-B\}/my^`),
    (`"$(pwd)/a"/'m^`, "$(pwd)/A/my", `"$(pwd)/"'A/my'^`),
    (`"$(pwd)/m^`, "$(PWD)/my", `"$(PWD)/my"^`),
  )

  expect finished(line, text, Quoting.posix("~$")) == expected
}

test "a closing quote moves to the end, and an unfinished escape isn't doubled" {
  expect finished(each(`"my f"^ x`, `"my f^" x`, `"my f^ x`), "my file") == `"my file"^ x`
  expect finished(`my\^`, "my file") == `my\ file^`
  expect finished(`"my\^`, "my$") == `"my\$"^`
}

test "quotes are added where an escape won't do" {
  expect finished(`cd C:\Pro^`, `C:\Pro Files`, Quoting.double_quotes()) == `cd "C:\Pro Files"^`
  expect finished("a^", "a\nb") == "'a\nb'^"
  expect finished("~/a^", "~/a\nb") == "~/a'\nb'^"
  expect finished(`~/a\*^`, "~/a*\nb") == "~/a\\*'\nb'^"
  expect finished(`~/a\~^`, "~/a~\nb") == "~/a\\~'\nb'^"
  expect finished("a$^", "a$\nb", Quoting.posix(each("~", "~$"))) == "'a$\nb'^"
  expect finished("echo ^", "") == "echo ''^"
}

test "a word that needs a quote gets the kind that it already has" {
  expect finished(`"a b"c^`, "a bc d", Dialect.comma_list.quoting()) == `"a bc d"^`
  expect finished(`"a b"/c^`, "a b/c\nd") == "\"a b/c\nd\"^"
  expect finished(`~/'a'"b"c^`, "~/abc\n") == "~/'a'\"b\"c\"\n\"^"
  expect finished(`a\"b^`, "a\"b\n") == "'a\"b\n'^"
}

test "a console's words are quoted for any whitespace, and for nothing else but a quote" {
  for code in 1..128 {
    char = Char(u8(code))
    expected = match char {
      ' ' | '\t' | '\r' | '\n' => "\"a{char}\"^"
      '"' => `"a"""^`
      else => "a{char}^"
    }

    expect finished("^", "a{char}", Quoting.double_quotes()) == expected
  }
}

test "an exclamation mark is kept out of double quotes" {
  expect finished(`"hi^`, "hi!there") == `"hi"\!"there"^`
  expect finished(`'hi^`, "hi!there") == `'hi!there'^`
}

test "a circumflex never starts a line" {
  // The last ^ of each line is the caret.
  expect finished("^", "^a^b") == `\^a\^b^`
  expect finished("'^", "a\n^b") == "'a\n''^b'^"
  expect finished(`"^`, "a\n^b") == "\"a\n\"\"^b\"^"
  expect finished("'^", "a^b") == "'a^b'^"
}

test "an extended word leaves the caret inside its quotes" {
  expect extended(`"my^`, "my fi") == `"my fi^`
  expect extended(`"my"^`, "my fi") == `"my fi^"`
  expect extended(`my^`, "my fi", Quoting.double_quotes()) == `"my fi^"`
}

test "any text reads back from any line" (
  dialect: Dialect,
  before: List<u8>,
  after: List<u8>,
  kept: u8,
  added: List<u8>,
  more: Text,
  is_literal: Bool,
) {
  quoting = dialect.quoting()
  word = whole_word(Line.around_caret(awkward(before), awkward(after)), quoting)
  text =
    (Text.from_chars(word.reading.text).first_chars(Int(kept)) + awkward(added) + more).char_list()
  for line in [finish(quoting, word, text, is_literal), extend(quoting, word, text, is_literal)] {
    rewritten = whole_word(line, quoting)
    expect rewritten.reading.text == text
    expect rewritten.lead == word.lead and rewritten.rest == word.rest
  }
}

test "a literal text is written as if no character were meant to expand" {
  tokens = ["", "a", "/", "~", "$", "'", "\"", "\\"]
  expanding = Quoting.posix("~$")
  plain = Quoting.posix("")
  start = each(tokens) + each(tokens)
  for third in tokens {
    word = whole_word(Line.around_caret(start + third), plain)
    for ending in ["", "b", " b", "\n", "$~"] {
      text = (Text.from_chars(word.reading.text) + ending).char_list()
      expect finish(expanding, word, text, true) == finish(plain, word, text, false)
      expect extend(expanding, word, text, true) == extend(plain, word, text, false)
    }
  }
}

test "another POSIX reader agrees on every short word" {
  tokens = ["", "a", " ", "'", "\"", "\\", "\n", "$", "!"]
  quoting = Quoting.posix()
  for typed in ["", "a", "'", "\"", "\\", "'a'", "\"a\\", "a\\ ", "a\"", "\\\n"] {
    word = whole_word(Line.around_caret("cat {typed}", " last"), quoting)

    // A lone backslash escapes the space after the caret, so "last" is part of the word.
    rest: List<Text> = if typed == "\\" { [] } else { ["last"] }
    for first in tokens {
      for second in tokens {
        for third in tokens {
          text = first + second + third
          line = finish(quoting, word, text.char_list(), false)
          expect shlex.split(line.text()) is some(split)
            and split[..2] == ["cat", text]
            and split[2..] == rest
        }
      }
    }
  }
}
