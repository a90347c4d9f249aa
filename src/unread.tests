import ./helpers { line_of, text_of }
import ./lines { Line }
import ./plain_unread

fn refuses(marked: Str, quoting: Quoting = Quoting.posix()) -> Bool {
  is_refused(quoting, Word.at_caret(line_of(marked), quoting))
}

const delimiters: List<(Text, Text)> = [
  ("#", "\n"),
  ("`", "`"),
  ("\"`", "`\""),
  ("$'", "'"),
  (`"$(`, `)"`),
  ("((", "))"),
  ("$((", "))"),
  (`${`, "}"),
  (`"${`, `}"`),
  ("$[", "]"),
  (`"$[`, `]"`),
]

test "a word that starts in a part is refused, even if the part ends later" {
  expect refuses(each("# ^\n", "`a m^ b`", "((^))", "((1)^)", "(^(1))", `${a m^}`, "$[ m^ ]"))
  expect refuses(each("a;# m^", "cat <<E\n^", "cat <<E\nE\nm^", "cat <<E # a\nm^", "cat <<<a\nm^"))
}

test "a word after a part that has ended isn't refused" {
  (opening, end) = each(delimiters)
  expect not refuses("a {opening}{each("", "b c", `\\`)}{end} m^")
  expect not refuses(each("# a\n^", "((1))^", "# a\\\nb m^", `${a[(]} $[({)] (([{)) m^`))
}

test "an escaped closer doesn't end an unread part" {
  expect refuses(each(`"$(a\)" m^`, `((a\)) m^`, `((a)\) m^`, "((a) ) m^", `${a\} m^`, `$[a\] m^`))
  expect refuses(`"$(a #\)m^`)
  expect not refuses(each(`"$(a\))" m^`, `((a\))) m^`, `${a\}} m^`, `$[a\]] m^`))
}

test "a quote mark, a backquote or a bracket of its own kind makes a part run to the end" {
  (opening, end) = each(delimiters)
  inside = each(`""`, `\'\'`, "\\`")
  expect ends_in_part(Quoting.posix(), "a {opening}{inside}{end} ".char_list())
  expect refuses(each(`"$(a (b))" m^`, `"$((1))" m^`, "(((1)+2)) m^", `${a${b}} m^`, "$[a[1]] m^"))
}

test "an escape or a quote makes an opening ordinary" {
  expect not refuses("'{each("a #", "`", `"$(`, "((", `${`, "$[", "<<", "$")}' a\nm^")
  expect not refuses("\"{each("a #", "\\`", `\$(`, "((", `\${`, `$\[`, "<<", "$'")}\" a\nm^")
  expect not refuses(each(`\# m^`, `a\ # m^`, `""# m^`, `$# ${#a} m^`, `\$'\' m^`, `\(( (\( m^`))
  expect not refuses(each("a \\<<E\nm^", "a <\\<E\nm^", "a <<E \\\n m^", "a <<E '\n' \"\n\" m^"))
}

test "joining lines doesn't hide an opening" {
  (first, second) =
    each((" ", "#"), ("$", `'\'`), (`"$`, `("`), ("(", "("), ("$", "["), ("<", "<E\n"))
  expect refuses("a {first}\\\n{second} m^")
  expect refuses(each("\"^$\\\n(", "(^\\\n("))
  expect not refuses("a\\\n# m^")
}

test "an opening inside a part counts where a shell acts on it" {
  expect refuses(each(`"${a:-$(b m^`, `"${a:-"b"}$(c m^`, `"$(a #)" m^`, "\"$(a <<E\n)\" m^"))
  expect refuses(each(`${a $[} m^`, "\"$(a <<E\nE\n) $(b m^"))
  expect not refuses(each("# << (( $[\nm^", "$((1<<2))\nm^", `${a:- #} m^`, "`a #` $'$[' m^"))
}

test "of the parts that open in the word, only a command that it ends in counts" {
  expect refuses(each(`"$(^`, `"$(a m^`, `"$(a m^)`, `"^$(a m"`, `"$^(a)`, `"$(a 'b')/m^`))
  expect not refuses(each(`"$(a)^`, `"$(a m^)"`, "#a^", "^#a", "`a^", "$'a b^", `"${a b^`, "$[a^"))
  expect not refuses(each("m^ # a", "m^((", "cat <<E ^\n"))
}

test "other conventions have no unread parts, however like a shell's they are" {
  shell_like = Quoting.new(" \n", [conventions.Quote('"')], '\\', "#$`", joins_lines: true)
  expect not refuses(each("# m^", "` m^", `"$(m^`), each(shell_like, Quoting.double_quotes()))
}

const tokens: List<Text> =
  "a| | |\n|#|`|$|'|\"|\\|\\\n|(|)|))|\{|}|[|]|<|<<|$'|\"$(|$(|((|$\{|$[".split('|')
    .map(token => "{token}")

type Picks = List<u8> where it.size <= 16

fn expect_plain_rule_agrees(text: Str) {
  quoting = Quoting.posix()
  for caret in 0..=text.size {
    word = Word.at_caret(Line(text, caret), quoting)
    expect (text, caret, is_refused(quoting, word))
      == (text, caret, plain_unread.refuses(text, word.start(), word.end()))
  }
}

test "a plain version of the rule on refusals agrees on any line" (picks: Picks) {
  expect_plain_rule_agrees(text_of(tokens, picks))
}

test "a plain version of the rule on refusals agrees on each part, whatever is in and after it" {
  (opening, end) = each(delimiters)
  for inside in tokens {
    for after in tokens { expect_plain_rule_agrees("{opening}{inside}{end}{after}\n") }
  }
}
