// Examples of what becomes of an expansion that was typed.

import completion { Candidate, Options, Quote, Quoting }
import /src/helpers { candidates_of }
import ./fields { Field, any_case, divided, divided_any_case, file, folder, with_variables }

test "a ! that was typed inside an expansion stays as it is" {
  expansion = each(`${!d}`, "$(test ! -e nope && echo src)", "$[!b]", `${a:-${b}!}`, "$!")
  line = each("echo \"{expansion}/m^\"", "echo \"{expansion}/m^.c\"")
  expect Field(line, [file("{expansion}/main.c")], with_variables).tabbed()
    == "echo \"{expansion}/main.c\" ^"
  expect Field(`"$[a[1] + !b]/m^"`, [file("$[a[1] + !b]/my")], with_variables).tabbed()
    == `"$[a[1] + !b]/my" ^`
  expect Field(`"${!^`, [file(`${!d}`)], with_variables).tabbed() == `"${!d}" ^`
  expect Field(`"${^!d}"`, [file(`${a:-!d}`)], with_variables).tabbed() == `"${a:-!d}" ^`
}

test "a ! that wasn't typed inside an expansion is protected" {
  (line, text, expected) = each(
    (`echo "${!d}/m^"`, `${!d}/m!x`, `echo "${!d}/m"\!"x" ^`),
    (`"${d}!m^"`, `${d}!my`, `"${d}"\!"my" ^`),
    (`"${d:-{}!m^"`, `${d:-{}!my`, `"${d:-{}"\!"my" ^`),
    (`"$d!m^"`, "$d!my", `"$d"\!"my" ^`),
    (`"${d^!}"`, `${d}x!}`, `"${d}x"\!"}" ^`),
    ("~!m^", "~!my", `\~\!my ^`),
  )

  expect Field(line, [file(text)], with_variables).tabbed() == expected
}

test "a $ that isn't meant to expand begins no expansion" {
  expect Field(`"${^!a}"b`, [file(`${z!a}b`)], options: divided).tabbed() == `""\$\{z\!a\}b ^`
}

test "a word whose expansion holds a ! is extended, and then listed" {
  names = ["$(find . ! -name x)/main.c", "$(find . ! -name x)/main.h"]
  var field = Field(`ls "$(find . ! -name x)/m^"`, candidates_of(names), with_variables)
  expect field.press(:tab) == (:extended, `ls "$(find . ! -name x)/main.^"`)
  expect field.press(:tab) == (:listed, `ls "$(find . ! -name x)/main.^"`)
  expect field.reply.menu is some(menu) and menu.candidates() == field.candidates
}

test "an expansion is quoted whole if Tab would have to quote something between its brackets" {
  (line, text, expected) = each(
    (`"${^`, `${!d}`, `"\${"\!"d}" ^`),
    (`"${d"'^`, `${d"}`, `""'${d"}' ^`),
    (`"${d^}"`, `${d:-$e}`, `"\${d:-\$e}" ^`),
    (`"${d:-$^`, `${d:-$(e)}`, `"\${d:-\$(e)}" ^`),
    ("\"$\{d:-`e`}/m^\"", "$\{d:-`e`}/my", "\"\\$\{d:-\\`e\\`}/my\" ^"),
  )

  expect Field(line, [file(text)], with_variables).tabbed() == expected
}

test "an expansion is quoted if the tail would otherwise be inside an unread part" {
  expect Field(`"${a^}/x"`, [file(`${a{}`)], with_variables, divided).tabbed() == `"\${a{}^/x"`
}

test "an escape that was typed between an expansion's brackets stays" {
  expect Field(`"${d:-^\$e}"`, [file(`${d:-a$e}`)], with_variables).tabbed() == `"${d:-a\$e}" ^`
  expect Field(`"$(a \$e \))/m^"`, [file(`$(a $e \))/my`)], with_variables).tabbed()
    == `"$(a \$e \))/my" ^`
}

test "a variable's name is finished ahead of a quote mark that follows it" {
  (line, dividers, expected) = each(
    (`echo $HO^"/My Files"`, "=:,/", `echo $HOME"/^My Files"`),
    (`echo "$HO^"'/My Files'`, "=:,/", `echo "$HOME"'/^My Files'`),
    (`echo "$HO^""/My Files"`, "=:,/", `echo "$HOME/^My Files"`),
    (`echo $HO"^`, "", `echo $HOME"/^`),
    (`echo $HO"^E"`, "", `echo $HOME"/^"`),
    ("echo \"$HO\"\\\n^", "", `echo "$HOME"/^`),
  )

  expect Field(line, [folder("$HOME")], with_variables, Options { dividers }).tabbed() == expected
  expect Field(`echo $HO"^`, [file("$HOME")], with_variables).tabbed() == `echo $HOME"" ^`
  expect Field(`echo $HO'^.txt'`, [file("$HOME/a b.txt")], with_variables).tabbed()
    == `echo $HOME'/a b.txt' ^`
}

test "with no dividers, a variable whose name a quoted back cuts off is quoted" {
  expect Field(`echo $HO^"/x"`, [file("$HOME/x")], with_variables).tabbed() == `echo "\$HOME/x" ^`
}

test "a candidate can't say where its variable's name ends" {
  expect Field(`echo "$USER"^`, [file("$USER_1.log")], with_variables).tabbed()
    == `echo "$USER_1.log" ^`
}

test "a name that the person ended with a quote mark stays ended" {
  expect Field(`$USER"_^`, [file("$USER_1.log")], with_variables).tabbed() == `$USER"_1.log" ^`
  expect Field(`$USER"^`, [file("$USER-1.log")], with_variables).tabbed() == `$USER"-1.log" ^`
}

test "an expansion stays when Tab completes right after it" {
  (line, text, expected) = each(
    (`echo "${USER}"^.log`, `${USER}_1.log`, `echo "${USER}"_1.log ^`),
    (`echo "${USER}"^'.log'`, `${USER}1.log`, `echo "${USER}"'1.log' ^`),
    (`echo "$[1]"^.log`, "$[1]a.log", `echo "$[1]"a.log ^`),
    (`echo "$1"^.log`, "$1_a.log", `echo "$1"_a.log ^`),
    (`echo "$?"^.log`, "$?_a.log", `echo "$?"_a.log ^`),
    (`echo "$USER"^.log`, "$USER#1.log", `echo "$USER"\#1.log ^`),
    (`echo ~www-data^/"a b"`, "~www-data/x/a b", `echo ~www-data/"x/a b" ^`),
  )

  expect Field(line, [file(text)], with_variables).tabbed() == expected
}

test "an expansion stays when something before it is corrected or quoted" {
  (line, text, expected) = each(
    ("echo /users/$USER/Doc^", "/Users/$USER/Documents", "echo /Users/$USER/Documents ^"),
    ("echo /srv/c#/$USER/a^", "/srv/c#/$USER/ab", `echo /srv/c\#/$USER/ab ^`),
    ("echo prefix=~/bu^", "PREFIX=~/build", "echo PREFIX=~/build ^"),
    (`"a!$B"/'c^`, "A!$B/c d", `"A"\!"$B"/'c d' ^`),
    ("a*/$B/c^", "a*/$B/c\n", "a\\*/$B/c'\n' ^"),
    (`"$(TEST ! -e \$x)/m^"`, "$(test ! -e $x)/my", `"$(test ! -e \$x)/my" ^`),
    (`"${home:-$USER}/m^"`, `${HOME:-$USER}/my`, `"${HOME:-$USER}/my" ^`),
    (`"$USER"doc^`, "$USERDocs", `"$USER"Docs ^`),
  )

  expect Field(line, [file(text)], with_variables, any_case).tabbed() == expected
}

test "an expansion stays on either side of the caret, and after one that has to be quoted" {
  (line, text, expected) = each(
    ("a*/$B/c^d/$E/f*/$G", "A*/$B/c-d/$E/F*/$G", `A\*/$B/c-d/$E/F\*/$G ^`),
    (`${A}/$*/$'b'/$C/d^`, `${A}/$*/$b/$C/de`, `\$\{A\}/\$\*/\$'b'/$C/de ^`),
    (`"$(a^ $b)/$C"`, "$(az $b)/$C", `"\$(az \$b)/$C" ^`),
    ("`a`/$B/c^`d`/$E", "`a`/$B/cz`d`/$E", "\\`a\\`/$B/cz\\`d\\`/$E ^"),
    ("#/$B/c^.d", "#/$B/cz.d", `\#/$B/cz.d ^`),
    (`"$a"_b/$C/d^`, "$A_b/$C/de", `"\$A"_b/$C/de ^`),
  )

  expect Field(line, [file(text)], with_variables, any_case).tabbed() == expected
}

test "a word whose expansion has to be quoted anyway is written in its style as usual" {
  expect Field(`Ab"$^`, [file("ab$(c)")], with_variables, any_case).tabbed() == `"ab\$(c)" ^`
}

test "an expansion in a piece stays through extending, the menu and a suffix" {
  names: List<Candidate> = [folder("A*$B-cd1"), folder("a*$B-cd2")]
  var field = Field("*=a*$B-c^:*", names, with_variables, divided_any_case)
  expect field.press(:tab) == (:extended, `*=A\*$B-cd^:*`)
  expect field.press(:tab) == (:listed, `*=A\*$B-cd^:*`)
  expect field.press(:tab) == (:selected, `*=A\*$B-cd1^:*`)
  expect field.press(:tab) == (:selected, `*=a\*$B-cd2^:*`)
  expect field.press(:accept) == (:finished, `*=a\*$B-cd2/^:*`)
  expect field.press(:remove_suffix) == (:edited, `*=a\*$B-cd2^:*`)
}

test "with no escape character, a special character before an expansion gets a quote of its own" {
  quoting = Quoting.new(" ", [Quote('"', is_doubled: true)], special: "*$", expanded: "$")
  (line, text, expected) =
    each(("a*/$B/c^", "a*/$B/cd", `a"*"/$B/cd ^`), (`"a"**"b"$C/d^`, "a**b$C/de", `"a**b"$C/de ^`))

  expect Field(line, [file(text)], quoting).tabbed() == expected
}

test "a ~ or $ whose name has ended stays, though the word ends in a quote and an escape" {
  (line, text, quoting, expected) = each(
    (`echo ~/"a"\^`, "~/a b", Quoting.posix(), `echo ~/"a"\ b ^`),
    (`echo $HOME/"a"\^`, "$HOME/a b", with_variables, `echo $HOME/"a"\ b ^`),
    (`echo ~/"$HO"\^`, "~/$HOME", with_variables, `echo ~/""\$HOME ^`),
  )

  var field = Field(line, [file(text)], quoting)
  expect field.press(:tab) == (:finished, expected)
}
