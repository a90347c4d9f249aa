// Examples of what becomes of an expansion that was typed.

import completion { Candidate, Case, Quote, Quoting }
import /src/helpers { candidates_of }
import ./fields { Field, folder }

// A field with no dividers, which leaves both ~ and $ to expand.
fn shell(line: Str, names: [Str], case: Case = :sensitive) -> Field {
  Field(line, candidates_of(names), Quoting.posix("~$"), "", case)
}

test "a ! that was typed inside an expansion stays as it is" {
  expansion = each(`${!d}`, "$(test ! -e nope && echo src)", "$[!b]", `${a:-${b}!}`, "$!")
  line = each("echo \"{expansion}/m^\"", "echo \"{expansion}/m^.c\"")
  expect shell(line, ["{expansion}/main.c"]).tabbed() == "echo \"{expansion}/main.c\" ^"
  expect shell(`"$[a[1] + !b]/m^"`, ["$[a[1] + !b]/my"]).tabbed() == `"$[a[1] + !b]/my" ^`
  expect shell(`"${!^`, [`${!d}`]).tabbed() == `"${!d}" ^`
  expect shell(`"${^!d}"`, [`${a:-!d}`]).tabbed() == `"${a:-!d}" ^`
}

test "any other ! is protected" {
  (line, text, expected) = each(
    (`echo "${!d}/m^"`, `${!d}/m!x`, `echo "${!d}/m"\!"x" ^`),
    (`"${d}!m^"`, `${d}!my`, `"${d}"\!"my" ^`),
    (`"${d:-{}!m^"`, `${d:-{}!my`, `"${d:-{}"\!"my" ^`),
    (`"$d!m^"`, "$d!my", `"$d"\!"my" ^`),
    (`"${d^!}"`, `${d}x!}`, `"${d}x"\!"}" ^`),
    ("~!m^", "~!my", `\~\!my ^`),
  )

  expect shell(line, [text]).tabbed() == expected
}

test "a $ that isn't meant to expand begins no expansion" {
  expect Field(`"${^!a}"b`, candidates_of([`${z!a}b`])).tabbed() == `""\$\{z\!a\}b ^`
}

test "a word whose expansion holds a ! is extended, and then listed" {
  names = ["$(find . ! -name x)/main.c", "$(find . ! -name x)/main.h"]
  var field = shell(`ls "$(find . ! -name x)/m^"`, names)
  for _ in 0..2 { expect field.tab() == `ls "$(find . ! -name x)/main.^"` }
  expect field.reply.menu is some(menu) and menu.candidates() == field.candidates
}

test "an expansion is quoted whole if Tab would have to quote something between its brackets" {
  (line, text, expected) = each(
    (`"${^`, `${!d}`, `"\${"\!"d}" ^`),
    (`"${d"'^`, `${d"}`, `""'${d"}' ^`),
    (`"${d^}"`, `${d:-$e}`, `"\${d:-\$e}" ^`),
    (`"${d:-$^`, `${d:-$(e)}`, `"\${d:-\$(e)}" ^`),
    ("\"$\{d:-`e`}/m^\"", "$\{d:-`e`}/my", "\"\\$\{d:-\\`e\\`}/my\" ^"),
  )

  expect shell(line, [text]).tabbed() == expected
}

test "it's also quoted if the tail would otherwise be inside an unread part" {
  expect Field(`"${a^}/x"`, candidates_of([`${a{}`]), Quoting.posix("~$")).tabbed() == `"\${a{}^/x"`
}

test "an escape that was typed between its brackets stays" {
  expect shell(`"${d:-^\$e}"`, [`${d:-a$e}`]).tabbed() == `"${d:-a\$e}" ^`
  expect shell(`"$(a \$e \))/m^"`, [`$(a $e \))/my`]).tabbed() == `"$(a \$e \))/my" ^`
}

test "a variable's name is finished ahead of a quote mark that follows it" {
  (line, dividers, expected) = each(
    (`echo $HO^"/My Files"`, "=:,/", `echo $HOME"/^My Files"`),
    (`echo "$HO^"'/My Files'`, "=:,/", `echo "$HOME"'/^My Files'`),
    (`echo "$HO^""/My Files"`, "=:,/", `echo "$HOME/^My Files"`),
    (`echo $HO"^`, "", `echo $HOME"/^`),
    (`echo $HO"^E"`, "", `echo $HOME"/^"`),
    ("echo \"$HO\"\\\n^", "", `echo "$HOME"/^`),
  )

  expect Field(line, [folder("$HOME")], Quoting.posix("~$"), dividers).tabbed() == expected
  expect shell(`echo $HO"^`, ["$HOME"]).tabbed() == `echo $HOME"" ^`
  expect shell(`echo $HO'^.txt'`, ["$HOME/a b.txt"]).tabbed() == `echo $HOME'/a b.txt' ^`
}

test "a name that the person ended with a quote mark stays ended" {
  expect shell(`$USER"_^`, ["$USER_1.log"]).tabbed() == `$USER"_1.log" ^`
  expect shell(`$USER"^`, ["$USER-1.log"]).tabbed() == `$USER"-1.log" ^`
}

test "an expansion stays when Tab completes right after it" {
  (line, text, expected) = each(
    (`echo "${USER}"^.log`, `${USER}_1.log`, `echo "${USER}"_1.log ^`),
    (`echo "${USER}"^'.log'`, `${USER}1.log`, `echo "${USER}"'1.log' ^`),
    (`echo "$[1]"^.log`, "$[1]a.log", `echo "$[1]"a.log ^`),
    (`echo "$1"^.log`, "$1_a.log", `echo "$1"_a.log ^`),
    (`echo "$?"^.log`, "$?_a.log", `echo "$?"_a.log ^`),
    (`echo "$USER"^.log`, "$USER#1.log", `echo "$USER"\#1.log ^`),
    (`echo ~www-data^/"a b"`, "~www-data/x/a b", `echo ~www-data/"x/a b" ^`),
  )

  expect shell(line, [text]).tabbed() == expected
}

test "an expansion stays when something before it is corrected or quoted" {
  (line, text, expected) = each(
    ("echo /users/$USER/Doc^", "/Users/$USER/Documents", "echo /Users/$USER/Documents ^"),
    ("echo /srv/c#/$USER/a^", "/srv/c#/$USER/ab", `echo /srv/c\#/$USER/ab ^`),
    ("echo prefix=~/bu^", "PREFIX=~/build", "echo PREFIX=~/build ^"),
    (`"a!$B"/'c^`, "A!$B/c d", `"A"\!"$B"/'c d' ^`),
    ("a*/$B/c^", "a*/$B/c\n", "a\\*/$B/c'\n' ^"),
    (`"$(TEST ! -e \$x)/m^"`, "$(test ! -e $x)/my", `"$(test ! -e \$x)/my" ^`),
    (`"${home:-$USER}/m^"`, `${HOME:-$USER}/my`, `"${HOME:-$USER}/my" ^`),
    (`"$USER"doc^`, "$USERDocs", `"$USER"Docs ^`),
  )

  expect shell(line, [text], :insensitive).tabbed() == expected
}

test "it stays on either side of the caret, and after one that has to be quoted" {
  (line, text, expected) = each(
    ("a*/$B/c^d/$E/f*/$G", "A*/$B/c-d/$E/F*/$G", `A\*/$B/c-d/$E/F\*/$G ^`),
    (`${A}/$*/$'b'/$C/d^`, `${A}/$*/$b/$C/de`, `\$\{A\}/\$\*/\$'b'/$C/de ^`),
    (`"$(a^ $b)/$C"`, "$(az $b)/$C", `"\$(az \$b)/$C" ^`),
    ("`a`/$B/c^`d`/$E", "`a`/$B/cz`d`/$E", "\\`a\\`/$B/cz\\`d\\`/$E ^"),
    ("#/$B/c^.d", "#/$B/cz.d", `\#/$B/cz.d ^`),
    (`"$a"_b/$C/d^`, "$A_b/$C/de", `"\$A"_b/$C/de ^`),
  )

  expect shell(line, [text], :insensitive).tabbed() == expected
}

test "if it has to be quoted anyway, the word is written in its style as usual" {
  expect shell(`Ab"$^`, ["ab$(c)"], :insensitive).tabbed() == `"ab\$(c)" ^`
}

test "it stays through extending, the menu and a suffix, between a head and a tail" {
  names: List<Candidate> = [folder("A*$B-cd1"), folder("a*$B-cd2")]
  var field = Field("*=a*$B-c^:*", names, Quoting.posix("~$"), case: :insensitive)
  for _ in 0..2 { expect field.tab() == `*=A\*$B-cd^:*` }
  expect field.tab() == `*=A\*$B-cd1^:*`
  expect field.tab() == `*=a\*$B-cd2^:*`
  expect field.accept() == `*=a\*$B-cd2/^:*`
  expect field.remove_suffix() == `*=a\*$B-cd2^:*`
}

test "with no escape character, what's before it gets a quote of its own" {
  quoting = Quoting.new(" ", [Quote('"', is_doubled: true)], special: "*$", expanded: "$")
  (line, text, expected) =
    each(("a*/$B/c^", "a*/$B/cd", `a"*"/$B/cd ^`), (`"a"**"b"$C/d^`, "a**b$C/de", `"a**b"$C/de ^`))

  expect Field(line, candidates_of([text]), quoting, "").tabbed() == expected
}

test "a literal candidate has its expansions quoted" {
  (line, text, expected) = each(
    (`echo "${!d}/m^"`, `${!d}/main.c`, `echo "\${"\!"d}/main.c" ^`),
    ("echo /users/$USER/Doc^", "/Users/$USER/Documents", `echo /Users/\$USER/Documents ^`),
  )

  literal = Candidate { text, is_literal: true }
  expect Field(line, [literal], Quoting.posix("~$"), "", :insensitive).tabbed() == expected
}
