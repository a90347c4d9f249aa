// Examples of completing one piece of a word.

import completion { Candidate, Options, Outcome, Quoting }
import /src/helpers { line_of }
import ./fields { Field, divided, divided_any_case, file, folder }

test "a piece starts after a divider" {
  expect Field(each("cc --out=bu^", "cc --out=^"), [folder("build")], options: divided).tabbed()
    == "cc --out=build/^"
  expect Field("cc --out=bu^", [folder("build")]).outcome_of_tab() == :no_match
}

test "a piece carries on in the head's quote, and a new quote goes around just the piece" {
  (line, text, quoting, expected) = each(
    ("cc '--out=my^", "my file", Quoting.posix(), "cc '--out=my file' ^"),
    (`cc "--out="^`, "my file", Quoting.posix(), `cc "--out=my file" ^`),
    (`cc "--out"=my^`, "my\nfile", Quoting.posix(), "cc \"--out\"='my\nfile' ^"),
    ("cc --out=^", "", Quoting.posix(), "cc --out='' ^"),
    ("cc --out=my^", "my file", Quoting.double_quotes(), `cc --out="my file" ^`),
    (`cc "--out="my^`, "my file", Quoting.double_quotes(), `cc "--out=my file" ^`),
  )

  expect Field(line, [file(text)], quoting, divided).tabbed() == expected
}

test "the head stays as it was typed, even before a literal candidate" {
  head = each("~/", "*/", "$HOME/", `a\=`, `'a='`, `"a\/"''""/`)
  expect Field("ls {head}Do^", [folder("Documents", true)], options: divided).tabbed()
    == "ls {head}Documents/^"
}

test "the piece is the longest that some candidate matches" {
  var field =
    Field("cat --log=1^", [file("3d"), file("12:30.log"), file("12:35.log")], options: divided)
  expect field.press(:tab) == (:extended, "cat --log=12:3^")
  expect field.press(:tab) == (:listed, "cat --log=12:3^")
  expect field.reply.menu is some(menu) and menu.candidates() == field.candidates[1..]
  expect field.press(:tab) == (:selected, "cat --log=12:30.log^")
}

test "a menu keeps its piece, whatever candidates come later" {
  var field = Field("a=^", [file("x"), file("y")], options: divided)
  for _ in 0..2 { _ = field.press(:tab) }
  field.candidates = [file("a=b")]
  expect field.press(:tab) == (:selected, "a=x^")
}

test "a break, a mark, an escape or a special character is no divider" {
  line = each(`a\ m^`, `a\'m^`, `a\\m^`, "a*m^")
  expect Field(line, [file("my file")], options: Options { dividers: ` '\*` }).outcome_of_tab()
    == :no_match
}

test "nothing divides a word inside an unread part" {
  files: List<Candidate> = [file("my file")]
  line = each("echo #a=m^", "echo `a=m^", `echo ${x:-a/m^`, "echo $'a/m^")
  expect Field(line, files, options: divided).outcome_of_tab() == :no_match
  expect Field(each("echo # a=m^", `echo a="$(b=m^`), files, options: divided).outcome_of_tab()
    == :refused
  expect Field(`echo ${HOME}/m^`, files, options: divided).tabbed() == `echo ${HOME}/my\ file ^`
  expect Field(`echo "$(pwd)/m^`, files, options: divided).tabbed() == `echo "$(pwd)/my file" ^`
}

test "the tail runs from the first divider after the caret" {
  (line, expected) = each(
    ("cd sr^/lib/x.c -v", "sr"),
    ("cd a/s^r/lib", "a/sr"),
    ("cd a/^/lib", "a/"),
    ("cd ^/lib", ""),
    ("cd a/^b c/d", "a/b"),
    (`cd 'a b'\^/c`, "a b"),
    (`cd "a^\/b"`, `a\`),
    (`cd ${x^:-a/b}/c`, `${x:-a/b}`),
  )

  expect Field(line, [], options: divided).session.text_without_tail(line_of(line)) == expected
}

test "the caret steps over a suffix that begins the tail, which isn't removable" {
  var field =
    Field(each("cd sr^/lib/x.c -v", "cd s^r/lib/x.c -v"), [folder("src")], options: divided)
  expect field.press(:tab) == (:finished, "cd src/^lib/x.c -v")
  expect field.press(:remove_suffix) == (:unchanged, "cd src/^lib/x.c -v")
}

test "a path field has pieces too" {
  path = Quoting.verbatim()
  expect Field("pics/S^/a b.txt", [folder("Summer photos")], path, divided).tabbed()
    == "pics/Summer photos/^a b.txt"
  expect Field("al^ beta", [file("alpha")], path, Options { dividers: " " }).tabbed()
    == "alpha ^beta"
}

test "the tail keeps its quote and its escape" {
  (line, text, expected) = each(
    (`cd "my d^/x y"`, "my dir", `cd "my dir/^x y"`),
    (`cd "my d^"/x`, "my dir", `cd "my dir"/^x`),
    (`cd "my d^/x y`, "my dir", `cd "my dir/^x y`),
    (`cd my^"/x y"`, "my dir", `cd my" dir/^x y"`),
    (`cd 'B^/x y'`, "Bo's", `cd 'Bo'\''s/^x y'`),
    (`cd a^\/x`, "a b", `cd a\ b\/^x`),
    (`cd a\^/x`, "a b", `cd a\ b\/^x`),
    (`cd "a^\/x"`, `a\b`, `cd "a\\b/^x"`),
    ("cd a^/*", "a\nb", "cd 'a\nb'/^*"),
  )

  expect Field(line, [folder(text)], options: divided).tabbed() == expected
}

test "only the piece is quoted, or has its case corrected" {
  expect Field("ls $HOME/*/a^/*.c", [folder("a*b", true)], options: divided).tabbed()
    == `ls $HOME/*/a\*b/^*.c`
  expect Field("ls SRC/re^/X", [folder("Reports")], options: divided_any_case).tabbed()
    == "ls SRC/Reports/^X"
  expect Field("a=~^:~", [folder("~bo")], options: divided).tabbed() == "a=~bo/^:~"
  expect Field("a=~^:~", [folder("~bo", true)], options: divided).tabbed() == `a=\~bo/^:~`
}

test "a menu works on a piece before a tail" {
  var field = Field("PATH=sdk/l^:bin", [folder("lib32"), folder("lib64")], options: divided)
  expect field.press(:tab) == (:extended, "PATH=sdk/lib^:bin")
  expect field.press(:tab) == (:listed, "PATH=sdk/lib^:bin")
  expect field.press(:tab) == (:selected, "PATH=sdk/lib32^:bin")

  var canceling = copy field
  expect canceling.press(:cancel) == (:canceled, "PATH=sdk/lib^:bin")
  expect field.press(:accept) == (:finished, "PATH=sdk/lib32/^:bin")
  expect field.press(:remove_suffix) == (:edited, "PATH=sdk/lib32^:bin")
}

test "before a tail, no space or break is added, and no second separator" {
  alpha = Candidate { text: "alpha", suffix: each(' ', ';') }
  expect Field("run --tags=al^,beta", [alpha], options: divided).tabbed()
    == "run --tags=alpha^,beta"
  expect Field("al^,beta", [file("alpha")], Quoting.verbatim(), divided).tabbed() == "alpha^,beta"
  expect Field("PATH=^:bin", [folder("/")], options: divided).tabbed() == "PATH=/^:bin"
}

test "typing a selection's suffix before a tail never loses the key" {
  (suffix, expected, outcome) =
    each((',', "a1,^b", Outcome.finished), ('/', "a1/^,b", :finished), (' ', "a1 ^,b", :edited))
  var field = Field("a^,b", ["a1", "a2"].map(text => Candidate { text, suffix }), options: divided)
  for _ in 0..3 { _ = field.press(:tab) }
  expect field.press(:typed(suffix)) == (outcome, expected)
}

test "a remover that's a divider takes a fresh suffix's place" {
  (dividers, char, expected) = each(
    ("=:,/", ',', "run --tags=alpha,^"),
    ("=:,/", '/', "run --tags=alpha /^"),
    ("=:,/", ';', "run --tags=alpha;^"),
    ("=", ',', "run --tags=alpha ,^"),
  )

  var field = Field("run --tags=al^", [file("alpha")], options: Options { dividers })
  expect field.press(:tab) == (:finished, "run --tags=alpha ^")
  expect field.press(:typed(char)) == (:edited, expected)
}

test "before a tail, only a remover that's a divider removes a suffix" {
  (char, expected) =
    each((',', "lib,^:bin"), (';', "lib/;^:bin"), (' ', "lib/ ^:bin"), ('/', "lib/^:bin"))
  var field = Field("l^:bin", [folder("lib")], options: divided)
  expect field.press(:tab) == (:finished, "lib/^:bin")
  expect field.press(:typed(char)) == (:edited, expected)
}

// Stepping out of the quote for a !, or escaping a closer, would leave the part with no end.
test "a rewritten piece never leaves its tail inside an unread part" {
  (line, stem, expanded, expected) = each(
    (`"${!a}^/x"`, `${!a}b`, "~$", `"${!a}b^/x"`),
    (`"$(a!)^/x"`, "$(a!)b", "~$", `"$(a!)b^/x"`),
    ("`a`^/x", "`A`b", "`", "\\`A\\`b^/x"),
    (`"${ho^me}/x"`, `${HOME}b`, "~$", `"${HOME}b^/x"`),
  )

  pair: List<Candidate> = [file("{stem}1"), file("{stem}2")]
  var field = Field(line, pair, Quoting.posix(expanded), divided_any_case)
  expect field.press(:tab) == (:extended, expected)
  expect field.press(:tab) == (:listed, expected)
}
