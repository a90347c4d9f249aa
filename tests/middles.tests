// Examples of completing in the middle of a name.

import completion { Candidate, Quoting }
import /src/helpers { candidates_of }
import ./fields { Field, file, folder }

// A field with no dividers, whose candidates are files.
fn plain(line: Str, names: [Str], quoting: Quoting = Quoting.posix()) -> Field {
  Field(line, candidates_of(names), quoting, "")
}

test "what's after the caret tells two names apart" {
  names = ["main.txt", "main.c"]
  expect plain("cat ma^.txt", names).tabbed() == "cat main.txt ^"
  expect plain("cat ^.c -n", names).tabbed() == "cat main.c ^-n"
  expect plain(each("cat ma^.h", "cat ma^.tx"), names).outcome_of_tab() == :no_match
  expect plain("cat # ma^.txt", names).outcome_of_tab() == :refused
}

test "a match for the whole word comes first" {
  expect plain("cat do^c", ["do.c", "docs"]).tabbed() == "cat docs ^"
  expect plain("cat do^c", ["do.c"]).tabbed() == "cat do.c ^"
}

test "the front and the back don't overlap" {
  expect plain("cat ab^ba", ["aba"]).outcome_of_tab() == :no_match
  expect plain("cat ab^ba", ["abxba"]).tabbed() == "cat abxba ^"
}

test "a character whose spelling the caret splits is in the back" {
  expect plain(`cat a\^ b`, ["ax b"]).tabbed() == `cat ax\ b ^`
  expect plain(`cat "a"^"b"`, [`ax"b`], Quoting.double_quotes()).tabbed() == `cat "ax""b" ^`
  expect plain(`cat "a\^b"`, [`a\xb`, `ax\b`]).tabbed() == `cat "a\\xb" ^`
}

test "the back stops where the tail begins" {
  var field = Field("cc --in=s^-old/x.c", [folder("src-new"), folder("src-old")])
  expect field.session.word(field.reply.line).text_before_caret() == "--in=s"
  expect field.tab() == "cc --in=src-old/^x.c"
  expect Field("s^-old/x.c", [file("src-old/x.c")]).outcome_of_tab() == :no_match
}

test "every start is tried with the whole piece, and then again in the same order" {
  expect Field("a=b^c", candidates_of(["a=bxc", "bcd"])).tabbed() == "a=bcd ^"
  expect Field("a=b^c", candidates_of(["byc", "a=bxc"])).tabbed() == "a=bxc ^"
  expect Field("a=b^c", candidates_of(["byc", "a=bxd"])).tabbed() == "a=byc ^"
}

test "the back's case is ignored and corrected like the front's" {
  expect Field("cat ma^.TXT", [file("Main.txt")], dividers: "", case: :insensitive).tabbed()
    == "cat Main.txt ^"
  expect plain(each("cat ma^.TXT", "cat Ma^.TXT"), ["Main.txt"]).outcome_of_tab() == :no_match
}

test "a special character is quoted on both sides of the caret" {
  expect plain("rm a*^?.c", ["a*b?.c"]).tabbed() == `rm a\*b\?.c ^`
  expect Field("rm ~^~", [folder("~a~", true)]).tabbed() == `rm \~a\~/^`
}

test "a selection replaces the whole piece, and has its suffix as usual" {
  var field = Field("cd '^-old' x", [folder("a-old"), folder("a-new"), folder("b-old")])
  expect field.tab() == "cd '^-old' x" and field.reply.outcome is :ambiguous
  expect field.tab() == "cd '^-old' x" and field.reply.outcome is :listed
  expect field.back_tab() == "cd 'b-old'^ x"
  expect field.accept() == "cd 'b-old/^' x"
  expect field.remove_suffix() == "cd 'b-old'^ x"
}

test "Shift-Tab completes in the middle too" {
  var field = plain("cat ma^.txt", ["main.txt"])
  expect field.back_tab() == "cat main.txt ^"
  expect field.type_char(';') == "cat main.txt;^"
}

test "what's inserted never borrows the syntax that was typed in the back" {
  (line, text, expected) = each(
    (`echo ^"$(a)"`, "$(a; reboot)$(a)", `echo "\$(a; reboot)$(a)" ^`),
    (`echo ^"$(a)"b`, "$(a\nreboot)$(a)b", "echo \"\\$(a\nreboot)$(a)\"b ^"),
    ("echo a^$x", "a$y$x", `echo a\$y$x ^`),
    ("echo ^~/x", "~root/~/x", `echo \~root/~/x ^`),
  )

  expect plain(line, [text], Quoting.posix("~$")).tabbed() == expected
}

test "a command that the caret splits is quoted, so that what's inserted can't run" {
  (line, text, expected) = each(
    (`echo "$(a^)"`, "$(a; reboot)", `echo "\$(a; reboot)" ^`),
    (`echo ~/"$V$(r^)"`, "~/$V$(reboot)", `echo ~/"$V\$(reboot)" ^`),
    (`echo "${x:-$(r^)}"`, `${x:-$(reboot)}`, `echo "\${x:-\$(reboot)}" ^`),
    (`echo "$[a^]"`, "$[a=1]", `echo "\$[a=1]" ^`),
    ("echo `r^`", "`reboot`", "echo \\`reboot\\` ^"),
    ("echo `a`^b", "`a`\nreboot #b", "echo '`a`\nreboot #b' ^"),
    (`echo "${HO^}"`, `${HOME}`, `echo "${HOME}" ^`),
    (`echo "$(pwd)/m^.c"`, "$(pwd)/main.c", `echo "$(pwd)/main.c" ^`),
  )

  expect plain(line, [text], Quoting.posix("~$`")).tabbed() == expected
}

test "presses extend the front, open the menu, and then cycle" {
  var field = plain("cat r^.txt", ["report-1.txt", "readme.md", "report-2.txt"])
  expect field.tab() == "cat report-^.txt" and field.reply.outcome is :extended
  expect field.tab() == "cat report-^.txt"
  expect field.reply.menu is some(menu)
    and menu.candidates() == candidates_of(["report-1.txt", "report-2.txt"])
  expect field.tab() == "cat report-1.txt^"

  var canceling = copy field
  expect canceling.cancel() == "cat report-^.txt"
  expect field.accept() == "cat report-1.txt ^"
}

test "a quote goes around both the front and the back, and typing carries on between them" {
  (line, quoting, extended, finished) = each(
    ("cat m^.txt", Quoting.posix(), `cat my\ file\ ^.txt`, `cat my\ file\ 2.txt ^`),
    ("cat 'm^.txt'", Quoting.posix(), "cat 'my file ^.txt'", "cat 'my file 2.txt' ^"),
    ("cat 'm^.txt -n", Quoting.posix(), "cat 'my file ^.txt -n", "cat 'my file 2.txt' ^-n"),
    ("cat m^.txt", Quoting.double_quotes(), `cat "my file ^.txt"`, `cat "my file 2.txt" ^`),
    ("m^.txt", Quoting.verbatim(), "my file ^.txt", "my file 2.txt^"),
  )

  var field = plain(line, ["my file 1.txt", "my file 2.txt"], quoting)
  expect field.tab() == extended
  _ = field.type_char('2')
  expect field.tab() == finished
}

test "the caret stays inside the quote, beside a character that it can't hold" {
  expect plain("'B^.c'", ["Bo'1.c", "Bo'2.c"]).tabbed() == `'Bo'\''^.c'`
  expect plain(`'B^'\''s'`, ["Bo1's", "Bo2's"]).tabbed() == `'Bo^'\''s'`
}

test "extending corrects the case on both sides" {
  names = candidates_of(["Report-1.Txt", "report-2.txt"])
  expect Field("r^.TXT", names, case: :insensitive).tabbed() == "Report-^.Txt"
}

// Expects Tab to leave this line, and a second press to list the first two candidates.
fn expect_both_listed(take field: Field, line: Str) {
  expect field.tab() == line
  expect field.tab() == line
  expect field.reply.menu is some(menu) and menu.candidates() == field.candidates[..2]
}

test "the front never grows into a match's back" {
  expect_both_listed(plain("a^b", ["axb", "axbb"]), "ax^b")
  expect_both_listed(plain("^.c", ["a.c", "a.c.c"]), "a^.c")
}

test "the front stops short where the next press would lose a match" {
  expect_both_listed(plain("r^.txt", ["report.txt", "report-2.txt"]), "repor^.txt")
  expect_both_listed(plain("repor^.txt", ["report.txt", "report-2.txt"]), "repor^.txt")
  expect_both_listed(plain("a^.c", ["abcd1.c", "abcd2.c", "abcd.cpp", "abc.cpp"]), "ab^.c")
  expect_both_listed(plain("c^.c", ["cafe\u{301}.c", "cafe\u{301}s.c"]), "caf^.c")
}

test "it stops short where the next press would take another piece" {
  expect_both_listed(Field("1^.log", candidates_of(["12:3.log", "12:4.log"])), "12:^.log")
  expect_both_listed(Field("1^.log", candidates_of(["12:3.log", "12:4.log", ".logs"])), "12^.log")
  expect_both_listed(Field("a=^z", candidates_of(["bc1z", "bc2z", "a=bczy"])), "a=b^z")
}

test "the front doesn't grow if the back would then end somewhere else" {
  expect_both_listed(plain("m^' x", ["my1 x", "my2 x"]), "m^' x")
  expect_both_listed(plain(`"m^!x -n`, ["my1!x", "my2!x"]), `"m^!x -n`)
  expect_both_listed(Field("m^`a/b`", candidates_of(["my1`a/b`", "my2`a/b`"])), "m^`a/b`")
}

test "what's meant to expand in the back stays bare, unless the candidate is literal" {
  (line, text, expanding, literal) = each(
    ("ma^.txt~", "main.txt~", "main.txt~ ^", `main.txt\~ ^`),
    ("/ho^/$USER/*", "/home/$USER/*", `/home/$USER/\* ^`, `/home/\$USER/\* ^`),
    (`~/"r^.${E}"`, `~/r s.${E}`, `~/"r s.${E}" ^`, `"~/r s.\${E}" ^`),
    (`'a^'$B"c"`, "a $Bc", `'a '$B"c" ^`, `'a'" \$Bc" ^`),
    (`"$^$B"`, "$(reboot)$B", `"\$(reboot)$B" ^`, `"\$(reboot)\$B" ^`),
    (`a^\$B`, "ax$B", `ax\$B ^`, `ax\$B ^`),
    ("a^/$B", "a\n/$B", "'a\n/$B' ^", "'a\n/$B' ^"),
  )

  is_literal = each(false, true)
  expect Field(line, [Candidate { text, is_literal }], Quoting.posix("~$"), "").tabbed()
    == if is_literal { literal } else { expanding }
}

test "it stays bare through extending, the menu and a suffix" {
  names: List<Candidate> = [folder("my 1/$USER", true), folder("my 2/$USER")]
  var field = Field(`cd "m^/$USER"`, names, Quoting.posix("~$"), "")
  for _ in 0..2 { expect field.tab() == `cd "my ^/$USER"` }
  expect field.tab() == `cd "my 1/\$USER"^`
  expect field.tab() == `cd "my 2/$USER"^`
  expect field.accept() == `cd "my 2/$USER/^"`
  expect field.remove_suffix() == `cd "my 2/$USER"^`
}
