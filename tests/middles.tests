// Examples of completing in the middle of a name.

import completion { Candidate, Options, Quoting }
import /src/helpers { candidates_of }
import ./fields { Field, any_case, divided, divided_any_case, file, folder, with_variables }

test "what's after the caret tells two names apart" {
  names = candidates_of(["main.txt", "main.c"])
  expect Field("cat ma^.txt", names).tabbed() == "cat main.txt ^"
  expect Field("cat ^.c -n", names).tabbed() == "cat main.c ^-n"
  expect Field(each("cat ma^.h", "cat ma^.tx"), names).outcome_of_tab() == :no_match
  expect Field("cat # ma^.txt", names).outcome_of_tab() == :refused
}

test "a match for the whole word comes first" {
  expect Field("cat do^c", candidates_of(["do.c", "docs"])).tabbed() == "cat docs ^"
  expect Field("cat do^c", [file("do.c")]).tabbed() == "cat do.c ^"
}

test "the front and the back don't overlap" {
  expect Field("cat ab^ba", [file("aba")]).outcome_of_tab() == :no_match
  expect Field("cat ab^ba", [file("abxba")]).tabbed() == "cat abxba ^"
}

test "a character whose spelling the caret splits is in the back" {
  expect Field(`cat a\^ b`, [file("ax b")]).tabbed() == `cat ax\ b ^`
  expect Field(`cat "a"^"b"`, [file(`ax"b`)], Quoting.double_quotes()).tabbed() == `cat "ax""b" ^`
  expect Field(`cat "a\^b"`, candidates_of([`a\xb`, `ax\b`])).tabbed() == `cat "a\\xb" ^`
}

test "the back stops where the tail begins" {
  var field = Field("cc --in=s^-old/x.c", [folder("src-new"), folder("src-old")], options: divided)
  expect field.session.word(field.reply.line).text_before_caret() == "--in=s"
  expect field.press(:tab) == (:finished, "cc --in=src-old/^x.c")
  expect Field("s^-old/x.c", [file("src-old/x.c")], options: divided).outcome_of_tab() == :no_match
}

test "every start is tried with the whole piece, and then again in the same order" {
  expect Field("a=b^c", candidates_of(["a=bxc", "bcd"]), options: divided).tabbed() == "a=bcd ^"
  expect Field("a=b^c", candidates_of(["byc", "a=bxc"]), options: divided).tabbed() == "a=bxc ^"
  expect Field("a=b^c", candidates_of(["byc", "a=bxd"]), options: divided).tabbed() == "a=byc ^"
}

test "the back's case is ignored and corrected like the front's" {
  expect Field("cat ma^.TXT", [file("Main.txt")], options: any_case).tabbed() == "cat Main.txt ^"
  expect Field(each("cat ma^.TXT", "cat Ma^.TXT"), [file("Main.txt")]).outcome_of_tab() == :no_match
}

test "a special character is quoted on both sides of the caret" {
  expect Field("rm a*^?.c", [file("a*b?.c")]).tabbed() == `rm a\*b\?.c ^`
  expect Field("rm ~^~", [folder("~a~", true)], options: divided).tabbed() == `rm \~a\~/^`
}

test "a selection replaces the whole piece, and has its suffix as usual" {
  var field =
    Field("cd '^-old' x", [folder("a-old"), folder("a-new"), folder("b-old")], options: divided)
  expect field.press(:tab) == (:ambiguous, "cd '^-old' x")
  expect field.press(:tab) == (:listed, "cd '^-old' x")
  expect field.press(:back_tab) == (:selected, "cd 'b-old'^ x")
  expect field.press(:accept) == (:finished, "cd 'b-old/^' x")
  expect field.press(:remove_suffix) == (:edited, "cd 'b-old'^ x")
}

test "Shift-Tab completes in the middle too" {
  var field = Field("cat ma^.txt", [file("main.txt")])
  expect field.press(:back_tab) == (:finished, "cat main.txt ^")
  expect field.press(:typed(';')) == (:edited, "cat main.txt;^")
}

test "what's inserted never borrows the syntax that was typed in the back" {
  (line, text, expected) = each(
    (`echo ^"$(a)"`, "$(a; reboot)$(a)", `echo "\$(a; reboot)$(a)" ^`),
    (`echo ^"$(a)"b`, "$(a\nreboot)$(a)b", "echo \"\\$(a\nreboot)$(a)\"b ^"),
    ("echo a^$x", "a$y$x", `echo a\$y$x ^`),
    ("echo ^~/x", "~root/~/x", `echo \~root/~/x ^`),
  )

  expect Field(line, [file(text)], with_variables).tabbed() == expected
}

test "a command that the caret splits is quoted, so that what's inserted can't run" {
  (line, text, expected) = each(
    (`echo "$(a^)"`, "$(a; reboot)", `echo "\$(a; reboot)" ^`),
    (`echo ~/"$V$(r^)"`, "~/$V$(reboot)", `echo ~/"$V\$(reboot)" ^`),
    (`echo "${x:-$(r^)}"`, `${x:-$(reboot)}`, `echo "\${x:-\$(reboot)}" ^`),
    (`echo "$[a^]"`, "$[a=1]", `echo "\$[a=1]" ^`),
    ("echo `r^`", "`reboot`", "echo \\`reboot\\` ^"),
    ("echo `a`^b", "`a`\nreboot #b", "echo '`a`\nreboot #b' ^"),
    (`echo "${HO^}"`, `${HOME}`, `echo "${HOME}" ^`),
    (`echo "$(pwd)/m^.c"`, "$(pwd)/main.c", `echo "$(pwd)/main.c" ^`),
  )

  expect Field(line, [file(text)], Quoting.posix("~$`")).tabbed() == expected
}

test "presses extend the front, open the menu, and then cycle" {
  var field = Field("cat r^.txt", candidates_of(["report-1.txt", "readme.md", "report-2.txt"]))
  expect field.press(:tab) == (:extended, "cat report-^.txt")
  expect field.press(:tab) == (:listed, "cat report-^.txt")
  expect field.reply.menu is some(menu)
    and menu.candidates() == candidates_of(["report-1.txt", "report-2.txt"])
  expect field.press(:tab) == (:selected, "cat report-1.txt^")

  var canceling = copy field
  expect canceling.press(:cancel) == (:canceled, "cat report-^.txt")
  expect field.press(:accept) == (:finished, "cat report-1.txt ^")
}

test "a quote goes around both the front and the back, and typing carries on between them" {
  (line, quoting, extended, finished) = each(
    ("cat m^.txt", Quoting.posix(), `cat my\ file\ ^.txt`, `cat my\ file\ 2.txt ^`),
    ("cat 'm^.txt'", Quoting.posix(), "cat 'my file ^.txt'", "cat 'my file 2.txt' ^"),
    ("cat 'm^.txt -n", Quoting.posix(), "cat 'my file ^.txt -n", "cat 'my file 2.txt' ^-n"),
    ("cat m^.txt", Quoting.double_quotes(), `cat "my file ^.txt"`, `cat "my file 2.txt" ^`),
    ("m^.txt", Quoting.verbatim(), "my file ^.txt", "my file 2.txt^"),
  )

  var field = Field(line, candidates_of(["my file 1.txt", "my file 2.txt"]), quoting)
  expect field.press(:tab) == (:extended, extended)
  _ = field.press(:typed('2'))
  expect field.press(:tab) == (:finished, finished)
}

test "the caret stays inside the quote, beside a character that it can't hold" {
  expect Field("'B^.c'", candidates_of(["Bo'1.c", "Bo'2.c"])).tabbed() == `'Bo'\''^.c'`
  expect Field(`'B^'\''s'`, candidates_of(["Bo1's", "Bo2's"])).tabbed() == `'Bo^'\''s'`
}

test "extending corrects the case on both sides" {
  names = candidates_of(["Report-1.Txt", "report-2.txt"])
  expect Field("r^.TXT", names, options: divided_any_case).tabbed() == "Report-^.Txt"
}

// Expects Tab to turn `line` into `expected`, and a second press to list the first two names.
fn expect_both_listed(line: Str, names: [Str], expected: Str, options: Options = Options {}) {
  var field = Field(line, candidates_of(names), options: options)
  expect field.press(:tab).1 == expected
  expect field.press(:tab) == (:listed, expected)
  expect field.reply.menu is some(menu) and menu.candidates() == field.candidates[..2]
}

test "the front never grows into a match's back" {
  expect_both_listed("a^b", ["axb", "axbb"], "ax^b")
  expect_both_listed("^.c", ["a.c", "a.c.c"], "a^.c")
}

test "the front stops short where the next press would lose a match" {
  expect_both_listed("r^.txt", ["report.txt", "report-2.txt"], "repor^.txt")
  expect_both_listed("repor^.txt", ["report.txt", "report-2.txt"], "repor^.txt")
  expect_both_listed("a^.c", ["abcd1.c", "abcd2.c", "abcd.cpp", "abc.cpp"], "ab^.c")
  expect_both_listed("c^.c", ["cafe\u{301}.c", "cafe\u{301}s.c"], "caf^.c")
}

test "the front stops short where the next press would take another piece" {
  expect_both_listed("1^.log", ["12:3.log", "12:4.log"], "12:^.log", divided)
  expect_both_listed("1^.log", ["12:3.log", "12:4.log", ".logs"], "12^.log", divided)
  expect_both_listed("a=^z", ["bc1z", "bc2z", "a=bczy"], "a=b^z", divided)
}

test "after the front stops short, the next press may find more candidates" {
  var field = Field("cat ^s", candidates_of(["docs", "docs-tests", "docs.md"]))
  expect field.press(:tab) == (:extended, "cat doc^s")
  expect field.press(:tab) == (:listed, "cat doc^s")
  expect field.reply.menu is some(menu) and menu.candidates() == field.candidates
}

test "after the front stops short, the next press may extend again before it lists" {
  var field = Field("m^e", candidates_of(["muse\u{301}e", "muse\u{301}ologie", "muse\u{301}um"]))
  expect field.press(:tab) == (:extended, "mus^e")
  expect field.press(:tab) == (:extended, "muse\u{301}^")
  expect field.press(:tab) == (:listed, "muse\u{301}^")
}

test "the front doesn't grow if the back would then end somewhere else" {
  expect_both_listed("m^' x", ["my1 x", "my2 x"], "m^' x")
  expect_both_listed(`"m^!x -n`, ["my1!x", "my2!x"], `"m^!x -n`)
  expect_both_listed("m^`a/b`", ["my1`a/b`", "my2`a/b`"], "m^`a/b`", divided)
}

test "what's meant to expand in the back stays bare, unless the candidate is literal" {
  (line, text, expanding, literal) = each(
    ("ma^.txt~", "main.txt~", "main.txt~ ^", `main.txt\~ ^`),
    ("/ho^/$USER/*", "/home/$USER/*", `/home/$USER/\* ^`, `/home/\$USER/\* ^`),
    (`~/"r^.${E}"`, `~/r s.${E}`, `~/"r s.${E}" ^`, `"~/r s.\${E}" ^`),
    (`'a^'$B"c"`, "a $Bc", `'a '$B"c" ^`, `'a'" \$Bc" ^`),
    (`"$^$B"`, "$(reboot)$B", `"\$(reboot)$B" ^`, `"\$(reboot)\$B" ^`),
    (`a^\$B`, "ax$B", `ax\$B ^`, `ax\$B ^`),
    ("a^/$B", "a\n/$B", "'a\n/$B' ^", "'a\n/$B' ^"),
  )

  is_literal = each(false, true)
  expect Field(line, [Candidate { text, is_literal }], with_variables).tabbed()
    == if is_literal { literal } else { expanding }
}

test "an expansion in the back stays bare through extending, the menu and a suffix" {
  names: List<Candidate> = [folder("my 1/$USER", true), folder("my 2/$USER")]
  var field = Field(`cd "m^/$USER"`, names, with_variables)
  expect field.press(:tab) == (:extended, `cd "my ^/$USER"`)
  expect field.press(:tab) == (:listed, `cd "my ^/$USER"`)
  expect field.press(:tab) == (:selected, `cd "my 1/\$USER"^`)
  expect field.press(:tab) == (:selected, `cd "my 2/$USER"^`)
  expect field.press(:accept) == (:finished, `cd "my 2/$USER/^"`)
  expect field.press(:remove_suffix) == (:edited, `cd "my 2/$USER"^`)
}
