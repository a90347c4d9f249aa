// Examples of the words that Tab refuses, and of those near an unread part that it completes.

import completion { Quoting }
import /src/helpers { candidates_of }
import ./fields { Field, Key, with_variables }

test "a name that's completed in a comment can't start a command" {
  var field = Field("echo hi # m^", candidates_of(["m\necho RAN #"]))
  expect field.press(:tab) == (:refused, "echo hi # m^")
  expect field.reply.menu is none
}

test "every press is refused in a comment, whatever the candidates" {
  var field = Field("echo hi # m^", each(candidates_of(["ma", "mb"]), []))
  for key in [Key.tab, :tab, :tab, :back_tab] {
    expect field.press(key) == (:refused, "echo hi # m^")
    expect field.reply.menu is none
  }
}

test "Tab refuses a word that starts in any unread part" {
  line = each(
    "echo `echo \"m^",
    "echo `echo 'm^",
    `echo $'a\' m^`,
    "echo $(( 'm^",
    `echo "${x:-" m^`,
    "cat <<E\n'm^",
    "echo a # it's\necho 'x m^",
    `echo "$(dirname "$f")" m^`,
  )

  var field = Field(line, candidates_of(["my file"]))
  expect field.press(:tab) == (:refused, line)
}

test "Tab refuses a word that ends in a quoted command" {
  quoting = each(Quoting.posix(), with_variables)
  var field = Field(`echo "$(echo m^`, candidates_of(["$(echo m; echo RAN)"]), quoting)
  expect field.press(:tab) == (:refused, `echo "$(echo m^`)
}

test "Tab completes a word that's outside every unread part" {
  lead = each(
    "echo \"$(pwd)\" `pwd` $'\\t' $((1+2)) ",
    "echo '#' a#b \\` ",
    "# list\necho ",
    "echo $(echo ",
    "cat <<E ",
  )

  var field = Field("{lead}m^", candidates_of(["my file"]))
  expect field.press(:tab) == (:finished, lead + `my\ file ^`)
}

test "Tab completes a word in which a part opens, unless it ends in a quoted command" {
  (line, text, quoting, expected) = each(
    (`echo "$(pwd)/m^`, "$(pwd)/my file", with_variables, `echo "$(pwd)/my file" ^`),
    (`echo "${HO^`, `${HOME}`, with_variables, `echo "${HOME}" ^`),
    ("echo #a^", "#auto#", Quoting.posix(), `echo \#auto\# ^`),
  )

  var field = Field(line, candidates_of([text]), quoting)
  expect field.press(:tab) == (:finished, expected)
}

test "a console has no comments" {
  var field = Field("echo # m^", candidates_of(["my file"]), Quoting.double_quotes())
  expect field.press(:tab) == (:finished, `echo # "my file" ^`)
}
