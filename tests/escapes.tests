// What becomes of an escape character that comes after the caret.

import completion { Quoting }
import /src/helpers { candidates_of }
import ./fields { Field, file }

test "a line that's continued after an open quote stays continued" {
  line = each("echo \"m^\\\n  next", "echo \"m\\^\n  next")
  expect Field(line, [file("my file")]).tabbed() == "echo \"m\\\ny file\" ^ next"

  var field = Field(line, candidates_of(["my file", "my film"]), Quoting.posix(), "")
  for _ in 0..2 { expect field.tab() == "echo \"m\\\ny fil^  next" }
  expect field.reply.menu is some(menu) and menu.candidates() == field.candidates
}

test "a backslash before any other break is part of the word, as in single quotes" {
  line = each(`echo "m^\;next`, `find . -exec echo "m^\;`, `echo "m^\ next`, `echo 'm^\;next`)
  expect Field(line, [file("my file")]).outcome_of_tab() == :no_match
}

test "an escape that's still being typed is dropped" {
  expect Field(each(`echo "m\^`, `echo "m^\`), [file("my file")]).tabbed() == `echo "my file" ^`
  expect Field(`echo "m\^ next`, [file("my file")]).tabbed() == `echo "my file" ^next`
}
