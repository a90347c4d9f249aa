// Examples of literal candidates, in which nothing is meant to expand.

import completion { Candidate, Quoting }
import ./fields { Field, Key, any_case, with_variables }

test "a literal folder called ~ doesn't become the home folder" {
  var field = Field("rm -r ~^", [Candidate { text: "~", suffix: '/', is_literal: true }])
  expect field.press(:tab) == (:finished, `rm -r \~/^`)

  (key, expected) = each((Key.remove_suffix, `rm -r \~^`), (Key.typed(';'), `rm -r \~;^`))
  expect field.press(key) == (:edited, expected)
}

test "only a literal candidate has a typed ~ or $ quoted" {
  (line, text, suffix, is_literal, expected) = each(
    ("rm -r ~^", "~", '/', false, "rm -r ~/^"),
    ("cat $HO^", "$HOME", ' ', false, "cat $HOME ^"),
    ("cat $HO^", "$HOME", ' ', true, `cat \$HOME ^`),
    (`cat "$HO^`, "$HOME", ' ', true, `cat "\$HOME" ^`),
    ("cat ~/'a^", "~/a b", ' ', true, "cat '~/a b' ^"),
  )

  quoting = if text.has('$') { with_variables } else { Quoting.posix() }
  var field = Field(line, [Candidate { text, suffix, is_literal }], quoting)
  expect field.press(:tab) == (:finished, expected)
}

fn backups(is_second_literal: Bool) -> List<Candidate> {
  [
    Candidate { text: "~old1", is_literal: true },
    Candidate { text: "~old2", is_literal: is_second_literal },
    Candidate { text: "other" },
  ]
}

test "a shared prefix is literal if every match is" {
  var field = Field("ls ~^", backups(true))
  expect field.press(:tab) == (:extended, `ls \~old^`)
}

test "in a mixed menu, each selection is written in its own way" {
  var field = Field("ls ~^", backups(false))
  expect field.press(:tab) == (:extended, "ls ~old^")
  expect field.press(:tab) == (:listed, "ls ~old^")
  expect field.press(:tab) == (:selected, `ls \~old1^`)
  expect field.press(:tab) == (:selected, "ls ~old2^")
  expect field.press(:cancel) == (:canceled, "ls ~old^")
}

test "a literal selection stays literal when it's accepted" {
  var field = Field("ls ~^", backups(false))
  for _ in 0..3 { _ = field.press(:tab) }
  expect field.press(each(Key.accept, Key.typed(' '))) == (:finished, `ls \~old1 ^`)
}

test "a literal candidate has its expansions quoted" {
  (line, text, expected) = each(
    (`echo "${!d}/m^"`, `${!d}/main.c`, `echo "\${"\!"d}/main.c" ^`),
    ("echo /users/$USER/Doc^", "/Users/$USER/Documents", `echo /Users/\$USER/Documents ^`),
  )

  literal = Candidate { text, is_literal: true }
  expect Field(line, [literal], with_variables, any_case).tabbed() == expected
}
