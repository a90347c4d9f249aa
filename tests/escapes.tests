// What becomes of an escape character that comes after the caret.

import completion { Candidate, Line, Quoting, Session }
import /src/helpers { candidates_of, text_of }
import /src/plain_reader { Drawn }
import ./fields { Field, any_case, divided, file }

test "a line that's continued after an open quote stays continued" {
  line = each("echo \"m^\\\n  next", "echo \"m\\^\n  next")
  expect Field(line, [file("my file")], options: divided).tabbed() == "echo \"m\\\ny file\" ^ next"

  var field = Field(line, candidates_of(["my file", "my film"]))
  expect field.press(:tab) == (:extended, "echo \"m\\\ny fil^  next")
  expect field.press(:tab) == (:listed, "echo \"m\\\ny fil^  next")
  expect field.reply.menu is some(menu) and menu.candidates() == field.candidates
}

test "in an open quote, a break that's escaped after the caret is part of the word" {
  line = each(`echo "m^\;next`, `find . -exec echo "m^\;`, `echo "m^\ next`, `echo 'm^\;next`)
  expect Field(line, [file("my file")], options: divided).outcome_of_tab() == :no_match
}

test "an escape that's still being typed is dropped" {
  expect Field(each(`echo "m\^`, `echo "m^\`), [file("my file")], options: divided).tabbed()
    == `echo "my file" ^`
  expect Field(`echo "m\^ next`, [file("my file")], options: divided).tabbed()
    == `echo "my file" ^next`
}

test "a backslash just before the caret doesn't keep a break other than a newline" {
  expect Field(`echo "m\^;next`, [file("my file")]).tabbed() == `echo "my file" ^;next`
}

test "correcting the case ahead of a continued line joins the two lines" {
  expect Field("echo \"M^\\\n  next", [file("my file")], options: any_case).tabbed()
    == `echo "my file" ^ next`
}

// Each escape here is complete, so the one that the test adds is never itself escaped.
const tokens: List<Text> = ["a", " ", "\"", "'", `\\`, `\"`, "\\\n", "$"]

type Picks = List<u8> where it.size <= 3

test "a break that's escaped after the caret never becomes a bare one" (
  drawn: Drawn,
  before: Picks,
  after: Picks,
  added: Picks,
  is_literal: Bool,
) {
  rules = drawn.rules()
  for opening in ["", "\"", "'"] {
    front = opening + text_of(tokens, before)
    typed = front + text_of(tokens, after)

    // An escape is ordinary in some quotes, and under some conventions.
    if rules.split(typed + `\\`).last != rules.split(typed).last + `\` { continue }
    for char in rules.breaks.chars {
      line = Line.around_caret(front, "{text_of(tokens, after)}\\{char}end")
      word = Session(drawn.quoting()).word(line)
      start = word.text_before_caret()
      back = word.text()[start.size..]
      for text in [word.text() + text_of(tokens, added), "{start}z{back}", "{start}z"] {
        var session = Session(drawn.quoting())
        completed = session.tab(line, [Candidate { text, suffix: none, is_literal }]).line.text()
        expect rules.split(completed).start != completed.size - "end".size
          or not completed.ends_with("{char}end")
          or completed.ends_with("\\{char}end")
      }
    }
  }
}
