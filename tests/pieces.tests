// Examples of completing one piece of a word.

import completion { Candidate, Case, Line, Options, Outcome, Quoting, Reply, Session }
import /src/helpers { line_of, marked }

fn file(text: Str) -> Candidate { Candidate { text } }

fn folder(text: Str, is_literal: Bool = false) -> Candidate {
  Candidate { text, suffix: '/', is_literal }
}

// Stands in for a caller. Each key returns the line that it leaves.
type Field { session: Session, candidates: List<Candidate>, reply: Reply }

fn Field.new(
  line: Str,
  take candidates: List<Candidate>,
  quoting: Quoting = Quoting.posix(),
  dividers: Str = "=:,/",
  case: Case = :sensitive,
) -> Field {
  var session = Session(quoting, Options { case, dividers })
  reply = session.reset(line_of(line))
  Field { session, candidates, reply }
}

fn Field.show(edit self, take reply: Reply) -> Text {
  @reply = reply
  marked(@reply.line)
}

fn Field.tab(edit self) -> Text { @show(@session.tab(@reply.line, @candidates)) }

fn Field.tabbed(take self) -> Text { @tab() }

fn Field.outcome_of_tab(take self) -> Outcome { @session.tab(@reply.line, @candidates).outcome }

test "a piece starts after a divider" {
  expect Field(each("cc --out=bu^", "cc --out=^"), [folder("build")]).tabbed() == "cc --out=build/^"
  expect Field("cc --out=bu^", [folder("build")], dividers: "").outcome_of_tab() == :no_match
}

test "a piece carries on in the head's quote, and a new quote goes around just the piece" {
  (line, text, quoting, expected) = each(
    ("cc '--out=my^", "my file", Quoting.posix(), "cc '--out=my file' ^"),
    (`cc "--out="^`, "my file", Quoting.posix(), `cc "--out=my file" ^`),
    (`cc "--out"=my^`, "my\nfile", Quoting.posix(), "cc \"--out\"='my\nfile' ^"),
    ("cc --out=^", "", Quoting.posix(), "cc --out='' ^"),
    ("cc --out=my^", "my file", Quoting.double_quotes(), `cc --out="my file" ^`),
    (`cc "--out="my^`, "my file", Quoting.double_quotes(), `cc "--out=my file" ^`),
  )

  expect Field(line, [file(text)], quoting).tabbed() == expected
}

test "the head stays as it was typed, even before a literal candidate" {
  head = each("~/", "*/", "$HOME/", `a\=`, `'a='`, `"a\/"''""/`)
  expect Field("ls {head}Do^", [folder("Documents", true)]).tabbed() == "ls {head}Documents/^"
}

test "the piece is the longest that some candidate matches" {
  var field = Field("cat --log=1^", [file("3d"), file("12:30.log"), file("12:35.log")])
  expect field.tab() == "cat --log=12:3^"
  expect field.tab() == "cat --log=12:3^"
  expect field.reply.menu is some(menu) and menu.candidates() == field.candidates[1..]
  expect field.tab() == "cat --log=12:30.log^"
}

test "a menu keeps its piece, whatever candidates come later" {
  var field = Field("a=^", [file("x"), file("y")])
  for _ in 0..2 { _ = field.tab() }
  field.candidates = [file("a=b")]
  expect field.tab() == "a=x^"
}

test "a break, a mark, an escape or a special character is no divider" {
  line = each(`a\ m^`, `a\'m^`, `a\\m^`, "a*m^")
  expect Field(line, [file("my file")], dividers: ` '\*`).outcome_of_tab() == :no_match
}

test "nothing divides a word inside an unread part" {
  files: List<Candidate> = [file("my file")]
  line = each("echo #a=m^", "echo `a=m^", `echo ${x:-a/m^`, "echo $'a/m^")
  expect Field(line, files).outcome_of_tab() == :no_match
  expect Field(each("echo # a=m^", `echo a="$(b=m^`), files).outcome_of_tab() == :refused
  expect Field(`echo ${HOME}/m^`, files).tabbed() == `echo ${HOME}/my\ file ^`
  expect Field(`echo "$(pwd)/m^`, files).tabbed() == `echo "$(pwd)/my file" ^`
}
