// Has bash read words in which a piece was completed. The piece has to be its candidate, and the
// head and tail have to mean what they did, even where they expand.
import completion { Candidate, Line, Options, Quoting, Session }
import ./support/shells

// What's typed on each side of the caret, and what bash makes of it.
data Frame { before: Text, after: Text, head: Text, tail: Text }

const frames: List<Frame> = [
  Frame { before: "~/", after: "/$V", head: "/home/", tail: "/value" },
  Frame { before: `${V}='`, after: ":$V'", head: "value=", tail: ":$V" },
  Frame { before: `"$(echo a)/`, after: `,$V b"`, head: "a/", tail: ",value b" },
  Frame { before: `"$V=`, after: `"\/'$V'`, head: "value=", tail: "/$V" },
  Frame { before: `'*'\=`, after: `"/$V"`, head: "*=", tail: "/value" },
  Frame { before: "'a b=", after: "", head: "a b=", tail: "" },
]

const back = ".*$V"

// Extends an empty front to `stem`, types a 2 after it, and finishes the name.
fn Frame.completed_in_the_middle(self, stem: Str) -> Line {
  pair = [1, 2].map(number => Candidate { text: "{stem}{number}{back}", is_literal: true })
  var session = Session(Quoting.posix("~$"), Options { dividers: "=:,/" })
  extended = session.tab(Line.around_caret(@before, back + @after), pair)
  typed = session.type_char(extended.line, '2')
  session.tab(typed.line, pair).line
}

fn Frame.is_kept(self) -> Bool {
  var script = "HOME=/home V=value\n", expected = ""
  for code in 1..128 {
    char = Char(u8(code))
    for text in ["{char}", "{char}a", "a{char}{char}é", "\\{char}"] {
      var session = Session(Quoting.posix(), Options { dividers: "=:,/" })
      reply =
        session.tab(Line.around_caret(@before, @after), [Candidate { text, is_literal: true }])
      script += "printf '<%s>' {reply.line.text()}\n"
      expected += "<{@head}{text}{@tail}>"

      script += "printf '<%s>' {@completed_in_the_middle(text).text()}\n"
      expected += "<{@head}{text}2{back}{@tail}>"
    }
  }

  printed = shells.output("bash", script)
  if printed != expected { Log.line("bash misread a piece after {@before}: {printed}") }
  printed == expected
}

fn main() -> u8 {
  shells.check_with_bash(() => frames.all(frame => frame.is_kept()))
}
