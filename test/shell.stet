// Has a real shell read completed words, so that the package's own reader isn't the only judge.
import completion { Candidate, Line, Quoting, Session }
import exec

fn main() -> u8 {
  for opening in ["", "'", "\""] {
    var line = "printf '<%s>' ", expected = ""
    for code in 1..128 {
      char = Char(u8(code))
      for text in ["{char}", "{char}a", "a{char}{char}é", "\\{char}"] {
        var session = Session(Quoting.posix())
        line += session.tab(Line.around_caret(opening), [Candidate { text }]).line.text()
        expected += "<{text}>"
      }
    }

    // The person has already typed the first character of these.
    for text in ["$(echo no)", "$HOME", "*.*", "#a"] {
      var session = Session(Quoting.posix())
      line += session.tab(Line.around_caret(opening + text[..1]), [Candidate { text }]).line.text()
      expected += "<{text}>"
    }

    printed = exec.output(exec.any_shell("sh", line), timeout: 30s)
    if printed != expected {
      Log.line("the shell misread words begun with {opening}: {printed}")
      return 1
    }
  }

  0
}
